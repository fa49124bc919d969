// What each command does with a damaged store. The tests in src/storage draw more kinds of damage.
import storage
import server/scenarios { main_host, read_file_bytes, remove_file, run_command, write_file }
import ./helpers {
  complains, desk, every_command, mixed_batch, prints, store_files, with_desk_phone, with_office,
}

test "a store that has lost one of its files is refused, and left as it is" with scenarios {
  with_desk_phone(() => {
    (lost, kept) = each(("bindings.0", "bindings.1"), ("bindings.1", "bindings.0"))
    lost_contents = read_file_bytes("data/{lost}") else panic("there's no {lost}")
    kept_contents = read_file_bytes("data/{kept}")
    remove_file("data/{lost}")

    for command in every_command {
      expect run_command(command, input: mixed_batch)
        == complains("the store can't be opened: {lost} is missing; restore a backup", 4)
    }

    expect read_file_bytes("data/{lost}") is none
    expect read_file_bytes("data/{kept}") == kept_contents

    write_file("data/{lost}", lost_contents)
    expect run_command("lookup ann") == prints("{desk}\n")
  })
}

test "a store whose log was cut short doesn't go back to an old address" with scenarios {
  with_desk_phone(() => {
    for sequence in 6..=8 {
      expect run_command("register ann desk sip:new{sequence} --sequence {sequence}").exit_code == 0
    }

    log = read_file_bytes("data/bindings.0") else panic("there's no log")
    cut = log[..(log.find_bytes("sip:new6") else panic("the record isn't in the log"))]
    write_file("data/bindings.0", cut)

    for command in ["lookup ann", "export", "register ann desk sip:stale --sequence 7"] {
      ran = run_command(command)
      expect ran.exit_code == 4 and ran.stdout == ""
    }

    expect read_file_bytes("data/bindings.0") == copy cut
  })
}

fn expect_told_to_restore() {
  earlier = store_files()
  for command in every_command {
    ran = run_command(command, input: mixed_batch)
    expect ran.exit_code == 4 and ran.stdout == "" and ran.stderr.contains("restore a backup")
  }

  expect store_files() == earlier
}

test "a long log that was cut short is to be restored, with or without its count" with scenarios {
  set_time_limit(120s)
  with_desk_phone(() => {
    for n in 1..=300 {
      _ = run_command("register p{n} desk sip:{n} --sequence 1 --answer confirm")
    }

    for name in ["data/bindings.0", "data/bindings.1"] {
      log = read_file_bytes(name) else panic("there's no {name}")
      write_file(name, log.first_items(40_000))
    }

    expect_told_to_restore()
    remove_file("data/bindings.count")
    expect_told_to_restore()
  })
}

test "a log that has been written over is to be restored" with scenarios {
  with_desk_phone(() => {
    for name in ["data/bindings.0", "data/bindings.1"] {
      write_file(name, "not a log\n".repeat(20))
    }

    expect_told_to_restore()
  })
}

test "no command skips a record that it can't understand" with scenarios {
  with_office(() => {
    main_host().run_function(() => {
      var writer = storage.open("data", :existing, _ => true)
      writer.commit("not a record", () => [])
    })

    ran = run_command(each("lookup ann", "replay newest"))
    expect ran.exit_code == 4 and ran.stdout == "" and ran.stderr.contains("can't be opened")
  })
}
