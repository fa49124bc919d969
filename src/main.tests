// These tests run the real main on a simulated machine.
import command/samples { header }
import server/scenarios {
  main_host, read_file_bytes, remove_file, run_command, start_command, write_file,
}
import ./helpers {
  complains, desk, every_command, mixed_batch, noon, prints, set_clock, store_files,
  with_desk_phone,
}

test "a mistyped folder isn't taken for an empty store" with scenarios {
  with_desk_phone(() => {
    command = each(
      "lookup ann",
      "list",
      "export",
      "expire",
      "expire ann",
      "forget ann desk",
      "challenges",
      "challenges --open",
      "confirm 1",
      "reject 1",
    )
    expect run_command("--store {each("dta", ".")} {command}")
      == complains("there's no store in that folder; check --store", 4)
  })
}

test "a store's path may end in /." with scenarios {
  with_desk_phone(() => {
    expect run_command("--store data/. forget ann desk") == prints("{desk}\tremoved\nforgotten\n")
    expect run_command("lookup ann") == prints("")

    expect run_command(
      "--store new/. register ann desk sip:a --sequence 5 --answer confirm"
    ).exit_code == 0
    expect run_command("--store new lookup ann") == prints("{desk}\n")
  })
}

// Each of these, after a folder's path, names that folder again.
table Detour | spelling: Str {
  slash      | "/"
  dot        | "/."
  up_and_in  | "/../new"
}

type Detours = List<Detour> where it.size <= 4

test "every command finds the same store, however its path is spelt" (
  has_leading_dot: Bool,
  detours: Detours,
) with scenarios {
  scenarios.run(main, autostart: false, () => {
    // As for any program, new/.. leads nowhere until there's such a folder.
    if detours.has(:up_and_in) { main_host().run_function(() => io.make_folders("new")) }

    path = (if has_leading_dot { "./new" } else { "new" })
      + detours.map(each => "{each.spelling}").join("")
    for command in ["replay - --answer confirm"] + every_command {
      set_clock(noon)
      ran = run_command("--store {path} {command}", input: mixed_batch)
      expected = run_command(command, input: mixed_batch)
      expect ran.exit_code == expected.exit_code and ran.stdout == expected.stdout
    }

    expect run_command("--store new export") == run_command("export")
  })
}

test "a store that has lost one of its files is refused, and left as it is" with scenarios {
  with_desk_phone(() => {
    (lost, kept) = each(("bindings.0", "bindings.1"), ("bindings.1", "bindings.0"))
    lost_contents = read_file_bytes("data/{lost}") else panic("there's no {lost}")
    kept_contents = read_file_bytes("data/{kept}")
    remove_file("data/{lost}")

    for command in every_command {
      expect run_command(command, input: mixed_batch)
        == complains("the store can't be opened: {lost} is missing; restore a backup", 4)
    }

    expect read_file_bytes("data/{lost}") is none
    expect read_file_bytes("data/{kept}") == kept_contents

    write_file("data/{lost}", lost_contents)
    expect run_command("lookup ann") == prints("{desk}\n")
  })
}

test "a store whose log was cut short doesn't go back to an old address" with scenarios {
  with_desk_phone(() => {
    for sequence in 6..=8 {
      expect run_command("register ann desk sip:new{sequence} --sequence {sequence}").exit_code == 0
    }

    log = read_file_bytes("data/bindings.0") else panic("there's no log")
    cut = log[..(log.find_bytes("sip:new6") else panic("the record isn't in the log"))]
    write_file("data/bindings.0", cut)

    for command in ["lookup ann", "export", "register ann desk sip:stale --sequence 7"] {
      ran = run_command(command)
      expect ran.exit_code == 4 and ran.stdout == ""
    }

    expect read_file_bytes("data/bindings.0") == copy cut
  })
}

fn expect_told_to_restore() {
  earlier = store_files()
  for command in every_command {
    ran = run_command(command, input: mixed_batch)
    expect ran.exit_code == 4 and ran.stdout == "" and ran.stderr.contains("restore a backup")
  }

  expect store_files() == earlier
}

test "a long log that was cut short is to be restored, with or without its count" with scenarios {
  set_time_limit(120s)
  with_desk_phone(() => {
    for n in 1..=300 {
      _ = run_command("register p{n} desk sip:{n} --sequence 1 --answer confirm")
    }

    for name in ["data/bindings.0", "data/bindings.1"] {
      log = read_file_bytes(name) else panic("there's no {name}")
      write_file(name, log.first_items(40_000))
    }

    expect_told_to_restore()
    remove_file("data/bindings.count")
    expect_told_to_restore()
  })
}

test "a log that has been written over is to be restored" with scenarios {
  with_desk_phone(() => {
    for name in ["data/bindings.0", "data/bindings.1"] {
      write_file(name, "not a log\n".repeat(20))
    }

    expect_told_to_restore()
  })
}

test "bad input changes nothing" with scenarios {
  with_desk_phone(() => {
    for arguments in [
      "ann desk sip:b",
      "ann desk sip:b --sequence -1",
      "ann desk sip:b --sequence 9223372036854775808",
      "ann desk sip:b --sequence 6 --ttl -1s",
      "ann desk sip:b --sequence 6 --ttl 80000000h",
      "ann desk '' --sequence 6",
      "ann desk sip:b --sequence 6 --call-id ''",
      "ann desk sip:b --sequence 6 --call-id 'a\t1'",
      "ann desk sip:b --sequence 6 --call-id 'a1\u{a0}'",
      "ann desk 'sip:\tb' --sequence 6",
    ] {
      expect run_command("register {arguments}").exit_code == 2
    }

    expect run_command("list") == prints("{desk}\tlive\n")
  })
}

test "a name can't begin or end with a space of any kind" with scenarios {
  with_desk_phone(() => {
    space = each("\u{a0}", "\u{2003}", "\u{202f}", "\u{3000}")
    var names: List<Text> = ["ann", "desk", "sip:b"]
    edit name = names[each(0..3)]
    name = each("{space}{name}", "{name}{space}")

    arguments = names.map(text => "'{text}'").join(" ")
    expect run_command("register {arguments} --sequence 6 --answer confirm").exit_code == 2

    batch = "{header}{names.join(",")},6,0,2030-01-01T13:00:00Z\n"
    expect run_command("replay - --answer confirm", input: batch).exit_code == 2
    expect run_command("list") == prints("{desk}\tlive\n")
  })
}

test "a saved name with such a space can still be exported and removed" with scenarios {
  with_desk_phone(() => {
    person = "ann\u{a0}"
    main_host().run_function(() => {
      options = command.Register { sequence: 1, call_id: none, answer: :confirm, reboot: none }
      registration = options.registration(Handset { person, device: "desk" }, "sip:b", noon)
      store = Store { folder: "data", checkpoint_size: storage.usual_checkpoint_size }
      _ = change(store, :existing, (edit registry) => registry.register(registration, :confirm))
    })

    expect run_command("export").stdout.contains("{person},desk,sip:b,1,")
    expect run_command("expire '{person}'").stdout.starts_with("{person}\tdesk\tsip:b\t")
    expect run_command("forget '{person}' desk") == prints("forgotten\n")
    expect run_command("list") == prints("{desk}\tlive\n")
  })
}

test "lost output is reported" with scenarios {
  with_desk_phone(() => {
    process = start_command("list")
    process.close_output()
    expect process.wait_for_exit(1m) == 5
  })
}
