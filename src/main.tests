// These tests run the real main on a simulated machine.
import command/samples { header }
import server/scenarios {
  main_host, read_file_bytes, remove_file, run_command, start_command, write_file,
}
import ./helpers { complains, desk, noon, prints, set_clock, with_desk_phone }

// A newer row, a stale one and an unfamiliar device.
const mixed_batch = header
  + "ann,desk,sip:c,7,0,2030-01-01T13:00:00Z\n"
  + "ann,desk,sip:b,6,0,2030-01-01T13:00:00Z\n"
  + "ann,soft,sip:s,1,0,2030-01-01T13:00:00Z\n"

test "each row of a batch follows the same rules as a registration" with scenarios {
  with_desk_phone(() => {
    write_file("batch.csv", mixed_batch)
    newer = "ann\tdesk\tsip:c\t7\t0\t2030-01-01T13:00:00.000Z"
    expect run_command("replay batch.csv") == prints(
      "{newer}\taccepted\n"
        + "ann\tdesk\tsip:b\t6\t0\t2030-01-01T13:00:00.000Z\tstale: the stored sequence number is 7\n"
        + "ann\tsoft\tsip:s\t1\t0\t2030-01-01T13:00:00.000Z\tchallenge 2: open\n",
      3,
    )
    expect run_command("lookup ann") == prints("{newer}\n")
  })
}

test "one bad row refuses the whole batch" with scenarios {
  with_desk_phone(() => {
    expect run_command("replay -", input: "{mixed_batch}ann,desk\n").exit_code == 2
    expect run_command("replay missing.csv") == complains("missing.csv: no such file or folder", 2)
    expect run_command("list") == prints("{desk}\tlive\n")
  })
}

fn store_files() -> List<List<u8>?> {
  ["0", "1", "count"].map(suffix => read_file_bytes("data/bindings.{suffix}"))
}

// The batch has to leave the store as it is, and not create a new one.
fn expect_refused(rows: [u8], complaint: Str) {
  earlier = store_files()
  for folder in ["data", "new"] {
    ran = run_command("--store {folder} replay - --answer confirm --reboot confirm", input: rows)
    expect ran.exit_code == 2 and ran.stdout == "" and ran.stderr.contains(complaint)
  }

  expect store_files() == earlier
  expect not main_host().edit_disk((edit disk) => disk.is_folder("new"))
}

test "a misspelt heading doesn't bring back a retired call ID" with scenarios {
  with_desk_phone(() => {
    for id in ["a1", "b2"] {
      _ = run_command("register ann desk sip:{id} --call-id {id} --sequence 1 --reboot confirm")
    }

    heading = each("call-id", "Call_ID", " call_id", "call_id ", "")
    row = each("ann,desk,sip:a1,a1,120,0,2090-01-01T00:00:00.000Z\n", "")
    expect_refused(
      "person,device,address,{heading},sequence,weight,expires\n{row}",
      "\"{heading}\"",
    )
    expect run_command("register ann desk sip:b2 --call-id b2 --sequence 2") == prints("accepted\n")
  })
}

test "a batch can't have a column to spare" with scenarios {
  with_desk_phone(
    () => expect_refused(
      "person,device,address,sequence,weight,expires,call_id,notes\n"
        + "bo,desk,sip:bo@10.0.0.2,1,0,2090-01-01T00:00:00.000Z,b1,reception\n",
      "notes",
    )
  )
}

test "a batch that's cut short in a call ID isn't taken for a reboot" with scenarios {
  with_desk_phone(() => {
    _ = run_command("register ann desk sip:b --call-id abcd1234 --sequence 1 --reboot confirm")
    ending = each("\n", "\r\n")
    cut = "person,device,address,sequence,weight,expires,call_id{ending}"
      + "ann,desk,sip:c,2,0,2090-01-01T00:00:00.000Z,abcd"
    expect_refused(cut, "may have been cut short, and has to end with a line ending")

    expect run_command("replay - --reboot confirm", input: "{cut}1234{ending}")
      == prints("ann\tdesk\tsip:c\t2\t0\t2090-01-01T00:00:00.000Z\taccepted\n")
  })
}

test "half an address isn't saved, even if the cut is inside a character" with scenarios {
  with_desk_phone(() => {
    whole = "person,device,sequence,weight,expires,address\n"
      + "ann,desk,6,0,2090-01-01T00:00:00.000Z,sip:zoë\r\n"
    expect_refused(whole.bytes[..whole.size - each(1..=4)], "cut short")
  })
}

test "an export replayed into a new store rings in the same order" with scenarios {
  with_desk_phone(() => {
    _ = run_command("register ann soft sip:s --sequence 1 --answer confirm")
    _ = run_command("register ann desk sip:b --sequence 6")
    exported = run_command("export").stdout
    expect exported
      == header
        + "ann,soft,sip:s,1,0,2030-01-01T13:00:00.000Z\n"
        + "ann,desk,sip:b,6,0,2030-01-01T13:00:00.000Z\n"

    expect run_command("--store new replay - --answer confirm", input: exported).exit_code == 0
    expect run_command("--store new lookup ann") == run_command("lookup ann")
  })
}

test "an export only has a call_id column while one of its bindings has an ID" with scenarios {
  with_desk_phone(() => {
    _ = run_command("register bob desk sip:b --call-id b1 --sequence 1 --answer confirm")
    exported = run_command("export").stdout
    expect exported
      == "person,device,address,call_id,sequence,weight,expires\n"
        + "ann,desk,sip:a,,5,0,2030-01-01T13:00:00.000Z\n"
        + "bob,desk,sip:b,b1,1,0,2030-01-01T13:00:00.000Z\n"

    expect run_command("--store new replay - --answer confirm", input: exported).exit_code == 0
    expect run_command("--store new export") == prints(exported)

    _ = run_command("expire bob")
    expect run_command("export") == prints("{header}ann,desk,sip:a,5,0,2030-01-01T13:00:00.000Z\n")
  })
}

test "a mistyped folder isn't taken for an empty store" with scenarios {
  with_desk_phone(() => {
    command = each(
      "lookup ann",
      "list",
      "export",
      "expire",
      "expire ann",
      "forget ann desk",
      "challenges",
      "challenges --open",
      "confirm 1",
      "reject 1",
    )
    expect run_command("--store {each("dta", ".")} {command}")
      == complains("there's no store in that folder; check --store", 4)
  })
}

test "a store's path may end in /." with scenarios {
  with_desk_phone(() => {
    expect run_command("--store data/. forget ann desk") == prints("{desk}\tremoved\nforgotten\n")
    expect run_command("lookup ann") == prints("")

    expect run_command(
      "--store new/. register ann desk sip:a --sequence 5 --answer confirm"
    ).exit_code == 0
    expect run_command("--store new lookup ann") == prints("{desk}\n")
  })
}

const every_command: List<Text> = [
  "lookup ann",
  "list",
  "export",
  "challenges",
  "expire",
  "expire ann",
  "forget ann desk",
  "confirm 1",
  "reject 1",
  "register ann desk sip:old --sequence 1 --answer confirm",
  "replay - --answer confirm",
]

// Each of these, after a folder's path, names that folder again.
table Detour | spelling: Str {
  slash      | "/"
  dot        | "/."
  up_and_in  | "/../new"
}

type Detours = List<Detour> where it.size <= 4

test "every command finds the same store, however its path is spelt" (
  has_leading_dot: Bool,
  detours: Detours,
) with scenarios {
  scenarios.run(main, autostart: false, () => {
    // As for any program, new/.. leads nowhere until there's such a folder.
    if detours.has(:up_and_in) { main_host().run_function(() => io.make_folders("new")) }

    path = (if has_leading_dot { "./new" } else { "new" })
      + detours.map(each => "{each.spelling}").join("")
    for command in ["replay - --answer confirm"] + every_command {
      set_clock(noon)
      ran = run_command("--store {path} {command}", input: mixed_batch)
      expected = run_command(command, input: mixed_batch)
      expect ran.exit_code == expected.exit_code and ran.stdout == expected.stdout
    }

    expect run_command("--store new export") == run_command("export")
  })
}

test "a store that has lost one of its files is refused, and left as it is" with scenarios {
  with_desk_phone(() => {
    (lost, kept) = each(("bindings.0", "bindings.1"), ("bindings.1", "bindings.0"))
    lost_contents = read_file_bytes("data/{lost}") else panic("there's no {lost}")
    kept_contents = read_file_bytes("data/{kept}")
    remove_file("data/{lost}")

    for command in every_command {
      expect run_command(command, input: mixed_batch)
        == complains("the store can't be opened: {lost} is missing; restore a backup", 4)
    }

    expect read_file_bytes("data/{lost}") is none
    expect read_file_bytes("data/{kept}") == kept_contents

    write_file("data/{lost}", lost_contents)
    expect run_command("lookup ann") == prints("{desk}\n")
  })
}

test "a store whose log was cut short doesn't go back to an old address" with scenarios {
  with_desk_phone(() => {
    for sequence in 6..=8 {
      expect run_command("register ann desk sip:new{sequence} --sequence {sequence}").exit_code == 0
    }

    log = read_file_bytes("data/bindings.0") else panic("there's no log")
    cut = log[..(log.find_bytes("sip:new6") else panic("the record isn't in the log"))]
    write_file("data/bindings.0", cut)

    for command in ["lookup ann", "export", "register ann desk sip:stale --sequence 7"] {
      ran = run_command(command)
      expect ran.exit_code == 4 and ran.stdout == ""
    }

    expect read_file_bytes("data/bindings.0") == copy cut
  })
}

fn expect_told_to_restore() {
  earlier = store_files()
  for command in every_command {
    ran = run_command(command, input: mixed_batch)
    expect ran.exit_code == 4 and ran.stdout == "" and ran.stderr.contains("restore a backup")
  }

  expect store_files() == earlier
}

test "a long log that was cut short is to be restored, with or without its count" with scenarios {
  set_time_limit(120s)
  with_desk_phone(() => {
    for n in 1..=300 {
      _ = run_command("register p{n} desk sip:{n} --sequence 1 --answer confirm")
    }

    for name in ["data/bindings.0", "data/bindings.1"] {
      log = read_file_bytes(name) else panic("there's no {name}")
      write_file(name, log.first_items(40_000))
    }

    expect_told_to_restore()
    remove_file("data/bindings.count")
    expect_told_to_restore()
  })
}

test "a log that has been written over is to be restored" with scenarios {
  with_desk_phone(() => {
    for name in ["data/bindings.0", "data/bindings.1"] {
      write_file(name, "not a log\n".repeat(20))
    }

    expect_told_to_restore()
  })
}

test "bad input changes nothing" with scenarios {
  with_desk_phone(() => {
    for arguments in [
      "ann desk sip:b",
      "ann desk sip:b --sequence -1",
      "ann desk sip:b --sequence 9223372036854775808",
      "ann desk sip:b --sequence 6 --ttl -1s",
      "ann desk sip:b --sequence 6 --ttl 80000000h",
      "ann desk '' --sequence 6",
      "ann desk sip:b --sequence 6 --call-id ''",
      "ann desk sip:b --sequence 6 --call-id 'a\t1'",
      "ann desk sip:b --sequence 6 --call-id 'a1\u{a0}'",
      "ann desk 'sip:\tb' --sequence 6",
    ] {
      expect run_command("register {arguments}").exit_code == 2
    }

    expect run_command("list") == prints("{desk}\tlive\n")
  })
}

test "a name can't begin or end with a space of any kind" with scenarios {
  with_desk_phone(() => {
    space = each("\u{a0}", "\u{2003}", "\u{202f}", "\u{3000}")
    var names: List<Text> = ["ann", "desk", "sip:b"]
    edit name = names[each(0..3)]
    name = each("{space}{name}", "{name}{space}")

    arguments = names.map(text => "'{text}'").join(" ")
    expect run_command("register {arguments} --sequence 6 --answer confirm").exit_code == 2

    batch = "{header}{names.join(",")},6,0,2030-01-01T13:00:00Z\n"
    expect run_command("replay - --answer confirm", input: batch).exit_code == 2
    expect run_command("list") == prints("{desk}\tlive\n")
  })
}

test "a saved name with such a space can still be exported and removed" with scenarios {
  with_desk_phone(() => {
    person = "ann\u{a0}"
    main_host().run_function(() => {
      options = command.Register { sequence: 1, call_id: none, answer: :confirm, reboot: none }
      registration = options.registration(Handset { person, device: "desk" }, "sip:b", noon)
      store = Store { folder: "data", checkpoint_size: storage.usual_checkpoint_size }
      _ = change(store, :existing, (edit registry) => registry.register(registration, :confirm))
    })

    expect run_command("export").stdout.contains("{person},desk,sip:b,1,")
    expect run_command("expire '{person}'").stdout.starts_with("{person}\tdesk\tsip:b\t")
    expect run_command("forget '{person}' desk") == prints("forgotten\n")
    expect run_command("list") == prints("{desk}\tlive\n")
  })
}

test "lost output is reported" with scenarios {
  with_desk_phone(() => {
    process = start_command("list")
    process.close_output()
    expect process.wait_for_exit(1m) == 5
  })
}
