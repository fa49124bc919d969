// What the program takes in and puts out. Each rule's tests are in a file that's named for it.
import command/samples { header }
import server/scenarios { main_host, run_command, start_command }
import ./helpers { desk, noon, prints, with_desk_phone }

test "bad input changes nothing" with scenarios {
  with_desk_phone(() => {
    for arguments in [
      "ann desk sip:b",
      "ann desk sip:b --sequence -1",
      "ann desk sip:b --sequence 9223372036854775808",
      "ann desk sip:b --sequence 6 --ttl -1s",
      "ann desk sip:b --sequence 6 --ttl 80000000h",
      "ann desk '' --sequence 6",
      "ann desk sip:b --sequence 6 --call-id ''",
      "ann desk sip:b --sequence 6 --call-id 'a\t1'",
      "ann desk sip:b --sequence 6 --call-id 'a1\u{a0}'",
      "ann desk 'sip:\tb' --sequence 6",
    ] {
      expect run_command("register {arguments}").exit_code == 2
    }

    expect run_command("list") == prints("{desk}\tlive\n")
  })
}

test "a name can't begin or end with a space of any kind" with scenarios {
  with_desk_phone(() => {
    space = each("\u{a0}", "\u{2003}", "\u{202f}", "\u{3000}")
    var names: List<Text> = ["ann", "desk", "sip:b"]
    edit name = names[each(0..3)]
    name = each("{space}{name}", "{name}{space}")

    arguments = names.map(text => "'{text}'").join(" ")
    expect run_command("register {arguments} --sequence 6 --answer confirm").exit_code == 2

    batch = "{header}{names.join(",")},6,0,2030-01-01T13:00:00Z\n"
    expect run_command("replay - --answer confirm", input: batch).exit_code == 2
    expect run_command("list") == prints("{desk}\tlive\n")
  })
}

test "a saved name with such a space can still be exported and removed" with scenarios {
  with_desk_phone(() => {
    person = "ann\u{a0}"
    main_host().run_function(() => {
      options = command.Register { sequence: 1, call_id: none }
      answers = Answers { unfamiliar: :confirm, reboot: none }
      registration = options.registration(Handset { person, device: "desk" }, "sip:b", noon)
      store = Store { folder: "data", checkpoint_size: storage.usual_checkpoint_size }
      _ = change(
        store,
        :existing,
        (edit registry) => registry.register(registration, answers, noon),
      )
    })

    expect run_command("export").stdout.contains("{person},desk,sip:b,1,")
    expect run_command("expire '{person}'").stdout.starts_with("{person}\tdesk\tsip:b\t")
    expect run_command("forget '{person}' desk") == prints("forgotten\n")
    expect run_command("list") == prints("{desk}\tlive\n")
  })
}

test "lost output is reported" with scenarios {
  with_desk_phone(() => {
    process = start_command("list")
    process.close_output()
    expect process.wait_for_exit(1m) == 5
  })
}

test "the help says how many challenges an answer is for" with scenarios {
  with_desk_phone(() => {
    (name, unfamiliar, reboot) = each(("register", "an", "a"), ("replay", "every", "every"))
    ran = run_command("{name} --help")
    expect ran.exit_code == 0 and ran.stderr == ""
    expect ran.stdout.ends_with(
      "  --answer NAME   answer {unfamiliar} unfamiliar device's challenge at once (one of confirm, reject)\n"
        + "  --reboot NAME   answer {reboot} reboot's challenge at once (one of confirm, reject)\n"
        + "  -h, --help\n"
    )
  })
}
