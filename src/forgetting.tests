// Forgetting a lost handset, also through faults and beside other commands.
import server/scenarios {
  check_all_or_nothing, check_concurrent, power_loss, read_file_bytes, run_command,
}
import ./helpers {
  desk, far, new_store_notice, noon, prints, set_clock, with_desk_phone, with_reboots,
}
import ./main

test "forget removes a binding, live or expired, and only works once" with scenarios {
  with_desk_phone(() => {
    set_clock(noon + each(0h, 1h))
    expect run_command("forget ann desk") == prints("{desk}\tremoved\nforgotten\n")
    expect run_command("list") == prints("")
    expect run_command("forget ann desk") == prints("not familiar\n", 1)

    expect run_command("register ann desk sip:a --sequence 6") == prints("challenge 2: open\n", 3)
    expect run_command("lookup ann") == prints("")
  })
}

test "forget needs both names, and changes nothing if they aren't familiar" with scenarios {
  with_desk_phone(() => {
    _ = run_command("register ann soft sip:s --sequence 1")
    earlier = read_file_bytes("data/bindings.0")
    for names in ["ann soft", "ann dsek", "Ann desk", "bob desk", "desk ann"] {
      expect run_command("forget {names}") == prints("not familiar\n", 1)
    }

    for names in ["", "ann", "ann ''", "ann desk soft"] {
      expect run_command("forget {names}").exit_code == 2
    }

    expect read_file_bytes("data/bindings.0") == earlier
  })
}

test "forget rejects challenges in the order of their numbers, with no binding to remove"
    with scenarios {
  with_desk_phone(() => {
    _ = run_command("expire ann desk")
    var expected = ""
    for id in 2..=12 {
      _ = run_command("register ann desk sip:b --call-id b2 --sequence {20 - id}")
      expected += "challenge {id}: rejected\n"
    }

    expect run_command("forget ann desk") == prints("{expected}forgotten\n")
  })
}

test "a forgotten handset's retired call ID is still refused" with scenarios {
  with_desk_phone(() => {
    _ = run_command("register ann desk sip:b --call-id b2 --sequence 1 --reboot confirm")
    expect run_command("forget ann desk").exit_code == 0
    expect run_command("register ann desk sip:a --sequence 6 {each("", "--answer confirm")}")
      == prints("stale: that call ID is retired\n", 1)
    expect run_command("challenges --open") == prints("")
    expect run_command("lookup ann") == prints("")
  })
}

test "a lost handset is forgotten, and turns up again" with scenarios {
  scenarios.run(main.main, autostart: false, () => {
    expect run_command(
      "replay - --answer confirm",
      input: "person,device,address,call_id,sequence,weight,expires\n"
        + "ann,desk,sip:ann@10.0.0.7,a1,120,0,{far}\n"
        + "ann,soft,sip:ann@10.0.0.9,,4,0,{far}\n"
        + "bo,desk,sip:bo@10.0.0.2,a1,7,0,{far}\n"
        + "ann,desk,sip:ann@10.0.0.8,b2,1,0,{far}\n"
        + "ann,desk,sip:ann@10.0.0.6,c3,1,0,2020-01-01T00:00:00.000Z\n"
        + "ann,soft,sip:ann@10.0.0.10,s1,1,0,{far}\n",
    )
      == prints(
        "ann\tdesk\tsip:ann@10.0.0.7\t120\t0\t{far}\tchallenge 1: confirmed\n"
          + "ann\tsoft\tsip:ann@10.0.0.9\t4\t0\t{far}\tchallenge 2: confirmed\n"
          + "bo\tdesk\tsip:bo@10.0.0.2\t7\t0\t{far}\tchallenge 3: confirmed\n"
          + "ann\tdesk\tsip:ann@10.0.0.8\t1\t0\t{far}\tchallenge 4: open (reboot)\n"
          + "ann\tdesk\tsip:ann@10.0.0.6\t1\t0\t2020-01-01T00:00:00.000Z\tchallenge 5: open (reboot)\n"
          + "ann\tsoft\tsip:ann@10.0.0.10\t1\t0\t{far}\tchallenge 6: open (reboot)\n",
        exit_code: 3,
        stderr: new_store_notice,
      )

    expect run_command("forget ann desk") == prints(
      "ann\tdesk\tsip:ann@10.0.0.7\t120\t0\t{far}\tremoved\n"
        + "challenge 4: rejected\n"
        + "challenge 5: rejected (timed out)\n"
        + "forgotten\n"
    )

    expect run_command("confirm 4") == prints("challenge 4: rejected\n", 1)

    expect run_command(
      "replay - --reboot confirm",
      input: "person,device,address,call_id,sequence,weight,expires\n"
        + "ann,desk,sip:ann@10.0.0.66,a1,121,0,{far}\n"
        + "ann,desk,sip:ann@10.0.0.66,d4,1,0,{far}\n"
        + "bo,desk,sip:bo@10.0.0.2,a1,8,0,{far}\n",
    )
      == prints(
        "ann\tdesk\tsip:ann@10.0.0.66\t121\t0\t{far}\tchallenge 7: open\n"
          + "ann\tdesk\tsip:ann@10.0.0.66\t1\t0\t{far}\tchallenge 8: open\n"
          + "bo\tdesk\tsip:bo@10.0.0.2\t8\t0\t{far}\taccepted\n",
        exit_code: 3,
      )

    expect run_command("forget ann desk") == prints("not familiar\n", 1)

    expect run_command("lookup ann") == prints("ann\tsoft\tsip:ann@10.0.0.9\t4\t0\t{far}\n")

    expect run_command(
      "replay - --answer confirm",
      input: "person,device,address,call_id,sequence,weight,expires\n"
        + "ann,desk,sip:ann@10.0.0.7,a1,122,0,{far}\n"
        + "ann,desk,sip:ann@10.0.0.7,a1,123,0,{far}\n",
    )
      == prints(
        "ann\tdesk\tsip:ann@10.0.0.7\t122\t0\t{far}\tchallenge 9: confirmed\n"
          + "ann\tdesk\tsip:ann@10.0.0.7\t123\t0\t{far}\taccepted\n"
      )

    expect run_command("challenges") == prints(
      "1\tann\tdesk\tsip:ann@10.0.0.7\t120\t0\t{far}\tconfirmed\n"
        + "2\tann\tsoft\tsip:ann@10.0.0.9\t4\t0\t{far}\tconfirmed\n"
        + "3\tbo\tdesk\tsip:bo@10.0.0.2\t7\t0\t{far}\tconfirmed\n"
        + "4\tann\tdesk\tsip:ann@10.0.0.8\t1\t0\t{far}\trejected\n"
        + "5\tann\tdesk\tsip:ann@10.0.0.6\t1\t0\t2020-01-01T00:00:00.000Z\trejected (timed out)\n"
        + "6\tann\tsoft\tsip:ann@10.0.0.10\t1\t0\t{far}\topen (reboot)\n"
        + "7\tann\tdesk\tsip:ann@10.0.0.66\t121\t0\t{far}\trejected (stale)\n"
        + "8\tann\tdesk\tsip:ann@10.0.0.66\t1\t0\t{far}\trejected (stale)\n"
        + "9\tann\tdesk\tsip:ann@10.0.0.7\t122\t0\t{far}\tconfirmed\n"
    )
  })
}

test "whatever fails, a device is forgotten in one write" with scenarios {
  set_time_limit(120s)
  with_reboots(() => {
    check_all_or_nothing("forget ann desk", reads: ["export", "challenges"])
  })
}

// Only a command that may write shows whether a device is familiar, so it can't be one of `reads`.
test "whatever fails, a device is unfamiliar just when its binding has gone" with scenarios {
  set_time_limit(120s)
  with_reboots(() => {
    was_acknowledged = simulate(() => run_command("forget ann desk").exit_code == 0)
    power_loss()

    has_gone = run_command("lookup ann") == prints("")
    expect has_gone or not was_acknowledged
    expect run_command("register ann desk sip:a --sequence 6").stdout
      == if has_gone { "challenge 7: open\n" } else { "accepted\n" }
  })
}

test "a device that's forgotten beside another command doesn't ring, whichever runs first"
    with scenarios {
  set_time_limit(120s)
  other = each("forget ann desk", "confirm 5", "replay newest", "replay reboots --reboot confirm")
  with_reboots(() => {
    check_concurrent("forget ann desk", other, reads: ["export", "challenges"])
    expect run_command("lookup ann") == prints("")
  })
}
