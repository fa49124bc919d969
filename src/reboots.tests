// Handsets that reboot and pick a new call ID, also through faults and beside other commands.
import storage
import server/scenarios {
  check_all_or_nothing, check_concurrent, main_host, run_command, start_command, wait,
}
import ./helpers { desk, far, new_store_notice, prints, with_desk_phone, with_reboots }
import ./main

test "a rebooted handset counts from 1 again once it's confirmed" with scenarios {
  with_desk_phone(() => {
    rebooted = "ann\tdesk\tsip:b\t1\t0\t2030-01-01T13:00:00.000Z"
    answer = each("", "--answer confirm", "--answer reject")
    expect run_command("register ann desk sip:b --call-id b2 --sequence 1 {answer}")
      == prints("challenge 2: open (reboot)\n", 3)
    expect run_command("challenges --open") == prints("2\t{rebooted}\topen (reboot)\n")
    expect run_command("lookup ann") == prints("{desk}\n")

    expect run_command("confirm 2") == prints("challenge 2: confirmed\n")
    expect run_command("register ann desk sip:a --sequence 6 {answer}")
      == prints("stale: that call ID is retired\n", 1)
    expect run_command("lookup ann") == prints("{rebooted}\n")
    expect run_command("register ann desk sip:b --call-id b2 --sequence 2") == prints("accepted\n")
  })
}

test "--reboot answers a reboot as confirm or reject would" with scenarios {
  with_desk_phone(() => {
    register = "register ann desk sip:b --call-id b2 --sequence 1"
    expect run_command("{register} --answer confirm --reboot reject")
      == prints("challenge 2: rejected\n", 1)
    expect run_command("{register} --ttl 0s --reboot {each("confirm", "reject")}")
      == prints("challenge 3: rejected (timed out)\n", 1)
    expect run_command("lookup ann") == prints("{desk}\n")

    expect run_command(register).exit_code == 3
    expect run_command("{register} --answer reject --reboot confirm")
      == prints("challenge 5: confirmed\n")
    expect run_command("confirm 4") == prints("challenge 4: rejected (stale)\n", 1)
    expect run_command("lookup ann") == prints("ann\tdesk\tsip:b\t1\t0\t2030-01-01T13:00:00.000Z\n")
  })
}

test "--reboot goes by the time when the command has its turn" with scenarios {
  with_desk_phone(() => {
    register = main_host().run_function(() => {
      _writer = storage.open("data", :existing, _ => true)
      started =
        start_command("register ann desk sip:b --call-id b2 --sequence 1 --ttl 2s --reboot confirm")
      wait(3s)
      started
    })

    expect register.wait_for_exit(1m) == 1
    expect register.stdout() == "challenge 2: rejected (timed out)\n"
  })
}

test "--reboot doesn't answer for an unfamiliar device" with scenarios {
  with_desk_phone(() => {
    expect run_command(
      "register ann soft sip:s --call-id s1 --sequence 1 --reboot {each("confirm", "reject")}"
    ) == prints("challenge 2: open\n", 3)
  })
}

test "handsets reboot, retry and send late copies" with scenarios {
  scenarios.run(main.main, autostart: false, () => {
    expect run_command(
      "replay - --answer confirm",
      input: "person,device,address,call_id,sequence,weight,expires\n"
        + "ann,desk,sip:ann@10.0.0.7,a1,120,0,{far}\n"
        + "ann,soft,sip:ann@10.0.0.9,,4,0,{far}\n"
        + "cy,desk,sip:cy@10.0.0.3,,1,0,{far}\n"
        + "ann,desk,sip:ann@10.0.0.8,b2,1,0,{far}\n"
        + "ann,desk,sip:ann@10.0.0.8,b2,2,0,{far}\n"
        + "ann,desk,sip:ann@10.0.0.8,b2,3,0,{far}\n"
        + "ann,desk,sip:ann@10.0.0.6,c3,900,0,{far}\n"
        + "ann,soft,sip:ann@10.0.0.10,s1,1,0,{far}\n"
        + "ann,desk,sip:ann@10.0.0.7,a1,120,0,{far}\n",
    )
      == prints(
        "ann\tdesk\tsip:ann@10.0.0.7\t120\t0\t{far}\tchallenge 1: confirmed\n"
          + "ann\tsoft\tsip:ann@10.0.0.9\t4\t0\t{far}\tchallenge 2: confirmed\n"
          + "cy\tdesk\tsip:cy@10.0.0.3\t1\t0\t{far}\tchallenge 3: confirmed\n"
          + "ann\tdesk\tsip:ann@10.0.0.8\t1\t0\t{far}\tchallenge 4: open (reboot)\n"
          + "ann\tdesk\tsip:ann@10.0.0.8\t2\t0\t{far}\tchallenge 5: open (reboot)\n"
          + "ann\tdesk\tsip:ann@10.0.0.8\t3\t0\t{far}\tchallenge 6: open (reboot)\n"
          + "ann\tdesk\tsip:ann@10.0.0.6\t900\t0\t{far}\tchallenge 7: open (reboot)\n"
          + "ann\tsoft\tsip:ann@10.0.0.10\t1\t0\t{far}\tchallenge 8: open (reboot)\n"
          + "ann\tdesk\tsip:ann@10.0.0.7\t120\t0\t{far}\tstale: the stored sequence number is 120\n",
        exit_code: 3,
        stderr: new_store_notice,
      )

    expect run_command("lookup ann") == prints(
      "ann\tsoft\tsip:ann@10.0.0.9\t4\t0\t{far}\n" + "ann\tdesk\tsip:ann@10.0.0.7\t120\t0\t{far}\n"
    )

    expect run_command("confirm 5") == prints("challenge 5: confirmed\n")

    expect run_command("challenges") == prints(
      "1\tann\tdesk\tsip:ann@10.0.0.7\t120\t0\t{far}\tconfirmed\n"
        + "2\tann\tsoft\tsip:ann@10.0.0.9\t4\t0\t{far}\tconfirmed\n"
        + "3\tcy\tdesk\tsip:cy@10.0.0.3\t1\t0\t{far}\tconfirmed\n"
        + "4\tann\tdesk\tsip:ann@10.0.0.8\t1\t0\t{far}\trejected (stale)\n"
        + "5\tann\tdesk\tsip:ann@10.0.0.8\t2\t0\t{far}\tconfirmed\n"
        + "6\tann\tdesk\tsip:ann@10.0.0.8\t3\t0\t{far}\topen\n"
        + "7\tann\tdesk\tsip:ann@10.0.0.6\t900\t0\t{far}\trejected (stale)\n"
        + "8\tann\tsoft\tsip:ann@10.0.0.10\t1\t0\t{far}\topen (reboot)\n"
    )

    expect run_command(
      "register ann desk sip:ann@10.0.0.7 --call-id a1 --sequence 121 --answer confirm --reboot confirm"
    ) == prints("stale: that call ID is retired\n", 1)

    expect run_command(
      "replay - --reboot confirm",
      input: "person,device,address,call_id,sequence,weight,expires\n"
        + "ann,soft,sip:ann@10.0.0.10,s1,2,0,{far}\n"
        + "ann,soft,sip:ann@10.0.0.9,,5,0,{far}\n"
        + "ann,desk,sip:ann@10.0.0.5,d4,1,0,2020-01-01T00:00:00.000Z\n"
        + "ann,desk,sip:ann@10.0.0.8,b2,2,0,{far}\n"
        + "ann,desk,sip:ann@10.0.0.8,b2,4,0,{far}\n"
        + "bo,desk,sip:bo@10.0.0.2,a1,1,0,{far}\n",
    )
      == prints(
        "ann\tsoft\tsip:ann@10.0.0.10\t2\t0\t{far}\tchallenge 9: confirmed\n"
          + "ann\tsoft\tsip:ann@10.0.0.9\t5\t0\t{far}\tstale: that call ID is retired\n"
          + "ann\tdesk\tsip:ann@10.0.0.5\t1\t0\t2020-01-01T00:00:00.000Z\tchallenge 10: rejected (timed out)\n"
          + "ann\tdesk\tsip:ann@10.0.0.8\t2\t0\t{far}\tstale: the stored sequence number is 2\n"
          + "ann\tdesk\tsip:ann@10.0.0.8\t4\t0\t{far}\taccepted\n"
          + "bo\tdesk\tsip:bo@10.0.0.2\t1\t0\t{far}\tchallenge 11: open\n",
        exit_code: 3,
      )

    expect run_command("challenges --open") == prints(
      "6\tann\tdesk\tsip:ann@10.0.0.8\t3\t0\t{far}\topen\n"
        + "11\tbo\tdesk\tsip:bo@10.0.0.2\t1\t0\t{far}\topen\n"
    )

    expect run_command("export") == prints(
      "person,device,address,call_id,sequence,weight,expires\n"
        + "cy,desk,sip:cy@10.0.0.3,,1,0,{far}\n"
        + "ann,soft,sip:ann@10.0.0.10,s1,2,0,{far}\n"
        + "ann,desk,sip:ann@10.0.0.8,b2,4,0,{far}\n"
    )
  })
}

test "whatever fails, a reboot's binding, retired ID and ended retries are one write"
    with scenarios {
  set_time_limit(120s)
  with_reboots(() => {
    check_all_or_nothing(each("confirm 5", "replay reboots --reboot confirm"), reads: [
      "export",
      "challenges",
      "register ann desk sip:a --sequence 5",
    ])
  })
}

test "a reboot that's confirmed beside another command acts as if one ran first" with scenarios {
  set_time_limit(120s)
  other = each("confirm 4", "confirm 6", "replay newest", "replay reboots --reboot confirm")
  with_reboots(() => check_concurrent("confirm 5", other, reads: ["export", "challenges"]))
}
