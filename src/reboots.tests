// Takes an office through a power cut and a lost handset, with all that each command prints.
import server/scenarios { run_command }
import ./helpers { far, new_store_notice, prints }
import ./main

test "handsets reboot, retry and send late copies" with scenarios {
  scenarios.run(main.main, autostart: false, () => {
    expect run_command(
      "replay - --answer confirm",
      input: "person,device,address,call_id,sequence,weight,expires\n"
        + "ann,desk,sip:ann@10.0.0.7,a1,120,0,{far}\n"
        + "ann,soft,sip:ann@10.0.0.9,,4,0,{far}\n"
        + "cy,desk,sip:cy@10.0.0.3,,1,0,{far}\n"
        + "ann,desk,sip:ann@10.0.0.8,b2,1,0,{far}\n"
        + "ann,desk,sip:ann@10.0.0.8,b2,2,0,{far}\n"
        + "ann,desk,sip:ann@10.0.0.8,b2,3,0,{far}\n"
        + "ann,desk,sip:ann@10.0.0.6,c3,900,0,{far}\n"
        + "ann,soft,sip:ann@10.0.0.10,s1,1,0,{far}\n"
        + "ann,desk,sip:ann@10.0.0.7,a1,120,0,{far}\n",
    )
      == prints(
        "ann\tdesk\tsip:ann@10.0.0.7\t120\t0\t{far}\tchallenge 1: confirmed\n"
          + "ann\tsoft\tsip:ann@10.0.0.9\t4\t0\t{far}\tchallenge 2: confirmed\n"
          + "cy\tdesk\tsip:cy@10.0.0.3\t1\t0\t{far}\tchallenge 3: confirmed\n"
          + "ann\tdesk\tsip:ann@10.0.0.8\t1\t0\t{far}\tchallenge 4: open (reboot)\n"
          + "ann\tdesk\tsip:ann@10.0.0.8\t2\t0\t{far}\tchallenge 5: open (reboot)\n"
          + "ann\tdesk\tsip:ann@10.0.0.8\t3\t0\t{far}\tchallenge 6: open (reboot)\n"
          + "ann\tdesk\tsip:ann@10.0.0.6\t900\t0\t{far}\tchallenge 7: open (reboot)\n"
          + "ann\tsoft\tsip:ann@10.0.0.10\t1\t0\t{far}\tchallenge 8: open (reboot)\n"
          + "ann\tdesk\tsip:ann@10.0.0.7\t120\t0\t{far}\tstale: the stored sequence number is 120\n",
        exit_code: 3,
        stderr: new_store_notice,
      )

    expect run_command("lookup ann") == prints(
      "ann\tsoft\tsip:ann@10.0.0.9\t4\t0\t{far}\n" + "ann\tdesk\tsip:ann@10.0.0.7\t120\t0\t{far}\n"
    )

    expect run_command("confirm 5") == prints("challenge 5: confirmed\n")

    expect run_command("challenges") == prints(
      "1\tann\tdesk\tsip:ann@10.0.0.7\t120\t0\t{far}\tconfirmed\n"
        + "2\tann\tsoft\tsip:ann@10.0.0.9\t4\t0\t{far}\tconfirmed\n"
        + "3\tcy\tdesk\tsip:cy@10.0.0.3\t1\t0\t{far}\tconfirmed\n"
        + "4\tann\tdesk\tsip:ann@10.0.0.8\t1\t0\t{far}\trejected (stale)\n"
        + "5\tann\tdesk\tsip:ann@10.0.0.8\t2\t0\t{far}\tconfirmed\n"
        + "6\tann\tdesk\tsip:ann@10.0.0.8\t3\t0\t{far}\topen\n"
        + "7\tann\tdesk\tsip:ann@10.0.0.6\t900\t0\t{far}\trejected (stale)\n"
        + "8\tann\tsoft\tsip:ann@10.0.0.10\t1\t0\t{far}\topen (reboot)\n"
    )

    expect run_command(
      "register ann desk sip:ann@10.0.0.7 --call-id a1 --sequence 121 --answer confirm --reboot confirm"
    ) == prints("stale: that call ID is retired\n", 1)

    expect run_command(
      "replay - --reboot confirm",
      input: "person,device,address,call_id,sequence,weight,expires\n"
        + "ann,soft,sip:ann@10.0.0.10,s1,2,0,{far}\n"
        + "ann,soft,sip:ann@10.0.0.9,,5,0,{far}\n"
        + "ann,desk,sip:ann@10.0.0.5,d4,1,0,2020-01-01T00:00:00.000Z\n"
        + "ann,desk,sip:ann@10.0.0.8,b2,2,0,{far}\n"
        + "ann,desk,sip:ann@10.0.0.8,b2,4,0,{far}\n"
        + "bo,desk,sip:bo@10.0.0.2,a1,1,0,{far}\n",
    )
      == prints(
        "ann\tsoft\tsip:ann@10.0.0.10\t2\t0\t{far}\tchallenge 9: confirmed\n"
          + "ann\tsoft\tsip:ann@10.0.0.9\t5\t0\t{far}\tstale: that call ID is retired\n"
          + "ann\tdesk\tsip:ann@10.0.0.5\t1\t0\t2020-01-01T00:00:00.000Z\tchallenge 10: rejected (timed out)\n"
          + "ann\tdesk\tsip:ann@10.0.0.8\t2\t0\t{far}\tstale: the stored sequence number is 2\n"
          + "ann\tdesk\tsip:ann@10.0.0.8\t4\t0\t{far}\taccepted\n"
          + "bo\tdesk\tsip:bo@10.0.0.2\t1\t0\t{far}\tchallenge 11: open\n",
        exit_code: 3,
      )

    expect run_command("challenges --open") == prints(
      "6\tann\tdesk\tsip:ann@10.0.0.8\t3\t0\t{far}\topen\n"
        + "11\tbo\tdesk\tsip:bo@10.0.0.2\t1\t0\t{far}\topen\n"
    )

    expect run_command("export") == prints(
      "person,device,address,call_id,sequence,weight,expires\n"
        + "cy,desk,sip:cy@10.0.0.3,,1,0,{far}\n"
        + "ann,soft,sip:ann@10.0.0.10,s1,2,0,{far}\n"
        + "ann,desk,sip:ann@10.0.0.8,b2,4,0,{far}\n"
    )
  })
}

test "a lost handset is forgotten, and turns up again" with scenarios {
  scenarios.run(main.main, autostart: false, () => {
    expect run_command(
      "replay - --answer confirm",
      input: "person,device,address,call_id,sequence,weight,expires\n"
        + "ann,desk,sip:ann@10.0.0.7,a1,120,0,{far}\n"
        + "ann,soft,sip:ann@10.0.0.9,,4,0,{far}\n"
        + "bo,desk,sip:bo@10.0.0.2,a1,7,0,{far}\n"
        + "ann,desk,sip:ann@10.0.0.8,b2,1,0,{far}\n"
        + "ann,desk,sip:ann@10.0.0.6,c3,1,0,2020-01-01T00:00:00.000Z\n"
        + "ann,soft,sip:ann@10.0.0.10,s1,1,0,{far}\n",
    )
      == prints(
        "ann\tdesk\tsip:ann@10.0.0.7\t120\t0\t{far}\tchallenge 1: confirmed\n"
          + "ann\tsoft\tsip:ann@10.0.0.9\t4\t0\t{far}\tchallenge 2: confirmed\n"
          + "bo\tdesk\tsip:bo@10.0.0.2\t7\t0\t{far}\tchallenge 3: confirmed\n"
          + "ann\tdesk\tsip:ann@10.0.0.8\t1\t0\t{far}\tchallenge 4: open (reboot)\n"
          + "ann\tdesk\tsip:ann@10.0.0.6\t1\t0\t2020-01-01T00:00:00.000Z\tchallenge 5: open (reboot)\n"
          + "ann\tsoft\tsip:ann@10.0.0.10\t1\t0\t{far}\tchallenge 6: open (reboot)\n",
        exit_code: 3,
        stderr: new_store_notice,
      )

    expect run_command("forget ann desk") == prints(
      "ann\tdesk\tsip:ann@10.0.0.7\t120\t0\t{far}\tremoved\n"
        + "challenge 4: rejected\n"
        + "challenge 5: rejected (timed out)\n"
        + "forgotten\n"
    )

    expect run_command("confirm 4") == prints("challenge 4: rejected\n", 1)

    expect run_command(
      "replay - --reboot confirm",
      input: "person,device,address,call_id,sequence,weight,expires\n"
        + "ann,desk,sip:ann@10.0.0.66,a1,121,0,{far}\n"
        + "ann,desk,sip:ann@10.0.0.66,d4,1,0,{far}\n"
        + "bo,desk,sip:bo@10.0.0.2,a1,8,0,{far}\n",
    )
      == prints(
        "ann\tdesk\tsip:ann@10.0.0.66\t121\t0\t{far}\tchallenge 7: open\n"
          + "ann\tdesk\tsip:ann@10.0.0.66\t1\t0\t{far}\tchallenge 8: open\n"
          + "bo\tdesk\tsip:bo@10.0.0.2\t8\t0\t{far}\taccepted\n",
        exit_code: 3,
      )

    expect run_command("forget ann desk") == prints("not familiar\n", 1)

    expect run_command("lookup ann") == prints("ann\tsoft\tsip:ann@10.0.0.9\t4\t0\t{far}\n")

    expect run_command(
      "replay - --answer confirm",
      input: "person,device,address,call_id,sequence,weight,expires\n"
        + "ann,desk,sip:ann@10.0.0.7,a1,122,0,{far}\n"
        + "ann,desk,sip:ann@10.0.0.7,a1,123,0,{far}\n",
    )
      == prints(
        "ann\tdesk\tsip:ann@10.0.0.7\t122\t0\t{far}\tchallenge 9: confirmed\n"
          + "ann\tdesk\tsip:ann@10.0.0.7\t123\t0\t{far}\taccepted\n"
      )

    expect run_command("challenges") == prints(
      "1\tann\tdesk\tsip:ann@10.0.0.7\t120\t0\t{far}\tconfirmed\n"
        + "2\tann\tsoft\tsip:ann@10.0.0.9\t4\t0\t{far}\tconfirmed\n"
        + "3\tbo\tdesk\tsip:bo@10.0.0.2\t7\t0\t{far}\tconfirmed\n"
        + "4\tann\tdesk\tsip:ann@10.0.0.8\t1\t0\t{far}\trejected\n"
        + "5\tann\tdesk\tsip:ann@10.0.0.6\t1\t0\t2020-01-01T00:00:00.000Z\trejected (timed out)\n"
        + "6\tann\tsoft\tsip:ann@10.0.0.10\t1\t0\t{far}\topen (reboot)\n"
        + "7\tann\tdesk\tsip:ann@10.0.0.66\t121\t0\t{far}\trejected (stale)\n"
        + "8\tann\tdesk\tsip:ann@10.0.0.66\t1\t0\t{far}\trejected (stale)\n"
        + "9\tann\tdesk\tsip:ann@10.0.0.7\t122\t0\t{far}\tconfirmed\n"
    )
  })
}
