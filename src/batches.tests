// Replaying and exporting batches. src/command/batch.tests has more on how they're read.
import command/samples { header }
import server/scenarios { main_host, run_command, write_file }
import ./helpers {
  complains, desk, far, mixed_batch, new_store_notice, prints, store_files, with_desk_phone,
}
import ./main

test "each row of a batch follows the same rules as a registration" with scenarios {
  with_desk_phone(() => {
    write_file("batch.csv", mixed_batch)
    newer = "ann\tdesk\tsip:c\t7\t0\t2030-01-01T13:00:00.000Z"
    expect run_command("replay batch.csv") == prints(
      "{newer}\taccepted\n"
        + "ann\tdesk\tsip:b\t6\t0\t2030-01-01T13:00:00.000Z\tstale: the stored sequence number is 7\n"
        + "ann\tsoft\tsip:s\t1\t0\t2030-01-01T13:00:00.000Z\tchallenge 2: open\n",
      3,
    )
    expect run_command("lookup ann") == prints("{newer}\n")
  })
}

test "one bad row refuses the whole batch" with scenarios {
  with_desk_phone(() => {
    expect run_command("replay -", input: "{mixed_batch}ann,desk\n").exit_code == 2
    expect run_command("replay missing.csv") == complains("missing.csv: no such file or folder", 2)
    expect run_command("list") == prints("{desk}\tlive\n")
  })
}

// The batch has to leave the store as it is, and not create a new one.
fn expect_refused(rows: [u8], complaint: Str) {
  earlier = store_files()
  for folder in ["data", "new"] {
    ran = run_command("--store {folder} replay - --answer confirm --reboot confirm", input: rows)
    expect ran.exit_code == 2 and ran.stdout == "" and ran.stderr.contains(complaint)
  }

  expect store_files() == earlier
  expect not main_host().edit_disk((edit disk) => disk.is_folder("new"))
}

test "a misspelt heading doesn't bring back a retired call ID" with scenarios {
  with_desk_phone(() => {
    for id in ["a1", "b2"] {
      _ = run_command("register ann desk sip:{id} --call-id {id} --sequence 1 --reboot confirm")
    }

    heading = each("call-id", "Call_ID", " call_id", "call_id ", "")
    row = each("ann,desk,sip:a1,a1,120,0,{far}\n", "")
    expect_refused(
      "person,device,address,{heading},sequence,weight,expires\n{row}",
      "\"{heading}\"",
    )
    expect run_command("register ann desk sip:b2 --call-id b2 --sequence 2") == prints("accepted\n")
  })
}

test "a batch can't have a column to spare" with scenarios {
  with_desk_phone(
    () => expect_refused(
      "person,device,address,sequence,weight,expires,call_id,notes\n"
        + "bo,desk,sip:bo@10.0.0.2,1,0,{far},b1,reception\n",
      "notes",
    )
  )
}

test "a batch that's cut short in a call ID isn't taken for a reboot" with scenarios {
  with_desk_phone(() => {
    _ = run_command("register ann desk sip:b --call-id abcd1234 --sequence 1 --reboot confirm")
    ending = each("\n", "\r\n")
    cut = "person,device,address,sequence,weight,expires,call_id{ending}"
      + "ann,desk,sip:c,2,0,{far},abcd"
    expect_refused(cut, "may have been cut short, and has to end with a line ending")

    expect run_command("replay - --reboot confirm", input: "{cut}1234{ending}")
      == prints("ann\tdesk\tsip:c\t2\t0\t{far}\taccepted\n")
  })
}

test "half an address isn't saved, even if the cut is inside a character" with scenarios {
  with_desk_phone(() => {
    whole = "person,device,sequence,weight,expires,address\n" + "ann,desk,6,0,{far},sip:zoë\r\n"
    expect_refused(whole.bytes[..whole.size - each(1..=4)], "cut short")
  })
}

test "an export replayed into a new store rings in the same order" with scenarios {
  with_desk_phone(() => {
    _ = run_command("register ann soft sip:s --sequence 1 --answer confirm")
    _ = run_command("register ann desk sip:b --sequence 6")
    exported = run_command("export").stdout
    expect exported
      == header
        + "ann,soft,sip:s,1,0,2030-01-01T13:00:00.000Z\n"
        + "ann,desk,sip:b,6,0,2030-01-01T13:00:00.000Z\n"

    expect run_command("--store new replay - --answer confirm", input: exported).exit_code == 0
    expect run_command("--store new lookup ann") == run_command("lookup ann")
  })
}

test "an export only has a call_id column while one of its bindings has an ID" with scenarios {
  with_desk_phone(() => {
    _ = run_command("register bob desk sip:b --call-id b1 --sequence 1 --answer confirm")
    exported = run_command("export").stdout
    expect exported
      == "person,device,address,call_id,sequence,weight,expires\n"
        + "ann,desk,sip:a,,5,0,2030-01-01T13:00:00.000Z\n"
        + "bob,desk,sip:b,b1,1,0,2030-01-01T13:00:00.000Z\n"

    expect run_command("--store new replay - --answer confirm", input: exported).exit_code == 0
    expect run_command("--store new export") == prints(exported)

    _ = run_command("expire bob")
    expect run_command("export") == prints("{header}ann,desk,sip:a,5,0,2030-01-01T13:00:00.000Z\n")
  })
}

test "an office is set up from batches, and then looked up, listed and expired" with scenarios {
  past = "2020-01-01T00:00:00.000Z"
  scenarios.run(main.main, autostart: false, () => {
    write_file(
      "office.csv",
      header
        + "\"Lee, Bo\",desk,sip:bo@10.0.0.2,1,0,{far}\n"
        + "ann,desk,sip:ann@10.0.0.7,1,0,{far}\n"
        + "ann,soft,sip:ann@10.0.0.9,4,5,{far}\n"
        + "ann,home,sip:ann@10.0.1.3,1,0,{far}\n"
        + "ann,old,sip:ann@10.0.0.4,8,9,{past}\n"
        + "ann,pager,sip:ann@10.0.0.5,1,-1,{far}\n"
        + "ann,desk,sip:ann@10.0.0.8,2,0,{far}\n",
    )

    expect run_command("replay office.csv --answer confirm") == prints(
      "Lee, Bo\tdesk\tsip:bo@10.0.0.2\t1\t0\t{far}\tchallenge 1: confirmed\n"
        + "ann\tdesk\tsip:ann@10.0.0.7\t1\t0\t{far}\tchallenge 2: confirmed\n"
        + "ann\tsoft\tsip:ann@10.0.0.9\t4\t5\t{far}\tchallenge 3: confirmed\n"
        + "ann\thome\tsip:ann@10.0.1.3\t1\t0\t{far}\tchallenge 4: confirmed\n"
        + "ann\told\tsip:ann@10.0.0.4\t8\t9\t{past}\tchallenge 5: confirmed\n"
        + "ann\tpager\tsip:ann@10.0.0.5\t1\t-1\t{far}\tchallenge 6: confirmed\n"
        + "ann\tdesk\tsip:ann@10.0.0.8\t2\t0\t{far}\taccepted\n",
      stderr: new_store_notice,
    )

    expect run_command("lookup ann") == prints(
      "ann\tsoft\tsip:ann@10.0.0.9\t4\t5\t{far}\n"
        + "ann\tdesk\tsip:ann@10.0.0.8\t2\t0\t{far}\n"
        + "ann\thome\tsip:ann@10.0.1.3\t1\t0\t{far}\n"
        + "ann\tpager\tsip:ann@10.0.0.5\t1\t-1\t{far}\n"
    )

    expect run_command(
      "replay -",
      input: header
        + "cy,desk,sip:cy@10.0.0.3,1,0,{far}\n"
        + "cy,soft,sip:cy@10.0.0.6,1,0,{past}\n",
    )
      == prints(
        "cy\tdesk\tsip:cy@10.0.0.3\t1\t0\t{far}\tchallenge 7: open\n"
          + "cy\tsoft\tsip:cy@10.0.0.6\t1\t0\t{past}\tchallenge 8: open\n",
        exit_code: 3,
      )

    expect run_command("reject 7") == prints("challenge 7: rejected\n")

    expect run_command("expire ann soft")
      == prints("ann\tsoft\tsip:ann@10.0.0.9\t4\t5\t{far}\tremoved\n")

    expect run_command("register ann soft sip:ann@10.0.0.9 --sequence 4 --answer confirm")
      == prints("stale: the stored sequence number is 4\n", 1)

    expect run_command("list") == prints(
      "Lee, Bo\tdesk\tsip:bo@10.0.0.2\t1\t0\t{far}\tlive\n"
        + "ann\tdesk\tsip:ann@10.0.0.8\t2\t0\t{far}\tlive\n"
        + "ann\thome\tsip:ann@10.0.1.3\t1\t0\t{far}\tlive\n"
        + "ann\told\tsip:ann@10.0.0.4\t8\t9\t{past}\texpired\n"
        + "ann\tpager\tsip:ann@10.0.0.5\t1\t-1\t{far}\tlive\n"
    )

    expect run_command("expire") == prints(
      "ann\told\tsip:ann@10.0.0.4\t8\t9\t{past}\tremoved\n" + "challenge 8: rejected (timed out)\n"
    )
  })
}
