// Runs the real main through crashes, power cuts and failing disks.
import server/scenarios { check_all_or_nothing, power_loss, run_command, set_disk_fault }
import ./helpers { reads, with_office }

table Write  | arguments: Str {
  newer      | "replay newer --answer confirm"
  newest     | "replay newest"
  confirm    | "confirm 3"
  reject     | "reject 3"
  expire     | "expire"
  expire_ann | "expire ann"
}

test "whatever fails, a write happens whole or not at all" with scenarios {
  set_time_limit(120s)
  write = each(Write.all)
  with_office(() => check_all_or_nothing(write.arguments, reads: reads))
}

test "a store whose first write is cut off can still be used" with scenarios {
  with_office(() => {
    register = "--store new register ann desk sip:a --answer confirm --sequence"
    simulate(() => { _ = run_command("{register} 1") })

    expect run_command("{register} 2").exit_code == 0
    power_loss()
    expect run_command("--store new lookup ann").stdout.starts_with("ann\tdesk\tsip:a\t2\t")
  })
}

test "an open challenge survives a power cut" with scenarios {
  with_office(() => {
    power_loss()
    expect run_command("confirm 3").stdout == "challenge 3: confirmed\n"
  })
}

test "a write that the disk refuses isn't acknowledged, and calls still ring" with scenarios {
  with_office(() => {
    earlier = run_command("lookup ann")
    set_disk_fault(:full)
    refused = run_command("register ann desk sip:{"x".repeat(100_000)} --sequence 9")
    expect refused.exit_code == 4 and refused.stdout == ""
    expect run_command("lookup ann") == earlier
  })
}

test "a failed write only says that nothing changed if that's so" with scenarios {
  var exit_codes = Set<Int>()
  with_office(() => {
    // The disk fails at each sync of a write in turn, and stays broken until the command ends.
    for syncs in 0..12 {
      address = "sip:try{syncs}"
      set_disk_fault(:error_after(syncs), optional: true)
      ran = run_command("register ann desk {address} --sequence {10 + syncs}")
      set_disk_fault(:ok)

      was_saved = run_command("lookup ann").stdout.contains("\t{address}\t")
      match ran.exit_code {
        0 => expect was_saved
        4 => expect not was_saved and ran.stdout == ""
        else => expect ran.exit_code == 5 and ran.stderr.contains("may or may not")
      }

      exit_codes.add(ran.exit_code)
    }
  })

  expect exit_codes == Set.of([0, 4, 5])
}

test "after a power cut, a full disk refuses commands that write, and calls still ring"
    with scenarios {
  with_office(() => {
    earlier = run_command("lookup ann")
    power_loss()
    set_disk_fault(:full)
    refused = run_command("register ann desk sip:b --sequence 1")
    expect refused.exit_code == 4 and refused.stderr.contains("no room to recover")
    expect run_command("lookup ann") == earlier
  })
}
