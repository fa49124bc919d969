// Runs the real main through crashes, power cuts and failing disks, and beside other runs.
import storage
import server/scenarios {
  check_all_or_nothing, check_concurrent, main_host, power_loss, run_command, set_disk_fault,
  start_command, wait,
}
import ./helpers { reads, with_office }

table Write  | arguments: Str {
  newer      | "replay newer --answer confirm"
  newest     | "replay newest"
  confirm    | "confirm 3"
  reject     | "reject 3"
  expire     | "expire"
  expire_ann | "expire ann"
}

test "whatever fails, a write happens whole or not at all" with scenarios {
  set_time_limit(120s)
  write = each(Write.all)
  with_office(() => check_all_or_nothing(write.arguments, reads: reads))
}

test "two commands at once act as if one ran after the other" with scenarios {
  set_time_limit(120s)
  (first, second) = each(
    ("replay newer --answer confirm", "replay newest"),
    ("replay newest", "replay newest"),
    ("replay unfamiliar", "replay unfamiliar"),
    ("confirm 3", "reject 3"),
    ("expire ann", "confirm 3"),
    ("replay newest", "lookup ann"),
    ("lookup ann", "replay newest"),
  )
  with_office(() => check_concurrent(first, second, reads: reads))
}

test "two runs can both be the first to use a store" with scenarios {
  set_time_limit(120s)
  with_office(
    () => check_concurrent(
      "--store new replay newer --answer confirm",
      "--store new replay newest --answer confirm",
      reads: ["--store new list"],
    )
  )
}

test "a store whose first write is cut off can still be used" with scenarios {
  with_office(() => {
    register = "--store new register ann desk sip:a --answer confirm --sequence"
    simulate(() => { _ = run_command("{register} 1") })

    expect run_command("{register} 2").exit_code == 0
    power_loss()
    expect run_command("--store new lookup ann").stdout.starts_with("ann\tdesk\tsip:a\t2\t")
  })
}

test "an open challenge survives a power cut" with scenarios {
  with_office(() => {
    power_loss()
    expect run_command("confirm 3").stdout == "challenge 3: confirmed\n"
  })
}

test "a write that the disk refuses isn't acknowledged, and calls still ring" with scenarios {
  with_office(() => {
    earlier = run_command("lookup ann")
    set_disk_fault(:full)
    refused = run_command("register ann desk sip:{"x".repeat(100_000)} --sequence 9")
    expect refused.exit_code == 4 and refused.stdout == ""
    expect run_command("lookup ann") == earlier
  })
}

test "a failed write only says that nothing changed if that's so" with scenarios {
  var exit_codes = Set<Int>()
  with_office(() => {
    // The disk fails at each sync of a write in turn, and stays broken until the command ends.
    for syncs in 0..12 {
      address = "sip:try{syncs}"
      set_disk_fault(:error_after(syncs), optional: true)
      ran = run_command("register ann desk {address} --sequence {10 + syncs}")
      set_disk_fault(:ok)

      was_saved = run_command("lookup ann").stdout.contains("\t{address}\t")
      match ran.exit_code {
        0 => expect was_saved
        4 => expect not was_saved and ran.stdout == ""
        else => expect ran.exit_code == 5 and ran.stderr.contains("may or may not")
      }

      exit_codes.add(ran.exit_code)
    }
  })

  expect exit_codes == Set.of([0, 4, 5])
}

test "after a power cut, a full disk refuses commands that write, and calls still ring"
    with scenarios {
  with_office(() => {
    earlier = run_command("lookup ann")
    power_loss()
    set_disk_fault(:full)
    refused = run_command("register ann desk sip:b --sequence 1")
    expect refused.exit_code == 4 and refused.stderr.contains("no room to recover")
    expect run_command("lookup ann") == earlier
  })
}

test "a lookup waits for a write that's under way" with scenarios {
  with_office(() => {
    lookup = main_host().run_function(() => {
      _writer = storage.open("data", :existing, _ => true)
      started = start_command("lookup ann")
      wait(10s)
      expect started.exit_code() is none
      started
    })

    expect lookup.wait_for_exit(1m) == 0
  })
}

// Runs `scene` in the middle of another run's lookup.
fn during_lookup<R>(scene: fn() -> R) -> R {
  main_host().run_function(() => {
    var outcome: R? = none
    storage.read("data", _ => {
      if outcome is none { outcome = scene() }
      true
    })

    outcome else panic("the store has a record")
  })
}

test "lookups run alongside each other, but not ahead of a write that's waiting" with scenarios {
  with_office(() => {
    (forget, lookup) = during_lookup(() => {
      expect run_command("lookup ann").stdout.contains("sip:a")

      writer = start_command("forget ann desk")
      wait(1s)
      reader = start_command("lookup ann")
      wait(1s)
      (writer, reader)
    })

    expect forget.wait_for_exit(1s) == 0
    expect lookup.wait_for_exit(1s) == 0 and lookup.stdout() == ""
  })
}

test "a command that's killed while it waits holds up no others" with scenarios {
  with_office(() => {
    next = during_lookup(() => {
      commands = ["forget ann desk", "lookup ann", "expire ann"].map(command => {
        started = start_command(command)
        wait(1s)
        started
      })

      for command in commands { command.signal(:kill) }
      expect run_command("lookup ann").stdout.contains("sip:a")
      start_command("replay newest")
    })

    expect next.wait_for_exit(1s) == 0
    expect run_command("lookup ann").stdout.contains("sip:e")
  })
}
