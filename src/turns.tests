// Commands that run at the same time, and how they take turns.
import storage
import server/scenarios { check_concurrent, main_host, run_command, start_command, wait }
import ./helpers { reads, with_office }

test "two commands at once act as if one ran after the other" with scenarios {
  set_time_limit(120s)
  (first, second) = each(
    ("replay newer --answer confirm", "replay newest"),
    ("replay newest", "replay newest"),
    ("replay unfamiliar", "replay unfamiliar"),
    ("confirm 3", "reject 3"),
    ("expire ann", "confirm 3"),
    ("replay newest", "lookup ann"),
    ("lookup ann", "replay newest"),
  )
  with_office(() => check_concurrent(first, second, reads: reads))
}

test "two runs can both be the first to use a store" with scenarios {
  set_time_limit(120s)
  with_office(
    () => check_concurrent(
      "--store new replay newer --answer confirm",
      "--store new replay newest --answer confirm",
      reads: ["--store new list"],
    )
  )
}

test "a lookup waits for a write that's under way" with scenarios {
  with_office(() => {
    lookup = main_host().run_function(() => {
      _writer = storage.open("data", :existing, _ => true)
      started = start_command("lookup ann")
      wait(10s)
      expect started.exit_code() is none
      started
    })

    expect lookup.wait_for_exit(1m) == 0
  })
}

// Runs `scene` in the middle of another run's lookup.
fn during_lookup<R>(scene: fn() -> R) -> R {
  main_host().run_function(() => {
    var outcome: R? = none
    storage.read("data", _ => {
      if outcome is none { outcome = scene() }
      true
    })

    outcome else panic("the store has a record")
  })
}

test "lookups run alongside each other, but not ahead of a write that's waiting" with scenarios {
  with_office(() => {
    (forget, lookup) = during_lookup(() => {
      expect run_command("lookup ann").stdout.contains("sip:a")

      writer = start_command("forget ann desk")
      wait(1s)
      reader = start_command("lookup ann")
      wait(1s)
      (writer, reader)
    })

    expect forget.wait_for_exit(1s) == 0
    expect lookup.wait_for_exit(1s) == 0 and lookup.stdout() == ""
  })
}

test "a command that's killed while it waits holds up no others" with scenarios {
  with_office(() => {
    next = during_lookup(() => {
      commands = ["forget ann desk", "lookup ann", "expire ann"].map(command => {
        started = start_command(command)
        wait(1s)
        started
      })

      for command in commands { command.signal(:kill) }
      expect run_command("lookup ann").stdout.contains("sip:a")
      start_command("replay newest")
    })

    expect next.wait_for_exit(1s) == 0
    expect run_command("lookup ann").stdout.contains("sip:e")
  })
}
