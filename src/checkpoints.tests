// Takes the whole program through checkpoints, with every kind of thing in the store that a
// snapshot could lose.
import server/scenarios {
  CommandResult, check_all_or_nothing, check_concurrent, count_files_containing, power_loss,
  run_command,
}
import command/samples { header }
import ./helpers { far, prints, reads }
import ./main

// Ann has two phones of equal weight, and the one that was added first is the most recent. Bob's
// binding has been removed, at sequence number 8. Challenge 5 was rejected, and 6 is open. Di's
// phone has left the call ID d1 for d2, and Ed's has been forgotten. The tests make their writes to
// Cy's phone.
fn fill_store(program: Str) {
  for (command, rows, exit_code) in [
    ("replay - --answer confirm", "ann,desk,sip:a,1,0,{far}\nann,soft,sip:s,1,0,{far}\n", 0),
    ("replay - --answer confirm", "bob,desk,sip:b,1,0,{far}\ncy,desk,sip:c,1,0,{far}\n", 0),
    ("replay -", "ann,desk,sip:a,2,0,{far}\nbob,desk,sip:removed,8,0,{far}\n", 0),
    ("expire bob", "", 0),
    ("replay - --answer reject", "ann,spy,sip:x,1,9,{far}\n", 0),
    ("replay -", "ann,home,sip:h,1,0,{far}\n", 3),
  ] {
    expect run_command(command, input: header + rows, program: program).exit_code == exit_code
  }

  for id in ["d1", "d2"] {
    register =
      "register di desk sip:{id} --call-id {id} --sequence 1 --answer confirm --reboot confirm"
    expect run_command(register, program: program).exit_code == 0
  }

  for command in ["register ed desk sip:e --sequence 1 --answer confirm", "forget ed desk"] {
    expect run_command(command, program: program).exit_code == 0
  }

  expect not has_had_checkpoint()
}

// Only the records that a checkpoint replaces have this address.
fn has_had_checkpoint() -> Bool { count_files_containing("sip:removed") == 0 }

fn addresses(person: Str) -> Text {
  ran = run_command("lookup {person}")
  expect ran.exit_code == 0
  ran.stdout.lines().map(line => "{line.split('\t').get(2) else panic("no address")}").join(" ")
}

// Shows by what the commands do that all of `fill_store`'s work is still there.
fn expect_nothing_lost() {
  expect addresses("ann") == "sip:a sip:s"
  expect addresses("bob") == ""

  // The first command that may write cuts off any torn record, and says so on standard error.
  expect run_command("challenges").exit_code == 0
  expect run_command("register bob desk sip:b --sequence 8")
    == prints("stale: the stored sequence number is 8\n", 1)
  expect run_command("register di desk sip:d --call-id d1 --sequence 2").stdout
    == "stale: that call ID is retired\n"
  expect run_command("register di desk sip:d --call-id d2 --sequence 2").stdout == "accepted\n"
  expect run_command("confirm 5").stdout == "challenge 5: rejected\n"
  expect run_command("register ann spy sip:x --sequence 2").stdout == "challenge 10: open\n"
  expect run_command("register ed desk sip:e --sequence 2").stdout == "challenge 11: open\n"
  expect run_command("confirm 6").stdout == "challenge 6: confirmed\n"
  expect addresses("ann") == "sip:h sip:a sip:s"
}

// This one row takes the log past its real limit.
fn replay_long_row() -> CommandResult {
  run_command("replay -", input: "{header}cy,desk,{"x".repeat(4 << 20)},2,0,{far}\n")
}

test "a checkpoint at the real limit keeps the whole store" with scenarios {
  set_time_limit(120s)
  scenarios.run(main.main, autostart: false, () => {
    fill_store("main")
    expect replay_long_row().exit_code == 0
    expect has_had_checkpoint()

    power_loss()
    expect addresses("cy").size == 4 << 20
    expect_nothing_lost()
  })
}

test "a kill or a power cut in a checkpoint at the real limit loses nothing" with scenarios {
  set_time_limit(120s)
  scenarios.run(main.main, autostart: false, () => {
    fill_store("main")
    was_acknowledged = simulate(only: [:crash, :power_loss], () => replay_long_row().exit_code == 0)

    address = addresses("cy")
    expect address.size == 4 << 20 or (address == "sip:c" and not was_acknowledged)
    expect_nothing_lost()
  })
}

// The store is filled with the real limit, and then the next write makes a checkpoint.
fn with_checkpoint_due(scene: fn()) {
  scenarios.run(
    () => main.run_program(checkpoint_size: 1),
    autostart: false,
    files: [("newer", "{header}cy,desk,sip:d,2,0,{far}\n")],
    other_programs: _ => main.main(),
    () => {
      fill_store("real")
      scene()
    },
  )
}

test "any write can make a checkpoint, which includes that write" with scenarios {
  with_checkpoint_due(() => {
    (write, address) = each(("replay newer", "sip:d"), ("expire cy", ""), ("forget cy desk", ""))
    expect run_command(write).exit_code == 0
    expect has_had_checkpoint()

    power_loss()
    expect addresses("cy") == address
    expect_nothing_lost()
  })
}

test "whatever fails in a checkpoint, its write is whole and nothing is lost" with scenarios {
  set_time_limit(120s)
  with_checkpoint_due(() => {
    // After a failed checkpoint the log is rightly in the other file. Comparing the files would
    // swap in one from a run without faults, and leave a pair that has no log in either.
    check_all_or_nothing("replay newer", reads: reads, ignored_files: [
      "data/bindings.0", "data/bindings.1",
    ])
    expect addresses("cy") == "sip:d"
    expect_nothing_lost()
  })
}

test "a command that runs during a checkpoint sees all of the store" with scenarios {
  set_time_limit(120s)
  with_checkpoint_due(() => {
    check_concurrent("replay newer", each("list", "confirm 6", "expire cy"), reads: reads)
  })
}
