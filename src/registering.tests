// Registering a device, and answering the challenge of one that's unfamiliar.
import server/scenarios { run_command }
import ./helpers { complains, desk, noon, prints, set_clock, with_desk_phone }

test "a binding is only replaced by a higher sequence number" with scenarios {
  with_desk_phone(() => {
    expect run_command("register ann desk sip:b --sequence 5")
      == prints("stale: the stored sequence number is 5\n", 1)
    expect run_command("lookup ann") == prints("{desk}\n")

    expect run_command("register ann desk sip:b --sequence 6 --weight 3 --ttl 90s")
      == prints("accepted\n")
    expect run_command("lookup ann") == prints("ann\tdesk\tsip:b\t6\t3\t2030-01-01T12:01:30.000Z\n")
  })
}

test "an unfamiliar device is challenged" with scenarios {
  with_desk_phone(() => {
    expect run_command("register ann soft sip:s --sequence 1") == prints("challenge 2: open\n", 3)
    expect run_command("register ann soft sip:s --sequence 2 --answer reject")
      == prints("challenge 3: rejected\n", 1)
    expect run_command("list") == prints("{desk}\tlive\n")
  })
}

test "a challenge waits for its answer, and keeps its verdict" with scenarios {
  with_desk_phone(() => {
    for sequence in 1..=3 {
      expect run_command("register ann soft sip:s{sequence} --sequence {sequence}").exit_code == 3
    }

    for _ in 0..2 {
      expect run_command("confirm 3") == prints("challenge 3: confirmed\n")
      expect run_command("reject 3") == prints("challenge 3: confirmed\n", 1)
      expect run_command("confirm 2") == prints("challenge 2: rejected (stale)\n", 1)
      expect run_command("reject 4") == prints("challenge 4: rejected\n")
      expect run_command("confirm 4") == prints("challenge 4: rejected\n", 1)
    }

    expect run_command("confirm 5") == complains("there's no challenge 5", 2)
    expect run_command("lookup ann")
      == prints("ann\tsoft\tsip:s2\t2\t0\t2030-01-01T13:00:00.000Z\n{desk}\n")
  })
}

test "a challenge that's been shown as timed out stays rejected" with scenarios {
  with_desk_phone(() => {
    _ = run_command("register bob desk sip:b --sequence 1 --ttl 1m")
    earlier_cells = "1\t{desk}\tconfirmed\n2\tbob\tdesk\tsip:b\t1\t0\t2030-01-01T12:01:00.000Z"
    expect run_command("challenges") == prints("{earlier_cells}\topen\n")

    set_clock(noon + 1m)
    expect run_command("challenges") == prints("{earlier_cells}\trejected (timed out)\n")

    set_clock(noon)
    expect run_command("confirm 2") == prints("challenge 2: rejected (timed out)\n", 1)
  })
}

test "challenges --open leaves out those that have ended, and saves what timed out" with scenarios {
  with_desk_phone(() => {
    _ = run_command("register bob desk sip:b --sequence 1 --ttl 1m")
    _ = run_command("register bob soft sip:s --sequence 1")
    set_clock(noon + 1m)
    expect run_command("challenges --open")
      == prints("3\tbob\tsoft\tsip:s\t1\t0\t2030-01-01T13:00:00.000Z\topen\n")

    set_clock(noon)
    expect run_command("confirm 2") == prints("challenge 2: rejected (timed out)\n", 1)
  })
}
