// Bindings that run out of time, and the expire command.
import server/scenarios { run_command }
import ./helpers { desk, noon, prints, set_clock, with_desk_phone }

test "an expired binding is listed, but not looked up" with scenarios {
  with_desk_phone(() => {
    set_clock(noon + 1h)
    expect run_command("lookup ann") == prints("")
    expect run_command("list") == prints("{desk}\texpired\n")
  })
}

test "expire by itself only clears out what has run out of time" with scenarios {
  with_desk_phone(() => {
    _ = run_command("register bob desk sip:b --sequence 1")
    expect run_command("expire") == prints("")

    set_clock(noon + 1h)
    expect run_command("expire") == prints("{desk}\tremoved\nchallenge 2: rejected (timed out)\n")
    expect run_command("list") == prints("")
  })
}

test "expire removes a person's or a device's live binding for good" with scenarios {
  with_desk_phone(() => {
    expect run_command("expire bob") == prints("")
    expect run_command("expire ann soft") == prints("")
    expect run_command(each("expire ann", "expire ann desk")) == prints("{desk}\tremoved\n")

    expect run_command("register ann desk sip:a --sequence 5").exit_code == 1
    expect run_command("lookup ann") == prints("")
  })
}
