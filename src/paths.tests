// Finding the store that --store names.
import io
import server/scenarios { main_host, run_command }
import ./helpers {
  complains, desk, every_command, mixed_batch, noon, prints, set_clock, with_desk_phone,
}
import ./main

test "a mistyped folder isn't taken for an empty store" with scenarios {
  with_desk_phone(() => {
    command = each(
      "lookup ann",
      "list",
      "export",
      "expire",
      "expire ann",
      "forget ann desk",
      "challenges",
      "challenges --open",
      "confirm 1",
      "reject 1",
    )
    expect run_command("--store {each("dta", ".")} {command}")
      == complains("there's no store in that folder; check --store", 4)
  })
}

test "a store's path may end in /." with scenarios {
  with_desk_phone(() => {
    expect run_command("--store data/. forget ann desk") == prints("{desk}\tremoved\nforgotten\n")
    expect run_command("lookup ann") == prints("")

    expect run_command(
      "--store new/. register ann desk sip:a --sequence 5 --answer confirm"
    ).exit_code == 0
    expect run_command("--store new lookup ann") == prints("{desk}\n")
  })
}

// Each of these, after a folder's path, names that folder again.
table Detour | spelling: Str {
  slash      | "/"
  dot        | "/."
  up_and_in  | "/../new"
}

type Detours = List<Detour> where it.size <= 4

test "every command finds the same store, however its path is spelt" (
  has_leading_dot: Bool,
  detours: Detours,
) with scenarios {
  scenarios.run(main.main, autostart: false, () => {
    // As for any program, new/.. leads nowhere until there's such a folder.
    if detours.has(:up_and_in) { main_host().run_function(() => io.make_folders("new")) }

    path = (if has_leading_dot { "./new" } else { "new" })
      + detours.map(each => "{each.spelling}").join("")
    for command in ["replay - --answer confirm"] + every_command {
      set_clock(noon)
      ran = run_command("--store {path} {command}", input: mixed_batch)
      expected = run_command(command, input: mixed_batch)
      expect ran.exit_code == expected.exit_code and ran.stdout == expected.stdout
    }

    expect run_command("--store new export") == run_command("export")
  })
}
