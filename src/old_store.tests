// Opens a store that was written before there were call IDs.
import codec
import server/scenarios { run_command }
import ./helpers { far, prints }
import ./main

// Ann's desk phone was challenged with the numbers 1, 5 and 9, and only challenge 2 was answered.
// Bob's was confirmed with the number 8, and then its binding was removed.
const log =
  "CjIxODQyMTM0OTYgMSAKCjIwMTAwMDg2MTYgMTUggr+Q39OCk9eD/wRoAYPYXdaLpa4B4IN7KSvTIPqCF2GDpkNh"
    + "bm5EZGVzawGDOQUZzg35RXNpcDphAB4AQI4oLXQNAoPYXdaLpa4C4IN7KSvTIPqCF2GDpkNhbm5EZGVzawWDOQUZ"
    + "zg35RXNpcDpiAB4AQI4oLXQNA4PYXdaLpa4D4IN7KSvTIPqCF2GDpkNhbm5EZGVzawmDOQUZzg35RXNpcDpjAB4A"
    + "QI4oLXQNBIPYXdaLpa4E4IN7KSvTIPqCF2GDpkNib2JEZGVzawiDOQUZzg35RXNpcDpkAB4AQI4oLXQNgooqBLZg"
    + "AAoKMTM5MzI2MDc4MiAyNjYggr+Q39OCk9eD/wRiAoPYXdaLpa4CwK5Xg3spK9Mg+oIXYYOmQ2FubkRkZXNrBYM5"
    + "BRnODflFc2lwOmIAHgBAjigtdA2CiioEtmKCF2GDpkNhbm5EZGVza4OOuSvTIPoBBYM5BRnODflFc2lwOmIAHgBA"
    + "jigtdA0BCgoxNDY4MjczNTE1IDQwMyCCv5Df04KT14P/BGIEg9hd1oulrgTArleDeykr0yD6ghdhg6ZDYm9iRGRl"
    + "c2sIgzkFGc4N+UVzaXA6ZAAeAECOKC10DYKKKgS2YoIXYYOmQ2JvYkRkZXNrg465K9Mg+gIIgzkFGc4N+UVzaXA6"
    + "ZAAeAECOKC10DQIKCjQyNDAyNzI0NzMgNTQwIIK/kN/TgpPXg/8EYIKKKgS2YoIXYYOmQ2JvYkRkZXNrg465K9Mg"
    + "+gII4AIKCjM4NTgyNjE1MSA9NjAwCg=="

const spare =
  "Ci0tLS0tLS0tLS0tLS0tLS0tLS0tLS0tLS0tLS0tLS0tLS0tLS0tLS0tLS0tLS0tLS0tLS0tLS0tLS0tLS0tCg=="

fn decoded(base64: Str) -> List<u8> { codec.from_base64(base64) else panic("it's base64") }

fn with_old_store(scene: fn()) {
  scenarios.run(
    main.main,
    autostart: false,
    files: [
      ("data/bindings.0", decoded(log)),
      ("data/bindings.1", decoded(spare)),
      ("data/bindings.count", "4\n"),
    ],
    scene,
  )
}

test "an old store keeps its bindings, numbers and open challenges" with scenarios {
  with_old_store(() => {
    expect run_command("list") == prints("ann\tdesk\tsip:b\t5\t0\t{far}\tlive\n")
    expect run_command("register bob desk sip:d --sequence 8")
      == prints("stale: the stored sequence number is 8\n", 1)
    expect run_command("register bob desk sip:d --sequence 9") == prints("accepted\n")
    expect run_command("confirm 1") == prints("challenge 1: rejected (stale)\n", 1)
    expect run_command("confirm 3") == prints("challenge 3: confirmed\n")
  })
}

test "all that's in an old store has no call ID, which a reboot retires" with scenarios {
  with_old_store(() => {
    for id, person in ["ann", "bob"] {
      register = "register {person} desk sip:new --sequence"
      expect run_command("{register} 1 --call-id b2")
        == prints("challenge {5 + id}: open (reboot)\n", 3)
      expect run_command("confirm {5 + id}") == prints("challenge {5 + id}: confirmed\n")
      expect run_command("{register} 99") == prints("stale: that call ID is retired\n", 1)
    }

    expect run_command("confirm 3") == prints("challenge 3: rejected (stale)\n", 1)
  })
}

test "an old store's devices are familiar until they're forgotten" with scenarios {
  with_old_store(() => {
    expect run_command("forget bob desk") == prints("forgotten\n")
    expect run_command("register bob desk sip:d --sequence 9") == prints("challenge 5: open\n", 3)
    expect run_command("register ann desk sip:b --sequence 6") == prints("accepted\n")
  })
}
