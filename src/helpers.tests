// What the tests of the whole program share. They run the real main on a simulated machine.
import command/samples { header }
import server/scenarios {
  CommandResult, checkpoint, move_clock, read_file_bytes, run_command, write_file,
}
import ./main

// With this fixed expiry time, a command's result doesn't depend on when it's run.
pub const far = "2090-01-01T00:00:00.000Z"

pub const noon = Moment.from_seconds(1_893_499_200)  // 2030-01-01T12:00:00Z

pub fn set_clock(to: Moment) { move_clock(to - Moment.from_ms(checkpoint().at)) }

// The commands by which a test of faults or of races sees what's in the store.
pub const reads: List<Text> = ["list", "lookup ann", "challenges"]

// The whole result of a command, to compare with what `run_command` returns.
pub fn prints(stdout: Str, exit_code: Int = 0, stderr: Str = "") -> CommandResult {
  CommandResult { exit_code, stdout, stderr }
}

pub fn complains(message: Str, exit_code: Int) -> CommandResult {
  prints("", exit_code, stderr: "bindings: {message}\n")
}

// What a store's first write puts on standard error.
pub const new_store_notice =
  "journal: bindings wasn't in data, so a new empty one was created there\n"

// Runs a scene on a machine where Ann's desk phone is bound until 13:00, with sequence number 5.
pub fn with_desk_phone(scene: fn()) {
  scenarios.run(main.main, autostart: false, () => {
    set_clock(noon)
    expect run_command("register ann desk sip:a --sequence 5 --answer confirm").exit_code == 0
    scene()
  })
}

// That binding, as a command prints it.
pub const desk = "ann\tdesk\tsip:a\t5\t0\t2030-01-01T13:00:00.000Z"

const office = "{header}ann,desk,sip:a,5,0,{far}\nbob,desk,sip:b,1,0,2001-01-01T00:00:00Z\n"
const unfamiliar = "{header}ann,soft,sip:s,1,0,{far}\n"
const newer = "{header}ann,desk,sip:c,6,0,{far}\ncy,desk,sip:d,1,0,{far}\n"
const newest = "{header}ann,desk,sip:e,7,0,{far}\n"

// Runs a scene on a machine where Ann's desk phone is live, Bob's has expired, and challenge 3 is
// open. The files newer, newest and unfamiliar are batches to replay.
pub fn with_office(scene: fn()) {
  scenarios.run(
    main.main,
    autostart: false,
    files: [("newer", newer), ("newest", newest), ("unfamiliar", unfamiliar)],
    () => {
      expect run_command("replay - --answer confirm", input: office).exit_code == 0
      expect run_command("replay unfamiliar").exit_code == 3
      scene()
    },
  )
}

// The same office, after Ann's desk phone has rebooted twice. Challenges 4 and 5 are for the ID b2,
// and 6 is for c3.
pub fn with_reboots(scene: fn()) {
  with_office(() => {
    write_file(
      "reboots",
      "person,device,address,call_id,sequence,weight,expires\n"
        + "ann,desk,sip:b,b2,1,0,{far}\n"
        + "ann,desk,sip:b,b2,2,0,{far}\n"
        + "ann,desk,sip:c,c3,1,0,{far}\n",
    )
    expect run_command("replay reboots").exit_code == 3
    scene()
  })
}

// For `with_desk_phone`, this has a newer row, a stale one and an unfamiliar device.
pub const mixed_batch = header
  + "ann,desk,sip:c,7,0,2030-01-01T13:00:00Z\n"
  + "ann,desk,sip:b,6,0,2030-01-01T13:00:00Z\n"
  + "ann,soft,sip:s,1,0,2030-01-01T13:00:00Z\n"

// The last of these reads a batch from standard input.
pub const every_command: List<Text> = [
  "lookup ann",
  "list",
  "export",
  "challenges",
  "expire",
  "expire ann",
  "forget ann desk",
  "confirm 1",
  "reject 1",
  "register ann desk sip:old --sequence 1 --answer confirm",
  "replay - --answer confirm",
]

pub fn store_files() -> List<List<u8>?> {
  ["0", "1", "count"].map(suffix => read_file_bytes("data/bindings.{suffix}"))
}
