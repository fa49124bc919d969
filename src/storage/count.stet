// By itself, a log that has lost its end looks like one whose last write never finished. So the
// number of writes is kept in a file beside it, and a log that has fewer is refused.
part of storage

const count_name = "bindings.count"

// A checkpoint begins with a record of this and a number, which is how many writes it replaced.
const count_prefix = "\u{0}earlier writes: "

fn count_and_replay(edit writes: Int, record: [u8], replay: fn([u8]) -> Bool) -> Bool {
  if record.strip_prefix(count_prefix) is some(digits) {
    writes = digits.parse_digits(10) else return false
    return true
  }

  writes += 1
  replay(record)
}

// It's 0 if there's no such file, as in a store that hasn't finished a write.
fn read_count(folder: Path) -> Int {
  contents = io.read("{folder}/{count_name}") catch e {
    if e.reason is :missing { return 0 }
    fail Failure.unreadable(e.unquoted())
  }

  contents.strip_suffix("\n")?.parse_digits(10) else fail damaged("{count_name} is damaged")
}

fn save_count(folder: Path, writes: Int) { io.save("{folder}/{count_name}", "{writes}\n") }
