import file_details
import sim
import system { FakeDisk }
import tasks

with Fs, Disk, FileInfo, FileControl = FakeDisk.new()

// The state in these tests is the records' bytes, joined.
fn saved() -> Text {
  var state = List<u8>()
  read("store", record => {
    state.extend(record)
    true
  })

  state.utf8_lossy()
}

fn add(text: Str, checkpoint_size: Int = usual_checkpoint_size) {
  var state = List<u8>()
  var writer = open("store", :create_if_missing, checkpoint_size, record => {
    state.extend(record)
    true
  })

  state.extend(text)
  writer.commit(text, () => state)
}

test "records come back in order after a power cut, with or without checkpoints" {
  checkpoint_size = each(1, usual_checkpoint_size)
  for text in ["a", "b", "c"] { add(text, checkpoint_size) }
  Disk.restart(each(0..4))
  expect saved() == "abc"
}

test "a store that was never made isn't taken for an empty one" {
  if each(false, true) { io.make_folders("store") }
  expect saved() fails :no_store
  expect open("store", :existing, _ => true) fails :no_store
}

const log_files = ["store/bindings.0", "store/bindings.1"]

test "a lost file is reported, whichever of the two holds the records" {
  add("a")
  if each(false, true) { add("b".repeat(500), checkpoint_size: 1) }
  lost = log_files[each(0, 1)]
  _ = Fs.files.swap_remove(lost)

  expect saved() fails :unreadable(_)
  expect open("store", each(Mode.all), _ => true) fails :unreadable(_)
  expect not Fs.files.has(lost)
}

test "empty files by themselves aren't a store, but can become one" {
  io.make_folders("store")
  Fs.files[log_files[each(0, 1)]] = []
  if each(false, true) {
    for name in log_files { Fs.files[name] = [] }
  }

  expect saved() fails :no_store
  expect open("store", :existing, _ => true) fails :no_store

  add("a")
  expect saved() == "a"
}

test "a power cut while the store is being made isn't taken for a lost file" {
  Disk.power_loss_after = each(0..25)
  add("a") catch _ {}
  Disk.restart(each(0..10))

  add("b")
  expect saved() is "ab" | "b"
}

test "a record that can't be understood isn't skipped" {
  add("a")
  expect read("store", _ => false) fails :unreadable(_)
  expect open("store", :existing, _ => false) fails :unreadable(_)
}

// Each place is a percentage of the part of the file that's in use.
type Percent = Int where 0 <= it <= 100
type Damage = cut(Percent) | zeroed_from(Percent) | flipped(Percent) | removed | outdated

// Whether each write makes a checkpoint, if one is due.
type Writes = List<Bool> where 1 <= it.size <= 6

fn do_damage(name: Str, damage: Damage, earlier_files: Map<Text, List<u8>>) {
  var contents = Fs.files.get(name) else panic("there's no {name}")
  last_used = contents.find_last_where(byte => byte != 0) else 0
  match damage {
    :cut(place) => contents.truncate(last_used * place / 100)
    :zeroed_from(place) => for at in last_used * place / 100..=last_used { contents[at] = 0 }
    :flipped(place) => contents[last_used * place / 100] ^= 1
    :outdated => contents = earlier_files.get(name) else []
    :removed => {
      _ = Fs.files.swap_remove(name)
      return
    }
  }

  Fs.files[name] = contents
}

// Returns the records that were acknowledged.
fn write_and_damage(writes: Writes, damages: [Damage?; 2]) -> List<Text> {
  var records = List<Text>(), before_last_write = Map<Text, List<u8>>()
  for index, has_checkpoint in writes {
    before_last_write = Fs.files
    record = "<{index}>".pad_end(50 << index)
    add(record, if has_checkpoint { 1 } else { usual_checkpoint_size })
    records.push(record)
  }

  for index, damage in damages {
    if damage is some(done) { do_damage(log_files[index], done, before_last_write) }
  }

  records
}

fn complaint(work: fn() fails Failure) -> Text {
  work() catch failure { return "{failure}" }
  "it opened"
}

// Readers and writers have to be told to restore a backup, and leave the files as they are.
fn expect_refused(replay: fn([u8]) -> Bool) {
  damaged_files = copy Fs.files
  var complaints: List<Text> = [complaint(() => read("store", replay))]
  for mode in Mode.all {
    complaints.push(complaint(() => { _ = open("store", mode, replay) }))
  }

  expect Fs.files == damaged_files
  for text in complaints {
    expect text.starts_with("unreadable") and text.contains("restore a backup")
  }
}

test "whatever becomes of the log, the store has every write or is refused and left as it is" (
  writes: Writes,
  damages: [Damage?; 2],
) {
  acknowledged = write_and_damage(writes, damages).join("")
  found = saved() catch _ {
    expect damages.any(damage => damage is not none)
    expect_refused(_ => true)
    return
  }

  expect found == acknowledged
  add("next")
  expect saved() == "{acknowledged}next"
}

test "if a refusal says how many writes are left, removing the count goes on with just those" (
  writes: Writes,
  damages: [Damage?; 2],
) {
  records = write_and_damage(writes, damages)
  _ = saved() catch :unreadable(reason) {
    rest = reason.strip_prefix("its log has only ") else return
    left = rest.cut(' ').0.to_int() else panic("it's a number")
    io.remove(count_file)
    if left > 0 { expect saved() == records[..left].join("") }

    add("next")
    expect saved() == "{records[..left].join("")}next"
    return
  }
}

test "a log that's refused is left as it is, even with no count or a record that isn't understood" (
  writes: Writes,
  damages: [Damage?; 2],
  has_count: Bool,
  unknown: u8,
) {
  _ = write_and_damage(writes, damages)
  if not has_count { io.remove(count_file) }

  mark = "<{Int(unknown) % 8}>"
  read("store", record => not record.contains(mark)) catch e {
    if e is :no_store {
      expect not has_count and log_files.all(name => (Fs.files.get(name)?.size else 0) == 0)
    } else {
      expect_refused(record => not record.contains(mark))
    }
  }
}

test "a torn end isn't cut off a log that has a record that isn't understood" {
  _ = write_and_damage([false, false], [:cut(80), none])
  io.save(count_file, "1\n")
  if each(false, true) { io.remove(count_file) }
  expect_refused(_ => false)
}

const count_file = "store/bindings.count"

test "a count that was cut short isn't taken for a lower one" {
  for _ in 0..12 { add("a") }
  Fs.files[count_file] = copy each("", "1", "12").bytes
  expect saved() fails :unreadable(_)
  expect add("b") fails :unreadable(_)
}

test "a store whose count is missing or behind opens, and a writer brings the count up to date" {
  add("a")
  add("b".repeat(500), checkpoint_size: each(1, usual_checkpoint_size))
  if each(false, true) { io.remove(count_file) } else { io.save(count_file, "1\n") }
  expect saved().size == 501

  _ = open("store", :existing, _ => true)
  expect io.read_text(count_file) == "2\n"
}

test "a full disk refuses a write, and can still be read" {
  add("a")
  Disk.free_bytes = 0
  expect add("b".repeat(10_000)) fails :not_saved(_)
  expect saved() == "a"
}

test "a store that can only be read refuses a write, and can still be read" {
  add("a")
  for name in io.list_names("store") { file_details.chmod("store/{name}", 0o400) }
  file_details.chmod("store", 0o500)
  expect add("b") fails :unreadable(_)
  expect saved() == "a"
}

// What the caller has been told, which outlasts a crash.
port Caller {
  next_record() -> Text
  acknowledge(record: Str)
}

shared type FakeCaller { tries: Int = 0, acknowledged: List<Text> = [] }

FakeCaller is Caller {
  // Each is longer than all before it, so that each makes a checkpoint due.
  fn next_record(edit self) -> Text {
    @tries += 1
    "<{@tries}>".pad_end(50 << @tries)
  }

  fn acknowledge(edit self, record: Str) { @acknowledged.push(record) }
}

test "whatever fails in a commit or a checkpoint, nothing acknowledged is lost"
    with Caller = FakeCaller {} {
  add("a")
  simulate(() => sim.with_crashes(() => {
    for _ in 0..2 {
      record = Caller.next_record()
      add(record, checkpoint_size: 1) catch _ { continue }
      Caller.acknowledge(record)
    }
  }))

  Disk.restart(Sim.below(9))
  state = saved()
  expect state.starts_with("a") and Caller.acknowledged.all(record => state.count(record) == 1)
}

type Milliseconds = Int where 50 <= it <= 500

// A run's first turn is asked for after `delay`, and each turn lasts for `length`.
data Timing { delay: Milliseconds, length: Milliseconds }

type Readers = List<Timing> where 2 <= it.size <= 8
type Writers = List<Timing> where 1 <= it.size <= 3

fn pause(time: Milliseconds) { _ = tasks.sleep(Duration.from_ms(time)) }

// Reads again and again for eight seconds. Each writer adds "(" and then ")" in one turn.
fn keep_reading(timing: Timing) {
  pause(timing.delay)
  end = Clock.monotonic() + 8s
  while Clock.monotonic() < end {
    var state = List<u8>()
    read("store", record => {
      if state.is_empty() { pause(timing.length) }
      state.extend(record)
      true
    }) catch :no_store {
      pause(timing.length)
    }

    expect state.utf8_lossy().replace("()", "") == ""
  }
}

// Returns how long it took, including the wait for its turn.
fn write_slowly(timing: Timing) -> Duration {
  pause(timing.delay)
  start = Clock.monotonic()
  var writer = open("store", :create_if_missing, _ => true)
  writer.commit("(", () => [])
  pause(timing.length)
  writer.commit(")", () => [])
  Clock.monotonic() - start
}

test "however reads overlap, each write soon has its turn, and no read sees half of one" (
  readers: Readers,
  writers: Writers,
  is_new: Bool,
) {
  if is_new { io.make_folders("store") } else { add("()") }

  (_, _, times) = tasks.all(
    () => {
      // A slow run is ahead of them all, so that they can be waiting before there's a store.
      _lock = io.lock("store/", shared: true)
      pause(300)
    },
    () => tasks.map(readers, timing => keep_reading(timing)),
    () => tasks.map(writers, timing => write_slowly(timing)),
  )

  expect times.all(time => time < 5s)
  expect saved() == "()".repeat(writers.size + Int(not is_new))
}
