// Damages a store's log, and checks how it's refused.
import io
import system { FakeDisk }
import ./helpers { add, count_file, log_files, saved }
import ./storage { Failure, Mode, open, read, usual_checkpoint_size }

with Fs, Disk, FileInfo, FileControl = FakeDisk.new()

// The drawn tests below would let a store open without its spare file.
test "a lost file is reported, whichever of the two holds the records" {
  add("a")
  if each(false, true) { add("b".repeat(500), checkpoint_size: 1) }
  lost = log_files[each(0, 1)]
  _ = Fs.files.swap_remove(lost)

  expect saved() fails :unreadable(_)
  expect open("store", each(Mode.all), _ => true) fails :unreadable(_)
  expect not Fs.files.has(lost)
}

test "a record that can't be understood isn't skipped" {
  add("a")
  expect read("store", _ => false) fails :unreadable(_)
  expect open("store", :existing, _ => false) fails :unreadable(_)
}

// Each place is a percentage of the part of the file that's in use.
type Percent = Int where 0 <= it <= 100
type Damage = cut(Percent) | zeroed_from(Percent) | flipped(Percent) | removed | outdated

// Whether each write makes a checkpoint, if one is due.
type Writes = List<Bool> where 1 <= it.size <= 6

fn do_damage(name: Str, damage: Damage, earlier_files: Map<Text, List<u8>>) {
  var contents = Fs.files.get(name) else panic("there's no {name}")
  last_used = contents.find_last_where(byte => byte != 0) else 0
  match damage {
    :cut(place) => contents.truncate(last_used * place / 100)
    :zeroed_from(place) => for at in last_used * place / 100..=last_used { contents[at] = 0 }
    :flipped(place) => contents[last_used * place / 100] ^= 1
    :outdated => contents = earlier_files.get(name) else []
    :removed => {
      _ = Fs.files.swap_remove(name)
      return
    }
  }

  Fs.files[name] = contents
}

// Returns the records that were acknowledged.
fn write_and_damage(writes: Writes, damages: [Damage?; 2]) -> List<Text> {
  var records = List<Text>(), before_last_write = Map<Text, List<u8>>()
  for index, has_checkpoint in writes {
    before_last_write = Fs.files
    record = "<{index}>".pad_end(50 << index)
    add(record, if has_checkpoint { 1 } else { usual_checkpoint_size })
    records.push(record)
  }

  for index, damage in damages {
    if damage is some(done) { do_damage(log_files[index], done, before_last_write) }
  }

  records
}

fn complaint(work: fn() fails Failure) -> Text {
  work() catch failure { return "{failure}" }
  "it opened"
}

// Readers and writers have to be told to restore a backup, and leave the files as they are.
fn expect_refused(replay: fn([u8]) -> Bool) {
  damaged_files = copy Fs.files
  var complaints: List<Text> = [complaint(() => read("store", replay))]
  for mode in Mode.all {
    complaints.push(complaint(() => { _ = open("store", mode, replay) }))
  }

  expect Fs.files == damaged_files
  for text in complaints {
    expect text.starts_with("unreadable") and text.contains("restore a backup")
  }
}

test "whatever becomes of the log, the store has every write or is refused and left as it is" (
  writes: Writes,
  damages: [Damage?; 2],
) {
  acknowledged = write_and_damage(writes, damages).join("")
  found = saved() catch _ {
    expect damages.any(damage => damage is not none)
    expect_refused(_ => true)
    return
  }

  expect found == acknowledged
  add("next")
  expect saved() == "{acknowledged}next"
}

test "if a refusal says how many writes are left, removing the count goes on with just those" (
  writes: Writes,
  damages: [Damage?; 2],
) {
  records = write_and_damage(writes, damages)
  _ = saved() catch :unreadable(reason) {
    rest = reason.strip_prefix("its log has only ") else return
    left = rest.cut(' ').0.to_int() else panic("it's a number")
    io.remove(count_file)
    if left > 0 { expect saved() == records[..left].join("") }

    add("next")
    expect saved() == "{records[..left].join("")}next"
    return
  }
}

test "a log that's refused is left as it is, even with no count or a record that isn't understood" (
  writes: Writes,
  damages: [Damage?; 2],
  has_count: Bool,
  unknown: u8,
) {
  _ = write_and_damage(writes, damages)
  if not has_count { io.remove(count_file) }

  mark = "<{Int(unknown) % 8}>"
  read("store", record => not record.contains(mark)) catch e {
    if e is :no_store {
      expect not has_count and log_files.all(name => (Fs.files.get(name)?.size else 0) == 0)
    } else {
      expect_refused(record => not record.contains(mark))
    }
  }
}

test "a torn end isn't cut off a log that has a record that isn't understood" {
  _ = write_and_damage([false, false], [:cut(80), none])
  io.save(count_file, "1\n")
  if each(false, true) { io.remove(count_file) }
  expect_refused(_ => false)
}
