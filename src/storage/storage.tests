import file_details
import sim
import system { FakeDisk }
import ./helpers { add, log_files, saved }

with Fs, Disk, FileInfo, FileControl = FakeDisk.new()

test "records come back in order after a power cut, with or without checkpoints" {
  checkpoint_size = each(1, usual_checkpoint_size)
  for text in ["a", "b", "c"] { add(text, checkpoint_size) }
  Disk.restart(each(0..4))
  expect saved() == "abc"
}

test "a store that was never made isn't taken for an empty one" {
  if each(false, true) { io.make_folders("store") }
  expect saved() fails :no_store
  expect open("store", :existing, _ => true) fails :no_store
}

test "empty files by themselves aren't a store, but can become one" {
  io.make_folders("store")
  Fs.files[log_files[each(0, 1)]] = []
  if each(false, true) {
    for name in log_files { Fs.files[name] = [] }
  }

  expect saved() fails :no_store
  expect open("store", :existing, _ => true) fails :no_store

  add("a")
  expect saved() == "a"
}

test "a power cut while the store is being made isn't taken for a lost file" {
  Disk.power_loss_after = each(0..25)
  add("a") catch _ {}
  Disk.restart(each(0..10))

  add("b")
  expect saved() is "ab" | "b"
}

test "a full disk refuses a write, and can still be read" {
  add("a")
  Disk.free_bytes = 0
  expect add("b".repeat(10_000)) fails :not_saved(_)
  expect saved() == "a"
}

test "a store that can only be read refuses a write, and can still be read" {
  add("a")
  for name in io.list_names("store") { file_details.chmod("store/{name}", 0o400) }
  file_details.chmod("store", 0o500)
  expect add("b") fails :unreadable(_)
  expect saved() == "a"
}

// What the caller has been told, which outlasts a crash.
port Caller {
  next_record() -> Text
  acknowledge(record: Str)
}

shared type FakeCaller { tries: Int = 0, acknowledged: List<Text> = [] }

FakeCaller is Caller {
  // Each is longer than all before it, so that each makes a checkpoint due.
  fn next_record(edit self) -> Text {
    @tries += 1
    "<{@tries}>".pad_end(50 << @tries)
  }

  fn acknowledge(edit self, record: Str) { @acknowledged.push(record) }
}

test "whatever fails in a commit or a checkpoint, nothing acknowledged is lost"
    with Caller = FakeCaller {} {
  add("a")
  simulate(() => sim.with_crashes(() => {
    for _ in 0..2 {
      record = Caller.next_record()
      add(record, checkpoint_size: 1) catch _ { continue }
      Caller.acknowledge(record)
    }
  }))

  Disk.restart(Sim.below(9))
  state = saved()
  expect state.starts_with("a") and Caller.acknowledged.all(record => state.count(record) == 1)
}
