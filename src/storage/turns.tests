import system { FakeDisk }
import tasks
import ./helpers { add, saved }

with Fs, Disk, FileInfo, FileControl = FakeDisk.new()

type Milliseconds = Int where 50 <= it <= 500

// A run's first turn is asked for after `delay`, and each turn lasts for `length`.
data Timing { delay: Milliseconds, length: Milliseconds }

type Readers = List<Timing> where 2 <= it.size <= 8
type Writers = List<Timing> where 1 <= it.size <= 3

fn pause(time: Milliseconds) { _ = tasks.sleep(Duration.from_ms(time)) }

// Reads again and again for eight seconds. Each writer adds "(" and then ")" in one turn.
fn keep_reading(timing: Timing) {
  pause(timing.delay)
  end = Clock.monotonic() + 8s
  while Clock.monotonic() < end {
    var state = List<u8>()
    read("store", record => {
      if state.is_empty() { pause(timing.length) }
      state.extend(record)
      true
    }) catch :no_store {
      pause(timing.length)
    }

    expect state.utf8_lossy().replace("()", "") == ""
  }
}

// Returns how long it took, including the wait for its turn.
fn write_slowly(timing: Timing) -> Duration {
  pause(timing.delay)
  start = Clock.monotonic()
  var writer = open("store", :create_if_missing, _ => true)
  writer.commit("(", () => [])
  pause(timing.length)
  writer.commit(")", () => [])
  Clock.monotonic() - start
}

test "however reads overlap, each write soon has its turn, and no read sees half of one" (
  readers: Readers,
  writers: Writers,
  is_new: Bool,
) {
  if is_new { io.make_folders("store") } else { add("()") }

  (_, _, times) = tasks.all(
    () => {
      // A slow run is ahead of them all, so that they can be waiting before there's a store.
      _lock = io.lock("store/", shared: true)
      pause(300)
    },
    () => tasks.map(readers, timing => keep_reading(timing)),
    () => tasks.map(writers, timing => write_slowly(timing)),
  )

  expect times.all(time => time < 5s)
  expect saved() == "()".repeat(writers.size + Int(not is_new))
}
