// Keeps records in a folder, without knowing what they mean. A record is saved whole or not at all.
// Runs that share a folder take turns, so none sees a record that's still being written.
pub module

import error
import io
import server/wal

const log_name = "bindings"

// A checkpoint is due once the log has grown by this many bytes, and by the size of the last one.
pub const usual_checkpoint_size = 4 << 20

pub type Failure =
  | no_store
  | unreadable(reason: Text)
  | not_saved(reason: Text)
  | maybe_saved(reason: Text)  // The disk failed, and the record couldn't be taken back.

// Passes each record to `replay`, oldest first, which returns whether it could read it. This
// writes nothing, so it works on a full disk.
pub fn read(folder: Path, replay: fn([u8]) -> Bool) {
  _lock = take_turn(folder, shared: true)
  if not has_log(folder) { fail Failure.no_store }

  wal.read(folder, log_name, replay) catch e { fail unreadable(e) }
}

pub type Mode = existing | create_if_missing

// The log comes first so that it's closed first. Otherwise the next run could find it busy.
pub unique type Writer { log: wal.BlockingLog, lock: io.Lock }

// Replays the records as `read` does, and keeps other runs out until the Writer is dropped.
pub fn open(
  folder: Path,
  mode: Mode,
  checkpoint_size: Int = usual_checkpoint_size,
  replay: fn([u8]) -> Bool,
) -> Writer {
  if mode == :create_if_missing {
    io.make_folders(folder) catch e { fail Failure.not_saved(e.unquoted()) }
  }

  lock = take_turn(folder, shared: false)
  is_new = not has_log(folder)
  if is_new and mode == :existing { fail Failure.no_store }

  var log = wal.open_blocking(folder, log_name, replay) catch e { fail unreadable(e) }
  log.set_checkpoint_size(checkpoint_size)

  // Until then a power cut could undo what was replayed, so not even a refusal may rest on it.
  if not log.repair() {
    fail Failure.not_saved("the disk has no room to recover from a crash")
  }

  Writer { log, lock }
}

// Returns once the record is on the disk. When the log has grown long, it's replaced by `snapshot`,
// which has to be one record that does the work of all of them, including this one.
pub fn Writer.commit(edit self, record: [u8], snapshot: fn() -> List<u8>) {
  claim if succeeds { wal.BlockingLog.append returned _ }
  claim before wal.BlockingLog.append(_, appended) { appended == record }
  claim before wal.BlockingLog.checkpoint_if_due(_, _) { wal.BlockingLog.append returned _ }

  @log.append(record) catch e {
    reason = e.operator_message()
    fail if e.had_no_effect() { Failure.not_saved(reason) } else { Failure.maybe_saved(reason) }
  }

  @log.checkpoint_if_due(put => put_snapshot(snapshot(), put))
}

// A claim can't name a callback's calls, so this gives main's claim about snapshots one to name.
fn put_snapshot(snapshot: [u8], put: fn([u8])) { put(snapshot) }

fn take_turn(folder: Path, shared: Bool) -> io.Lock {
  io.lock("{folder}/", shared: shared) catch e {
    fail if e.reason is :missing { Failure.no_store } else { Failure.unreadable(e.unquoted()) }
  }
}

// The log is two files. Fails if one has been lost, since it may have held the latest records, and
// opening the log would put an empty file in its place.
fn has_log(folder: Path) -> Bool {
  match (file_size(folder, 0), file_size(folder, 1)) {
    (some(_), some(_)) => true
    // A crash in the very first write can leave one empty file.
    (none, none) | (some(0), none) | (none, some(0)) => false
    (none, some(_)) => fail lost_file(0)
    (some(_), none) => fail lost_file(1)
  }
}

fn file_size(folder: Path, number: Int) -> Int? {
  stat = io.stat("{folder}/{log_name}.{number}") catch e { fail Failure.unreadable(e.unquoted()) }
  stat?.size
}

fn lost_file(number: Int) -> Failure {
  :unreadable("{log_name}.{number} is missing; restore a backup")
}

fn unreadable(e: error.Error) -> Failure { :unreadable(e.operator_message()) }
