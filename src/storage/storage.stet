// Keeps records in a folder, without knowing what they mean. A record is saved whole or not at all.
// This file reads and writes the log. Its parts count the writes, and make runs take turns.
pub module

part count, turns

import error
import io
import tasks
import server/wal

const log_name = "bindings"

// A checkpoint is due once the log has grown by this many bytes, and by the size of the last one.
pub const usual_checkpoint_size = 4 << 20

pub type Failure =
  | no_store
  | unreadable(reason: Text)
  | not_saved(reason: Text)
  | maybe_saved(reason: Text)  // The disk failed, and the record may be in the log.

// Every refusal of a damaged store gives this advice. Some of the log's own messages already do.
fn damaged(problem: Str) -> Failure {
  advice = "restore a backup"
  :unreadable(if problem.contains(advice) { problem } else { "{problem}; {advice}" })
}

fn log_failure(e: error.Error) -> Failure {
  if e.cause is :damaged {
    damaged(e.operator_message())
  } else {
    :unreadable(e.operator_message())
  }
}

// Passes each record to `replay`, oldest first, which returns whether it could read it. This
// writes nothing, so it works on a full disk.
pub fn read(folder: Path, replay: fn([u8]) -> Bool) {
  _lock = take_turn(folder, shared: true)
  counted = read_count(folder)
  if not has_log(folder, counted) { fail Failure.no_store }

  read_log(folder, counted, replay)
}

pub type Mode = existing | create_if_missing

// The log comes first so that it's closed first. Otherwise the next run could find it busy.
pub unique type Writer { log: wal.BlockingLog, lock: io.Lock, folder: Path, writes: Int }

// Replays the records as `read` does, and keeps other runs out until the Writer is dropped.
pub fn open(
  folder: Path,
  mode: Mode,
  checkpoint_size: Int = usual_checkpoint_size,
  replay: fn([u8]) -> Bool,
) -> Writer {
  if mode == :create_if_missing {
    io.make_folders(folder) catch e { fail Failure.not_saved(e.unquoted()) }
  }

  lock = take_turn(folder, shared: false)
  counted = read_count(folder)
  is_new = not has_log(folder, counted)
  if is_new and mode == :existing { fail Failure.no_store }

  // Opening the log cuts off a damaged end, so a store that's to be refused mustn't get that far.
  if counted > 0 { read_log(folder, counted, _ => true) }

  var writes = 0
  var log = wal.open_blocking(
    folder,
    log_name,
    record => count_and_replay(edit writes, record, replay),
  ) catch e {
    fail log_failure(e)
  }

  log.set_checkpoint_size(checkpoint_size)

  // Until then a power cut could undo what was replayed, so not even a refusal may rest on it.
  if not log.repair() {
    fail Failure.not_saved("the disk has no room to recover from a crash")
  }

  // A run may have stopped between its record and its count, and this one's reply can rest on it.
  if writes > counted {
    save_count(folder, writes) catch e { fail Failure.not_saved(e.unquoted()) }
  }

  Writer { log, lock, folder, writes }
}

// Returns once the record is on the disk and counted. When the log has grown long, it's replaced by
// `snapshot`, which has to be one record that does the work of all of them, including this one.
pub fn Writer.commit(edit self, record: [u8], snapshot: fn() -> List<u8>) {
  require not record.starts_with(count_prefix)
  claim if succeeds { wal.BlockingLog.append returned _ and save_count returned _ }
  claim before wal.BlockingLog.append(_, appended) { appended == record }
  claim before save_count(_, _) { wal.BlockingLog.append returned _ }
  claim before wal.BlockingLog.checkpoint_if_due(_, _) { wal.BlockingLog.append returned _ }

  @log.append(record) catch e {
    reason = e.operator_message()
    fail if e.had_no_effect() { Failure.not_saved(reason) } else { Failure.maybe_saved(reason) }
  }

  earlier_writes = @writes
  @writes += 1
  save_count(@folder, @writes) catch e { fail Failure.maybe_saved(e.unquoted()) }

  @log.checkpoint_if_due(put => {
    put("{count_prefix}{earlier_writes}")
    put_snapshot(snapshot(), put)
  })
}

// A claim can't name a callback's calls, so this gives main's claim about snapshots one to name.
fn put_snapshot(snapshot: [u8], put: fn([u8])) { put(snapshot) }

// Fails if the log has fewer writes than were counted.
fn read_log(folder: Path, counted: Int, replay: fn([u8]) -> Bool) {
  var writes = 0
  wal.read(folder, log_name, record => count_and_replay(edit writes, record, replay)) catch e {
    fail log_failure(e)
  }

  if writes < counted {
    fail damaged("its log has only {writes} of {counted} writes")
  }
}

// The log is two files. Fails if one has been lost, since it may have held the latest records, and
// opening the log would put an empty file in its place.
fn has_log(folder: Path, counted: Int) -> Bool {
  match (file_size(folder, 0), file_size(folder, 1)) {
    // A crash in the very first write can leave empty files.
    (none | some(0), none | some(0)) if counted == 0 => false
    (some(_), some(_)) => true
    (none, _) => fail damaged("{log_name}.0 is missing")
    (some(_), none) => fail damaged("{log_name}.1 is missing")
  }
}

fn file_size(folder: Path, number: Int) -> Int? {
  stat = io.stat("{folder}/{log_name}.{number}") catch e { fail Failure.unreadable(e.unquoted()) }
  stat?.size
}
