// Turns changes into records for the log, and back. A record holds the new values and not the
// requests that led to them, so replaying it doesn't depend on the rules or on the clock.
part of rules

// Only the devices, retired IDs and challenges that changed. None is ever deleted, so that covers
// every change.
type Changes { bindings: Bindings, challenges: ChallengeChanges }

Changes is Bytes { is_saved = true }

// Returns a record that turns `earlier`, which is a past state of this registry, into this one.
pub fn Registry.record_since(self, earlier: Registry) -> List<u8> {
  proved require @has_every_entry_of(earlier)
  claim earlier.after(result) == self

  changes = Changes {
    bindings: @bindings.changes_since(earlier.bindings),
    challenges: @challenges.changes_since(earlier.challenges),
  }

  record = bytes.encode(changes)

  // The prover only finds the round trip one part at a time.
  prove bytes.try_decode<Changes>(record) == changes
  prove earlier.after(record) is some(next) and next.challenges == @challenges
  prove earlier.after(record) is some(next) and next.bindings.devices == @bindings.devices
  prove earlier.after(record) is some(next) and next.bindings.retired == @bindings.retired
  record
}

// Returns one record that turns a new registry into this one.
pub fn Registry.snapshot(self) -> List<u8> {
  claim Registry.new().after(result) == self

  @record_since(Registry.new())
}

// Returns false if the record can't be read.
pub fn Registry.replay(edit self, record: [u8]) -> Bool {
  changes = bytes.try_decode<Changes>(record) else return false
  @bindings.merge(changes.bindings)
  @challenges.merge(changes.challenges)
  true
}

// `replay` in the form that a claim can call. It's none if the record can't be read.
pub fn Registry.after(self, record: [u8]) -> Registry? {
  var next = copy self
  if next.replay(record) { next } else { none }
}

// One write: the state that it left, and whether a checkpoint then replaced the log.
pub data Write { state: Registry, has_checkpoint: Bool }

// Nothing calls this. It's here for its claim, that after any series of writes and checkpoints,
// replaying the log gives the state that the last write left. As in main, each record is made
// against what the log so far replays to, and not against the state that the last run held.
pub fn restart_restores(writes: [Write]) -> Bool {
  proved require every i in 1..writes.size {
    writes[i].state.has_every_entry_of(writes[i - 1].state)
  }

  claim result

  var replayed = Registry.new()
  for done, write in writes {
    invariant replayed == if done == 0 { Registry.new() } else { writes[done - 1].state }

    next = if write.has_checkpoint {
      Registry.new().after(write.state.snapshot())
    } else {
      replayed.after(write.state.record_since(replayed))
    }

    replayed = next else return false
  }

  replayed == (writes.last()?.state else Registry.new())
}
