// Turns changes into records for the log, and back. A record holds the new values and not the
// requests that led to them, so replaying it doesn't depend on the rules or on the clock.
part of rules

// Only the devices and challenges that changed. None is ever deleted, so that covers every change.
type Changes { bindings: Bindings, challenges: Challenges }

Changes is Bytes { is_saved = true }

// Returns a record that turns `earlier`, which is a past state of this registry, into this one.
pub fn Registry.record_since(self, earlier: Registry) -> List<u8> {
  bytes.encode(Changes {
    bindings: @bindings.changes_since(earlier.bindings),
    challenges: @challenges.changes_since(earlier.challenges),
  })
}

// Returns false if the record can't be read.
pub fn Registry.replay(edit self, record: [u8]) -> Bool {
  changes = bytes.try_decode<Changes>(record) else return false
  @bindings.merge(changes.bindings)
  @challenges.merge(changes.challenges)
  true
}

// Every method but `replay` leaves a registry that follows the one before it, and every registry
// follows a new one.
pub spec fn Registry.follows(self, earlier: Registry) -> Bool {
  @bindings.last_revision >= earlier.bindings.last_revision
    and @challenges.last_id >= earlier.challenges.last_id
    and (every handset, _ in earlier.bindings.devices { @bindings.devices.has(handset) })
    and (every id, _ in earlier.challenges.by_id { @challenges.by_id.has(id) })
}

// Nothing calls this. It's here for its claim, that a record restores exactly what was recorded.
pub fn record_restores(earlier: Registry, later: Registry) -> Bool {
  proved require later.follows(earlier)
  claim result

  var restored = copy earlier
  restored.replay(later.record_since(earlier)) and restored == later
}

pub proof fn follows_new(registry: Registry) { claim registry.follows(Registry.new()) }
