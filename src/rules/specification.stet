// The terms that the registry's claims are written in. Nothing here runs.
part of rules

// Every saved change is of one of two kinds: an ordinary one, or the forgetting of one device.
pub spec fn Registry.may_be_saved_over(self, earlier: Registry) -> Bool {
  @is_ordinary_change_from(earlier) or any handset: Handset { @only_forgot(handset, earlier) }
}

// An ordinary change is any series of registering, answering, expiring and timing out. Every
// command but `forget` makes one, and this is what holds between its first state and its last.
pub spec fn Registry.is_ordinary_change_from(self, earlier: Registry) -> Bool {
  @has_every_entry_of(earlier)
    and never_goes_back(earlier.bindings, @bindings)
    and shuts_out_retired(earlier.bindings, @bindings)
    and keeps_challenges(earlier.challenges, @challenges)
    and admits_only_confirmed_ids(earlier, self)
}

// The device was familiar. Now it isn't, and has no binding and no open challenge. No challenge has
// been added or confirmed, and the retired IDs and all that's another device's are as they were.
pub spec fn Registry.only_forgot(self, handset: Handset, earlier: Registry) -> Bool {
  @has_every_entry_of(earlier)
    and forgot_only(handset, earlier.bindings, @bindings)
    and keeps_challenges(earlier.challenges, @challenges)
    and spares_others(handset, earlier.challenges, @challenges)
    and every id, challenge in @challenges.by_id {
      earlier.challenges.by_id.has(id)
        and not is_newly_confirmed(id, challenge, earlier.challenges)
        and (challenge.verdict is not none or challenge.registration.handset != handset)
    }
}

// No device, retired ID or challenge has been deleted, and no counter has gone down. Both kinds of
// change need this, since a record in the log can only add or replace entries.
pub spec fn Registry.has_every_entry_of(self, earlier: Registry) -> Bool {
  @bindings.last_revision >= earlier.bindings.last_revision
    and @challenges.last_id >= earlier.challenges.last_id
    and (every handset, _ in earlier.bindings.devices { @bindings.devices.has(handset) })
    and (every call in earlier.bindings.retired { @bindings.retired.has(call) })
    and (every id, _ in earlier.challenges.by_id { @challenges.by_id.has(id) })
}

// No device is forgotten. None gets another contact without a higher sequence number, unless its
// call ID changes, and then the old one is retired.
spec fn never_goes_back(was: Bindings, now: Bindings) -> Bool {
  every handset, earlier in was.devices {
    earlier.is_forgotten
      or (now.familiar(handset) is some(device)
        and if device.call_id == earlier.call_id {
          device.sequence > earlier.sequence
            or device == earlier
            or (device.sequence == earlier.sequence and device.contact is none)
        } else {
          now.has_retired(handset, earlier.call_id) and not was.has_retired(handset, device.call_id)
        })
  }
}

// A retired call ID stays retired, and no binding is made under it.
spec fn shuts_out_retired(was: Bindings, now: Bindings) -> Bool {
  (every call in was.retired { now.retired.has(call) }) and every handset, device in now.devices {
    not was.has_retired(handset, device.call_id)
      or device.contact is none
      or was.devices.get(handset) == device
  }
}

// A binding stays exactly as it was, unless one with a higher sequence number or another call ID
// replaces it.
spec fn drops_no_binding(was: Bindings, now: Bindings) -> Bool {
  every handset, earlier in was.devices {
    earlier.is_forgotten
      or (now.devices.get(handset) is some(device)
        and (device == earlier
          or ((device.sequence > earlier.sequence or device.call_id != earlier.call_id)
            and device.contact is not none)))
  }
}

// No challenge is lost or comes to be about another registration, and no verdict changes.
spec fn keeps_challenges(was: Challenges, now: Challenges) -> Bool {
  every id, earlier in was.by_id {
    now.by_id.get(id) is some(challenge)
      and challenge.registration == earlier.registration
      and (earlier.verdict is none or challenge.verdict == earlier.verdict)
  }
}

// In one step, a device only becomes familiar, or changes its call ID, with the very registration
// that was confirmed.
spec fn admits_only_confirmed(was: Registry, now: Registry) -> Bool {
  every handset, device in now.bindings.devices {
    device.is_forgotten
      or had_call_id(was.bindings, handset, device)
      or any id, challenge in now.challenges.by_id {
        is_newly_confirmed(id, challenge, was.challenges)
          and challenge.registration.handset == handset
          and challenge.registration.call_id == device.call_id
          and challenge.registration.sequence == device.sequence
          and challenge.registration.contact == device.contact
      }
  }
}

// This is `admits_only_confirmed` for a series of steps, so it leaves out the number and the
// contact. After a confirmation, a later step can replace both or remove the contact, as the next
// row of a batch may. The call ID can only change by another confirmation.
spec fn admits_only_confirmed_ids(was: Registry, now: Registry) -> Bool {
  every handset, device in now.bindings.devices {
    device.is_forgotten
      or had_call_id(was.bindings, handset, device)
      or any id, challenge in now.challenges.by_id {
        is_newly_confirmed(id, challenge, was.challenges)
          and challenge.registration.handset == handset
          and challenge.registration.call_id == device.call_id
      }
  }
}

spec fn had_call_id(was: Bindings, handset: Handset, device: Device) -> Bool {
  was.familiar(handset) is some(earlier) and earlier.call_id == device.call_id
}

spec fn is_newly_confirmed(id: Int, challenge: Challenge, was: Challenges) -> Bool {
  challenge.verdict == :confirmed
    and not (was.by_id.get(id) is some(earlier) and earlier.verdict is not none)
}

// The registration is its device's binding, and the most recent of all. No other device has
// changed.
spec fn took_effect(registration: Registration, was: Bindings, now: Bindings) -> Bool {
  retired_only(registration, was, now)
    and now.familiar(registration.handset) is some(device)
    and device.call_id == registration.call_id
    and device.sequence == registration.sequence
    and device.contact == registration.contact
    and (every handset, other in now.devices {
      handset == registration.handset or other.revision < device.revision
    })
    and every handset: Handset {
      handset == registration.handset or now.devices.get(handset) == was.devices.get(handset)
    }
}

// This challenge is stored. If it's confirmed, the ones that it supersedes have ended as stale. No
// other has been added, changed or removed.
spec fn stored_only(challenge: Challenge, was: Challenges, now: Challenges) -> Bool {
  every id: Int {
    now.by_id.get(id)
      == if id == challenge.id {
        challenge
      } else if challenge.verdict == :confirmed {
        was.by_id.get(id).map(other => after_confirming(challenge.registration, other))
      } else {
        was.by_id.get(id)
      }
  }
}

// Every challenge that had ended, or that's for another device, is as it was.
spec fn spares_others(handset: Handset, was: Challenges, now: Challenges) -> Bool {
  every id, earlier in was.by_id {
    now.by_id.get(id) == earlier
      or (earlier.verdict is none and earlier.registration.handset == handset)
  }
}

// How an open challenge has to end when it gets this answer.
spec fn due_verdict(
  bindings: Bindings,
  asked: Registration,
  answer: Answer,
  now: Moment,
) -> Verdict {
  if asked.contact.expires <= now { return :rejected(:timed_out) }
  if answer == :reject { return :rejected(:by_administrator) }
  if bindings.is_stale(asked) { :rejected(:stale) } else { :confirmed }
}

// However many changes are saved after a device is forgotten, it has no binding unless one of its
// challenges has been confirmed that didn't yet exist then. `later` begins with the state that
// forgetting left.
pub proof fn forgotten_needs_new_challenge(handset: Handset, earlier: Registry, later: [Registry]) {
  require later.size > 0 and later[0].only_forgot(handset, earlier)
  require every i in 1..later.size { later[i].may_be_saved_over(later[i - 1]) }

  claim keeps_challenges(later[0].challenges, later[later.size - 1].challenges)
  claim later[later.size - 1].bindings.familiar(handset) is none
    or has_confirmed_since(handset, later[0].challenges, later[later.size - 1].challenges)
  claim every binding: Binding {
    if binding.registration.handset == handset and later[later.size - 1].bindings.holds(binding) {
      has_confirmed_since(handset, later[0].challenges, later[later.size - 1].challenges)
    }
  }

  if later.size > 1 {
    forgotten_needs_new_challenge(handset, earlier, later[..later.size - 1])
  }
}

spec fn has_confirmed_since(handset: Handset, was: Challenges, now: Challenges) -> Bool {
  any id, challenge in now.by_id {
    not was.by_id.has(id)
      and challenge.registration.handset == handset
      and challenge.verdict == :confirmed
  }
}
