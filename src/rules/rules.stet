// The binding rules: which registrations take effect, and how challenges end.
pub module

part records

import bytes { Bytes }
import values {
  Answer, Binding, Challenge, Forgotten, Handset, Outcome, Registration, Selection, Verdict,
}
import ./bindings {
  Bindings, Device, forgot_only, has_no_handset_twice, is_in_ringing_order, removed_only,
  retired_only,
}
import ./challenges { ChallengeChanges, Challenges, Ticket, after_confirming }

// The whole state of the store.
pub type Registry { bindings: Bindings, challenges: Challenges }
  claim every method except [replay, forget] { never_goes_back(old @bindings, @bindings) }
  claim every method except [replay] { shuts_out_retired(old @bindings, @bindings) }
  claim every method except [replay, expire, forget] { drops_no_binding(old @bindings, @bindings) }
  claim every method except [replay] { @follows(old self) }
  claim every method except [replay] { keeps_challenges(old @challenges, @challenges) }
  claim every method except [replay] { admits_only_confirmed(old self, self) }

pub Registry is Equal

// What holds across any series of those methods but `forget`, and so of all that another command
// does.
pub spec fn Registry.keeps_rules_since(self, earlier: Registry) -> Bool {
  @follows(earlier)
    and never_goes_back(earlier.bindings, @bindings)
    and shuts_out_retired(earlier.bindings, @bindings)
    and keeps_challenges(earlier.challenges, @challenges)
    and every handset, device in @bindings.devices {
      device.is_forgotten
        or had_call_id(earlier.bindings, handset, device)
        or any id, challenge in @challenges.by_id {
          is_newly_confirmed(id, challenge, earlier.challenges)
            and challenge.registration.handset == handset
            and challenge.registration.call_id == device.call_id
        }
    }
}

// What every saved change has to be.
pub spec fn Registry.may_follow(self, earlier: Registry) -> Bool {
  @keeps_rules_since(earlier) or any handset: Handset { @only_forgot(handset, earlier) }
}

// The device was familiar. Now it isn't, and has no binding and no open challenge. No challenge has
// been added or confirmed, and the retired IDs and all that's another device's are as they were.
pub spec fn Registry.only_forgot(self, handset: Handset, earlier: Registry) -> Bool {
  @follows(earlier)
    and forgot_only(handset, earlier.bindings, @bindings)
    and keeps_challenges(earlier.challenges, @challenges)
    and spares_others(handset, earlier.challenges, @challenges)
    and every id, challenge in @challenges.by_id {
      earlier.challenges.by_id.has(id)
        and not is_newly_confirmed(id, challenge, earlier.challenges)
        and (challenge.verdict is not none or challenge.registration.handset != handset)
    }
}

// However many changes are saved after a device is forgotten, it has no binding unless one of its
// challenges has been confirmed that didn't yet exist then. `later` begins with the state that
// forgetting left.
pub proof fn forgotten_needs_new_challenge(handset: Handset, earlier: Registry, later: [Registry]) {
  require later.size > 0 and later[0].only_forgot(handset, earlier)
  require every i in 1..later.size { later[i].may_follow(later[i - 1]) }

  claim keeps_challenges(later[0].challenges, later[later.size - 1].challenges)
  claim later[later.size - 1].bindings.familiar(handset) is none
    or has_confirmed_since(handset, later[0].challenges, later[later.size - 1].challenges)
  claim every binding: Binding {
    if binding.handset == handset and later[later.size - 1].bindings.holds(binding) {
      has_confirmed_since(handset, later[0].challenges, later[later.size - 1].challenges)
    }
  }

  if later.size > 1 {
    forgotten_needs_new_challenge(handset, earlier, later[..later.size - 1])
  }
}

spec fn has_confirmed_since(handset: Handset, was: Challenges, now: Challenges) -> Bool {
  any id, challenge in now.by_id {
    not was.by_id.has(id)
      and challenge.registration.handset == handset
      and challenge.verdict == :confirmed
  }
}

// No device is forgotten. None gets another contact without a higher sequence number, unless its
// call ID changes, and then the old one is retired.
spec fn never_goes_back(was: Bindings, now: Bindings) -> Bool {
  every handset, earlier in was.devices {
    earlier.is_forgotten
      or (now.familiar(handset) is some(device)
        and if device.call_id == earlier.call_id {
          device.sequence > earlier.sequence
            or device == earlier
            or (device.sequence == earlier.sequence and device.contact is none)
        } else {
          now.has_retired(handset, earlier.call_id) and not was.has_retired(handset, device.call_id)
        })
  }
}

// A retired call ID stays retired, and no binding is made under it.
spec fn shuts_out_retired(was: Bindings, now: Bindings) -> Bool {
  (every call in was.retired { now.retired.has(call) }) and every handset, device in now.devices {
    not was.has_retired(handset, device.call_id)
      or device.contact is none
      or was.devices.get(handset) == device
  }
}

// A binding stays exactly as it was, unless one with a higher sequence number or another call ID
// replaces it.
spec fn drops_no_binding(was: Bindings, now: Bindings) -> Bool {
  every handset, earlier in was.devices {
    earlier.is_forgotten
      or (now.devices.get(handset) is some(device)
        and (device == earlier
          or ((device.sequence > earlier.sequence or device.call_id != earlier.call_id)
            and device.contact is not none)))
  }
}

// No challenge is lost or comes to be about another registration, and no verdict changes.
spec fn keeps_challenges(was: Challenges, now: Challenges) -> Bool {
  every id, earlier in was.by_id {
    now.by_id.get(id) is some(challenge)
      and challenge.registration == earlier.registration
      and (earlier.verdict is none or challenge.verdict == earlier.verdict)
  }
}

// A device only becomes familiar, or changes its call ID, with the very registration that was
// confirmed.
spec fn admits_only_confirmed(was: Registry, now: Registry) -> Bool {
  every handset, device in now.bindings.devices {
    device.is_forgotten
      or had_call_id(was.bindings, handset, device)
      or any id, challenge in now.challenges.by_id {
        is_newly_confirmed(id, challenge, was.challenges)
          and challenge.registration.handset == handset
          and challenge.registration.call_id == device.call_id
          and challenge.registration.sequence == device.sequence
          and challenge.registration.contact == device.contact
      }
  }
}

spec fn had_call_id(was: Bindings, handset: Handset, device: Device) -> Bool {
  was.familiar(handset) is some(earlier) and earlier.call_id == device.call_id
}

spec fn is_newly_confirmed(id: Int, challenge: Challenge, was: Challenges) -> Bool {
  challenge.verdict == :confirmed
    and not (was.by_id.get(id) is some(earlier) and earlier.verdict is not none)
}

// The registration is its device's binding, and the most recent of all. No other device has
// changed.
spec fn took_effect(registration: Registration, was: Bindings, now: Bindings) -> Bool {
  retired_only(registration, was, now)
    and now.familiar(registration.handset) is some(device)
    and device.call_id == registration.call_id
    and device.sequence == registration.sequence
    and device.contact == registration.contact
    and (every handset, other in now.devices {
      handset == registration.handset or other.revision < device.revision
    })
    and every handset: Handset {
      handset == registration.handset or now.devices.get(handset) == was.devices.get(handset)
    }
}

// This challenge is stored. If it's confirmed, the ones that it supersedes have ended as stale. No
// other has been added, changed or removed.
spec fn stored_only(challenge: Challenge, was: Challenges, now: Challenges) -> Bool {
  every id: Int {
    now.by_id.get(id)
      == if id == challenge.id {
        challenge
      } else if challenge.verdict == :confirmed {
        was.by_id.get(id).map(other => after_confirming(challenge.registration, other))
      } else {
        was.by_id.get(id)
      }
  }
}

// Every challenge that had ended, or that's for another device, is as it was.
spec fn spares_others(handset: Handset, was: Challenges, now: Challenges) -> Bool {
  every id, earlier in was.by_id {
    now.by_id.get(id) == earlier
      or (earlier.verdict is none and earlier.registration.handset == handset)
  }
}

pub fn Registry.new() -> Registry {
  Registry { bindings: Bindings.new(), challenges: Challenges.new() }
}

// Returns the bindings that a call to this person should ring, in order of preference.
pub fn Registry.lookup(self, person: Str, now: Moment) -> List<Binding> {
  claim every binding: Binding {
    result.has(binding)
      == (@bindings.holds(binding)
        and binding.handset.person == person
        and binding.contact.expires > now)
  }

  claim has_no_handset_twice(result)
  claim is_in_ringing_order(result)

  @bindings.lookup(person, now)
}

pub fn Registry.all_bindings(self) -> List<Binding> {
  claim every binding: Binding { result.has(binding) == @bindings.holds(binding) }
  claim has_no_handset_twice(result)

  @bindings.all()
}

pub fn Registry.all_challenges(self) -> List<Challenge> {
  claim every challenge: Challenge {
    result.has(challenge) == (@challenges.by_id.get(challenge.id) == challenge)
  }

  claim result.size == @challenges.by_id.size

  @challenges.by_id.values()
}

// Whether the device is familiar, and has never had this call ID.
pub fn Registry.is_reboot(self, registration: Registration) -> Bool {
  claim result
    == (@bindings.familiar(registration.handset) is some(stored)
      and stored.call_id != registration.call_id
      and not @bindings.has_retired(registration.handset, registration.call_id))

  @bindings.standing(registration) == :reboot
}

// If the device is unfamiliar, its challenge gets `answer` at once, or stays open if that's none.
pub fn Registry.register(edit self, registration: Registration, answer: Answer?) -> Outcome {
  claim if (old @bindings).has_retired(registration.handset, registration.call_id) {
    result == :retired and identical(self, old self)
  } else {
    match (old @bindings).familiar(registration.handset) {
      some(stored) if registration.call_id != stored.call_id => result is :rebooted(_)
      some(stored) if registration.sequence > stored.sequence => result == :accepted
        and took_effect(registration, old @bindings, @bindings)
        and identical(@challenges, old @challenges)
      some(stored) => result == :stale(stored.sequence) and identical(self, old self)
      none => result is :challenged(_)
    }
  }

  claim if result is :challenged(challenge) | :rebooted(challenge) {
    challenge.registration == registration
      and stored_only(challenge, old @challenges, @challenges)
      and not (old @challenges).by_id.has(challenge.id)
      and if challenge.verdict == :confirmed {
        took_effect(registration, old @bindings, @bindings)
      } else {
        identical(@bindings, old @bindings)
      }
  }

  claim if result is :challenged(challenge) {
    match answer {
      some(:confirm) => challenge.verdict == :confirmed
      some(:reject) => challenge.verdict == :rejected(:by_administrator)
      none => challenge.verdict is none
    }
  }

  claim if result is :rebooted(challenge) { challenge.verdict is none }
  claim spares_others(registration.handset, old @challenges, @challenges)

  match @bindings.standing(registration) {
    :retired => :retired
    :current(stored) => if @bindings.bind(registration) { :accepted } else { :stale(stored) }
    :unfamiliar => {
      ticket = @challenges.raise(registration)
      given = answer else return :challenged(@challenges.hold(take ticket))
      verdict = carry_out(edit @bindings, registration, given)
      :challenged(@challenges.settle(take ticket, verdict))
    }
    :reboot => {
      ticket = @challenges.raise(registration)
      :rebooted(@challenges.hold(take ticket))
    }
  }
}

// Ends an open challenge, and returns it, or none if there's no such challenge. One that has
// already ended is returned as it is.
pub fn Registry.answer(edit self, id: Int, answer: Answer, now: Moment) -> Challenge? {
  claim result == @challenges.by_id.get(id)
  claim match (old @challenges).by_id.get(id) {
    some(asked) if asked.verdict is none => {
      verdict = due_verdict(old @bindings, asked.registration, answer, now)
      stored_only(Challenge { ..asked, verdict }, old @challenges, @challenges)
        and if verdict == :confirmed {
          took_effect(asked.registration, old @bindings, @bindings)
        } else {
          identical(@bindings, old @bindings)
        }
    }
    else => identical(self, old self)
  }

  claim if result is some(answered) {
    spares_others(answered.registration.handset, old @challenges, @challenges)
  }

  ticket = @challenges.resume(id) else return @challenges.by_id.get(id)
  verdict: Verdict = if ticket.registration.contact.is_live(now) {
    carry_out(edit @bindings, ticket.registration, answer)
  } else {
    :rejected(:timed_out)
  }

  @challenges.settle(take ticket, verdict)
}

// How an open challenge has to end when it gets this answer.
spec fn due_verdict(
  bindings: Bindings,
  asked: Registration,
  answer: Answer,
  now: Moment,
) -> Verdict {
  if asked.contact.expires <= now { return :rejected(:timed_out) }
  if answer == :reject { return :rejected(:by_administrator) }
  if bindings.is_stale(asked) { :rejected(:stale) } else { :confirmed }
}

// A newer registration may have taken effect while the challenge was open, so it can be stale.
fn carry_out(edit bindings: Bindings, registration: Registration, answer: Answer) -> Verdict {
  match answer {
    :confirm => if bindings.bind(registration) { :confirmed } else { :rejected(:stale) }
    :reject => :rejected(:by_administrator)
  }
}

// Removes the selected bindings, and returns them.
pub fn Registry.expire(edit self, selection: Selection) -> List<Binding> {
  claim removed_only(selection, old @bindings, @bindings)
  claim identical(@challenges, old @challenges)
  claim every binding: Binding {
    result.has(binding) == ((old @bindings).holds(binding) and not @bindings.holds(binding))
  }

  claim has_no_handset_twice(result)

  // Clearing out what has expired never costs anyone a call.
  claim if selection is :expired_by(now) {
    every binding: Binding {
      if binding.contact.expires > now {
        @bindings.holds(binding) == (old @bindings).holds(binding)
      }
    }
  }

  @bindings.remove(selection)
}

// Removes a device's binding, rejects its open challenges and makes it unfamiliar. Returns none if
// it wasn't familiar.
pub fn Registry.forget(edit self, handset: Handset, now: Moment) -> Forgotten? {
  claim (result is none) == ((old @bindings).familiar(handset) is none)
  claim if result is none { identical(self, old self) } else { @only_forgot(handset, old self) }

  // Each of its open challenges ends as `reject` would end it.
  claim every id, earlier in old @challenges.by_id {
    if result is not none and earlier.verdict is none and earlier.registration.handset == handset {
      @challenges.by_id.get(id) is some(challenge)
        and challenge.verdict == due_verdict(old @bindings, earlier.registration, :reject, now)
    }
  }

  claim if result is some(forgotten) {
    has_no_handset_twice(forgotten.removed) and every binding: Binding {
      forgotten.removed.has(binding)
        == ((old @bindings).holds(binding) and binding.handset == handset)
    }
  }

  claim if result is some(forgotten) {
    every challenge: Challenge {
      forgotten.ended.has(challenge)
        == (@challenges.by_id.get(challenge.id) == challenge
          and (old @challenges).by_id.get(challenge.id) != challenge)
    }
  }

  removed = try @bindings.forget(handset)
  Forgotten { removed, ended: @challenges.reject_all(handset, now) }
}

// Rejects the open challenges whose registrations have expired, and returns them.
pub fn Registry.time_out_challenges(edit self, now: Moment) -> List<Challenge> {
  claim identical(@bindings, old @bindings)
  claim every id, earlier in old @challenges.by_id {
    @challenges.by_id.get(id) is some(challenge)
      and if earlier.verdict is none and earlier.registration.contact.expires <= now {
        challenge.verdict == :rejected(:timed_out)
      } else {
        challenge == earlier
      }
  }

  claim every id, _ in @challenges.by_id { (old @challenges).by_id.has(id) }
  claim every challenge: Challenge {
    result.has(challenge)
      == (@challenges.by_id.get(challenge.id) == challenge
        and (old @challenges).by_id.get(challenge.id) != challenge)
  }

  @challenges.time_out(now)
}
