// The binding rules: which registrations take effect, and how challenges end.
pub module

part records

import bytes { Bytes }
import values { Answer, Binding, Challenge, Handset, Outcome, Registration, Selection, Verdict }
import ./bindings { Bindings, has_no_handset_twice, is_in_ringing_order }
import ./challenges { Challenges, Ticket }

// The whole state of the store.
pub type Registry { bindings: Bindings, challenges: Challenges }
  claim every method except [replay] { never_goes_back(old @bindings, @bindings) }
  claim every method except [replay] { @follows(old self) }
  claim every method except [replay] { keeps_challenges(old @challenges, @challenges) }
  claim every method except [replay] {
    admits_only_confirmed(old @bindings, @bindings, @challenges)
  }

pub Registry is Equal

// No device is forgotten, and none gets another contact without a higher sequence number.
spec fn never_goes_back(was: Bindings, now: Bindings) -> Bool {
  every handset, earlier in was.devices {
    now.devices.get(handset) is some(device)
      and (device.sequence > earlier.sequence
        or device == earlier
        or (device.sequence == earlier.sequence and device.contact is none))
  }
}

// No challenge is lost or comes to be about another registration, and no verdict changes.
spec fn keeps_challenges(was: Challenges, now: Challenges) -> Bool {
  every id, earlier in was.by_id {
    now.by_id.get(id) is some(challenge)
      and challenge.registration == earlier.registration
      and (earlier.verdict is none or challenge.verdict == earlier.verdict)
  }
}

// A device only becomes familiar with the very registration that was confirmed.
spec fn admits_only_confirmed(was: Bindings, now: Bindings, challenges: Challenges) -> Bool {
  every handset, device in now.devices {
    was.devices.has(handset) or any _, challenge in challenges.by_id {
      challenge.verdict == :confirmed
        and challenge.registration.handset == handset
        and challenge.registration.sequence == device.sequence
        and challenge.registration.contact == device.contact
    }
  }
}

spec fn Registry.is_bound(self, registration: Registration) -> Bool {
  @bindings.devices.get(registration.handset) is some(device)
    and device.sequence == registration.sequence
    and device.contact == registration.contact
}

pub fn Registry.new() -> Registry {
  Registry { bindings: Bindings.new(), challenges: Challenges.new() }
}

// Returns the bindings that a call to this person should ring, in order of preference.
pub fn Registry.lookup(self, person: Str, now: Moment) -> List<Binding> {
  claim every binding: Binding {
    result.has(binding)
      == (@bindings.holds(binding)
        and binding.handset.person == person
        and binding.contact.expires > now)
  }

  claim has_no_handset_twice(result)
  claim is_in_ringing_order(result)

  @bindings.lookup(person, now)
}

pub fn Registry.all_bindings(self) -> List<Binding> {
  claim every binding: Binding { result.has(binding) == @bindings.holds(binding) }
  claim has_no_handset_twice(result)

  @bindings.all()
}

pub fn Registry.all_challenges(self) -> List<Challenge> {
  claim every challenge: Challenge {
    result.has(challenge) == (@challenges.by_id.get(challenge.id) == challenge)
  }

  claim result.size == @challenges.by_id.size

  @challenges.by_id.values()
}

// If the device is unfamiliar, its challenge gets `answer` at once, or stays open if that's none.
pub fn Registry.register(edit self, registration: Registration, answer: Answer?) -> Outcome {
  claim match (old @bindings).devices.get(registration.handset) {
    some(stored) if registration.sequence > stored.sequence =>
      result == :accepted and @is_bound(registration)
    some(stored) => result == :stale(stored.sequence) and identical(self, old self)
    none => result is :challenged(_)
  }

  claim if result is :challenged(challenge) {
    challenge.registration == registration
      and @challenges.by_id.get(challenge.id) == challenge
      and not (old @challenges).by_id.has(challenge.id)
      and match answer {
        some(:confirm) => challenge.verdict == :confirmed and @is_bound(registration)
        some(:reject) => challenge.verdict == :rejected(:by_administrator)
        none => challenge.verdict is none
      }
  }

  claim if result is :challenged(_) and answer != :confirm { identical(@bindings, old @bindings) }

  if @bindings.sequence_of(registration.handset) is some(stored) {
    return if @bindings.bind(registration) { :accepted } else { :stale(stored) }
  }

  ticket = @challenges.raise(registration)
  given = answer else return :challenged(@challenges.hold(take ticket))
  verdict = carry_out(edit @bindings, registration, given)
  :challenged(@challenges.settle(take ticket, verdict))
}

// Ends an open challenge, and returns it, or none if there's no such challenge. One that has
// already ended is returned as it is.
pub fn Registry.answer(edit self, id: Int, answer: Answer, now: Moment) -> Challenge? {
  claim result == @challenges.by_id.get(id)
  claim match (old @challenges).by_id.get(id) {
    some(asked) if asked.verdict is none => {
      stored = (old @bindings).devices.get(asked.registration.handset)
      is_newer = not (stored is some(device) and device.sequence >= asked.registration.sequence)
      if answer == :confirm and is_newer and now < asked.registration.contact.expires {
        result is some(ended) and ended.verdict == :confirmed and @is_bound(asked.registration)
      } else {
        result is some(ended)
          and ended.verdict is some(:rejected(_))
          and identical(@bindings, old @bindings)
      }
    }
    else => identical(self, old self)
  }

  ticket = @challenges.resume(id) else return @challenges.by_id.get(id)
  verdict: Verdict = if ticket.registration.contact.is_live(now) {
    carry_out(edit @bindings, ticket.registration, answer)
  } else {
    :rejected(:timed_out)
  }

  @challenges.settle(take ticket, verdict)
}

// A newer registration may have taken effect while the challenge was open, so it can be stale.
fn carry_out(edit bindings: Bindings, registration: Registration, answer: Answer) -> Verdict {
  match answer {
    :confirm => if bindings.bind(registration) { :confirmed } else { :rejected(:stale) }
    :reject => :rejected(:by_administrator)
  }
}

// Removes the selected bindings, and returns them.
pub fn Registry.expire(edit self, selection: Selection) -> List<Binding> {
  // Clearing out what has expired never costs anyone a call.
  claim if selection is :expired_by(now) {
    every binding: Binding {
      if binding.contact.expires > now {
        @bindings.holds(binding) == (old @bindings).holds(binding)
      }
    }
  }

  @bindings.remove(selection)
}

// Rejects the open challenges whose registrations have expired, and returns them.
pub fn Registry.time_out_challenges(edit self, now: Moment) -> List<Challenge> {
  claim identical(@bindings, old @bindings)
  claim every id, earlier in old @challenges.by_id {
    @challenges.by_id.get(id) is some(challenge)
      and if earlier.verdict is none and earlier.registration.contact.expires <= now {
        challenge.verdict == :rejected(:timed_out)
      } else {
        challenge == earlier
      }
  }

  @challenges.time_out(now)
}
