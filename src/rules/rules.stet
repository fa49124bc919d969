// The binding rules: which registrations take effect, and how challenges end. The terms in their
// claims are defined in specification.stet.
pub module

part records, specification

import bytes { Bytes }
import values {
  Answer, Answers, Binding, Challenge, Forgotten, Handset, Outcome, Registration, Selection,
  Verdict,
}
import ./bindings {
  Bindings, Device, forgot_only, has_no_handset_twice, is_in_ringing_order, removed_only,
  retired_only,
}
import ./challenges { ChallengeChanges, Challenges, Ticket, after_confirming }

// The whole state of the store.
pub type Registry { bindings: Bindings, challenges: Challenges }
  claim every method except [replay, forget] { never_goes_back(old @bindings, @bindings) }
  claim every method except [replay] { shuts_out_retired(old @bindings, @bindings) }
  claim every method except [replay, expire, forget] { drops_no_binding(old @bindings, @bindings) }
  claim every method except [replay] { @has_every_entry_of(old self) }
  claim every method except [replay] { keeps_challenges(old @challenges, @challenges) }
  claim every method except [replay] { admits_only_confirmed(old self, self) }

pub Registry is Equal

pub fn Registry.new() -> Registry {
  Registry { bindings: Bindings.new(), challenges: Challenges.new() }
}

// Returns the bindings that a call to this person should ring, in order of preference.
pub fn Registry.lookup(self, person: Str, now: Moment) -> List<Binding> {
  claim every binding: Binding {
    result.has(binding)
      == (@bindings.holds(binding)
        and binding.registration.handset.person == person
        and binding.registration.contact.expires > now)
  }

  claim has_no_handset_twice(result)
  claim is_in_ringing_order(result)

  @bindings.lookup(person, now)
}

pub fn Registry.all_bindings(self) -> List<Binding> {
  claim every binding: Binding { result.has(binding) == @bindings.holds(binding) }
  claim has_no_handset_twice(result)

  @bindings.all()
}

pub fn Registry.all_challenges(self) -> List<Challenge> {
  claim every challenge: Challenge {
    result.has(challenge) == (@challenges.by_id.get(challenge.id) == challenge)
  }

  claim result.size == @challenges.by_id.size

  @challenges.by_id.values()
}

// Whether the device is familiar, and has never had this call ID.
pub fn Registry.is_reboot(self, registration: Registration) -> Bool {
  claim result
    == (@bindings.familiar(registration.handset) is some(stored)
      and stored.call_id != registration.call_id
      and not @bindings.has_retired(registration.handset, registration.call_id))

  @bindings.standing(registration) == :reboot
}

// If this raises a challenge, that gets the answer for its kind at once, or stays open if it's
// none.
pub fn Registry.register(
  edit self,
  registration: Registration,
  answers: Answers,
  now: Moment,
) -> Outcome {
  claim if (old @bindings).has_retired(registration.handset, registration.call_id) {
    result == :retired and identical(self, old self)
  } else {
    match (old @bindings).familiar(registration.handset) {
      some(stored) if registration.call_id != stored.call_id => result is :rebooted(_)
      some(stored) if registration.sequence > stored.sequence => result == :accepted
        and took_effect(registration, old @bindings, @bindings)
        and identical(@challenges, old @challenges)
      some(stored) => result == :stale(stored.sequence) and identical(self, old self)
      none => result is :challenged(_)
    }
  }

  claim if result is :challenged(challenge) | :rebooted(challenge) {
    challenge.registration == registration
      and stored_only(challenge, old @challenges, @challenges)
      and not (old @challenges).by_id.has(challenge.id)
      and if challenge.verdict == :confirmed {
        took_effect(registration, old @bindings, @bindings)
      } else {
        identical(@bindings, old @bindings)
      }
  }

  claim if result is :challenged(challenge) {
    match answers.unfamiliar {
      some(:confirm) => challenge.verdict == :confirmed
      some(:reject) => challenge.verdict == :rejected(:by_administrator)
      none => challenge.verdict is none
    }
  }

  // A reboot ends as `confirm N` or `reject N` would end it.
  claim if result is :rebooted(challenge) {
    match answers.reboot {
      some(given) => challenge.verdict == due_verdict(old @bindings, registration, given, now)
      none => challenge.verdict is none
    }
  }

  claim spares_others(registration.handset, old @challenges, @challenges)

  match @bindings.standing(registration) {
    :retired => :retired
    :current(stored) => if @bindings.bind(registration) { :accepted } else { :stale(stored) }
    :unfamiliar => {
      ticket = @challenges.raise(registration)
      given = answers.unfamiliar else return :challenged(@challenges.hold(take ticket))
      verdict = carry_out(edit @bindings, registration, given)
      :challenged(@challenges.settle(take ticket, verdict))
    }
    :reboot => {
      ticket = @challenges.raise(registration)
      given = answers.reboot else return :rebooted(@challenges.hold(take ticket))
      verdict = carry_out_unless_expired(edit @bindings, registration, given, now)
      :rebooted(@challenges.settle(take ticket, verdict))
    }
  }
}

// Ends an open challenge, and returns it, or none if there's no such challenge. One that has
// already ended is returned as it is.
pub fn Registry.answer(edit self, id: Int, answer: Answer, now: Moment) -> Challenge? {
  claim result == @challenges.by_id.get(id)
  claim match (old @challenges).by_id.get(id) {
    some(asked) if asked.verdict is none => {
      verdict = due_verdict(old @bindings, asked.registration, answer, now)
      stored_only(Challenge { ..asked, verdict }, old @challenges, @challenges)
        and if verdict == :confirmed {
          took_effect(asked.registration, old @bindings, @bindings)
        } else {
          identical(@bindings, old @bindings)
        }
    }
    else => identical(self, old self)
  }

  claim if result is some(answered) {
    spares_others(answered.registration.handset, old @challenges, @challenges)
  }

  ticket = @challenges.resume(id) else return @challenges.by_id.get(id)
  verdict = carry_out_unless_expired(edit @bindings, ticket.registration, answer, now)
  @challenges.settle(take ticket, verdict)
}

fn carry_out_unless_expired(
  edit bindings: Bindings,
  registration: Registration,
  answer: Answer,
  now: Moment,
) -> Verdict {
  if not registration.contact.is_live(now) { return :rejected(:timed_out) }
  carry_out(edit bindings, registration, answer)
}

// A newer registration may have taken effect while the challenge was open, so it can be stale.
fn carry_out(edit bindings: Bindings, registration: Registration, answer: Answer) -> Verdict {
  match answer {
    :confirm => if bindings.bind(registration) { :confirmed } else { :rejected(:stale) }
    :reject => :rejected(:by_administrator)
  }
}

// Removes the selected bindings, and returns them.
pub fn Registry.expire(edit self, selection: Selection) -> List<Binding> {
  claim removed_only(selection, old @bindings, @bindings)
  claim identical(@challenges, old @challenges)
  claim every binding: Binding {
    result.has(binding) == ((old @bindings).holds(binding) and not @bindings.holds(binding))
  }

  claim has_no_handset_twice(result)

  // Clearing out what has expired never costs anyone a call.
  claim if selection is :expired_by(now) {
    every binding: Binding {
      if binding.registration.contact.expires > now {
        @bindings.holds(binding) == (old @bindings).holds(binding)
      }
    }
  }

  @bindings.remove(selection)
}

// Removes a device's binding, rejects its open challenges and makes it unfamiliar. Returns none if
// it wasn't familiar.
pub fn Registry.forget(edit self, handset: Handset, now: Moment) -> Forgotten? {
  claim (result is none) == ((old @bindings).familiar(handset) is none)
  claim if result is none { identical(self, old self) } else { @only_forgot(handset, old self) }

  // Each of its open challenges ends as `reject` would end it.
  claim every id, earlier in old @challenges.by_id {
    if result is not none and earlier.verdict is none and earlier.registration.handset == handset {
      @challenges.by_id.get(id) is some(challenge)
        and challenge.verdict == due_verdict(old @bindings, earlier.registration, :reject, now)
    }
  }

  claim if result is some(forgotten) {
    has_no_handset_twice(forgotten.removed) and every binding: Binding {
      forgotten.removed.has(binding)
        == ((old @bindings).holds(binding) and binding.registration.handset == handset)
    }
  }

  claim if result is some(forgotten) {
    every challenge: Challenge {
      forgotten.ended.has(challenge)
        == (@challenges.by_id.get(challenge.id) == challenge
          and (old @challenges).by_id.get(challenge.id) != challenge)
    }
  }

  removed = try @bindings.forget(handset)
  Forgotten { removed, ended: @challenges.reject_all(handset, now) }
}

// Rejects the open challenges whose registrations have expired, and returns them.
pub fn Registry.time_out_challenges(edit self, now: Moment) -> List<Challenge> {
  claim identical(@bindings, old @bindings)
  claim every id, earlier in old @challenges.by_id {
    @challenges.by_id.get(id) is some(challenge)
      and if earlier.verdict is none and earlier.registration.contact.expires <= now {
        challenge.verdict == :rejected(:timed_out)
      } else {
        challenge == earlier
      }
  }

  claim every id, _ in @challenges.by_id { (old @challenges).by_id.has(id) }
  claim every challenge: Challenge {
    result.has(challenge)
      == (@challenges.by_id.get(challenge.id) == challenge
        and (old @challenges).by_id.get(challenge.id) != challenge)
  }

  @challenges.time_out(now)
}
