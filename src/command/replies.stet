// What each command prints, and how it exits.
pub module

import time
import values { Answer, Binding, Challenge, Forgotten, Outcome, Registration, Verdict }

pub table Status | exit_code: u8 {
  done           | 0
  refused        | 1
  invalid_input  | 2
  challenged     | 3
  store_failed   | 4
  unknown        | 5
}

pub data Reply { text: Text, status: Status = :done }

pub fn registered(outcome: Outcome) -> Reply {
  // Success is only reported for a registration that took effect.
  claim (result.status == :done)
    == (outcome is :accepted
      or (outcome is :challenged(challenge) | :rebooted(challenge)
        and challenge.verdict == :confirmed))

  status: Status = match outcome {
    :accepted => :done
    :stale(_) | :retired => :refused
    :challenged(challenge) | :rebooted(challenge) => match challenge.verdict {
      none => :challenged
      some(:confirmed) => :done
      some(:rejected(_)) => :refused
    }
  }

  Reply { text: "{describe(outcome)}\n", status }
}

// A batch is expected to have stale rows, so they don't make the command fail.
pub fn replayed(outcomes: [(Registration, Outcome)]) -> Reply {
  var text = ""
  for (registration, outcome) in outcomes {
    text.add("{cells(registration)}\t{describe(outcome)}\n")
  }

  has_open_challenge = outcomes.any(((_, outcome)) => {
    outcome is :challenged(challenge) | :rebooted(challenge) and challenge.verdict is none
  })

  Reply { text, status: if has_open_challenge { :challenged } else { :done } }
}

pub fn bindings(found: [Binding]) -> Reply {
  Reply { text: found.map(binding => "{cells(binding.registration)}\n").join("") }
}

pub fn listing(all: [Binding], now: Moment) -> Reply {
  by_name = all.sorted_by(each => {
    (each.registration.handset.person[..], each.registration.handset.device[..])
  })

  var text = ""
  for binding in by_name {
    state = if binding.registration.contact.is_live(now) { "live" } else { "expired" }
    text.add("{cells(binding.registration)}\t{state}\n")
  }

  Reply { text }
}

// Giving the same answer again succeeds, so it's safe to retry.
pub fn answered(challenge: Challenge, answer: Answer) -> Reply {
  has_ended_as_asked = match answer {
    :confirm => challenge.verdict is some(:confirmed)
    :reject => challenge.verdict is some(:rejected(_))
  }

  Reply {
    text: "{describe_challenge(challenge)}\n",
    status: if has_ended_as_asked { :done } else { :refused },
  }
}

pub fn challenges(all: [Challenge], only_open: Bool, is_reboot: fn(Registration) -> Bool) -> Reply {
  var text = ""
  for challenge in all.sorted_by(each => each.id) {
    if only_open and challenge.verdict is not none { continue }
    state =
      state_of(challenge.verdict, challenge.verdict is none and is_reboot(challenge.registration))
    text.add("{challenge.id}\t{cells(challenge.registration)}\t{state}\n")
  }

  Reply { text }
}

pub fn expired(removed: [Binding], ended: [Challenge] = []) -> Reply {
  Reply { text: removal_lines(removed, ended) }
}

pub fn forgotten(outcome: Forgotten?) -> Reply {
  done = outcome else return Reply { text: "not familiar\n", status: :refused }
  Reply { text: removal_lines(done.removed, done.ended.sorted_by(each => each.id)) + "forgotten\n" }
}

fn removal_lines(removed: [Binding], ended: [Challenge]) -> Text {
  var text = ""
  for binding in removed { text.add("{cells(binding.registration)}\tremoved\n") }
  for challenge in ended { text.add("{describe_challenge(challenge)}\n") }
  text
}

fn describe(outcome: Outcome) -> Text {
  match outcome {
    :accepted => "accepted"
    :stale(stored) => "stale: the stored sequence number is {stored}"
    :retired => "stale: that call ID is retired"
    :challenged(challenge) => describe_challenge(challenge)
    :rebooted(challenge) => describe_challenge(challenge, is_reboot: true)
  }
}

// Being a reboot only shows while a challenge is open, so leave it out for one that has ended.
fn describe_challenge(challenge: Challenge, is_reboot: Bool = false) -> Text {
  "challenge {challenge.id}: {state_of(challenge.verdict, is_reboot)}"
}

table state_of(verdict: Verdict?, is_reboot: Bool) -> Str {
  none                               | false => "open"
  none                               | true  => "open (reboot)"
  some(:confirmed)                   | _     => "confirmed"
  some(:rejected(:by_administrator)) | _     => "rejected"
  some(:rejected(:stale))            | _     => "rejected (stale)"
  some(:rejected(:timed_out))        | _     => "rejected (timed out)"
}

fn cells(registration: Registration) -> Text {
  Registration { handset, sequence, contact, .. } = registration
  "{handset.person}\t{handset.device}\t{contact.address}\t{sequence}\t{contact.weight}\t"
    + time.format(contact.expires)
}
