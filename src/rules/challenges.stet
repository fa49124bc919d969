// Every challenge that has been raised, open or ended.
import bytes { Bytes }
import values { Challenge, Count, Handset, Registration, Verdict }

// A challenge that's being handled. It has to be settled, or else held as an open challenge until
// it's answered or its time runs out.
pub unique type Ticket { pub readonly id: Int, pub readonly registration: Registration } must finish

pub type Challenges {
  pub readonly by_id: Map<Int, Challenge> = Map(),
  pub readonly last_id: Count = 0,
  // Without this, each row that a batch confirms would search every challenge. It's only built when
  // it's first needed, and isn't saved.
  waiting: Waiting? = none,
}
  claim every id, challenge in @by_id { challenge.id == id and id <= @last_id }
  claim if @waiting is some(waiting) { has_every_open(waiting, @by_id) }

pub Challenges is Equal {
  fn equals(self, other: Challenges) -> Bool { @by_id == other.by_id and @last_id == other.last_id }
}

// The numbers of each device's open challenges. Some may have ended since.
type Waiting = Map<Handset, List<Int>>

spec fn has_every_open(waiting: Waiting, by_id: Map<Int, Challenge>) -> Bool {
  every id, challenge in by_id {
    challenge.verdict is not none
      or (waiting.get(challenge.registration.handset) is some(ids) and ids.has(id))
  }
}

fn Challenges.find_waiting(self) -> Waiting {
  claim has_every_open(result, @by_id)

  var waiting: Waiting = Map()
  for _, challenge in @by_id { note_if_open(edit waiting, challenge) }
  waiting
}

fn note_if_open(edit waiting: Waiting, challenge: Challenge) {
  if challenge.verdict is none {
    waiting.get_or_insert(challenge.registration.handset, []).push(challenge.id)
  }
}

pub fn Challenges.new() -> Challenges { Challenges {} }

pub fn Challenges.raise(edit self, registration: Registration) -> Ticket {
  @last_id += 1
  Ticket { id: @last_id, registration }
}

// Returns none unless the challenge is open.
pub fn Challenges.resume(self, id: Int) -> Ticket? {
  challenge = try @by_id.get(id)
  if challenge.verdict is none { Ticket { id, registration: challenge.registration } } else { none }
}

pub fn Challenges.hold(edit self, take ticket: Ticket) -> Challenge {
  proved require ticket.id <= @last_id

  @record(take ticket, none)
}

// A confirmation also ends the device's other open challenges that it has made stale.
pub fn Challenges.settle(edit self, take ticket: Ticket, verdict: Verdict) -> Challenge {
  proved require ticket.id <= @last_id

  challenge = @record(take ticket, verdict)
  if verdict == :confirmed { @end_superseded(challenge.registration) }
  challenge
}

fn Challenges.end_superseded(edit self, confirmed: Registration) {
  claim @last_id == old @last_id
  claim every id: Int {
    @by_id.get(id) == (old @by_id).get(id).map(other => after_confirming(confirmed, other))
  }

  var waiting = @waiting.take() else @find_waiting()
  if edit waiting.get(confirmed.handset) is some(ids) {
    for done, id in ids {
      invariant every key: Int {
        @by_id.get(key) == (old @by_id).get(key).map(other => {
          if ids[..done].has(key) { after_confirming(confirmed, other) } else { other }
        })
      }

      edit other = @by_id[id]
      if other.verdict is none and supersedes(confirmed, other.registration) {
        other.verdict = :rejected(:stale)
      }
    }

    ids.retain(id => @by_id[id].verdict is none)
  }

  @waiting = waiting
}

fn supersedes(confirmed: Registration, other: Registration) -> Bool {
  other.handset == confirmed.handset
    and (other.call_id != confirmed.call_id or other.sequence <= confirmed.sequence)
}

// What another challenge has to be once this registration's is confirmed. This mustn't call
// `supersedes`, since it's what checks it.
pub spec fn after_confirming(confirmed: Registration, other: Challenge) -> Challenge {
  asked = other.registration
  is_left_alone = other.verdict is not none
    or asked.handset != confirmed.handset
    or (asked.call_id == confirmed.call_id and asked.sequence > confirmed.sequence)

  if is_left_alone { other } else { Challenge { ..other, verdict: :rejected(:stale) } }
}

// Rejects the open challenges whose registrations have expired, and returns them.
pub fn Challenges.time_out(edit self, now: Moment) -> List<Challenge> {
  var ended = List<Challenge>()
  for _, edit challenge in @by_id {
    if challenge.verdict is none and not challenge.registration.contact.is_live(now) {
      challenge.verdict = :rejected(:timed_out)
      ended.push(challenge)
    }
  }

  ended
}

// Rejects a device's open challenges, and returns them. Those that have expired time out.
pub fn Challenges.reject_all(edit self, handset: Handset, now: Moment) -> List<Challenge> {
  var ended = List<Challenge>()
  for _, edit challenge in @by_id {
    if challenge.verdict is none and challenge.registration.handset == handset {
      is_live = challenge.registration.contact.is_live(now)
      challenge.verdict = :rejected(if is_live { :by_administrator } else { :timed_out })
      ended.push(challenge)
    }
  }

  ended
}

fn Challenges.record(edit self, take ticket: Ticket, verdict: Verdict?) -> Challenge {
  proved require ticket.id <= @last_id

  Ticket { id, registration } = take ticket
  challenge = Challenge { id, registration, verdict }
  if edit @waiting is some(waiting) { note_if_open(edit waiting, challenge) }
  @by_id[id] = challenge
  challenge
}

// The challenges that are new or have changed, as a record in the log holds them.
pub type ChallengeChanges {
  pub readonly by_id: Map<Int, Challenge> = Map(),
  pub readonly last_id: Count = 0,
}
  claim every id, challenge in @by_id { challenge.id == id and id <= @last_id }

pub ChallengeChanges is Bytes

pub fn Challenges.changes_since(self, earlier: Challenges) -> ChallengeChanges {
  claim result.last_id == @last_id
  claim every id: Int {
    challenge = @by_id.get(id)
    result.by_id.get(id) == if challenge != earlier.by_id.get(id) { challenge } else { none }
  }

  var by_id = Map<Int, Challenge>()
  for id, challenge in @by_id {
    if earlier.by_id.get(id) != challenge { by_id[id] = challenge }
  }

  ChallengeChanges { by_id, last_id: @last_id }
}

pub fn Challenges.merge(edit self, changes: ChallengeChanges) {
  claim @last_id == max(old @last_id, changes.last_id)
  claim every id: Int {
    @by_id.get(id) == (changes.by_id.get(id) else (old @by_id).get(id))
  }

  @waiting = none
  @last_id = max(@last_id, changes.last_id)
  for id, challenge in changes.by_id { @by_id[id] = challenge }
}
