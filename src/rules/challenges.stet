// Every challenge that has been raised, open or ended.
import bytes { Bytes }
import values { Challenge, Count, Registration, Verdict }

// A challenge that's being handled. It has to be settled, or else held as an open challenge until
// it's answered or its time runs out.
pub unique type Ticket { pub readonly id: Int, pub readonly registration: Registration } must finish

pub type Challenges {
  pub readonly by_id: Map<Int, Challenge> = Map(),
  pub readonly last_id: Count = 0,
}
  claim every id, challenge in @by_id { challenge.id == id and id <= @last_id }

pub Challenges is Bytes

pub fn Challenges.new() -> Challenges { Challenges {} }

pub fn Challenges.raise(edit self, registration: Registration) -> Ticket {
  @last_id += 1
  Ticket { id: @last_id, registration }
}

// Returns none unless the challenge is open.
pub fn Challenges.resume(self, id: Int) -> Ticket? {
  challenge = try @by_id.get(id)
  if challenge.verdict is none { Ticket { id, registration: challenge.registration } } else { none }
}

pub fn Challenges.hold(edit self, take ticket: Ticket) -> Challenge {
  proved require ticket.id <= @last_id

  @record(take ticket, none)
}

pub fn Challenges.settle(edit self, take ticket: Ticket, verdict: Verdict) -> Challenge {
  proved require ticket.id <= @last_id

  @record(take ticket, verdict)
}

// Rejects the open challenges whose registrations have expired, and returns them.
pub fn Challenges.time_out(edit self, now: Moment) -> List<Challenge> {
  var ended = List<Challenge>()
  for _, edit challenge in @by_id {
    if challenge.verdict is none and not challenge.registration.contact.is_live(now) {
      challenge.verdict = :rejected(:timed_out)
      ended.push(challenge)
    }
  }

  ended
}

fn Challenges.record(edit self, take ticket: Ticket, verdict: Verdict?) -> Challenge {
  proved require ticket.id <= @last_id

  Ticket { id, registration } = take ticket
  challenge = Challenge { id, registration, verdict }
  @by_id[id] = challenge
  challenge
}

// Returns the challenges that are new or have changed.
pub fn Challenges.changes_since(self, earlier: Challenges) -> Challenges {
  claim result.last_id == @last_id
  claim every id: Int {
    challenge = @by_id.get(id)
    result.by_id.get(id) == if challenge != earlier.by_id.get(id) { challenge } else { none }
  }

  var by_id = Map<Int, Challenge>()
  for id, challenge in @by_id {
    if earlier.by_id.get(id) != challenge { by_id[id] = challenge }
  }

  Challenges { by_id, last_id: @last_id }
}

pub fn Challenges.merge(edit self, changes: Challenges) {
  claim @last_id == max(old @last_id, changes.last_id)
  claim every id: Int {
    @by_id.get(id) == (changes.by_id.get(id) else (old @by_id).get(id))
  }

  @last_id = max(@last_id, changes.last_id)
  for id, challenge in changes.by_id { @by_id[id] = challenge }
}
