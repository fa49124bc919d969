// The plain values that the layers pass to each other.
pub module

import cli
import unicode

// A person, a device, an address or a call ID. Each fits in one cell of a tab-separated line.
pub type Name = Text
  where is_name(it), "can't be empty, have a control character, or begin or end with a space"

fn is_name(text: Str) -> Bool {
  not text.is_empty()
    and text.trim().size == text.size
    and text.chars.all(char => char >= ' ' and not char.is_unsafe_to_print())
}

// A name that may be registered. A saved one can have a space that isn't ASCII at its edge, so Name
// can't rule those out: its store would no longer open.
pub type NewName = Name where unicode.trim(it).size == it.size, "can't begin or end with a space"

pub type Sequence = Int where it >= 0
pub type Count = Int where it >= 0

// These are the times that RFC 3339 can print.
pub type Expiry = Moment
  where start_of_year_0 <= it < start_of_year_10000, "must be in the years 0 to 9999"

const start_of_year_0 = Moment.from_seconds(-62_167_219_200)
const start_of_year_10000 = Moment.from_seconds(253_402_300_800)

// One person's device. If two people share a device, each has a Handset for it.
pub data Handset { person: Name, device: Name }

// Where a handset can be reached, and until when. A higher weight is preferred.
pub data Contact { address: Name, weight: Int, expires: Expiry }

// A handset picks a new call ID each time it boots, and counts from 1 again. Having none counts as
// one more ID.
pub data Registration { handset: Handset, call_id: Name?, sequence: Sequence, contact: Contact }

// A registration that has taken effect. One that took effect later has a higher revision, which
// holds even if the clock is set back.
pub data Binding { registration: Registration, revision: Int }

// A registration from an unfamiliar or a rebooted device. It has no verdict while it's open.
pub data Challenge { id: Int, registration: Registration, verdict: Verdict? }

pub type Verdict = confirmed | rejected(Rejection)
pub type Rejection = by_administrator | stale | timed_out

// What an administrator says to a challenge.
pub type Answer = confirm | reject

// What to say to a challenge as soon as it's raised. With no answer, it stays open. Each kind has
// its own, so that an old batch can't roll handsets back unasked.
pub data Answers {
  unfamiliar: Answer?,  // answer an unfamiliar device's challenge at once
  reboot: Answer?,      // answer a reboot's challenge at once
}

pub Answers is cli.Cli { unfamiliar as "--answer", reboot as "--reboot" }

// What became of a registration.
pub type Outcome =
  | accepted
  | stale(stored: Sequence)
  | retired                // Its call ID is one that the device has left behind.
  | challenged(Challenge)  // The device is unfamiliar.
  | rebooted(Challenge)    // The device is familiar, and has never had that call ID.

// Which bindings to remove.
pub type Selection = expired_by(Moment) | of_person(Name) | of_handset(Handset)

// What forgetting a device did: the binding that it removed, if any, and the challenges it ended.
pub data Forgotten { removed: List<Binding>, ended: List<Challenge> }

pub fn Contact.is_live(self, now: Moment) -> Bool { now < @expires }

test "a name fits in one cell of a line" {
  expect Name.of(each("ann", "Zoë Lee", "sip:ann@10.0.0.7:5060")) is not none
  expect Name.of(each("", " ", " ann", "ann ", "a\tb", "a\nb", "a\u{1b}b", "a\u{202e}b")) is none
}
