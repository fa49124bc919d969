import values { Registration }
import ./samples { addresses, ann, at }

fn Registry.ringing(self, now: Int = 0) -> Text { addresses(@lookup("ann", at(now))) }

// Registers with this answer for an unfamiliar device, and none for a reboot.
fn Registry.submit(edit self, registration: Registration, answer: Answer?) -> Outcome {
  @register(registration, Answers { unfamiliar: answer, reboot: none }, at(0))
}

fn Registry.verdict_after(edit self, id: Int, answer: Answer, now: Int = 0) -> Verdict? {
  (@answer(id, answer, at(now)) else panic("there's no challenge {id}")).verdict
}

// The challenges are numbered from 1.
fn challenged(registrations: [Registration]) -> Registry {
  var registry = Registry.new()
  for registration in registrations {
    expect registry.submit(registration, none) is :challenged(Challenge { verdict: none, .. })
  }

  registry
}

test "an unfamiliar device only rings once it's confirmed, and isn't challenged again" {
  var registry = challenged([ann("desk", 1)])
  expect registry.ringing() == ""

  expect registry.verdict_after(1, :confirm) == :confirmed
  expect registry.ringing() == "desk1"
  expect registry.submit(ann("desk", 2), none) == :accepted
  expect registry.submit(ann("desk", 2), each(none, :confirm, :reject)) == :stale(2)
  expect registry.ringing() == "desk2"
}

test "a rejected device stays unfamiliar, and its sequence number doesn't count" {
  var registry = challenged([ann("desk", Int.max_value())])
  expect registry.verdict_after(1, :reject) == :rejected(:by_administrator)
  expect registry.verdict_after(1, :confirm) == :rejected(:by_administrator)
  expect registry.ringing() == ""

  expect registry.submit(ann("desk", 1), :confirm) is :challenged(_)
  expect registry.ringing() == "desk1"
}

test "confirming an old challenge doesn't overwrite a newer binding" {
  var registry = challenged([ann("desk", each(1, 2), weight: 9), ann("desk", 2)])
  expect registry.verdict_after(2, :confirm) == :confirmed
  newer = registry.all_bindings()

  expect registry.verdict_after(1, :confirm) == :rejected(:stale)
  expect registry.all_bindings() == newer
}

fn Registry.verdicts(self) -> List<Verdict?> {
  @all_challenges().sorted_by(challenge => challenge.id).map(challenge => challenge.verdict)
}

test "confirming a challenge ends its device's others, unless their numbers are higher" {
  var for_bob = ann("desk", 1)
  for_bob.handset.person = "bob"
  var registry = challenged([
    ann("desk", 1),
    ann("desk", 1, expires: 0),
    ann("desk", 2),
    ann("desk", 3),
    ann("soft", 1),
    for_bob,
  ])
  expect registry.verdict_after(1, :reject) == :rejected(:by_administrator)

  if each(false, true) {
    _ = registry.submit(ann("desk", 2), :confirm)
  } else {
    _ = registry.submit(ann("desk", 2), none)
    _ = registry.answer(7, :confirm, at(0))
  }

  expect registry.verdicts() == [
    :rejected(:by_administrator),
    :rejected(:stale),
    :rejected(:stale),
    none,
    none,
    none,
    :confirmed,
  ]
}

test "a challenge that's raised or left open after one confirmation is ended by a later one" {
  var registry = challenged([ann("desk", 1), ann("desk", 2), ann("desk", 3)])
  expect registry.verdict_after(1, :confirm) == :confirmed
  _ = registry.submit(ann("soft", 1), none)

  expect registry.verdict_after(3, :confirm) == :confirmed
  _ = registry.submit(ann("soft", 1), :confirm)
  expect registry.verdicts()
    == [:confirmed, :rejected(:stale), :confirmed, :rejected(:stale), :confirmed]
}

test "a challenge that's rejected, even as stale, ends no others" {
  var registry = challenged([ann("desk", 1), ann("desk", 2), ann("desk", 3), ann("desk", 4)])
  expect registry.verdict_after(1, :confirm) == :confirmed
  expect registry.submit(ann("desk", 9), none) == :accepted

  expect registry.verdict_after(4, :confirm) == :rejected(:stale)
  expect registry.verdict_after(3, :reject) == :rejected(:by_administrator)
  expect registry.verdicts()[1] is none
}

test "an answer that comes when the registration has expired is too late" {
  var registry = challenged([ann("desk", 1, expires: 10)])
  expect registry.verdict_after(1, :confirm, now: 10) == :rejected(:timed_out)
  expect registry.all_bindings().is_empty()
}

test "a device that's familiar to one person is challenged for another" {
  var registry = Registry.new(), for_bob = ann("desk", 2)
  for_bob.handset.person = "bob"
  _ = registry.submit(ann("desk", 1), :confirm)
  expect registry.submit(for_bob, none) is :challenged(_)
}

test "a challenge that was never raised can't be answered" {
  var registry = challenged([ann("desk", 1)])
  expect registry.answer(each(-1, 0, 2), :confirm, at(0)) is none
}

fn confirmed(registrations: [Registration]) -> Registry {
  var registry = Registry.new()
  for registration in registrations { _ = registry.submit(registration, :confirm) }
  registry
}

test "expiring removes just what's selected" {
  var for_bob = ann("home", 1)
  for_bob.handset.person = "bob"
  var registry = confirmed([ann("old", 1, expires: 10), ann("desk", 1), ann("soft", 1), for_bob])

  expect addresses(registry.expire(:expired_by(at(9)))) == ""
  expect addresses(registry.expire(:expired_by(at(10)))) == "old1"
  expect addresses(registry.expire(:of_handset(ann("soft", 1).handset))) == "soft1"
  expect addresses(registry.expire(:of_person("ann"))) == "desk1"
  expect addresses(registry.all_bindings()) == "home1"
}

test "an old registration doesn't bring back a binding that was removed" {
  var registry = confirmed([ann("desk", 5)])
  _ = registry.expire(each(:of_person("ann"), :expired_by(at(100))))

  expect registry.submit(ann("desk", each(4, 5), expires: 200), :confirm) == :stale(5)
  expect registry.ringing() == ""
  expect registry.submit(ann("desk", 6), none) == :accepted
}

test "an unanswered challenge ends when its registration expires, even if the clock goes back" {
  var registry = challenged([ann("desk", 1, expires: 10), ann("soft", 1, expires: 20)])
  expect registry.time_out_challenges(at(9)).is_empty()
  expect registry.time_out_challenges(at(10)).map(challenge => challenge.id) == [1]

  expect registry.verdict_after(1, :confirm, now: 0) == :rejected(:timed_out)
  expect registry.verdict_after(2, :confirm, now: 10) == :confirmed
  expect registry.time_out_challenges(at(20)).is_empty()
}

test "confirming a reboot ends the tries under other IDs, which are still new to the device" {
  var registry = confirmed([ann("desk", 9, call_id: "a")])
  for (call_id, sequence) in [("b", 1), ("b", 2), ("b", 3), ("c", 4)] {
    expect registry.submit(ann("desk", sequence, call_id: call_id), none) is :rebooted(_)
  }

  expect registry.verdict_after(3, :confirm) == :confirmed
  expect registry.verdicts() == [:confirmed, :rejected(:stale), :confirmed, none, :rejected(:stale)]
  expect not registry.is_reboot(ann("desk", 3, call_id: "b"))
  expect registry.is_reboot(ann("desk", 4, call_id: each("c", "B")))
}

test "rejecting a reboot retires nothing" {
  var registry = confirmed([ann("desk", 5, call_id: "a")])
  expect registry.submit(ann("desk", 1), none) is :rebooted(_)
  expect registry.verdict_after(2, :reject) == :rejected(:by_administrator)

  expect registry.submit(ann("desk", 6, call_id: "a"), none) == :accepted
  expect registry.submit(ann("desk", 1), none) is :rebooted(_)
}

test "a device keeps its own call IDs through later reboots and expiring" {
  var registry = confirmed([ann("desk", 5), ann("soft", 5, call_id: "a")])
  for id, call_id in ["a", "b"] {
    _ = registry.submit(ann("desk", 1, call_id: call_id), none)
    expect registry.verdict_after(3 + id, :confirm) == :confirmed
  }

  _ = registry.expire(each(:of_person("ann"), :expired_by(at(100))))
  expect registry.submit(ann("desk", 9, call_id: each(none, "a")), :confirm) == :retired
  expect registry.submit(ann("desk", 1, call_id: "b"), none) == :stale(1)
  expect registry.submit(ann("soft", 6, call_id: "a"), none) == :accepted
  expect registry.submit(ann("soft", 1), none) is :rebooted(_)
}

fn Registry.forget_desk(edit self, now: Int = 0) -> Forgotten {
  @forget(ann("desk", 0).handset, at(now)) else panic("it isn't familiar")
}

test "forgetting removes one device's binding, and rejects its open challenges" {
  var for_bob = ann("desk", 3)
  for_bob.handset.person = "bob"
  var registry = confirmed([ann("desk", 5, expires: each(10, 100)), ann("soft", 1), for_bob])
  for_bob.call_id = "b"
  for reboot in [
    ann("desk", 1, expires: 11, call_id: "b"),
    ann("desk", 2, expires: 10, call_id: "b"),
    ann("soft", 1, expires: 10, call_id: "b"),
    for_bob,
  ] {
    expect registry.submit(reboot, none) is :rebooted(_)
  }

  forgotten = registry.forget_desk(now: 10)
  expect addresses(forgotten.removed) == "desk5"
  expect forgotten.ended.map(challenge => challenge.id) == [4, 5]
  expect addresses(registry.all_bindings()) == "soft1 desk3"
  expect registry.verdicts() == [
    :confirmed,
    :confirmed,
    :confirmed,
    :rejected(:by_administrator),
    :rejected(:timed_out),
    none,
    none,
  ]
}

test "a forgotten device is challenged as a stranger, whatever its number and call ID were" {
  var registry = confirmed([ann("desk", 5, call_id: "a")])
  expect addresses(registry.forget_desk().removed) == "desk5"

  again = ann("desk", each(1, 5, 6), call_id: each(none, "a", "b"))
  expect registry.submit(again, none) is :challenged(_)
  expect not registry.is_reboot(again) and registry.ringing() == ""

  expect registry.verdict_after(2, :confirm) == :confirmed
  expect registry.ringing() == again.contact.address
  expect registry.submit(Registration { ..again, sequence: 7 }, none) == :accepted
  expect addresses(registry.forget_desk().removed) == again.contact.address
}

test "a device whose binding has been removed can still be forgotten" {
  var registry = confirmed([ann("desk", 5)])
  _ = registry.expire(:of_person("ann"))
  expect registry.forget_desk().removed.is_empty()
  expect registry.submit(ann("desk", 6), none) is :challenged(_)
}

test "forgetting an unfamiliar device changes nothing, not even its challenges" {
  var registry = confirmed([ann("desk", 1)])
  _ = registry.forget_desk()
  stranger = ann(each("desk", "soft"), 2)
  _ = registry.submit(stranger, none)

  earlier = copy registry
  expect registry.forget(stranger.handset, at(0)) is none
  expect registry == earlier
}

test "forgetting neither frees a retired call ID nor retires the current one" {
  var registry = confirmed([ann("desk", 5, call_id: "a")])
  _ = registry.submit(ann("desk", 1, call_id: "b"), none)
  expect registry.verdict_after(2, :confirm) == :confirmed
  _ = registry.forget_desk()
  expect registry.submit(ann("desk", 6, call_id: "a"), each(none, :confirm)) == :retired

  _ = registry.submit(ann("desk", 1, call_id: "c"), :confirm)
  expect registry.submit(ann("desk", 6, call_id: "a"), none) == :retired
  expect registry.submit(ann("desk", 2, call_id: "b"), none) is :rebooted(_)
  expect registry.ringing() == "desk1"
}

test "a record holds only what changed, and replaying it gives the later state" {
  earlier = confirmed([ann("desk", 1), ann("unchanged", 1)])
  var later = copy earlier
  _ = later.submit(ann("desk", 2), none)
  _ = later.submit(ann("soft", 1), none)
  record = later.record_since(earlier)
  expect not record.contains("unchanged")

  var restored = Registry.new()
  expect restored.replay(earlier.record_since(Registry.new())) and restored == earlier
  expect restored.replay(record) and restored == later
}

test "a record that's cut short is refused, and changes nothing" {
  record = confirmed([ann("desk", 1)]).record_since(Registry.new())
  var registry = Registry.new()
  expect not registry.replay(record[..each(0..record.size)])
  expect registry == Registry.new()
}
