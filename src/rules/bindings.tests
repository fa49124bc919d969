import ./samples { addresses, ann, at }

fn bound(registrations: [Registration]) -> Bindings {
  var bindings = Bindings.new()
  for registration in registrations { expect bindings.bind(registration) }
  bindings
}

test "only a higher sequence number replaces a binding" {
  var bindings = bound([ann("desk", 5)])
  expect not bindings.bind(ann("desk", each(0, 4, 5), weight: 9))
  expect bindings == bound([ann("desk", 5)])

  expect bindings.bind(ann("desk", 6))
  expect addresses(bindings.all()) == "desk6"
}

test "the highest weight rings first, and then the most recent" {
  var bindings = bound([ann("a", 1, 5), ann("b", 1, 9), ann("c", 1, 5), ann("d", 1, -1)])
  expect addresses(bindings.lookup("ann", at(0))) == "b1 c1 a1 d1"

  expect bindings.bind(ann("a", 2, 5))
  expect addresses(bindings.lookup("ann", at(0))) == "b1 a2 c1 d1"
}

test "the most extreme weights are in order too" {
  bindings = bound([ann("high", 1, Int.max_value()), ann("low", 1, Int.min_value())])
  expect addresses(bindings.lookup("ann", at(0))) == "high1 low1"
}

test "a binding stops ringing at the moment that it expires" {
  bindings = bound([ann("desk", 1, expires: 10), ann("soft", 1, expires: 20)])
  expect addresses(bindings.lookup("ann", at(10) - 1us)) == "soft1 desk1"
  expect addresses(bindings.lookup("ann", at(10))) == "soft1"
  expect bindings.lookup("ann", at(20)).is_empty()
}

test "a call doesn't ring someone else's handset" {
  expect bound([ann("desk", 1)]).lookup(each("bob", "Ann", "an"), at(0)).is_empty()
}
