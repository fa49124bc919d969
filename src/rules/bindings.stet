// The familiar devices, and the binding that each has now.
import bytes { Bytes }
import values { Binding, Contact, Count, Handset, Registration, Selection, Sequence }

// A device keeps its sequence number when it loses its contact, so that a late copy of an old
// registration can't bring an old address back.
pub data Device { sequence: Sequence, contact: Contact?, revision: Int }

pub type Bindings {
  pub readonly devices: Map<Handset, Device> = Map(),
  pub readonly last_revision: Count = 0,
}
  claim every _, device in @devices { device.revision <= @last_revision }

pub Bindings is Bytes

pub fn Bindings.new() -> Bindings { Bindings {} }

// Returns none for an unfamiliar device.
pub fn Bindings.sequence_of(self, handset: Handset) -> Sequence? { @devices.get(handset)?.sequence }

// Makes the registration its device's binding, or returns false if it's stale.
pub fn Bindings.bind(edit self, registration: Registration) -> Bool {
  claim result == match (old self).devices.get(registration.handset) {
    some(stored) => registration.sequence > stored.sequence
    none => true
  }

  claim result or identical(self, old self)
  claim if result {
    @devices.get(registration.handset) is some(device)
      and device.sequence == registration.sequence
      and device.contact == registration.contact
      and every _, earlier in old @devices { earlier.revision < device.revision }
  }

  claim every other: Handset {
    other == registration.handset or @devices.get(other) == (old @devices).get(other)
  }

  if @sequence_of(registration.handset) is some(stored) and registration.sequence <= stored {
    return false
  }

  @last_revision += 1
  @devices[registration.handset] = Device {
    sequence: registration.sequence,
    contact: registration.contact,
    revision: @last_revision,
  }

  true
}

pub spec fn Bindings.holds(self, binding: Binding) -> Bool {
  @devices.get(binding.handset) is some(device)
    and device.sequence == binding.sequence
    and device.contact == binding.contact
    and device.revision == binding.revision
}

pub spec fn has_no_handset_twice(found: [Binding]) -> Bool {
  every i in 0..found.size {
    every j in 0..i { found[j].handset != found[i].handset }
  }
}

// The highest weight comes first, and of equal weights the one that took effect last.
pub spec fn is_in_ringing_order(found: [Binding]) -> Bool {
  every i in 0..found.size {
    every j in 0..i {
      found[j].contact.weight > found[i].contact.weight
        or (found[j].contact.weight == found[i].contact.weight
          and found[j].revision >= found[i].revision)
    }
  }
}

// Returns every binding, including those whose time has passed.
pub fn Bindings.all(self) -> List<Binding> {
  claim every binding: Binding { result.has(binding) == @holds(binding) }
  claim has_no_handset_twice(result)

  var found = List<Binding>()
  for handset, device in @devices {
    invariant every binding: Binding {
      found.has(binding) == (@holds(binding) and not _rest.has(binding.handset))
    }

    invariant has_no_handset_twice(found)

    contact = device.contact else continue
    found.push(Binding { handset, sequence: device.sequence, contact, revision: device.revision })
  }

  found
}

// Returns the bindings that a call to this person should ring, in order of preference.
pub fn Bindings.lookup(self, person: Str, now: Moment) -> List<Binding> {
  claim every binding: Binding {
    result.has(binding)
      == (@holds(binding) and binding.handset.person == person and binding.contact.expires > now)
  }

  claim has_no_handset_twice(result)
  claim is_in_ringing_order(result)

  var live = @all().filter(each => each.handset.person == person and each.contact.is_live(now))
  live.sort_with(rings_before)
  live
}

fn rings_before(a: Binding, b: Binding) -> Bool {
  (a.contact.weight, a.revision) > (b.contact.weight, b.revision)
}

// The selected devices have lost their contacts, and nothing else has changed. This mustn't call
// `is_selected` or `is_live`, since it's what checks them.
pub spec fn removed_only(selection: Selection, was: Bindings, now: Bindings) -> Bool {
  every handset: Handset {
    now.devices.get(handset) == was.devices.get(handset).map(device => {
      must_go = match selection {
        :expired_by(time) => device.contact is some(contact) and contact.expires <= time
        :of_person(person) => handset.person == person
        :of_handset(chosen) => handset.person == chosen.person and handset.device == chosen.device
      }

      if must_go { Device { ..device, contact: none } } else { device }
    })
  }
}

// Removes the selected bindings, and returns them. Their devices stay familiar.
pub fn Bindings.remove(edit self, selection: Selection) -> List<Binding> {
  claim removed_only(selection, old self, self)
  claim every binding: Binding {
    result.has(binding) == ((old self).holds(binding) and not @holds(binding))
  }

  claim has_no_handset_twice(result)

  removed = @all().filter(binding => is_selected(selection, binding.handset, binding.contact))
  for handset, edit device in @devices {
    if is_selected(selection, handset, device.contact) { device.contact = none }
  }

  removed
}

fn is_selected(selection: Selection, handset: Handset, contact: Contact?) -> Bool {
  match selection {
    :expired_by(now) => contact is some(current) and not current.is_live(now)
    :of_person(person) => handset.person == person
    :of_handset(chosen) => handset == chosen
  }
}

// Returns the devices that are new or have changed.
pub fn Bindings.changes_since(self, earlier: Bindings) -> Bindings {
  claim result.last_revision == @last_revision
  claim every handset: Handset {
    device = @devices.get(handset)
    result.devices.get(handset)
      == if device != earlier.devices.get(handset) { device } else { none }
  }

  var devices = Map<Handset, Device>()
  for handset, device in @devices {
    if earlier.devices.get(handset) != device { devices[handset] = device }
  }

  Bindings { devices, last_revision: @last_revision }
}

pub fn Bindings.merge(edit self, changes: Bindings) {
  claim @last_revision == max(old @last_revision, changes.last_revision)
  claim every handset: Handset {
    @devices.get(handset) == (changes.devices.get(handset) else (old @devices).get(handset))
  }

  @last_revision = max(@last_revision, changes.last_revision)
  for handset, device in changes.devices { @devices[handset] = device }
}
