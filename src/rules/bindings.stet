// The devices that are or were familiar, and the binding that each has now.
import bytes { Bytes }
import values { Binding, Contact, Count, Handset, Name, Registration, Selection, Sequence }

// A device keeps its call ID and sequence number when it loses its contact, so that a late copy of
// an old registration can't bring an old address back.
pub data Device {
  call_id: Name?,
  sequence: Sequence,
  contact: Contact?,
  revision: Int,
  // It's unfamiliar again. Its entry stays, since a record in the log can only add or replace one.
  is_forgotten: Bool = false,
}

// One handset's call ID.
pub data Call { handset: Handset, id: Name? }

// What the store knows of a registration's device and call ID.
pub type Standing = unfamiliar | current(stored: Sequence) | reboot | retired

pub type Bindings {
  pub readonly devices: Map<Handset, Device> = Map(),
  pub readonly last_revision: Count = 0,
  // These are apart from the devices, so that a write needn't save a device's earlier IDs again.
  pub readonly retired: Set<Call> = Set(),
}
  claim every _, device in @devices { device.revision <= @last_revision }
  claim every _, device in @devices { not device.is_forgotten or device.contact is none }

pub Bindings is Bytes

pub fn Bindings.new() -> Bindings { Bindings {} }

pub fn Bindings.standing(self, registration: Registration) -> Standing {
  if @retired.has(Call { handset: registration.handset, id: registration.call_id }) {
    return :retired
  }

  device = @devices.get(registration.handset) else return :unfamiliar
  if device.is_forgotten { return :unfamiliar }
  if device.call_id == registration.call_id { :current(device.sequence) } else { :reboot }
}

pub spec fn Bindings.familiar(self, handset: Handset) -> Device? {
  if @devices.get(handset) is some(device) and not device.is_forgotten { device } else { none }
}

pub spec fn Bindings.has_retired(self, handset: Handset, id: Name?) -> Bool {
  @retired.has(Call { handset, id })
}

// This mustn't call `standing`, since it's what checks it.
pub spec fn Bindings.is_stale(self, registration: Registration) -> Bool {
  @has_retired(registration.handset, registration.call_id)
    or (@familiar(registration.handset) is some(stored)
      and stored.call_id == registration.call_id
      and stored.sequence >= registration.sequence)
}

// If the registration has another call ID than its device had, the old one has been retired. No
// other has.
pub spec fn retired_only(registration: Registration, was: Bindings, now: Bindings) -> Bool {
  every call: Call {
    now.retired.has(call)
      == (was.retired.has(call)
        or (call.handset == registration.handset
          and call.id != registration.call_id
          and was.familiar(call.handset) is some(stored)
          and call.id == stored.call_id))
  }
}

// Makes the registration its device's binding, or returns false if it's stale.
pub fn Bindings.bind(edit self, registration: Registration) -> Bool {
  claim result == not (old self).is_stale(registration)
  claim result or identical(self, old self)
  claim if result {
    @familiar(registration.handset) is some(device)
      and device.call_id == registration.call_id
      and device.sequence == registration.sequence
      and device.contact == registration.contact
      and every _, earlier in old @devices { earlier.revision < device.revision }
  }

  claim if result { retired_only(registration, old self, self) }
  claim every other: Handset {
    other == registration.handset or @devices.get(other) == (old @devices).get(other)
  }

  Registration { handset, call_id, sequence, contact } = registration
  match @standing(registration) {
    :retired => return false
    :current(stored) => if sequence <= stored { return false }
    :reboot => @retired.put(Call { handset, id: @devices[handset].call_id })
    :unfamiliar => {}
  }

  @last_revision += 1
  @devices[handset] = Device { call_id, sequence, contact, revision: @last_revision }
  true
}

pub spec fn Bindings.holds(self, binding: Binding) -> Bool {
  @devices.get(binding.registration.handset) is some(device)
    and device.call_id == binding.registration.call_id
    and device.sequence == binding.registration.sequence
    and device.contact == binding.registration.contact
    and device.revision == binding.revision
}

pub spec fn has_no_handset_twice(found: [Binding]) -> Bool {
  every i in 0..found.size {
    every j in 0..i {
      found[j].registration.handset != found[i].registration.handset
    }
  }
}

// The highest weight comes first, and of equal weights the one that took effect last.
pub spec fn is_in_ringing_order(found: [Binding]) -> Bool {
  every i in 0..found.size {
    every j in 0..i {
      found[j].registration.contact.weight > found[i].registration.contact.weight
        or (found[j].registration.contact.weight == found[i].registration.contact.weight
          and found[j].revision >= found[i].revision)
    }
  }
}

// Returns every binding, including those whose time has passed.
pub fn Bindings.all(self) -> List<Binding> {
  claim every binding: Binding { result.has(binding) == @holds(binding) }
  claim has_no_handset_twice(result)

  var found = List<Binding>()
  for handset, device in @devices {
    invariant every binding: Binding {
      found.has(binding) == (@holds(binding) and not _rest.has(binding.registration.handset))
    }

    invariant has_no_handset_twice(found)

    contact = device.contact else continue
    registration = Registration {
      handset,
      call_id: device.call_id,
      sequence: device.sequence,
      contact,
    }

    found.push(Binding { registration, revision: device.revision })
  }

  found
}

// Returns the bindings that a call to this person should ring, in order of preference.
pub fn Bindings.lookup(self, person: Str, now: Moment) -> List<Binding> {
  claim every binding: Binding {
    result.has(binding)
      == (@holds(binding)
        and binding.registration.handset.person == person
        and binding.registration.contact.expires > now)
  }

  claim has_no_handset_twice(result)
  claim is_in_ringing_order(result)

  var live = @all().filter(each => {
    each.registration.handset.person == person and each.registration.contact.is_live(now)
  })

  live.sort_with(rings_before)
  live
}

fn rings_before(a: Binding, b: Binding) -> Bool {
  (a.registration.contact.weight, a.revision) > (b.registration.contact.weight, b.revision)
}

// The selected devices have lost their contacts, and nothing else has changed. This mustn't call
// `is_selected` or `is_live`, since it's what checks them.
pub spec fn removed_only(selection: Selection, was: Bindings, now: Bindings) -> Bool {
  identical(now.retired, was.retired) and every handset: Handset {
    now.devices.get(handset) == was.devices.get(handset).map(device => {
      must_go = match selection {
        :expired_by(time) => device.contact is some(contact) and contact.expires <= time
        :of_person(person) => handset.person == person
        :of_handset(chosen) => handset.person == chosen.person and handset.device == chosen.device
      }

      if must_go { Device { ..device, contact: none } } else { device }
    })
  }
}

// Removes the selected bindings, and returns them. Their devices stay familiar.
pub fn Bindings.remove(edit self, selection: Selection) -> List<Binding> {
  claim removed_only(selection, old self, self)
  claim every binding: Binding {
    result.has(binding) == ((old self).holds(binding) and not @holds(binding))
  }

  claim has_no_handset_twice(result)

  removed = @all().filter(binding => {
    is_selected(selection, binding.registration.handset, binding.registration.contact)
  })

  for handset, edit device in @devices {
    if is_selected(selection, handset, device.contact) { device.contact = none }
  }

  removed
}

fn is_selected(selection: Selection, handset: Handset, contact: Contact?) -> Bool {
  match selection {
    :expired_by(now) => contact is some(current) and not current.is_live(now)
    :of_person(person) => handset.person == person
    :of_handset(chosen) => handset == chosen
  }
}

// This device was familiar, and now it isn't. No other has changed, and nor have the retired IDs.
pub spec fn forgot_only(handset: Handset, was: Bindings, now: Bindings) -> Bool {
  was.familiar(handset) is not none
    and now.familiar(handset) is none
    and identical(now.retired, was.retired)
    and every other: Handset {
      other == handset or now.devices.get(other) == was.devices.get(other)
    }
}

// Makes a device unfamiliar, and returns the bindings that it had, or none if it wasn't familiar.
// Its retired call IDs stay retired.
pub fn Bindings.forget(edit self, handset: Handset) -> List<Binding>? {
  if not (@devices.get(handset) is some(device) and not device.is_forgotten) { return none }

  removed = @remove(:of_handset(handset))
  @devices[handset].is_forgotten = true
  removed
}

// Returns the devices that are new or have changed, and the call IDs that have been retired.
pub fn Bindings.changes_since(self, earlier: Bindings) -> Bindings {
  claim result.last_revision == @last_revision
  claim every handset: Handset {
    device = @devices.get(handset)
    result.devices.get(handset)
      == if device != earlier.devices.get(handset) { device } else { none }
  }

  claim every call: Call {
    result.retired.has(call) == (@retired.has(call) and not earlier.retired.has(call))
  }

  var devices = Map<Handset, Device>()
  for handset, device in @devices {
    if earlier.devices.get(handset) != device { devices[handset] = device }
  }

  Bindings { devices, last_revision: @last_revision, retired: @retired.difference(earlier.retired) }
}

pub fn Bindings.merge(edit self, changes: Bindings) {
  claim @last_revision == max(old @last_revision, changes.last_revision)
  claim every handset: Handset {
    @devices.get(handset) == (changes.devices.get(handset) else (old @devices).get(handset))
  }

  claim every call: Call {
    @retired.has(call) == ((old @retired).has(call) or changes.retired.has(call))
  }

  @retired.add_all(changes.retired)
  @last_revision = max(@last_revision, changes.last_revision)
  for handset, device in changes.devices { @devices[handset] = device }
}
