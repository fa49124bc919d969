// Values that the rules' tests share.
import values { Binding, Contact, Handset, Name, Registration, Sequence }

pub fn at(seconds: Int) -> Moment { Moment.epoch() + seconds * 1s }

// A registration for one of Ann's devices. Its address shows which registration it is.
pub fn ann(
  device: Name,
  sequence: Sequence,
  weight: Int = 1,
  expires: Int = 100,
  call_id: Name? = none,
) -> Registration {
  Registration {
    handset: Handset { person: "ann", device },
    call_id,
    sequence,
    contact: Contact { address: "{device}{sequence}", weight, expires: at(expires) },
  }
}

pub fn addresses(bindings: [Binding]) -> Text {
  bindings.map(binding => "{binding.registration.contact.address}").join(" ")
}
