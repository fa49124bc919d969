// The command line.
pub module

import cli
import values { Answers, Contact, Expiry, Handset, Name, NewName, Registration, Sequence }

// Stores the addresses where each person's handsets can be reached.
pub data Options {
  store: cli.File?,  // the store's folder, which is ./data unless you name one
  command: Command,
}

pub type Command =
  // bind a device to an address
  | register(person: NewName, device: NewName, address: NewName, Register, Answers)
  | lookup(person: Name)  // print a person's live bindings, the most preferred first
  | list                  // print every binding, and whether it's live
  // remove expired bindings, or else a person's or a device's
  | expire(person: Name?, device: Name?)
  | forget(person: Name, device: Name)     // stop trusting a device, as when it's lost
  | challenges(Listing)                    // print every challenge, and how it ended
  | confirm(challenge: Int)                // let a challenged registration take effect
  | reject(challenge: Int)                 // refuse a challenged registration
  | export                                 // print every binding, as a batch in CSV
  | replay(file: cli.FileOrDash, Answers)  // register each row of a batch

pub data Register {
  sequence: Sequence,  // the device's sequence number
  call_id: NewName?,   // the ID that the device picked when it booted
  weight: Int = 0,     // a higher weight is preferred
  ttl: Lifetime = 1h,  // how long the binding lasts
}

pub data Listing {
  open: Bool,  // print only the open ones
}

pub type Lifetime = Duration where it >= 0s, "can't be negative"

pub Options is cli.Cli { store as "--store FOLDER", command as "COMMAND" }
pub Register is cli.Cli { call_id as "--call-id ID" }
pub Listing is cli.Cli

// Prints the help, or says what's wrong with the command line. Returns the exit code.
pub fn report_usage(e: cli.Error) -> u8 {
  if e.reason != :help or e.command != "replay" { return cli.report(e) }

  // The help for Answers is worded for one registration, but a batch has many.
  for line in e.help {
    text = "{line}".replace("answer an ", "answer every ").replace("answer a ", "answer every ")
    Console.print(text)
  }

  0
}

pub fn Options.folder(self) -> Path {
  named = @store?.setting() else return "data"

  // The storage layer names its files as "{folder}/{name}". For `data/.`, that would put a new /./
  // in the path. Stet keeps /./ for marking the names that come from data, and would refuse the
  // path as invalid. It does accept a /./ in the command line's own text, so this makes that text
  // `data/./` first. Joining an empty name only adds the slash.
  folder = if named.ends_with("/.") { named.join_path("") } else { named }
  "{folder}"
}

// Input that can't be acted on.
pub data Invalid { reason: Text }

pub fn Register.registration(self, handset: Handset, address: Name, now: Moment) -> Registration {
  // Microseconds would only clutter the listings.
  expires = Expiry.of(now.round_down(1s) + @ttl)
    else fail Invalid { reason: "--ttl goes past the year 9999" }

  Registration {
    handset,
    call_id: @call_id,
    sequence: @sequence,
    contact: Contact { address, weight: @weight, expires },
  }
}
