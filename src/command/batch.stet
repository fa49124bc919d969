// Batches of registrations, as CSV with a header row.
pub module

import csv
import io
import values { Binding, Contact, Expiry, Handset, Name, NewName, Registration, Sequence }
import ./command { Invalid }

data Row {
  person: Name,
  device: Name,
  address: Name,
  call_id: Name?,
  sequence: Sequence,
  weight: Int,
  expires: Expiry,
}

Row is csv.Csv

const known_headings = csv.column_names<Row>()

// Reads standard input if there's no file.
pub fn read(file: Path?) -> List<Registration> {
  contents = io.reader_or_stdin(file).read_all() catch e { fail Invalid { reason: e.unquoted() } }
  parse(contents)
}

fn parse(contents: [u8]) -> List<Registration> {
  // No batch is read that has a heading the store doesn't know, or an unfinished last line.
  claim if succeeds { has_known_headings(contents) }
  claim if succeeds { contents.last() == '\n' }

  // This comes first, since a cut can also split a character or a heading.
  if not contents.is_empty() and not contents.ends_with("\n") {
    fail Invalid { reason: "the batch may have been cut short, and has to end with a line ending" }
  }

  text = contents.utf8() else fail Invalid { reason: "the batch isn't UTF-8" }

  // This is what a failed export leaves, so it mustn't pass for a batch with no rows.
  if text.is_blank() {
    fail Invalid { reason: "the batch is empty, without even a header" }
  }

  check_headings(text)
  options = csv.RecordOptions { allow_missing: ["call_id"] }
  rows = csv.decode<Row>(text, ',', options) catch e { fail Invalid { reason: "bad batch: {e}" } }
  rows.map(row => Registration {
    handset: Handset { person: new_name(row.person), device: new_name(row.device) },
    call_id: row.call_id.map(id => new_name(id)),
    sequence: row.sequence,
    contact: Contact { address: new_name(row.address), weight: row.weight, expires: row.expires },
  })
}

// Decoding ignores a column that it doesn't know, so a misspelt call_id would pass for no ID.
fn check_headings(text: Str) {
  claim if succeeds { has_known_headings(text) }

  var reader = csv.reader(text, ',')
  _ = reader.next() catch e { fail Invalid { reason: "bad batch: {e}" } }
  unknown = reader.row.first_where(heading => not known_headings.has(heading)) else return
  fail Invalid {
    reason: "bad batch: the heading \"{unknown}\" isn't one of {known_headings.join(", ")}",
  }
}

spec fn has_known_headings(text: [u8]) -> Bool {
  first_row = csv.table_of(csv.without_bom(text, true), ',').first() else return true
  every heading in first_row { is_known(heading) }
}

spec fn is_known(heading: [u8]) -> Bool {
  heading is "person" | "device" | "address" | "call_id" | "sequence" | "weight" | "expires"
}

// Row can't ask for this, since an export has to write every saved name.
fn new_name(name: Name) -> NewName {
  NewName.of(name) else fail Invalid { reason: "bad batch: \"{name}\" begins or ends with a space" }
}

// The oldest comes first, so that ties fall the same way after the batch is replayed.
pub fn export(bindings: [Binding]) -> Text {
  var writer = csv.Writer.for_programs(',', line_ending: :lf)
  var columns = csv.column_names<Row>()
  if bindings.all(binding => binding.registration.call_id is none) {
    columns.retain(name => name != "call_id")
  }

  writer.write_row(columns)
  writer.use_header(columns)
  for binding in bindings.sorted_by(each => each.revision) {
    Registration { handset, call_id, sequence, contact } = binding.registration
    writer.write_record(Row {
      person: handset.person,
      device: handset.device,
      address: contact.address,
      call_id,
      sequence,
      weight: contact.weight,
      expires: contact.expires,
    }) catch e {
      panic("every field of a Row fits in a cell: {e}")
    }
  }

  writer.take_text()
}
