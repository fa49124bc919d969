import random
import ./samples { header }

fn complaint(text: Str) -> Text {
  _ = parse(text) catch e { return e.reason }
  "it was accepted"
}

test "an exported binding reads back the same" (
  person: NewName,
  device: NewName,
  address: NewName,
  call_id: NewName?,
  sequence: Sequence,
  weight: Int,
  seconds: u32,
) {
  handset = Handset { person, device }
  contact = Contact { address, weight, expires: Moment.from_seconds(seconds) }
  registration = Registration { handset, call_id, sequence, contact }
  expect parse(export([Binding { registration, revision: 1 }])) == [registration]
}

test "a batch may come from a spreadsheet, with its columns in any order" {
  expect parse(
    "\u{feff}expires,weight,sequence,address,device,person\r\n"
      + "2030-01-01T14:00:00+01:00,2,1,sip:a,desk,\"Lee, Ann\"\r\n"
  ) == parse("{header}\"Lee, Ann\",desk,sip:a,1,2,2030-01-01T13:00:00Z\n")
}

test "a bad row is named by its line" {
  row = each(
    ",desk,sip:a,1,0,2030-01-01T13:00:00Z",
    "ann, desk,sip:a,1,0,2030-01-01T13:00:00Z",
    "ann,desk,sip:a,-1,0,2030-01-01T13:00:00Z",
    "ann,desk,sip:a,1,0.5,2030-01-01T13:00:00Z",
    "ann,desk,sip:a,1,0,2030-01-01T13:00",
    "ann,desk,sip:a,1,0,9999-12-31T23:59:59-01:00",
    "ann,desk,sip:a,1,0,0000-01-01T00:00:00+01:00",
    "ann,desk,sip:a,1,0",
  )
  expect complaint("{header}ann,desk,sip:a,1,0,2030-01-01T13:00:00Z\n{row}\n").contains("line 3")
}

fn with_call_id(cell: Str) -> Text {
  "person,device,address,call_id,sequence,weight,expires\nann,desk,sip:a,{cell},1,0,2030-01-01T13:00:00Z\n"
}

test "an empty call ID is the same as having no such column" {
  expect parse(with_call_id(each("", "\"\"")))
    == parse("{header}ann,desk,sip:a,1,0,2030-01-01T13:00:00Z\n")
}

test "a call ID follows the rules for names" {
  id = each("a1", "007", "none", "null")
  expect parse(with_call_id(id))[0].call_id == Name.of(id)
  expect parse(with_call_id(each(" ", " a1", "a1 ", "a\t1", "a1\u{a0}"))) fails Invalid { .. }
}

test "a batch needs its header, but no rows" {
  expect parse(header).is_empty()
  expect parse(
    each("", "\n", "\u{feff}", "ann,desk,sip:a,1,0,2030-01-01T13:00:00Z\n")
  ) fails Invalid { .. }
}

// The columns that README.md gives, each with a cell that's still valid with its end cut off.
table Column | cell: Str {
  person     | "Zoë"
  device     | "desk"
  address    | "sip:zoe@10.0.0.71"
  call_id    | "abcd1234"
  sequence   | "120"
  weight     | "15"
  expires    | "2090-01-01T00:00:00Z"
}

data Layout { has_call_id: Bool, seed: u8 }

// The columns may come in any order.
fn Layout.columns(self) -> List<Column> {
  var columns = Column.all.filter(column => @has_call_id or column != :call_id)
  var rng = random.new(@seed)
  rng.shuffle(edit columns)
  columns
}

fn line_of(cells: [Text], ending: csv.LineEnding = :lf) -> Text {
  var writer = csv.Writer.for_programs(',', line_ending: ending)
  writer.write_row(cells)
  writer.take_text()
}

type Heading = capitals(Column) | padded(Column, before: Text, after: Text) | other(Text)

fn Heading.spelling(self) -> Text {
  match self {
    :capitals(column) => column.name.upper_ascii()
    :padded(column, before, after) => "{before}{column.name}{after}"
    :other(text) => text
  }
}

test "a batch is read just if all of its headings are known, and otherwise one is named" (
  layout: Layout,
  added: Heading?,
  place: u8,
  has_row: Bool,
) {
  var headings = layout.columns().map(column => "{column.name}")
  var cells = layout.columns().map(column => "{column.cell}")
  if added is some(heading) {
    at = Int(place) % (headings.size + 1)
    headings.insert(at, heading.spelling())
    cells.insert(at, "abcd1234")
  }

  // A spreadsheet begins with this mark, and only a second one would be part of a heading.
  text = "\u{feff}" + line_of(headings) + if has_row { line_of(cells) } else { "" }
  if headings.first_where(heading => Column.from_name(heading) is none) is some(unknown) {
    expect complaint(text).contains("\"{unknown}\"")
  } else if Set.of(headings).size < headings.size {
    expect parse(text) fails Invalid { .. }
  } else {
    expect parse(text).size == Int(has_row)
  }
}

test "wherever a batch is cut, it's refused as cut short or has just its whole rows" (
  layout: Layout,
  ending: csv.LineEnding,
) {
  first_line = line_of(layout.columns().map(column => "{column.name}"), ending)
  row = line_of(layout.columns().map(column => "{column.cell}"), ending)
  whole = first_line + row + row
  rows = parse(whole)
  expect rows.size == 2

  between_rows = [first_line.size, first_line.size + row.size]
  for size in 1..whole.size {
    found = parse(whole.bytes[..size]) catch Invalid(invalid) {
      expect not between_rows.has(size) and invalid.reason.contains("cut short")
      continue
    }

    expect between_rows.find(size) is some(count) and found == rows[..count]
  }
}
