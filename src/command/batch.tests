const header = "person,device,address,sequence,weight,expires\n"

fn complaint(text: Str) -> Text {
  _ = parse(text) catch e { return e.reason }
  "it was accepted"
}

test "an exported binding reads back the same" (
  person: NewName,
  device: NewName,
  address: NewName,
  call_id: NewName?,
  sequence: Sequence,
  weight: Int,
  seconds: u32,
) {
  handset = Handset { person, device }
  contact = Contact { address, weight, expires: Moment.from_seconds(seconds) }
  expect parse(export([Binding { handset, call_id, sequence, contact, revision: 1 }]))
    == [Registration { handset, call_id, sequence, contact }]
}

test "a batch may come from a spreadsheet, with its columns in any order" {
  expect parse(
    "\u{feff}expires,weight,sequence,address,device,person\r\n"
      + "2030-01-01T14:00:00+01:00,2,1,sip:a,desk,\"Lee, Ann\"\r\n"
  ) == parse("{header}\"Lee, Ann\",desk,sip:a,1,2,2030-01-01T13:00:00Z\n")
}

test "a bad row is named by its line" {
  row = each(
    ",desk,sip:a,1,0,2030-01-01T13:00:00Z",
    "ann, desk,sip:a,1,0,2030-01-01T13:00:00Z",
    "ann,desk,sip:a,-1,0,2030-01-01T13:00:00Z",
    "ann,desk,sip:a,1,0.5,2030-01-01T13:00:00Z",
    "ann,desk,sip:a,1,0,2030-01-01T13:00",
    "ann,desk,sip:a,1,0,9999-12-31T23:59:59-01:00",
    "ann,desk,sip:a,1,0,0000-01-01T00:00:00+01:00",
    "ann,desk,sip:a,1,0",
  )
  expect complaint("{header}ann,desk,sip:a,1,0,2030-01-01T13:00:00Z\n{row}\n").contains("line 3")
}

fn with_call_id(cell: Str) -> Text {
  "person,device,address,call_id,sequence,weight,expires\nann,desk,sip:a,{cell},1,0,2030-01-01T13:00:00Z\n"
}

test "an empty call ID is the same as having no such column" {
  expect parse(with_call_id(each("", "\"\"")))
    == parse("{header}ann,desk,sip:a,1,0,2030-01-01T13:00:00Z\n")
}

test "a call ID follows the rules for names" {
  id = each("a1", "007", "none", "null")
  expect parse(with_call_id(id))[0].call_id == Name.of(id)
  expect parse(with_call_id(each(" ", " a1", "a1 ", "a\t1", "a1\u{a0}"))) fails Invalid { .. }
}

test "a batch needs its header, but no rows" {
  expect parse(header).is_empty()
  expect parse(
    each("", "\n", "\u{feff}", "ann,desk,sip:a,1,0,2030-01-01T13:00:00Z\n")
  ) fails Invalid { .. }
}
