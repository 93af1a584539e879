const arrival = `{"parcel":"P1","event":"arrival","place":"dock 3","time":"2027-01-06T08:00:00Z"}`

test "a line becomes a scan with an identifier" {
  // The identifier is the start of what sha256sum prints for the line.
  expect json.encode(parse(arrival))
    == arrival.replace("\{", `{"id":"06673feb41940880bbc12f043aaf3149",`)
}

test "the same scan has the same identifier, however it's written" {
  respelled = ` {"time": "2027-01-06T09:00:00.000+01:00", "place": "dock 3", "event": "arrival",`
    + ` "parcel": "\u00501", "scanner": 7}`
  expect parse(respelled) == parse(arrival)
}

test "scans that differ in any field have different identifiers" {
  (from, to) =
    each(("P1", "P2"), ("arrival", "sorting"), ("dock 3", "dock 4"), ("00Z", "00.000000001Z"))
  expect parse(arrival.replace(from, to)).id != parse(arrival).id
}

test "a line that isn't a whole scan is refused" {
  (from, to) = each(
    ("P1", " "),
    ("dock 3", ""),
    ("arrival", "lunch"),
    ("01-06", "02-30"),
    (`"place":"dock 3",`, ""),
    (`}`, ""),
    (`}`, `}{}`),
  )
  expect parse(arrival.replace(from, to)) fails json.Error { .. }
}

test "what's sent says what the scanner said" (parcel: Name, event: Event, place: Name, at: Int) {
  reading = Reading { parcel, event, place, time: time.Timestamp.from_nanos(at) }
  sent = json.encode(parse(json.encode(reading)))
  expect json.decode<Reading>(sent) == reading

  // A scan that couldn't be saved is printed in this form, and keeps its identifier when fed in.
  expect json.encode(parse(sent)) == sent
}

// The pieces that a JSON string is drawn from.
table Piece   | written: Str {
  high        | `\ud83d`
  upper_high  | `\uD83D`
  low         | `\udce6`
  replacement | `\ufffd`
  backslash   | `\\`
  letters     | `udce6`
}

// What the pieces say, or none if one is half a pair.
fn meaning(pieces: [Piece]) -> Text? {
  match pieces {
    [] => ""
    [:high | :upper_high, :low, ..] => "\u{1f4e6}" + try meaning(pieces[2..])
    [:replacement, ..] => "\u{fffd}" + try meaning(pieces[1..])
    [:backslash, ..] => "\\" + try meaning(pieces[1..])
    [:letters, ..] => "udce6" + try meaning(pieces[1..])
    else => none
  }
}

test "a parcel or a place is read just as it was written, or its line is refused" (
  pieces: List<Piece>,
) {
  written = pieces.map(piece => piece.written).join("")
  in_parcel = arrival.replace("P1", "P{written}")
  in_place = arrival.replace("dock 3", "dock{written}")
  if meaning(pieces) is some(text) {
    expect parse(in_parcel).parcel == "P{text}" and parse(in_place).place == "dock{text}"
  } else {
    expect parse(in_parcel) fails json.Error { path: "parcel", .. }
    expect parse(in_place) fails json.Error { path: "place", .. }
  }

  // An extra field can have anything.
  extra = `,"TEXT":{"parcel":"TEXT"},"note":"TEXT"}`.replace("TEXT", written)
  expect parse(arrival.replace(`}`, extra)) == parse(arrival)
}
