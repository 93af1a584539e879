const arrival = `{"parcel":"P1","event":"arrival","place":"dock 3","time":"2027-01-06T08:00:00Z"}`

test "a line becomes a scan with an identifier" {
  // The identifier is the start of what sha256sum prints for the line.
  expect json.encode(parse(arrival))
    == arrival.replace("\{", `{"id":"06673feb41940880bbc12f043aaf3149",`)
}

test "the same scan has the same identifier, however it's written" {
  respelled = ` {"time": "2027-01-06T09:00:00.000+01:00", "place": "dock 3", "event": "arrival",`
    + ` "parcel": "\u00501", "scanner": 7}`
  expect parse(respelled) == parse(arrival)
}

test "scans that differ in any field have different identifiers" {
  (from, to) =
    each(("P1", "P2"), ("arrival", "sorting"), ("dock 3", "dock 4"), ("00Z", "00.000000001Z"))
  expect parse(arrival.replace(from, to)).id != parse(arrival).id
}

test "a line that isn't a whole scan is refused" {
  (from, to) = each(
    ("P1", " "),
    ("dock 3", ""),
    ("arrival", "lunch"),
    ("01-06", "02-30"),
    (`"place":"dock 3",`, ""),
    (`}`, ""),
    (`}`, `}{}`),
  )
  expect parse(arrival.replace(from, to)) fails json.Error { .. }
}

test "what's sent says what the scanner said" (parcel: Name, event: Event, place: Name, at: Int) {
  reading = Reading { parcel, event, place, time: time.Timestamp.from_nanos(at) }
  sent = json.encode(parse(json.encode(reading)))
  expect json.decode<Reading>(sent) == reading

  // A scan that couldn't be saved is printed in this form, and keeps its identifier when fed in.
  expect json.encode(parse(sent)) == sent
}
