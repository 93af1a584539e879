// Scans and lines of input for the other tests to use.
import json
import ./scans { Scan }

// Generated steps choose among a few parcels, so that they often meet.
pub type Parcel = a | b | c

// A line of input. The other helpers here are short for this one.
pub fn line_at(
  parcel: Str,
  place: Str,
  event: Str = "sorting",
  time: Str = "2027-03-01T08:00:00Z",
) -> Text {
  fields = json.object().put("parcel", parcel).put("event", event)
  fields.put("place", place).put("time", time).finish() + "\n"
}

// The input for a parcel's scans at these places, such as "dock belt".
pub fn lines_at(parcel: Str, places: Str) -> Text {
  places.words().map(place => line_at(parcel, place)).join("")
}

// The line for a numbered scan. That's called by its place, which is "a2" for parcel a's second.
pub fn line(parcel: Str, number: Int) -> Text { line_at(parcel, "{parcel}{number}") }

// The input for numbered scans, such as "a1 b1 a2".
pub fn lines(names: Str) -> Text {
  names.words().map(name => line(name[..1], name[1..].to_int() else panic("no number"))).join("")
}

pub fn scan(parcel: Str, number: Int) -> Scan {
  scans.parse(line(parcel, number)) catch e { panic("a sample is a valid scan: {e}") }
}
