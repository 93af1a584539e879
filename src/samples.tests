// Scans and lines of input for the other tests to use.
import json
import ./scans { Scan }

// Generated steps choose among a few parcels, so that they often meet.
pub type Parcel = a | b | c

// A line of input. The other functions here are short for this one.
pub fn line_at(
  parcel: Str,
  place: Str,
  event: Str = "sorting",
  time: Str = "2027-03-01T08:00:00Z",
) -> Text {
  fields = json.object().put("parcel", parcel).put("event", event)
  fields.put("place", place).put("time", time).finish() + "\n"
}

// The input for a parcel's scans at these places, such as "dock belt".
pub fn lines_at(parcel: Str, places: Str) -> Text {
  places.words().map(place => line_at(parcel, place)).join("")
}

// The line for a numbered scan. That's called by its place, which is "a2" for parcel a's second.
pub fn line(parcel: Str, number: Int) -> Text { line_at(parcel, "{parcel}{number}") }

// The input for numbered scans, such as "a1 b1 a2".
pub fn lines(names: Str) -> Text {
  names.words().map(name => line(name[..1], name[1..].to_int() else panic("no number"))).join("")
}

pub fn scan(parcel: Str, number: Int) -> Scan {
  scans.parse(line(parcel, number)) catch e { panic("a sample is a valid scan: {e}") }
}

// README.md's example, and the identifiers of its second parcel's scans.
pub const first_parcel = """
  \{"parcel":"P1","event":"arrival","place":"dock 3","time":"2027-01-06T08:00:00Z"}
  \{"parcel":"P1","event":"departure","place":"gate 9","time":"2027-01-06T08:30:00Z"}

  """
pub const second_parcel = """
  \{"parcel":"P2","event":"arrival","place":"nowhere","time":"2027-01-06T08:00:05Z"}
  \{"parcel":"P2","event":"sorting","place":"belt 1","time":"2027-01-06T08:02:00Z"}

  """
pub const rejected_id = "fccd23a3b6479d96960d633c4897c15f"
pub const sorting_id = "3bd8d954b73935d938d17a162311b224"
