// Scans for the other tests to use.
import json
import ./scans { Scan }

// Generated steps choose among a few parcels, so that they often meet.
pub type Parcel = a | b | c

// A line of input for the scan that the tests call "a1", if that's its parcel and number.
pub fn line(parcel: Str, number: Int) -> Text {
  fields = json.object().put("parcel", parcel).put("event", "sorting")
  fields.put("place", "{parcel}{number}").put("time", "2027-03-01T08:00:00Z").finish() + "\n"
}

pub fn scan(parcel: Str, number: Int) -> Scan {
  scans.parse(line(parcel, number)) catch e { panic("a sample is a valid scan: {e}") }
}
