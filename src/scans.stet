// What a scan is, how it's read from a line of input, and how it gets its identifier.
import bytes { Bytes }
import codec
import json { Json }
import sha256
import time

const id_bytes = 16

pub type Event = arrival | sorting | departure
pub Event is Json, Bytes

pub type Name = Text where not it.is_blank(), "can't be blank"

// A scan as it's saved and sent.
pub data Scan { id: Text, parcel: Name, event: Event, place: Name, time: time.Timestamp }
pub Scan is Json, Bytes

// A scan as a scanner reports it. Its JSON is what the identifier is made from, so a change to
// these fields or their order would keep the service from recognizing a scan that's fed in again.
data Reading is Json { parcel: Name, event: Event, place: Name, time: time.Timestamp }

// Reads one line of input. The identifier depends only on what the scan says, so input can safely
// be fed in again after a crash.
pub fn parse(line: [u8]) -> Scan {
  reading = json.decode<Reading>(line)

  // Half a surrogate pair is decoded as U+FFFD, so different names could be taken for the same.
  if json.has_lone_surrogate(line) {
    written = json.decode<WrittenNames>(line)
    check_surrogates("parcel", written.parcel)
    check_surrogates("place", written.place)
  }

  identify(reading)
}

data WrittenNames is Json { parcel: json.RawJson, place: json.RawJson }

fn check_surrogates(field: Str, written: json.RawJson) {
  if json.has_lone_surrogate(written.text()) {
    refusal = json.Error { path: field, reason: "has an unpaired surrogate escape" }
    fail refusal.with_logged_path("{field}")
  }
}

// What the operator wants a scan to say instead. A field that's none stays as it is.
pub data Correction { place: Name? = none, event: Event? = none, time: time.Timestamp? = none }
pub Correction is Json

// The result has the identifier that it would have had as input.
pub fn Scan.corrected(self, correction: Correction) -> Scan {
  claim result.parcel == @parcel
  claim result.place == (correction.place else @place)
  claim result.event == (correction.event else @event)
  claim result.time == (correction.time else @time)

  identify(Reading {
    parcel: @parcel,
    event: correction.event else @event,
    place: correction.place else @place,
    time: correction.time else @time,
  })
}

fn identify(take reading: Reading) -> Scan {
  id = codec.hex(sha256.sha256(json.encode(reading))[..id_bytes])
  Reading { parcel, event, place, time: scanned_at } = reading
  Scan { id, parcel, event, place, time: scanned_at }
}

// Whether the text has the form of an identifier.
pub fn is_id(text: Str) -> Bool { codec.from_hex(text)?.size == id_bytes }
