// What a scan is, how it's read from a line of input, and how it gets its identifier.
import bytes { Bytes }
import codec
import json { Json }
import sha256
import time

const id_bytes = 16

pub type Event = arrival | sorting | departure
pub Event is Json, Bytes

pub type Name = Text where not it.is_blank(), "can't be blank"

// A scan as it's saved and sent.
pub data Scan { id: Text, parcel: Name, event: Event, place: Name, time: time.Timestamp }
pub Scan is Json, Bytes

// A scan as a scanner reports it. Its JSON is what the identifier is made from, so a change to
// these fields or their order would keep the service from recognizing a scan that's fed in again.
data Reading is Json { parcel: Name, event: Event, place: Name, time: time.Timestamp }

// Reads one line of input. The identifier depends only on what the scan says, so input can safely
// be fed in again after a crash.
pub fn parse(line: [u8]) -> Scan {
  reading = json.decode<Reading>(line)
  id = codec.hex(sha256.sha256(json.encode(reading))[..id_bytes])
  Reading { parcel, event, place, time: scanned_at } = reading
  Scan { id, parcel, event, place, time: scanned_at }
}

// Whether the text has the form of an identifier.
pub fn is_id(text: Str) -> Bool { codec.from_hex(text)?.size == id_bytes }
