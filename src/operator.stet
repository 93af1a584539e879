// The operator's commands, which work whether or not a worker is running.
import ./journal
import ./releases

pub type NotParked { parcel: Text }

pub NotParked is Shown {
  fn text(self) -> LogLine { "parcel {@parcel} isn't parked, so nothing was released" }
}

pub fn print_status(folder: Path) {
  saved = journal.read(folder)
  requests = releases.waiting(folder)
  parked = saved.lanes.keys().filter(parcel => saved.is_parked(parcel)).sorted()
  Console.line("scans kept: {saved.scan_count()}, parcels parked: {parked.size}")
  for parcel in parked {
    lane = saved.lanes[parcel]
    rejection = lane.rejections.last() else panic("a parked parcel has been rejected")
    note: LogLine = if releases.is_requested(lane, requests) { " (release requested)" } else { "" }
    Console.line("parked {parcel} since {rejection.at}, holding {lane.scans.size}{note}")
    Console.line("  scan {lane.scans[0].id} was rejected: {rejection.reason}")
  }
}

pub fn release(folder: Path, parcels: [Text]) {
  saved = journal.read(folder)
  names = parcels.map(parcel => {
    lane = saved.lanes.get(parcel) else fail NotParked { parcel }
    releases.request_name(lane) else fail NotParked { parcel }
  })

  for at, parcel in parcels {
    releases.request(folder, names[at])
    Console.line("release requested for {parcel}")
  }
}
