// The operator's commands, which work whether or not a worker is running.
import error
import io
import json { Json }
import ./backlog { Backlog, Lane, Parking }
import ./choice { Choice, Filter }
import ./journal
import ./requests { Request }
import ./scans { Scan }

pub type NotParked { parcel: Text, request: Request }

pub NotParked is Shown {
  fn text(self) -> LogLine {
    "parcel {@parcel} isn't parked, so nothing was {@request.participle()}"
  }
}

pub type Unchanged { parcel: Text }

pub Unchanged is Shown {
  fn text(self) -> LogLine {
    "the scan of parcel {@parcel} would stay the same, so nothing was corrected"
  }
}

pub type NoneChosen {}

pub NoneChosen is Shown {
  fn text(self) -> LogLine { "no parked parcel was chosen, so nothing was requested" }
}

pub type NoJournal { folder: Text }

pub NoJournal is Shown {
  fn text(self) -> LogLine { "no worker has run with --state {@folder}" }
}

fn load(folder: Path) -> Backlog {
  journal.read(folder) catch error.Error { cause: :missing, .. } {
    fail NoJournal { folder: folder.display() }
  }
}

pub fn print_status(folder: Path, filter: Filter) {
  saved = load(folder)
  waiting = requests.waiting(folder)
  Console.line("scans kept: {saved.scan_count()}, parcels parked: {saved.parked_count()}")
  for parcel in filter.parcels(saved) {
    lane = saved.lanes[parcel]
    Parking { scan, rejection } = lane.parking()
    note: LogLine = if requests.find(lane, waiting) is some(name) {
      note_on(folder, name)
    } else {
      ""
    }

    Console.line("parked {parcel} since {rejection.at}, holding {lane.scans.size}{note}")
    Console.line("  scan {scan.id} was rejected: {rejection.reason}")
    Console.line("  {scan.event.name} at {scan.place}, {scan.time}")
  }
}

fn note_on(folder: Path, request_name: Str) -> LogLine {
  request = requests.read(folder, request_name) catch e {
    // One that's missing has just been carried out.
    return if e.reason is :missing { "" } else { " (its request can't be read)" }
  }

  " ({request.noun()} requested)"
}

type Action = dropped | corrected
data HistoryLine is Json { action: Action, at: Moment, reason: Text, scan: Scan, to: Scan? }

pub fn print_history(folder: Path) {
  saved = load(folder)
  for entry in saved.history.entries {
    action: Action = if entry.corrected is none { :dropped } else { :corrected }
    line = HistoryLine {
      action,
      at: entry.at,
      reason: entry.reason,
      scan: entry.scan,
      to: entry.corrected,
    }

    Console.print(json.encode(line))
  }
}

pub fn ask(folder: Path, choice: Choice, request: Request) {
  claim before requests.save(_, _, made) { made == request }

  // Each request is for a parcel that the operator chose, as it's parked now.
  claim before requests.save(_, name, _) {
    last load returned saved and any parcel in choice.parcels(saved) {
      any key, lane in saved.lanes {
        (key == parcel or lane.scans[0].id == parcel) and requests.name_for(lane) == name
      }
    }
  }

  // It's all or none: nothing is requested unless each has a request, and none is left out.
  claim before requests.save(_, _, _) {
    last load returned saved and every parcel in choice.parcels(saved) {
      lane_of(saved, parcel) is some(lane)
        and requests.name_for(lane) is not none
        and request.replacement(lane.scans[0]) != lane.scans[0]
    }
  }

  claim if succeeds {
    last load returned saved and every parcel in choice.parcels(saved) {
      lane_of(saved, parcel) is some(lane)
        and requests.name_for(lane) is some(name)
        and requests.save(_, name, _) returned _
    }
  }

  // A print can block or end the program, so none comes before a request, except that a long wait
  // for the lock is logged.
  claim never uses Console except [confirm]
  claim never uses Stdout except [confirm]
  claim never uses Log except [confirm, requests.lock]
  claim before requests.save(_, _, _) { confirm never called }

  lock = requests.lock(folder) catch io.Error { reason: :missing, .. } {
    fail NoJournal { folder: folder.display() }
  }

  saved = load(folder)
  parcels = choice.parcels(saved)
  if parcels.is_empty() { fail NoneChosen {} }
  names = parcels.map(parcel => {
    lane = lane_of(saved, parcel) else fail NotParked { parcel, request }
    name = requests.name_for(lane) else fail NotParked { parcel, request }
    if request.replacement(lane.scans[0]) == lane.scans[0] { fail Unchanged { parcel } }
    name
  })

  for at, name in names {
    requests.save(folder, name, request) catch e {
      _ = take lock
      confirm(parcels[..at], request)
      fail e
    }
  }

  _ = take lock  // Output that nobody reads mustn't hold up the worker.
  confirm(parcels, request)
}

// Lost output doesn't end the command, so that its exit code and its error are about the requests.
fn confirm(parcels: [Text], request: Request) {
  for parcel in parcels {
    line: LogLine = "{request.noun()} requested for {parcel}"
    io.write_stdout("{line}\n") catch e {
      if e.reason is not :closed {
        Log.line("can't print which {request.noun()}s were requested: {e}")
      }

      return
    }
  }
}

// A parcel's name may be impossible to type, so its rejected scan's identifier will do as well.
fn lane_of(saved: Backlog, parcel: Str) -> read Lane? {
  if saved.lanes.get(parcel) is some(lane) { return lane }
  for _, lane in saved.lanes {
    if lane.scans[0].id == parcel { return lane }
  }

  none
}
