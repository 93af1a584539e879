// How the operator's release reaches the worker, which is the only writer of the journal. A request
// is an empty file in releases/, and waits there if no worker is running.
import io
import ./backlog { Lane }
import ./scans

// A request is named after the rejection that parked the parcel. So one that's left over, as after
// a crash, can't release the parcel again when it's next parked.
pub fn name_for(lane: Lane) -> Text? {
  claim if result is not none { lane.is_parked() }

  if not lane.is_parked() { return none }
  "{(try lane.scans.first()).id}-{(try lane.rejections.last()).at.micros()}"
}

// The worker removes each request that it finds, so it mustn't take any other file for one.
fn is_request_name(name: Str) -> Bool {
  (id, time) = name.cut('-')
  scans.is_id(id) and time?.to_int() is not none
}

pub fn save(folder: Path, name: Str) {
  io.make_folders("{folder}/releases")
  io.save("{folder}/releases/{name}", [])
}

pub fn waiting(folder: Path) -> Set<Text> {
  names = io.list_names("{folder}/releases") catch io.Error { reason: :missing, .. } {
    return Set()
  }

  Set.of(names.filter(is_request_name))
}

pub fn is_requested(lane: Lane, names: Set<Text>) -> Bool {
  name_for(lane) is some(name) and names.has(name)
}

// This needn't survive a power cut, since a request that comes back matches nothing.
pub fn remove(folder: Path, name: Str) { io.remove("{folder}/releases/{name}", durable: false) }
