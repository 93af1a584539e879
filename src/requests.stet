// How the operator's requests reach the worker, which is the only writer of the journal. A request
// is a file in releases/, and waits there if no worker is running.
import io
import json { Json }
import ./backlog { Lane }
import ./scans { Correction, Scan }

pub type Request = release | drop | correct(Correction)
pub Request is Json { is_saved = true }

pub table Request.noun(self) -> LogLine {
  :release    => "release"
  :drop       => "drop"
  :correct(_) => "correction"
}

pub table Request.participle(self) -> LogLine {
  :release    => "released"
  :drop       => "dropped"
  :correct(_) => "corrected"
}

// The scan that's to take the place of the rejected one, if this is a correction.
pub fn Request.replacement(self, rejected: Scan) -> Scan? {
  if self is :correct(correction) { rejected.corrected(correction) } else { none }
}

// A request is named after the rejection that parked the parcel. So one that's left over, as after
// a crash, can't apply again when the parcel is next parked, and a new one replaces any other.
pub fn name_for(lane: Lane) -> Text? {
  claim if result is not none { lane.is_parked() }

  if not lane.is_parked() { return none }
  "{(try lane.scans.first()).id}-{(try lane.rejections.last()).at.micros()}"
}

// The worker removes each request that it finds, so it mustn't take any other file for one.
fn is_request_name(name: Str) -> Bool {
  (id, time) = name.cut('-')
  scans.is_id(id) and time?.to_int() is not none
}

// A command holds this from reading the journal to its last request, and the worker from reading
// requests until it has saved what they did. Otherwise a command could report that it had replaced
// a drop that the worker was already carrying out.
pub fn lock(folder: Path, wait: Duration = forever) -> io.Lock { io.lock("{folder}/", wait) }

// A release is an empty file, as it was before there were other kinds. So the save has to be
// durable, or a power cut could turn any request into a release.
pub fn save(folder: Path, name: Str, request: Request) {
  io.make_folders("{folder}/releases")
  io.save("{folder}/releases/{name}", if request is :release { "" } else { json.encode(request) })
}

pub fn read(folder: Path, name: Str) -> Request {
  path: Path = "{folder}/releases/{name}"
  contents = io.read(path)
  if contents.is_empty() { return :release }
  json.decode<Request>(contents) catch _ { fail io.error(path, :invalid) }
}

pub fn waiting(folder: Path) -> Set<Text> {
  names = io.list_names("{folder}/releases") catch io.Error { reason: :missing, .. } {
    return Set()
  }

  Set.of(names.filter(is_request_name))
}

// The one of these requests that was made for the parcel as it's parked now.
pub fn find(lane: Lane, names: Set<Text>) -> Text? {
  name = try name_for(lane)
  if names.has(name) { name } else { none }
}

// This needn't survive a power cut, since a request that comes back matches nothing.
pub fn remove(folder: Path, name: Str) { io.remove("{folder}/releases/{name}", durable: false) }
