// Keeps the line that a shutdown cut off, for the next start to finish. A writer that buffers
// nearly always pauses in the middle of one.
import io

fn file_in(folder: Path) -> Path { "{folder}/unfinished-line" }

pub fn save(folder: Path, start: [u8]) {
  if not start.is_empty() { io.save(file_in(folder), start) }
}

// It's gone from the disk before any input is read. If it outlived a kill, it could be joined to
// the end of some later line, and make a scan that never happened.
pub fn withdraw(folder: Path) -> List<u8> {
  start = io.read(file_in(folder)) catch io.Error { reason: :missing, .. } { return [] }
  io.remove(file_in(folder))
  start
}
