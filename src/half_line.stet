// Keeps the line that a shutdown cut off, for the next start to finish. A writer that buffers
// nearly always pauses in the middle of one.
import io

// What shutdowns have cut off since the last whole line, with a piece from each run, oldest first.
// A piece may carry on from the one before it, or begin other input.
pub data HalfLine { pieces: List<List<u8>> = [] }

pub fn HalfLine.is_empty(self) -> Bool { @pieces.is_empty() }
pub fn HalfLine.joined(self) -> List<u8> { @pieces.join("") }

// ## The file

fn file_in(folder: Path) -> Path { "{folder}/unfinished-line" }

// The file has a newline between one piece and the next.
pub fn HalfLine.encode(self) -> List<u8> { @pieces.join("\n") }

pub fn decode(contents: [u8]) -> HalfLine {
  if contents.is_empty() { return HalfLine {} }
  HalfLine { pieces: contents.split('\n').map(piece => copy piece) }
}

pub fn save(folder: Path, half: HalfLine) {
  if not half.is_empty() { io.save(file_in(folder), half.encode()) }
}

// It's gone from the disk before any input is read. If it outlived a kill, it could be joined to
// the end of some later line, and make a scan that never happened.
pub fn load_and_remove(folder: Path) -> HalfLine {
  contents = io.read(file_in(folder)) catch io.Error { reason: :missing, .. } { return HalfLine {} }
  io.remove(file_in(folder))
  decode(contents)
}
