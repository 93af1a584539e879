// Keeps the line that a shutdown cut off, for the next start to finish. A writer that buffers
// nearly always pauses in the middle of one.
import io
import ./scans { Scan }

// What shutdowns have cut off since the last whole line, with a piece from each run, oldest first.
// A piece may carry on from the one before it, or begin other input.
pub data HalfLine { pieces: List<List<u8>> = [] }

pub fn HalfLine.is_empty(self) -> Bool { @pieces.is_empty() }
pub fn HalfLine.joined(self) -> List<u8> { @pieces.join("") }

// A scan, and the piece that it begins with. That's one past the last if it uses none of them.
pub data Completion { scan: Scan, first_piece: Size }

// Finds the scan that `ending` completes, with as many of the latest pieces as make one.
pub fn HalfLine.complete(self, ending: [u8]) -> Completion? {
  line = concat([@joined(), ending])
  for first_piece in 0..=@pieces.size {
    scan = scans.parse(line[@start_of(first_piece)..]) catch _ { continue }
    return Completion { scan, first_piece }
  }

  none
}

// Guesses whether a scan that begins with this piece is only an extra field of a longer line. It
// may be if the text from some earlier piece on is JSON that hasn't ended yet.
pub fn HalfLine.may_enclose(self, first_piece: Size, ending: [u8]) -> Bool {
  line = concat([@joined(), ending])
  for earlier in 0..first_piece {
    if ends_too_soon(line[@start_of(earlier)..]) { return true }
  }

  false
}

fn ends_too_soon(line: [u8]) -> Bool {
  _ = scans.parse(line) catch e { return e.cause is :not_json and e.offset == line.size }
  false
}

fn HalfLine.start_of(self, piece: Size) -> Int { @pieces[..piece].sum(earlier => earlier.size) }

// Keeps the longer line, with an empty object for the field that begins with this piece.
pub fn HalfLine.empty_field(edit self, first_piece: Size) {
  require 1 <= first_piece <= @pieces.size

  @pieces.truncate(first_piece)
  @pieces[first_piece - 1].extend(`{}`)
}

// ## The file

fn file_in(folder: Path) -> Path { "{folder}/unfinished-line" }

// The file has a newline between one piece and the next.
pub fn HalfLine.encode(self) -> List<u8> { @pieces.join("\n") }

pub fn decode(contents: [u8]) -> HalfLine {
  if contents.is_empty() { return HalfLine {} }
  HalfLine { pieces: contents.split('\n').map(piece => copy piece) }
}

pub fn save(folder: Path, half: HalfLine) {
  if not half.is_empty() { io.save(file_in(folder), half.encode()) }
}

// It's gone from the disk before any input is read. If it outlived a kill, it could be joined to
// the end of some later line, and make a scan that never happened.
pub fn load_and_remove(folder: Path) -> HalfLine {
  contents = io.read(file_in(folder)) catch io.Error { reason: :missing, .. } { return HalfLine {} }
  io.remove(file_in(folder))
  decode(contents)
}
