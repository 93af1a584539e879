// Turns standard input into scans, a chunk at a time.
import streams
import system
import ./half_line { Completion, HalfLine }
import ./scans { Scan }

// `stopped` means that the worker shut down before the input ended.
pub type State = open | ended | broken | stopped

pub type Intake {
  pub readonly state: State = :open,
  pub readonly skipped_lines: Int = 0,
  pub readonly is_mid_line: Bool = false,
  pub readonly half_line: HalfLine,
  lines: streams.LineReader,
}

pub fn Intake.new(take unfinished: HalfLine = HalfLine {}) -> Intake {
  Intake { half_line: unfinished, lines: streams.LineReader.new(system.no_limit) }
}

// Returns the scans that this read completes. A line that isn't a scan is logged and skipped.
pub fn Intake.accept(edit self, take result: Stdin.read) -> List<Scan> {
  match take result {
    :ok(chunk) => {
      @is_mid_line = not chunk.ends_with("\n")
      return @scans_in(chunk)
    }
    :timed_out | :canceled => return []
    :closed => @state = :ended
    :failed(reason) => @break_off("{reason}")
    :malformed => @break_off("the read broke")
  }

  @scans_in([])  // The last line needn't end in a newline.
}

// Ends the input early. What has come of the last line is left in `half_line`, unless it's a scan.
pub fn Intake.stop(edit self) -> List<Scan> {
  @state = :stopped
  Log.line("stopped reading after line {@lines.number}")
  found = @scans_in([])
  if not @half_line.is_empty() {
    Log.line("the next line is unfinished: {@half_line.joined().utf8_lossy()}")
  }

  found
}

fn Intake.break_off(edit self, reason: LogLine) {
  Log.line("can't read any more input: {reason}")
  @state = :broken
}

fn Intake.scans_in(edit self, take chunk: List<u8>) -> List<Scan> {
  var found = List<Scan>()
  while @next_line(edit chunk) {
    if @take_line() is some(scan) { found.push(scan) }
  }

  found
}

fn Intake.take_line(edit self) -> Scan? {
  is_cut_off = @state is :stopped

  if not @half_line.is_empty() {
    if @finish_half_line() is some(scan) { return scan }
    if is_cut_off {
      @half_line.pieces.push(@lines.line())
      return none
    }

    @drop_half_line(@half_line.joined())
  }

  line = @lines.line()
  if line.trim().is_empty() { return none }
  scans.parse(line) catch e {
    if is_cut_off {
      @half_line = HalfLine { pieces: [line] }
    } else {
      Log.line("skipped line {@lines.number} ({e}): {line.utf8_lossy()}")
      @skipped_lines += 1
    }

    none
  }
}

// Returns the scan that the current line completes, and lets go of the pieces that are done with.
fn Intake.finish_half_line(edit self) -> Scan? {
  Completion { scan, first_piece } = try @half_line.complete(@lines.line())
  if @state is :stopped and @half_line.may_enclose(first_piece, @lines.line()) {
    @half_line.empty_field(first_piece)
  } else {
    @drop_half_line(@half_line.pieces[..first_piece].join(""))
  }

  scan
}

// `unused` is the part of it that didn't go into a scan.
fn Intake.drop_half_line(edit self, unused: [u8]) {
  if not unused.is_empty() {
    Log.line("dropped an unfinished line, as this input doesn't finish it: {unused.utf8_lossy()}")
  }

  @half_line = HalfLine {}
}

fn Intake.next_line(edit self, edit chunk: List<u8>) -> Bool {
  @lines.next_from_buffer(edit chunk, @state is not :open) catch _ { panic("lines have no limit") }
}
