// Turns standard input into scans, a chunk at a time.
import streams
import system
import ./scans { Scan }

// `stopped` means that the worker shut down before the input ended.
pub type State = open | ended | broken | stopped

pub type Intake {
  pub readonly state: State = :open,
  pub readonly skipped_lines: Int = 0,
  pub readonly is_mid_line: Bool = false,
  lines: streams.LineReader,
}

pub fn Intake.new() -> Intake { Intake { lines: streams.LineReader.new(system.no_limit) } }

// Returns the scans that this read completes. A line that isn't a scan is logged and skipped.
pub fn Intake.accept(edit self, take result: Stdin.read) -> List<Scan> {
  match take result {
    :ok(chunk) => {
      @is_mid_line = not chunk.ends_with("\n")
      return @scans_in(chunk)
    }
    :timed_out | :canceled => return []
    :closed => @state = :ended
    :failed(reason) => @break_off("{reason}")
    :malformed => @break_off("the read broke")
  }

  @scans_in([])  // The last line needn't end in a newline.
}

// Ends the input early. Half a line is treated as a last line, so it's reported if it isn't a scan.
pub fn Intake.stop(edit self) -> List<Scan> {
  @state = :stopped
  Log.line("stopped reading after line {@lines.number}")
  @scans_in([])
}

fn Intake.break_off(edit self, reason: LogLine) {
  Log.line("can't read any more input: {reason}")
  @state = :broken
}

fn Intake.scans_in(edit self, take chunk: List<u8>) -> List<Scan> {
  var found = List<Scan>()
  while @next_line(edit chunk) {
    line = @lines.line()
    if line.trim().is_empty() { continue }
    found.push(scans.parse(line) catch e {
      Log.line("skipped line {@lines.number} ({e}): {line.utf8_lossy()}")
      @skipped_lines += 1
      continue
    })
  }

  found
}

fn Intake.next_line(edit self, edit chunk: List<u8>) -> Bool {
  @lines.next_from_buffer(edit chunk, @state is not :open) catch _ { panic("lines have no limit") }
}
