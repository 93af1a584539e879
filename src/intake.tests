import system { FakeLog }
import ./samples { line, scan }

with Log = FakeLog.new()

// The next start's intake, which gets the half line by way of its file's format.
fn Intake.restarted(self) -> Intake { Intake.new(half_line.decode(@half_line.encode())) }

test "it makes no difference where the input is cut into chunks" (size: u8) {
  input = line("ä", 1) + "\n" + line("b", 1).replace("\n", "\r\n") + line("ä", 2).trim()
  var intake = Intake.new(), found = List<Scan>()
  for chunk in input.bytes.chunks(Int(size) + 1) { found.append(intake.accept(:ok(chunk))) }
  expect found == [scan("ä", 1), scan("b", 1)]
  expect intake.accept(:closed) == [scan("ä", 2)]
  expect intake.state is :ended and intake.skipped_lines == 0
}

test "a bad line is reported, and costs no other line" (noise: List<u8>) {
  var intake = Intake.new()
  bad = concat(["?", noise.filter(byte => byte != '\n'), "\n"])
  expect intake.accept(:ok(concat([line("a", 1), bad, line("a", 2)])))
    == [scan("a", 1), scan("a", 2)]
  expect intake.skipped_lines == 1 and Log.lines[0].contains("skipped line 2")
}

test "a failed read isn't taken for the end of the input" {
  var intake = Intake.new()
  expect intake.accept(:canceled).is_empty() and intake.state is :open
  expect intake.accept(:failed(:other)).is_empty() and intake.state is :broken
}

test "blank lines are ignored, and a long one is read whole" {
  var intake = Intake.new(), found = List<Scan>()
  input = "\n \t\r\n" + " ".repeat(200_000) + line("a", 1)
  for chunk in input.bytes.chunks(1 << 16) { found.append(intake.accept(:ok(chunk))) }
  expect found == [scan("a", 1)] and intake.skipped_lines == 0
}

test "a line can be stopped at any byte, and finished by the next start" {
  input = line("a \u{feff}ä", 1).into_bytes()
  cut = each(0..input.size)
  var before = Intake.new()
  found = before.accept(:ok(input[..cut])) + before.stop()
  var after = before.restarted()
  expect found + after.accept(:ok(input[cut..])) == [scan("a \u{feff}ä", 1)]
  expect after.half_line.is_empty() and before.skipped_lines + after.skipped_lines == 0
}

// A writer sends a line in pieces of these sizes, with a stop after each. It then either sends the
// rest, or never comes back.
data Writer { sizes: List<u8>, comes_back: Bool }

test "stops lose no line that was fed in whole, whatever was left unfinished before it" (
  writers: List<Writer>,
) {
  var intake = Intake.new(), found = List<Scan>(), whole = List<Scan>()
  for number, writer in writers {
    var rest = copy line("ä {number}", 1).trim().bytes
    for size in writer.sizes.first_items(3) {
      piece = copy rest.first_items(Int(size) % 50 + 1)
      rest.remove_range(0, piece.size)
      if not piece.is_empty() { found.append(intake.accept(:ok(piece))) }
      found.append(intake.stop())
      expect intake.skipped_lines == 0
      intake = intake.restarted()
    }

    if writer.comes_back { found.append(intake.accept(:ok(concat([rest, "\n"])))) }
    if writer.comes_back or rest.is_empty() { whole.push(scan("ä {number}", 1)) }
    expect found == whole
  }
}

test "a scan whose newline hasn't come is found once, wherever the line before it was left" {
  abandoned = line("a", 1).trim().bytes
  var before = Intake.new(half_line.decode(abandoned[..each(1..abandoned.size)]))
  expect before.accept(:ok(copy line("b", 1).trim().bytes)) + before.stop() == [scan("b", 1)]
  var after = before.restarted()
  expect after.accept(:ok(concat(["\n", line("b", 2)]))) == [scan("b", 2)]
  expect Log.lines.count(logged => logged.contains("dropped")) == 1
  expect not Log.lines.any(logged => logged.contains("b1"))
}

test "two stops don't lose a line that has another scan inside it" {
  (start, inner) = (`{"previous":`, line("b", 1).trim())
  var intake = Intake.new()
  for piece in [start, inner] {
    _ = intake.accept(:ok(copy piece.bytes)) + intake.stop()
    intake = intake.restarted()
  }

  expect intake.accept(:ok(concat([",", line("a", 1)[1..]]))) == [scan("a", 1)]
}
