// Lines that a stop cuts in two, for a later start to finish.
import server/scenarios { Peers, power_loss, read_file, set_disk_fault, wait, write_file }
import ../samples { line, lines }
import ./depot { Tracker, at_depot, forward, recorded, start_worker }

with scenarios, Peers = Tracker {}

// Gives each piece of input to a worker of its own, which is stopped before the next piece comes.
// That's what restarts do to a pipe that outlives them. With `close_after`, the worker's input ends
// that long after its signal.
fn forward_across_restarts(pieces: [List<u8>], close_after: Duration? = none) {
  for piece in pieces {
    process = start_worker()
    process.type_bytes(piece)
    wait(1s)
    process.signal(:term)
    if close_after is some(delay) {
      if delay > 0s { wait(delay) }
      process.close_input()
    }

    expect process.wait_for_exit(1s) == 0
  }
}

test "a scan whose line is cut in two by a restart isn't lost" {
  input = lines("a1 b1 a2").into_bytes()
  at_depot(() => {
    forward_across_restarts([input[..input.size / 2], input[input.size / 2..]])
    expect recorded() == "a1 a2 b1"
  })
}

test "wherever restarts cut the input, every scan is delivered once" (
  sizes: [u8; 5],
  close_after_ms: u8?,
) {
  input = (line("ä ö", 1) + line("b", 1).replace("\n", "\r\n") + line("ä ö", 2)).into_bytes()
  var pieces = List<List<u8>>(), at = 0
  for size in sizes {
    piece = input[at..].first_items(Int(size) % 100)
    pieces.push(piece)
    at += piece.size
  }

  at_depot(() => {
    forward_across_restarts(pieces, close_after_ms.map(ms => 1ms * Int(ms)))
    expect forward(input[at..]).exit_code == 0
    expect Peers.calls.sorted() == ["b1", "ä ö1", "ä ö2"]
  })
}

test "half a line costs other input nothing" {
  at_depot(() => {
    forward_across_restarts([lines("a1").bytes[..30]])
    result = forward(lines(each("a1 b1", "b1 a1")))
    expect result.exit_code == 0 and result.stderr.contains("dropped an unfinished line")
    expect Peers.calls.sorted() == ["a1", "b1"]
      and not forward(lines("c1")).stderr.contains("unfinished")
  })
}

test "a scan whose newline hasn't come is saved, even after half a line of other input" {
  at_depot(() => {
    forward_across_restarts([lines("a1").bytes[..30], lines("b1").trim().bytes])
    expect forward().exit_code == 0 and Peers.calls == ["b1"]
  })
}

test "a line that's cut in two isn't lost behind another that was never finished" {
  (a, b) = (lines("a1").into_bytes(), lines("b1 b2").into_bytes())
  at_depot(() => {
    forward_across_restarts([a[..30], b[..30]])
    result = forward(b[30..])
    expect Peers.calls == ["b1", "b2"] and result.exit_code == 0
    expect result.stderr.count("dropped") == 1
    expect result.stderr.contains(
      `finish it: "{\x22parcel\x22:\x22a\x22,\x22event\x22:\x22sorting"`
    )
  })
}

test "half a line is saved when the writer closes the pipe during the stop" {
  at_depot(() => {
    process = start_worker(lines("a1")[..30])
    wait(1s)
    process.signal(:term)
    wait(20ms)
    process.close_input()
    expect process.wait_for_exit(1s) == 0
    expect forward(lines("a1")[30..]).exit_code == 0
    expect Peers.calls == ["a1"]
  })
}

test "half a line that an earlier version saved is dropped if a bad line follows it" {
  at_depot(() => {
    write_file("state/unfinished-line", `{"parcel":"A","event":"sorting`)
    result = forward("not a scan\n")
    expect result.exit_code == 3 and result.stdout == "" and result.stderr.contains("dropped")
  })
}

test "the saved pieces of a line outlast a run with no input, and are dropped at a blank line" {
  at_depot(() => {
    write_file("state/unfinished-line", "\{\"parcel\":\"LEFT\nOVER")
    idle = forward()
    expect idle.exit_code == 0 and idle.stdout == ""
    result = forward("\n")
    expect result.exit_code == 0 and result.stdout == "" and result.stderr.contains("LEFTOVER")
    expect read_file("state/unfinished-line") is none
  })
}

test "the pieces of a line are saved with a newline between them" {
  (pieces, saved) = each(
    ((`{"par`, `cel":`), `{"par` + "\n" + `cel":`),
    ((`{"previous":`, lines("b1").trim()), `{"previous":{}`),
  )
  at_depot(() => {
    forward_across_restarts([pieces.0.bytes, pieces.1.bytes])
    expect read_file("state/unfinished-line") == saved
  })
}

test "half a line that was saved survives a power cut" {
  at_depot(() => {
    forward_across_restarts([lines("a1").bytes[..30]])
    power_loss()
    expect forward(lines("a1")[30..]).exit_code == 0
    expect Peers.calls == ["a1"]
  })
}

test "half a line isn't joined to the end of another after a power cut" {
  at_depot(() => {
    forward_across_restarts([lines("a1").bytes[..30]])
    process = start_worker(lines("a1")[30..] + lines("b1")[..30])
    wait(1s)
    power_loss()
    expect forward(lines("b1")[30..]).exit_code == 3
    expect Peers.calls == ["a1"]
  })
}

test "a stop isn't a success if half a line can't be saved" {
  at_depot(() => {
    process = start_worker(lines("a1")[..30])
    wait(1s)
    set_disk_fault(:full)
    process.signal(:term)
    expect process.wait_for_exit(1s) == 143 and process.stderr().contains("line is unfinished")
  })
}
