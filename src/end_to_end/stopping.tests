// Stopping the worker by a signal, and killing it as it stops.
import server/scenarios { Peers, set_disk_fault, set_peer, wait }
import ../samples { line, lines }
import ./depot { Tracker, at_depot, calls_with, forward, recorded, start_worker, status }

with scenarios, Peers = Tracker {}

test "scans in flight are saved, and the next start repeats them and goes on in order" {
  at_depot(() => {
    set_peer("tracking", :slow(5s))
    process = start_worker(lines("a1 a2 a3 b1"))
    wait(7s)
    process.signal(each(:term, :int, :hup))
    expect process.wait_for_exit(1s) == 0
    expect process.stderr().contains("scans delivered: 2, scans kept: 2")
    expect not process.stderr().contains("failing")

    wait(5s)  // The service records a2, but nobody hears so.
    set_peer("tracking", :ok)
    expect forward(lines("a4")).exit_code == 0
    expect Peers.calls.filter(call => call != "b1") == ["a1", "a2", "a2", "a3", "a4"]
  })
}

test "input that's waiting at shutdown is saved, and half a line is reported" {
  at_depot(() => {
    set_peer("tracking", :down)
    process = start_worker(lines("a1"))
    wait(1s)
    process.signal(:term)
    wait(20ms)
    process.type_text(lines("a2 b1") + `{"parcel":"c`)
    expect process.wait_for_exit(1s) == 0
      and process.stderr().contains("stopped reading after line 3")
    expect process.stderr().contains(`the next line is unfinished: "{\x22parcel\x22:\x22c"`)

    set_peer("tracking", :ok)
    expect forward().exit_code == 0 and recorded() == "a1 a2 b1"
  })
}

test "a whole scan whose newline hasn't come is saved at shutdown" {
  at_depot(() => {
    process = start_worker(lines("a1 a2").trim())
    wait(1s)
    expect recorded() == "a1"
    process.signal(:term)
    expect process.wait_for_exit(1s) == 0 and process.stderr().contains("scans kept: 1")
    expect forward().exit_code == 0 and Peers.calls == ["a1", "a2"]
  })
}

test "an acknowledgment and a rejection that came just before a shutdown are remembered" {
  at_depot(() => {
    Peers.refused.add("b1")
    set_peer("tracking", :slow(5s))
    process = start_worker(lines("a1 b1"))
    wait(1s)

    // While the worker waits for its disk, the answers come in and aren't looked at.
    set_disk_fault(:full)
    process.type_text(lines("c1"))
    wait(20500ms)  // The signal comes between two tries.
    set_disk_fault(:ok)
    process.signal(:term)
    expect process.wait_for_exit(1s) == 0 and Peers.calls.size == 2

    set_peer("tracking", :ok)
    expect forward().exit_code == 3 and recorded() == "a1 c1"
    expect calls_with("a1") == 1 and calls_with("b1") == 3
  })
}

test "a stop is a success even if a parcel is parked" {
  at_depot(() => {
    Peers.refused.add("a1")
    process = start_worker(lines("a1"))
    wait(10s)
    process.signal(:term)
    expect process.wait_for_exit(1s) == 0 and process.stderr().contains("parcels parked: 1")
  })
}

test "a signal while the worker is starting loses no input" {
  at_depot(() => {
    process = start_worker(lines("a1 a2"))
    wait(1ms)
    process.signal(:term)
    expect process.wait_for_exit(1s) == 0
    expect forward().exit_code == 0 and recorded() == "a1 a2"
  })
}

test "input that never pauses doesn't hold up a shutdown" {
  at_depot(() => {
    process = start_worker()
    wait(1s)
    process.signal(:term)
    var written = 0
    while process.exit_code() is none {
      written += 1
      expect written < 60
      process.type_text(line("a", written))
      wait(50ms)
    }

    // It says how far it got, and all of that was saved.
    expect forward().exit_code == 0 and Peers.recorded.size >= written - 1
    expect process.stderr().contains("stopped reading after line {Peers.recorded.size}\n")
  })
}

test "a second Ctrl-C, or a kill, loses none of the scans that were read during the stop" {
  is_killed = each(false, true)
  at_depot(() => {
    set_peer("tracking", :down)
    process = start_worker()
    for number in 1..=80 {
      process.type_text(line("a", number))
      wait(20ms)
      if number == 45 {
        process.signal(if is_killed { :term } else { :int })
      }
    }

    process.signal(if is_killed { :kill } else { :int })
    expect process.wait_for_exit(10ms) == if is_killed { 137 } else { 130 }
    expect status() == "scans kept: 80, parcels parked: 0\n"
  })
}

// Some bytes of input, and the pause that follows them.
data Burst { size: u8, pause_ms: u8 }

test "whenever a stop is killed, each scan that it has read is saved or printed" (
  bursts: List<Burst>,
  disk_fills_at: u8?,
) {
  input = lines("a1 a2 a3 a4 a5 a6 a7 a8 a9 a10 a11 a12").into_bytes()
  at_depot(() => {
    process = start_worker()
    wait(1s)
    process.signal(:term)
    var fed = 0
    for number, burst in bursts.first_items(9) {
      if disk_fills_at is some(at) and number == at % 9 { set_disk_fault(:full, optional: true) }
      piece = input[fed..].first_items(Int(burst.size) % 100 + 1)
      process.type_bytes(piece)
      fed += piece.size
      wait(1ms * (Int(burst.pause_ms) % 70 + 20))
    }

    process.signal(:kill)
    expect process.wait_for_exit(10ms) == 137
    set_disk_fault(:ok)
    expect forward(process.stdout()).exit_code == 0
    expect Peers.calls.size == input[..fed].count(byte => byte == '\n')
    expect Peers.calls == Peers.recorded
  })
}

test "a shutdown finishes the line that it's in" {
  at_depot(() => {
    process = start_worker()
    wait(1s)
    process.signal(:term)
    for piece in lines("a1 a2 a3").bytes.chunks(5) {
      if process.exit_code() is none { process.type_bytes(piece) }
      wait(50ms)
    }

    expect process.exit_code() == 0 and process.stderr().contains("kept: 2")
    expect process.stderr().contains("lines skipped: 0")
    expect not process.stderr().contains("unfinished")
  })
}

test "a line that trickles in and never ends holds up a shutdown for only two seconds" {
  at_depot(() => {
    process = start_worker()
    wait(1s)
    process.signal(:term)
    for tick in 0..25 {
      if tick <= 20 { expect process.exit_code() is none }
      if process.exit_code() is none { process.type_text("x") }
      wait(90ms)
    }

    expect process.exit_code() == 0 and process.stderr().contains("the next line is unfinished")
  })
}

test "a shutdown waits for a slow disk" {
  at_depot(() => {
    process = start_worker(lines("a1"))
    wait(1s)
    set_disk_fault(:slow(10s))
    process.signal(:term)
    wait(20ms)
    process.type_text(lines("a2"))
    expect process.wait_for_exit(30s) == 0

    set_disk_fault(:ok)
    expect forward().exit_code == 0 and recorded() == "a1 a2"
  })
}

test "a slow save during a stop leaves neither the waiting input nor half of its last line" {
  at_depot(() => {
    process = start_worker()
    wait(1s)
    set_disk_fault(:slow(3s))
    process.signal(:term)
    wait(20ms)
    process.type_text(lines("a1"))
    wait(20ms)
    process.type_text(lines("a2") + lines("a3")[..30])
    wait(6030ms)  // That's just after a2's save.
    process.type_text(lines("a3")[30..])
    expect process.wait_for_exit(30s) == 0 and process.stderr().contains("scans kept: 3")
  })
}

test "a shutdown after the input has ended keeps what's waiting for a retry" {
  at_depot(() => {
    set_peer("tracking", :down)
    process = start_worker(lines("a1 a2"))
    process.close_input()
    wait(1m)
    process.signal(:term)
    expect process.wait_for_exit(1s) == 0

    set_peer("tracking", :ok)
    expect forward().exit_code == 0 and recorded() == "a1 a2"
  })
}

test "whenever the signal comes, a flaky service gets every scan in order" (delay_ms: u8) {
  at_depot(() => {
    set_peer("tracking", :flaky(40))
    process = start_worker(lines("a1 b1 a2 c1 b2 a3"))
    wait(1ms * (Int(delay_ms) + 1))
    process.signal(:term)
    expect process.wait_for_exit(5s) == 0
    expect forward(lines("a4")).exit_code == 0 and recorded() == "a1 a2 a3 a4 b1 b2 c1"
  })
}
