// Sending scans, retrying them, and parking a parcel whose scan keeps being rejected.
import server/scenarios { Peers, becomes_true, checkpoint, set_peer, wait }
import ../samples { line, lines }
import ./depot { Tracker, at_depot, calls_with, forward, recorded, start_worker, status }

with scenarios, Peers = Tracker {}

test "each scan is delivered once, and the run ends with its input" {
  at_depot(() => {
    result = forward(lines("a1 b1 a2 c1 a3 b2"))
    expect result.exit_code == 0 and result.stderr.contains("scans delivered: 6, scans kept: 0")
    expect recorded() == "a1 a2 a3 b1 b2 c1"
    expect forward().exit_code == 0 and Peers.calls.size == 6
  })
}

test "scans go out as they come in" {
  at_depot(() => {
    process = start_worker(lines("a1"))
    expect becomes_true(500ms, () => recorded() == "a1")
    wait(1m)
    process.type_text(lines("a2"))
    expect becomes_true(500ms, () => recorded() == "a1 a2")
    process.close_input()
    expect process.wait_for_exit(1s) == 0
  })
}

test "each sender has a parcel of its own" {
  at_depot(() => {
    set_peer("tracking", :slow(5s))
    _ = start_worker(lines("a1 a2 a3 b1 c1 d1"), "--senders 3")
    wait(7s)
    expect Peers.calls.size == 3 and calls_with("a2") == 0
    wait(10s)
    expect recorded() == "a1 a2 a3 b1 c1 d1"
  })
}

test "there are eight senders by default" {
  at_depot(() => {
    set_peer("tracking", :slow(5s))
    _ = start_worker(lines("a1 b1 c1 d1 e1 f1 g1 h1 i1"))
    wait(7s)
    expect Peers.calls.size == 8
  })
}

test "a call is given ten seconds" {
  at_depot(() => {
    set_peer("tracking", :slow(9900ms))
    expect forward(lines("a1")).exit_code == 0 and calls_with("a1") == 1

    set_peer("tracking", :stall)
    process = start_worker(lines("a2"))
    wait(9900ms)
    expect not process.stderr().contains("calls are failing")
    wait(300ms)
    expect process.stderr().contains("calls are failing")
  })
}

test "a scan whose acknowledgment comes too late is sent again, before the next" {
  at_depot(() => {
    set_peer("tracking", :slow(15s))
    _ = start_worker(lines("a1 a2"))
    wait(1m)
    expect recorded() == "a1" and calls_with("a1") > 1
    set_peer("tracking", :ok)
    expect becomes_true(2m, () => recorded() == "a1 a2")
  })
}

test "a failing call is retried after growing waits, and logged once" {
  at_depot(() => {
    set_peer("tracking", :status(503))
    since = checkpoint()
    process = start_worker(lines("a1"))
    wait(64s)
    times = since.outgoing_calls("POST /scans").map(call => call.at)
    for retry in 0..6 {
      expect 500 << retry <= times[retry + 1] - times[retry] <= (1000 << retry) + 100
    }

    expect process.stderr().count("calls are failing") == 1
  })
}

test "calls that failed together are retried at different times" {
  at_depot(() => {
    set_peer("tracking", :status(503))
    _ = start_worker(lines("a1 b1 c1 d1 e1 f1 g1 h1"))
    wait(400ms)
    since = checkpoint()
    wait(700ms)
    times = since.outgoing_calls("POST /scans").map(call => call.at).sorted()
    expect times.size == 8 and times[7] - times[0] > 100
  })
}

test "an outage leaves no trace in how the next one is handled" {
  at_depot(() => {
    process = start_worker(options: "--senders 1")
    for number in 1..=2 {
      set_peer("tracking", :status(503))
      since = checkpoint()
      process.type_text(lines("a{number} b{number} c{number}"))
      wait(200ms)
      expect since.outgoing_calls("POST /scans").size == 3

      wait(1m)
      set_peer("tracking", :ok)
      wait(2m)
      expect process.stderr().count("calls are failing") == number
      expect process.stderr().count("answering again") == number
    }
  })
}

test "a large backlog doesn't flood a service that's failing" {
  at_depot(() => {
    set_peer("tracking", :status(503))
    process = start_worker(options: "--senders 2")
    for parcel in 0..300 { process.type_text(line("p{parcel}-", 1)) }
    wait(2s)
    since = checkpoint()
    wait(5s)
    expect 40 <= since.outgoing_calls("POST /scans").size <= 80

    // Once it's back, the senders return to full speed.
    set_peer("tracking", :ok)
    expect becomes_true(5s, () => Peers.recorded.size == 300)
  })
}

test "an outage of any kind parks nothing" {
  at_depot(() => {
    set_peer(
      "tracking",
      each(:down, :stall, :drop, :status(200), :status(404), :status(422), :status(500)),
    )
    process = start_worker(lines("a1 a2"))
    process.close_input()
    wait(9m)
    set_peer("tracking", :ok)
    expect process.wait_for_exit(2m) == 0 and recorded() == "a1 a2"
  })
}

test "a scan that keeps being rejected parks its own parcel and no other, even with one sender" {
  at_depot(() => {
    Peers.refused.add("a2")
    process = start_worker(lines("a1 a2 a3 b1 b2"), "--senders 1")
    expect becomes_true(450ms, () => recorded() == "a1 b1 b2")
    wait(5m)
    process.type_text(lines("a4 b3"))
    process.close_input()
    expect process.wait_for_exit(1s) == 3
    expect process.stderr().contains(`parked a: "unknown parcel"`)

    // It's still parked after a restart.
    expect forward(lines("a5 b4")).stderr.contains("scans kept: 4, parcels parked: 1")
    expect recorded() == "a1 b1 b2 b3 b4" and calls_with("a2") == 3
  })
}

test "a scan that's rejected twice and then accepted isn't parked" {
  at_depot(() => {
    Peers.refused.add("a1")
    _ = start_worker(lines("a1 a2"))
    expect becomes_true(2s, () => calls_with("a1") == 2)
    Peers.refused.clear()
    expect becomes_true(3s, () => recorded() == "a1 a2")
  })
}

test "a verdict counts after a byte-order mark" {
  at_depot(() => {
    Peers.prefix = "\u{feff}"
    Peers.refused.add("a2")
    process = start_worker(lines("a1 a2"))
    process.close_input()
    expect process.wait_for_exit(10s) == 3 and Peers.calls == ["a1", "a2", "a2", "a2"]
  })
}
