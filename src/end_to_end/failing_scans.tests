// Scans whose calls keep failing while others get through.
import server/scenarios {
  FakeResponse, HostProcess, Peers, becomes_true, checkpoint, set_peer, wait,
}
import ../samples { line, lines }
import ./depot { Tracker, at_depot, calls_with, recorded, start_worker, status }

with scenarios, Peers = Tracker {}

const server_error = FakeResponse { status: 500 }
const hang = FakeResponse { status: 500, delay_ms: 15_000 }

// Starts a worker with this many parcels, whose calls all get the fault.
fn start_with_bad_parcels(count: Int, fault: FakeResponse, options: Str = "") -> HostProcess {
  process = start_worker(options: options)
  for number in 0..count {
    Peers.faults["bad{number}-1"] = fault
    process.type_text(line("bad{number}-", 1))
  }

  process
}

test "a good parcel doesn't wait behind many that always get a 500" {
  at_depot(() => {
    process = start_with_bad_parcels(200, server_error)
    expect becomes_true(1m, () => Peers.ids.size == 200)
    process.type_text(lines("g1 g2"))
    expect becomes_true(2s, () => Peers.recorded == ["g1", "g2"])
    wait(20s)
    expect status() == "scans kept: 200, parcels parked: 0\n"

    Peers.faults.clear()
    expect becomes_true(1m, () => Peers.recorded.size == 202)
  })
}

test "the rests between failing scans' calls don't slow good scans" {
  at_depot(() => {
    process = start_with_bad_parcels(200, server_error)
    wait(10s)
    for number in 1..=20 {
      process.type_text(line("g", number))
      wait(20ms)
      expect Peers.recorded.size == number
      wait(500ms)
    }
  })
}

test "calls that always hang take half of the senders, and each is tried again" {
  (senders, share) = each((8, 4), (3, 1), (2, 1), (1, 1))
  at_depot(() => {
    process = start_with_bad_parcels(16, hang, "--senders {senders}")
    expect becomes_true(3m, () => Peers.ids.size == 16)
    since = checkpoint()
    wait(12s)
    process.type_text(lines("g1"))
    expect becomes_true(1s, () => recorded() == "g1") == (senders > 1)
    wait(3m)
    expect Peers.faults.all((name, _) => calls_with(name) > 1) and recorded() == "g1"

    // Each call is in flight for ten seconds.
    starts =
      since.outgoing_calls("POST /scans").filter(call => call.contains(`"bad`)).map(call => call.at)
    in_flight = starts.map(at => starts.count(start => start <= at < start + 9900))
    expect in_flight.max() == share
  })
}

// Feeds in a scan for the parcel BAD, and then one for another parcel every 100 ms for 30 s.
fn feed_steadily(process: HostProcess, after_each: fn()) {
  process.type_text(line("BAD", 1))
  for number in 0..300 {
    process.type_text(line("good{number}-", 1))
    wait(100ms)
    after_each()
  }
}

test "the log names a scan that keeps failing while others succeed, and it isn't parked" {
  at_depot(() => {
    Peers.faults["BAD1"] = server_error
    process = start_worker()
    feed_steadily(process, () => {
      expect process.stderr().count(": scan ") == Int(calls_with("BAD1") >= 3)
    })

    id = samples.scan("BAD", 1).id
    (_, later) =
      process.stderr().cut_text("failing BAD: scan {id}: \"status 500, with no verdict\"\n")
    expect later is some(rest) and not rest.contains("failing")
    expect calls_with("BAD1") > 3 and status() == "scans kept: 1, parcels parked: 0\n"
  })
}

test "the log names no scan when every call fails" {
  at_depot(() => {
    set_peer("tracking", :status(503))
    process = start_worker()
    feed_steadily(process, () => { expect not process.stderr().contains(": scan ") })
    expect process.stderr().count("calls are failing") == 1
  })
}
