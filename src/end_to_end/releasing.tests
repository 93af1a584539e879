// The `release` command.
import shlex
import sim
import tasks
import server/scenarios { CommandResult, Peers, start_command, wait, write_file }
import ../samples { line, lines }
import ../scans
import ./depot {
  Tracker, at_depot, calls_with, command, forward, recorded, request_file, start_worker, status,
}

with scenarios, Peers = Tracker {}

test "a running worker releases just the parcel that the operator names" {
  at_depot(() => {
    Peers.refused = Set.of(["a1", "b1"])
    _ = start_worker(lines("b1 a1 a2"))
    wait(10s)
    report = status().lines()
    expect report.size == 7 and report[0] == "scans kept: 3, parcels parked: 2"
    expect report[1].starts_with("parked a since 2027-03-01T09:00")
      and report[1].ends_with("holding 2")
    expect report[2] == "  scan {samples.scan("a", 1).id} was rejected: \"unknown parcel\""

    Peers.refused.clear()
    expect command("release a") == CommandResult { stdout: "release requested for a\n" }
    wait(1m)
    expect recorded() == "a1 a2" and status().starts_with("scans kept: 1, parcels parked: 1")
  })
}

test "one command releases several parcels" {
  at_depot(() => {
    Peers.refused = Set.of(["a1", "b1", "c1"])
    expect forward(lines("a1 b1 c1")).exit_code == 3
    Peers.refused.clear()
    expect command("release c a").exit_code == 0
    expect forward().exit_code == 3 and recorded() == "a1 c1"
  })
}

test "a release whose output is closed still requests every parcel" {
  at_depot(() => {
    Peers.refused = Set.of(["a1", "b1", "c1"])
    expect forward(lines("a1 b1 c1")).exit_code == 3
    process = start_command("release --state state a b c")
    process.close_output()
    code = process.wait_for_exit(1s)
    expect status().count("(release requested)") == 3 and code == 0
  })
}

test "a release that can't make one of its requests says so, even if its output is closed" {
  is_closed = each(false, true)
  at_depot(() => {
    Peers.refused = Set.of(["a b1", "c1"])
    expect forward(line("a b", 1) + line("c", 1)).exit_code == 3
    path = request_file("c")
    write_file("{path}/in-the-way", "")

    process = start_command("release --state state 'a b' c")
    if is_closed { process.close_output() }
    expect process.wait_for_exit(1s) == 1 and process.stderr().contains(path)
    expect process.stdout() == if is_closed { "" } else { "release requested for \"a b\"\n" }
  })
}

// Parks the parcel, and then tries each word that `status` prints as the operand of `release`.
fn can_be_released_from_status(parcel: Str) -> Bool {
  Peers.refused.add("{parcel}1")
  expect forward(line(parcel, 1) + line(parcel, 2)).exit_code == 3
  Peers.refused.clear()
  report = status()
  report.words().any(word => command("release -- {shlex.quote(word)}").exit_code == 0)
    and forward().exit_code == 0
    and Peers.recorded == ["{parcel}1", "{parcel}2"]
}

test "a parcel whose name can't be typed can be released" {
  at_depot(() => { expect can_be_released_from_status("P1\u{0}") })
}

test "what status prints is enough to release any parcel" (name: scans.Name, is_long: Bool) {
  parcel = if is_long { name.pad_end(2000, 'x') } else { name }
  at_depot(() => { expect can_be_released_from_status(parcel) })
}

test "a rejected scan's identifier releases just its own parcel, and no other identifier does" {
  at_depot(() => {
    Peers.refused = Set.of(["a1", "b1"])
    expect forward(lines("a1 a2 b1")).exit_code == 3
    Peers.refused.clear()
    expect command("release {samples.scan("a", 2).id}").exit_code == 1
    expect command("release {samples.scan("b", 1).id}").exit_code == 0
    expect forward().exit_code == 3 and recorded() == "b1"
  })
}

test "a release waits for the next start" {
  at_depot(() => {
    Peers.refused.add("a1")
    expect forward(lines("a1 a2")).exit_code == 3
    Peers.refused.clear()
    expect command("release a").exit_code == 0 and status().contains("(release requested)")
    expect forward().exit_code == 0 and recorded() == "a1 a2"
    expect status() == "scans kept: 0, parcels parked: 0\n"
  })
}

test "a running worker acts on a release within a second" {
  at_depot(() => {
    Peers.refused.add("a1")
    _ = start_worker(lines("a1"))
    wait(10s + each(0ms, 400ms, 800ms))
    Peers.refused.clear()
    expect command("release a").exit_code == 0
    wait(1100ms)
    expect recorded() == "a1"
  })
}

test "nothing is released if a parcel isn't parked" {
  at_depot(() => {
    Peers.refused.add("a1")
    _ = forward(lines("a1 b1"))
    expect command("release a b") == CommandResult {
      exit_code: 1,
      stderr: "forwarder: parcel b isn't parked, so nothing was released\n",
    }

    expect forward().exit_code == 3 and calls_with("a1") == 3
  })
}

test "operators can release and look while the worker is busy" {
  sim.set_max_delay(50ms)  // Otherwise a task may be resumed seconds late.
  at_depot(() => {
    Peers.refused = Set.of(["a1", "b1"])
    process = start_worker(lines("a1 a2 b1"))
    wait(10s)
    Peers.refused.clear()
    simulate(only: [], () => {
      process.type_text(lines("a3 c1 c2"))
      _ = tasks.all(
        () => command("release a"),
        () => command("release a"),
        () => command("release b"),
        () => status(),
      )
      wait(2s)
    })

    expect recorded() == "a1 a2 a3 b1 c1 c2" and Peers.calls.size == 12
  })
}
