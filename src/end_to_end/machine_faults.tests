// Full and failing disks, kills and power cuts. Those that hit a withdrawal are in
// withdrawal_faults.tests.
import server/scenarios { Peers, power_loss, set_disk_fault, set_peer, wait }
import ../samples { line, lines }
import ../scans
import ./depot { Tracker, at_depot, calls_with, command, forward, recorded, start_worker }

with scenarios, Peers = Tracker {}

test "a failing disk pauses the work, and loses nothing" {
  at_depot(() => {
    process = start_worker(lines("a1"))
    wait(1s)
    set_disk_fault(each(:full, :error))
    process.type_text(lines("a2 b1"))
    wait(1m)
    process.type_text(lines("a3"))
    process.close_input()
    expect recorded() == "a1" and process.stderr().count("can't save") == 1

    set_disk_fault(:ok)
    expect process.wait_for_exit(40s) == 0 and process.stderr().contains("saving works again")
    expect forward().exit_code == 0 and recorded() == "a1 a2 a3 b1" and Peers.calls.size == 4
  })
}

test "a worker that starts on a full disk after a power cut carries on once there's room" {
  at_depot(() => {
    set_peer("tracking", :down)
    _ = start_worker(lines("a1"))
    wait(1s)
    power_loss()

    set_peer("tracking", :ok)
    set_disk_fault(:full)
    second = start_worker(lines("a2"))
    second.close_input()
    wait(each(10s, 9m))
    expect second.stderr().contains("couldn't be copied at startup") and calls_with("a2") == 0

    set_disk_fault(:ok)
    expect second.wait_for_exit(40s) == 0 and recorded() == "a1 a2"
  })
}

test "scans that can't be saved at shutdown are printed, ready to be fed in again" {
  at_depot(() => {
    process = start_worker(lines("a1"))
    wait(1s)
    set_disk_fault(:full)
    process.type_text(lines("a2"))
    wait(1s)
    process.type_text(lines("a3"))
    process.signal(:term)
    expect process.wait_for_exit(1s) == 143  // It ends by the signal.

    set_disk_fault(:ok)
    expect forward(process.stdout()).exit_code == 0
    expect Peers.calls == ["a1", "a2", "a3"]
  })
}

test "a stop on a failing disk doesn't print the scans that were saved before" {
  at_depot(() => {
    set_peer("tracking", :down)
    process = start_worker(lines("a1"))
    wait(1s)
    set_disk_fault(each(:full, :error))
    process.type_text(lines("a2"))
    wait(each(1ms, 5s))
    process.type_text(lines("a3"))
    process.signal(:term)
    expect process.wait_for_exit(1s) == 143 and not process.stderr().contains("no longer")
    expect process.stdout().lines().map(printed => scans.parse(printed).place) == ["a2", "a3"]
  })
}

test "a stop is a success if the disk has room again by its last save" {
  at_depot(() => {
    process = start_worker()
    wait(1s)
    set_disk_fault(:full)
    process.signal(:term)
    for number in 1..=15 {
      process.type_text(line("a", number))
      wait(50ms)
      if number == 2 { set_disk_fault(:ok) }
    }

    expect process.wait_for_exit(1s) == 0 and process.stderr().contains("saving works again")
    expect forward().exit_code == 0 and Peers.calls.size == 15
  })
}

// The worker waits for as long as the disk is full or the service is down, so this stops it in the
// end. Whatever happens, the fake service checks the order and the identifiers at every call.
fn forward_or_stop(input: Str = "") {
  process = start_worker(input)
  process.close_input()
  if process.wait_for_exit(1m) is not none { return }
  process.signal(:term)
  expect process.wait_for_exit(10m) is not none
}

test "whatever fails, saved scans are all delivered, in order" {
  at_depot(() => {
    set_peer("tracking", :down)
    first = start_worker(lines("a1 a2 b1"))
    wait(1s)
    first.signal(:term)
    expect first.wait_for_exit(1s) == 0

    set_peer("tracking", :ok)
    simulate(() => forward_or_stop())
    expect forward(lines("a3")).exit_code == 0 and recorded() == "a1 a2 a3 b1"
  })
}

test "whatever fails, input that's fed in again is recognized" {
  at_depot(() => {
    simulate(() => forward_or_stop(lines("a1 b1 a2")))
    expect forward(lines("a1 b1 a2")).exit_code == 0 and recorded() == "a1 a2 b1"
  })
}

test "whatever fails, half a line doesn't keep the next start from working" {
  at_depot(() => {
    simulate(() => {
      process = start_worker(lines("a1")[..30])
      wait(1s)
      process.signal(:term)
      expect process.wait_for_exit(10m) is not none
      forward_or_stop()
    })

    expect forward(lines("a1")).exit_code == 0 and Peers.calls == ["a1"]
  })
}

test "whatever fails, a release that was confirmed isn't lost" {
  at_depot(() => {
    Peers.refused.add("a1")
    expect forward(lines("a1 a2")).exit_code == 3
    Peers.refused.clear()
    expect command("release a").exit_code == 0
    simulate(() => forward_or_stop())
    expect forward().exit_code == 0 and recorded() == "a1 a2"
  })
}
