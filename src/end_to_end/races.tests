// Commands that run at the same time as the worker, or as each other.
import sim
import tasks
import server/scenarios { Peers, check_concurrent, set_disk_fault, start_command, wait }
import ../samples { lines_at }
import ./depot {
  Tracker, at_depot, command, delivered, forward, history, park, start_worker, status,
}

with scenarios, Peers = Tracker { expects_numbered_scans: false }

test "a release that's confirmed has replaced the drop, wherever the worker was in acting on it" {
  at_depot(() => {
    park(lines_at("P", "1 2"), "1")
    process = start_worker()
    wait(1500ms)
    Peers.refused.clear()
    expect command("drop P").exit_code == 0

    operation = each(1..=60)
    (_, racer) = sim.pause_at_file_operation(
      operation,
      1m,
      () => wait(900ms),
      _ => {
        release = start_command("release --state state P")
        wait(100ms)
        release
      },
    )

    if operation == 60 { expect racer is none }  // So no operation was left out.
    is_released = racer?.wait_for_exit(10s) == 0
    wait(2s)
    expect delivered() == if is_released { "1 2" } else { "2" }
    expect history().size == Int(not is_released) and not process.stderr().contains("can't")
  })
}

test "a release that's confirmed as a worker starts replaces the drop, and is carried out" {
  at_depot(() => {
    park(lines_at("P", "1 2") + lines_at("Q", "1"), "1")
    Peers.refused.clear()
    expect command("drop P Q").exit_code == 0

    operation = each(1..=60)
    (release, racer) = sim.pause_at_file_operation(
      operation,
      1m,
      () => command("release P"),
      _ => {
        process = start_worker()
        process.close_input()
        wait(2s)
        process
      },
    )

    if operation == 60 { expect racer is none }
    expect (racer.map(process => process.wait_for_exit(2s)) else forward().exit_code) == 0
    expect delivered() == if release.exit_code == 0 { "1 2" } else { "2" }
  })
}

test "two commands for the same parcels take turns" {
  at_depot(() => {
    park(lines_at("P", "1") + lines_at("Q", "1"), "1")
    check_concurrent("drop --state state P Q", "correct --state state --place 2 Q P", reads: [
      "status --state state",
    ])
  })
}

test "a drop that the worker can't save yet isn't logged, and can't seem to be replaced" {
  is_stopped = each(false, true)
  at_depot(() => {
    park(lines_at("P", "1 2"), "1")
    process = start_worker()
    wait(1500ms)
    expect command("drop P").exit_code == 0
    set_disk_fault(:full)
    wait(5s)
    expect process.stderr().contains("can't save") and not process.stderr().contains("dropped")
    expect history().is_empty() and delivered() == ""

    set_disk_fault(:ok)
    release = start_command("release --state state P")
    if is_stopped { process.signal(:term) }
    expect release.wait_for_exit(1m) == 1 and history().size == 1
    expect process.stderr().count("dropped P") == 1
  })
}

test "operators can drop, correct and look while the worker is busy" {
  sim.set_max_delay(50ms)  // Otherwise a task may be resumed seconds late.
  at_depot(() => {
    park(lines_at("P", "1 p2") + lines_at("Q", "1 q2"), "1")
    process = start_worker()
    simulate(only: [], () => {
      process.type_text(lines_at("P", "1 p3") + lines_at("R", "r1"))
      (dropped, corrected, _, _) = tasks.all(
        () => command("drop P"),
        () => command("correct --place q1 Q"),
        () => history(),
        () => status(),
      )
      expect dropped.exit_code == 0 and corrected.exit_code == 0
      wait(3s)
    })

    expect Peers.delivered.sorted() == ["p2", "p3", "q1", "q2", "r1"] and history().size == 2
  })
}
