// The `drop` command.
import server/scenarios { CommandResult, Peers, read_file, wait, write_file }
import ../samples { lines_at }
import ./depot {
  Tracker, at_depot, command, delivered, forward, history, id_of, park, request_file, start_worker,
  status,
}

with scenarios, Peers = Tracker { expects_numbered_scans: false }

test "a drop replaces a waiting release, and takes out every copy of the rejected scan" {
  at_depot(() => {
    park(lines_at("P", "1 2 3 1 2 3"), "2")
    expect status().contains("holding 5\n") and command("release P").exit_code == 0
    expect command("drop P") == CommandResult { stdout: "drop requested for P\n" }
    expect status().contains("holding 5 (drop requested)\n")

    Peers.refused.clear()
    result = forward()
    expect result.exit_code == 0 and delivered() == "1 3 1 3"
    expect result.stderr.count("dropped P: scan {id_of("P", "2")}\n") == 1
    expect history().map(line => (line.action, line.to)) == [(:dropped, none)]
  })
}

test "a release replaces a waiting drop" {
  at_depot(() => {
    park(lines_at("P", "1 2"), "1")
    expect command("drop P").exit_code == 0 and command("release P").exit_code == 0
    expect status().contains("(release requested)")
    Peers.refused.clear()
    expect forward().exit_code == 0 and delivered() == "1 2"
  })
}

test "a running worker drops a parcel's only scan, and ignores it from then on" {
  at_depot(() => {
    park(lines_at("P", "1") + lines_at("Q", "1"), "1")
    process = start_worker()
    wait(10s)
    expect command("drop {id_of("P", "1")}").exit_code == 0
    wait(1100ms)
    expect status().starts_with("scans kept: 1, parcels parked: 1\nparked Q")

    Peers.refused.clear()
    expect command("release Q").exit_code == 0
    process.type_text(lines_at("P", "1 2"))
    wait(2s)
    process.close_input()
    expect process.wait_for_exit(1s) == 0 and Peers.delivered.sorted() == ["1", "2"]

    result = forward(lines_at("P", "1"))
    expect result.exit_code == 0 and result.stderr.contains("lines skipped: 0")
    expect result.stderr.contains("ignored P: scan {id_of("P", "1")} was withdrawn\n")
    expect Peers.delivered.size == 2
  })
}

test "drop requests nothing unless it has parcels, and each is parked" {
  at_depot(() => {
    park(lines_at("P", "1") + lines_at("Q", "2"), "1")
    expect command("drop P Q") == CommandResult {
      exit_code: 1,
      stderr: "forwarder: parcel Q isn't parked, so nothing was dropped\n",
    }

    for (options, code) in [("--at belt7", 1), ("", 2), ("--all", 2), ("P --at 1", 2)] {
      result = command("drop {options}")
      expect result.exit_code == code and result.stdout == ""
    }

    expect not status().contains("requested")
  })
}

test "a drop that's left over doesn't apply to the parcel's next parking" {
  at_depot(() => {
    park(lines_at("P", "1 2"), "1 2")
    path = request_file("P")
    expect command("drop P").exit_code == 0
    contents = read_file(path) else panic("it was requested")
    for _ in 0..2 {
      write_file(path, contents)
      expect forward().exit_code == 3 and read_file(path) is none
      expect status().contains("sorting at 2,") and Peers.bodies.size == 6
    }
  })
}

test "a request that can't be read does nothing, holds up no other, and can be replaced" {
  at_depot(() => {
    park(lines_at("P", "1 p") + lines_at("Q", "1 q"), "1")
    write_file(request_file("P"), `"dro`)
    expect command("drop Q").exit_code == 0
    expect forward().stderr.contains("can't handle") and delivered() == "q"
    expect status().contains("(its request can't be read)") and Peers.bodies.size == 7
    expect command("drop P").exit_code == 0 and forward().exit_code == 0 and delivered() == "q p"
  })
}
