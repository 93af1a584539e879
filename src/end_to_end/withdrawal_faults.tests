// Full and failing disks, kills and power cuts, as a scan is dropped or corrected.
import server/scenarios { Peers, power_loss, set_disk_fault, set_peer, wait }
import ../samples { lines_at }
import ./depot { Tracker, at_depot, command, delivered, forward, history, park, start_worker }

with scenarios, Peers = Tracker { expects_numbered_scans: false }

test "whatever fails, a withdrawal is made once, and is in the history before its parcel goes on" {
  at_depot(() => {
    park(lines_at("P", "1 p2 1") + lines_at("Q", "1 q2"), "1")
    Peers.refused.clear()
    expect command("drop P").exit_code == 0 and command("correct --place q1 Q").exit_code == 0
    simulate(() => {
      process = start_worker()
      process.close_input()
      if process.wait_for_exit(1m) is none { process.signal(:term) }
      expect process.wait_for_exit(10m) is not none
    })

    power_loss()
    withdrawn = history().map(line => line.scan.parcel.lower_ascii())
    expect Peers.delivered.all(place => withdrawn.has(place[..1]))

    expect forward(lines_at("P", "1") + lines_at("Q", "1")).exit_code == 0
    expect history().map(line => copy line.scan.parcel).sorted() == ["P", "Q"]
    expect Set.of(Peers.delivered.filter(place => place != "p2")).keys() == ["q1", "q2"]
    expect Peers.delivered.has("p2")
  })
}

test "whatever fails, a correction replaces a drop whole or not at all, and a confirmed one lasts" {
  at_depot(() => {
    park(lines_at("P", "1 2"), "1")
    Peers.refused.clear()
    expect command("drop P").exit_code == 0
    is_confirmed = simulate(() => command("correct --place 9 P")).exit_code == 0
    power_loss()
    expect forward().exit_code == 0
    expect delivered() == "9 2" or (delivered() == "2" and not is_confirmed)
  })
}

// The power cut loses the journal's mark of its last sync. So to the next worker it looks like a
// kill in the middle of saving the withdrawal.
test "on a full disk, nothing goes out on the strength of a withdrawal that may not be synced" {
  at_depot(() => {
    park(lines_at("P", "1 2"), "1")
    expect command("correct --place 9 P").exit_code == 0
    set_peer("tracking", :down)
    _ = start_worker()
    wait(1s)
    power_loss()

    set_peer("tracking", :ok)
    set_disk_fault(:full)
    second = start_worker()
    second.close_input()
    wait(each(10s, 9m))
    expect delivered() == "" and second.stderr().count("can't save") == 1

    set_disk_fault(:ok)
    expect second.wait_for_exit(40s) == 0 and delivered() == "9 2" and history().size == 1
  })
}
