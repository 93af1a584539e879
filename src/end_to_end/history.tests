// The `history` command.
import json
import time
import server/scenarios { CommandResult, Peers, wait }
import ../samples { lines_at }
import ./depot { Tracker, at_depot, command, forward, history, park, start_worker }

with scenarios, Peers = Tracker { expects_numbered_scans: false }

test "history gives each withdrawal once it's carried out, oldest first, while a worker runs" {
  at_depot(() => {
    park(lines_at("Q", "1") + lines_at("P", "1"), "1", "no \"such\"\nplace")
    expect command("drop Q").exit_code == 0 and command("history") == CommandResult {}
    wait(1m)
    _ = start_worker()
    wait(1m)
    expect command("drop P").exit_code == 0
    wait(2s)

    printed = command("history").stdout.lines()
    expect printed.size == 2
    for at, parcel in ["Q", "P"] {
      body =
        Peers.bodies.first_where(sent => sent.contains("\"{parcel}\"")) else panic("it was sent")
      when = json.parse(printed[at]).at("at").text()
      expect when.starts_with("2027-03-01T09:0{at + 1}:") and time.parse(when) == history()[at].at
      expect printed[at]
        == `{"action":"dropped","at":"`
          + when
          + `","reason":"no \"such\"\nplace","scan":`
          + body
          + `}`
    }
  })
}

test "history is empty after a run with no input" {
  at_depot(() => {
    expect forward().exit_code == 0 and command("history") == CommandResult {}
    expect command("drop --at belt7").exit_code == 1
  })
}
