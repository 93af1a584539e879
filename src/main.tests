// These tests run the real main against a fake tracking service, with a simulated disk, network and
// clock. A scan is called by its parcel and its number, as in "a2".
import server/scenarios { Peers, run_command }
import ./end_to_end/depot { Tracker, at_depot, forward }

with scenarios, Peers = Tracker {}

// ## Forwarding

test "bad options are refused" {
  at_depot(() => {
    expect run_command("run --state state --url nowhere").exit_code == 2
    expect forward(options: "--senders 0").exit_code == 2
  })
}

test "there may be a thousand senders, and no more" {
  at_depot(() => {
    refusal = forward(options: "--senders 1001")
    expect refusal.exit_code == 2 and refusal.stdout == "" and refusal.stderr.contains("senders")
    result = forward("\n \t\r\n\n", "--senders 1000")
    expect result.exit_code == 0 and result.stdout == ""
  })
}
