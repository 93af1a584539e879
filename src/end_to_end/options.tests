// Command lines that are refused. Bad renames are in renaming.tests.
import server/scenarios { Peers, peer_address, run_command }
import ../samples { lines_at }
import ./depot { Tracker, at_depot, command, forward, park, status }

with scenarios, Peers = Tracker { expects_numbered_scans: false }

test "bad options are refused" {
  at_depot(() => {
    expect run_command("run --state state --url nowhere").exit_code == 2
    expect forward(options: "--senders 0").exit_code == 2
  })
}

test "there may be a thousand senders, and no more" {
  at_depot(() => {
    refusal = forward(options: "--senders 1001")
    expect refusal.exit_code == 2 and refusal.stdout == "" and refusal.stderr.contains("senders")
    result = forward("\n \t\r\n\n", "--senders 1000")
    expect result.exit_code == 0 and result.stdout == ""
  })
}

test "an option that's given twice is refused, and nothing is done" {
  (arguments, option) = each(
    ("drop --at belt7 --at g9", "--at"),
    ("drop --reason closed --reason=closed", "--reason"),
    ("release --all --all", "--all"),
    ("correct a --place dock --place dock", "--place"),
    ("correct --event arrival a --event departure", "--event"),
    ("correct a --time 2027-01-06T08:00:00Z --time 2027-01-06T08:00:00Z", "--time"),
    ("status --at g9 --at g9", "--at"),
    ("history --state state", "--state"),
    ("run --url URL --senders 2 --senders=2", "--senders"),
    ("run --url URL --url URL", "--url"),
  )
  at_depot(() => {
    park(lines_at("a", "belt7") + lines_at("b", "g9"), "belt7 g9", "closed")
    before = status()
    result = command(arguments.replace("URL", peer_address("tracking")))
    expect result.exit_code == 2 and result.stdout == ""
    expect result.stderr.contains("{option} was given twice") and status() == before
  })
}

test "a parcel that's named like an option isn't taken for a repeat of it" {
  at_depot(() => {
    park(lines_at("--all", "belt"), "belt")
    expect command("release -- --all --all").exit_code == 0
  })
}
