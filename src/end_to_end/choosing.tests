// Choosing parked parcels by name, by --at and --reason, or by --all.
import server/scenarios { Peers }
import ../samples { lines_at }
import ./depot { Tracker, at_depot, command, forward, park, status }

with scenarios, Peers = Tracker { expects_numbered_scans: false }

fn park_five() {
  park(
    lines_at("d", "belt dock") + lines_at("b", "belt") + lines_at("e", "belt7"),
    "belt belt7",
    "closed",
  )
  park(lines_at("c", "dock belt") + lines_at("a", "gate belt"), "dock belt", "unknown")
}

fn parcels_in(report: Str) -> Text {
  report.lines().filter_map(line => line.strip_prefix("parked ")?.first_bytes(1)).join(" ")
}

test "--at and --reason choose by the rejected scan, and status previews the choice" {
  (options, chosen) = each(
    ("--at belt", "a b d"),
    ("--at dock", "c"),
    ("--reason closed", "b d e"),
    ("--at belt --reason closed", "b d"),
    ("--at dock --reason closed", ""),
    ("--at Belt", ""),
    ("--at gate", ""),
    ("--reason close", ""),
    ("--reason ''", ""),
  )
  at_depot(() => {
    park_five()
    preview = command("status {options}")
    expect preview.exit_code == 0 and parcels_in(preview.stdout) == chosen
    expect preview.stdout.starts_with("scans kept: 7, parcels parked: 5\n")
    expect preview.stdout.lines().size == 1 + 3 * chosen.words().count()

    result = command("release {options}")
    expect result.stdout == chosen.words().map(name => "release requested for {name}\n").join("")
    expect result.exit_code == Int(chosen == "")
    expect result.stderr.contains("no parked parcel") == (chosen == "")
    expect parcels_in(status().lines().filter(line => line.ends_with("requested)")).join("\n"))
      == chosen
  })
}

test "release --all requests every parked parcel, and fails if there's none" {
  at_depot(() => {
    park_five()
    expect command("release --all").stdout
      == ["a", "b", "c", "d", "e"].map(name => "release requested for {name}\n").join("")
    Peers.refused.clear()
    expect forward().exit_code == 0 and command("release --all").exit_code == 1
  })
}

test "parcels have to be chosen in exactly one way" {
  at_depot(() => {
    park(lines_at("a", "belt"), "belt")
    for options in [
      "", "a --at belt", "a --reason x", "a --all", "--all --at belt", "--all --reason x",
    ] {
      expect command("release {options}").exit_code == 2
    }

    expect command("status --all").exit_code == 2 and not status().contains("requested")
  })
}

test "a request that's refused says why, and prints nothing" {
  (arguments, code, word) = each(
    ("release --all", 1, "chosen"),
    ("drop --at belt7 P1", 2, "choose"),
    ("correct P1", 2, "--place"),
    ("correct --at belt7 P1", 2, "--place"),
  )
  at_depot(() => {
    expect forward().exit_code == 0
    result = command(arguments)
    expect result.exit_code == code and result.stdout == "" and result.stderr.contains(word)
  })
}
