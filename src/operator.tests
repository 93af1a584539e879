// These tests run the real main, as main.tests does, against a service that rejects scans by their
// place and keeps each body that it's sent.
import json
import server/scenarios {
  CommandResult, FakeResponse, PeerRequest, Peers, peer_address, run_command,
}
import ./main as program

with scenarios, Peers = Tracker {}

shared type Tracker {
  bodies: List<Text> = [],
  delivered: List<Text> = [],        // the places of the scans that it accepted, with repeats
  reasons: Map<Text, Text> = Map(),  // why it rejects the scans from these places
}

Tracker is Peers {
  fn respond(edit self, request: PeerRequest) -> FakeResponse {
    (id, place) = (request.text_at("id"), request.text_at("place"))
    @bodies.push(request.body)
    if @reasons.get(place) is some(reason) {
      body = json.object().put("rejected", id).put("reason", reason).finish()
      return FakeResponse { status: 422, body }
    }

    @delivered.push(place)
    FakeResponse { body: json.object().put("accepted", id).finish() }
  }
}

fn at_depot(scene: fn()) {
  _ = peer_address("tracking")
  scenarios.run(program.main, autostart: false, scene)
}

// The input for a parcel's scans at these places, such as "dock belt".
fn lines(parcel: Str, places: Str) -> Text {
  places.words()
    .map(place => {
      fields = json.object().put("parcel", parcel).put("event", "sorting").put("place", place)
      fields.put("time", "2027-03-01T08:00:00Z").finish() + "\n"
    })
    .join("")
}

fn run_arguments() -> Text { "run --state state --url {peer_address("tracking")}" }
fn forward(input: Str = "") -> CommandResult { run_command(run_arguments(), input) }
fn command(arguments: Str) -> CommandResult { run_command("--state state {arguments}") }
fn status() -> Text { command("status").stdout }

// Feeds in the scans, of which the service rejects those at these places.
fn park(input: Str, places: Str, reason: Str = "unknown place") {
  Peers.reasons = Map.of(places.words().list(), place => (copy place, copy reason))
  expect forward(input).exit_code == 3
}

// ## Choosing many

fn park_five() {
  park(lines("d", "belt dock") + lines("b", "belt") + lines("e", "belt7"), "belt belt7", "closed")
  park(lines("c", "dock belt") + lines("a", "gate belt"), "dock belt", "unknown")
}

fn parcels_in(report: Str) -> Text {
  report.lines().filter_map(line => line.strip_prefix("parked ")?.first_bytes(1)).join(" ")
}

test "--at and --reason choose by the rejected scan, and status previews the choice" {
  (options, chosen) = each(
    ("--at belt", "a b d"),
    ("--at dock", "c"),
    ("--reason closed", "b d e"),
    ("--at belt --reason closed", "b d"),
    ("--at dock --reason closed", ""),
    ("--at Belt", ""),
    ("--at gate", ""),
    ("--reason close", ""),
    ("--reason ''", ""),
  )
  at_depot(() => {
    park_five()
    preview = command("status {options}")
    expect preview.exit_code == 0 and parcels_in(preview.stdout) == chosen
    expect preview.stdout.starts_with("scans kept: 7, parcels parked: 5\n")
    expect preview.stdout.lines().size == 1 + 3 * chosen.words().count()

    result = command("release {options}")
    expect result.stdout == chosen.words().map(name => "release requested for {name}\n").join("")
    expect result.exit_code == Int(chosen == "")
    expect result.stderr.contains("no parked parcel") == (chosen == "")
    expect parcels_in(status().lines().filter(line => line.ends_with("requested)")).join("\n"))
      == chosen
  })
}

test "release --all requests every parked parcel, and fails if there's none" {
  at_depot(() => {
    park_five()
    expect command("release --all").stdout
      == ["a", "b", "c", "d", "e"].map(name => "release requested for {name}\n").join("")
    Peers.reasons.clear()
    expect forward().exit_code == 0 and command("release --all").exit_code == 1
  })
}

test "parcels have to be chosen in exactly one way" {
  at_depot(() => {
    park(lines("a", "belt"), "belt")
    for options in [
      "", "a --at belt", "a --reason x", "a --all", "--all --at belt", "--all --reason x",
    ] {
      expect command("release {options}").exit_code == 2
    }

    expect command("status --all").exit_code == 2 and not status().contains("requested")
  })
}
