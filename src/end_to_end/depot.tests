// The harness for the tests in this folder. They run the real main against a fake tracking service,
// with a simulated disk, network and clock.
import json { Json }
import server/scenarios {
  CommandResult, FakeResponse, HostProcess, PeerRequest, Peers, main_host, peer_address,
  run_command, start_command,
}
import ../journal
import ../main as program
import ../requests
import ../samples { line_at }
import ../scans { Scan }

with scenarios, Peers = Tracker {}

// ## The fake service

// It calls each scan by its place. It expects numbered scans, such as "a2", and checks their order
// and their identifiers at every call. Tests that withdraw or rename scans have to turn that off.
pub shared type Tracker {
  pub expects_numbered_scans: Bool = true,

  // How it answers
  pub refused: Set<Text> = Set(),                        // the scans that it rejects
  pub reason: List<u8> = copy `"unknown parcel"`.bytes,  // as JSON
  pub prefix: Text = "",                                 // what comes before each verdict
  pub faults: Map<Text, FakeResponse> = Map(),           // what these get in place of a verdict

  // What it has seen, in order
  pub calls: List<Text> = [],        // each call's scan
  pub bodies: List<Text> = [],       // each call's body
  pub delivered: List<Text> = [],    // the scans that it accepted, with repeats
  pub recorded: List<Text> = [],     // the same, without repeats
  pub ids: Map<Text, Text> = Map(),  // the numbered scans, by identifier
}

pub Tracker is Peers {
  fn respond(edit self, request: PeerRequest) -> FakeResponse {
    (id, place) = (request.text_at("id"), request.text_at("place"))
    expect request.route == ["POST", "scans"] and request.header("idempotency-key") == id
    @calls.push(place)
    @bodies.push(request.body)
    if @expects_numbered_scans { @check_numbered(id, request.text_at("parcel"), place) }

    if @faults.get(place) is some(fault) { return fault }
    if @refused.has(place) {
      binary_body = concat([@prefix, `{"rejected":"`, id, `","reason":`, @reason, `}`])
      return FakeResponse { status: 422, binary_body }
    }

    @delivered.push(place)
    @recorded.push_unique(place)
    FakeResponse { body: @prefix + json.object().put("accepted", id).finish() }
  }
}

fn Tracker.check_numbered(edit self, id: Str, parcel: Str, name: Str) {
  // A scan always has the same identifier, which no other has.
  expect @ids.get_or_insert(id, name) == name
  expect @ids.count((_, other) => other == name) == 1

  // It never comes before the previous one.
  number = name.trim_prefix(parcel).to_int() else panic("a sample's place ends in its number")
  expect number == 1 or @recorded.has("{parcel}{number - 1}")
}

// Each scan that was accepted, once and sorted.
pub fn recorded() -> Text { Peers.recorded.sorted().join(" ") }

// Each scan that was accepted, in order and with repeats.
pub fn delivered() -> Text { Peers.delivered.join(" ") }

pub fn calls_with(place: Str) -> Int { Peers.calls.count(call => call == place) }

// ## Running the worker

pub fn at_depot(scene: fn()) {
  _ = peer_address("tracking")
  scenarios.run(program.main, autostart: false, scene)
}

fn run_arguments() -> Text { "run --state state --url {peer_address("tracking")}" }

// Runs a worker to its end.
pub fn forward(input: [u8] = [], options: Str = "") -> CommandResult {
  run_command("{run_arguments()} {options}", input)
}

// Starts a worker whose input stays open.
pub fn start_worker(input: Str = "", options: Str = "") -> HostProcess {
  process = start_command("{run_arguments()} {options}")
  process.type_text(input)
  process
}

// Runs a worker to its end, and returns the identifiers that it sent.
pub fn sent_by_a_run(exit_code: Int, input: Str = "", options: Str = "") -> List<Text> {
  Peers.bodies.clear()
  expect forward(input, options).exit_code == exit_code
  Peers.bodies.map(body => json.decode<Scan>(body).id)
}

// Feeds in the scans, of which the service rejects those at these places.
pub fn park(input: Str, places: Str, reason: Str = "unknown place") {
  Peers.refused = Set.of(places.words().map(place => copy place))
  Peers.reason = json.quote(reason).into_bytes()
  expect forward(input).exit_code == 3
}

// ## The operator's commands

pub fn command(arguments: Str) -> CommandResult { run_command("--state state {arguments}") }
pub fn status() -> Text { command("status").stdout }

pub type Action = dropped | corrected
pub data HistoryLine is Json { action: Action, at: Moment, reason: Text, scan: Scan, to: Scan? }

pub fn history() -> List<HistoryLine> {
  result = command("history")
  expect result.exit_code == 0
  result.stdout.lines().map(line => json.decode_strict<HistoryLine>(line))
}

// The identifier of the parcel's scan at this place.
pub fn id_of(parcel: Str, place: Str) -> Text { scans.parse(line_at(parcel, place)).id }

// Where a request for this parked parcel is kept.
pub fn request_file(parcel: Str) -> Text {
  saved = main_host().run_function(() => journal.read("state"))
  "state/releases/{requests.name_for(saved.lanes[parcel]) else panic("it's parked")}"
}
