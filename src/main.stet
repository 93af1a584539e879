// forwarder run --state FOLDER --url URL [--senders N] [--rename OLD=NEW]...
// forwarder status --state FOLDER [FILTER]
// forwarder release --state FOLDER (PARCEL... | FILTER | --all)
// forwarder drop --state FOLDER (PARCEL... | FILTER)
// forwarder correct --state FOLDER (PARCEL... | FILTER)
//   [--place PLACE] [--event EVENT] [--time TIME]
// forwarder history --state FOLDER
//
// A FILTER is --at PLACE, --reason TEXT or both.
//
// Forwards the parcel scans on standard input to a tracking service.
import cli
import io
import settings
import sockets
import system
import time
import ./choice { Choice, Filter }
import ./half_line
import ./journal
import ./operator
import ./renames { Renames }
import ./requests
import ./scans { Correction, Event, Name }
import ./tracking
import ./worker

// Nothing but the operator's commands makes a request.
claim never uses requests.save except [operator.ask]

// The state folder may hold other people's files, so only these few functions can change any.
claim never uses files except [
  files.read,
  half_line.save,
  half_line.load_and_remove,
  journal.open,
  journal.Journal.save,
  journal.Journal.secure,
  requests.lock,
  requests.save,
  requests.remove,
]

// Forwards parcel scans to a tracking service, in order for each parcel.
data Options {
  state: cli.File,  // where unfinished work is kept
  command: Command,
}

type Command =
  | run(Run)        // forward the scans on standard input, one JSON object to a line
  | status(Filter)  // count the unacknowledged scans, and list the parked parcels
  // let parked parcels be sent again, by name or rejected scan's id
  | release(parcels: List<Text>, Filter, Release)
  // withdraw parked parcels' rejected scans, so that their later scans go out
  | drop(parcels: List<Text>, Filter)
  // withdraw parked parcels' rejected scans, and send corrected ones in their place
  | correct(parcels: List<Text>, Filter, Correct)
  | history  // print every withdrawal, oldest first, one JSON object to a line

data Run {
  url: cli.Setting,            // the tracking service's address
  senders: Senders = 8,        // how many calls may be in flight at once
  rename: List<(Text, Text)>,  // give the place NEW to each scan that's read with the place OLD
}

data Release {
  all: Bool,  // choose every parked parcel
}

data Correct {
  place: Text?,           // the right place
  event: Event?,          // the right event
  time: time.Timestamp?,  // the right time, in RFC 3339
}

Options is cli.Cli { state as "--state FOLDER", command as "COMMAND" }
Run is cli.Cli { url as "--url URL", rename as "--rename OLD=NEW" }

Correct is cli.Cli {
  place as "--place PLACE", event as "--event", time as "--time TIME"
}

// Each sender needs a connection, and many systems allow a process only 1,024 open files.
type Senders = Int where 1 <= it <= 1000

// How long a shutdown may take before the process is ended regardless.
const grace = 30s

const failed: u8 = 1
const needs_attention: u8 = 3

fn run(folder: Path, options: Run) -> u8 {
  url = settings.parse_url(options.url.setting()) else return refuse("--url isn't an HTTP address")
  service = tracking.at(url) catch e { return refuse("--url can't be used: {e}") }
  renames = options.renames()
  (summary, signal) = sockets.until_signal([:term, :int, :hup], grace, () => {
    worker.run(folder, service, options.senders, renames)
  })

  Log.line(
    "scans delivered: {summary.delivered}, scans kept: {summary.kept}, parcels parked: {summary.parked_parcels}, lines skipped: {summary.skipped_lines}"
  )
  exit_code(summary, was_stopped: signal is not none)
}

fn exit_code(summary: worker.Summary, was_stopped: Bool) -> u8 {
  // A run that wasn't stopped only reports success if it left no parked parcel or skipped line.
  claim (result == 1) == (summary.input is :broken)
  claim if summary.input is not :broken {
    is_clean = summary.parked_parcels <= 0 and summary.skipped_lines <= 0
    result == if was_stopped or is_clean { 0 } else { 3 }
  }

  if summary.input is :broken { return failed }
  if was_stopped { return 0 }  // A supervisor would take anything else for a failed stop.
  if summary.parked_parcels > 0 or summary.skipped_lines > 0 { needs_attention } else { 0 }
}

fn invalid(message: LogLine) -> cli.Error { cli.invalid("forwarder", message) }
fn refuse(message: LogLine) -> u8 { cli.report(invalid(message)) }

// An argument needn't be UTF-8, but a line of input has to be.
fn parse_place(label: LogLine, typed: Str) -> Name {
  place = system.raw_name_bytes(typed).into_text() else fail invalid("{label} isn't UTF-8")
  Name.of(place) else fail invalid("{label} can't be blank")
}

fn Run.renames(self) -> Renames {
  pairs = @rename.map(((from, to)) => {
    (parse_place("--rename: OLD", from), parse_place("--rename: NEW", to))
  })

  Renames.new(pairs) catch e { fail invalid("--rename: {e}") }
}

fn Correct.correction(self) -> Correction {
  var correction = Correction { event: @event, time: @time }
  if @place is some(typed) { correction.place = parse_place("--place", typed) }
  if correction == Correction {} { fail invalid("correct needs --place, --event or --time") }
  correction
}

// Refuses a command line that doesn't choose parcels in exactly one way.
fn choose(parcels: [Text], filter: Filter, all: Bool = false) -> Choice {
  is_named = not parcels.is_empty()
  if Int(is_named) + Int(filter != Filter {}) + Int(all) != 1 {
    fail invalid("choose parcels in one way: by name, by --at and --reason, or by release --all")
  }

  if is_named { :named(parcels) } else { :matching(filter) }
}

// Whether the choice is the one that was typed. Only --all may choose every parked parcel.
spec fn is_as_typed(choice: Choice, parcels: [Text], filter: Filter, all: Bool) -> Bool {
  match choice {
    :named(names) => names == parcels
    :matching(wanted) => wanted == filter and (all or filter != Filter {})
  }
}

fn perform(folder: Path, command: Command) -> u8 {
  // A request is of its command's own kind, and for the parcels that were chosen.
  claim before operator.ask(_, choice, request) {
    match request {
      :release => command is :release(parcels, filter, options)
        and is_as_typed(choice, parcels, filter, options.all)
      :drop => command is :drop(parcels, filter) and is_as_typed(choice, parcels, filter, false)
      :correct(correction) => command is :correct(parcels, filter, options)
        and is_as_typed(choice, parcels, filter, false)
        and last Correct.correction(given) returned made
        and (given, made) == (options, correction)
    }
  }

  match command {
    :run(options) => return run(folder, options)
    :status(filter) => operator.print_status(folder, filter)
    :history => operator.print_history(folder)
    :release(parcels, filter, options) =>
      operator.ask(folder, choose(parcels, filter, options.all), :release)
    :drop(parcels, filter) => operator.ask(folder, choose(parcels, filter), :drop)
    :correct(parcels, filter, options) => {
      correction = options.correction()
      operator.ask(folder, choose(parcels, filter), :correct(correction))
    }
  }

  0
}

// Refuses an option that's given twice, other than --rename.
fn read_options() -> Options {
  options = cli.read<Options>("forwarder", reject_repeats: true)
  if options.command is :release(_, _, _) and times_given("--all") > 1 {
    fail invalid("--all was given twice")
  }

  options
}

// The options library only refuses the repeat of an option that takes a value, so a flag has to be
// counted here. The library could count it, but --help would then say that it can be repeated.
fn times_given(flag: Str) -> Int {
  words = Env.args()
  options_end = words.find_where(word => word == "--") else words.size  // Parcels' names follow.
  words[..options_end].count(word => word == flag)
}

fn main() -> u8 {
  options = read_options() catch e { return cli.report(e) }
  perform(options.state.path(), options.command) catch e {
    if e is cli.Error(refusal) { cli.report(refusal) } else { io.report(failed, "forwarder: {e}") }
  }
}
