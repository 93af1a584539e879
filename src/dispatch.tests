import ./samples { Parcel, scan }

const start = MonotonicTime.distant_past()
const refusal = Outcome.rejected(Rejection { reason: "unknown parcel", at: Moment.epoch() })
const outage = Outcome.unavailable("timed out")

fn dispatcher_with(senders: Size, queued: [Scan]) -> Dispatcher {
  var dispatcher = Dispatcher.new(Backlog.new(), senders, start)
  for each_scan in queued { dispatcher.add(each_scan, start) }
  dispatcher
}

// Sends the next scan as soon as it's due, and returns when that was.
fn Dispatcher.call(edit self, outcome: Outcome, chance: Int = 0) -> MonotonicTime {
  @mark_saved()
  now = @next_due() else panic("nothing is waiting")
  sent = @start_next(now) else panic("nothing is due")
  @finish(sent.scan.parcel, outcome, now, chance)
  now
}

test "waits double from a second up to a minute, less up to half" (chance: Int) {
  var dispatcher = dispatcher_with(1, [scan("a", 1), scan("a", 2)])
  for full_wait in [1s, 2s, 4s, 8s, 16s, 32s, 1m, 1m] {
    failed_at = dispatcher.call(outage, chance)
    expect dispatcher.next_due() is some(due) and full_wait / 2 <= due - failed_at <= full_wait
  }

  // The next scan doesn't inherit the wait.
  acknowledged_at = dispatcher.call(:acknowledged)
  expect dispatcher.call(outage, chance) == acknowledged_at
  expect dispatcher.next_due() is some(due) and due - acknowledged_at <= 1s
}

test "the wait grows after a rejection too" (chance: Int) {
  var dispatcher = dispatcher_with(1, [scan("a", 1)])
  for (outcome, full_wait) in [(refusal, 1s), (outage, 2s), (refusal, 4s)] {
    failed_at = dispatcher.call(outcome, chance)
    expect dispatcher.next_due() is some(due) and full_wait / 2 <= due - failed_at <= full_wait
  }
}

test "outages neither count as rejections nor wipe them out" {
  var dispatcher = dispatcher_with(1, [scan("a", 1)])
  for _ in 0..3 {
    for _ in 0..1000 { _ = dispatcher.call(outage) }
    expect not dispatcher.backlog.is_parked("a")
    _ = dispatcher.call(refusal)
  }

  expect dispatcher.backlog.is_parked("a") and dispatcher.is_idle()
}

test "failing scans take turns at half of the senders, and leave the rest for others" {
  (senders, share) = each((2, 1), (3, 1), (8, 4), (9, 4))
  var dispatcher = dispatcher_with(senders, List.filled_by(12, number => scan("p{number}", 1)))
  for _ in 0..12 { _ = dispatcher.call(outage) }

  now = start + 1m
  var retried = Set<Text>()
  for round in 0..12 / share {
    dispatcher.add(scan("good", round), now)
    dispatcher.mark_saved()
    var sent = List<Text>()
    while dispatcher.start_next(now) is some(next) { sent.push(next.scan.parcel) }
    expect sent.size == share + 1 and sent[share] == "good"

    // A scan that's kept back doesn't keep waking the worker.
    dispatcher.finish("good", :acknowledged, now, 0)
    expect dispatcher.next_due() is none
    for parcel in sent[..share] {
      dispatcher.finish(parcel, outage, now, 0)
      retried.add(parcel)
    }
  }

  expect retried.size == 12
}

// ## A model, written from the spec

type Step = add | acknowledge | reject | time_out | release | drop | correct | restart

type Senders = Int where 1 <= it <= 4

type Model {
  senders: Senders,
  unacknowledged: List<Scan> = [],
  in_flight: Set<Text> = Set(),
  rejections: Map<Text, Int> = Map(),
  failing: Set<Text> = Set(),
  withdrawn: Set<Text> = Set(),           // by identifier
  waiting_since: Map<Text, Int> = Map(),  // the step at which each parcel got its turn
}

fn Model.is_parked(self, parcel: Str) -> Bool { @rejections.get(parcel) == 3 }

fn Model.withdraw(edit self, parcel: Str, corrected: Scan?) -> Withdrawal {
  rejected =
    copy (@unacknowledged.first_where(left => left.parcel == parcel) else panic("it's parked"))
  @withdrawn.add(rejected.id)
  @unacknowledged.retain(left => left.id != rejected.id)
  @rejections.swap_remove(parcel)
  if corrected is some(replacement) {
    @withdrawn.swap_remove(replacement.id)
    @unacknowledged.insert(0, replacement)
  }

  Withdrawal { scan: rejected, reason: "unknown parcel", at: Moment.epoch(), corrected }
}

fn Model.give_turns(edit self, step_number: Int) {
  for left in @unacknowledged {
    if not @in_flight.has(left.parcel) and not @is_parked(left.parcel) {
      _ = @waiting_since.get_or_insert(left.parcel, step_number)
    }
  }
}

fn Model.has_sender_for(self, parcel: Str) -> Bool {
  if @in_flight.size == @senders { return false }
  if @senders == 1 or not @failing.has(parcel) { return true }
  @in_flight.intersection(@failing).size < @senders / 2
}

fn Model.may_send(self, candidate: Scan) -> Bool {
  @unacknowledged.first_where(other => other.parcel == candidate.parcel) == candidate
    and not @in_flight.has(candidate.parcel)
    and not @is_parked(candidate.parcel)
    and @has_sender_for(candidate.parcel)
}

test "the dispatcher sends all that the spec allows and nothing else" (
  senders: Senders,
  steps: List<(Parcel, Step)>,
) {
  check_against_model(senders, steps, number => number)
}

// Each step that's drawn comes after enough rejections to park its parcel, and scans are repeated.
test "the dispatcher sends just what the spec allows when parcels are often parked" (
  senders: Senders,
  steps: List<(Parcel, Step)>,
) {
  parking: List<Step> = [:add, :reject, :reject, :reject]
  all_steps =
    steps.flat_map(((which, step)) => (parking + [step]).map(each_step => (which, each_step)))
  check_against_model(senders, all_steps, number => number % 3)
}

// `scan_number` says which of its parcel's scans the step with that number adds, or corrects to.
fn check_against_model(senders: Senders, steps: [(Parcel, Step)], scan_number: fn(Int) -> Int) {
  var dispatcher = dispatcher_with(senders, []), model = Model { senders }
  var saved = Backlog.new(), now = start
  for number, (which, step) in steps {
    parcel = which.name
    given = scan(parcel, scan_number(number))
    match step {
      :add => {
        if not dispatcher.backlog.history.is_withdrawn(given) { dispatcher.add(given, now) }
        if not model.withdrawn.has(given.id) { model.unacknowledged.push(given) }
      }
      :acknowledge => if model.in_flight.swap_remove(parcel) {
        dispatcher.finish(parcel, :acknowledged, now, number)
        first = model.unacknowledged.find_where(other => other.parcel == parcel)
        model.unacknowledged.remove(first else panic("a scan was in flight"))
        model.failing.swap_remove(parcel)
        model.rejections.swap_remove(parcel)
      }
      :reject => if model.in_flight.swap_remove(parcel) {
        dispatcher.finish(parcel, refusal, now, number)
        model.rejections.increment(parcel)
        model.failing.swap_remove(parcel)
      }
      :time_out => if model.in_flight.swap_remove(parcel) {
        dispatcher.finish(parcel, outage, now, number)
        model.failing.add(parcel)
      }
      :release => if model.is_parked(parcel) {
        dispatcher.release(parcel, now)
        model.rejections.swap_remove(parcel)
      }
      :drop => if model.is_parked(parcel) { dispatcher.withdraw(model.withdraw(parcel, none), now) }
      :correct => if model.is_parked(parcel) {
        dispatcher.withdraw(model.withdraw(parcel, given), now)
      }
      :restart => {
        dispatcher = Dispatcher.new(saved, senders, now)
        model.in_flight.clear()
        model.failing.clear()
        model.waiting_since.clear()
      }
    }

    for change in dispatcher.unsaved { expect saved.apply(change) }
    dispatcher.mark_saved()
    expect saved == dispatcher.backlog
    expect saved.scan_count() == model.unacknowledged.size

    now += 2m  // Every wait is over before then.
    model.give_turns(number)
    while dispatcher.start_next(now) is some(Call { scan: sent, is_failing }) {
      expect model.may_send(sent) and is_failing == model.failing.has(sent.parcel)
      since = model.waiting_since.swap_remove(sent.parcel) else panic("it was waiting")
      expect model.waiting_since.all((other, at) => at >= since or not model.has_sender_for(other))
      model.in_flight.add(sent.parcel)
    }

    expect not model.unacknowledged.any(left => model.may_send(left))
    expect dispatcher.is_idle() == model.unacknowledged.all(left => model.is_parked(left.parcel))
  }
}
