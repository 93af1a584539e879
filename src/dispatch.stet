// Decides which scan goes out next, and what follows from the service's answer. It uses no ports:
// the worker tells it the time, makes the calls and saves the changes.
import backoff
import ./backlog { Backlog, Change, Rejection, leads_to, left_after, max_rejections }
import ./scans { Scan }
import ./turn_queue { Turn, TurnQueue }
import ./withdrawals { Withdrawal }

const first_wait = 1s
const longest_wait = 1m

// How a call ended. `unavailable` is anything but the service's own verdict on the scan.
pub type Outcome = acknowledged | rejected(Rejection) | unavailable(reason: Text)

// A scan to send. It's failing if its last call in this run ended in an outage.
pub data Call { scan: Scan, is_failing: Bool }

// A parcel that's parked or waiting for a retry doesn't occupy a sender.
pub type Dispatcher {
  pub readonly backlog: Backlog,
  pub readonly unsaved: List<Change>,  // what has happened to the backlog since it was last saved
  pub readonly saved: ProofOnly<Backlog>,  // the backlog as it was then
  senders: Size,
  turns: TurnQueue,
  in_flight: Map<Text, Turn>,
  failing_calls: Size,  // how many of those in flight are for failing scans
}
  // Every parcel that has scans and isn't parked is either in flight or has exactly one turn to
  // come, and no other parcel is. So none is forgotten, and none is sent by two senders at once.
  claim every parcel: Text {
    @turns.count_of(parcel) + Int(@in_flight.has(parcel)) == Int(is_sendable(@backlog, parcel))
  }
  claim @in_flight.size <= @senders
  claim every method { @senders == old @senders }

  // Failing scans never take more than half of the senders, unless there's only one.
  claim @failing_calls == @in_flight.values().count(turn => turn.is_failing)
  claim if @senders >= 2 { @failing_calls * 2 <= @senders }

  // The backlog never changes without a note of it, so saving `unsaved` is enough.
  claim leads_to(@saved, @unsaved, @backlog)

  // A parked parcel stays parked, with all its scans, whatever happens but a release or a
  // withdrawal.
  claim every method except [release, withdraw] {
    every parcel: Text {
      if (old @backlog).rejection_count(parcel) >= max_rejections {
        @backlog.rejection_count(parcel) >= max_rejections
          and (old @backlog).scans_of(parcel).is_prefix_of(@backlog.scans_of(parcel))
      }
    }
  }

  // Nothing else withdraws a scan or brings one back.
  claim every method except [withdraw] { @backlog.history.entries == old @backlog.history.entries }

spec fn is_sendable(pending: Backlog, parcel: Str) -> Bool {
  pending.scans_of(parcel).size > 0 and pending.rejection_count(parcel) < max_rejections
}

// Whether the parcel has a turn that falls due no later than `time`.
spec fn is_due(turns: TurnQueue, parcel: Str, time: MonotonicTime) -> Bool {
  any turn in turns.items() { turn.parcel == parcel and turn.due <= time }
}

// Whether the parcel is waiting with a scan that counts as failing.
spec fn waits_as_failing(turns: TurnQueue, parcel: Str) -> Bool {
  any turn in turns.items() { turn.parcel == parcel and turn.is_failing }
}

// Whether every other parcel still has the turn that it had, so that none was put off.
spec fn keeps_other_turns(parcel: Str, before: TurnQueue, after: TurnQueue) -> Bool {
  every turn in before.items() { turn.parcel == parcel or after.items().has(turn) }
}

// Takes up a saved backlog, all of which is due at once unless it's parked.
pub fn Dispatcher.new(take saved: Backlog, senders: Size, now: MonotonicTime) -> Dispatcher {
  claim result.backlog == old saved and result.in_flight.is_empty() and result.senders == senders
  claim every parcel: Text { not waits_as_failing(result.turns, parcel) }
  claim every parcel: Text {
    if is_sendable(result.backlog, parcel) { is_due(result.turns, parcel, now) }
  }

  var turns = TurnQueue.new()
  for parcel, lane in saved.lanes {
    if not lane.is_parked() { turns.push(Turn { parcel, due: now, failures: 0 }) }
  }

  Dispatcher {
    backlog: saved,
    unsaved: [],
    saved: proof_only(saved),
    senders,
    turns,
    in_flight: Map(),
    failing_calls: 0,
  }
}

pub fn Dispatcher.add(edit self, scan: Scan, now: MonotonicTime) {
  require not @backlog.history.is_withdrawn(scan)
  claim @backlog.scans_of(scan.parcel) == (old @backlog).scans_of(scan.parcel) + [scan]
  claim @backlog.rejection_count(scan.parcel) == (old @backlog).rejection_count(scan.parcel)
  claim changes_only(scan.parcel, old @backlog, @backlog)
  claim @in_flight == old @in_flight
  claim @unsaved == old @unsaved + [:added(scan)]

  // A parcel's first scan is due at once, and a later one changes nobody's turn.
  claim if (old @backlog).scans_of(scan.parcel).size == 0 {
    is_due(@turns, scan.parcel, now)
      and not waits_as_failing(@turns, scan.parcel)
      and keeps_other_turns(scan.parcel, old @turns, @turns)
  } else {
    identical(@turns, old @turns)
  }

  if not @backlog.lanes.has(scan.parcel) {
    @turns.push(Turn { parcel: scan.parcel, due: now, failures: 0 })
  }

  record(edit @backlog, edit @unsaved, :added(scan))
}

// Returns a scan to send, if one is due and may have a sender. It's in flight until `finish`.
pub fn Dispatcher.start_next(edit self, now: MonotonicTime) -> Call? {
  proved require @unsaved.is_empty()

  // It's the oldest scan that its parcel has left, and that parcel is neither busy nor parked.
  claim if result is some(Call { scan, .. }) {
    @backlog.scans_of(scan.parcel).first() == scan
      and not (old @in_flight).has(scan.parcel)
      and @backlog.rejection_count(scan.parcel) < max_rejections
  }

  claim if result is some(call) { not @backlog.history.is_withdrawn(call.scan) }

  // Nothing holds up a parcel but its own wait, and the calls that are in flight.
  claim (result is not none)
    == old (any turn in @turns.items() { turn.due <= now and @has_sender_for(turn) })

  // Of the parcels that may go, the one that has been due for longest is first, so none is starved.
  claim if result is some(Call { scan, .. }) {
    is_due(old @turns, scan.parcel, now)
      and keeps_other_turns(scan.parcel, old @turns, @turns)
      and every turn in @turns.items() {
        if (old self).has_sender_for(turn) { is_due(old @turns, scan.parcel, turn.due) }
      }
  } else {
    identical(@turns, old @turns)
  }

  // A failing scan's call counts toward their limit, and no other does.
  claim if result is some(call) {
    call.is_failing == waits_as_failing(old @turns, call.scan.parcel)
      and @in_flight.get(call.scan.parcel)?.is_failing == call.is_failing
  }

  claim every parcel, turn in old @in_flight { @in_flight.get(parcel) == turn }
  claim every parcel: Text {
    @in_flight.has(parcel) == ((old @in_flight).has(parcel) or result?.scan.parcel == parcel)
  }

  claim @backlog == old @backlog and @unsaved.is_empty()

  if (try @next_due()) > now { return none }
  turn = @turns.pop(@has_room_for_failing()) else panic("a turn is due")
  if turn.is_failing { @failing_calls += 1 }
  scan = copy @backlog.lanes[turn.parcel].scans[0]
  call = Call { scan, is_failing: turn.is_failing }
  @in_flight[call.scan.parcel] = turn
  call
}

// Takes the outcome of the call that's in flight for this parcel. `chance` is a random number,
// which spreads out the retries of calls that failed together.
pub fn Dispatcher.finish(
  edit self,
  parcel: Str,
  outcome: Outcome,
  now: MonotonicTime,
  chance: Int,
) {
  require @in_flight.has(parcel)
  spec before = old @backlog

  // Only an acknowledgment removes a scan, and only a rejection counts toward parking.
  claim match outcome {
    :acknowledged => @backlog.scans_of(parcel) == before.scans_of(parcel)[1..]
      and @backlog.rejection_count(parcel) == 0
    :rejected(_) => @backlog.scans_of(parcel) == before.scans_of(parcel)
      and @backlog.rejection_count(parcel) == before.rejection_count(parcel) + 1
    :unavailable(_) => @backlog == before and is_sendable(@backlog, parcel)
  }

  claim @unsaved
    == old @unsaved + match outcome {
      :acknowledged => [:acknowledged(parcel, before.scans_of(parcel)[0].id)]
      :rejected(rejection) => [:rejected(parcel, rejection)]
      :unavailable(_) => []
    }

  // The scan after an acknowledgment is due at once, and a retry within a minute.
  claim if is_sendable(@backlog, parcel) {
    is_due(@turns, parcel, if outcome is :acknowledged { now } else { now + 1m })
  }

  // A scan is failing exactly when its last call ended in an outage.
  claim waits_as_failing(@turns, parcel) == (outcome is :unavailable(_))

  claim keeps_other_turns(parcel, old @turns, @turns)
  claim changes_only(parcel, before, @backlog)
  claim every other: Text {
    @in_flight.get(other) == if other == parcel { none } else { (old @in_flight).get(other) }
  }

  turn = @in_flight.swap_remove(parcel) else panic("the parcel is in flight")
  if turn.is_failing { @failing_calls -= 1 }
  match outcome {
    :acknowledged => {
      id = copy @backlog.lanes[parcel].scans[0].id
      record(edit @backlog, edit @unsaved, :acknowledged(parcel, id))
    }
    :rejected(rejection) => record(edit @backlog, edit @unsaved, :rejected(parcel, rejection))
    :unavailable(_) => {}
  }

  if not @backlog.lanes.has(parcel) or @backlog.is_parked(parcel) { return }
  next = if outcome is :acknowledged {
    Turn { parcel, due: now, failures: 0 }
  } else {
    failures = turn.failures + 1
    is_failing = outcome is :unavailable(_)
    Turn { parcel, due: now + retry_wait(failures, chance), failures, is_failing }
  }

  @turns.push(next)
}

// Gives a parked parcel a fresh start, from the scan that was rejected.
pub fn Dispatcher.release(edit self, parcel: Str, now: MonotonicTime) {
  require @backlog.is_parked(parcel)
  claim @backlog.scans_of(parcel) == (old @backlog).scans_of(parcel)
  claim @backlog.rejection_count(parcel) == 0
  claim changes_only(parcel, old @backlog, @backlog)
  claim @in_flight == old @in_flight
  claim @unsaved == old @unsaved + [:released(parcel)]
  claim is_due(@turns, parcel, now) and keeps_other_turns(parcel, old @turns, @turns)
  claim not waits_as_failing(@turns, parcel)

  record(edit @backlog, edit @unsaved, :released(parcel))
  @turns.push(Turn { parcel, due: now, failures: 0 })
}

// Takes a parked parcel's rejected scan out, and lets the parcel go on from any corrected one.
pub fn Dispatcher.withdraw(edit self, withdrawal: Withdrawal, now: MonotonicTime) {
  require @backlog.is_parked(withdrawal.scan.parcel)
  require @backlog.lanes[withdrawal.scan.parcel].scans[0] == withdrawal.scan
  spec parcel = withdrawal.scan.parcel
  claim @backlog.scans_of(parcel) == left_after(withdrawal, (old @backlog).scans_of(parcel))
  claim @backlog.rejection_count(parcel) == 0
  claim @backlog.history.entries == old @backlog.history.entries + [withdrawal]
  claim changes_only(parcel, old @backlog, @backlog)
  claim @in_flight == old @in_flight
  claim @unsaved == old @unsaved + [:withdrawn(withdrawal)]
  claim if @backlog.scans_of(parcel).size > 0 { is_due(@turns, parcel, now) }
  claim keeps_other_turns(parcel, old @turns, @turns) and not waits_as_failing(@turns, parcel)

  record(edit @backlog, edit @unsaved, :withdrawn(withdrawal))
  if @backlog.lanes.has(withdrawal.scan.parcel) {
    @turns.push(Turn { parcel: withdrawal.scan.parcel, due: now, failures: 0 })
  }
}

// When `start_next` will have a scan, or none if no scan that's waiting may have a sender.
pub fn Dispatcher.next_due(self) -> MonotonicTime? {
  claim every turn in @turns.items() {
    if @has_sender_for(turn) { result is some(due) and due <= turn.due }
  }

  if @in_flight.size < @senders { @turns.next_due(@has_room_for_failing()) } else { none }
}

fn Dispatcher.has_room_for_failing(self) -> Bool { @failing_calls < max(@senders / 2, 1) }

// Whether a sender is free, and taking it would leave failing scans with no more than half.
spec fn Dispatcher.has_sender_for(self, turn: Turn) -> Bool {
  @in_flight.size < @senders
    and (not turn.is_failing or @senders == 1 or (@failing_calls + 1) * 2 <= @senders)
}

// True if all that's left, if anything, is parked.
pub fn Dispatcher.is_idle(self) -> Bool {
  claim result == every parcel: Text { not is_sendable(@backlog, parcel) }

  prove if @turns.items().first() is some(turn) { is_sendable(@backlog, turn.parcel) }
  @in_flight.is_empty() and @turns.is_empty()
}

pub fn Dispatcher.mark_saved(edit self) {
  claim identical(self, Dispatcher { ..old self, unsaved: [], saved: proof_only(old @backlog) })

  @unsaved.clear()
  @saved = proof_only(@backlog)
}

spec fn changes_only(parcel: Str, before: Backlog, after: Backlog) -> Bool {
  every other: Text {
    other == parcel or after.lanes.get(other) == before.lanes.get(other)
  }
}

fn record(edit pending: Backlog, edit unsaved: List<Change>, take change: Change) {
  if not pending.apply(change) { panic("the dispatcher's changes fit its backlog") }
  unsaved.push(change)
}

fn retry_wait(failures: Int, chance: Int) -> Duration {
  backoff.with_jitter(backoff.delay_after(failures, first_wait, longest_wait), chance)
}
