// The scans that haven't been acknowledged yet, in order for each parcel, and those that were
// withdrawn. This is all that's saved, and it only changes by `apply`, both as the worker runs and
// as it reads its journal back.
import bytes { Bytes }
import ./scans { Scan }
import ./withdrawals { History, Withdrawal, of_parcel, stays_withdrawn }

// A parcel is parked once the service has rejected its first scan this many times.
pub const max_rejections = 3

pub data Rejection { reason: Text, at: Moment }

pub type Change =
  | added(Scan)
  | acknowledged(parcel: Text, scan_id: Text)
  | rejected(parcel: Text, Rejection)
  | released(parcel: Text)
  | withdrawn(Withdrawal)
  | remembered(Withdrawal)  // an earlier withdrawal, which a compaction puts before the scans

pub Change is Bytes

pub fn Change.parcel(self) -> Str {
  match self {
    :added(scan) => scan.parcel
    :acknowledged(parcel, _) | :rejected(parcel, _) | :released(parcel) => parcel
    :withdrawn(withdrawal) | :remembered(withdrawal) => withdrawal.scan.parcel
  }
}

// One parcel's scans, oldest first, and the rejections of the oldest since it was last released.
pub data Lane { scans: Deque<Scan> = Deque(), rejections: List<Rejection> = [] }

pub fn Lane.is_parked(self) -> Bool { @rejections.size >= max_rejections }

// Why a parcel is parked: its rejected scan, and the latest rejection of that.
pub data Parking { scan: read Scan, rejection: read Rejection }

pub fn Lane.parking(self) -> Parking {
  require @is_parked()

  Parking { scan: @scans[0], rejection: @rejections[@rejections.size - 1] }
}

pub type Backlog {
  pub readonly lanes: Map<Text, Lane> = Map(),
  pub readonly history: History = History.new(),
}
  claim every parcel, lane in @lanes {
    lane.scans.size > 0 and every scan in lane.scans.items() { scan.parcel == parcel }
  }

  // A scan isn't held while it's withdrawn, and so can't go out.
  claim every _, lane in @lanes {
    every scan in lane.scans.items() { not @history.is_withdrawn(scan) }
  }

pub fn Backlog.new() -> Backlog { Backlog {} }

pub spec fn Backlog.scans_of(self, parcel: Str) -> [Scan] {
  if @lanes.get(parcel) is some(lane) { lane.scans.items() } else { [] }
}

pub spec fn Backlog.rejection_count(self, parcel: Str) -> Int {
  if @lanes.get(parcel) is some(lane) { lane.rejections.size } else { 0 }
}

// All that's held for one parcel. The claims about saving compare backlogs by this.
pub spec data Held {
  scans: List<Scan> = [],
  rejections: List<Rejection> = [],
  withdrawals: List<Withdrawal> = [],
}

pub spec fn Backlog.held(self, parcel: Str) -> Held {
  history = Held { withdrawals: of_parcel(@history.entries, parcel) }
  lane = @lanes.get(parcel) else return history
  Held { ..history, scans: lane.scans.items(), rejections: lane.rejections }
}

// A withdrawal takes out every copy of its scan, and puts any corrected one at the front.
pub spec fn left_after(withdrawal: Withdrawal, scans: [Scan]) -> [Scan] {
  others = scans.filter(scan => scan != withdrawal.scan)
  if withdrawal.corrected is some(corrected) { [corrected] + others } else { others }
}

// What one of the parcel's own changes leaves, or none if the change doesn't fit.
pub spec fn Held.after(self, change: Change) -> Held? {
  if not @fits(change) { return none }
  match change {
    :added(scan) => Held { ..self, scans: @scans + [scan] }
    :acknowledged(_, _) => Held { ..self, scans: @scans[1..], rejections: [] }
    :rejected(_, rejection) => Held { ..self, rejections: @rejections + [rejection] }
    :released(_) => Held { ..self, rejections: [] }
    :withdrawn(withdrawal) => Held {
      scans: left_after(withdrawal, @scans),
      withdrawals: @withdrawals + [withdrawal],
    }
    :remembered(withdrawal) => Held { ..self, withdrawals: @withdrawals + [withdrawal] }
  }
}

pub spec fn Held.fits(self, change: Change) -> Bool {
  match change {
    :added(scan) => not stays_withdrawn(@withdrawals, scan)
    :acknowledged(_, id) => @scans.size > 0 and @scans[0].id == id
    :rejected(_, _) | :released(_) => @scans.size > 0
    :withdrawn(withdrawal) =>
      @rejections.size >= max_rejections and @scans.first() == withdrawal.scan
    :remembered(_) => @scans.size == 0
  }
}

// What a series of changes leaves of a parcel, or none if one of its changes doesn't fit.
pub spec fn replayed(start: Held, changes: [Change], parcel: Str) -> Held? {
  change = changes.last() else return start
  before = try replayed(start, changes[..changes.size - 1], parcel)
  if change.parcel() == parcel { before.after(change) } else { before }
}

// It makes no difference how a series of changes is divided into records.
pub proof fn replays_in_parts(start: Held, first: [Change], rest: [Change], parcel: Str) {
  claim replayed(start, first + rest, parcel) == match replayed(start, first, parcel) {
    some(midway) => replayed(midway, rest, parcel)
    none => none
  }
}

// Whether all the changes fit, and give each parcel all that it has in `after`, in order.
pub spec fn leads_to(before: Backlog, changes: [Change], after: Backlog) -> Bool {
  every parcel: Text {
    replayed(before.held(parcel), changes, parcel) == after.held(parcel)
  }
}

// Returns false, and changes nothing, if the change doesn't fit, as when it's about a scan that
// isn't first in line.
pub fn Backlog.apply(edit self, change: Change) -> Bool {
  spec name = change.parcel()
  spec before = (old self).scans_of(name)

  claim result == match change {
    :added(scan) => not (old @history).is_withdrawn(scan)
    :acknowledged(_, id) => before.size > 0 and before[0].id == id
    :rejected(_, _) | :released(_) => before.size > 0
    :withdrawn(withdrawal) => (old self).is_parked(name) and before[0] == withdrawal.scan
    :remembered(_) => before.size == 0
  }

  // A scan joins at the back, and only leaves from the front, when it's acknowledged, or else by
  // a withdrawal of that very scan.
  claim @scans_of(name) == match change {
    :added(scan) if result => before + [scan]
    :withdrawn(withdrawal) if result => left_after(withdrawal, before)
    :acknowledged(_, _) if result => before[1..]
    else => before
  }

  claim @rejection_count(name) == match change {
    :rejected(_, _) if result => (old self).rejection_count(name) + 1
    :acknowledged(_, _) | :released(_) | :withdrawn(_) if result => 0
    else => (old self).rejection_count(name)
  }

  // A withdrawal joins the history as it's carried out, and nothing ever leaves it.
  claim @history.entries == match change {
    :withdrawn(withdrawal) | :remembered(withdrawal) if result =>
      old @history.entries + [withdrawal]
    else => old @history.entries
  }

  claim (old self).held(name).after(change) == if result { some(@held(name)) } else { none }
  claim every other: Text {
    other == name or @lanes.get(other) == (old @lanes).get(other)
  }

  match change {
    :added(scan) => {
      if @history.is_withdrawn(scan) { return false }
      @lanes.get_or_insert(scan.parcel, Lane {}).scans.push_back(scan)
    }
    :acknowledged(parcel, id) => {
      edit lane = @lanes.get(parcel) else return false
      if lane.scans[0].id != id { return false }
      lane.scans.pop_front()
      lane.rejections.clear()
      if lane.scans.is_empty() { @lanes.swap_remove(parcel) }
    }
    :rejected(parcel, rejection) => {
      edit lane = @lanes.get(parcel) else return false
      lane.rejections.push(rejection)
    }
    :released(parcel) => {
      edit lane = @lanes.get(parcel) else return false
      lane.rejections.clear()
    }
    :withdrawn(withdrawal) => {
      edit lane = @lanes.get(withdrawal.scan.parcel) else return false
      if not lane.is_parked() or lane.scans[0] != withdrawal.scan { return false }
      lane.withdraw(withdrawal)
      if lane.scans.is_empty() { @lanes.swap_remove(withdrawal.scan.parcel) }
      @history.add(withdrawal)
    }
    :remembered(withdrawal) => {
      if @lanes.has(withdrawal.scan.parcel) { return false }
      @history.add(withdrawal)
    }
  }

  true
}

fn Lane.withdraw(edit self, withdrawal: Withdrawal) {
  claim @scans.items() == left_after(withdrawal, old @scans.items()) and @rejections.is_empty()
  claim every scan in @scans.items() {
    withdrawal.corrected == scan or (scan != withdrawal.scan and (old @scans).items().has(scan))
  }

  @scans.retain(scan => scan != withdrawal.scan)
  if withdrawal.corrected is some(corrected) { @scans.push_front(corrected) }
  @rejections.clear()
}

pub fn Backlog.is_parked(self, parcel: Str) -> Bool {
  @lanes.get(parcel) is some(lane) and lane.is_parked()
}

pub fn Backlog.scan_count(self) -> Int {
  var count = 0
  for _, lane in @lanes { count += lane.scans.size }
  count
}

pub fn Backlog.parked_count(self) -> Int { @lanes.count((_, lane) => lane.is_parked()) }

// Passes on a series of changes that builds this backlog from an empty one. The result lists them.
pub fn Backlog.rebuild(self, emit: fn(Change)) -> ignorable ProofOnly<List<Change>> {
  claim every parcel: Text { replayed(Held {}, result, parcel) == @held(parcel) }

  var passed: ProofOnly<List<Change>> = proof_only([])
  for at, withdrawal in @history.entries {
    invariant every parcel: Text {
      replayed(Held {}, passed, parcel)
        == Held { withdrawals: of_parcel(@history.entries[..at], parcel) }
    }

    pass_on(:remembered(withdrawal), emit, edit passed)
  }

  for parcel, lane in @lanes {
    invariant every other: Text {
      replayed(Held {}, passed, other)
        == if _rest.has(other) {
          Held { withdrawals: of_parcel(@history.entries, other) }
        } else {
          @held(other)
        }
    }

    lane.rebuild(parcel, @history, emit, edit passed)
  }

  passed
}

fn Lane.rebuild(
  self,
  parcel: Text,
  history: History,
  emit: fn(Change),
  edit passed: ProofOnly<List<Change>>,
) {
  spec start = Held { withdrawals: of_parcel(history.entries, parcel) }
  proved require @scans.size > 0
    and every scan in @scans.items() { scan.parcel == parcel and not history.is_withdrawn(scan) }
  proved require replayed(Held {}, passed, parcel) == start
  claim replayed(Held {}, passed, parcel)
    == Held { ..start, scans: @scans.items(), rejections: @rejections }
  claim leaves_others(parcel, old passed, passed)

  for at, scan in @scans {
    invariant replayed(Held {}, passed, parcel) == Held { ..start, scans: @scans.items()[..at] }

    pass_on(:added(scan), emit, edit passed)
  }

  for at, rejection in @rejections {
    invariant replayed(Held {}, passed, parcel)
      == Held { ..start, scans: @scans.items(), rejections: @rejections[..at] }

    pass_on(:rejected(parcel, rejection), emit, edit passed)
  }
}

spec fn leaves_others(parcel: Str, before: [Change], after: [Change]) -> Bool {
  every other: Text {
    other == parcel or replayed(Held {}, after, other) == replayed(Held {}, before, other)
  }
}

// A claim can't see a callback's calls, so `emit` is only to be called here, where they're listed.
fn pass_on(change: Change, emit: fn(Change), edit passed: ProofOnly<List<Change>>) {
  emit(change)
  passed = proof_only(passed + [change])
}
