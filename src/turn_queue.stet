// The parcels that are waiting for a sender, in the order that they fall due.

// When a parcel's first scan may go out, and how the calls with it have gone in this run.
pub data Turn {
  parcel: Text,
  due: MonotonicTime,
  failures: Int,
  is_failing: Bool = false,  // whether the last one ended in an outage
}

fn is_sooner(a: Turn, b: Turn) -> Bool { a.due < b.due }

// The failing scans' turns are kept apart, so that passing over any number of them costs nothing.
pub type TurnQueue { failing: Heap<Turn> = Heap(), others: Heap<Turn> = Heap() }
  claim is_heap(@failing.items(), is_sooner) and is_heap(@others.items(), is_sooner)
  claim every turn in @failing.items() { turn.is_failing }
  claim every turn in @others.items() { not turn.is_failing }

pub fn TurnQueue.new() -> TurnQueue { TurnQueue {} }

pub spec fn TurnQueue.items(self) -> [Turn] { @failing.items() + @others.items() }

pub spec fn TurnQueue.count_of(self, parcel: Str) -> Int {
  @failing.items().count(turn => turn.parcel == parcel)
    + @others.items().count(turn => turn.parcel == parcel)
}

pub fn TurnQueue.is_empty(self) -> Bool { @failing.is_empty() and @others.is_empty() }

pub fn TurnQueue.push(edit self, take turn: Turn) {
  if turn.is_failing { @failing.push(turn, is_sooner) } else { @others.push(turn, is_sooner) }
}

// Removes the turn that's due soonest. A failing scan's only counts if `with_failing` is true.
pub fn TurnQueue.pop(edit self, with_failing: Bool) -> Turn? {
  if with_failing and @is_failing_first() {
    @failing.pop(is_sooner)
  } else {
    @others.pop(is_sooner)
  }
}

// When the turn that `pop` would return is due.
pub fn TurnQueue.next_due(self, with_failing: Bool) -> MonotonicTime? {
  if with_failing and @is_failing_first() { @failing.peek()?.due } else { @others.peek()?.due }
}

fn TurnQueue.is_failing_first(self) -> Bool {
  failing = @failing.peek() else return false
  other = @others.peek() else return true
  is_sooner(failing, other)
}
