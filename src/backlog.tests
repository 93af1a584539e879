import ./samples { Parcel, scan }

const refusal = Rejection { reason: "unknown parcel", at: Moment.epoch() }

fn backlog_of(changes: [Change]) -> Backlog {
  var backlog = Backlog.new()
  for change in changes { expect backlog.apply(change) }
  backlog
}

test "only a parcel's first scan can be acknowledged" {
  var backlog = backlog_of([:added(scan("a", 1)), :added(scan("a", 2))])
  expect not backlog.apply(:acknowledged("a", scan("a", 2).id))
  expect not backlog.apply(:acknowledged("b", scan("a", 1).id))
  expect backlog.scan_count() == 2

  for number in 1..=2 {
    expect backlog.apply(:acknowledged("a", scan("a", number).id))
  }

  expect backlog.lanes.is_empty()
}

test "the third rejection parks a parcel, until it's released" {
  var backlog = backlog_of([:added(scan("a", 1)), :added(scan("b", 1))])
  for _ in 0..3 {
    expect not backlog.is_parked("a")
    expect backlog.apply(:rejected("a", refusal))
  }

  expect backlog.is_parked("a") and not backlog.is_parked("b")
  expect backlog.apply(:released("a")) and not backlog.is_parked("a")
}

fn Backlog.park(edit self, parcel: Str) {
  for _ in 0..3 { expect @apply(:rejected(parcel, refusal)) }
}

fn withdrawal_of(rejected: Scan, corrected: Scan? = none) -> Withdrawal {
  Withdrawal { scan: rejected, reason: refusal.reason, at: Moment.epoch(), corrected }
}

fn Backlog.places(self, parcel: Str) -> Text {
  (@lanes.get(parcel) else return "").scans.map(held => copy held.place).join(" ")
}

test "only a parked parcel's rejected scan can be withdrawn, and its copies go with it" {
  var backlog = backlog_of([1, 2, 1, 3, 2].map(number => Change.added(scan("a", number))))
  expect not backlog.apply(:withdrawn(withdrawal_of(scan("a", 1))))
  backlog.park("a")
  expect not backlog.apply(:withdrawn(withdrawal_of(scan("a", 2))))
  expect backlog.history.entries.is_empty()

  expect backlog.apply(:withdrawn(withdrawal_of(scan("a", 1))))
  expect not backlog.apply(:added(scan("a", 1)))
  expect backlog.places("a") == "a2 a3 a2" and backlog.lanes["a"].rejections.is_empty()
}

test "a corrected scan goes to the front, even if it was withdrawn before" {
  var backlog = backlog_of([:added(scan("a", 1)), :added(scan("a", 2))])
  for (from, to) in [(1, 9), (9, 1)] {
    backlog.park("a")
    expect backlog.apply(:withdrawn(withdrawal_of(scan("a", from), scan("a", to))))
    expect backlog.places("a") == "a{to} a2" and not backlog.is_parked("a")
  }

  expect backlog.apply(:added(scan("a", 1))) and not backlog.apply(:added(scan("a", 9)))
}

type Step = add | acknowledge | reject | park | release | drop | correct

test "a backlog can be rebuilt exactly" (steps: List<(Parcel, Step)>) {
  var backlog = Backlog.new()
  for number, (parcel, step) in steps {
    name = parcel.name
    first = backlog.lanes.get(name)?.scans.first() else scan(name, 0)
    rejected = Change.rejected(name, Rejection { ..refusal, reason: "{number}" })
    changes: List<Change> = match step {
      :add => [:added(scan(name, number % 5))]
      :acknowledge => [:acknowledged(name, first.id)]
      :reject => [rejected]
      :park => [rejected, rejected, rejected]
      :release => [:released(name)]
      :drop => [:withdrawn(withdrawal_of(first))]
      :correct => [:withdrawn(withdrawal_of(first, scan(name, number % 5)))]
    }

    for change in changes { _ = backlog.apply(change) }
  }

  var changes = List<Change>()
  backlog.rebuild(change => changes.push(change))
  expect backlog_of(changes) == backlog
}
