import ./samples { Parcel, scan }

const refusal = Rejection { reason: "unknown parcel", at: Moment.epoch() }

fn backlog_of(changes: [Change]) -> Backlog {
  var backlog = Backlog.new()
  for change in changes { expect backlog.apply(change) }
  backlog
}

test "only a parcel's first scan can be acknowledged" {
  var backlog = backlog_of([:added(scan("a", 1)), :added(scan("a", 2))])
  expect not backlog.apply(:acknowledged("a", scan("a", 2).id))
  expect not backlog.apply(:acknowledged("b", scan("a", 1).id))
  expect backlog.scan_count() == 2

  for number in 1..=2 {
    expect backlog.apply(:acknowledged("a", scan("a", number).id))
  }

  expect backlog.lanes.is_empty()
}

test "the third rejection parks a parcel, until it's released" {
  var backlog = backlog_of([:added(scan("a", 1)), :added(scan("b", 1))])
  for _ in 0..3 {
    expect not backlog.is_parked("a")
    expect backlog.apply(:rejected("a", refusal))
  }

  expect backlog.is_parked("a") and not backlog.is_parked("b")
  expect backlog.apply(:released("a")) and not backlog.is_parked("a")
}

type Step = add | acknowledge | reject | release

test "a backlog can be rebuilt exactly" (steps: List<(Parcel, Step)>) {
  var backlog = Backlog.new()
  for number, (parcel, step) in steps {
    name = parcel.name
    change: Change = match step {
      :add => :added(scan(name, number))
      :acknowledge => :acknowledged(name, (backlog.lanes.get(name) else continue).scans[0].id)
      :reject => :rejected(name, Rejection { ..refusal, reason: "{number}" })
      :release => :released(name)
    }

    _ = backlog.apply(change)
  }

  var changes = List<Change>()
  backlog.rebuild(change => changes.push(change))
  expect backlog_of(changes).lanes == backlog.lanes
}
