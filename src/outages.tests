import system { FakeLog }
import ./samples { Parcel, scan }

with Log = FakeLog.new()

type Answer = outage | acknowledgment | rejection

// Each parcel has one scan, which is fed in again whenever it's acknowledged.
data Call { parcel: Parcel, answer: Answer }

// Returns the lines that each of the calls adds to the log.
fn lines_for(calls: [Call]) -> List<Text> {
  var log = OutageLog.new(), acknowledged = 0, added = List<Text>()
  for call in calls {
    logged = Log.lines.size
    match call.answer {
      :outage => log.note_outage(scan(call.parcel.name, 1), "timed out", acknowledged)
      :acknowledgment | :rejection => log.note_verdict(call.parcel.name)
    }

    if call.answer is :acknowledgment { acknowledged += 1 }
    added.push(Log.lines[logged..].join("\n"))
  }

  added
}

// Whether the last call is its scan's third or later outage in a row, with another scan
// acknowledged since the one before.
fn ends_in_a_lone_failure(calls: [Call]) -> Bool {
  latest = calls.last() else return false
  own = calls.filter(call => call.parcel == latest.parcel).last_items(3).map(call => call.answer)
  earlier = calls[..calls.size - 1]
  previous = earlier.find_last_where(call => call.parcel == latest.parcel) else return false
  own == [:outage, :outage, :outage]
    and earlier[previous..].any(call => call.answer is :acknowledgment)
}

test "a scan is named the first time that it keeps failing alone, and then logs no more" (
  calls: List<Call>,
) {
  var named = List<Parcel>()
  for at, added in lines_for(calls) {
    Call { parcel, answer } = calls[at]
    if named.has(parcel) and answer is :outage { expect added == "" }
    is_news = ends_in_a_lone_failure(calls[..at + 1]) and not named.has(parcel)
    expect added.contains("failing {parcel.name}: scan") == is_news
    if is_news { named.push(parcel) }
  }
}

// In the story, x is an outage for one scan, r its rejection and a its acknowledgment. R and A are
// those of another scan. Returns the positions at which the first is named.
fn named_at(story: Str) -> List<Int> {
  calls = story.bytes.map(letter => Call {
    parcel: if letter is 'A' | 'R' { :b } else { :a },
    answer: match letter {
      'x' => :outage
      'a' | 'A' => :acknowledgment
      else => :rejection
    },
  })

  added = lines_for(calls)
  List.filled_by(added.size, at => at).filter(at => added[at].contains("failing a:"))
}

test named_at {
  "xAxAxAxAx"   => [4]
  "xxxxxAx"     => [6]
  "xAxxx"       => []
  "xRxRx"       => []
  "xxrAxAxAx"   => [8]
  "xxaxAx"      => []
  "xxAxrrrxxAx" => [3]
  "xxAxaxxAx"   => [3]
}

test "each scan of a parcel is named for itself, with the log's usual quotes" {
  var log = OutageLog.new()
  for number in 1..=2 {
    failing = scan("a b", number)
    for outage in 0..3 { log.note_outage(failing, "timed out", number * 3 + outage) }
    expect Log.lines.last() == "failing \"a b\": scan {failing.id}: \"timed out\""
    log.note_verdict(failing.parcel)
  }
}

test "a scan that was named doesn't hide an outage of the whole service" {
  bad = Call { parcel: :a, answer: :outage }
  good = Call { parcel: :b, answer: :acknowledgment }
  added = lines_for([bad, bad, good, bad, good, bad, Call { ..good, answer: :outage }])
  expect added[6].starts_with("calls are failing")
}
