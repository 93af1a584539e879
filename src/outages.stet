// Tells the operator when calls are failing, and which scans keep failing while others get through.
import ./scans { Scan }

const outages_before_naming = 3

// The outages that a parcel's first scan has had in a row.
data Streak {
  outages: Int,
  acknowledged: Int,  // how many scans had been acknowledged at the latest of them
}

pub type OutageLog {
  reason: Text? = none,  // why calls have been failing, so that it's logged only once
  streaks: Map<Text, Streak> = Map(),
  named: Set<Text> = Set(),  // by identifier, and for the whole run, as a scan may be fed in again
}

pub fn OutageLog.new() -> OutageLog { OutageLog {} }

// `acknowledged` is how many scans have been acknowledged in this run.
pub fn OutageLog.note_outage(edit self, scan: Scan, reason: Str, acknowledged: Int) {
  if @named.has(scan.id) { return }
  if @reason != reason { Log.line("calls are failing, and will be retried: {reason}") }
  @reason = reason

  before = @streaks.get(scan.parcel) else Streak { outages: 0, acknowledged }
  outages = before.outages + 1
  @streaks[scan.parcel] = Streak { outages, acknowledged }
  if outages >= outages_before_naming and acknowledged > before.acknowledged {
    Log.line("failing {scan.parcel}: scan {scan.id}: {reason}")
    @named.add(scan.id)
  }
}

// The service has acknowledged or rejected the parcel's first scan.
pub fn OutageLog.note_verdict(edit self, parcel: Str) {
  @streaks.swap_remove(parcel)
  if @reason.take() is not none { Log.line("the service is answering again") }
}
