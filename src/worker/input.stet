// Takes scans in, with any new place, unless they're withdrawn.
part of worker

const chunk_bytes = 64 << 10

fn read_input(is_reading: Bool) -> Stdin.read {
  if is_reading { return Stdin.read(chunk_bytes) }
  _ = tasks.sleep(forever)
  :canceled
}

fn Worker.take_input(edit self, take input: Stdin.read) {
  claim last Intake.accept returned found and has_added(found, old self, self)

  @add(@intake.accept(input))
}

fn Worker.stop_input(edit self) {
  claim last Intake.stop returned found and has_added(found, old self, self)

  @add(@intake.stop())
}

fn Worker.add(edit self, take arrived: List<Scan>) {
  claim has_added(old arrived, old self, self)

  now = Clock.monotonic()
  for at, original in take arrived {
    invariant @dispatcher.backlog.history.entries == old @dispatcher.backlog.history.entries
    invariant has_added((old arrived)[..at], old self, self)

    // Its new place would hide that it's withdrawn, so this has to come before the rename.
    if @dispatcher.backlog.history.is_withdrawn(original) {
      log_ignored(original)
      prove has_added((old arrived)[..at + 1], old self, self)
      continue
    }

    scan = @rename(original)
    prove scan == (old @renames).apply((old arrived)[at])
    if @dispatcher.backlog.history.is_withdrawn(scan) {
      log_ignored(scan)
    } else {
      @dispatcher.add(scan, now)
    }
  }
}

fn log_ignored(scan: Scan) {
  Log.line("ignored {scan.parcel}: scan {scan.id} was withdrawn")
}

fn Worker.rename(edit self, take scan: Scan) -> Scan {
  if @renames.places.get(scan.place) is some(place) and not @logged_renames.has(scan.place) {
    Log.line("renaming {scan.place} to {place}")
    @logged_renames.add(scan.place)
  }

  @renames.apply(scan)
}

spec fn has_added(arrived: [Scan], before: Worker, after: Worker) -> Bool {
  kept = scans_to_keep(arrived, before.renames, before.dispatcher.backlog.history)
  after.dispatcher.unsaved == before.dispatcher.unsaved + kept.map(scan => Change.added(scan))
}

// Each scan is renamed and keeps its position, unless it's withdrawn as it was read or as renamed.
spec fn scans_to_keep(arrived: [Scan], renames: Renames, history: History) -> [Scan] {
  original = arrived.last() else return []
  earlier = scans_to_keep(arrived[..arrived.size - 1], renames, history)
  renamed = renames.apply(original)
  is_ignored = history.is_withdrawn(original) or history.is_withdrawn(renamed)
  if is_ignored { earlier } else { earlier + [renamed] }
}
