// How a run ends: it reads the last input, saves, and checks that the folder has what was saved.
part of worker

// At shutdown, input is read until it has been quiet for a moment, but not for long.
const quiet_time = 100ms
const last_reading_time = 1s

// Scans that were in flight are on disk already. What's left to save is the last answers, and the
// input that's still in the pipe, which would be lost with the process.
fn Worker.shut_down(edit self) {
  claim if succeeds { @dispatcher.unsaved.is_empty() and @is_all_saved() }
  claim @intake.state is not :open
  claim before Worker.save(_) { Worker.take_answers returned _ }
  claim if succeeds {
    last half_line.save(_, kept) returned _ and kept == @intake.half_line
  }

  // It only succeeds if the journal, as the next start would read it, has just what's held.
  claim if succeeds {
    last journal.read(folder) returned found
      and identical(folder, @folder)
      and found == @dispatcher.backlog
  }

  @take_answers()
  @read_last_input()
  @save_or_print()
  @save() catch e {
    @check_folder()
    fail e
  }

  @check_folder()
  if @printed_changes > 0 {
    Log.line("saving works again, so the printed scans are kept too")
  }

  half_line.save(@folder, @intake.half_line)
}

// If input keeps coming, this stops exactly at the end of a line, so that the next reader of the
// same pipe or file starts with a whole one. Input that ends now may have been cut off by the same
// stop, so its last line is kept as unfinished.
fn Worker.read_last_input(edit self) {
  claim @intake.state is not :open

  start = Clock.monotonic()
  var line_deadline = MonotonicTime.distant_future()
  while @intake.state is :open {
    now = Clock.monotonic()
    is_late = now - start >= last_reading_time
    if is_late and (not @intake.is_mid_line or now >= line_deadline) { break }

    // However slow this is, a read follows it, and the last line still gets its time.
    @save_or_print()
    if is_late {
      line_deadline = min(line_deadline, Clock.monotonic() + last_reading_time)
    }

    input = @wait_for_last_input(if is_late { 1 } else { chunk_bytes })
    if input is :timed_out | :canceled | :closed { break }
    @take_input(input)
  }

  if @intake.state is :open { @stop_input() }
}

fn Worker.wait_for_last_input(self, max_bytes: Int) -> Stdin.read {
  proved require @dispatcher.unsaved.size == @printed_changes

  tasks.limit_waits(quiet_time, () => Stdin.read(max_bytes))
}

// A stop can't wait for the disk. Once a save has failed, it prints each scan before it reads on,
// and only tries the disk again at its end.
fn Worker.save_or_print(edit self) {
  claim @dispatcher.unsaved.size == @printed_changes

  if @printed_changes > 0 { return @print_unsaved_scans() }
  @save() catch _ {
    if @is_folder_intact() { @print_unsaved_scans() } else { @print_all_scans() }
  }
}

// Prints every scan and fails, if someone has removed or replaced what was saved.
fn Worker.check_folder(edit self) {
  if @is_folder_intact() { return }
  if not @has_printed_saved_scans { @print_all_scans() }
  count = @dispatcher.backlog.scan_count()
  fail error.other("the journal is lost or changed. Scans held, and printed last: {count}")
}

// Whether all that the next start would miss is the unsaved changes.
fn Worker.is_folder_intact(self) -> Bool {
  var found = journal.read(@folder) catch e {
    Log.line("can't read the journal back: {e}")
    return false
  }

  spec on_disk = found
  for at, change in @dispatcher.unsaved {
    invariant at > 0 or identical(found, on_disk)

    if not found.apply(change) { return false }
  }

  found == @dispatcher.backlog
}

fn Worker.print_all_scans(edit self) {
  Log.line("the state folder no longer has what was saved, so all scans follow on standard output")
  for _, lane in @dispatcher.backlog.lanes {
    for scan in lane.scans { Console.print(json.encode(scan)) }
  }

  @has_printed_saved_scans = true
  @printed_changes = @dispatcher.unsaved.size
}

// The last resort. What's printed is valid input for the next start.
fn Worker.print_unsaved_scans(edit self) {
  if @printed_changes == 0 {
    Log.line("the last save failed, so any scans that weren't saved follow on standard output")
  }

  for change in @dispatcher.unsaved[@printed_changes..] {
    if change is :added(scan) { Console.print(json.encode(scan)) }
  }

  @printed_changes = @dispatcher.unsaved.size
}
