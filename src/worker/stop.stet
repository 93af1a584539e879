// How a run ends: it reads the last input, saves, and checks that the folder has what was saved.
part of worker

// A stop reads input until it's quiet, but in case it never is, each stage has a time limit.
const quiet_time = 100ms
const bulk_reading_time = 1s
const line_finishing_time = 1s

// Scans that were in flight are on disk already. What's left to save is the last answers, and the
// input that's still in the pipe, which would be lost with the process.
fn Worker.shut_down(edit self) {
  claim if succeeds { @dispatcher.unsaved.is_empty() and @is_all_saved() }
  claim @intake.state is not :open
  claim before Worker.save(_) { Worker.take_answers returned _ }
  claim if succeeds {
    last half_line.save(_, kept) returned _ and kept == @intake.half_line
  }

  // It only succeeds if the journal, as the next start would read it, has just what's held.
  claim if succeeds {
    last journal.read(folder) returned found
      and identical(folder, @folder)
      and found == @dispatcher.backlog
  }

  @take_answers()
  @read_last_input()
  @save_or_print()
  save_failure = @try_to_save()  // If the scans were printed, the disk gets one last try.

  // A lost folder is the worse failure, so it's looked for even if that save failed.
  if not @is_folder_intact() {
    if @printout?.scope is not :all_scans {
      @printout = printout.print_all(@dispatcher.backlog, @dispatcher.unsaved)
    }

    count = @dispatcher.backlog.scan_count()
    fail error.other("the journal is lost or changed. Scans held, and printed last: {count}")
  }

  if save_failure is some(failure) { fail failure }
  if @printout is not none {
    Log.line("saving works again, so the printed scans are kept too")
  }

  half_line.save(@folder, @intake.half_line)
}

// Reads in bulk for a while, and then to the end of the line if input is still coming. Input that
// ends now may have been cut off by the same stop, so its last line is kept as unfinished.
fn Worker.read_last_input(edit self) {
  claim @intake.state is not :open

  deadline = Clock.monotonic() + bulk_reading_time
  var is_flowing = @intake.state is :open
  while is_flowing and Clock.monotonic() < deadline { is_flowing = @read_more(chunk_bytes) }
  if is_flowing and @intake.is_mid_line { @finish_last_line() }
  if @intake.state is :open { @stop_input() }
}

// Reads a byte at a time, so that the next reader of the same pipe or file starts with a whole
// line.
fn Worker.finish_last_line(edit self) {
  @save_or_print()  // This comes first, so that a slow disk can't use up the line's time.
  deadline = Clock.monotonic() + line_finishing_time
  while @read_more(max_bytes: 1) {
    if not @intake.is_mid_line or Clock.monotonic() >= deadline { return }
  }
}

// Makes the earlier scans safe from a kill, and reads once. Returns false if the input is quiet or
// over.
fn Worker.read_more(edit self, max_bytes: Int) -> Bool {
  @save_or_print()
  input = @wait_for_last_input(max_bytes)
  if input is :timed_out | :canceled | :closed { return false }
  @take_input(input)
  @intake.state is :open
}

fn Worker.wait_for_last_input(self, max_bytes: Int) -> Stdin.read {
  proved require @is_all_saved_or_printed()

  tasks.limit_waits(quiet_time, () => Stdin.read(max_bytes))
}

// A stop can't wait for the disk. Once a save has failed, it prints each scan before it reads on,
// and only tries the disk again at its end.
fn Worker.save_or_print(edit self) {
  claim @is_all_saved_or_printed()

  if edit @printout is some(printed) { return printed.catch_up(@dispatcher.unsaved) }
  @save() catch _ {
    @printout = if @is_folder_intact() {
      printout.print_unsaved(@dispatcher.unsaved)
    } else {
      printout.print_all(@dispatcher.backlog, @dispatcher.unsaved)
    }
  }
}

spec fn Worker.is_all_saved_or_printed(self) -> Bool {
  @dispatcher.unsaved.size == (@printout?.changes else 0)
}

fn Worker.try_to_save(edit self) -> error.Error? {
  claim if result is none { @dispatcher.unsaved.is_empty() }

  @save() catch e { return e }
  none
}

// Whether all that the next start would miss is the unsaved changes.
fn Worker.is_folder_intact(self) -> Bool {
  var found = journal.read(@folder) catch e {
    Log.line("can't read the journal back: {e}")
    return false
  }

  // `shut_down` claims that the journal itself matches the backlog once all is saved. To prove
  // that, the invariant says that `found` is still what was read if there's no change to apply.
  spec on_disk = found
  for applied, change in @dispatcher.unsaved {
    invariant if applied == 0 { identical(found, on_disk) }

    if not found.apply(change) { return false }
  }

  found == @dispatcher.backlog
}
