// Saves the dispatcher's changes to the journal.
part of worker

// This wait mustn't grow. A journal that needs repair skips up to 32 tries between its attempts.
const save_retry_interval = 1s

// Whether the journal leads to the same scans, rejections and withdrawals as are in memory.
spec fn Worker.is_all_saved(self) -> Bool {
  every parcel: Text {
    @journal.saved.held(parcel) == @dispatcher.backlog.held(parcel)
  }
}

// Waits out a full or failing disk. Nothing is read meanwhile, so the input backs up to its writer
// and isn't lost. Returns false if it's canceled first.
fn Worker.save_when_possible(edit self) -> Bool {
  claim if result { @dispatcher.unsaved.is_empty() }

  var is_paused = false
  loop {
    @make_safe_to_send() catch e {
      if not is_paused { Log.line("can't save, so forwarding is paused: {e}") }
      is_paused = true
      if tasks.sleep(save_retry_interval) is :woke { continue }
      return false
    }

    if is_paused { Log.line("saving works again") }
    return true
  }
}

// Nothing may go out on the strength of a withdrawal that a power cut could undo. Saving isn't
// enough for that, since a worker that was killed may have left one in the journal unsynced.
fn Worker.make_safe_to_send(edit self) {
  @save()
  has_withdrawals = not @dispatcher.backlog.history.entries.is_empty()
  if has_withdrawals { tasks.uncanceled(forever, () => @journal.secure()) }
}

fn Worker.save(edit self) {
  claim if succeeds { @dispatcher.unsaved.is_empty() }
  claim before Dispatcher.mark_saved(dispatcher) {
    last Journal.save(_, changes, _) returned _ and changes == dispatcher.unsaved
  }

  if @dispatcher.unsaved.is_empty() { return }
  tasks.uncanceled(forever, () => @journal.save(@dispatcher.unsaved, @dispatcher.backlog))
  for change in @dispatcher.unsaved {
    if change is :withdrawn(withdrawal) { announce(withdrawal) }
  }

  @dispatcher.mark_saved()
}

// This waits for the save, so that the log never tells of a withdrawal that a kill then undoes.
fn announce(withdrawal: Withdrawal) {
  scan = withdrawal.scan
  match withdrawal.corrected {
    none => Log.line("dropped {scan.parcel}: scan {scan.id}")
    some(corrected) => Log.line("corrected {scan.parcel}: scan {scan.id} is now {corrected.id}")
  }
}
