// The running worker. One loop owns all the state, and the senders only make the calls.
import backoff
import client
import error
import io
import json
import queue
import tasks
import ./backlog { Change }
import ./dispatch { Call, Dispatcher, Outcome }
import ./half_line
import ./intake { Intake }
import ./journal { Journal }
import ./outages { OutageLog }
import ./renames { Renames }
import ./requests { Request }
import ./scans { Scan }
import ./tracking
import ./withdrawals { History, Withdrawal }

const chunk_bytes = 64 << 10
const request_check_interval = 1s
const lock_retry_interval = 50ms
const longest_rest = 250ms

// This wait mustn't grow. A journal that needs repair skips up to 32 tries between its attempts.
const save_retry_interval = 1s

// At shutdown, input is read until it has been quiet for a moment, but not for long.
const quiet_time = 100ms
const last_reading_time = 1s

data Answer { parcel: Text, outcome: Outcome }

// Each queue has room for all the calls that can be in flight, so nothing ever waits to be put.
shared port Calls = queue.Queue<Call> { handle }
shared port Answers = queue.Queue<Answer> { handle }

fn calls(take request: queue.Request<Call>) -> queue.Response<Call> { Calls.handle(request) }

fn answers(take request: queue.Request<Answer>) -> queue.Response<Answer> {
  Answers.handle(request)
}

// How a run ended.
pub data Summary {
  delivered: Int,
  kept: Int,
  parked_parcels: Int,
  skipped_lines: Int,
  input: intake.State,
}

type Worker {
  folder: Path,
  journal: Journal,
  dispatcher: Dispatcher,
  intake: Intake,
  renames: Renames,
  logged_renames: Set<Text> = Set(),  // by old place
  delivered: Int = 0,
  printed_changes: Size = 0,  // how many of the unsaved changes a stop has printed the scans of
  has_printed_saved_scans: Bool = false,
  next_request_check: MonotonicTime = MonotonicTime.distant_past(),
  is_locked_out: Bool = false,    // whether a command kept it from its last check for requests
  request_lock: io.Lock? = none,  // held until the requests that were taken have been saved
  outages: OutageLog = OutageLog.new(),
}
  claim identical(@journal.saved, @dispatcher.saved)

// Whether the journal leads to the same scans, rejections and withdrawals as are in memory.
spec fn Worker.is_all_saved(self) -> Bool {
  every parcel: Text {
    @journal.saved.held(parcel) == @dispatcher.backlog.held(parcel)
  }
}

// Forwards scans until the input has ended and all that's left is parked, or until the task is
// canceled.
pub fn run(
  folder: Path,
  service: tracking.Service,
  senders: Size,
  take renames: Renames,
) -> Summary {
  // It only returns after a complete shutdown, and nothing else can pass a change off as saved.
  claim if succeeds { Worker.shut_down returned _ }
  claim never uses Dispatcher.mark_saved except [Worker.save]

  // No scan that was read is lost on its way to the dispatcher.
  claim never uses Intake.accept except [Worker.take_input]
  claim never uses Intake.stop except [Worker.stop_input]

  // Input is only read by these two, which require that a kill can't lose what came before it.
  claim never uses Stdin except [Worker.wait_for_news, Worker.wait_for_last_input]

  // A scan is only renamed as it comes in.
  claim never uses Renames.apply except [Worker.add]
  claim never uses Worker.add except [Worker.take_input, Worker.stop_input]

  // A parcel is only released, and a scan only withdrawn, on request.
  claim never uses Dispatcher.release except [Worker.carry_out]
  claim never uses Dispatcher.withdraw except [Worker.carry_out]
  claim never uses Worker.carry_out except [Worker.take_requests]

  // A call only starts from the dispatcher's choice, and only ends by a sender's answer.
  claim never uses Dispatcher.start_next except [Worker.start_calls]
  claim never uses Calls except [Worker.start_calls, send_scans]
  claim never uses tracking.Service.send except [send_scans]
  claim never uses Dispatcher.finish except [Worker.take_answers]

  // A signal during a long replay has to lead to an orderly shutdown too, or input would be lost.
  (log, saved) = tasks.uncanceled(forever, () => journal.open(folder))
  unfinished = tasks.uncanceled(forever, () => half_line.withdraw(folder))
  dispatcher = Dispatcher.new(saved, senders, Clock.monotonic())
  var worker = Worker { folder, journal: log, dispatcher, intake: Intake.new(unfinished), renames }

  with Calls = queue.Queue<Call>.new(senders), Answers = queue.Queue<Answer>.new(senders) {
    // The connections close first, since they may have every file descriptor that's to be had.
    with Http = client.new_pool(quiet: true) {
      tasks.cancel_when(
        () => worker.work(),
        () => tasks.each_index(senders, _ => send_scans(service)),
      )
    }

    tasks.uncanceled(forever, () => worker.shut_down())
  }

  worker.summary()
}

// In a long outage so many parcels wait that one is always due. So a sender whose calls keep
// failing rests between them, or it would call as fast as the service can fail.
//
// After a failing scan, the rest is put off until the sender has another, and so comes out of their
// share. If it rested at once, failing scans would soon have every sender resting.
fn send_scans(service: tracking.Service) {
  claim before calls(request) { request is not :put(_) }
  claim before tracking.Service.send(_, sent) {
    last queue.pop<Call> returned :ok(popped) and sent == popped.scan
  }

  // An answer is that call's own outcome, and goes back to that scan's parcel.
  claim before answers(request) {
    if request is :put(passed) {
      last tracking.Service.send(_, sent) returned outcome
        and passed == Answer { parcel: sent.parcel, outcome }
    }
  }

  var rests = backoff.Backoff.new(first_delay: 1ms, max_delay: longest_rest)
  var rested_at = MonotonicTime.distant_past()
  while queue.pop(calls) is :ok(Call { scan, is_failing }) {
    if is_failing { rest_until(rested_at) }
    answer = Answer { parcel: scan.parcel, outcome: service.send(scan) }
    has_failed = answer.outcome is :unavailable(_)
    if has_failed and tasks.is_canceled() { return }  // That's a shutdown, and not an outage.
    if not queue.try_put(answers, answer) { panic("there's room for every call's answer") }
    if has_failed {
      rested_at = Clock.monotonic() + rests.next_delay()
      if not is_failing { rest_until(rested_at) }
    } else {
      rests.reset()
      rested_at = MonotonicTime.distant_past()
    }
  }
}

fn rest_until(time: MonotonicTime) {
  now = Clock.monotonic()
  if now < time { _ = tasks.sleep(time - now) }
}

// Each round saves before it sends. So a scan is on disk before it first goes out, and so is the
// acknowledgment of the one before it.
fn Worker.work(edit self) {
  // Unless it's stopped, it goes on until the input is over and all that's left is parked.
  claim last is_stopping returned true
    or last Worker.save_when_possible returned false
    or (@intake.state is not :open and last Dispatcher.is_idle returned true)

  while not is_stopping() {
    handled = @take_requests()
    if not @save_when_possible() { return }
    @request_lock = none
    @remove_requests(handled)
    if @intake.state is not :open and not @is_locked_out and @dispatcher.is_idle() { return }

    @start_calls()
    @take_input(@wait_for_news())
    @take_answers()
  }
}

// A claim can't name `tasks.is_canceled` itself.
fn is_stopping() -> Bool { tasks.is_canceled() }

// Scans that were in flight are on disk already. What's left to save is the last answers, and the
// input that's still in the pipe, which would be lost with the process.
fn Worker.shut_down(edit self) {
  claim if succeeds { @dispatcher.unsaved.is_empty() and @is_all_saved() }
  claim @intake.state is not :open
  claim before Worker.save(_) { Worker.take_answers returned _ }
  claim if succeeds {
    last half_line.save(_, kept) returned _ and kept == @intake.half_line
  }

  // It only succeeds if the journal, as the next start would read it, has just what's held.
  claim if succeeds {
    last journal.read(folder) returned found
      and identical(folder, @folder)
      and found == @dispatcher.backlog
  }

  @take_answers()
  @read_last_input()
  @save_or_print()
  @save() catch e {
    @check_folder()
    fail e
  }

  @check_folder()
  if @printed_changes > 0 {
    Log.line("saving works again, so the printed scans are kept too")
  }

  half_line.save(@folder, @intake.half_line)
}

// If input keeps coming, this stops exactly at the end of a line, so that the next reader of the
// same pipe or file starts with a whole one. Input that ends now may have been cut off by the same
// stop, so its last line is kept as unfinished.
fn Worker.read_last_input(edit self) {
  claim @intake.state is not :open

  start = Clock.monotonic()
  var line_deadline = MonotonicTime.distant_future()
  while @intake.state is :open {
    now = Clock.monotonic()
    is_late = now - start >= last_reading_time
    if is_late and (not @intake.is_mid_line or now >= line_deadline) { break }

    // However slow this is, a read follows it, and the last line still gets its time.
    @save_or_print()
    if is_late {
      line_deadline = min(line_deadline, Clock.monotonic() + last_reading_time)
    }

    input = @wait_for_last_input(if is_late { 1 } else { chunk_bytes })
    if input is :timed_out | :canceled | :closed { break }
    @take_input(input)
  }

  if @intake.state is :open { @stop_input() }
}

fn Worker.wait_for_last_input(self, max_bytes: Int) -> Stdin.read {
  proved require @dispatcher.unsaved.size == @printed_changes

  tasks.limit_waits(quiet_time, () => Stdin.read(max_bytes))
}

// A stop can't wait for the disk. Once a save has failed, it prints each scan before it reads on,
// and only tries the disk again at its end.
fn Worker.save_or_print(edit self) {
  claim @dispatcher.unsaved.size == @printed_changes

  if @printed_changes > 0 { return @print_unsaved_scans() }
  @save() catch _ {
    if @is_folder_intact() { @print_unsaved_scans() } else { @print_all_scans() }
  }
}

// Prints every scan and fails, if someone has removed or replaced what was saved.
fn Worker.check_folder(edit self) {
  if @is_folder_intact() { return }
  if not @has_printed_saved_scans { @print_all_scans() }
  count = @dispatcher.backlog.scan_count()
  fail error.other("the journal is lost or changed. Scans held, and printed last: {count}")
}

// Whether all that the next start would miss is the unsaved changes.
fn Worker.is_folder_intact(self) -> Bool {
  var found = journal.read(@folder) catch e {
    Log.line("can't read the journal back: {e}")
    return false
  }

  spec on_disk = found
  for at, change in @dispatcher.unsaved {
    invariant at > 0 or identical(found, on_disk)

    if not found.apply(change) { return false }
  }

  found == @dispatcher.backlog
}

fn Worker.print_all_scans(edit self) {
  Log.line("the state folder no longer has what was saved, so all scans follow on standard output")
  for _, lane in @dispatcher.backlog.lanes {
    for scan in lane.scans { Console.print(json.encode(scan)) }
  }

  @has_printed_saved_scans = true
  @printed_changes = @dispatcher.unsaved.size
}

// The last resort. What's printed is valid input for the next start.
fn Worker.print_unsaved_scans(edit self) {
  if @printed_changes == 0 {
    Log.line("the last save failed, so any scans that weren't saved follow on standard output")
  }

  for change in @dispatcher.unsaved[@printed_changes..] {
    if change is :added(scan) { Console.print(json.encode(scan)) }
  }

  @printed_changes = @dispatcher.unsaved.size
}

fn Worker.start_calls(edit self) {
  proved require @dispatcher.unsaved.is_empty() and @is_all_saved()
  claim before calls(request) {
    if request is :put(queued) {
      last Dispatcher.start_next returned some(chosen) and queued == chosen
    }
  }

  claim last Dispatcher.start_next returned none

  now = Clock.monotonic()
  while @dispatcher.start_next(now) is some(scan) {
    if not queue.try_put(calls, scan) { panic("there's room for every call in flight") }
  }
}

// Waits for input, an answer, the next retry or the next check for requests. Returns the read,
// which may have been canceled.
fn Worker.wait_for_news(self) -> Stdin.read {
  proved require @dispatcher.unsaved.is_empty()

  is_reading = @intake.state is :open
  next_retry = @dispatcher.next_due() else MonotonicTime.distant_future()
  pause = min(next_retry, @next_request_check) - Clock.monotonic()
  (input, _, _) = tasks.race(
    () => read_input(is_reading),
    () => queue.wait_for_item(answers),
    () => tasks.sleep(pause),
  )

  // An end of input that comes with the signal is left for `read_last_input`.
  if input is :closed and is_stopping() { :canceled } else { input }
}

fn read_input(is_reading: Bool) -> Stdin.read {
  if is_reading { return Stdin.read(chunk_bytes) }
  _ = tasks.sleep(forever)
  :canceled
}

fn Worker.take_input(edit self, take input: Stdin.read) {
  claim last Intake.accept returned found and has_added(found, old self, self)

  @add(@intake.accept(input))
}

fn Worker.stop_input(edit self) {
  claim last Intake.stop returned found and has_added(found, old self, self)

  @add(@intake.stop())
}

fn Worker.add(edit self, take arrived: List<Scan>) {
  claim has_added(old arrived, old self, self)

  now = Clock.monotonic()
  for at, original in take arrived {
    invariant @dispatcher.backlog.history.entries == old @dispatcher.backlog.history.entries
    invariant has_added((old arrived)[..at], old self, self)

    scan = @rename(original)
    prove if not @dispatcher.backlog.history.is_withdrawn((old arrived)[at]) {
      scan == (old @renames).apply((old arrived)[at])
    }

    if @dispatcher.backlog.history.is_withdrawn(scan) {
      Log.line("ignored {scan.parcel}: scan {scan.id} was withdrawn")
    } else {
      @dispatcher.add(scan, now)
    }
  }
}

fn Worker.rename(edit self, take scan: Scan) -> Scan {
  // With a new place, a withdrawn scan wouldn't be recognized, and would go out after all.
  if @dispatcher.backlog.history.is_withdrawn(scan) { return scan }

  if @renames.places.get(scan.place) is some(place) and not @logged_renames.has(scan.place) {
    Log.line("renaming {scan.place} to {place}")
    @logged_renames.add(scan.place)
  }

  @renames.apply(scan)
}

spec fn has_added(arrived: [Scan], before: Worker, after: Worker) -> Bool {
  kept = scans_to_keep(arrived, before.renames, before.dispatcher.backlog.history)
  after.dispatcher.unsaved == before.dispatcher.unsaved + kept.map(scan => Change.added(scan))
}

// Each scan is renamed and keeps its position, unless it's withdrawn as it was read or as renamed.
spec fn scans_to_keep(arrived: [Scan], renames: Renames, history: History) -> [Scan] {
  original = arrived.last() else return []
  earlier = scans_to_keep(arrived[..arrived.size - 1], renames, history)
  renamed = renames.apply(original)
  is_ignored = history.is_withdrawn(original) or history.is_withdrawn(renamed)
  if is_ignored { earlier } else { earlier + [renamed] }
}

fn Worker.take_answers(edit self) {
  claim before Dispatcher.finish(_, parcel, outcome, _, _) {
    last answers returned :got_many(drained) and drained.has(Answer { parcel, outcome })
  }

  for answer in queue.drain(answers) {
    @dispatcher.finish(answer.parcel, answer.outcome, Clock.monotonic(), Random.below(1 << 30))
    @report(answer)
  }
}

fn Worker.report(edit self, answer: Answer) {
  match answer.outcome {
    :acknowledged => @delivered += 1
    :rejected(rejection) => if @dispatcher.backlog.is_parked(answer.parcel) {
      Log.line("parked {answer.parcel}: {rejection.reason}")
    }
    :unavailable(reason) => {
      scan = @dispatcher.backlog.lanes[answer.parcel].scans[0]
      return @outages.note_outage(scan, reason, @delivered)
    }
  }

  @outages.note_verdict(answer.parcel)
}

// Does what the operator has asked for, and returns the requests that are finished with.
fn Worker.take_requests(edit self) -> Set<Text> {
  claim before Worker.carry_out(_, parcel, request) {
    last requests.waiting returned names
      and (old @dispatcher).backlog.lanes.get(parcel) is some(lane)
      and requests.name_for(lane) is some(name)
      and names.has(name)
      and last requests.read(_, name) returned found
      and found == request
  }

  now = Clock.monotonic()
  if now < @next_request_check { return Set() }
  @next_request_check = now + request_check_interval
  @is_locked_out = false
  lock = requests.lock(@folder, wait: 0s) catch e {
    @is_locked_out = e.reason is :busy
    if @is_locked_out {
      @next_request_check = now + lock_retry_interval
    } else {
      @put_off_requests(e)
    }

    return Set()
  }

  var names = requests.waiting(@folder) catch e {
    @put_off_requests(e)
    return Set()
  }

  if names.is_empty() { return names }
  @request_lock = lock
  requested = @dispatcher.backlog.lanes.filter_map((parcel, lane) => {
    requests.find(lane, names).map(name => (copy parcel, copy name))
  })

  for (parcel, name) in requested {
    request = requests.read(@folder, name) catch e {
      @put_off_requests(e)
      names.swap_remove(name)
      continue
    }

    @carry_out(parcel, request)
  }

  names
}

fn Worker.carry_out(edit self, parcel: Str, request: Request) {
  require @dispatcher.backlog.is_parked(parcel)
  claim before Dispatcher.release(_, released, _) { request is :release and released == parcel }

  // What's withdrawn is this parcel's rejected scan, and it's replaced just as the request says.
  claim before Dispatcher.withdraw(dispatcher, made, _) {
    dispatcher.backlog.lanes.get(parcel) is some(parked)
      and made.scan == parked.scans[0]
      and parked.rejections.last()?.reason == made.reason
      and match request {
        :release => false
        :drop => made.corrected is none
        :correct(correction) => made.corrected == made.scan.corrected(correction)
      }
  }

  if request is :release {
    @dispatcher.release(parcel, Clock.monotonic())
    return Log.line("released {parcel}")
  }

  lane = @dispatcher.backlog.lanes[parcel]
  rejection = lane.rejections.last() else panic("a parked parcel has been rejected")
  withdrawal = Withdrawal {
    scan: lane.scans[0],
    reason: rejection.reason,
    at: Clock.now(),
    corrected: request.replacement(lane.scans[0]),
  }

  @dispatcher.withdraw(withdrawal, Clock.monotonic())
}

fn Worker.remove_requests(edit self, names: Set<Text>) {
  proved require @dispatcher.unsaved.is_empty()  // Otherwise a crash could lose the request.
  claim identical(@dispatcher, old @dispatcher)

  for name in names {
    requests.remove(@folder, name) catch e { return @put_off_requests(e) }
  }
}

// Trouble with the requests mustn't stop the other parcels, so it's only logged.
fn Worker.put_off_requests(edit self, trouble: io.Error) {
  if trouble.reason is :canceled { return }
  Log.line("can't handle release requests: {trouble}")
  @next_request_check = Clock.monotonic() + 1m
}

// Waits out a full or failing disk. Nothing is read meanwhile, so the input backs up to its writer
// and isn't lost. Returns false if it's canceled first.
fn Worker.save_when_possible(edit self) -> Bool {
  claim if result { @dispatcher.unsaved.is_empty() }

  var is_paused = false
  loop {
    {
      @save()

      // Nothing may go out on the strength of a withdrawal that a power cut could undo.
      if not @dispatcher.backlog.history.entries.is_empty() {
        tasks.uncanceled(forever, () => @journal.secure())
      }
    } catch e {
      if not is_paused { Log.line("can't save, so forwarding is paused: {e}") }
      is_paused = true
      if tasks.sleep(save_retry_interval) is :woke { continue }
      return false
    }

    if is_paused { Log.line("saving works again") }
    return true
  }
}

fn Worker.save(edit self) {
  claim if succeeds { @dispatcher.unsaved.is_empty() }
  claim before Dispatcher.mark_saved(dispatcher) {
    last Journal.save(_, changes, _) returned _ and changes == dispatcher.unsaved
  }

  if @dispatcher.unsaved.is_empty() { return }
  tasks.uncanceled(forever, () => @journal.save(@dispatcher.unsaved, @dispatcher.backlog))
  for change in @dispatcher.unsaved {
    if change is :withdrawn(withdrawal) { announce(withdrawal) }
  }

  @dispatcher.mark_saved()
}

// This waits for the save, so that the log never tells of a withdrawal that a kill then undoes.
fn announce(withdrawal: Withdrawal) {
  scan = withdrawal.scan
  match withdrawal.corrected {
    none => Log.line("dropped {scan.parcel}: scan {scan.id}")
    some(corrected) => Log.line("corrected {scan.parcel}: scan {scan.id} is now {corrected.id}")
  }
}

fn Worker.summary(self) -> Summary {
  Summary {
    delivered: @delivered,
    kept: @dispatcher.backlog.scan_count(),
    parked_parcels: @dispatcher.backlog.parked_count(),
    skipped_lines: @intake.skipped_lines,
    input: @intake.state,
  }
}
