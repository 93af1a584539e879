// The running worker. One loop owns all the state, and the senders only make the calls.
part worker/input, worker/requests, worker/saving, worker/senders, worker/stop

import backoff
import client
import error
import queue
import tasks
import ./backlog { Change, Parking }
import ./dispatch { Call, Dispatcher, Outcome }
import ./half_line
import ./inbox { Inbox }
import ./intake { Intake }
import ./journal { Journal }
import ./outages { OutageLog }
import ./printout { Printout }
import ./renames { Renames }
import ./requests { Request }
import ./scans { Scan }
import ./tracking
import ./withdrawals { History, Withdrawal }

// How a run ended.
pub data Summary {
  delivered: Int,
  kept: Int,
  parked_parcels: Int,
  skipped_lines: Int,
  input: intake.State,
}

type Worker {
  folder: Path,
  journal: Journal,
  dispatcher: Dispatcher,
  intake: Intake,
  inbox: Inbox,
  renames: Renames,
  logged_renames: Set<Text> = Set(),  // by old place
  delivered: Int = 0,
  outages: OutageLog = OutageLog.new(),
  printout: Printout? = none,  // none until a save has failed during the stop
}
  claim identical(@journal.saved, @dispatcher.saved)

// Forwards scans until the input has ended and all that's left is parked, or until the task is
// canceled.
pub fn run(
  folder: Path,
  service: tracking.Service,
  senders: Size,
  take renames: Renames,
) -> Summary {
  // It only returns after a complete shutdown, and nothing else can pass a change off as saved.
  claim if succeeds { Worker.shut_down returned _ }
  claim never uses Dispatcher.mark_saved except [Worker.save]

  // No scan that was read is lost on its way to the dispatcher.
  claim never uses Intake.accept except [Worker.take_input]
  claim never uses Intake.stop except [Worker.stop_input]

  // Input is only read by these two, which require that a kill can't lose what came before it.
  claim never uses Stdin except [Worker.wait_for_news, Worker.wait_for_last_input]

  // A scan is only renamed as it comes in.
  claim never uses Renames.apply except [Worker.add]
  claim never uses Worker.add except [Worker.take_input, Worker.stop_input]

  // A parcel is only released, and a scan only withdrawn, on request.
  claim never uses Dispatcher.release except [Worker.carry_out]
  claim never uses Dispatcher.withdraw except [Worker.carry_out]
  claim never uses Worker.carry_out except [Worker.take_requests]

  // A request is only removed by this one, which requires that its effect has been saved.
  claim never uses requests.remove except [Worker.finish_requests]

  // A call only starts from the dispatcher's choice, and only ends by a sender's answer.
  claim never uses Dispatcher.start_next except [Worker.start_calls]
  claim never uses Calls except [Worker.start_calls, send_scans]
  claim never uses tracking.Service.send except [send_scans]
  claim never uses Dispatcher.finish except [Worker.take_answers]

  // A signal during a long replay has to lead to an orderly shutdown too, or input would be lost.
  (log, saved) = tasks.uncanceled(forever, () => journal.open(folder))
  unfinished = tasks.uncanceled(forever, () => half_line.load_and_remove(folder))
  dispatcher = Dispatcher.new(saved, senders, Clock.monotonic())
  var worker = Worker {
    folder,
    journal: log,
    dispatcher,
    intake: Intake.new(unfinished),
    inbox: Inbox.new(folder),
    renames,
  }

  with Calls = queue.Queue<Call>.new(senders), Answers = queue.Queue<Answer>.new(senders) {
    // The connections close first, since they may have every file descriptor that's to be had.
    with Http = client.new_pool(quiet: true) {
      tasks.cancel_when(
        () => worker.work(),
        () => tasks.each_index(senders, _ => send_scans(service)),
      )
    }

    tasks.uncanceled(forever, () => worker.shut_down())
  }

  worker.summary()
}

// Each round saves before it sends. So a scan is on disk before it first goes out, and so is the
// acknowledgment of the one before it.
fn Worker.work(edit self) {
  // Unless it's stopped, it goes on until the input is over and all that's left is parked.
  claim last is_stopping returned true
    or last Worker.save_when_possible returned false
    or (@intake.state is not :open and last Dispatcher.is_idle returned true)

  while not is_stopping() {
    handled = @take_requests()
    if not @save_when_possible() { return }
    @finish_requests(handled)
    if @intake.state is not :open and not @inbox.is_locked_out() and @dispatcher.is_idle() {
      return
    }

    @start_calls()
    @take_input(@wait_for_news())
    @take_answers()
  }
}

// A claim can't name `tasks.is_canceled` itself.
fn is_stopping() -> Bool { tasks.is_canceled() }

fn Worker.start_calls(edit self) {
  proved require @dispatcher.unsaved.is_empty() and @is_all_saved()
  claim before calls(request) {
    if request is :put(queued) {
      last Dispatcher.start_next returned some(chosen) and queued == chosen
    }
  }

  claim last Dispatcher.start_next returned none

  now = Clock.monotonic()
  while @dispatcher.start_next(now) is some(scan) {
    if not queue.try_put(calls, scan) { panic("there's room for every call in flight") }
  }
}

// Waits for input, an answer, the next retry or the next check for requests. Returns the read,
// which may have been canceled.
fn Worker.wait_for_news(self) -> Stdin.read {
  proved require @dispatcher.unsaved.is_empty()

  is_reading = @intake.state is :open
  next_retry = @dispatcher.next_due() else MonotonicTime.distant_future()
  pause = min(next_retry, @inbox.next_check) - Clock.monotonic()
  (input, _, _) = tasks.race(
    () => read_input(is_reading),
    () => queue.wait_for_item(answers),
    () => tasks.sleep(pause),
  )

  // An end of input that comes with the signal is left for `read_last_input`.
  if input is :closed and is_stopping() { :canceled } else { input }
}

fn Worker.take_answers(edit self) {
  claim before Dispatcher.finish(_, parcel, outcome, _, _) {
    last answers returned :got_many(drained) and drained.has(Answer { parcel, outcome })
  }

  for answer in queue.drain(answers) {
    @dispatcher.finish(answer.parcel, answer.outcome, Clock.monotonic(), Random.below(1 << 30))
    @report(answer)
  }
}

fn Worker.report(edit self, answer: Answer) {
  match answer.outcome {
    :acknowledged => @delivered += 1
    :rejected(rejection) => if @dispatcher.backlog.is_parked(answer.parcel) {
      Log.line("parked {answer.parcel}: {rejection.reason}")
    }
    :unavailable(reason) => {
      scan = @dispatcher.backlog.lanes[answer.parcel].scans[0]
      return @outages.note_outage(scan, reason, @delivered)
    }
  }

  @outages.note_verdict(answer.parcel)
}

fn Worker.summary(self) -> Summary {
  Summary {
    delivered: @delivered,
    kept: @dispatcher.backlog.scan_count(),
    parked_parcels: @dispatcher.backlog.parked_count(),
    skipped_lines: @intake.skipped_lines,
    input: @intake.state,
  }
}
