// The senders, which make the calls, and the two queues between them and the loop.
part of worker

const longest_rest = 250ms

data Answer { parcel: Text, outcome: Outcome }

// Each queue has room for all the calls that can be in flight, so nothing ever waits to be put.
shared port Calls = queue.Queue<Call> { handle }
shared port Answers = queue.Queue<Answer> { handle }

fn calls(take request: queue.Request<Call>) -> queue.Response<Call> { Calls.handle(request) }

fn answers(take request: queue.Request<Answer>) -> queue.Response<Answer> {
  Answers.handle(request)
}

// In a long outage so many parcels wait that one is always due. So a sender whose calls keep
// failing rests between them, or it would call as fast as the service can fail.
//
// After a failing scan, the rest is put off until the sender has another, and so comes out of their
// share. If it rested at once, failing scans would soon have every sender resting.
fn send_scans(service: tracking.Service) {
  claim before calls(request) { request is not :put(_) }
  claim before tracking.Service.send(_, sent) {
    last queue.pop<Call> returned :ok(popped) and sent == popped.scan
  }

  // An answer is that call's own outcome, and goes back to that scan's parcel.
  claim before answers(request) {
    if request is :put(passed) {
      last tracking.Service.send(_, sent) returned outcome
        and passed == Answer { parcel: sent.parcel, outcome }
    }
  }

  var rests = backoff.Backoff.new(first_delay: 1ms, max_delay: longest_rest)
  var rested_at = MonotonicTime.distant_past()
  while queue.pop(calls) is :ok(Call { scan, is_failing }) {
    if is_failing { rest_until(rested_at) }
    answer = Answer { parcel: scan.parcel, outcome: service.send(scan) }
    has_failed = answer.outcome is :unavailable(_)
    if has_failed and tasks.is_canceled() { return }  // That's a shutdown, and not an outage.
    if not queue.try_put(answers, answer) { panic("there's room for every call's answer") }
    if has_failed {
      rested_at = Clock.monotonic() + rests.next_delay()
      if not is_failing { rest_until(rested_at) }
    } else {
      rests.reset()
      rested_at = MonotonicTime.distant_past()
    }
  }
}

fn rest_until(time: MonotonicTime) {
  now = Clock.monotonic()
  if now < time { _ = tasks.sleep(time - now) }
}
