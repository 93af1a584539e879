// Carries out the operator's requests.
part of worker

// Does what the operator has asked for, and returns the requests that are finished with.
fn Worker.take_requests(edit self) -> Set<Text> {
  claim before Worker.carry_out(_, parcel, request) {
    last requests.waiting returned names
      and (old @dispatcher).backlog.lanes.get(parcel) is some(lane)
      and requests.name_for(lane) is some(name)
      and names.has(name)
      and last requests.read(_, name) returned found
      and found == request
  }

  var names = @inbox.check()
  if names.is_empty() { return names }
  requested = @dispatcher.backlog.lanes.filter_map((parcel, lane) => {
    requests.find(lane, names).map(name => (copy parcel, copy name))
  })

  for (parcel, name) in requested {
    if @inbox.read(name) is some(request) {
      @carry_out(parcel, request)
    } else {
      names.swap_remove(name)  // It's left for the operator to replace.
    }
  }

  names
}

fn Worker.carry_out(edit self, parcel: Str, request: Request) {
  require @dispatcher.backlog.is_parked(parcel)
  claim before Dispatcher.release(_, released, _) { request is :release and released == parcel }

  // What's withdrawn is this parcel's rejected scan, and it's replaced just as the request says.
  claim before Dispatcher.withdraw(dispatcher, made, _) {
    dispatcher.backlog.lanes.get(parcel) is some(parked)
      and made.scan == parked.scans[0]
      and parked.rejections.last()?.reason == made.reason
      and match request {
        :release => false
        :drop => made.corrected is none
        :correct(correction) => made.corrected == made.scan.corrected(correction)
      }
  }

  if request is :release {
    @dispatcher.release(parcel, Clock.monotonic())
    return Log.line("released {parcel}")
  }

  Parking { scan, rejection } = @dispatcher.backlog.lanes[parcel].parking()
  corrected = request.replacement(scan)
  withdrawal = Withdrawal { scan, reason: rejection.reason, at: Clock.now(), corrected }
  @dispatcher.withdraw(withdrawal, Clock.monotonic())
}

fn Worker.finish_requests(edit self, handled: Set<Text>) {
  proved require @dispatcher.unsaved.is_empty()  // Otherwise a crash could lose a request.
  claim identical(@dispatcher, old @dispatcher)

  @inbox.finish(handled)
}
