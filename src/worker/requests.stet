// Carries out the operator's requests.
part of worker

const request_check_interval = 1s
const lock_retry_interval = 50ms

// Does what the operator has asked for, and returns the requests that are finished with.
fn Worker.take_requests(edit self) -> Set<Text> {
  claim before Worker.carry_out(_, parcel, request) {
    last requests.waiting returned names
      and (old @dispatcher).backlog.lanes.get(parcel) is some(lane)
      and requests.name_for(lane) is some(name)
      and names.has(name)
      and last requests.read(_, name) returned found
      and found == request
  }

  now = Clock.monotonic()
  if now < @next_request_check { return Set() }
  @next_request_check = now + request_check_interval
  @is_locked_out = false
  lock = requests.lock(@folder, wait: 0s) catch e {
    @is_locked_out = e.reason is :busy
    if @is_locked_out {
      @next_request_check = now + lock_retry_interval
    } else {
      @put_off_requests(e)
    }

    return Set()
  }

  var names = requests.waiting(@folder) catch e {
    @put_off_requests(e)
    return Set()
  }

  if names.is_empty() { return names }
  @request_lock = lock
  requested = @dispatcher.backlog.lanes.filter_map((parcel, lane) => {
    requests.find(lane, names).map(name => (copy parcel, copy name))
  })

  for (parcel, name) in requested {
    request = requests.read(@folder, name) catch e {
      @put_off_requests(e)
      names.swap_remove(name)
      continue
    }

    @carry_out(parcel, request)
  }

  names
}

fn Worker.carry_out(edit self, parcel: Str, request: Request) {
  require @dispatcher.backlog.is_parked(parcel)
  claim before Dispatcher.release(_, released, _) { request is :release and released == parcel }

  // What's withdrawn is this parcel's rejected scan, and it's replaced just as the request says.
  claim before Dispatcher.withdraw(dispatcher, made, _) {
    dispatcher.backlog.lanes.get(parcel) is some(parked)
      and made.scan == parked.scans[0]
      and parked.rejections.last()?.reason == made.reason
      and match request {
        :release => false
        :drop => made.corrected is none
        :correct(correction) => made.corrected == made.scan.corrected(correction)
      }
  }

  if request is :release {
    @dispatcher.release(parcel, Clock.monotonic())
    return Log.line("released {parcel}")
  }

  lane = @dispatcher.backlog.lanes[parcel]
  rejection = lane.rejections.last() else panic("a parked parcel has been rejected")
  withdrawal = Withdrawal {
    scan: lane.scans[0],
    reason: rejection.reason,
    at: Clock.now(),
    corrected: request.replacement(lane.scans[0]),
  }

  @dispatcher.withdraw(withdrawal, Clock.monotonic())
}

fn Worker.remove_requests(edit self, names: Set<Text>) {
  proved require @dispatcher.unsaved.is_empty()  // Otherwise a crash could lose the request.
  claim identical(@dispatcher, old @dispatcher)

  for name in names {
    requests.remove(@folder, name) catch e { return @put_off_requests(e) }
  }
}

// Trouble with the requests mustn't stop the other parcels, so it's only logged.
fn Worker.put_off_requests(edit self, trouble: io.Error) {
  if trouble.reason is :canceled { return }
  Log.line("can't handle release requests: {trouble}")
  @next_request_check = Clock.monotonic() + 1m
}
