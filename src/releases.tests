import ./backlog { Rejection }
import ./samples { scan }

fn lane_of(parcel: Str, rejected_at: [Moment]) -> Lane {
  var lane = Lane { rejections: rejected_at.map(at => Rejection { reason: "unknown parcel", at }) }
  lane.scans.push_back(scan(parcel, 1))
  lane
}

test "a request matches one parcel, and only for the time that it was parked" {
  now = Moment.epoch()
  requests = Set.of([request_name(lane_of("a", [now, now, now])) else panic("it's parked")])
  expect is_requested(lane_of("a", [now, now, now]), requests)
  expect not is_requested(lane_of("b", [now, now, now]), requests)
  expect not is_requested(lane_of("a", [now, now, now + 1us]), requests)
  expect not is_requested(lane_of("a", [now, now]), requests)
}

test "every request is recognized, whatever the clock said" (parcel: scans.Name, at: Moment) {
  expect is_request_name(request_name(lane_of(parcel, [at, at, at])) else panic("it's parked"))
}
