import ./backlog { Rejection }
import ./samples { scan }

fn lane_of(parcel: Str, rejected_at: [Moment]) -> Lane {
  var lane = Lane { rejections: rejected_at.map(at => Rejection { reason: "unknown parcel", at }) }
  lane.scans.push_back(scan(parcel, 1))
  lane
}

test "a request matches one parcel, and only for the time that it was parked" {
  now = Moment.epoch()
  names = Set.of([name_for(lane_of("a", [now, now, now])) else panic("it's parked")])
  expect find(lane_of("a", [now, now, now]), names) is not none
  expect find(lane_of("b", [now, now, now]), names) is none
  expect find(lane_of("a", [now, now, now + 1us]), names) is none
  expect find(lane_of("a", [now, now]), names) is none
}

test "every request is recognized, whatever the clock said" (parcel: scans.Name, at: Moment) {
  expect is_request_name(name_for(lane_of(parcel, [at, at, at])) else panic("it's parked"))
}
