import ./backlog { Rejection }
import ./samples { scan }

test "only a parked parcel matches, and only by its latest reason" {
  var saved = Backlog.new()
  for (parcel, reasons) in [("a", "early early late"), ("b", "late late")] {
    expect saved.apply(:added(scan(parcel, 1)))
    for reason in reasons.words() {
      expect saved.apply(:rejected(parcel, Rejection { reason, at: Moment.epoch() }))
    }
  }

  expect Filter { reason: "late" }.parcels(saved) == ["a"] and Filter {}.parcels(saved) == ["a"]
  expect Filter { reason: "early" }.parcels(saved).is_empty()
  expect Filter { place: "b1" }.parcels(saved).is_empty()
}
