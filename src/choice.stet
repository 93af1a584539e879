// Which parked parcels one of the operator's commands is about.
import cli
import ./backlog { Backlog, Lane }

pub type Choice = named(List<Text>) | matching(Filter)

// What a parcel's rejected scan has to have. With neither, every parked parcel matches.
pub data Filter {
  place: Text? = none,   // choose the parked parcels whose rejected scan has this place
  reason: Text? = none,  // choose those whose latest rejection gave this reason
}

pub Filter is cli.Cli { place as "--at PLACE", reason as "--reason TEXT" }

// The parked parcels that match, in order of their names.
pub fn Filter.parcels(self, saved: Backlog) -> List<Text> {
  claim every parcel: Text {
    result.has(parcel)
      == (saved.lanes.get(parcel) is some(lane)
        and lane.is_parked()
        and (if @place is some(place) { lane.scans[0].place == place })
        and (if @reason is some(reason) {
          lane.rejections[lane.rejections.size - 1].reason == reason
        }))
  }

  saved.lanes.keys().filter(parcel => @matches(saved.lanes[parcel])).sorted()
}

fn Filter.matches(self, lane: Lane) -> Bool {
  lane.is_parked()
    and (@place is none or lane.scans.first()?.place == @place)
    and (@reason is none or lane.rejections.last()?.reason == @reason)
}

pub fn Choice.parcels(self, saved: Backlog) -> List<Text> {
  claim if self is :named(given) { result == given }
  claim if self is :matching(wanted) { result == wanted.parcels(saved) }

  match self {
    :named(parcels) => parcels
    :matching(filter) => filter.parcels(saved)
  }
}
