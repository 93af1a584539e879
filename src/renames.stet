// The places that a run renames as it reads its scans.
import ./scans { Correction, Name, Scan }

pub type Renames {
  pub readonly places: Map<Text, Name>,  // each new place, by the old one
}

pub type Conflict = repeated(Text) | chained(Text)

pub Conflict is Shown {
  fn text(self) -> LogLine {
    match self {
      :repeated(place) => "{place} is given twice as OLD"
      :chained(place) => "{place} is both an OLD and a NEW"
    }
  }
}

// Each pair is an old place and its new one.
pub fn Renames.new(pairs: [(Name, Name)]) -> Renames {
  var places = Map<Text, Name>()
  for (from, to) in pairs {
    if places.has(from) { fail Conflict.repeated(from) }
    places[from] = to
  }

  for (_, to) in pairs {
    if places.has(to) { fail Conflict.chained(to) }
  }

  Renames { places }
}

pub fn Renames.apply(self, take scan: Scan) -> Scan {
  place = @places.get(scan.place) else return scan
  scan.corrected(Correction { place })
}
