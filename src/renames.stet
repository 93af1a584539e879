// The places that a run renames as it reads its scans.
import ./scans { Correction, Name, Scan }

pub type Renames {
  pub readonly places: Map<Text, Name>,  // each new place, by the old one
}
  claim every _, place in @places { not @places.has(place) }

pub type Conflict = repeated(Text) | chained(Text)

pub Conflict is Shown {
  fn text(self) -> LogLine {
    match self {
      :repeated(place) => "{place} is given twice as OLD"
      :chained(place) => "{place} is both an OLD and a NEW"
    }
  }
}

// Each pair is an old place and its new one.
pub fn Renames.new(pairs: [(Name, Name)]) -> Renames {
  claim succeeds == every i in 0..pairs.size {
    every j in 0..pairs.size {
      pairs[i].1 != pairs[j].0 and (i == j or pairs[i].0 != pairs[j].0)
    }
  }

  claim if succeeds {
    (every pair in pairs { result.places.get(pair.0) == pair.1 })
      and every from, _ in result.places {
        any pair in pairs { pair.0 == from }
      }
  }

  var places = Map<Text, Name>()
  for at, (from, to) in pairs {
    invariant every i in 0..at { places.get(pairs[i].0) == pairs[i].1 }
    invariant every i in 0..at {
      every j in 0..at { i == j or pairs[i].0 != pairs[j].0 }
    }

    invariant every place, _ in places {
      any i in 0..at { pairs[i].0 == place }
    }

    if places.has(from) { fail Conflict.repeated(from) }
    places[from] = to
  }

  for (_, to) in pairs {
    if places.has(to) { fail Conflict.chained(to) }
  }

  Renames { places }
}

pub fn Renames.apply(self, take scan: Scan) -> Scan {
  claim match @places.get((old scan).place) {
    some(to) => result.place == to and result == (old scan).corrected(Correction { place: to })
    none => result == old scan
  }

  // Nothing else that the scanner said is changed.
  claim result == Scan { ..old scan, id: result.id, place: result.place }

  // So a scan that a stop printed isn't renamed a second time when it's fed in again.
  claim not @places.has(result.place)

  place = @places.get(scan.place) else return scan
  scan.corrected(Correction { place })
}
