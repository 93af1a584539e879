// The rejected scans that the operator has dropped or corrected. They're remembered for good, so
// that a copy of one is ignored whenever it comes.
import ./scans { Scan }

// `reason` is the latest rejection's. There's no `corrected` if the scan was dropped.
pub data Withdrawal { scan: Scan, reason: Text, at: Moment, corrected: Scan? }
  where corrected is none or corrected?.parcel == scan.parcel

pub type History {
  pub readonly entries: List<Withdrawal> = [],  // oldest first
  withdrawn: Set<Scan> = Set(),
}
  claim every scan: Scan {
    @withdrawn.has(scan) == stays_withdrawn(of_parcel(@entries, scan.parcel), scan)
  }

// Whether one of these withdrew the scan, and no correction has brought it back since.
pub spec fn stays_withdrawn(entries: [Withdrawal], scan: Scan) -> Bool {
  latest = entries.last() else return false
  if latest.corrected == scan { return false }
  latest.scan == scan or stays_withdrawn(entries[..entries.size - 1], scan)
}

pub spec fn of_parcel(entries: [Withdrawal], parcel: Str) -> [Withdrawal] {
  entries.filter(entry => entry.scan.parcel == parcel)
}

pub fn History.new() -> History { History {} }

pub fn History.is_withdrawn(self, scan: Scan) -> Bool { @withdrawn.has(scan) }

pub fn History.add(edit self, withdrawal: Withdrawal) {
  claim @entries == old @entries + [withdrawal]

  // A scan stays withdrawn until a correction gives that very scan again.
  claim every scan: Scan {
    @is_withdrawn(scan)
      == (withdrawal.corrected != scan
        and (withdrawal.scan == scan or (old self).is_withdrawn(scan)))
  }

  @withdrawn.add(withdrawal.scan)
  if withdrawal.corrected is some(corrected) { @withdrawn.swap_remove(corrected) }
  @entries.push(withdrawal)
}
