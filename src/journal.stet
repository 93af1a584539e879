// Keeps the backlog on disk, as a log of its changes that's compacted as it grows.
import backoff
import bytes { Bytes }
import error
import server/wal
import ./backlog { Backlog, Change, leads_to, replayed, replays_in_parts }

const log_name = "journal"

// Changes that are saved together, all or none.
data Record { changes: List<Change> }
Record is Bytes { is_saved = true }

pub unique type Journal {
  log: wal.BlockingLog,
  pub readonly saved: ProofOnly<Backlog>,  // what its confirmed records lead to
}

// Creates the journal if there's none, and keeps other workers out of it until the program ends.
pub fn open(folder: Path) -> (Journal, Backlog) {
  claim if succeeds { identical(result.0.saved, result.1) }

  var saved = Backlog.new()
  log = wal.open_blocking(folder, log_name, record => replay(edit saved, record))
  (Journal { log, saved: proof_only(saved) }, saved)
}

// Returns once the changes would survive a power cut. `after` is the backlog that they lead to.
pub fn Journal.save(edit self, changes: [Change], after: Backlog) {
  proved require leads_to(@saved, changes, after)
  claim identical(@saved, if succeeds { after } else { old @saved })
  claim if succeeds { wal.BlockingLog.append returned _ }

  // It appends exactly these changes, once, in a form that `replay` reads back.
  claim before wal.BlockingLog.append(_, record) { bytes.spells(record, Record { changes }) }
  claim wal.BlockingLog.append.calls.size <= 1

  // A compaction is of `after`, so it has to follow the append, or the changes would apply twice.
  claim before Backlog.rebuild(source, _) {
    identical(source, after) and wal.BlockingLog.append returned _
  }

  _ = @log.repair()  // If this is needed and doesn't work, `append` reports why.
  @log.append(record_of(changes))
  @saved = proof_only(after)
  @log.checkpoint_if_due(put => after.rebuild(change => put(record_of([change]))))
}

// Fails unless the records that were replayed would survive a power cut. After a kill during a
// save, that takes a copy of the log, which a full disk prevents.
pub fn Journal.secure(edit self) {
  claim identical(@saved, old @saved)

  if not @log.repair() {
    fail error.other("the journal couldn't be copied at startup")
  }
}

fn record_of(changes: [Change]) -> List<u8> {
  claim bytes.spells(result, Record { changes })

  bytes.encode(Record { changes })
}

// Returns what's saved, even while a worker has the journal open.
pub fn read(folder: Path) -> Backlog {
  // A read has to start again if the worker compacts the log meanwhile.
  backoff.retry(should_retry: e => e.cause is :busy, () => {
    var saved = Backlog.new()
    wal.read(folder, log_name, record => replay(edit saved, record))
    saved
  })
}

fn replay(edit saved: Backlog, encoded: [u8]) -> Bool {
  claim if result { bytes.try_decode<Record>(encoded) is not none }

  // A record that was written is accepted if its changes fit, and then has just their effect.
  claim every written: Record {
    if bytes.spells(encoded, written) {
      if result {
        leads_to(old saved, written.changes, saved)
      } else {
        any parcel: Text {
          replayed((old saved).held(parcel), written.changes, parcel) is none
        }
      }
    }
  }

  record = bytes.try_decode<Record>(encoded) else return false
  for at, change in record.changes {
    invariant leads_to(old saved, record.changes[..at], saved)

    if not saved.apply(change) {
      // A series doesn't fit if its beginning doesn't.
      spec parcel = change.parcel()
      proof replays_in_parts(
        (old saved).held(parcel),
        record.changes[..at + 1],
        record.changes[at + 1..],
        parcel,
      )
      return false
    }
  }

  true
}
