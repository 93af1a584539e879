// Keeps the backlog on disk, as a log of its changes that's compacted as it grows.
import backoff
import bytes { Bytes }
import error
import server/wal
import ./backlog { Backlog, Change }

const log_name = "journal"

// Changes that are saved together, all or none.
data Record { changes: List<Change> }
Record is Bytes { is_saved = true }

pub unique type Journal { log: wal.BlockingLog }

// Creates the journal if there's none, and keeps other workers out of it until the program ends.
pub fn open(folder: Path) -> (Journal, Backlog) {
  var saved = Backlog.new()
  log = wal.open_blocking(folder, log_name, record => replay(edit saved, record))
  (Journal { log }, saved)
}

// Returns once the changes would survive a power cut. `after` is the backlog that they lead to.
pub fn Journal.save(edit self, changes: [Change], after: Backlog) {
  claim if succeeds { wal.BlockingLog.append returned _ }

  _ = @log.repair()  // If this is needed and doesn't work, `append` reports why.
  @log.append(bytes.encode(Record { changes }))
  @log.checkpoint_if_due(put => after.rebuild(change => put(bytes.encode(Record {
    changes: [change],
  }))))
}

// Returns what's saved, even while a worker has the journal open.
pub fn read(folder: Path) -> Backlog {
  // A read has to start again if the worker compacts the log meanwhile.
  backoff.retry(should_retry: e => e.cause is :busy, () => {
    var saved = Backlog.new()
    wal.read(folder, log_name, record => replay(edit saved, record))
    saved
  })
}

fn replay(edit saved: Backlog, encoded: [u8]) -> Bool {
  record = bytes.try_decode<Record>(encoded) else return false
  for change in record.changes {
    if not saved.apply(change) { return false }
  }

  true
}
