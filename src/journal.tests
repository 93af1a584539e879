import system { FakeDisk }
import ./backlog { Rejection }
import ./samples { scan }

with Fs, Disk, FileInfo, FileControl = FakeDisk.new()

fn Journal.apply_and_save(edit self, edit pending: Backlog, changes: [Change]) {
  for change in changes { expect pending.apply(change) }
  @save(changes, pending)
}

fn bytes_on_disk() -> Int { Fs.files.values().sum(contents => contents.size) }

test "what's saved survives a power cut" (lost: u8) {
  var (journal, pending) = open("state")
  rejection = Rejection { reason: "unknown parcel", at: Moment.epoch() }
  journal.apply_and_save(edit pending, [
    :added(scan("a", 1)),
    :added(scan("b", 1)),
    :added(scan("a", 2)),
  ])
  journal.apply_and_save(edit pending, [
    :acknowledged("a", scan("a", 1).id),
    :rejected("b", rejection),
  ])

  Disk.restart(Int(lost))
  expect open("state").1.lanes == pending.lanes
}

test "the journal stays small while scans pass through, and keeps a parked parcel" {
  var (journal, pending) = open("state")
  journal.log.set_checkpoint_size(1000)
  rejected = Change.rejected("a", Rejection { reason: "unknown parcel", at: Moment.epoch() })
  journal.apply_and_save(edit pending, [:added(scan("a", 1)), rejected, rejected, rejected])
  for number in 0..2000 {
    passing = scan("b", number)
    journal.apply_and_save(edit pending, [:added(passing), :acknowledged("b", passing.id)])
  }

  // The records come to over 200 KB, and the log reserves its space 64 KB at a time.
  expect bytes_on_disk() < 80_000
  expect read("state").lanes == pending.lanes and read("state").is_parked("a")
}

test "a record that doesn't fit is reported, and not skipped" {
  var (journal, pending) = open("state")
  journal.save([:acknowledged("a", "no such scan")], pending)
  expect read("state") fails error.Error { cause: :damaged, .. }
}
