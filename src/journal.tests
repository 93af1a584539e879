import io
import sim
import system { FakeDisk }
import server/scenarios { count_files_containing, main_host, power_loss, run_command }
import ./backlog { Rejection }
import ./samples { scan }
import ./withdrawals { Withdrawal }

const refusal = Rejection { reason: "unknown parcel", at: Moment.epoch() }

fn Journal.apply_and_save(edit self, edit pending: Backlog, changes: [Change]) {
  for change in changes { expect pending.apply(change) }
  @save(changes, pending)
}

test "what's saved survives a power cut" (lost: u8)
    with Fs, Disk, FileInfo, FileControl = FakeDisk.new() {
  var (journal, pending) = open("state")
  journal.apply_and_save(edit pending, [
    :added(scan("a", 1)),
    :added(scan("b", 1)),
    :added(scan("a", 2)),
  ])
  journal.apply_and_save(edit pending, [
    :acknowledged("a", scan("a", 1).id),
    :rejected("b", refusal),
  ])

  Disk.restart(Int(lost))
  expect open("state").1.lanes == pending.lanes
}

test "the journal stays small while scans pass through, and keeps a parked parcel"
    with Fs, Disk, FileInfo, FileControl = FakeDisk.new() {
  var (journal, pending) = open("state")
  journal.log.set_checkpoint_size(1000)
  rejected = Change.rejected("a", refusal)
  journal.apply_and_save(edit pending, [:added(scan("a", 1)), rejected, rejected, rejected])
  for number in 0..2000 {
    passing = scan("b", number)
    journal.apply_and_save(edit pending, [:added(passing), :acknowledged("b", passing.id)])
  }

  // The records come to over 200 KB, and the log reserves its space 64 KB at a time.
  expect Fs.files.values().sum(contents => contents.size) < 80_000
  expect read("state").lanes == pending.lanes and read("state").is_parked("a")
}

test "a record that doesn't fit is reported, and not skipped"
    with Fs, Disk, FileInfo, FileControl = FakeDisk.new() {
  var (journal, pending) = open("state")
  journal.save([:acknowledged("a", "no such scan")], pending)
  expect read("state") fails error.Error { cause: :damaged, .. }
}

test "a record that can't be decoded is reported, and not skipped"
    with Fs, Disk, FileInfo, FileControl = FakeDisk.new() {
  var (journal, _) = open("state")
  journal.log.append("not a record")
  expect read("state") fails error.Error { cause: :damaged, .. }
}

// ## Faults during a compaction

// Each round acknowledges the scan that the last one added for "c", so a compaction erases it. It
// also drops a scan of "d", which a compaction has to remember.
fn round(number: Int) -> List<Change> {
  dropped = Withdrawal { scan: scan("d", number), reason: "", at: Moment.epoch(), corrected: none }
  var changes: List<Change> = [
    :added(scan("a", number)),
    :rejected("a", Rejection { ..refusal, reason: "{number}" }),
    :added(scan("c", number)),
    :added(dropped.scan),
    :rejected("d", refusal),
    :rejected("d", refusal),
    :rejected("d", refusal),
    :withdrawn(dropped),
  ]
  if number > 1 { changes.push(:acknowledged("c", scan("c", number - 1).id)) }
  changes
}

fn after_rounds(count: Int) -> Backlog {
  var pending = Backlog.new()
  for number in 1..=count {
    for change in round(number) { expect pending.apply(change) }
  }

  pending
}

// A worker only compacts after 4 MiB. This program stands in for it, and compacts as often as the
// log will. It saves the rounds that are missing, up to the one that its argument names.
fn save_rounds() -> u8 {
  last_round = Env.args()[0].to_int() else panic("the argument is a number")
  var (journal, pending) = open("state") catch e { return io.report(1, "{e}") }
  journal.log.set_checkpoint_size(1)
  for number in (pending.lanes.get("a")?.scans.size else 0) + 1..=last_round {
    journal.apply_and_save(edit pending, round(number)) catch e { return io.report(1, "{e}") }
    Log.line("saved round {number}")
  }

  0
}

fn on_disk() -> Backlog { main_host().run_function(() => read("state")) }

test "whatever fails during a compaction, what was saved is kept" with scenarios {
  scenarios.run(save_rounds, autostart: false, () => {
    expect run_command("1").exit_code == 0
    confirmed = 1 + simulate(() => run_command("4")).stderr.count("saved round")

    // The round that was cut short is there in full or not at all.
    power_loss()
    kept = on_disk()
    expect kept == after_rounds(confirmed) or kept == after_rounds(confirmed + 1)

    expect run_command("6").exit_code == 0
    power_loss()
    expect on_disk() == after_rounds(6)
  })
}

test "the rounds that the compaction tests save do compact the journal" with scenarios {
  scenarios.run(save_rounds, autostart: false, () => {
    expect run_command("1").exit_code == 0 and count_files_containing(scan("c", 1).id) == 1
    expect run_command("4").exit_code == 0 and count_files_containing(scan("c", 1).id) == 0
  })
}

fn print_scan_count() -> u8 {
  Console.print("{read("state").scan_count()}") catch e { return io.report(1, "{e}") }
  0
}

test "a read starts again if the journal is compacted under it" with scenarios {
  scenarios.run(save_rounds, autostart: false, other_programs: _ => print_scan_count(), () => {
    expect run_command("1").exit_code == 0
    operation = each(1..=30)
    (reader, writer) = sim.pause_at_file_operation(
      operation,
      1m,
      () => run_command("", program: "reader"),
      _ => run_command("4"),
    )

    if operation == 30 { expect writer is none }  // So no operation was left out.
    expect reader.exit_code == 0 and reader.stdout is "2\n" | "5\n"
  })
}
