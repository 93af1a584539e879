// A state folder that's missing, in use or damaged, or is changed under the worker.
import io
import server/scenarios {
  CommandResult, Peers, main_host, peer_address, read_file_bytes, remove_file, run_command,
  set_peer, wait, write_file,
}
import ../samples { line, lines }
import ../scans
import ./depot { Tracker, at_depot, forward, recorded, start_worker, status }

with scenarios, Peers = Tracker {}

test "a mistyped folder isn't taken for an empty backlog" {
  at_depot(() => {
    expect run_command(
      "{each("status", "release a", "drop a", "correct --place b a", "history")} --state typo"
    ) == CommandResult { exit_code: 1, stderr: "forwarder: no worker has run with --state typo\n" }
  })
}

test "a second worker can't use the same folder" {
  at_depot(() => {
    _ = start_worker()
    wait(1s)
    second = forward(lines("a1"))
    expect second.exit_code == 1 and second.stderr.contains("another") and Peers.calls.is_empty()
  })
}

test "a damaged journal stops the worker from starting" {
  at_depot(() => {
    Peers.refused.add("a1")
    _ = forward(lines("a1 a2"))
    var contents = read_file_bytes("state/journal.0") else panic("the journal is there")
    contents[contents.find_bytes("a2") else panic("a2 is saved")] = 'x'
    write_file("state/journal.0", contents)
    expect forward(lines("b1")).exit_code == 1 and recorded() == ""
  })
}

// ## Changed under the worker

type Spoiling = swapped | removed | emptied | overwritten

const journal_files: List<Text> = ["journal.0", "journal.1"]

fn copy_journal(from: Str, to: Str) {
  for name in journal_files {
    write_file("{to}/{name}", read_file_bytes("{from}/{name}") else panic("the journal is there"))
  }
}

// Two of these ways need a copy of the journal in backup/.
fn spoil_folder(way: Spoiling) {
  match way {
    :swapped | :removed => main_host().run_function(() => {
      io.remove_tree("state")
      if way is :swapped { io.rename("backup", "state") }
    })
    :emptied => for name in journal_files { write_file("state/{name}", "") }
    :overwritten => copy_journal("backup", "state")
  }
}

// Feeds what the worker printed to a run with a new folder, and a service that accepts it all.
fn forward_afresh(printed: Str) {
  set_peer("tracking", :ok)
  Peers.refused.clear()
  Peers.calls.clear()
  arguments = "run --state fresh --url {peer_address("tracking")}"
  expect run_command(arguments, input: printed).exit_code == 0
}

test "a stop prints every scan that's held if the folder no longer has them" {
  (way, has_one_more) = (each(Spoiling.all), each(false, true))
  at_depot(() => {
    expect forward().exit_code == 0
    copy_journal("state", "backup")
    Peers.refused.add("B1")
    process = start_worker(lines("B1 B2"))
    wait(10s)
    set_peer("tracking", :down)
    for at in 0..99 { process.type_text(line("p{at % 33}-", at / 33 + 1)) }
    wait(1s)
    spoil_folder(way)
    wait(1s)
    if has_one_more { process.type_text(line("p0-", 4)) }
    wait(1s)
    process.signal(:term)
    expect process.wait_for_exit(5s) == 143 and not process.stderr().contains("scans kept")
    expect process.stderr().contains("no longer has what was saved")

    forward_afresh(process.stdout())
    expect Peers.recorded.size == 101 + Int(has_one_more) and Peers.calls == Peers.recorded
  })
}

test "a run that ends with its input prints every scan that's held if its folder is gone" {
  at_depot(() => {
    Peers.refused.add("B1")
    process = start_worker(lines("B1 B2"))
    wait(10s)
    spoil_folder(:removed)
    process.close_input()
    expect process.wait_for_exit(5s) == 1
    forward_afresh(process.stdout())
    expect Peers.calls == ["B1", "B2"]
  })
}

test "a folder that's only moved away and back is as good as before" {
  at_depot(() => {
    Peers.refused.add("B1")
    process = start_worker(lines("B1 B2"))
    wait(10s)
    main_host().run_function(() => io.rename("state", "away"))
    wait(2s)
    main_host().run_function(() => io.rename("away", "state"))
    process.signal(:term)
    expect process.wait_for_exit(1s) == 0 and process.stdout() == ""
    expect status().starts_with("scans kept: 2, parcels parked: 1")
  })
}

test "a folder that's lost after a stop has printed unsaved scans has every scan printed after them" {
  at_depot(() => {
    set_peer("tracking", :down)
    process = start_worker(lines("a1"))
    wait(1s)
    damage_file("journal.0", :replace_with_copy)
    process.signal(:term)
    process.type_text(lines("a2"))
    wait(50ms)
    damage_file("journal.1", :remove)
    expect process.wait_for_exit(1s) == 143 and process.stderr().contains("printed last: 2\n")
    expect process.stdout().lines().map(printed => scans.parse(printed).place) == ["a2", "a1", "a2"]
  })
}

type Damage = remove | restore | replace_with_copy | cut(size: u16) | flip(at: u16)
type Happening = feed(samples.Parcel) | back_up | damage(Damage, is_first_file: Bool) | stop

fn damage_file(name: Str, damage: Damage) {
  var contents = read_file_bytes("state/{name}") else return
  match damage {
    :remove => return remove_file("state/{name}")
    :restore => contents = read_file_bytes("backup/{name}") else return
    :replace_with_copy => remove_file("state/{name}")
    :cut(size) => contents.truncate(size % 1000)
    :flip(at) => if edit contents.get(at % 1000) is some(byte) { byte ^= 1 }
  }

  write_file("state/{name}", contents)
}

test "whatever is done to the journal, before or during a stop, every scan is kept or printed" (
  happenings: List<Happening>,
) {
  at_depot(() => {
    set_peer("tracking", :down)
    var fed: List<Text> = ["a", "b"]
    process = start_worker(lines("a1 b1"))
    wait(1s)
    for happening in happenings.first_items(10) {
      match happening {
        :feed(parcel) => {
          fed.push(parcel.name)
          process.type_text(line(parcel.name, fed.count(name => name == parcel.name)))
        }
        :back_up => for name in journal_files {
          if read_file_bytes("state/{name}") is some(kept) { write_file("backup/{name}", kept) }
        }
        :damage(damage, is_first) => damage_file(journal_files[Int(not is_first)], damage)
        :stop => process.signal(:term)
      }

      wait(8ms)  // So a stop is still reading after all ten.
    }

    process.signal(:term)
    code = process.wait_for_exit(5s)
    if process.stderr().contains("no longer has what was saved") {
      expect code == 143 and process.stderr().contains("printed last: {fed.size}\n")

      // Scans that were printed before the folder was lost can't be taken back.
      has_printed_before = process.stderr().contains("the last save failed")
      printed = process.stdout().lines()
      forward_afresh(
        printed[if has_printed_before { printed.size - fed.size } else { 0 }..].join("\n")
      )
    } else {
      expect code == if process.stdout().is_empty() { 0 } else { 143 }
      set_peer("tracking", :ok)
      expect forward(process.stdout()).exit_code == 0
    }

    expect Peers.recorded.size == fed.size and Peers.calls == Peers.recorded
  })
}
