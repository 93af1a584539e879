// Trouble with the files in releases/, which carry the operator's requests to the worker.
import server/scenarios { Peers, read_file, remove_file, set_disk_fault, wait, write_file }
import ../samples { lines }
import ./depot {
  Tracker, at_depot, calls_with, command, forward, recorded, request_file, start_worker, status,
}

with scenarios, Peers = Tracker {}

type Trouble = cannot_list | cannot_remove

test "trouble with the requests holds up no parcel, and releases work again within a minute" {
  trouble = each(Trouble.all)
  at_depot(() => {
    Peers.refused.add("a1")
    process = start_worker(lines("a1"))
    wait(10s)
    stray = match trouble {
      :cannot_list => "state/releases"
      :cannot_remove => "state/releases/{samples.scan("z", 1).id}-1/file"
    }

    write_file(stray, "")
    wait(2s)
    process.type_text(lines("b1"))
    wait(1s)
    expect process.stderr().count("can't handle release requests") == 1
    expect recorded() == "b1" and calls_with("a1") == 3

    if trouble is :cannot_list { remove_file(stray) }
    Peers.refused.clear()
    expect command("release a").exit_code == 0
    wait(1m)
    expect recorded() == "a1 b1"
  })
}

test "a signal while a release is being saved loses nothing, and isn't logged as trouble" {
  at_depot(() => {
    Peers.refused.add("a1")
    process = start_worker(lines("a1"))
    wait(10s)
    Peers.refused.clear()
    expect command("release a").exit_code == 0
    set_disk_fault(:slow(2s))
    wait(1500ms)
    process.signal(:term)
    expect process.wait_for_exit(30s) == 0 and process.stderr().contains("released a")
    expect not process.stderr().contains("can't")

    set_disk_fault(:ok)
    expect forward().exit_code == 0 and recorded() == "a1"
  })
}

test "a request that's left over doesn't release a parcel that was parked again" {
  at_depot(() => {
    Peers.refused.add("a1")
    _ = start_worker(lines("a1"))
    wait(10s)
    path = request_file("a")
    for _ in 0..2 {
      write_file(path, "")
      wait(10s)
      expect calls_with("a1") == 6 and read_file(path) is none
    }
  })
}

test "a file in releases/ that isn't a request is left alone" {
  at_depot(() => {
    write_file("state/releases/v1.tar.gz", "the only copy")
    expect forward(lines("a1")).exit_code == 0
    expect read_file("state/releases/v1.tar.gz") == "the only copy"
  })
}

test "no command touches a file that the program didn't make" (noise: Text) {
  word = "{noise.percent_encode().first_bytes(20)}_"
  id = samples.scan("a", 1).id
  names = [
    word,
    "{word}-1",
    id,
    "{id}-",
    "{id}-1{word}",
    "{word}{id}-1",
    "{word.pad_end(32, '0')}-1",
  ]
  paths = names.flat_map(name => ["state/{name}", "state/releases/{name}"])
  at_depot(() => {
    for path in paths { write_file(path, noise) }
    Peers.refused.add("a1")
    expect forward(lines("a1")).exit_code == 3 and status().contains("parked a")
    Peers.refused.clear()
    expect command("release a").exit_code == 0 and forward().exit_code == 0
    for path in paths { expect read_file(path) == noise }
  })
}
