// The --rename option of `run`.
import json
import shlex
import system
import server/scenarios { Peers, set_disk_fault, wait }
import ../samples { first_parcel, line_at, lines_at, rejected_id, second_parcel, sorting_id }
import ../scans { Scan }
import ./depot {
  Tracker, at_depot, command, delivered, forward, history, id_of, park, sent_by_a_run, start_worker,
  status,
}

with scenarios, Peers = Tracker { expects_numbered_scans: false }

test "scans are renamed as they come in, and each rename is logged once" {
  input = line_at("P1", "dock 3", "arrival", "2027-01-06T08:00:00Z")
    + line_at("P1", "belt7", "sorting", "2027-01-06T08:02:00Z")
    + line_at("P1", "Belt7", "sorting", "2027-01-06T08:03:00Z")
    + line_at("P1", "g9", "departure", "2027-01-06T08:30:00Z")
    + List.filled_by(1000, number => lines_at("Q{number}", "belt7")).join("")
  at_depot(() => {
    result = forward(input, `--rename "belt7=belt 7" --rename g9=gate=9`)
    sent = Peers.bodies.map(body => json.decode<Scan>(body)).filter(scan => scan.parcel == "P1")
    expect sent.map(scan => "{scan.id} {scan.place}") == [
      "06673feb41940880bbc12f043aaf3149 dock 3",
      "94d4562697c60be772bbcd660c9607f6 belt 7",
      "5bf9472aebc1cbac08e1a4dfcc15377e Belt7",
      "b231662ebc900e0e4d82d0e793e9068c gate=9",
    ]
    expect Peers.delivered.size == 1004
      and Peers.delivered.count(place => place == "belt 7") == 1001
    expect result.stderr.lines().filter(line => line.contains("renaming"))
      == [`renaming belt7 to "belt 7"`, `renaming g9 to "gate=9"`]
    expect result.exit_code == 0 and history().is_empty()
  })
}

test "a scan that's already held isn't renamed" {
  at_depot(() => {
    park(first_parcel + second_parcel, "nowhere")
    option = `--rename "nowhere=dock 3"`
    expect sent_by_a_run(
      exit_code: 3,
      line_at("P3", "nowhere", "arrival", "2027-01-06T08:00:05Z"),
      option,
    ) == ["16d9a8ed643a672460e4f7255220a239"]
    report = command("status --at nowhere").stdout
    expect report.contains("parked P2") and report.contains("holding 2\n")

    Peers.refused.clear()
    expect command("release P2").exit_code == 0
    expect sent_by_a_run(exit_code: 0, "", option) == [rejected_id, sorting_id]
  })
}

test "a renamed scan is parked and corrected under its new place" {
  renamed_id = "8bd6bb082b1f62480538e975afa48375"
  at_depot(() => {
    Peers.refused.add("nowhere")
    input = line_at("P1", "belt7", "sorting", "2027-01-06T08:02:00Z")
    expect sent_by_a_run(exit_code: 3, input, "--rename belt7=nowhere")
      == [renamed_id, renamed_id, renamed_id]
    expect command("status --at nowhere").stdout.contains("parked P1")
    expect not command("status --at belt7").stdout.contains("parked P1")

    correction = `correct --place "gate 9" --event departure --time 2027-01-06T08:30:00Z P1`
    expect command(correction).exit_code == 0
    expect sent_by_a_run(exit_code: 0) == ["3b851b0ea81c401f08a9633cf63f5c5c"]
    expect history().map(line => copy line.scan.place) == ["nowhere"]
  })
}

test "each start renames only what it's told to, and logs only what it renames" {
  at_depot(() => {
    expect not forward(lines_at("P", "1"), "--rename 2=9").stderr.contains("renaming")
    for parcel in ["Q", "R"] {
      expect forward(lines_at(parcel, "2"), "--rename 2=9").stderr.contains("renaming 2 to 9\n")
    }

    expect forward(lines_at("S", "2")).exit_code == 0 and delivered() == "1 9 9 2"
  })
}

test "a correction's place isn't renamed, and a renamed scan waits behind it" {
  at_depot(() => {
    park(lines_at("P", "1"), "1")
    expect sent_by_a_run(exit_code: 3, lines_at("P", "2 3"), "--rename 2=9").is_empty()
    expect command("correct --place 2 P").exit_code == 0
    expect forward("", "--rename 2=9").exit_code == 0 and delivered() == "2 9 3"
  })
}

test "a rename doesn't bring back a withdrawn scan, whether it's from OLD or from NEW" {
  (request, sent) = each(("drop", "2"), ("correct --place 8", "8 2"))
  (place, option) = each(("1", "--rename 1=9"), ("9", "--rename 9=1"))
  at_depot(() => {
    park(lines_at("P", "1"), "1")
    expect command("{request} P").exit_code == 0
    result = forward(lines_at("P", "{place} 2"), option)
    expect result.exit_code == 0 and delivered() == sent and history().size == 1
    expect result.stderr.contains("ignored P: scan {id_of("P", "1")} was withdrawn\n")
    expect result.stderr.contains("renaming") == (place == "9")
  })
}

test "a line is renamed by the run that finishes it, even as that run stops" {
  line = lines_at("P", "1")
  (cut, place) = each((line.size - 2, "second"), (line.size - 1, "first"))
  at_depot(() => {
    process = start_worker(options: "--rename 1=first")
    process.type_text(line[..cut])
    wait(1s)
    process.signal(:term)
    expect process.wait_for_exit(1s) == 0
    expect forward(line[cut..], "--rename 1=second").exit_code == 0 and delivered() == place
  })
}

test "a renamed scan that can't be saved is printed with its new place" {
  options = each("", "--rename 1=9")
  at_depot(() => {
    process = start_worker(options: "--rename 1=9")
    wait(1s)
    set_disk_fault(:full)
    process.type_text(lines_at("P", "1"))
    wait(1s)
    process.signal(:term)
    expect process.wait_for_exit(1s) == 143

    set_disk_fault(:ok)
    expect sent_by_a_run(exit_code: 0, process.stdout(), options) == [id_of("P", "9")]
  })
}

test "a rename's places aren't trimmed, and the log quotes them as status does" {
  (from, to) =
    each((" a ", " b "), ("a", "=b="), ("-a", "-b"), ("a,b", "c,d"), ("ä\n", "\"\u{10fe80}\""))
  at_depot(() => {
    Peers.refused = Set.of([from, to])
    expect forward(line_at("P", from)).exit_code == 3

    // A simulated command line is escaped as a file's name is.
    option = shlex.quote(system.decode_file_name("--rename={from}={to}"))
    result = forward(line_at("Q", from), option)
    expect json.decode<Scan>(Peers.bodies[3]).place == to

    shown = status().lines().filter_map(line => {
      line.strip_prefix("  sorting at ").map(rest => copy rest.cut_last(',').0)
    })

    expect result.stderr.contains("renaming {shown[0]} to {shown[1]}\n")
  })
}

test "renames may share a new place, and need no input" {
  at_depot(() => {
    result = forward("", `--rename "belt7=belt 7" --rename "b7=belt 7" --rename g9=gate=9`)
    expect result.exit_code == 0 and result.stdout == ""
  })
}

test "a bad rename is refused before any input is read" {
  at_depot(() => {
    reads = Stdin.read.calls.size
    for value in [
      "",
      `""`,
      "belt7",
      "belt7=",
      `"belt7= "`,
      "=belt7",
      "=belt=7",
      `" =belt7"`,
      "belt7=belt7",
      `"belt7=belt 7" --rename "belt7=belt 8"`,
      `"belt7=belt 7" --rename "belt7=belt 7"`,
      `b7=belt7 --rename "belt7=belt 7"`,
    ] {
      result = forward(lines_at("P", "1"), "--rename {value}")
      expect result.exit_code == 2 and result.stdout == ""
      expect result.stderr.lines()[0].contains("--rename")
    }

    expect Stdin.read.calls.size == reads and command("status").stderr.contains("no worker has run")
  })
}
