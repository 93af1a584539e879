// Tests of the whole program, with scans that are called by any place and not by number.
import json
import shlex
import system
import time
import server/scenarios { CommandResult, Peers, read_file, set_disk_fault, wait, write_file }
import ./samples { line_at, lines_at }
import ./scans { Scan }
import ./end_to_end/depot {
  Tracker, at_depot, command, delivered, forward, history, id_of, park, request_file, sent_by_a_run,
  start_worker, status,
}

with scenarios, Peers = Tracker { expects_numbered_scans: false }

// ## Dropping

test "a drop replaces a waiting release, and takes out every copy of the rejected scan" {
  at_depot(() => {
    park(lines_at("P", "1 2 3 1 2 3"), "2")
    expect status().contains("holding 5\n") and command("release P").exit_code == 0
    expect command("drop P") == CommandResult { stdout: "drop requested for P\n" }
    expect status().contains("holding 5 (drop requested)\n")

    Peers.refused.clear()
    result = forward()
    expect result.exit_code == 0 and delivered() == "1 3 1 3"
    expect result.stderr.count("dropped P: scan {id_of("P", "2")}\n") == 1
    expect history().map(line => (line.action, line.to)) == [(:dropped, none)]
  })
}

test "a release replaces a waiting drop" {
  at_depot(() => {
    park(lines_at("P", "1 2"), "1")
    expect command("drop P").exit_code == 0 and command("release P").exit_code == 0
    expect status().contains("(release requested)")
    Peers.refused.clear()
    expect forward().exit_code == 0 and delivered() == "1 2"
  })
}

test "a running worker drops a parcel's only scan, and ignores it from then on" {
  at_depot(() => {
    park(lines_at("P", "1") + lines_at("Q", "1"), "1")
    process = start_worker()
    wait(10s)
    expect command("drop {id_of("P", "1")}").exit_code == 0
    wait(1100ms)
    expect status().starts_with("scans kept: 1, parcels parked: 1\nparked Q")

    Peers.refused.clear()
    expect command("release Q").exit_code == 0
    process.type_text(lines_at("P", "1 2"))
    wait(2s)
    process.close_input()
    expect process.wait_for_exit(1s) == 0 and Peers.delivered.sorted() == ["1", "2"]

    result = forward(lines_at("P", "1"))
    expect result.exit_code == 0 and result.stderr.contains("lines skipped: 0")
    expect result.stderr.contains("ignored P: scan {id_of("P", "1")} was withdrawn\n")
    expect Peers.delivered.size == 2
  })
}

test "drop requests nothing unless it has parcels, and each is parked" {
  at_depot(() => {
    park(lines_at("P", "1") + lines_at("Q", "2"), "1")
    expect command("drop P Q") == CommandResult {
      exit_code: 1,
      stderr: "forwarder: parcel Q isn't parked, so nothing was dropped\n",
    }

    for (options, code) in [("--at belt7", 1), ("", 2), ("--all", 2), ("P --at 1", 2)] {
      result = command("drop {options}")
      expect result.exit_code == code and result.stdout == ""
    }

    expect not status().contains("requested")
  })
}

test "a drop that's left over doesn't apply to the parcel's next parking" {
  at_depot(() => {
    park(lines_at("P", "1 2"), "1 2")
    path = request_file("P")
    expect command("drop P").exit_code == 0
    contents = read_file(path) else panic("it was requested")
    for _ in 0..2 {
      write_file(path, contents)
      expect forward().exit_code == 3 and read_file(path) is none
      expect status().contains("sorting at 2,") and Peers.bodies.size == 6
    }
  })
}

test "a request that can't be read does nothing, holds up no other, and can be replaced" {
  at_depot(() => {
    park(lines_at("P", "1 p") + lines_at("Q", "1 q"), "1")
    write_file(request_file("P"), `"dro`)
    expect command("drop Q").exit_code == 0
    expect forward().stderr.contains("can't handle") and delivered() == "q"
    expect status().contains("(its request can't be read)") and Peers.bodies.size == 7
    expect command("drop P").exit_code == 0 and forward().exit_code == 0 and delivered() == "q p"
  })
}

// ## Correcting

// This is README.md's example.
const first_parcel = """
  \{"parcel":"P1","event":"arrival","place":"dock 3","time":"2027-01-06T08:00:00Z"}
  \{"parcel":"P1","event":"departure","place":"gate 9","time":"2027-01-06T08:30:00Z"}

  """
const second_parcel = """
  \{"parcel":"P2","event":"arrival","place":"nowhere","time":"2027-01-06T08:00:05Z"}
  \{"parcel":"P2","event":"sorting","place":"belt 1","time":"2027-01-06T08:02:00Z"}

  """
const rejected_id = "fccd23a3b6479d96960d633c4897c15f"
const sorting_id = "3bd8d954b73935d938d17a162311b224"

test "a corrected scan goes out first, and the rejected one never again" {
  corrected_id = "e0bea8cf1511125fa01a832ee44b7e61"
  at_depot(() => {
    park(first_parcel + second_parcel, "nowhere")
    expect status().ends_with("\n  arrival at nowhere, 2027-01-06T08:00:05Z\n")
    expect command("correct --place nowhere P2").exit_code == 1
    expect command(`correct --place "dock 3" P2`)
      == CommandResult { stdout: "correction requested for P2\n" }
    expect status().contains("(correction requested)") and history().is_empty()

    expect sent_by_a_run(exit_code: 0) == [corrected_id, sorting_id]
    [line] = history() else panic("there's one line")
    expect line.action is :corrected and line.scan.id == rejected_id
    expect line.to is some(to) and json.encode(to) == Peers.bodies[0]
    expect sent_by_a_run(exit_code: 0, second_parcel) == [sorting_id]
  })
}

test "a correction that's rejected too can be corrected back" {
  second_id = "59ce8cc37e17d54a305c6a263db7bbb0"
  at_depot(() => {
    park(first_parcel + second_parcel, "nowhere")
    Peers.refused.add("nowhere 2")
    expect command(`correct --place "nowhere 2" P2`).exit_code == 0
    expect sent_by_a_run(exit_code: 3) == [second_id, second_id, second_id]

    Peers.refused.clear()
    expect command("correct --place nowhere P2").exit_code == 0
    expect sent_by_a_run(exit_code: 0) == [rejected_id, sorting_id] and history().size == 2
    expect sent_by_a_run(exit_code: 0, second_parcel) == [rejected_id, sorting_id]
  })
}

test "a correction replaces one that's waiting, and changes only the rejected scan" {
  at_depot(() => {
    park(lines_at("P", "1 2 1") + lines_at("Q", "1"), "1")
    expect command("correct --place 9 --at 1").stdout.lines().size == 2
    expect command("correct --event departure --time 2027-03-01T10:00:00.50+01:00 P").exit_code == 0
    Peers.refused.clear()
    result = forward()
    expect result.exit_code == 0 and Peers.delivered.sorted() == ["1", "2", "9"]

    wanted = scans.parse(
      lines_at("P", "1").replace("sorting", "departure").replace("08:00:00", "09:00:00.5")
    )
    expect Peers.bodies.has(json.encode(wanted))
    expect result.stderr.count("corrected P: scan {id_of("P", "1")} is now {wanted.id}\n") == 1
  })
}

test "nothing is corrected if any parcel's scan would stay the same" {
  options = each(
    "--place 2 P Q",
    "--place 2 --reason why",
    "--event sorting P",
    "--time 2027-03-01T09:00:00.0+01:00 P",
  )
  at_depot(() => {
    park(lines_at("P", "1") + lines_at("Q", "2"), "1 2", "why")
    result = command("correct {options}")
    expect result.exit_code == 1 and result.stdout == "" and result.stderr.contains("the same")
    expect not status().contains("requested")
  })
}

test "correct needs something to change, and one way to choose parcels" {
  at_depot(() => {
    park(lines_at("P", "1"), "1")
    for options in ["P", "--at 1", "--place 2", "--place 2 --all", "--place 2 --at 1 P"] {
      expect command("correct {options}").exit_code == 2
    }
  })
}

test "correct allows just the values that a line of input does" {
  (field, value) = each(
    ("place", ""),
    ("place", " \t"),
    ("place", " ä\n"),
    ("place", "-x"),
    ("event", "lunch"),
    ("event", "Arrival"),
    ("event", "arrival"),
    ("time", "2027-02-30T08:00:00Z"),
    ("time", "2027-02-03"),
    ("time", "2027-02-03T08:00:00"),
    ("time", "2027-02-03 08:00:00Z"),
    ("time", "2027-02-03t08:00:00z"),
    ("time", " 2027-02-03T08:00:00Z"),
    ("time", "2016-12-31T23:59:60Z"),
    ("time", "2027-02-03T08:00:00.1234567891Z"),
    ("time", "0000-01-01T00:00:00+01:00"),
    ("time", "9999-12-31T23:59:59.999999999Z"),
  )
  usual = Map.of_pairs([("place", "1"), ("event", "sorting"), ("time", "2027-03-01T08:00:00Z")])
  input = lines_at("P", "1").replace(json.quote(usual[field]), json.quote(value))
  wanted: Scan? = some(scans.parse(input)) catch _ { none }
  at_depot(() => {
    park(lines_at("P", "1"), "1")
    result = command("correct --{field}={shlex.quote(value)} P")
    expect result.exit_code == if wanted is none { 2 } else { 0 }
    Peers.refused.clear()
    if wanted is some(scan) { expect sent_by_a_run(exit_code: 0) == [scan.id] }
  })
}

// ## The history

test "history gives each withdrawal once it's carried out, oldest first, while a worker runs" {
  at_depot(() => {
    park(lines_at("Q", "1") + lines_at("P", "1"), "1", "no \"such\"\nplace")
    expect command("drop Q").exit_code == 0 and command("history") == CommandResult {}
    wait(1m)
    _ = start_worker()
    wait(1m)
    expect command("drop P").exit_code == 0
    wait(2s)

    printed = command("history").stdout.lines()
    expect printed.size == 2
    for at, parcel in ["Q", "P"] {
      body =
        Peers.bodies.first_where(sent => sent.contains("\"{parcel}\"")) else panic("it was sent")
      when = json.parse(printed[at]).at("at").text()
      expect when.starts_with("2027-03-01T09:0{at + 1}:") and time.parse(when) == history()[at].at
      expect printed[at]
        == `{"action":"dropped","at":"`
          + when
          + `","reason":"no \"such\"\nplace","scan":`
          + body
          + `}`
    }
  })
}

test "history is empty after a run with no input" {
  at_depot(() => {
    expect forward().exit_code == 0 and command("history") == CommandResult {}
    expect command("drop --at belt7").exit_code == 1
  })
}

// ## Renaming

test "scans are renamed as they come in, and each rename is logged once" {
  input = line_at("P1", "dock 3", "arrival", "2027-01-06T08:00:00Z")
    + line_at("P1", "belt7", "sorting", "2027-01-06T08:02:00Z")
    + line_at("P1", "Belt7", "sorting", "2027-01-06T08:03:00Z")
    + line_at("P1", "g9", "departure", "2027-01-06T08:30:00Z")
    + List.filled_by(1000, number => lines_at("Q{number}", "belt7")).join("")
  at_depot(() => {
    result = forward(input, `--rename "belt7=belt 7" --rename g9=gate=9`)
    sent = Peers.bodies.map(body => json.decode<Scan>(body)).filter(scan => scan.parcel == "P1")
    expect sent.map(scan => "{scan.id} {scan.place}") == [
      "06673feb41940880bbc12f043aaf3149 dock 3",
      "94d4562697c60be772bbcd660c9607f6 belt 7",
      "5bf9472aebc1cbac08e1a4dfcc15377e Belt7",
      "b231662ebc900e0e4d82d0e793e9068c gate=9",
    ]
    expect Peers.delivered.size == 1004
      and Peers.delivered.count(place => place == "belt 7") == 1001
    expect result.stderr.lines().filter(line => line.contains("renaming"))
      == [`renaming belt7 to "belt 7"`, `renaming g9 to "gate=9"`]
    expect result.exit_code == 0 and history().is_empty()
  })
}

test "a scan that's already held keeps its place" {
  at_depot(() => {
    park(first_parcel + second_parcel, "nowhere")
    option = `--rename "nowhere=dock 3"`
    expect sent_by_a_run(
      exit_code: 3,
      line_at("P3", "nowhere", "arrival", "2027-01-06T08:00:05Z"),
      option,
    ) == ["16d9a8ed643a672460e4f7255220a239"]
    report = command("status --at nowhere").stdout
    expect report.contains("parked P2") and report.contains("holding 2\n")

    Peers.refused.clear()
    expect command("release P2").exit_code == 0
    expect sent_by_a_run(exit_code: 0, "", option) == [rejected_id, sorting_id]
  })
}

test "a renamed scan is parked and corrected under its new place" {
  renamed_id = "8bd6bb082b1f62480538e975afa48375"
  at_depot(() => {
    Peers.refused.add("nowhere")
    input = line_at("P1", "belt7", "sorting", "2027-01-06T08:02:00Z")
    expect sent_by_a_run(exit_code: 3, input, "--rename belt7=nowhere")
      == [renamed_id, renamed_id, renamed_id]
    expect command("status --at nowhere").stdout.contains("parked P1")
    expect not command("status --at belt7").stdout.contains("parked P1")

    correction = `correct --place "gate 9" --event departure --time 2027-01-06T08:30:00Z P1`
    expect command(correction).exit_code == 0
    expect sent_by_a_run(exit_code: 0) == ["3b851b0ea81c401f08a9633cf63f5c5c"]
    expect history().map(line => copy line.scan.place) == ["nowhere"]
  })
}

test "each start renames only what it's told to, and logs only what it renames" {
  at_depot(() => {
    expect not forward(lines_at("P", "1"), "--rename 2=9").stderr.contains("renaming")
    for parcel in ["Q", "R"] {
      expect forward(lines_at(parcel, "2"), "--rename 2=9").stderr.contains("renaming 2 to 9\n")
    }

    expect forward(lines_at("S", "2")).exit_code == 0 and delivered() == "1 9 9 2"
  })
}

test "a correction's place isn't renamed, and a renamed scan waits behind it" {
  at_depot(() => {
    park(lines_at("P", "1"), "1")
    expect sent_by_a_run(exit_code: 3, lines_at("P", "2 3"), "--rename 2=9").is_empty()
    expect command("correct --place 2 P").exit_code == 0
    expect forward("", "--rename 2=9").exit_code == 0 and delivered() == "2 9 3"
  })
}

test "a rename doesn't bring back a withdrawn scan, whether it's from OLD or from NEW" {
  (request, sent) = each(("drop", "2"), ("correct --place 8", "8 2"))
  (place, option) = each(("1", "--rename 1=9"), ("9", "--rename 9=1"))
  at_depot(() => {
    park(lines_at("P", "1"), "1")
    expect command("{request} P").exit_code == 0
    result = forward(lines_at("P", "{place} 2"), option)
    expect result.exit_code == 0 and delivered() == sent and history().size == 1
    expect result.stderr.contains("ignored P: scan {id_of("P", "1")} was withdrawn\n")
    expect result.stderr.contains("renaming") == (place == "9")
  })
}

test "a line is renamed by the run that finishes it, even as that run stops" {
  line = lines_at("P", "1")
  (cut, place) = each((line.size - 2, "second"), (line.size - 1, "first"))
  at_depot(() => {
    process = start_worker(options: "--rename 1=first")
    process.type_text(line[..cut])
    wait(1s)
    process.signal(:term)
    expect process.wait_for_exit(1s) == 0
    expect forward(line[cut..], "--rename 1=second").exit_code == 0 and delivered() == place
  })
}

test "a renamed scan that can't be saved is printed with its new place" {
  options = each("", "--rename 1=9")
  at_depot(() => {
    process = start_worker(options: "--rename 1=9")
    wait(1s)
    set_disk_fault(:full)
    process.type_text(lines_at("P", "1"))
    wait(1s)
    process.signal(:term)
    expect process.wait_for_exit(1s) == 143

    set_disk_fault(:ok)
    expect sent_by_a_run(exit_code: 0, process.stdout(), options) == [id_of("P", "9")]
  })
}

test "a rename's places aren't trimmed, and the log quotes them as status does" {
  (from, to) =
    each((" a ", " b "), ("a", "=b="), ("-a", "-b"), ("a,b", "c,d"), ("ä\n", "\"\u{10fe80}\""))
  at_depot(() => {
    Peers.refused = Set.of([from, to])
    expect forward(line_at("P", from)).exit_code == 3

    // A simulated command line is escaped as a file's name is.
    option = shlex.quote(system.decode_file_name("--rename={from}={to}"))
    result = forward(line_at("Q", from), option)
    expect json.decode<Scan>(Peers.bodies[3]).place == to

    shown = status().lines().filter_map(line => {
      line.strip_prefix("  sorting at ").map(rest => copy rest.cut_last(',').0)
    })

    expect result.stderr.contains("renaming {shown[0]} to {shown[1]}\n")
  })
}

test "renames may share a new place, and need no input" {
  at_depot(() => {
    result = forward("", `--rename "belt7=belt 7" --rename "b7=belt 7" --rename g9=gate=9`)
    expect result.exit_code == 0 and result.stdout == ""
  })
}

test "a bad rename is refused before any input is read" {
  at_depot(() => {
    reads = Stdin.read.calls.size
    for value in [
      "",
      `""`,
      "belt7",
      "belt7=",
      `"belt7= "`,
      "=belt7",
      "=belt=7",
      `" =belt7"`,
      "belt7=belt7",
      `"belt7=belt 7" --rename "belt7=belt 8"`,
      `"belt7=belt 7" --rename "belt7=belt 7"`,
      `b7=belt7 --rename "belt7=belt 7"`,
    ] {
      result = forward(lines_at("P", "1"), "--rename {value}")
      expect result.exit_code == 2 and result.stdout == ""
      expect result.stderr.lines()[0].contains("--rename")
    }

    expect Stdin.read.calls.size == reads and command("status").stderr.contains("no worker has run")
  })
}
