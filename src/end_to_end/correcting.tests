// The `correct` command.
import json
import shlex
import server/scenarios { CommandResult, Peers }
import ../samples { first_parcel, lines_at, rejected_id, second_parcel, sorting_id }
import ../scans { Scan }
import ./depot { Tracker, at_depot, command, forward, history, id_of, park, sent_by_a_run, status }

with scenarios, Peers = Tracker { expects_numbered_scans: false }

test "a corrected scan goes out first, and the rejected one never again" {
  corrected_id = "e0bea8cf1511125fa01a832ee44b7e61"
  at_depot(() => {
    park(first_parcel + second_parcel, "nowhere")
    expect status().ends_with("\n  arrival at nowhere, 2027-01-06T08:00:05Z\n")
    expect command("correct --place nowhere P2").exit_code == 1
    expect command(`correct --place "dock 3" P2`)
      == CommandResult { stdout: "correction requested for P2\n" }
    expect status().contains("(correction requested)") and history().is_empty()

    expect sent_by_a_run(exit_code: 0) == [corrected_id, sorting_id]
    [line] = history() else panic("there's one line")
    expect line.action is :corrected and line.scan.id == rejected_id
    expect line.to is some(to) and json.encode(to) == Peers.bodies[0]
    expect sent_by_a_run(exit_code: 0, second_parcel) == [sorting_id]
  })
}

test "a correction that's rejected too can be corrected back" {
  second_id = "59ce8cc37e17d54a305c6a263db7bbb0"
  at_depot(() => {
    park(first_parcel + second_parcel, "nowhere")
    Peers.refused.add("nowhere 2")
    expect command(`correct --place "nowhere 2" P2`).exit_code == 0
    expect sent_by_a_run(exit_code: 3) == [second_id, second_id, second_id]

    Peers.refused.clear()
    expect command("correct --place nowhere P2").exit_code == 0
    expect sent_by_a_run(exit_code: 0) == [rejected_id, sorting_id] and history().size == 2
    expect sent_by_a_run(exit_code: 0, second_parcel) == [rejected_id, sorting_id]
  })
}

test "a correction replaces one that's waiting, and changes only the rejected scan" {
  at_depot(() => {
    park(lines_at("P", "1 2 1") + lines_at("Q", "1"), "1")
    expect command("correct --place 9 --at 1").stdout.lines().size == 2
    expect command("correct --event departure --time 2027-03-01T10:00:00.50+01:00 P").exit_code == 0
    Peers.refused.clear()
    result = forward()
    expect result.exit_code == 0 and Peers.delivered.sorted() == ["1", "2", "9"]

    wanted = scans.parse(
      lines_at("P", "1").replace("sorting", "departure").replace("08:00:00", "09:00:00.5")
    )
    expect Peers.bodies.has(json.encode(wanted))
    expect result.stderr.count("corrected P: scan {id_of("P", "1")} is now {wanted.id}\n") == 1
  })
}

test "nothing is corrected if any parcel's scan would stay the same" {
  options = each(
    "--place 2 P Q",
    "--place 2 --reason why",
    "--event sorting P",
    "--time 2027-03-01T09:00:00.0+01:00 P",
  )
  at_depot(() => {
    park(lines_at("P", "1") + lines_at("Q", "2"), "1 2", "why")
    result = command("correct {options}")
    expect result.exit_code == 1 and result.stdout == "" and result.stderr.contains("the same")
    expect not status().contains("requested")
  })
}

test "correct needs something to change, and one way to choose parcels" {
  at_depot(() => {
    park(lines_at("P", "1"), "1")
    for options in ["P", "--at 1", "--place 2", "--place 2 --all", "--place 2 --at 1 P"] {
      expect command("correct {options}").exit_code == 2
    }
  })
}

test "correct allows just the values that a line of input does" {
  (field, value) = each(
    ("place", ""),
    ("place", " \t"),
    ("place", " ä\n"),
    ("place", "-x"),
    ("event", "lunch"),
    ("event", "Arrival"),
    ("event", "arrival"),
    ("time", "2027-02-30T08:00:00Z"),
    ("time", "2027-02-03"),
    ("time", "2027-02-03T08:00:00"),
    ("time", "2027-02-03 08:00:00Z"),
    ("time", "2027-02-03t08:00:00z"),
    ("time", " 2027-02-03T08:00:00Z"),
    ("time", "2016-12-31T23:59:60Z"),
    ("time", "2027-02-03T08:00:00.1234567891Z"),
    ("time", "0000-01-01T00:00:00+01:00"),
    ("time", "9999-12-31T23:59:59.999999999Z"),
  )
  usual = Map.of_pairs([("place", "1"), ("event", "sorting"), ("time", "2027-03-01T08:00:00Z")])
  input = lines_at("P", "1").replace(json.quote(usual[field]), json.quote(value))
  wanted: Scan? = some(scans.parse(input)) catch _ { none }
  at_depot(() => {
    park(lines_at("P", "1"), "1")
    result = command("correct --{field}={shlex.quote(value)} P")
    expect result.exit_code == if wanted is none { 2 } else { 0 }
    Peers.refused.clear()
    if wanted is some(scan) { expect sent_by_a_run(exit_code: 0) == [scan.id] }
  })
}
