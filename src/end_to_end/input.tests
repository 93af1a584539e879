// Lines that aren't scans, and input that breaks.
import json
import server/scenarios { CommandResult, Peers, set_peer }
import ../samples { line_at, lines }
import ./depot { Tracker, at_depot, command, forward, recorded, start_worker, status }

with scenarios, Peers = Tracker {}

test "a bad line is reported, and the rest are forwarded" {
  at_depot(() => {
    result = forward(lines("a1") + "oops\n" + lines("a2"))
    expect result.exit_code == 3 and result.stderr.contains("skipped line 2")
    expect recorded() == "a1 a2"
  })
}

test "a line with an impossible time is skipped, and parks nothing" {
  at_depot(() => {
    input = line_at("P1", "dock 3", "arrival", "2027-02-30T08:00:00Z")
    result = forward(input)
    expect result.exit_code == 3 and result.stdout == "" and result.stderr.contains("skipped")
    expect command("status") == CommandResult { stdout: "scans kept: 0, parcels parked: 0\n" }
    refusal = command("release P1")
    expect refusal.exit_code == 1 and refusal.stdout == "" and refusal.stderr.contains("parked")
  })
}

fn first_arrival() -> Text { line_at("P1", "dock 3", "arrival", "2027-01-06T08:00:00Z") }

test "a line whose parcel or place has half a surrogate pair is skipped" {
  at_depot(() => {
    set_peer("tracking", :down, optional: true)
    process = start_worker()
    for (name, escaped) in [("P1", `P\udce9`), ("P1", `P\udce8`), ("dock 3", `dock \ud83d`)] {
      process.type_text(first_arrival().replace(name, escaped))
    }

    process.close_input()
    expect process.wait_for_exit(1s) == 3 and process.stdout() == ""
    expect process.stderr().count("skipped line") == 3
    expect process.stderr().contains(`skipped line 3 ("place": has an unpaired surrogate escape)`)
    expect status() == "scans kept: 0, parcels parked: 0\n"
  })
}

test "a whole pair, U+FFFD, an escaped backslash and half a pair in an extra field are accepted" {
  (plain, escaped, id) = each(
    ("P1", `P\ud83d\udce6`, "f44d47dccfc9992d9e5da16a070b5e2b"),
    ("P1", `P\ufffd`, "a16cadf319c0803ea0b6fed6feeeb941"),
    ("P1", `P\\udce9`, "806dd246577b6e61f98b486a874229ed"),
    (`}`, `,"note":"\ud83d"}`, "06673feb41940880bbc12f043aaf3149"),
  )
  input = first_arrival().replace(plain, escaped)
  at_depot(() => {
    body = json.object().put("accepted", id).finish()
    scenarios.set_peer_behavior("tracking", scenarios.Behavior { response: :status(200), body })
    result = forward(input)
    expect result.exit_code == 0 and result.stderr.contains("scans delivered: 1,")
  })
}

test "input that breaks is reported by the exit code, and what came before it is forwarded" {
  at_depot(() => {
    Stdin.read.answer_next(:ok(copy lines("a1 a2").bytes))
    Stdin.read.answer_next(each(:failed(:other), :malformed))
    result = forward()
    expect result.exit_code == 1 and result.stderr.contains("can't read any more input")
    expect recorded() == "a1 a2"
  })
}
