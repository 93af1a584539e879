// What `status` shows of a parked parcel.
import shlex
import server/scenarios { Peers, becomes_true, wait }
import ../samples { line, lines }
import ./depot { Tracker, at_depot, calls_with, command, forward, start_worker, status }

with scenarios, Peers = Tracker {}

test "status gives the reason of the rejection that parked the parcel" {
  at_depot(() => {
    Peers.refused.add("a1")
    _ = start_worker(lines("a1"))
    expect becomes_true(2s, () => calls_with("a1") == 2)
    Peers.reason = copy `"wrong depot"`.bytes
    wait(10s)
    expect status().lines()[2].ends_with("was rejected: \"wrong depot\"")
  })
}

test "a rejection parks its parcel whatever its reason is, and status finds it by that" {
  cases: List<(Text, List<u8>, Text)> = [
    ("a", copy "null".bytes, "no reason given"),
    ("b", copy "4012".bytes, "4012"),
    ("c", copy `{"code":7}`.bytes, `{"code":7}`),
    ("d", ['"', 'd', 0xe9, 'p', 0xf4, 't', '"'], "d\u{fffd}p\u{fffd}t"),
  ]
  at_depot(() => {
    for (parcel, sent, _) in cases {
      Peers.refused.add("{parcel}1")
      Peers.reason = sent
      process = start_worker(lines("{parcel}1"))
      process.close_input()
      expect process.wait_for_exit(10s) == 3 and calls_with("{parcel}1") == 3
    }

    for (parcel, _, kept) in cases {
      report = command("status --reason {shlex.quote(kept)}").stdout.lines()
      expect report.size == 4 and report[1].starts_with("parked {parcel} ")
    }
  })
}

test "status shows the rejected scan, with its place quoted like a name and its time as it's sent" {
  (parcel, place) = each(("a", "a1"), ("a b", `"a b1"`))
  (given, sent) =
    each(("08:00:00Z", "08:00:00Z"), ("09:00:00.123456789+01:00", "08:00:00.123456789Z"))
  at_depot(() => {
    Peers.refused.add("{parcel}1")
    input = line(parcel, 1).replace("08:00:00Z", given) + line(parcel, 2)
    expect forward(input).exit_code == 3
    expect status().lines()[3..] == ["  sorting at {place}, 2027-03-01T{sent}"]
  })
}
