import ./samples { scan }

fn answer_with(status: u16, body: [u8]) -> Outcome {
  outcome_of(:response(web.Response { status, body }), "id1", Moment.epoch())
}

test "a scan is posted once, with its identifier as the key" {
  sample = scan("a", 1)
  var http = web.FakeHttp { replies: [web.reply(503)] }
  with Http = edit http {
    expect at("https://tracking.example/v1").send(sample) is :unavailable(_)
  }

  expect http.sent.size == 1
  expect http.sent[0].url == "https://tracking.example/v1/scans"
  expect http.sent[0].header("idempotency-key") == sample.id
  expect json.decode<Scan>(http.sent[0].body) == sample
}

test "a 200 or a 201 that names the scan acknowledges it, and a 422 rejects it" {
  expect answer_with(each(200, 201), `{"accepted":"id1"}`) is :acknowledged
  expect answer_with(422, `{"rejected":"id1","reason":"unknown parcel"}`)
    is :rejected(Rejection { reason: "unknown parcel", .. })
  expect answer_with(422, `{"rejected":"id1"}`) is :rejected(_)
}

type Reason = missing | value(json.Sample) | bytes(List<u8>)

// The member that the service writes, and the reason that should be kept.
fn Reason.written_and_kept(self) -> (List<u8>, Text) {
  match self {
    :missing => ([], "no reason given")
    :value(sample) => {
      written = json.pretty(sample.tree().json())
      kept: Text = match sample.tree() {
        :null => "no reason given"
        :text(text) => text
        else => written
      }

      (concat([`, "reason": `, written]), kept)
    }
    :bytes(noise) => {
      text = noise.filter(byte => byte >= ' ' and byte is not '"' | '\\')
      (concat([`, "reason": "`, text, `"`]), text.utf8_lossy())
    }
  }
}

test "the status and the scan that's named decide a verdict, and its reason never does" (
  reason: Reason,
) {
  (member, kept) = reason.written_and_kept()
  for marks in 0..=2 {
    for named in [`"id1"`, `"id2"`, "\"\u{feff}id1\"", `["id1"]`, "null"] {
      start = "\u{feff}".repeat(marks)
      acceptance = answer_with(200, concat([start, `{"accepted": `, named, member, ` }`]))
      rejection = answer_with(422, concat([start, `{"rejected": `, named, member, ` }`]))
      if named == `"id1"` and marks <= 1 {
        expect acceptance is :acknowledged
        expect rejection == :rejected(Rejection { reason: kept, at: Moment.epoch() })
      } else {
        expect acceptance is :unavailable(_) and rejection is :unavailable(_)
      }
    }
  }
}

test "a byte that isn't UTF-8 can't be left out to name the scan" {
  (status, field) = each((200, "accepted"), (422, "rejected"))
  expect answer_with(u16(status), concat([`{"`, field, `":"id`, [0xe9], `1"}`])) is :unavailable(_)
}

test "an answer that doesn't name the scan is an outage, whatever its status" {
  body = each("", "<html>", `{}`, `{"accepted":"id2"}`, `{"rejected":"id2"}`, `{"accepted":"id1`)
  expect answer_with(each(200, 204, 302, 400, 401, 404, 422, 429, 500, 503), body)
    is :unavailable(_)
}

test "an answer whose status contradicts its body is an outage" {
  expect answer_with(each(200, 400, 500), `{"rejected":"id1"}`) is :unavailable(_)
  expect answer_with(each(202, 422, 500), `{"accepted":"id1"}`) is :unavailable(_)
}

test "a call that ends with no answer is an outage" {
  answer: web.SendResult = each(:timed_out, :canceled(none), :canceled(422))
  expect outcome_of(answer, "id1", Moment.epoch()) is :unavailable(_)
}
