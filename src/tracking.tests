import ./samples { scan }

fn answer_with(status: u16, body: Str) -> Outcome {
  outcome_of(:response(web.Response { status, body: copy body.bytes }), "id1", Moment.epoch())
}

test "a scan is posted once, with its identifier as the key" {
  sample = scan("a", 1)
  var http = web.FakeHttp { replies: [web.reply(503)] }
  with Http = edit http {
    expect at("https://tracking.example/v1").send(sample) is :unavailable(_)
  }

  expect http.sent.size == 1
  expect http.sent[0].url == "https://tracking.example/v1/scans"
  expect http.sent[0].header("idempotency-key") == sample.id
  expect json.decode<Scan>(http.sent[0].body) == sample
}

test "the service's verdicts" {
  expect answer_with(each(200, 201), `{"accepted":"id1"}`) is :acknowledged
  expect answer_with(422, `{"rejected":"id1","reason":"unknown parcel"}`)
    is :rejected(Rejection { reason: "unknown parcel", .. })
  expect answer_with(422, `{"rejected":"id1"}`) is :rejected(_)
}

test "an answer that doesn't name the scan is an outage, whatever its status" {
  body = each("", "<html>", `{}`, `{"accepted":"id2"}`, `{"rejected":"id2"}`, `{"accepted":"id1`)
  expect answer_with(each(200, 204, 302, 400, 401, 404, 422, 429, 500, 503), body)
    is :unavailable(_)
}

test "so is one whose status contradicts its body" {
  expect answer_with(each(200, 400, 500), `{"rejected":"id1"}`) is :unavailable(_)
  expect answer_with(each(202, 422, 500), `{"accepted":"id1"}`) is :unavailable(_)
}

test "so is a call that ends with no answer" {
  answer: web.SendResult = each(:timed_out, :canceled(none), :canceled(422))
  expect outcome_of(answer, "id1", Moment.epoch()) is :unavailable(_)
}
