// The client for the tracking service, whose API is in README.md.
import json { Json }
import web
import ./backlog { Rejection }
import ./dispatch { Outcome }
import ./scans { Scan }

const call_timeout = 10s

pub type Service { api: web.Client }

// The client makes no retries of its own, since those would keep a sender from other parcels.
pub fn at(url: Url) -> Service {
  Service { api: web.Client { site: web.site(url), timeout: call_timeout } }
}

pub fn Service.send(self, scan: Scan) -> Outcome {
  // It posts this scan under its own identifier, and judges the answer by that identifier.
  claim before web.Client.send(_, _, call) {
    call.method == "POST"
      and call.body is :json(sent)
      and sent == json.encode(scan)
      and call.headers.any(((name, key)) => name == "idempotency-key" and key == scan.id)
  }

  claim last outcome_of(judged, id, _) returned outcome
    and result == outcome
    and id == scan.id
    and last web.Client.send returned answer
    and identical(judged, answer)

  body = json.encode(scan)
  call = web.Request { method: "POST", headers: [("idempotency-key", scan.id)], body: :json(body) }
  answer = @api.send("/scans", call)
  outcome_of(answer, scan.id, Clock.now())
}

data Accepted is Json { accepted: Text }
data Rejected is Json { rejected: Text, reason: json.RawJson? }

// A proxy or a half-started server can send any status, so an answer only counts as the service's
// verdict if it names the scan. Whatever else happens is an outage.
fn outcome_of(answer: web.SendResult, scan_id: Str, now: Moment) -> Outcome {
  claim (result is :acknowledged)
    == (answer is :response(response)
      and response.status is 200 | 201
      and json.try_decode<Accepted>(text_of(response))?.accepted == scan_id)
  claim (result is :rejected(_))
    == (answer is :response(response)
      and response.status == 422
      and json.try_decode<Rejected>(text_of(response))?.rejected == scan_id)

  :response(response) = answer else return :unavailable(answer.describe())
  verdict(response, scan_id, now) else :unavailable("status {response.status}, with no verdict")
}

fn verdict(response: web.Response, scan_id: Str, now: Moment) -> Outcome? {
  body = text_of(response)
  match response.status {
    200 | 201 => {
      Accepted { accepted } = try json.try_decode<Accepted>(body)
      if accepted == scan_id { :acknowledged } else { none }
    }
    422 => {
      Rejected { rejected, reason } = try json.try_decode<Rejected>(body)
      if rejected == scan_id {
        :rejected(Rejection { reason: reason_text(reason), at: now })
      } else {
        none
      }
    }
    else => none
  }
}

// Leaves out one leading byte-order mark, and reads bytes that aren't UTF-8 as U+FFFD.
fn text_of(response: web.Response) -> Text { response.body.utf8_lossy().trim_prefix("\u{feff}") }

// A reason that isn't text is kept as its JSON.
fn reason_text(reason: json.RawJson?) -> Text {
  written = reason?.text() else "null"
  if written == "null" { return "no reason given" }
  json.unquote(written) else written
}
