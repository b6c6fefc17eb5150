// How every failure is sent to the caller.
import error
import json
import server/http

// Writes a failure as JSON, with what's attached if it's a contradiction.
pub fn render(request: http.Request, failure: error.Error) -> http.Response {
  if failure.attachments().is_empty() { return http.json_errors(request, failure) }
  var body = json.object().put("error", failure.public_message()).put("code", failure.client_code())
  for (name, value) in failure.attachments() {
    body =
      body.put(name, json.decode<json.RawJson>(value) catch _ { panic("it was attached as JSON") })
  }

  http.json(failure.status, body.finish())
}
