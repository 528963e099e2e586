// How a refusal is sent.
import error
import json
import server/http { Request, Response }

// Like the library's errors, but a refusal's sentence is filled in with its values, and each of
// those is a field too, as in {"error":"no_crew","message":"…","district":"north"}.
pub fn respond(request: Request, failure: error.Error) -> Response {
  (sentence, values) = failure.sentence() else return http.coded_errors(request, failure)
  var message = sentence, body = json.object().put("error", failure.client_code())
  for (name, value) in values {
    message = message.replace("\{{name}}", value)
    body = body.put(name, value)
  }

  http.json(failure.status, body.put("message", message).finish())
}
