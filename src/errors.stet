// How the server replies to any request that fails.
import error
import json
import server/http

const quotation: Str = "quotation"

// Returns the error with something that a person wrote, to follow its message in the reply. The
// message is logged, so the two are kept apart until then.
pub fn quoting(take e: error.Error, written: Str) -> error.Error {
  error.with_sentence(e, `{quotation}`, [(quotation, written)])
}

fn quotation_in(e: error.Error) -> Text? {
  (_, values) = try e.sentence()
  Map.of_pairs(values).get(quotation)
}

// Replies as `http.json_errors` does, with any quotation added to the message.
pub fn reply(request: http.Request, e: error.Error) -> http.Response {
  written = quotation_in(e) else return http.json_errors(request, e)
  message = "{e.public_message()}: {written}"
  http.json(e.status, json.object().text("error", message).text("code", e.client_code()).finish())
}
