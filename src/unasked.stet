// Refuses the parts of a request that a write doesn't take. The library would ignore them, and the
// write would go ahead although its sender had asked for something else.
import error
import json { Json }
import server/http { Request }

pub fn refuse_query(request: Request) {
  (_, query) = request.target().cut('?')
  if (query else "") != "" {
    fail error.bad_request("This request takes no query parameters.")
  }
}

data NoFields is Json {}

// This is for a write that has no fields. Any other's body is checked as it's read.
pub fn refuse_body(body: http.Body) {
  if body.bytes.is_empty() { return }
  _ = json.decode_strict<NoFields>(body.bytes) catch _ {
    fail error.bad_request("This request takes no body, or an empty JSON object.")
  }
}
