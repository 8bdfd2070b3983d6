// Refuses the parts of a request that a route doesn't take. The library would ignore them, and the
// route would go ahead although its sender had asked for something else.
import error
import format
import json { Json }
import url
import server/http { Request, SignedIn }
import server/verbs

// The caller of a read, who has signed in with either role, and sent no parameter but Q's fields.
// It's a caller and not an input so that its 400 comes before the 404 for a path that doesn't fit.
pub check Asking<Q> { pub readonly query: Q }

pub data NoQuery is http.Query {}

data Asked<Q> { request: Request, query: Q }

pub Asking<Q: http.Query + Owned + Copy + http.Input> is verbs.Caller<Text> {
  checks = ["known parameters"]
  fn admit(take _by: SignedIn<Text>, given: Asked<Q>, edit _tx: verbs.NoDatabase) -> Asking<Q> {
    refuse_unknown_parameters(given.request, names_in<Q>)
    Asking { query: given.query }
  }
}

const names_in<Q: http.Query>: List<Str> = format.names_of<Q, http.InQuery>()

// This is for a read, and `Asking` calls it. It goes by the parameters' names, so it passes a query
// that names none, such as `?&`.
fn refuse_unknown_parameters(request: Request, known: [Str]) {
  (_, query) = request.target().cut('?')
  if url.parse_query(query else "").any(it => not known.has(it.name)) {
    fail error.bad_request("This request has a query parameter that it doesn't take.")
  }
}

// This is for a write, whose handler calls it. It doesn't parse the query, and refuses any text
// after the `?`, even `&`.
pub fn refuse_any_query(request: Request) {
  (_, query) = request.target().cut('?')
  if (query else "") != "" {
    fail error.bad_request("This request takes no query parameters.")
  }
}

data NoFields is Json {}

// This is for a write that has no fields. Any other's body is checked as it's read.
pub fn refuse_body(body: http.Body) {
  if body.bytes.is_empty() { return }
  _ = json.decode_strict<NoFields>(body.bytes) catch _ {
    fail error.bad_request("This request takes no body, or an empty JSON object.")
  }
}
