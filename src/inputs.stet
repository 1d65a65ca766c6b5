// The library ignores a query parameter or a body that a handler doesn't read, and a write would
// then do something other than what was asked. So each handler that writes says what it doesn't
// take.
import error
import url
import server/http

pub data NoQuery {}

pub NoQuery is http.Input {
  source = :request
  fn read(request: http.Request, _name: Str) -> NoQuery {
    check_query(request, [])
    NoQuery {}
  }
}

pub fn check_query(request: http.Request, names: [Str]) {
  (_, query) = request.target().cut('?')
  if url.parse_query(query else return).any(each => not names.has(each.name)) {
    fail error.bad_request("The query has a parameter that this route doesn't take.")
  }
}

pub data NoBody {}

pub NoBody is http.Input {
  source = :body
  fn read(request: http.Request, _name: Str) -> NoBody {
    if not is_nothing(request.any_sent().body()) {
      fail error.bad_request("This route takes no body.")
    }

    NoBody {}
  }
}

fn is_nothing(body: [u8]) -> Bool {
  rest = body.trim()
  rest.is_empty() or (rest.strip_prefix("\{") is some(inside) and inside.trim() == "}".bytes)
}
