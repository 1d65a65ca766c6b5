// The library ignores a query parameter or a body that a handler doesn't read, and a write would
// then do something other than what was asked. So each handler that writes says what it doesn't
// take.
import error
import format
import url
import server/http

pub data NoQuery {}

pub NoQuery is http.Input {
  source = :request
  fn read(request: http.Request, _name: Str) -> NoQuery {
    check_query(request, [])
    NoQuery {}
  }
}

// For a handler that reads its query as a T, this refuses any parameter that T has no field for.
pub data NoQueryBut<T> {}

const fields_of<T: http.Query>: List<Str> = format.names_of<T, http.InQuery>()

pub NoQueryBut<T: http.Query> is http.Input {
  source = :request
  fn read(request: http.Request, _name: Str) -> NoQueryBut<T> {
    check_query(request, fields_of<T>)
    NoQueryBut<T> {}
  }
}

fn check_query(request: http.Request, names: [Str]) {
  (_, query) = request.target().cut('?')
  if url.parse_query(query else return).any(each => not names.has(each.name)) {
    fail error.bad_request("The query has a parameter that this route doesn't take.")
  }
}

pub data NoBody {}

pub NoBody is http.Input {
  source = :body
  fn read(request: http.Request, _name: Str) -> NoBody {
    if not is_nothing(request.any_sent().body()) {
      fail error.bad_request("This route takes no body.")
    }

    NoBody {}
  }
}

fn is_nothing(body: [u8]) -> Bool {
  rest = body.trim()
  rest.is_empty() or (rest.strip_prefix("\{") is some(inside) and inside.trim() == "}".bytes)
}
