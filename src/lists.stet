// What every list has in common.
import error
import sql { Row }
import url { Param }
import server/db { Page }
import server/http
import server/owned

// Reads a list's `after` and `limit` from the query string.
pub type Paging = distinct owned.Wanted<200>

// A record that's read from the query string, and picks out some of T's rows. Its fields are the
// only other parameters that its list takes.
pub trait Filter<T: sql.Named>: Fields { condition(self) -> sql.Where<T>? }

pub data NoFilter {}

pub NoFilter is Filter {
  fn condition(self) -> sql.Where<T>? { none }
}

pub fn Paging.list<R: Row + Owned, T: sql.Named, F: Filter<T>>(
  self,
  request: http.Request,
  rows: sql.Rows<T>,
  filter: F,
) -> Page<R> {
  refuse_other_parameters(request, F.field_names())
  picked = if filter.condition() is some(condition) { rows.where(condition) } else { rows }
  db.page<R>(picked, "id", @value.page())
}

// The library would ignore any other parameter, and the list would pass for an answer to it.
fn refuse_other_parameters(request: http.Request, filters: [Literal]) {
  (_, query) = request.target().cut('?')
  for Param { name, .. } in url.parse_query(query else "") {
    if name is "after" | "limit" or filters.any(filter => name == filter) { continue }
    var takes: error.Sentence = "after, limit"
    for filter in reverse filters { takes = "{filter}, {takes}" }
    fail error.bad_request("This list takes only these parameters: {takes}.")
  }
}

// Every record has this. The note makes each name a Literal, so that a message may show it.
pub trait Fields {
  note Literal
  field_names() -> List<Literal>
}

every record of Any is Fields {
  fn field_names() -> List<Literal> {
    var all = List<Literal>()
    for part in Self { all.push(part.name) }
    all
  }
}
