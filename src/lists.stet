// What every list has in common.
import error
import url
import server/db
import server/http
import server/owned

// Reads a list's `after` and `limit` from the query string.
pub type Paging = distinct owned.Wanted<200>

// Fails with 400 if the query has any other parameter but the list's `filter`. The library would
// ignore it, and the list would pass for an answer to it.
pub fn Paging.page(self, request: http.Request, filter: Literal? = none) -> db.PageRequest {
  (_, query) = request.target().cut('?')
  for url.Param { name, .. } in url.parse_query(query else "") {
    if name is "after" | "limit" or (filter is some(known) and name == known) { continue }
    takes: error.Sentence = if filter is some(own) { "{own}, after, limit" } else { "after, limit" }
    fail error.bad_request("This list takes only these parameters: {takes}.")
  }

  @value.page()
}
