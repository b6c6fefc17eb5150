// Answers how old a find or a bed can be. Nothing is stored, so an answer always follows the
// records as they are now.
import json { Json }
import server/db { Tx }
import server/http
import server/verbs { Verbs }
import ./access { Member }
import ./cliffs
import ./evidence { ShownLimit }
import ./finds
import ./strata/ages { FindLimit }
import ./survey

pub fn add_routes(edit router: http.Router<access.Bearer>) {
  router.query("GET /finds/:id/age", bracket_find)
  router.query("GET /beds/:id/age", bracket_bed)
}

// A side has no limit while any candidate bed has none, and those beds are listed.
data Bracket {
  oldest: ShownLimit?,
  youngest: ShownLimit?,
  beds_without_oldest: List<Int>,
  beds_without_youngest: List<Int>,
}

Bracket is Json { writes_null = true }

fn bracket_find(_: Member, edit tx: Tx, request: http.Request, id: Int) -> Bracket {
  find = finds.load(edit tx, id)
  bracket(edit tx, request, find.bed_ids)
}

fn bracket_bed(_: Member, edit tx: Tx, request: http.Request, id: Int) -> Bracket {
  bed = cliffs.bed_in_path(edit tx, id)
  bracket(edit tx, request, [bed.id.value])
}

fn bracket(edit tx: Tx, request: http.Request, candidates: [Int]) -> Bracket {
  records = survey.load(edit tx)
  (old_side, young_side) = request.compute(() => {
    (records.find_limit(:oldest, candidates), records.find_limit(:youngest, candidates))
  })

  (oldest, beds_without_oldest) = show_side(edit tx, old_side)
  (youngest, beds_without_youngest) = show_side(edit tx, young_side)
  Bracket { oldest, youngest, beds_without_oldest, beds_without_youngest }
}

fn show_side(edit tx: Tx, found: FindLimit) -> (ShownLimit?, List<Int>) {
  match found {
    :known(limit) => (evidence.show_limit(edit tx, limit), [])
    :open(beds) => (none, beds)
  }
}
