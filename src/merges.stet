// A merge moves all of a spare bed's records to another bed at its cliff, and removes the spare.
import error
import json { Json }
import server/db { Tx }
import server/http
import server/verbs { Verbs }
import ./access { Geologist }
import ./cliffs { Bed }
import ./contradictions
import ./finds
import ./known_ages
import ./matches
import ./observations
import ./strata/chains { Link }

pub fn add_routes(edit router: http.Router<access.Bearer>) {
  router.change("POST /beds/:id/merge", merge_bed)
}

data Merge is Json { into_bed_id: Int }

fn merge_bed(geologist: Geologist, edit tx: Tx, id: Int, wanted: Merge) -> Bed {
  into = wanted.into_bed_id
  spare = cliffs.bed_in_path(edit tx, id)
  kept = cliffs.bed_in_body(edit tx, into)
  if kept.cliff_id != spare.cliff_id { fail cliffs.different_cliffs() }
  if into == id {
    fail error.new(422, "A bed can't be merged into itself.", code: "same_bed")
  }

  // Merges at one cliff take turns. Two that go opposite ways would deadlock.
  access.lock_cliff(edit tx, spare.cliff_id)

  // A merge says what a match would: that two beds are the same bed.
  same_bed = Link { kind: :same_bed, lower: id, upper: into }
  contradictions.refuse_contradiction(edit tx, :link(same_bed))

  observations.move(geologist, edit tx, id, into)
  matches.move(geologist, edit tx, id, into)
  known_ages.move(geologist, edit tx, id, into)
  finds.move(geologist, edit tx, id, into)
  cliffs.remove_bed(geologist.as_member(), edit tx, id)
  kept
}
