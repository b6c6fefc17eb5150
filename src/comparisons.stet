// Answers whether one find or bed is older than another.
import json { Json }
import server/db { Tx }
import server/http
import server/verbs { Verbs }
import ./access { Member }
import ./cliffs
import ./evidence { NamedBed, ShownLimit, Step }
import ./finds
import ./strata/order { Pair, Reason }
import ./survey

pub fn add_routes(edit router: http.Router<access.Bearer>) {
  router.query("GET /finds/:id/compare/:other", compare_finds)
  router.query("GET /beds/:id/compare/:other", compare_beds)
}

// Two finds may have thousands of pairs of candidates, so their verdict has no chains. To see why
// one pair is in order, compare its beds.
type FindVerdict = older | younger | undecided(Doubts)
FindVerdict is Json { tag = :member("verdict") }

data Doubts { not_older: ShownPair, not_younger: ShownPair }
data ShownPair { bed: NamedBed, other_bed: NamedBed }

fn compare_finds(
  _: Member,
  edit tx: Tx,
  request: http.Request,
  id: Int,
  other: Int,
) -> FindVerdict {
  (first, second) = (finds.load(edit tx, id), finds.load(edit tx, other))
  records = survey.load(edit tx)
  match request.compute(() => order.compare(records, first.bed_ids, second.bed_ids)) {
    :older => :older
    :younger => :younger
    :undecided(not_older, not_younger) => :undecided(Doubts {
      not_older: show_pair(edit tx, not_older),
      not_younger: show_pair(edit tx, not_younger),
    })
  }
}

fn show_pair(edit tx: Tx, pair: Pair) -> ShownPair {
  ShownPair {
    bed: evidence.show_bed(edit tx, pair.bed),
    other_bed: evidence.show_bed(edit tx, pair.other),
  }
}

type BedVerdict = older(Grounds) | younger(Grounds) | undecided
BedVerdict is Json { tag = :member("verdict") }

// This has either the chain from the older bed up to the younger, or the two limits that part them.
data Grounds {
  chain: List<Step>? = none,
  older_is_at_least: ShownLimit? = none,
  younger_is_at_most: ShownLimit? = none,
}

fn compare_beds(_: Member, edit tx: Tx, id: Int, other: Int) -> BedVerdict {
  (first, second) = (cliffs.bed_in_path(edit tx, id), cliffs.bed_in_path(edit tx, other))
  match order.compare_beds(survey.load(edit tx), first.id.value, second.id.value) {
    :older(reason) => :older(show_reason(edit tx, reason))
    :younger(reason) => :younger(show_reason(edit tx, reason))
    :undecided => :undecided
  }
}

fn show_reason(edit tx: Tx, reason: Reason) -> Grounds {
  match reason {
    :lies_beneath(chain) => Grounds { chain: evidence.show_chain(edit tx, chain) }
    :ages(youngest, oldest) => Grounds {
      older_is_at_least: evidence.show_limit(edit tx, youngest),
      younger_is_at_most: evidence.show_limit(edit tx, oldest),
    }
  }
}
