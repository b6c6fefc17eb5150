// A section shows all of a cliff's beds in order, with their matches and the limits on their ages.
import json { Json }
import server/db { Tx }
import server/http
import server/verbs { Verbs }
import ./access { Member }
import ./cliffs
import ./evidence { ShownAge, Step }
import ./matches { MatchOfBed }
import ./strata/ages { KnownAge, Ma }
import ./strata/all_limits { BriefLimit }
import ./strata/chains { Link }
import ./strata/section
import ./survey

pub fn add_routes(edit router: http.Router<access.Bearer>) {
  router.query("GET /cliffs/:id/section", show_section)
}

data ShownSection is Json { beds: List<BedHere>, elsewhere: List<BedElsewhere> }

data BedHere {
  id: Int,
  name: Text,
  younger_than_previous: Bool?,
  matches: List<MatchOfBed>,
  oldest: ShownBriefLimit?,
  youngest: ShownBriefLimit?,
}

BedHere is Json { writes_null = true }

data BedElsewhere {
  id: Int,
  name: Text,
  cliff_id: Int,
  cliff: Text,
  oldest: ShownBriefLimit?,
  youngest: ShownBriefLimit?,
}

BedElsewhere is Json { writes_null = true }

// This has either the bed's own age, or the step to the bed whose limit carries the chain on.
data ShownBriefLimit { ma: Ma, known_age: ShownAge? = none, step: Step? = none }
ShownBriefLimit is Json { writes_null = true }

fn show_section(_: Member, edit tx: Tx, request: http.Request, id: Int) -> ShownSection {
  cliffs.check_cliff_exists(edit tx, id)
  here = tx.all<Int>("select id from {access.beds()} where cliff_id = {id}")
  records = survey.load(edit tx)
  found = request.compute(() => section.of(records, here))

  shown = here + found.elsewhere
  names = evidence.name_beds(edit tx, shown)
  var oldest = show_limits(edit tx, found.oldest, shown)
  var youngest = show_limits(edit tx, found.youngest, shown)
  var matches_by_bed = matches.of_beds(edit tx, here)

  var beds = List<BedHere>()
  for at, placed in found.beds {
    beds.push(BedHere {
      id: placed.bed,
      name: names[placed.bed].name,
      younger_than_previous: if at == 0 { none } else { placed.is_younger_than_previous },
      matches: matches_by_bed.swap_remove(placed.bed) else [],
      oldest: oldest.swap_remove(placed.bed),
      youngest: youngest.swap_remove(placed.bed),
    })
  }

  elsewhere = found.elsewhere.map(bed => BedElsewhere {
    id: bed,
    name: names[bed].name,
    cliff_id: names[bed].cliff_id,
    cliff: names[bed].cliff,
    oldest: oldest.swap_remove(bed),
    youngest: youngest.swap_remove(bed),
  })

  ShownSection { beds, elsewhere }
}

// Shows one side's limit for each of `beds` that has one.
fn show_limits(edit tx: Tx, all: Map<Int, BriefLimit>, beds: [Int]) -> Map<Int, ShownBriefLimit> {
  var ages = List<KnownAge>(), steps = List<Link>(), beds_with_steps = List<Int>()
  for bed in beds {
    match all.get(bed)?.basis {
      some(:known_age(age)) => ages.push(age)
      some(:step(step)) => {
        steps.push(step)
        beds_with_steps.push(bed)
      }
      none => {}
    }
  }

  var shown = Map<Int, ShownBriefLimit>()
  for at, known_age in take evidence.show_ages(edit tx, ages) {
    shown[ages[at].bed] = ShownBriefLimit { ma: all[ages[at].bed].ma, known_age }
  }

  for at, step in take evidence.show_chain(edit tx, steps) {
    shown[beds_with_steps[at]] = ShownBriefLimit { ma: all[beds_with_steps[at]].ma, step }
  }

  shown
}
