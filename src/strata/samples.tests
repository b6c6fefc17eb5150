// Short ways to write records in tests.
import random
import ./ages { KnownAge, Ma, Survey }
import ./chains { Link }
import ./conflicts { Fact }
import ./search { Graph }

pub fn beneath(lower: Int, upper: Int) -> Link { Link { kind: :beneath, lower, upper } }
pub fn same(one: Int, other: Int) -> Link { Link { kind: :same_bed, lower: one, upper: other } }

pub fn dated(bed: Int, oldest: Ma?, youngest: Ma?) -> KnownAge {
  KnownAge { bed, oldest, youngest }
}

pub fn survey_of(take links: List<Link>, take ages: List<KnownAge> = []) -> Survey {
  Survey { graph: Graph(links), ages }
}

pub const coast_size = 24

// Draws records with no contradiction, for more beds than the model has. Beds are put in levels,
// and most links and figures keep close to those, so that there are long chains and many ties.
pub fn draw_coast(seed: Int) -> Survey {
  var rng = random.new(seed), survey = survey_of([])
  var levels = List.filled_by(coast_size, bed => bed / 3)
  rng.shuffle(edit levels)
  for id in 0..rng.below(400) {
    (bed, other) = (rng.below(coast_size), rng.below(coast_size))
    figure = Ma.units(8 - levels[bed] + rng.below(2))
    fact: Fact = match (levels[other] - levels[bed], rng.below(12)) {
      (_, 0) if id % 3 == 0 => :age(KnownAge { ..dated(bed, figure, none), id })
      (_, 1) if id % 3 == 0 => :age(KnownAge { ..dated(bed, none, figure), id })
      (0, 2..=6) => :link(Link { ..same(bed, other), id })
      (1 | 2, _) | (_, 7) => :link(Link { ..beneath(bed, other), id })
      else => continue
    }

    if conflicts.conflict_with(survey, fact) is none { survey = conflicts.plus(survey, fact) }
  }

  survey
}
