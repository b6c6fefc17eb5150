// All that the records say about one cliff's beds.
import graph
import ./ages { Side, Survey }
import ./all_limits { BriefLimit }
import ./conflicts { is_consistent }
import ./order { compare_beds }
import ./sequence { Placed }

// `elsewhere` has the other beds that the limits' steps lead to, however many steps away, by id.
pub data Section {
  beds: List<Placed>,
  elsewhere: List<Int>,
  oldest: Map<Int, BriefLimit>,
  youngest: Map<Int, BriefLimit>,
}

pub spec fn Section.limits_on(self, side: Side) -> Map<Int, BriefLimit> {
  if side == :oldest { @oldest } else { @youngest }
}

// Says that no step of a bed that's shown leads to one that isn't.
spec fn Section.keeps_steps_inside(self, side: Side, beds: [Int]) -> Bool {
  every bed, brief in @limits_on(side) {
    if brief.basis is :step(step) and (beds.has(bed) or @elsewhere.has(bed)) {
      beds.has(side.way().far(step)) or @elsewhere.has(side.way().far(step))
    }
  }
}

pub fn of(survey: Survey, beds: [Int]) -> Section {
  claim sequence.is_in_order(survey, beds, result.beds)

  // It agrees with asking each bed's age.
  claim every side: Side, bed: Int {
    if survey.limit(side, bed) returns limit {
      all_limits.agrees(result.limits_on(side).get(bed), limit)
    }
  }

  // Each figure leads, by beds that are shown, to the known age that recorded it.
  claim every side: Side {
    all_limits.are_founded(survey, side, result.limits_on(side))
      and result.keeps_steps_inside(side, beds)
  }

  (oldest, youngest) =
    (all_limits.find_all(survey, :oldest), all_limits.find_all(survey, :youngest))
  shown = graph.reachable(
    beds,
    bed => next_bed(oldest, :oldest, bed) + next_bed(youngest, :youngest, bed),
  )

  prove every bed in shown {
    (if oldest.get(bed)?.basis is some(:step(step)) { shown.has(step.lower) } else { true })
      and (if youngest.get(bed)?.basis is some(:step(step)) { shown.has(step.upper) } else { true })
  } by {
    spec next = next_bed(oldest, :oldest, bed) + next_bed(youngest, :youngest, bed)
    if not next.is_empty() { prove shown.has(next[0]) and shown.has(next[next.size - 1]) }
  }

  elsewhere = shown.difference(Set.of(beds)).keys().sorted()
  prove every bed: Int { shown.has(bed) == (beds.has(bed) or elsewhere.has(bed)) }
  Section { beds: sequence.in_order(survey, beds, oldest, youngest), elsewhere, oldest, youngest }
}

// Lists the bed that carries a limit's chain on, if the limit has a step.
fn next_bed(all: Map<Int, BriefLimit>, side: Side, bed: Int) -> List<Int> {
  if all.get(bed)?.basis is some(:step(step)) { [side.way().far(step)] } else { [] }
}

// Comparing two beds never calls the one that's listed later the older. It calls a bed younger than
// the one just before it exactly when the section does.
pub proof fn agrees_with_comparing(
  survey: Survey,
  beds: [Int],
  listed: [Placed],
  earlier: Int,
  at: Int,
) {
  require is_consistent(survey) and sequence.is_in_order(survey, beds, listed)
  require 0 <= earlier < at < listed.size
  claim if compare_beds(survey, listed[at].bed, listed[earlier].bed) returns verdict {
    verdict is not :older(_)
      and (earlier < at - 1 or (verdict is :younger(_)) == listed[at].is_younger_than_previous)
  }

  prove beds.has(listed[at].bed)
}
