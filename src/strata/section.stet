// All that the records say about one cliff's beds.
import graph
import ./ages { Side, Survey }
import ./leads { Lead }
import ./sequence { Placed }

// `elsewhere` has the other beds that the limits' steps lead to, however many steps away, by id.
pub data Section {
  beds: List<Placed>,
  elsewhere: List<Int>,
  oldest: Map<Int, Lead>,
  youngest: Map<Int, Lead>,
}

pub fn of(survey: Survey, beds: [Int]) -> Section {
  (oldest, youngest) = (leads.find_all(survey, :oldest), leads.find_all(survey, :youngest))
  named = graph.reachable(
    beds,
    bed => next_bed(oldest, :oldest, bed) + next_bed(youngest, :youngest, bed),
  )
  elsewhere = named.difference(Set.of(beds)).keys().sorted()
  Section { beds: sequence.in_order(survey, beds), elsewhere, oldest, youngest }
}

// Lists the bed that carries a limit's chain on, if the limit has a step.
fn next_bed(all: Map<Int, Lead>, side: Side, bed: Int) -> List<Int> {
  if all.get(bed)?.basis is some(:step(step)) { [side.way().far(step)] } else { [] }
}
