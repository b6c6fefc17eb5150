// Lists a cliff's beds from the oldest, as far as the records order them. Comparing every pair
// would take far too long at full size, so each bed waits for a few goals, which many beds share.
import graph
import ./ages { Ma, Survey }
import ./leads { Lead }
import ./search { Graph }

pub data Placed { bed: Int, is_younger_than_previous: Bool }

// Lists each bed after every one that's older. Of those that could come next, the lowest id does.
pub fn in_order(survey: Survey, beds: [Int]) -> List<Placed> {
  plan = Plan(survey, beds)
  goals = graph.reachable(beds.map(bed => Goal.bed(bed)), goal => plan.needs(goal))
  var agenda = Agenda {}
  for goal in goals { agenda.add(goal, plan.needs(goal)) }

  var listed = List<Placed>()
  while agenda.ready.pop((a, b) => a.goes_before(b)) is some(next) {
    if next.goal is :bed(bed) {
      // Any older bed would have held this one up, and only an older bed could.
      is_younger_than_previous = not listed.is_empty() and next.since == listed.size
      listed.push(Placed { bed, is_younger_than_previous })
    }

    agenda.meet(next.goal, listed.size)
  }

  if listed.size != beds.size { panic("only a contradiction leaves a bed waiting") }
  listed
}

// ## What each bed waits for

// A goal is met once these of the cliff's beds have been listed:
type Goal =
  | bed(Int)      // that one
  | beneath(Int)  // all that lie beneath that bed, which may be at any cliff
  | up_to(Int)    // those, and all that are the same bed as it
  | dated(Size)   // that many from the start of `by_youngest`

data Dated { bed: Int, youngest: Ma }

type Plan {
  survey: read Survey,
  beds: Set<Int>,
  matches: Graph,
  leaders: Map<Int, Int>,
  oldest: Map<Int, Lead>,
  by_youngest: List<Dated>,  // The greatest figure is first.
}

fn Plan.new(survey: Survey, beds: [Int]) -> Plan {
  matches = Graph(survey.graph.links.filter(link => link.kind == :same_bed))
  youngest = leads.find_all(survey, :youngest)
  dated = beds.filter_map(bed => youngest.get(bed).map(lead => Dated { bed, youngest: lead.ma }))
  Plan {
    survey,
    beds: Set.of(beds),
    leaders: choose_leaders(matches),
    matches,
    oldest: leads.find_all(survey, :oldest),
    by_youngest: dated.sorted_by(each => -each.youngest.units),
  }
}

// Of beds that matches make the same bed, one stands for all, so that they share their goals.
fn choose_leaders(matches: Graph) -> Map<Int, Int> {
  var leaders = Map<Int, Int>()
  for link in matches.links {
    if leaders.has(link.lower) { continue }
    for bed in matches.search(:up, link.lower).beds() { leaders[bed] = link.lower }
  }

  leaders
}

fn Plan.leader(self, bed: Int) -> Int { @leaders.get(bed) else bed }
fn Plan.same_as(self, bed: Int) -> List<Int> { @matches.search(:up, bed).beds() }

// Returns the goals that have to be met before this one can be.
fn Plan.needs(self, goal: Goal) -> List<Goal> {
  match goal {
    :bed(bed) => [:beneath(@leader(bed)), :dated(@count_dated_older(bed))]
    :beneath(bed) => @same_as(bed)
      .flat_map(same => copy @survey.graph.steps_from(:down, same))
      .filter(step => step.kind == :beneath)
      .map(step => Goal.up_to(@leader(step.lower)))
    :up_to(bed) =>
      @same_as(bed).filter(same => @beds.has(same)).map(same => Goal.bed(same)) + [:beneath(bed)]
    :dated(0) => []
    :dated(count) => [:dated(count - 1), :bed(@by_youngest[count - 1].bed)]
  }
}

// Returns how many of the cliff's beds are older than this one by their ages alone.
fn Plan.count_dated_older(self, bed: Int) -> Size {
  oldest = @oldest.get(bed) else return 0
  @by_youngest.partition_point(other => other.youngest > oldest.ma)
}

// ## Meeting the goals in turn

// `since` is how many beds had been listed when the last of the goal's needs was met.
data Ready { goal: Goal, since: Size }

// Other goals go before any bed, so that every bed that could come next is ready when one is
// chosen.
fn Ready.goes_before(self, other: Ready) -> Bool {
  other.goal is :bed(second) and not (@goal is :bed(first) and first >= second)
}

data Agenda {
  ready: Heap<Ready> = Heap(),
  unmet_needs: Map<Goal, Set<Goal>> = Map(),
  needed_by: Map<Goal, List<Goal>> = Map(),
}

fn Agenda.add(edit self, goal: Goal, needs: [Goal]) {
  if needs.is_empty() {
    @ready.push(Ready { goal, since: 0 }, (a, b) => a.goes_before(b))
  }

  @unmet_needs[goal] = Set.of(needs)
  for need in needs { @needed_by.get_or_insert(need, []).push(goal) }
}

fn Agenda.meet(edit self, met: Goal, since: Size) {
  for goal in @needed_by.swap_remove(met) else [] {
    edit unmet = @unmet_needs[goal]
    if unmet.swap_remove(met) and unmet.is_empty() {
      @ready.push(Ready { goal, since }, (a, b) => a.goes_before(b))
    }
  }
}
