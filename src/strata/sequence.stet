// Lists a cliff's beds from the oldest, as far as the records order them. Comparing every pair
// would take far too long at full size, so each bed waits for a few goals, which many beds share.
import graph
import ./ages { Ma, Survey }
import ./all_limits { BriefLimit, are_tightest }
import ./chains { Link, Steps, is_at_or_beneath, is_chain, is_step, lies_beneath }
import ./order { is_dated_older, is_older }
import ./search { Graph }

part proofs/sequence

pub data Placed { bed: Int, is_younger_than_previous: Bool }

// Says that each bed is listed once, and after every one that's older. Of those that could come
// next, the lowest id does.
pub spec fn is_in_order(survey: Survey, beds: [Int], listed: [Placed]) -> Bool {
  (every bed: Int { beds.has(bed) == is_among(listed, listed.size, bed) })
    and (every at in 0..listed.size { not is_among(listed, at, listed[at].bed) })
    and (every at in 0..listed.size, other in beds {
      if is_older(survey, other, listed[at].bed) { is_among(listed, at, other) }
    })
    and (every at in 0..listed.size, earlier in 0..at {
      listed[earlier].bed <= listed[at].bed
        or any between in earlier..at { is_older(survey, listed[between].bed, listed[at].bed) }
    })
    and every at in 0..listed.size {
      listed[at].is_younger_than_previous
        == (at > 0 and is_older(survey, listed[at - 1].bed, listed[at].bed))
    }
}

// Says that a bed is one of the first `count`.
spec fn is_among(listed: [Placed], count: Int, bed: Int) -> Bool {
  any at in 0..listed.size { at < count and listed[at].bed == bed }
}

// `oldest` and `youngest` are what `all_limits.find_all` gives for each side.
pub fn in_order(
  survey: Survey,
  beds: [Int],
  oldest: Map<Int, BriefLimit>,
  youngest: Map<Int, BriefLimit>,
) -> List<Placed> {
  proved require are_tightest(survey, :oldest, oldest) and are_tightest(survey, :youngest, youngest)
  claim is_in_order(survey, beds, result)

  plan = Plan(survey, beds, oldest, youngest)
  var agenda = plan.agenda(), listed = List<Placed>(), unlisted = Set.of(beds)
  while not agenda.ready.is_empty() {
    invariant every bed: Int {
      unlisted.has(bed) == (beds.has(bed) and not is_among(listed, listed.size, bed))
    }

    invariant plan.has_placed(listed) and plan.is_followed_by(agenda, listed)

    spec before = agenda
    spec earlier = listed
    next = agenda.take_next()
    prove plan.is_due(next, listed)
    if next.goal is :bed(bed) {
      if not unlisted.swap_remove(bed) { panic("a bed is only ready once") }

      // Any older bed would have held this one up, and only an older bed could.
      is_younger_than_previous = not listed.is_empty() and next.since == listed.size
      listed.push(Placed { bed, is_younger_than_previous })
      proof may_be_listed(plan, before, agenda, next, earlier, listed)
    }

    spec taken = agenda
    prove plan.is_followed_by(taken, listed) and plan.has_just_met(next.goal, listed)
    agenda.meet(next.goal, listed.size)
    proof may_be_met(plan, taken, agenda, next.goal, listed)
  }

  if not unlisted.is_empty() { panic("only a contradiction leaves a bed waiting") }
  proof ends_in_order(plan, beds, listed)
  listed
}

// ## What each bed waits for

// A goal is met once these of the cliff's beds have been listed:
type Goal =
  | bed(Int)      // that one
  | beneath(Int)  // all that lie beneath that bed, which may be at any cliff
  | up_to(Int)    // those, and all that are the same bed as it
  | dated(Size)   // that many from the start of `by_youngest`

data Dated { bed: Int, youngest: Ma }

type Plan {
  survey: read Survey,
  beds: Set<Int>,
  matches: Graph,
  leaders: Map<Int, Int>,
  oldest: read Map<Int, BriefLimit>,
  by_youngest: List<Dated>,
}
  claim are_matches_of(@survey.graph.links, @matches.links)
  claim every bed, leader in @leaders { is_at_or_beneath(@matches.links, leader, bed) }
  claim are_tightest(@survey, :oldest, @oldest)
  claim ranks(@survey, @beds, @by_youngest)

fn Plan.new(
  survey: Survey,
  beds: [Int],
  oldest: Map<Int, BriefLimit>,
  youngest: Map<Int, BriefLimit>,
) -> Plan {
  proved require are_tightest(survey, :oldest, oldest) and are_tightest(survey, :youngest, youngest)
  claim identical(result.survey, survey)
    and every bed: Int { result.beds.has(bed) == beds.has(bed) }

  matches = Graph(survey.graph.links.filter(link => link.kind == :same_bed))
  Plan {
    survey,
    beds: Set.of(beds),
    leaders: choose_leaders(matches),
    matches,
    oldest,
    by_youngest: rank_by_youngest(survey, Set.of(beds), youngest),
  }
}

// Lists the beds that have a youngest limit, from the greatest figure down.
fn rank_by_youngest(survey: Survey, beds: Set<Int>, youngest: Map<Int, BriefLimit>) -> List<Dated> {
  proved require are_tightest(survey, :youngest, youngest)
  claim ranks(survey, beds, result)

  dated = beds.keys()
    .filter(bed => youngest.has(bed))
    .map(bed => Dated { bed, youngest: youngest[bed].ma })
  dated.sorted_by(one => -one.youngest.units)
}

// Of beds that matches make the same bed, one stands for all, so that they share their goals.
fn choose_leaders(matches: Graph) -> Map<Int, Int> {
  claim every bed, leader in result { is_at_or_beneath(matches.links, leader, bed) }

  var leaders = Map<Int, Int>()
  for link in matches.links {
    if leaders.has(link.lower) { continue }
    for same in matches.search(:up, link.lower).beds() { leaders[same] = link.lower }
  }

  leaders
}

fn Plan.leader(self, bed: Int) -> Int {
  claim is_same_bed(@survey.graph.links, result, bed)

  leader = @leaders.get(bed) else bed
  proof matched_is_same(@survey.graph.links, @matches.links, leader, bed)
  leader
}

fn Plan.same_as(self, bed: Int) -> List<Int> {
  claim every same: Int {
    result.has(same) == is_at_or_beneath(@matches.links, bed, same)
  }

  @matches.search(:up, bed).beds()
}

// Returns the goals that have to be met before this one can be.
fn Plan.needs(self, goal: Goal) -> List<Goal> {
  claim @are_needs_of(goal, result)

  match goal {
    :bed(bed) => @needs_of_bed(bed)
    :beneath(bed) => @needs_beneath(bed)
    :up_to(bed) => @needs_up_to(bed)
    :dated(0) => []
    :dated(count) => [:dated(count - 1), :bed(@by_youngest[count - 1].bed)]
  }
}

fn Plan.needs_of_bed(self, bed: Int) -> List<Goal> {
  claim @are_needs_of(:bed(bed), result)

  (leader, count) = (@leader(bed), @count_dated_older(bed))
  needs: List<Goal> = [:beneath(leader), :dated(count)]
  prove every other in @beds {
    @waits_for(:bed(bed), other) == (@takes(needs[0], other) or @takes(needs[1], other))
  } by {
    same_beds_agree(@survey.graph.links, other, leader, bed)
  }

  needs
}

fn Plan.needs_beneath(self, bed: Int) -> List<Goal> {
  claim @are_needs_of(:beneath(bed), result)

  steps = @same_as(bed).flat_map(same => copy @survey.graph.steps_from(:down, same))
  prove every step: Link {
    steps.has(step)
      == (is_step(@survey.graph.links, step) and is_at_or_beneath(@matches.links, bed, step.upper))
  }

  climbs = steps.filter(step => step.kind == :beneath)
  needs = climbs.map(step => Goal.up_to(@leader(step.lower)))
  proof by_last_climbs(self, bed, climbs, needs)
  needs
}

fn Plan.needs_up_to(self, bed: Int) -> List<Goal> {
  claim @are_needs_of(:up_to(bed), result)

  needs =
    @same_as(bed).filter(same => @beds.has(same)).map(same => Goal.bed(same)) + [:beneath(bed)]
  proof by_same_beds(self, bed, needs)
  needs
}

// Returns how many of the cliff's beds are older than this one by their ages alone.
fn Plan.count_dated_older(self, bed: Int) -> Size {
  claim every other in @beds {
    is_dated_older(@survey, other, bed) == @waits_for(:dated(result), other)
  }

  oldest = @oldest.get(bed) else return 0
  @by_youngest.partition_point(other => other.youngest > oldest.ma)
}

// Starts with every goal that the cliff's beds need, directly or not.
fn Plan.agenda(self) -> Agenda {
  claim @is_followed_by(result, [])

  goals = graph.reachable(@beds.keys().map(bed => Goal.bed(bed)), goal => @needs(goal))
  var agenda = Agenda {}
  for goal in goals {
    invariant @is_followed_by(agenda, [])

    agenda.add(goal, @needs(goal))
  }

  agenda
}

// ## Meeting the goals in turn

// `since` is how many beds had been listed when the last of the goal's needs was met.
data Ready { goal: Goal, since: Size }

// Other goals go before any bed, so that every bed that could come next is ready when one is
// chosen.
fn Ready.goes_before(self, other: Ready) -> Bool {
  other.goal is :bed(second) and not (@goal is :bed(first) and first >= second)
}

data Agenda {
  ready: Heap<Ready> = Heap(),
  unmet_needs: Map<Goal, Set<Goal>> = Map(),
  needed_by: Map<Goal, List<Goal>> = Map(),
}

spec fn Agenda.waits(self, goal: Goal, need: Goal) -> Bool {
  @unmet_needs.get(goal) is some(unmet) and unmet.has(need)
}

fn Agenda.add(edit self, new: Goal, needs: [Goal]) {
  proved require is_queue(@ready)
  claim is_queue(@ready)
  claim every goal: Goal {
    @unmet_needs.has(goal) == (goal == new or (old @unmet_needs).has(goal))
  }

  claim every goal: Goal, need: Goal {
    @waits(goal, need) == if goal == new { needs.has(need) } else { (old self).waits(goal, need) }
  }

  claim every next in @ready.items() {
    (old @ready).items().has(next) or (next.goal == new and next.since == 0 and needs.is_empty())
  }

  if needs.is_empty() { enqueue(edit @ready, Ready { goal: new, since: 0 }) }
  @unmet_needs[new] = Set.of(needs)
  for need in needs { @needed_by.get_or_insert(need, []).push(new) }
}

fn Agenda.take_next(edit self) -> Ready {
  proved require is_queue(@ready) and not @ready.is_empty()
  claim is_queue(@ready)
    and identical(@unmet_needs, old @unmet_needs)
    and (old @ready).items().has(result)
  claim every other in @ready.items() {
    (old @ready).items().has(other) and not other.goes_before(result)
  }

  @ready.pop(Ready.goes_before) else panic("a goal is ready")
}

fn Agenda.meet(edit self, met: Goal, since: Size) {
  proved require is_queue(@ready)
  claim @is_after_meeting(old self, met, since)

  for goal in @needed_by.swap_remove(met) else [] {
    invariant @is_after_meeting(old self, met, since)

    edit unmet = @unmet_needs[goal]
    if unmet.swap_remove(met) and unmet.is_empty() { enqueue(edit @ready, Ready { goal, since }) }
  }
}

fn enqueue(edit ready: Heap<Ready>, new: Ready) {
  proved require is_queue(ready)
  claim is_queue(ready)
    and every next in ready.items() { next == new or (old ready).items().has(next) }

  ready.push(new, Ready.goes_before)
}
