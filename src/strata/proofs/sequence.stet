// Why meeting the goals in turn lists the beds as comparing every pair would.
part of sequence

// ## What the goals mean

// Says that a goal can't be ready until `other` has been listed, if that's one of the cliff's beds.
spec fn Plan.waits_for(self, goal: Goal, other: Int) -> Bool {
  match goal {
    :bed(bed) => is_older(@survey, other, bed)
    :beneath(bed) => lies_beneath(@survey.graph.links, other, bed)
    :up_to(bed) => is_at_or_beneath(@survey.graph.links, other, bed)
    :dated(count) => any at in 0..@by_youngest.size { at < count and @by_youngest[at].bed == other }
  }
}

// Says that `other` is one of the beds that a goal stands for.
spec fn Plan.takes(self, goal: Goal, other: Int) -> Bool {
  if goal is :bed(bed) { bed == other } else { @waits_for(goal, other) }
}

spec fn Plan.are_needs_of(self, goal: Goal, needs: [Goal]) -> Bool {
  every other in @beds {
    @waits_for(goal, other) == any need in needs { @takes(need, other) }
  }
}

spec fn ranks(survey: Survey, beds: Set<Int>, ranked: [Dated]) -> Bool {
  (every i in 0..ranked.size, j in 0..ranked.size {
    if i <= j { ranked[i].youngest >= ranked[j].youngest }
  })
    and (every one in ranked { survey.bounds(:youngest, one.bed, one.youngest) })
    and every bed in beds, ma: Ma {
      if survey.bounds(:youngest, bed, ma) {
        any one in ranked { one.bed == bed and one.youngest >= ma }
      }
    }
}

// ## Beds that matches make the same

spec fn are_matches_of(links: [Link], matches: [Link]) -> Bool {
  every step: Link {
    is_step(matches, step) == (is_step(links, step) and step.kind == :same_bed)
  }
}

spec fn is_same_bed(links: [Link], one: Int, other: Int) -> Bool {
  is_at_or_beneath(links, one, other) and is_at_or_beneath(links, other, one)
}

proof fn matched_is_same(links: [Link], matches: [Link], one: Int, other: Int) {
  require are_matches_of(links, matches) and is_at_or_beneath(matches, one, other)
  claim is_same_bed(links, one, other)

  prove every steps: Steps {
    if is_chain(matches, steps.list, one, other) { is_same_bed(links, one, other) }
  } by {
    order.matches_lead_back(links, steps.list, one, other)
  }
}

proof fn same_beds_agree(links: [Link], bed: Int, one: Int, other: Int) {
  require is_same_bed(links, one, other)
  claim lies_beneath(links, bed, one) == lies_beneath(links, bed, other)
  claim is_at_or_beneath(links, bed, one) == is_at_or_beneath(links, bed, other)

  if is_at_or_beneath(links, bed, one) { chains.is_transitive(links, bed, one, other) }
}

// Says that a chain from `bottom` climbs by `link`, and then needs only matches to reach `top`.
spec fn is_last_climb(links: [Link], matches: [Link], link: Link, bottom: Int, top: Int) -> Bool {
  link.kind == :beneath
    and is_at_or_beneath(links, bottom, link.lower)
    and is_at_or_beneath(matches, top, link.upper)
}

spec fn is_matched_or_climbs(links: [Link], matches: [Link], bottom: Int, top: Int) -> Bool {
  is_at_or_beneath(matches, top, bottom)
    or any link in links { is_last_climb(links, matches, link, bottom, top) }
}

proof fn chain_ends_in_matches(
  links: [Link],
  matches: [Link],
  chain: [Link],
  bottom: Int,
  top: Int,
) {
  require are_matches_of(links, matches) and is_chain(links, chain, bottom, top)
  claim is_matched_or_climbs(links, matches, bottom, top)

  chains.by_chain(matches, [], top, top)
  if chain.last() is some(step) {
    chains.by_chain(links, chain[..chain.size - 1], bottom, step.lower)
    if step.kind == :same_bed {
      chain_ends_in_matches(links, matches, chain[..chain.size - 1], bottom, step.lower)
      chains.by_step(matches, step.turned())
      prove every same: Int {
        if is_at_or_beneath(matches, step.lower, same) { is_at_or_beneath(matches, top, same) }
      } by {
        chains.is_transitive(matches, top, step.lower, same)
      }
    }
  }
}

proof fn ends_in_matches(links: [Link], matches: [Link], bottom: Int, top: Int) {
  require are_matches_of(links, matches) and is_at_or_beneath(links, bottom, top)
  claim is_matched_or_climbs(links, matches, bottom, top)

  prove every steps: Steps {
    if is_chain(links, steps.list, bottom, top) {
      is_matched_or_climbs(links, matches, bottom, top)
    }
  } by {
    chain_ends_in_matches(links, matches, steps.list, bottom, top)
  }
}

proof fn beneath_has_last_climb(links: [Link], matches: [Link], bottom: Int, top: Int) {
  require are_matches_of(links, matches)
  claim lies_beneath(links, bottom, top)
    == any link in links { is_last_climb(links, matches, link, bottom, top) }
  claim is_at_or_beneath(links, bottom, top)
    == (is_at_or_beneath(matches, top, bottom) or lies_beneath(links, bottom, top))

  prove every link in links {
    if is_last_climb(links, matches, link, bottom, top) { lies_beneath(links, bottom, top) }
  } by {
    matched_is_same(links, matches, top, link.upper)
  }

  prove every first in links {
    if first.kind == :beneath
        and is_at_or_beneath(links, bottom, first.lower)
        and is_at_or_beneath(links, first.upper, top) {
      is_at_or_beneath(links, bottom, top)
        and any link in links { is_last_climb(links, matches, link, bottom, top) }
    }
  } by {
    chains.by_step(links, first)
    chains.is_transitive(links, bottom, first.lower, first.upper)
    ends_in_matches(links, matches, first.upper, top)
  }

  if is_at_or_beneath(links, bottom, top) { ends_in_matches(links, matches, bottom, top) }
  if is_at_or_beneath(matches, top, bottom) { matched_is_same(links, matches, top, bottom) }
}

proof fn by_last_climbs(plan: Plan, bed: Int, climbs: [Link], needs: [Goal]) {
  spec links = plan.survey.graph.links

  require every step: Link {
    climbs.has(step)
      == (links.has(step)
        and step.kind == :beneath
        and is_at_or_beneath(plan.matches.links, bed, step.upper))
  }

  require needs.size == climbs.size and every at in 0..climbs.size {
    needs[at] is :up_to(leader) and is_same_bed(links, leader, climbs[at].lower)
  }

  claim plan.are_needs_of(:beneath(bed), needs)

  prove every other: Int {
    plan.waits_for(:beneath(bed), other) == any need in needs { plan.takes(need, other) }
  } by {
    beneath_has_last_climb(links, plan.matches.links, other, bed)
    prove every at in 0..climbs.size {
      links.has(climbs[at])
        and plan.takes(needs[at], other)
          == is_last_climb(links, plan.matches.links, climbs[at], other, bed)
    }
  }
}

proof fn by_same_beds(plan: Plan, bed: Int, needs: [Goal]) {
  require every need: Goal {
    needs.has(need)
      == (need == :beneath(bed)
        or (need is :bed(same)
          and plan.beds.has(same)
          and is_at_or_beneath(plan.matches.links, bed, same)))
  }

  claim plan.are_needs_of(:up_to(bed), needs)

  prove every other in plan.beds {
    plan.waits_for(:up_to(bed), other) == any need in needs { plan.takes(need, other) }
  } by {
    beneath_has_last_climb(plan.survey.graph.links, plan.matches.links, other, bed)
    prove needs.has(:beneath(bed))
    prove needs.has(:bed(other)) == is_at_or_beneath(plan.matches.links, bed, other)
  }
}

// ## The agenda

spec fn is_queue(ready: Heap<Ready>) -> Bool { is_heap(ready.items(), Ready.goes_before) }

// Says that the only change is that some goals no longer wait for `met`, and so may now be ready.
spec fn Agenda.is_after_meeting(self, before: Agenda, met: Goal, since: Int) -> Bool {
  is_queue(@ready)
    and (every goal: Goal { @unmet_needs.has(goal) == before.unmet_needs.has(goal) })
    and (every goal: Goal, need: Goal {
      if @waits(goal, need) {
        before.waits(goal, need)
      } else {
        need == met or not before.waits(goal, need)
      }
    })
    and every next in @ready.items() {
      before.ready.items().has(next)
        or (next.since == since
          and before.waits(next.goal, met)
          and every need: Goal { not @waits(next.goal, need) })
    }
}

// Says that a goal became ready just as the last bed that it waits for was listed, and that only
// beds with lower ids have been listed since.
spec fn Plan.is_due(self, next: Ready, listed: [Placed]) -> Bool {
  next.since <= listed.size
    and (every other in @beds {
      if @waits_for(next.goal, other) { is_among(listed, next.since, other) }
    })
    and (next.since == 0 or @waits_for(next.goal, listed[next.since - 1].bed))
    and every at in next.since..listed.size { next.goal is :bed(bed) and listed[at].bed <= bed }
}

// Says that a goal's unmet needs stand only for beds that it waits for, and for all that are left.
spec fn Plan.is_waiting_rightly(
  self,
  agenda: Agenda,
  goal: Goal,
  listed: [Placed],
  other: Int,
) -> Bool {
  if @waits_for(goal, other) {
    is_among(listed, listed.size, other)
      or any need: Goal { agenda.waits(goal, need) and @takes(need, other) }
  } else {
    every need: Goal { not (agenda.waits(goal, need) and @takes(need, other)) }
  }
}

spec fn Plan.is_followed_by(self, agenda: Agenda, listed: [Placed]) -> Bool {
  is_queue(agenda.ready)
    and (every next in agenda.ready.items() { @is_due(next, listed) })
    and every other in @beds, goal: Goal {
      if agenda.unmet_needs.has(goal) { @is_waiting_rightly(agenda, goal, listed, other) }
    }
}

// Says that all the beds that a goal stands for are listed, and that the last to be is one of them.
spec fn Plan.has_just_met(self, goal: Goal, listed: [Placed]) -> Bool {
  (every other in @beds {
    if @takes(goal, other) { is_among(listed, listed.size, other) }
  })
    and (listed.is_empty()
      or (@beds.has(listed[listed.size - 1].bed) and @takes(goal, listed[listed.size - 1].bed)))
}

spec fn Plan.has_placed(self, listed: [Placed]) -> Bool {
  every at in 0..listed.size { @is_placed(listed, at) }
}

spec fn Plan.is_placed(self, listed: [Placed], at: Int) -> Bool {
  if not (0 <= at < listed.size) { return false }
  bed = listed[at].bed
  @beds.has(bed)
    and not is_among(listed, at, bed)
    and (every other in @beds {
      if is_older(@survey, other, bed) { is_among(listed, at, other) }
    })
    and (every earlier in 0..at {
      listed[earlier].bed <= bed
        or any between in earlier..at { is_older(@survey, listed[between].bed, bed) }
    })
    and listed[at].is_younger_than_previous
      == (at > 0 and is_older(@survey, listed[at - 1].bed, bed))
}

proof fn may_be_listed(
  plan: Plan,
  before: Agenda,
  agenda: Agenda,
  next: Ready,
  earlier: [Placed],
  listed: [Placed],
) {
  require plan.has_placed(earlier)
    and plan.is_followed_by(before, earlier)
    and plan.is_due(next, earlier)
  require is_queue(agenda.ready) and identical(agenda.unmet_needs, before.unmet_needs)
  require every other in agenda.ready.items() {
    before.ready.items().has(other) and not other.goes_before(next)
  }

  require listed.last() is some(new)
    and listed == earlier + [new]
    and next.goal == :bed(new.bed)
    and plan.beds.has(new.bed)
    and not is_among(earlier, earlier.size, new.bed)
    and new.is_younger_than_previous == (not earlier.is_empty() and next.since == earlier.size)
  claim plan.has_placed(listed)
    and plan.is_followed_by(agenda, listed)
    and plan.has_just_met(next.goal, listed)

  prove every at in 0..earlier.size { plan.is_placed(listed, at) } by {
    prove plan.is_placed(earlier, at)
  }

  prove every other in plan.beds, goal: Goal {
    if agenda.unmet_needs.has(goal) { plan.is_waiting_rightly(agenda, goal, listed, other) }
  }
}

proof fn may_be_met(plan: Plan, before: Agenda, agenda: Agenda, met: Goal, listed: [Placed]) {
  require plan.is_followed_by(before, listed) and plan.has_just_met(met, listed)
  require agenda.is_after_meeting(before, met, listed.size)
  claim plan.is_followed_by(agenda, listed)

  prove every other in plan.beds, goal: Goal {
    if agenda.unmet_needs.has(goal) { plan.is_waiting_rightly(agenda, goal, listed, other) }
  }
}

proof fn ends_in_order(plan: Plan, beds: [Int], listed: [Placed]) {
  require plan.has_placed(listed) and every bed: Int { plan.beds.has(bed) == beds.has(bed) }
  require every bed in beds { is_among(listed, listed.size, bed) }
  claim is_in_order(plan.survey, beds, listed)
}
