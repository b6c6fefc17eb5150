// Why it's enough to look for a contradiction at the one bed that a new fact touches.
part of conflicts

proof fn is_inconsistent(survey: Survey, conflict: Conflict) {
  require shows(survey, conflict)
  claim not is_consistent(survey)

  match conflict {
    :beneath_itself(bed, chain) => chains.by_climbing(survey.graph.links, chain, bed, bed)
    :ages_reversed(lower, upper, chain) =>
      chains.by_chain(survey.graph.links, chain, lower.bed, upper.bed)
  }
}

// A chain either was there before the new fact, or passes through its bed.
proof fn is_old_or_through(before: Survey, after: Survey, new: Fact, bottom: Int, top: Int) {
  require is_sum_of(after, before, new) and is_at_or_beneath(after.graph.links, bottom, top)
  claim is_at_or_beneath(before.graph.links, bottom, top)
    or is_between(after, bottom, new.bed(), top)

  prove every steps: chains.Steps {
    if is_chain(after.graph.links, steps.list, bottom, top) {
      is_at_or_beneath(before.graph.links, bottom, top) or is_between(after, bottom, new.bed(), top)
    }
  } by {
    if steps.list.find_where(step => not chains.is_step(before.graph.links, step)) is some(at) {
      chains.passes_through(after.graph.links, steps.list, bottom, top, at)
    }
  }
}

spec fn is_between(survey: Survey, bottom: Int, bed: Int, top: Int) -> Bool {
  is_at_or_beneath(survey.graph.links, bottom, bed)
    and is_at_or_beneath(survey.graph.links, bed, top)
}

proof fn stays_consistent(before: Survey, after: Survey, new: Fact) {
  require is_sum_of(after, before, new)
  require not lies_beneath(after.graph.links, new.bed(), new.bed())
    and has_time_for(after, new.bed())
  claim if is_consistent(before) { is_consistent(after) }

  spec links = after.graph.links
  chains.by_chain(links, [], new.bed(), new.bed())
  if is_consistent(before) {
    prove every link in links {
      if link.kind == :beneath { not is_at_or_beneath(links, link.upper, link.lower) }
    } by {
      // A way back down would close a loop, which is either an old one or through the new bed.
      if is_at_or_beneath(links, link.upper, link.lower) {
        is_old_or_through(before, after, new, link.upper, link.lower)
      }

      chains.by_chain(before.graph.links, [], link.lower, link.lower)
    }

    prove every bed: Int { not lies_beneath(links, bed, bed) } by {
      prove every link in links {
        if is_between(after, link.upper, bed, link.lower) {
          is_at_or_beneath(links, link.upper, link.lower)
        }
      } by {
        chains.is_transitive(links, link.upper, bed, link.lower)
      }
    }

    prove every lower in after.ages, upper in after.ages {
      if is_at_or_beneath(links, lower.bed, upper.bed) { not are_reversed(lower, upper) }
    } by {
      is_old_or_through(before, after, new, lower.bed, upper.bed)
    }
  }
}

// A bed's oldest limit is never younger than the youngest limit of a bed that's at or above it.
pub proof fn bounds_are_in_order(survey: Survey, bottom: Int, top: Int) {
  require is_consistent(survey)

  spec links = survey.graph.links
  claim every oldest: Ma, youngest: Ma {
    if is_at_or_beneath(links, bottom, top)
        and survey.bounds(:oldest, bottom, oldest)
        and survey.bounds(:youngest, top, youngest) {
      oldest >= youngest
    }
  }

  prove every lower in survey.ages, upper in survey.ages {
    if is_between(survey, lower.bed, bottom, top) and is_at_or_beneath(links, top, upper.bed) {
      is_at_or_beneath(links, lower.bed, upper.bed)
    }
  } by {
    chains.is_transitive(links, lower.bed, bottom, top)
    chains.is_transitive(links, lower.bed, top, upper.bed)  // The chain goes on to the upper age.
  }
}
