// Why an observation that passes the quick test in `first_refusal` brings no contradiction.
part of log_conflicts

// Says that `below` has each bed at or beneath a lower bed of these links, and that none of those
// lower beds has an oldest limit that's tighter than `ceiling`.
spec fn covers(survey: Survey, pairs: [Link], below: Set<Int>, ceiling: Ma?) -> Bool {
  (every link in pairs, bed: Int {
    if is_at_or_beneath(survey.graph.links, bed, link.lower) { below.has(bed) }
  })
    and every link in pairs, ma: Ma {
      if survey.bounds(:oldest, link.lower, ma) { ceiling is some(least) and least <= ma }
    }
}

// Says that these records neither put `upper` at or beneath `lower`, nor date it as the older.
spec fn may_lie_above(links: [Link], ages: [KnownAge], upper: Int, lower: Int) -> Bool {
  not is_at_or_beneath(links, upper, lower) and every low in ages, high in ages {
    not (are_reversed(low, high)
      and is_at_or_beneath(links, low.bed, lower)
      and is_at_or_beneath(links, upper, high.bed))
  }
}

proof fn is_clear_by_figures(
  survey: Survey,
  pairs: [Link],
  below: Set<Int>,
  ceiling: Ma?,
  youngest: Map<Int, BriefLimit>,
  upper: Int,
) {
  require covers(survey, pairs, below, ceiling)
    and all_limits.are_tightest(survey, :youngest, youngest)
  require not below.has(upper)
  require not (youngest.get(upper) is some(brief) and ceiling is some(ma) and brief.ma > ma)
  claim every link in pairs {
    may_lie_above(survey.graph.links, survey.ages, upper, link.lower)
  }

  prove every link in pairs, low in survey.ages, high in survey.ages {
    if is_at_or_beneath(survey.graph.links, low.bed, link.lower)
        and is_at_or_beneath(survey.graph.links, upper, high.bed) {
      not are_reversed(low, high)
    }
  }
}

proof fn still_fits(survey: Survey, earlier: [Link], new: Link) {
  spec saved = survey.graph.links

  require every link in earlier + [new] {
    link.kind == :beneath and may_lie_above(saved, survey.ages, new.upper, link.lower)
  }

  claim if fits(survey, earlier) { are_consistent(saved + earlier + [new], survey.ages) }

  prove every bottom: Int, top: Int, steps: Steps {
    if is_chain(saved + earlier, steps.list, bottom, top) {
      is_saved_or_joins(saved, earlier, bottom, top)
    }
  } by {
    begins_as_saved(saved, earlier, steps.list, bottom, top)
  }

  if fits(survey, earlier) { one_more_fits(saved + earlier, survey.ages, new) }
}

spec fn is_saved_or_joins(saved: [Link], added: [Link], bottom: Int, top: Int) -> Bool {
  is_at_or_beneath(saved, bottom, top)
    or any link in added { is_at_or_beneath(saved, bottom, link.lower) }
}

// A chain is made of saved links until it meets the first observation that has been added.
proof fn begins_as_saved(saved: [Link], added: [Link], chain: [Link], bottom: Int, top: Int) {
  require is_chain(saved + added, chain, bottom, top)
  require every link in added { link.kind == :beneath }
  claim is_saved_or_joins(saved, added, bottom, top)

  if chain.find_where(step => not chains.is_step(saved, step)) is some(at) {
    chains.by_chain(saved, chain[..at], bottom, chain[at].lower)
  }
}

spec fn is_old_or_crosses(links: [Link], new: Link, bottom: Int, top: Int) -> Bool {
  is_at_or_beneath(links, bottom, top)
    or (is_at_or_beneath(links, bottom, new.lower) and is_at_or_beneath(links, new.upper, top))
}

proof fn crosses_at_most_once(links: [Link], new: Link, chain: [Link], bottom: Int, top: Int) {
  require new.kind == :beneath and is_chain(links + [new], chain, bottom, top)
  claim is_old_or_crosses(links, new, bottom, top)

  chains.by_chain(links, [], bottom, bottom)
  if chain.first() is some(step) {
    crosses_at_most_once(links, new, chain[1..], step.upper, top)
    if chains.is_step(links, step) {
      chains.by_step(links, step)
      chains.is_transitive(
        links,
        bottom,
        step.upper,
        if is_at_or_beneath(links, step.upper, top) { top } else { new.lower },
      )
    }
  }
}

proof fn one_more_fits(links: [Link], ages: [KnownAge], new: Link) {
  require are_consistent(links, ages)
  require new.kind == :beneath and may_lie_above(links, ages, new.upper, new.lower)
  claim are_consistent(links + [new], ages)

  spec after = links + [new]
  prove every bottom: Int, top: Int, steps: Steps {
    if is_chain(after, steps.list, bottom, top) { is_old_or_crosses(links, new, bottom, top) }
  } by {
    crosses_at_most_once(links, new, steps.list, bottom, top)
  }

  prove every link in after, bed: Int {
    if link.kind == :beneath
        and is_at_or_beneath(after, link.upper, bed)
        and is_at_or_beneath(after, bed, link.lower) {
      false
    }
  } by {
    prove is_old_or_crosses(links, new, link.upper, link.lower)
    if link != new {
      chains.by_step(links, link)
      chains.is_transitive(links, new.upper, link.upper, new.lower)
    }
  }
}
