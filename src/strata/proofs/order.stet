// Why the quick tests in order.stet agree with `is_older`.
part of order

pub proof fn matches_lead_back(links: [Link], chain: [Link], bottom: Int, top: Int) {
  require is_chain(links, chain, bottom, top) and not climbs(chain)
  claim is_at_or_beneath(links, top, bottom)

  if chain.first() is some(step) {
    matches_lead_back(links, chain[1..], step.upper, top)
    chains.by_step(links, step.turned())
    chains.is_transitive(links, top, step.upper, bottom)
  }
}

// One bed lies beneath another just when a chain leads up to that one, and none leads back.
proof fn is_one_way(survey: Survey, bed: Int, other: Int) {
  spec links = survey.graph.links
  spec leads_up = is_at_or_beneath(links, bed, other)
  spec leads_back = is_at_or_beneath(links, other, bed)
  claim if leads_up and not leads_back { lies_beneath(links, bed, other) }
  claim if lies_beneath(links, bed, other) and is_consistent(survey) { leads_up and not leads_back }

  prove every steps: chains.Steps {
    if is_chain(links, steps.list, bed, other) { lies_beneath(links, bed, other) or leads_back }
  } by {
    if climbs(steps.list) {
      chains.by_climbing(links, steps.list, bed, other)
    } else {
      matches_lead_back(links, steps.list, bed, other)
    }
  }

  prove every link in links {
    if link.kind == :beneath
        and is_at_or_beneath(links, bed, link.lower)
        and is_at_or_beneath(links, link.upper, other) {
      leads_up and (not leads_back or lies_beneath(links, bed, bed))
    }
  } by {
    chains.by_step(links, link)
    chains.is_transitive(links, bed, link.lower, link.upper)
  }
}

proof fn by_figures(survey: Survey, bed: Int, other: Int, youngest: Ma?, oldest: Ma?) {
  require is_tightest(survey, :youngest, bed, youngest)
    and is_tightest(survey, :oldest, other, oldest)
  claim is_dated_older(survey, bed, other) == are_apart(youngest, oldest)
}

// Records that have no contradiction never make each of two beds older than the other.
proof fn is_asymmetric(survey: Survey, bed: Int, other: Int) {
  claim if is_consistent(survey) {
    not (is_older(survey, bed, other) and is_older(survey, other, bed))
  }

  if is_consistent(survey) {
    is_one_way(survey, bed, other)
    is_one_way(survey, other, bed)
    chains.by_chain(survey.graph.links, [], bed, bed)
    chains.by_chain(survey.graph.links, [], other, other)
    conflicts.bounds_are_in_order(survey, bed, other)
    conflicts.bounds_are_in_order(survey, other, bed)  // Either bed may be the lower one.
    conflicts.bounds_are_in_order(survey, bed, bed)
    conflicts.bounds_are_in_order(survey, other, other)
  }
}
