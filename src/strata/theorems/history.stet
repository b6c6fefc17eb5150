// The harm that must never happen, stated without chains: whatever really took place, if the
// records are true of it, then so is every answer. Nothing here is run.
import ../ages { KnownAge, Ma, Side, Survey }
import ../chains { Link, Steps, is_at_or_beneath, is_chain }
import ../conflicts { Fact, conflict_with, is_consistent, plus }
import ../log_conflicts
import ../order { compare, compare_beds, is_older }
import ../section

// How many years ago each bed was laid down. One that isn't listed was laid down today.
type History = Map<Int, Int>

spec fn years(history: History, bed: Int) -> Int { history.get(bed) else 0 }

// A figure has been rounded to the nearest thousand years.
spec fn respects(age: Int, side: Side, figure: Ma) -> Bool {
  if side == :oldest { age < figure.units * 1_000 + 500 } else { age >= figure.units * 1_000 - 500 }
}

spec fn is_true_link(history: History, link: Link) -> Bool {
  (lower, upper) = (years(history, link.lower), years(history, link.upper))
  if link.kind == :beneath { lower > upper } else { lower == upper }
}

spec fn is_true_age(history: History, age: KnownAge) -> Bool {
  (if age.oldest is some(figure) {
    respects(years(history, age.bed), :oldest, figure)
  } else {
    true
  })
    and (if age.youngest is some(figure) {
      respects(years(history, age.bed), :youngest, figure)
    } else {
      true
    })
}

spec fn is_true(history: History, survey: Survey) -> Bool {
  (every link in survey.graph.links { is_true_link(history, link) })
    and every age in survey.ages { is_true_age(history, age) }
}

// ## What can't happen

// A find that's called older really is, whichever beds the two came from.
pub proof fn no_find_is_misordered(history: History, survey: Survey, beds: [Int], others: [Int]) {
  require is_true(history, survey) and not beds.is_empty() and not others.is_empty()
  claim if compare(survey, beds, others) returns verdict {
    every bed in beds, other in others {
      match verdict {
        :older => years(history, bed) > years(history, other)
        :younger => years(history, bed) < years(history, other)
        :undecided(_, _) => true
      }
    }
  }

  prove every bed in beds, other in others {
    (if is_older(survey, bed, other) { years(history, bed) > years(history, other) } else { true })
      and (if is_older(survey, other, bed) {
        years(history, other) > years(history, bed)
      } else {
        true
      })
  } by {
    older_is_true(history, survey, bed, other)
  }
}

// A bed that's called older or younger really is.
pub proof fn no_bed_is_misordered(history: History, survey: Survey, bed: Int, other: Int) {
  require is_true(history, survey)
  claim if compare_beds(survey, bed, other) returns verdict {
    match verdict {
      :older(_) => years(history, bed) > years(history, other)
      :younger(_) => years(history, bed) < years(history, other)
      :undecided => true
    }
  }

  older_is_true(history, survey, bed, other)
  older_is_true(history, survey, other, bed)  // This is for `younger`.
}

// A find's real age is inside its bracket, whichever bed it came from.
pub proof fn no_find_is_misdated(
  history: History,
  survey: Survey,
  side: Side,
  candidates: [Int],
  bed: Int,
) {
  require is_true(history, survey) and candidates.has(bed)
  claim if survey.find_limit(side, candidates) returns found {
    if found is :known(limit) { respects(years(history, bed), side, limit.ma) }
  }

  prove every ma: Ma {
    if survey.bounds(side, bed, ma) { respects(years(history, bed), side, ma) }
  } by {
    bound_is_true(history, survey, side, bed, ma)
  }
}

// A bed that a section calls younger than the one before it really is.
pub proof fn no_section_is_misordered(history: History, survey: Survey, beds: [Int], at: Int) {
  require is_true(history, survey)
  claim if section.of(survey, beds) returns found {
    if 0 < at < found.beds.size and found.beds[at].is_younger_than_previous {
      years(history, found.beds[at].bed) < years(history, found.beds[at - 1].bed)
    }
  }

  prove every bed: Int, other: Int {
    if is_older(survey, bed, other) { years(history, bed) > years(history, other) }
  } by {
    older_is_true(history, survey, bed, other)
  }
}

// A bed's real age is inside the limits that a section gives it.
pub proof fn no_section_misdates(
  history: History,
  survey: Survey,
  side: Side,
  beds: [Int],
  bed: Int,
) {
  require is_true(history, survey)
  claim if section.of(survey, beds) returns found {
    if found.limits_on(side).get(bed) is some(brief) {
      respects(years(history, bed), side, brief.ma)
    }
  }

  prove every ma: Ma {
    if survey.bounds(side, bed, ma) { respects(years(history, bed), side, ma) }
  } by {
    bound_is_true(history, survey, side, bed, ma)
  }
}

// Nothing is refused while it and all the other records could be true together.
pub proof fn no_truth_is_refused(history: History, survey: Survey, new: Fact) {
  require is_true(history, plus(survey, new))
  claim conflict_with(survey, new) is none

  match conflict_with(survey, new) {
    some(:beneath_itself(bed, chain)) => chain_is_true(history, plus(survey, new), chain, bed, bed)
    some(:ages_reversed(lower, upper, chain)) =>
      chain_is_true(history, plus(survey, new), chain, lower.bed, upper.bed)
    none => {}
  }
}

// Nor is a log.
pub proof fn no_true_log_is_refused(history: History, survey: Survey, pairs: [Link]) {
  require every link in pairs { link.kind == :beneath }
  require is_true(history, log_conflicts.plus_all(survey, pairs))
  claim log_conflicts.first_refusal(survey, pairs) is none

  prove every count in 0..=pairs.size { log_conflicts.fits(survey, pairs[..count]) } by {
    truth_is_consistent(
      history,
      log_conflicts.plus_all(survey, pairs),
      survey.graph.links + pairs[..count],
    )
  }
}

// Even if some records are false, those that were let in never turn a bracket inside out.
pub proof fn no_bracket_is_reversed(survey: Survey, candidates: [Int]) {
  require is_consistent(survey) and not candidates.is_empty()
  claim if survey.find_limit(:oldest, candidates) returns one {
    if survey.find_limit(:youngest, candidates) returns other {
      if one is :known(oldest) and other is :known(youngest) { oldest.ma >= youngest.ma }
    }
  }

  chains.by_chain(survey.graph.links, [], candidates[0], candidates[0])
  conflicts.bounds_are_in_order(survey, candidates[0], candidates[0])
}

// ## Lemmas

proof fn chain_is_true(history: History, survey: Survey, chain: [Link], bottom: Int, top: Int) {
  require is_true(history, survey) and is_chain(survey.graph.links, chain, bottom, top)
  claim years(history, bottom) >= years(history, top)
  claim if chains.climbs(chain) { years(history, bottom) > years(history, top) }

  if chain.first() is some(step) { chain_is_true(history, survey, chain[1..], step.upper, top) }
}

proof fn order_is_true(history: History, survey: Survey) {
  require is_true(history, survey)
  claim every bottom: Int, top: Int {
    if is_at_or_beneath(survey.graph.links, bottom, top) {
      years(history, bottom) >= years(history, top)
    }
  }

  prove every bottom: Int, top: Int, steps: Steps {
    if is_chain(survey.graph.links, steps.list, bottom, top) {
      years(history, bottom) >= years(history, top)
    }
  } by {
    chain_is_true(history, survey, steps.list, bottom, top)
  }
}

proof fn bound_is_true(history: History, survey: Survey, side: Side, bed: Int, ma: Ma) {
  require is_true(history, survey) and survey.bounds(side, bed, ma)
  claim respects(years(history, bed), side, ma)

  order_is_true(history, survey)
}

proof fn older_is_true(history: History, survey: Survey, bed: Int, other: Int) {
  require is_true(history, survey)
  claim if is_older(survey, bed, other) { years(history, bed) > years(history, other) }

  order_is_true(history, survey)
}

proof fn truth_is_consistent(history: History, survey: Survey, links: [Link]) {
  require is_true(history, survey) and every link in links { survey.graph.links.has(link) }
  claim conflicts.are_consistent(links, survey.ages)

  prove every bottom: Int, top: Int, steps: Steps {
    if is_chain(links, steps.list, bottom, top) { years(history, bottom) >= years(history, top) }
  } by {
    chain_is_true(history, survey, steps.list, bottom, top)
  }
}
