// Why spreading the figures gives each bed the limit that a search from that bed would.
part of all_limits

// ## While the figures spread

spec fn Offer.is_as_good(self, side: Side, ma: Ma, distance: Int, source: Int) -> Bool {
  if @ma != ma { return side.is_tighter(@ma, ma) }
  @distance < distance or (@distance == distance and @source <= source)
}

// Says that a bed has taken an offer that's at least this good, or that one is waiting for it.
spec fn is_offered(
  side: Side,
  best: Map<Int, Offer>,
  waiting: [Offer],
  bed: Int,
  ma: Ma,
  distance: Int,
  source: Int,
) -> Bool {
  (best.get(bed) is some(taken) and taken.is_as_good(side, ma, distance, source))
    or any offer in waiting {
      offer.bed == bed and offer.is_as_good(side, ma, distance, source)
    }
}

spec fn offers_ages(
  survey: Survey,
  side: Side,
  best: Map<Int, Offer>,
  waiting: [Offer],
  count: Int,
) -> Bool {
  every at in 0..survey.ages.size {
    if at < count and survey.ages[at].figure(side) is some(ma) {
      is_offered(side, best, waiting, survey.ages[at].bed, ma, 0, at)
    }
  }
}

// Says that each age is offered to its own bed, and each bed's best to its neighbours.
spec fn is_closed(survey: Survey, side: Side, best: Map<Int, Offer>, waiting: [Offer]) -> Bool {
  offers_ages(survey, side, best, waiting, survey.ages.size) and every step: Link {
    if is_step(survey.graph.links, step) and best.get(side.way().far(step)) is some(next) {
      is_offered(
        side,
        best,
        waiting,
        side.way().near(step),
        next.ma,
        next.distance + 1,
        next.source,
      )
    }
  }
}

// Says that an offer is a bed's own age, or was passed on by a bed that has one at least as good.
spec fn is_backed(survey: Survey, side: Side, best: Map<Int, Offer>, offer: Offer) -> Bool {
  if offer.distance == 0 {
    return survey.ages.get(offer.source) is some(age)
      and age.bed == offer.bed
      and age.figure(side) == offer.ma
  }

  any step: Link {
    is_step(survey.graph.links, step)
      and side.way().near(step) == offer.bed
      and best.get(side.way().far(step)) is some(next)
      and next.is_as_good(side, offer.ma, offer.distance - 1, offer.source)
  }
}

spec fn are_backed(survey: Survey, side: Side, best: Map<Int, Offer>, waiting: [Offer]) -> Bool {
  (every bed, offer in best { offer.bed == bed and is_backed(survey, side, best, offer) })
    and every offer in waiting { is_backed(survey, side, best, offer) }
}

proof fn offers_stay_closed(
  survey: Survey,
  side: Side,
  before: Map<Int, Offer>,
  queued: [Offer],
  best: Map<Int, Offer>,
  waiting: [Offer],
) {
  require is_closed(survey, side, before, queued)
  require every bed, taken in before {
    best.get(bed) is some(now) and now.is_as_good(side, taken.ma, taken.distance, taken.source)
  }

  require every offer in queued {
    waiting.has(offer)
      or (best.get(offer.bed) is some(now)
        and now.is_as_good(side, offer.ma, offer.distance, offer.source))
  }

  require every step: Link {
    if is_step(survey.graph.links, step)
        and best.get(side.way().far(step)) is some(next)
        and before.get(side.way().far(step)) != next {
      is_offered(
        side,
        best,
        waiting,
        side.way().near(step),
        next.ma,
        next.distance + 1,
        next.source,
      )
    }
  }

  claim is_closed(survey, side, best, waiting)
}

spec fn rests_on(
  survey: Survey,
  side: Side,
  best: Map<Int, Offer>,
  offer: Offer,
  basis: Basis,
) -> Bool {
  match basis {
    :known_age(age) => survey.ages.has(age)
      and age.bed == offer.bed
      and age.figure(side) == offer.ma
      and offer.distance == 0
    :step(step) => is_step(survey.graph.links, step)
      and side.way().near(step) == offer.bed
      and best.get(side.way().far(step)) is some(next)
      and next.ma == offer.ma
      and next.distance + 1 == offer.distance
  }
}

// ## Once they have

// Says that a bed's limit has a tighter figure than `ma`, or that figure within so many steps.
spec fn is_within(side: Side, all: Map<Int, BriefLimit>, bed: Int, ma: Ma, count: Int) -> Bool {
  all.get(bed) is some(brief)
    and (side.is_tighter(brief.ma, ma) or (brief.ma == ma and brief.distance <= count))
}

// Says that neither an age of its own nor a neighbour's limit would be better for any bed.
spec fn is_relaxed(survey: Survey, side: Side, all: Map<Int, BriefLimit>) -> Bool {
  (every age in survey.ages {
    if age.figure(side) is some(ma) { is_within(side, all, age.bed, ma, 0) }
  })
    and every step: Link {
      if is_step(survey.graph.links, step) and all.get(side.way().far(step)) is some(next) {
        is_within(side, all, side.way().near(step), next.ma, next.distance + 1)
      }
    }
}

// No chain to an age gives a bed a tighter figure than its limit does, or the same one sooner.
proof fn no_chain_is_better(
  survey: Survey,
  side: Side,
  all: Map<Int, BriefLimit>,
  bed: Int,
  chain: [Link],
  age: KnownAge,
  ma: Ma,
) {
  require is_relaxed(survey, side, all) and survey.ages.has(age) and age.figure(side) == ma
  require leads(survey.graph.links, chain, side.way(), bed, age.bed)
  claim is_within(side, all, bed, ma, chain.size)

  if not chain.is_empty() {
    if side == :youngest {
      no_chain_is_better(survey, side, all, chain[0].upper, chain[1..], age, ma)
    } else {
      no_chain_is_better(
        survey,
        side,
        all,
        chain[chain.size - 1].lower,
        chain[..chain.size - 1],
        age,
        ma,
      )
    }
  }
}

// The steps that a bed's limit begins, listed bottom first, with the age where they end.
spec data Trail { steps: List<Link>, age: KnownAge }

spec fn is_trail(survey: Survey, side: Side, bed: Int, brief: BriefLimit, trail: Trail) -> Bool {
  survey.ages.has(trail.age)
    and trail.age.figure(side) == brief.ma
    and trail.steps.size == brief.distance
    and leads(survey.graph.links, trail.steps, side.way(), bed, trail.age.bed)
}

proof fn by_trail(survey: Survey, side: Side, bed: Int, brief: BriefLimit, trail: Trail) {
  require is_trail(survey, side, bed, brief, trail)
  claim any found: Trail { is_trail(survey, side, bed, brief, found) }
}

proof fn has_trail(
  survey: Survey,
  side: Side,
  all: Map<Int, BriefLimit>,
  bed: Int,
  brief: BriefLimit,
) {
  require are_founded(survey, side, all) and all.get(bed) == brief
  claim any trail: Trail { is_trail(survey, side, bed, brief, trail) }
  decreases brief.distance

  prove is_founded(survey, side, all, bed, brief)

  match brief.basis {
    :known_age(age) => by_trail(survey, side, bed, brief, Trail { steps: [], age })
    :step(step) => {
      spec next = side.way().far(step)
      has_trail(survey, side, all, next, all[next])
      prove every rest: Trail {
        if is_trail(survey, side, next, all[next], rest) {
          any trail: Trail { is_trail(survey, side, bed, brief, trail) }
        }
      } by {
        spec steps = if side == :youngest { [step] + rest.steps } else { rest.steps + [step] }
        by_trail(survey, side, bed, brief, Trail { steps, age: rest.age })
      }
    }
  }
}

proof fn limits_are_exact(survey: Survey, side: Side, all: Map<Int, BriefLimit>) {
  require are_founded(survey, side, all) and is_relaxed(survey, side, all)
  claim are_tightest(survey, side, all)

  prove every bed, brief in all { survey.bounds(side, bed, brief.ma) } by {
    has_trail(survey, side, all, bed, brief)
  }

  prove every bed: Int, ma: Ma {
    if survey.bounds(side, bed, ma) {
      all.get(bed) is some(brief) and not side.is_tighter(ma, brief.ma)
    }
  } by {
    no_bound_is_tighter(survey, side, all, bed, ma)
  }
}

proof fn no_bound_is_tighter(
  survey: Survey,
  side: Side,
  all: Map<Int, BriefLimit>,
  bed: Int,
  ma: Ma,
) {
  require is_relaxed(survey, side, all) and survey.bounds(side, bed, ma)
  claim all.get(bed) is some(brief) and not side.is_tighter(ma, brief.ma)

  prove every age in survey.ages, steps: Steps {
    if age.figure(side) is some(figure)
        and leads(survey.graph.links, steps.list, side.way(), bed, age.bed) {
      all.get(bed) is some(brief) and not side.is_tighter(figure, brief.ma)
    }
  } by {
    if age.figure(side) is some(found) {
      no_chain_is_better(survey, side, all, bed, steps.list, age, found)
    }
  }
}

proof fn agrees_at(survey: Survey, side: Side, all: Map<Int, BriefLimit>, bed: Int) {
  require are_founded(survey, side, all)
    and is_relaxed(survey, side, all)
    and are_tightest(survey, side, all)
  claim if survey.limit(side, bed) returns limit { agrees(all.get(bed), limit) }

  if survey.limit(side, bed) returns found {
    if all.get(bed) is some(brief) { has_trail(survey, side, all, bed, brief) }

    if found is some(limit) {
      no_chain_is_better(survey, side, all, bed, limit.chain, limit.source, limit.ma)
    }
  }
}
