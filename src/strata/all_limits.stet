// Finds one side's limit for every bed at once. Asking `Survey.limit` would search once for each.
import ./ages { KnownAge, Limit, Ma, Side, Survey }
import ./chains { Link, Steps, is_step, leads }

part proofs/all_limits

// A limit is either the bed's own, or comes from the bed at the other end of a step.
pub type Basis = known_age(KnownAge) | step(Link)

// A limit with just the start of its chain, which has `distance` steps in all.
pub data BriefLimit { ma: Ma, distance: Size, basis: Basis }

// Says that each limit has its bed's own age with that figure, or a real step to a bed whose limit
// has the same figure and is one step nearer to it. So the steps always end at a known age.
pub spec fn are_founded(survey: Survey, side: Side, all: Map<Int, BriefLimit>) -> Bool {
  every bed, brief in all { is_founded(survey, side, all, bed, brief) }
}

spec fn is_founded(
  survey: Survey,
  side: Side,
  all: Map<Int, BriefLimit>,
  bed: Int,
  brief: BriefLimit,
) -> Bool {
  match brief.basis {
    :known_age(age) => survey.ages.has(age)
      and age.bed == bed
      and age.figure(side) == brief.ma
      and brief.distance == 0
    :step(step) => is_step(survey.graph.links, step)
      and side.way().near(step) == bed
      and all.get(side.way().far(step)) is some(next)
      and next.ma == brief.ma
      and next.distance + 1 == brief.distance
  }
}

// Says that each bed has the tightest figure that the records give it, if they give any.
pub spec fn are_tightest(survey: Survey, side: Side, all: Map<Int, BriefLimit>) -> Bool {
  every bed: Int, ma: Ma {
    survey.bounds(side, bed, ma)
      == (all.get(bed) is some(brief) and not side.is_tighter(ma, brief.ma))
  }
}

// Says that a brief limit has the figure of the whole one, and as many steps as that one's chain.
pub spec fn agrees(brief: BriefLimit?, limit: Limit?) -> Bool {
  if limit is some(asked) {
    brief is some(found) and found.ma == asked.ma and found.distance == asked.chain.size
  } else {
    brief is none
  }
}

// Has each bed that has a limit on this side. Following the steps gives `Survey.limit`'s chain.
pub fn find_all(survey: Survey, side: Side) -> Map<Int, BriefLimit> {
  claim are_founded(survey, side, result) and are_tightest(survey, side, result)
  claim every bed: Int {
    if survey.limit(side, bed) returns limit { agrees(result.get(bed), limit) }
  }

  best = best_offers(survey, side)
  var all = Map<Int, BriefLimit>()
  for bed, offer in best {
    invariant every other: Int { all.has(other) == (best.has(other) and not _rest.has(other)) }
    invariant every other, brief in all {
      best.get(other) is some(taken)
        and brief.ma == taken.ma
        and brief.distance == taken.distance
        and rests_on(survey, side, best, taken, brief.basis)
    }

    basis = basis_of(survey, side, best, offer)
    all[bed] = BriefLimit { ma: offer.ma, distance: offer.distance, basis }
  }

  prove are_founded(survey, side, all)
  proof limits_are_exact(survey, side, all)
  prove every bed: Int {
    if survey.limit(side, bed) returns limit { agrees(all.get(bed), limit) }
  } by {
    agrees_at(survey, side, all, bed)
  }

  all
}

// A figure that applies to `bed`, from the age whose place in the survey is `source`.
data Offer { bed: Int, ma: Ma, distance: Size, source: Size }

// Breaks ties as `Survey.limit` does.
fn Offer.beats(self, side: Side, other: Offer) -> Bool {
  if @ma != other.ma { return side.is_tighter(@ma, other.ma) }
  @distance < other.distance or (@distance == other.distance and @source < other.source)
}

fn Offer.passed_to(self, bed: Int) -> Offer { Offer { ..self, bed, distance: @distance + 1 } }

// Spreads the figures outward from their beds. The best goes first, so no bed takes more than one.
fn best_offers(survey: Survey, side: Side) -> Map<Int, Offer> {
  claim is_closed(survey, side, result, []) and are_backed(survey, side, result, [])

  var best = Map<Int, Offer>(), waiting = Heap<Offer>()
  for source, age in survey.ages {
    invariant offers_ages(survey, side, best, waiting.items(), source)
    invariant are_backed(survey, side, best, waiting.items())

    ma = age.figure(side) else continue
    add_offers(edit waiting, side, [Offer { bed: age.bed, ma, distance: 0, source }])
  }

  loop {
    invariant is_closed(survey, side, best, waiting.items())
    invariant are_backed(survey, side, best, waiting.items())

    spec before = best
    spec queued = waiting.items()
    offer = take_best(edit waiting, side) else return best
    if best.get(offer.bed) is some(taken) and not offer.beats(side, taken) {
      proof offers_stay_closed(survey, side, before, queued, best, waiting.items())
      continue
    }

    best[offer.bed] = offer
    steps = survey.graph.steps_from(side.way().opposite(), offer.bed)
    add_offers(edit waiting, side, steps.map(step => offer.passed_to(side.way().near(step))))
    proof offers_stay_closed(survey, side, before, queued, best, waiting.items())
  }
}

fn add_offers(edit waiting: Heap<Offer>, side: Side, new: [Offer]) {
  claim every offer: Offer {
    waiting.items().has(offer) == ((old waiting).items().has(offer) or new.has(offer))
  }

  for added in new { waiting.push(added, (a, b) => a.beats(side, b)) }
}

fn take_best(edit waiting: Heap<Offer>, side: Side) -> Offer? {
  claim every offer: Offer {
    (old waiting).items().has(offer) == (waiting.items().has(offer) or result == offer)
  }

  claim if result is none { waiting.items().is_empty() }

  waiting.pop((a, b) => a.beats(side, b))
}

// Of the steps that could carry the chain on, this takes the first, as a search from the bed would.
fn basis_of(survey: Survey, side: Side, best: Map<Int, Offer>, offer: Offer) -> Basis {
  proved require is_backed(survey, side, best, offer) and best.get(offer.bed) == offer
  proved require is_closed(survey, side, best, [])
  claim rests_on(survey, side, best, offer, result)

  if offer.distance == 0 { return :known_age(survey.ages[offer.source]) }
  step = survey.graph.steps_from(side.way(), offer.bed).first_where(step => {
    best.get(side.way().far(step)) is some(next) and next.passed_to(offer.bed) == offer
  })

  :step(step else panic("an offer was passed on by a step"))
}
