// Finds one side's limit for every bed at once. Asking `Survey.limit` would search once for each.
import ./ages { KnownAge, Ma, Side, Survey }
import ./chains { Link }

// A limit is either the bed's own, or comes from the bed at the other end of a step.
pub type Basis = known_age(KnownAge) | step(Link)

// A limit with just the start of its chain, which has `distance` steps in all.
pub data Lead { ma: Ma, distance: Size, basis: Basis }

// Has each bed that has a limit on this side. Following the steps gives `Survey.limit`'s chain.
pub fn find_all(survey: Survey, side: Side) -> Map<Int, Lead> {
  best = best_offers(survey, side)
  var leads = Map<Int, Lead>()
  for bed, offer in best {
    basis = basis_of(survey, side, best, offer)
    leads[bed] = Lead { ma: offer.ma, distance: offer.distance, basis }
  }

  leads
}

// A figure that applies to `bed`, from the age whose place in the survey is `source`.
data Offer { bed: Int, ma: Ma, distance: Size, source: Size }

// Breaks ties as `Survey.limit` does.
fn Offer.beats(self, side: Side, other: Offer) -> Bool {
  if @ma != other.ma { return side.is_tighter(@ma, other.ma) }
  @distance < other.distance or (@distance == other.distance and @source < other.source)
}

fn Offer.passed_to(self, bed: Int) -> Offer { Offer { ..self, bed, distance: @distance + 1 } }

// Spreads the figures outward from their beds. The best goes first, so no bed takes more than one.
fn best_offers(survey: Survey, side: Side) -> Map<Int, Offer> {
  var waiting = Heap<Offer>()
  for source, age in survey.ages {
    ma = age.figure(side) else continue
    waiting.push(Offer { bed: age.bed, ma, distance: 0, source }, (a, b) => a.beats(side, b))
  }

  var best = Map<Int, Offer>()
  while waiting.pop((a, b) => a.beats(side, b)) is some(offer) {
    if best.get(offer.bed) is some(taken) and not offer.beats(side, taken) { continue }
    best[offer.bed] = offer
    for step in survey.graph.steps_from(side.way().opposite(), offer.bed) {
      waiting.push(offer.passed_to(side.way().near(step)), (a, b) => a.beats(side, b))
    }
  }

  best
}

// Of the steps that could carry the chain on, this takes the first, as a search from the bed would.
fn basis_of(survey: Survey, side: Side, best: Map<Int, Offer>, offer: Offer) -> Basis {
  if offer.distance == 0 { return :known_age(survey.ages[offer.source]) }
  step = survey.graph.steps_from(side.way(), offer.bed).first_where(step => {
    best.get(side.way().far(step)) is some(next) and next.passed_to(offer.bed) == offer
  })

  :step(step else panic("an offer was passed on by a step"))
}
