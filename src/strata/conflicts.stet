// Decides whether a new observation, match or age contradicts what has been recorded.
import ./ages { KnownAge, Ma, Survey }
import ./chains { Link, climbs, is_at_or_beneath, is_chain, lies_beneath }
import ./search { Graph }

part proofs/conflicts

pub type Fact = link(Link) | age(KnownAge)

pub type Conflict =
  | beneath_itself(bed: Int, chain: List<Link>)
  | ages_reversed(lower: KnownAge, upper: KnownAge, chain: List<Link>)

// Says that the ages would make the upper bed older than the lower one. They may be equal.
pub spec fn are_reversed(lower: KnownAge, upper: KnownAge) -> Bool {
  lower.oldest is some(oldest) and upper.youngest is some(youngest) and oldest < youngest
}

// No bed lies beneath itself, and none is dated younger than a bed that's at or above it.
pub spec fn are_consistent(links: [Link], ages: [KnownAge]) -> Bool {
  (every bed: Int { not lies_beneath(links, bed, bed) }) and every lower in ages, upper in ages {
    not (are_reversed(lower, upper) and is_at_or_beneath(links, lower.bed, upper.bed))
  }
}

pub spec fn is_consistent(survey: Survey) -> Bool {
  are_consistent(survey.graph.links, survey.ages)
}

// Says that a conflict is made of these records alone, and really is one.
pub spec fn shows(survey: Survey, conflict: Conflict) -> Bool {
  match conflict {
    :beneath_itself(bed, chain) => is_chain(survey.graph.links, chain, bed, bed) and climbs(chain)
    :ages_reversed(lower, upper, chain) => survey.ages.has(lower)
      and survey.ages.has(upper)
      and are_reversed(lower, upper)
      and is_chain(survey.graph.links, chain, lower.bed, upper.bed)
  }
}

pub spec fn is_sum_of(survey: Survey, before: Survey, new: Fact) -> Bool {
  match new {
    :link(link) => survey.graph.links == before.graph.links + [link] and survey.ages == before.ages
    :age(age) => survey.graph.links == before.graph.links and survey.ages == before.ages + [age]
  }
}

pub fn plus(survey: Survey, new: Fact) -> Survey {
  claim is_sum_of(result, survey, new)

  match new {
    :link(link) => Survey { graph: Graph(survey.graph.links + [link]), ages: survey.ages }
    :age(age) => Survey { graph: survey.graph, ages: survey.ages + [age] }
  }
}

// Returns the contradiction that `new` would bring, if there's one.
pub fn conflict_with(survey: Survey, new: Fact) -> Conflict? {
  claim if result is some(conflict) { shows(plus(survey, new), conflict) }
  claim if result is not none { not is_consistent(plus(survey, new)) }
  claim if is_consistent(survey) { (result is none) == is_consistent(plus(survey, new)) }

  // A contradiction that wasn't there before has to pass through the new fact's bed.
  after = plus(survey, new)
  conflict = loop_through(after, new.bed()) else reversal_through(after, new.bed())
  if conflict is some(found) {
    proof is_inconsistent(after, found)
  } else {
    proof stays_consistent(survey, after, new)
  }

  conflict
}

// Either of a link's beds would do.
fn Fact.bed(self) -> Int {
  match self {
    :link(link) => link.lower
    :age(age) => age.bed
  }
}

// Returns the shortest chain that climbs from a bed and comes back to it.
fn loop_through(survey: Survey, bed: Int) -> Conflict? {
  claim if result is some(conflict) { shows(survey, conflict) }
  claim (result is none) == not lies_beneath(survey.graph.links, bed, bed)

  (above, below) = (survey.graph.search(:up, bed), survey.graph.search(:down, bed))
  on_loop = survey.graph.links.filter(link => {
    link.kind == :beneath and above.has(link.lower) and below.has(link.upper)
  })

  climb = try on_loop.min_by(link => above.distance(link.lower) + below.distance(link.upper))
  (out, back) = (above.chain_to(climb.lower), below.chain_to(climb.upper))
  :beneath_itself(bed, out + [climb] + back)
}

// Returns the two ages that leave a bed no time in which it could have formed.
fn reversal_through(survey: Survey, bed: Int) -> Conflict? {
  claim if result is some(conflict) { shows(survey, conflict) }
  claim if result is none { has_time_for(survey, bed) }

  (oldest, youngest) = (try survey.limit(:oldest, bed), try survey.limit(:youngest, bed))
  if oldest.ma >= youngest.ma { return none }

  :ages_reversed(oldest.source, youngest.source, oldest.chain + youngest.chain)
}

spec fn has_time_for(survey: Survey, bed: Int) -> Bool {
  every oldest: Ma, youngest: Ma {
    if survey.bounds(:oldest, bed, oldest) and survey.bounds(:youngest, bed, youngest) {
      oldest >= youngest
    }
  }
}
