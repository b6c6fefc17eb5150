// Says whether one bed or find is older than another.
import ./ages { Limit, Ma, Side, Survey }
import ./chains { Link, climbs, is_at_or_beneath, is_chain, lies_beneath }
import ./conflicts { is_consistent }

part proofs/order

// A bed is older than another if it lies beneath it, or if their brackets don't even touch.
pub spec fn is_older(survey: Survey, bed: Int, other: Int) -> Bool {
  lies_beneath(survey.graph.links, bed, other) or is_dated_older(survey, bed, other)
}

pub spec fn is_dated_older(survey: Survey, bed: Int, other: Int) -> Bool {
  any youngest: Ma, oldest: Ma {
    survey.bounds(:youngest, bed, youngest)
      and survey.bounds(:oldest, other, oldest)
      and youngest > oldest
  }
}

// `ages` has the youngest that the older bed can be, and the oldest that the other can be.
pub type Reason = lies_beneath(List<Link>) | ages(youngest: Limit, oldest: Limit)

spec fn explains(survey: Survey, reason: Reason, bed: Int, other: Int) -> Bool {
  match reason {
    :lies_beneath(chain) => is_chain(survey.graph.links, chain, bed, other) and climbs(chain)
    :ages(youngest, oldest) => youngest.bed == bed
      and oldest.bed == other
      and survey.supports(:youngest, youngest)
      and survey.supports(:oldest, oldest)
      and youngest.ma > oldest.ma
  }
}

// The verdict is on the first of two beds.
pub type BedVerdict = older(Reason) | younger(Reason) | undecided

pub fn compare_beds(survey: Survey, bed: Int, other: Int) -> BedVerdict {
  claim if result is :older(reason) {
    explains(survey, reason, bed, other) and is_older(survey, bed, other)
  }

  claim if result is :younger(reason) {
    explains(survey, reason, other, bed) and is_older(survey, other, bed)
  }

  // No order that follows from the records is missed.
  claim if is_consistent(survey) {
    (result is :older(_)) == is_older(survey, bed, other)
      and (result is :younger(_)) == is_older(survey, other, bed)
  }

  proof is_asymmetric(survey, bed, other)
  if why_older(survey, bed, other) is some(reason) { return :older(reason) }
  if why_older(survey, other, bed) is some(reason) { return :younger(reason) }
  :undecided
}

// Returns the records that make `bed` older than `other`, if any do.
fn why_older(survey: Survey, bed: Int, other: Int) -> Reason? {
  claim if result is some(reason) {
    explains(survey, reason, bed, other) and is_older(survey, bed, other)
  }

  claim if result is none and is_consistent(survey) { not is_older(survey, bed, other) }

  above = survey.graph.search(:up, bed)
  if above.has(other) {
    chain = above.chain_to(other)
    if chain.any(step => step.kind == :beneath) {
      proof chains.by_climbing(survey.graph.links, chain, bed, other)
      return :lies_beneath(chain)
    }

    proof matches_lead_back(survey.graph.links, chain, bed, other)
  }

  proof is_one_way(survey, bed, other)
  (youngest, oldest) = (try survey.limit(:youngest, bed), try survey.limit(:oldest, other))
  if youngest.ma > oldest.ma { :ages(youngest, oldest) } else { none }
}

// A candidate bed of the first find, and one of the second.
pub data Pair { bed: Int, other: Int }

// An undecided verdict has a pair of beds that stands in the way of each of the other two.
pub type Verdict = older | younger | undecided(not_older: Pair, not_younger: Pair)

spec fn are_all_older(survey: Survey, beds: [Int], others: [Int]) -> Bool {
  every bed in beds, other in others { is_older(survey, bed, other) }
}

// Compares two finds, by their candidate beds.
pub fn compare(survey: Survey, beds: [Int], others: [Int]) -> Verdict {
  require not beds.is_empty() and not others.is_empty()
  claim if result is :older { are_all_older(survey, beds, others) }
  claim if result is :younger { are_all_older(survey, others, beds) }
  claim if is_consistent(survey) {
    (result is :older) == are_all_older(survey, beds, others)
      and (result is :younger) == are_all_older(survey, others, beds)
  }

  claim if result is :undecided(one, two) and is_consistent(survey) {
    beds.has(one.bed)
      and others.has(one.other)
      and not is_older(survey, one.bed, one.other)
      and beds.has(two.bed)
      and others.has(two.other)
      and not is_older(survey, two.other, two.bed)
  }

  proof is_asymmetric(survey, beds[0], others[0])
  not_older = first_doubt(survey, beds, others) else return :older
  reversed = first_doubt(survey, others, beds) else return :younger
  :undecided(not_older, Pair { bed: reversed.other, other: reversed.bed })
}

// Returns a pair whose first bed isn't known to be the older. Asking `why_older` about every pair
// would be simpler, but this searches only a few times for each bed.
fn first_doubt(survey: Survey, beds: [Int], others: [Int]) -> Pair? {
  claim if result is none { are_all_older(survey, beds, others) }
  claim if result is some(pair) and is_consistent(survey) {
    beds.has(pair.bed) and others.has(pair.other) and not is_older(survey, pair.bed, pair.other)
  }

  var oldest = List<Ma?>()
  for at, other in others {
    invariant oldest.size == at
    invariant every i in 0..at { is_tightest(survey, :oldest, others[i], oldest[i]) }

    oldest.push(tightest(survey, :oldest, other))
  }

  for bed in beds {
    (above, below) = (survey.graph.search(:up, bed), survey.graph.search(:down, bed))
    youngest = tightest(survey, :youngest, bed)
    for at, other in others {
      // A bed that's reached both ways is the same bed, by matches.
      is_beneath = above.has(other) and not below.has(other)
      proof is_one_way(survey, bed, other)
      proof by_figures(survey, bed, other, youngest, oldest[at])
      if not is_beneath and not are_apart(youngest, oldest[at]) { return Pair { bed, other } }
    }
  }

  none
}

fn are_apart(youngest: Ma?, oldest: Ma?) -> Bool {
  youngest is some(at_least) and oldest is some(at_most) and at_least > at_most
}

fn tightest(survey: Survey, side: Side, bed: Int) -> Ma? {
  claim is_tightest(survey, side, bed, result)

  survey.limit(side, bed)?.ma
}

spec fn is_tightest(survey: Survey, side: Side, bed: Int, figure: Ma?) -> Bool {
  every ma: Ma {
    survey.bounds(side, bed, ma) == (figure is some(limit) and not side.is_tighter(ma, limit))
  }
}
