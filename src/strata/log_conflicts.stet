// Checks a log's pairs, each an observation, as if they were recorded one at a time.
import ./ages { KnownAge, Ma, Survey }
import ./all_limits { BriefLimit }
import ./chains { Link, Steps, is_at_or_beneath, is_chain }
import ./conflicts { Conflict, are_consistent, are_reversed, conflict_with, is_consistent }
import ./search { Graph }

part proofs/log_conflicts

// `at` is the place in the log, from 0, of the observation that brings the conflict.
pub data Refusal { at: Size, conflict: Conflict }

// Says that the records would have no contradiction with these links added.
pub spec fn fits(survey: Survey, links: [Link]) -> Bool {
  are_consistent(survey.graph.links + links, survey.ages)
}

// Returns the first observation that can't be recorded after those before it, if there's one.
//
// Searching all the records for each would hold up other requests for a second at full size. But
// one can only be refused if the saved records put its upper bed at or beneath one of the lower
// beds so far, or date it older than one of them. In a log, the first such pair is refused.
pub fn first_refusal(survey: Survey, pairs: [Link]) -> Refusal? {
  proved require every link in pairs { link.kind == :beneath }

  // A refusal has the conflict that this observation would get by itself, after those before it.
  claim if result is some(refusal) {
    refusal.at < pairs.size
      and conflict_with(plus_all(survey, pairs[..refusal.at]), :link(pairs[refusal.at]))
        == refusal.conflict
  }

  // All those before it would get in, as all would if there's no refusal.
  claim if is_consistent(survey) {
    every count in 0..=pairs.size {
      if not (result is some(refusal) and count > refusal.at) { fits(survey, pairs[..count]) }
    }
  }

  claim if result is some(refusal) { not fits(survey, pairs[..refusal.at + 1]) }

  (oldest, youngest) =
    (all_limits.find_all(survey, :oldest), all_limits.find_all(survey, :youngest))
  var below = Set<Int>(), ceiling: Ma? = none
  for at, link in pairs {
    // `below` and `ceiling` stand for all the lower beds so far.
    invariant covers(survey, pairs[..at], below, ceiling)
    invariant if is_consistent(survey) {
      every count in 0..=at { fits(survey, pairs[..count]) }
    }

    survey.graph.gather(:down, link.lower, edit below)
    if oldest.get(link.lower) is some(brief) { ceiling = min(brief.ma, ceiling else brief.ma) }
    is_too_old = youngest.get(link.upper) is some(brief) and ceiling is some(ma) and brief.ma > ma
    prove covers(survey, pairs[..at + 1], below, ceiling)
    prove survey.graph.links + pairs[..at + 1] == survey.graph.links + pairs[..at] + [link]
    if not below.has(link.upper) and not is_too_old {
      proof is_clear_by_figures(survey, pairs[..at + 1], below, ceiling, youngest, link.upper)
      proof still_fits(survey, pairs[..at], link)
      continue
    }

    earlier = plus_all(survey, pairs[..at])
    if conflict_with(earlier, :link(link)) is some(conflict) { return Refusal { at, conflict } }
  }

  none
}

pub fn plus_all(survey: Survey, links: [Link]) -> Survey {
  claim result.graph.links == survey.graph.links + links and result.ages == survey.ages

  Survey { graph: Graph(survey.graph.links + links), ages: survey.ages }
}
