// Checks a run of observations, such as a log's, as if they were recorded one at a time.
import ./ages { Ma, Survey }
import ./chains { Link }
import ./conflicts { Conflict }
import ./leads
import ./search { Graph }

// `at` is the place in the run, from 0, of the observation that brings the conflict.
pub data Refusal { at: Size, conflict: Conflict }

// Returns the first observation that can't be recorded after those before it, if there's one.
//
// Searching all the records for each would hold up other requests for a second at full size. But
// one can only be refused if the saved records put its upper bed at or beneath one of the lower
// beds so far, or date it older than one of them. In a log, the first such pair is refused.
pub fn first_refusal(survey: Survey, run: [Link]) -> Refusal? {
  (oldest, youngest) = (leads.find_all(survey, :oldest), leads.find_all(survey, :youngest))
  var below = Set<Int>(), ceiling: Ma? = none
  for at, link in run {
    survey.graph.gather(:down, link.lower, edit below)
    if oldest.get(link.lower) is some(lead) { ceiling = min(lead.ma, ceiling else lead.ma) }
    is_too_old = youngest.get(link.upper) is some(lead) and ceiling is some(ma) and lead.ma > ma
    if not below.has(link.upper) and not is_too_old { continue }

    earlier = plus_all(survey, run[..at])
    if conflicts.conflict_with(earlier, :link(link)) is some(conflict) {
      return Refusal { at, conflict }
    }
  }

  none
}

fn plus_all(survey: Survey, links: [Link]) -> Survey {
  Survey { graph: Graph(survey.graph.links + links), ages: survey.ages }
}
