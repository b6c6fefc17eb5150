import random
import ./samples { beneath, dated, survey_of }

test "of several links, the first that can't follow those before it is refused" {
  survey = survey_of([beneath(3, 1)], [dated(11, 190, none), dated(13, none, 200)])
  expect first_refusal(survey, [beneath(1, 2), beneath(2, 3), beneath(3, 3)]) == Refusal {
    at: 1,
    conflict: :beneath_itself(2, [beneath(2, 3), beneath(3, 1), beneath(1, 2)]),
  }

  expect first_refusal(survey, [beneath(3, 1), beneath(11, 12), beneath(12, 13)])
    is some(Refusal { at: 2, conflict: :ages_reversed(_, _, _) })
  expect first_refusal(survey, [beneath(13, 12), beneath(12, 11), beneath(3, 1)]) is none
  expect first_refusal(survey, []) is none
}

test "pairs are refused together just as they would be in turn" (seed: Int, is_log: Bool) {
  survey = samples.draw_coast(seed)
  var rng = random.new(seed), pairs = List<Link>()
  var records = copy survey, upper = rng.below(samples.coast_size)
  for _ in 0..40 {
    lower = if is_log { upper } else { rng.below(samples.coast_size) }
    link = beneath(lower, rng.below(samples.coast_size))
    if conflicts.conflict_with(records, :link(link)) is some(conflict) {
      // Each conflict is tried and then left out, so that the list can grow long.
      expect first_refusal(survey, pairs + [link, beneath(0, 0)])
        == Refusal { at: pairs.size, conflict }
      continue
    }

    records = conflicts.plus(records, :link(link))
    pairs.push(link)
    upper = link.upper
  }

  expect first_refusal(survey, pairs) is none
}
