import ./samples { beneath, dated, same, survey_of }

// Beds 1 to 4 are one cliff, from the bottom. 11 and 12 are another, and 11 is the same bed as 3.
fn two_cliffs() -> Survey {
  survey_of(
    [beneath(1, 2), beneath(2, 3), beneath(3, 4), same(11, 3), beneath(11, 12)],
    [dated(1, 201, 200), dated(2, 199.5, none), dated(4, 192, 190), dated(12, 196, 195.25)],
  )
}

fn figure(survey: Survey, side: Side, bed: Int) -> Ma? { survey.limit(side, bed)?.ma }

test "a bed takes the tightest figure from beneath it, and the tightest from above" {
  survey = two_cliffs()
  expect survey.limit(:oldest, 11) == Limit {
    bed: 11,
    ma: 199.5,
    source: dated(2, 199.5, none),
    chain: [beneath(2, 3), same(3, 11)],
  }

  expect survey.limit(:youngest, 3) == Limit {
    bed: 3,
    ma: 195.25,
    source: dated(12, 196, 195.25),
    chain: [same(3, 11), beneath(11, 12)],
  }

  expect figure(survey, :oldest, 1) == 201 and figure(survey, :youngest, 1) == 200
}

test "a bed that no chain joins to a figure has no limit" {
  survey = survey_of([beneath(1, 2), beneath(1, 3)], [dated(2, 190, 189)])
  expect figure(survey, :oldest, 1) is none and figure(survey, :youngest, 1) == 189
  expect figure(survey, :oldest, 3) is none and figure(survey, :youngest, 3) is none
}

test "of equal figures, the nearest is shown" {
  survey = survey_of([beneath(1, 2)], [dated(1, 190, 190), dated(2, 190, 190)])
  expect survey.limit(each(Side.all), each(1, 2)) is some(limit) and limit.chain.is_empty()
}

test "a loose find's bracket covers all its candidates, in any order" {
  candidates = each([2, 4], [4, 2])
  expect two_cliffs().find_limit(:oldest, candidates) is :known(Limit { bed: 2, ma, .. })
    and ma == 199.5
  expect two_cliffs().find_limit(:youngest, candidates) is :known(Limit { bed: 4, ma: low, .. })
    and low == 190
}

test "of candidates with equal limits, the one with the shortest chain is shown" {
  survey = survey_of([beneath(1, 2), beneath(2, 3)], [dated(1, 200, none), dated(3, none, 190)])
  candidates = each([1, 2, 3], [3, 2, 1], [2, 1, 3])
  expect survey.find_limit(:oldest, candidates) is :known(Limit { bed: 1, .. })
  expect survey.find_limit(:youngest, candidates) is :known(Limit { bed: 3, .. })
}

test "one candidate with no limit leaves that side of the find open" {
  expect two_cliffs().find_limit(each(Side.all), [98, 2, 99]) == :open([98, 99])
}
