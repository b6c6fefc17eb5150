import ./samples { beneath, dated, same, survey_of }

test "a match that crosses another is refused, with the observations at both cliffs" {
  survey = survey_of([beneath(1, 2), beneath(11, 12), beneath(2, 3), same(2, 11)])
  expect conflict_with(survey, :link(same(1, 12)))
    == :beneath_itself(1, [beneath(1, 2), same(2, 11), beneath(11, 12), same(12, 1)])
  expect conflict_with(survey, :link(same(12, 1))) is some(:beneath_itself(12, _))
  expect conflict_with(survey, :link(same(3, 12))) is none
}

test "one bed can't match two beds that lie one beneath the other" {
  survey = survey_of([beneath(1, 2), same(1, 11)])
  expect conflict_with(survey, :link(same(2, 11)))
    == :beneath_itself(2, [same(2, 11), same(11, 1), beneath(1, 2)])
}

test "matches alone may go in a circle" {
  expect conflict_with(survey_of([same(1, 11), same(11, 21)]), :link(same(21, 1))) is none
}

test "an observation can't undo the others" {
  survey = survey_of([beneath(1, 2), beneath(2, 3)])
  expect conflict_with(survey, :link(beneath(3, 1)))
    == :beneath_itself(3, [beneath(3, 1), beneath(1, 2), beneath(2, 3)])
  expect conflict_with(survey, :link(beneath(4, 4))) == :beneath_itself(4, [beneath(4, 4)])
  expect conflict_with(survey, :link(each(beneath(1, 3), beneath(1, 2)))) is none
}

test "a link or an age can't make an upper bed older than a lower one" {
  (young, ancient) = (dated(1, 190, none), dated(12, none, 190.001))
  survey = survey_of([beneath(1, 2), beneath(11, 12)], [young, ancient])
  expect conflict_with(survey, :link(same(2, 11)))
    == :ages_reversed(young, ancient, [beneath(1, 2), same(2, 11), beneath(11, 12)])
  expect conflict_with(survey, :age(dated(2, 200, 195)))
    == :ages_reversed(young, dated(2, 200, 195), [beneath(1, 2)])
  expect conflict_with(survey, :age(dated(12, 185, 180)))
    == :ages_reversed(dated(12, 185, 180), ancient, [])
}

test "a bed may have the same figure as the one beneath it" {
  survey = survey_of([beneath(1, 2)], [dated(1, 190, 190)])
  expect conflict_with(survey, :age(dated(2, 190, 190))) is none
}
