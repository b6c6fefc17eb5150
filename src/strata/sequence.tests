import random
import ./order
import ./samples { beneath, dated, same, survey_of }
import ./section

// Writes "<" between two beds if the second is younger.
fn listing(survey: Survey, beds: [Int]) -> Text {
  section.of(survey, beds).beds
    .map(placed => "{if placed.is_younger_than_previous { "<" } else { " " }}{placed.bed}")
    .join("")
    .trim()
}

test "beds that nothing orders are listed by id" {
  expect listing(survey_of([]), []) == ""
  expect listing(survey_of([beneath(3, 1)]), [4, 3, 2, 1]) == "2 3<1 4"
}

test "a chain through other cliffs orders beds, and matches alone don't" {
  expect listing(survey_of([same(2, 11), beneath(11, 12), same(1, 12)]), [1, 2]) == "2<1"
  expect listing(survey_of([same(2, 11), same(11, 3), beneath(3, 1)]), [1, 2, 3]) == "2 3<1"
  expect listing(survey_of([same(1, 11), same(11, 2), beneath(3, 2)]), [1, 2, 3]) == "3<1 2"
}

test "ages alone order beds, unless their brackets touch" {
  ages = [dated(1, 199, 198), dated(2, 200, 199), dated(3, none, 199.001), dated(4, 0, none)]
  expect listing(survey_of([], ages), [1, 2, 3, 4]) == "2 3<1<4"
}

test "the order is the one that comparing every pair gives" (seed: Int, share: u8) {
  survey = samples.draw_coast(seed)
  var rng = random.new(seed), left = List<Int>()
  for bed in 0..samples.coast_size {
    if rng.below(4) <= share % 4 { left.push(bed) }
  }

  rng.shuffle(edit left)

  var previous: Int? = none
  for placed in section.of(survey, copy left).beds {
    could_come_next = left.filter(bed => not left.any(other => is_called_older(survey, other, bed)))
    expect placed.bed == could_come_next.min()
    expect placed.is_younger_than_previous
      == (previous is some(bed) and is_called_older(survey, bed, placed.bed))
    left.retain(bed => bed != placed.bed)
    previous = placed.bed
  }

  expect left.is_empty()
}

fn is_called_older(survey: Survey, bed: Int, other: Int) -> Bool {
  order.compare_beds(survey, bed, other) is :older(_)
}
