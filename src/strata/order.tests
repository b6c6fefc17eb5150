import ./samples { beneath, dated, same, survey_of }

// Beds 1 to 4 are one cliff, from the bottom. 11 and 12 are another, and 11 is the same bed as 3.
// 21 and 31 are matched with nothing.
fn coast() -> Survey {
  survey_of(
    [beneath(1, 2), beneath(2, 3), beneath(3, 4), same(11, 3), beneath(11, 12)],
    [dated(2, 200, 199), dated(21, 198.999, 150), dated(31, 199, 150)],
  )
}

test "a find is older only if each of its beds is older than each of the other's" {
  expect compare(coast(), [1, 2], [4, 11, 12]) == :older
  expect compare(coast(), [4, 11, 12], [1, 2]) == :younger
  expect compare(coast(), [1, 4], [2, 3])
    == :undecided(Pair { bed: 4, other: 2 }, Pair { bed: 1, other: 2 })
}

test "neither is older if they may share a bed, or nothing orders their beds" {
  expect compare(coast(), [1, 2], [2, 3]) is :undecided(Pair { bed: 2, other: 2 }, _)
  expect compare(coast(), [3], [11]) is :undecided(_, _)
  expect compare(coast(), [4], [12]) is :undecided(_, _)
  expect why_older(coast(), 3, each(3, 11, 2)) is none
}

test "ages order beds that no chain joins, unless their brackets touch" {
  expect compare(coast(), [1, 2], [21, 3]) == :older
  expect compare(coast(), [1, 2], [31]) is :undecided(_, _)
  expect why_older(coast(), 1, 21) is some(:ages(youngest, oldest))
    and youngest.chain == [beneath(1, 2)]
    and oldest.ma == 198.999
}

test "the reason for an order is its chain" {
  expect why_older(coast(), 2, 12) == :lies_beneath([beneath(2, 3), same(3, 11), beneath(11, 12)])
}

test "a verdict on two beds has the same reason, whichever is named first" {
  chain = [beneath(2, 3), same(3, 11)]
  expect compare_beds(coast(), 2, 11) == :older(:lies_beneath(chain))
  expect compare_beds(coast(), 11, 2) == :younger(:lies_beneath(chain))
  expect compare_beds(coast(), 3, each(3, 11, 31)) == :undecided
}
