import ./ages { Limit }
import ./samples { beneath, dated, same, survey_of }

test "a bed's own age is used if it has the tightest figure, and otherwise the nearest that does" {
  ages = [dated(1, 200, none), dated(3, 201, 150), dated(4, 200, none), dated(4, 200, 100)]
  all = find_all(
    survey_of([beneath(1, 2), same(3, 2), beneath(3, 4), beneath(0, 1)], ages),
    :oldest,
  )
  expect not all.has(0)
  expect all[1] == BriefLimit { ma: 200, distance: 0, basis: :known_age(ages[0]) }
  expect all[3] == BriefLimit { ma: 200, distance: 2, basis: :step(same(2, 3)) }
  expect all[4] == BriefLimit { ma: 200, distance: 0, basis: :known_age(ages[2]) }
}

// Puts a bed's limit together again, a step at a time.
fn follow(all: Map<Int, BriefLimit>, side: Side, bed: Int) -> Limit? {
  first = try all.get(bed)
  var steps = List<Link>(), brief = first
  loop {
    expect brief.ma == first.ma and steps.size + brief.distance == first.distance
    match brief.basis {
      :known_age(source) => {
        chain = if side == :oldest { steps.reversed() } else { steps }
        return Limit { bed, ma: brief.ma, source, chain }
      }
      :step(step) => {
        steps.push(step)
        brief = all[side.way().far(step)]
      }
    }
  }
}

test "the steps give each bed the very limit and chain that asking its age gives" (seed: Int) {
  (survey, side) = (samples.draw_coast(seed), each(Side.all))
  all = find_all(survey, side)
  for bed in 0..samples.coast_size { expect follow(all, side, bed) == survey.limit(side, bed) }
}
