import ./ages { Limit }
import ./samples { beneath, dated, same, survey_of }

test "a bed's own age is used if it has the tightest figure, and otherwise the nearest that does" {
  ages = [dated(1, 200, none), dated(3, 201, 150), dated(4, 200, none), dated(4, 200, 100)]
  leads =
    find_all(survey_of([beneath(1, 2), same(3, 2), beneath(3, 4), beneath(0, 1)], ages), :oldest)
  expect not leads.has(0)
  expect leads[1] == Lead { ma: 200, distance: 0, basis: :known_age(ages[0]) }
  expect leads[3] == Lead { ma: 200, distance: 2, basis: :step(same(2, 3)) }
  expect leads[4] == Lead { ma: 200, distance: 0, basis: :known_age(ages[2]) }
}

// Puts a bed's limit together again, a step at a time.
fn follow(leads: Map<Int, Lead>, side: Side, bed: Int) -> Limit? {
  first = try leads.get(bed)
  var steps = List<Link>(), lead = first
  loop {
    expect lead.ma == first.ma and steps.size + lead.distance == first.distance
    match lead.basis {
      :known_age(source) => {
        chain = if side == :oldest { steps.reversed() } else { steps }
        return Limit { bed, ma: lead.ma, source, chain }
      }
      :step(step) => {
        steps.push(step)
        lead = leads[side.way().far(step)]
      }
    }
  }
}

test "the steps give each bed the very limit and chain that asking its age gives" (seed: Int) {
  (survey, side) = (samples.draw_coast(seed), each(Side.all))
  leads = find_all(survey, side)
  for bed in 0..samples.coast_size { expect follow(leads, side, bed) == survey.limit(side, bed) }
}
