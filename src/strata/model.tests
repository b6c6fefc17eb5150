// A slow, plain model of the spec, for a coast of six beds. It shares no code with the real one.
import random { Rng }
import ./ages { Survey }
import ./conflicts { Fact }
import ./samples { beneath, dated, same, survey_of }
import ./order
import ./log_conflicts

pub type Bed = Int where 0 <= it < 6
pub type Figure = Int where 1 <= it <= 5

pub type Entry =
  | under(Bed, Bed)
  | matched(Bed, Bed)
  | no_older(Bed, Figure)
  | no_younger(Bed, Figure)
  | between(Bed, Figure, Figure)  // The figures may come in either order.

// Observations are the commonest, so that there are long chains.
pub fn draw_entry(edit rng: Rng) -> Entry {
  (bed, other, figure) = (rng.below(6), rng.below(6), 1 + rng.below(5))
  match rng.below(7) {
    0 => :matched(bed, other)
    1 => :no_older(bed, figure)
    2 => :no_younger(bed, figure)
    3 => :between(bed, figure, 1 + rng.below(5))
    else => :under(bed, other)
  }
}

// Returns the bed that an age is for, with its oldest and its youngest figure.
pub fn Entry.as_age(self) -> (Int, Int?, Int?)? {
  match self {
    :no_older(bed, figure) => (Int(bed), some(Int(figure)), none)
    :no_younger(bed, figure) => (Int(bed), none, some(Int(figure)))
    :between(bed, a, b) => (Int(bed), some(Int(max(a, b))), some(Int(min(a, b))))
    :under(_, _) | :matched(_, _) => none
  }
}

// Returns the entry with `into` wherever it named `from`.
pub fn Entry.moved(self, from: Bed, into: Bed) -> Entry {
  var beds: List<Bed> = [0, 1, 2, 3, 4, 5]
  beds[from] = into
  match self {
    :under(a, b) => :under(beds[a], beds[b])
    :matched(a, b) => :matched(beds[a], beds[b])
    :no_older(bed, figure) => :no_older(beds[bed], figure)
    :no_younger(bed, figure) => :no_younger(beds[bed], figure)
    :between(bed, a, b) => :between(beds[bed], a, b)
  }
}

pub data Model { entries: List<Entry> = [] }

// Returns every (lower, upper, is strictly beneath) that follows from the entries.
fn Model.relations(self) -> Set<(Int, Int, Bool)> {
  var known = Set<(Int, Int, Bool)>()
  for bed in 0..6 { known.add((bed, bed, false)) }
  for entry in @entries {
    if entry is :under(a, b) { known.add((a, b, true)) }
    if entry is :matched(a, b) { known.extend([(a, b, false), (b, a, false)]) }
  }

  loop {
    before = known.keys()
    for (a, b, is_strict) in before {
      for (c, d, is_also_strict) in before {
        if b == c { known.add((a, d, is_strict or is_also_strict)) }
      }
    }

    if known.size == before.size { return known }
  }
}

// Returns how many links the shortest chain has from one bed up to another, if there's any.
pub fn Model.distance(self, bottom: Int, top: Int) -> Int? {
  var reached = Set.of([bottom])
  for count in 0..6 {
    if reached.has(top) { return count }
    before = copy reached
    for entry in @entries {
      if entry is :under(a, b) | :matched(a, b) and before.has(a) { reached.add(b) }
      if entry is :matched(a, b) and before.has(b) { reached.add(a) }
    }
  }

  none
}

// Returns the oldest and the youngest that a bed can be.
fn Model.bed_bracket(self, bed: Int) -> (Int?, Int?) {
  known = @relations()
  var oldest = List<Int>(), youngest = List<Int>()
  for entry in @entries {
    (at, at_most, at_least) = entry.as_age() else continue
    for (a, b, _) in known {
      if at_most is some(figure) and a == at and b == bed { oldest.push(figure) }
      if at_least is some(figure) and a == bed and b == at { youngest.push(figure) }
    }
  }

  (oldest.min(), youngest.max())
}

pub fn Model.bracket(self, beds: [Int]) -> (Int?, Int?) {
  brackets = beds.map(bed => @bed_bracket(bed))
  (oldest, youngest) = (brackets.filter_map(b => b.0), brackets.filter_map(b => b.1))
  (
    if oldest.size == beds.size { oldest.max() } else { none },
    if youngest.size == beds.size { youngest.min() } else { none },
  )
}

pub fn Model.is_older(self, beds: [Int], others: [Int]) -> Bool {
  known = @relations()
  beds.all(bed => others.all(other => {
    known.has((bed, other, true))
      or (@bed_bracket(bed).1 is some(a) and @bed_bracket(other).0 is some(b) and a > b)
  }))
}

// Lists beds as a section does.
pub fn Model.in_order(self, beds: [Int]) -> List<Int> {
  could_be_first = beds.filter(bed => not beds.any(other => @is_older([other], [bed])))
  first = could_be_first.min() else return []
  [first] + @in_order(beds.filter(bed => bed != first))
}

pub fn Model.has_no_contradiction(self) -> Bool {
  known = @relations()
  [0, 1, 2, 3, 4, 5].all(bed => {
    not known.has((bed, bed, true)) and not (@bed_bracket(bed) is (some(a), some(b)) and a < b)
  })
}

// Adds an entry and returns true, unless that would be a contradiction.
pub fn Model.add(edit self, entry: Entry) -> Bool {
  @entries.push(entry)
  is_fine = @has_no_contradiction()
  if not is_fine { _ = @entries.pop() }
  is_fine
}

// ## The real code beside the model

fn ma(figure: Figure) -> ages.Ma { ages.Ma.units(figure * 1_000) }

pub fn fact_of(entry: Entry) -> Fact {
  match entry {
    :under(a, b) => :link(beneath(a, b))
    :matched(a, b) => :link(same(a, b))
    :no_older(bed, figure) => :age(dated(bed, ma(figure), none))
    :no_younger(bed, figure) => :age(dated(bed, none, ma(figure)))
    :between(bed, a, b) => :age(dated(bed, ma(max(a, b)), ma(min(a, b))))
  }
}

fn figure_of(survey: Survey, side: ages.Side, beds: [Int]) -> Int? {
  if survey.find_limit(side, beds) is :known(limit) { limit.ma.units / 1_000 } else { none }
}

pub type Candidates = List<Bed> where 1 <= it.size <= 3
type Entries = List<Entry> where it.size <= 20

test "refusals, brackets and verdicts agree with the model" (
  entries: Entries,
  one: Candidates,
  two: Candidates,
) {
  var model = Model {}, survey = survey_of([])
  for entry in entries {
    is_accepted = conflicts.conflict_with(survey, fact_of(entry)) is none
    expect is_accepted == model.add(entry)
    if is_accepted { survey = conflicts.plus(survey, fact_of(entry)) }
  }

  (beds, others) = (one.map(bed => Int(bed)), two.map(bed => Int(bed)))
  expect (figure_of(survey, :oldest, beds), figure_of(survey, :youngest, beds))
    == model.bracket(beds)

  verdict = order.compare(survey, beds, others)
  expect (verdict is :older) == model.is_older(beds, others)
  expect (verdict is :younger) == model.is_older(others, beds)

  bed_verdict = order.compare_beds(survey, beds[0], others[0])
  expect (bed_verdict is :older(_)) == model.is_older(beds[..1], others[..1])
  expect (bed_verdict is :younger(_)) == model.is_older(others[..1], beds[..1])
}

// Returns the entries that get in, in the model and as the real code has them.
fn recorded(entries: [Entry]) -> (Model, Survey) {
  var model = Model {}, survey = survey_of([])
  for entry in entries {
    if model.add(entry) { survey = conflicts.plus(survey, fact_of(entry)) }
  }

  (model, survey)
}

// Adds the pairs of a log in turn, and returns the position of the first that's refused, from 1.
pub fn Model.add_log(edit self, beds: [Bed]) -> Int? {
  for position in 1..beds.size {
    if not @add(:under(beds[position - 1], beds[position])) { return position }
  }

  none
}

test "a log is refused at the pair where the model refuses it" (entries: Entries, seed: Int) {
  var beds: List<Bed> = [0, 1, 2, 3, 4, 5], rng = random.new(seed)
  rng.shuffle(edit beds)
  links = List.filled_by(5, at => beneath(beds[at], beds[at + 1]))

  (before, survey) = recorded(entries)
  var model = copy before
  refusal = log_conflicts.first_refusal(survey, links)
  expect refusal.map(found => found.at + 1) == model.add_log(beds)
  if refusal is some(found) {
    earlier = survey_of(survey.graph.links + links[..found.at], survey.ages)
    expect conflicts.conflict_with(earlier, :link(links[found.at])) == found.conflict
  }
}
