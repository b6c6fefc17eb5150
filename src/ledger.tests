// A test's own list of what it has saved, and checks that the evidence in a reply is made of that.
// It uses none of the server's types, so it reads a reply as a member would.
import json { Json }
import server/scenarios { Reply }
import ./strata/model { Bed, Entry, Model }

// The model's beds 0 to 2 are at one cliff, and 3 to 5 at another. A bed's id is one more.
pub const cliff_names: List<Text> = ["Lyme", "Kilve"]
pub const bed_names: List<Text> = ["A", "B", "C", "X", "Y", "Z"]

// The model only compares its figures, 1 to 5, so any in the same order can stand for them. These
// have both ends of the range, and three that would be equal if they were rounded.
const figures: List<Text> = ["0.000", "65.999", "66.000", "66.001", "4600.000"]

pub fn figure_json(figure: Int?) -> Text {
  if figure is some(rank) { figures[rank - 1] } else { "null" }
}

// An observation or an age that's being refused has no id, recorder or source.
pub data Record { entry: Entry, id: Int? = none, by: Text? = none, source: Text? = none }

pub fn Record.moved(self, from: Bed, into: Bed) -> Record {
  Record { ..self, entry: @entry.moved(from, into) }
}

// The records that count.
pub data Ledger { records: List<Record> = [] }

pub fn Ledger.model(self) -> Model { Model { entries: @records.map(record => record.entry) } }

// ## Beds, chains and ages

data SeenBed is Json { id: Int, name: Text, cliff_id: Int, cliff: Text }

// Returns the model's number for it.
fn SeenBed.bed(self) -> Int {
  bed = @id - 1
  expect @name == bed_names[bed]
  expect @cliff_id == bed / 3 + 1 and @cliff == cliff_names[bed / 3]
  bed
}

pub fn bed_at(reply: Reply, path: Str) -> Int {
  json.decode_strict<SeenBed>(reply.json_at(path)).bed()
}

fn optional_at<T: Json + Owned>(reply: Reply, path: Str) -> T? {
  json.decode<T?>(reply.json_at(path))
}

// Checks that the chain at `path` joins up from `bottom` to `top`, and returns its records.
fn Ledger.chain_at(self, reply: Reply, path: Str, bottom: Int, top: Int) -> List<Record> {
  var chain = List<Record>(), reached = bottom
  for at in 0..reply.int_at("{path}.size") {
    (lower, upper, record) = @step_at(reply, "{path}.{at}")
    expect lower == reached
    reached = upper
    chain.push(record)
  }

  expect reached == top
  chain
}

// Checks that the step at `path` is a record, and returns its lower and upper beds with that.
fn Ledger.step_at(self, reply: Reply, path: Str) -> (Int, Int, Record) {
  (lower, upper) = (bed_at(reply, "{path}.lower"), bed_at(reply, "{path}.upper"))
  kind = reply.text_at("{path}.kind")
  (id, by) = (optional_at<Int>(reply, "{path}.id"), optional_at<Text>(reply, "{path}.recorded_by"))
  found = @records.filter(
    record => record.id == id and record.by == by and match record.entry {
      :under(a, b) => kind == "observation" and a == lower and b == upper
      :matched(a, b) =>
        kind == "match" and ((a == lower and b == upper) or (a == upper and b == lower))
      else => false
    }
  )

  expect found.size == 1
  (lower, upper, found[0])
}

fn climbs(chain: [Record]) -> Bool { chain.any(record => record.entry is :under(_, _)) }

data Age { record: Record, bed: Int, oldest: Int?, youngest: Int? }

fn Ledger.ages(self) -> List<Age> {
  @records.filter_map(record => {
    (bed, oldest, youngest) = try record.entry.as_age()
    Age { record, bed, oldest, youngest }
  })
}

// Checks that the age at `path` is a recorded one, and returns it.
fn Ledger.age_at(self, reply: Reply, path: Str) -> Age {
  found = @ages().filter(age => age.record.id == optional_at<Int>(reply, "{path}.id"))
  expect found.size == 1
  age = found[0]
  expect bed_at(reply, "{path}.bed") == age.bed
  expect reply.json_at("{path}.oldest_ma") == figure_json(age.oldest)
  expect reply.json_at("{path}.youngest_ma") == figure_json(age.youngest)
  expect optional_at<Text>(reply, "{path}.source") == age.record.source
  expect optional_at<Text>(reply, "{path}.recorded_by") == age.record.by
  age
}

// ## Limits

type Side = oldest | youngest

fn Side.of(self, bracket: (Int?, Int?)) -> Int? {
  if self == :oldest { bracket.0 } else { bracket.1 }
}

// The chain of a limit runs up from an oldest figure, and up to a youngest one.
fn Side.ends(self, bed: Int, age: Age) -> (Int, Int) {
  if self == :oldest { (age.bed, bed) } else { (bed, age.bed) }
}

// Checks the limit at `path` on a find from one of `beds`, and returns its figure.
fn Ledger.limit_at(self, reply: Reply, path: Str, side: Side, beds: [Int]) -> Int? {
  expected = @model()
  figure = side.of(expected.bracket(beds))
  if figure is none {
    expect reply.json_at(path) == "null"
    return none
  }

  expect reply.json_at("{path}.ma") == figure_json(figure)
  setters = beds.filter(bed => side.of(expected.bracket([bed])) == figure)
  sources = @ages().filter(age => side.of((age.oldest, age.youngest)) == figure)
  (bed, source) = (bed_at(reply, "{path}.bed"), @age_at(reply, "{path}.known_age"))
  expect setters.has(bed) and sources.has(source)

  distances = setters.flat_map(setter => sources.filter_map(age => {
    (from, to) = side.ends(setter, age)
    expected.distance(from, to)
  }))

  (bottom, top) = side.ends(bed, source)
  expect @chain_at(reply, "{path}.chain", bottom, top).size == distances.min()
  figure
}

pub fn Ledger.expect_bracket(self, reply: Reply, beds: [Int]) {
  for side in Side.all {
    _ = @limit_at(reply, side.name, side, beds)
    open =
      [0, 1, 2, 3, 4, 5].filter(bed => beds.has(bed) and side.of(@model().bracket([bed])) is none)
    expect reply.json_at("beds_without_{side.name}") == json.encode(open.map(bed => bed + 1))
  }
}

// ## Verdicts

fn Ledger.verdict(self, beds: [Int], others: [Int]) -> Literal {
  if @model().is_older(beds, others) { return "older" }
  if @model().is_older(others, beds) { "younger" } else { "undecided" }
}

pub fn Ledger.expect_find_verdict(self, reply: Reply, beds: [Int], others: [Int]) {
  verdict = @verdict(beds, others)
  expect reply.text_at("verdict") == verdict
  if verdict != "undecided" { return }

  for word in ["older", "younger"] {
    (bed, other) = (bed_at(reply, "not_{word}.bed"), bed_at(reply, "not_{word}.other_bed"))
    expect beds.has(bed) and others.has(other) and @verdict([bed], [other]) != word
  }
}

pub fn Ledger.expect_bed_verdict(self, reply: Reply, bed: Int, other: Int) {
  verdict = @verdict([bed], [other])
  expect reply.text_at("verdict") == verdict
  (older, younger) = if verdict == "older" { (bed, other) } else { (other, bed) }
  if verdict == "undecided" {
    expect reply.body == `{"verdict":"undecided"}`
  } else if reply.contains("older_is_at_least") {
    at_least = @limit_at(reply, "older_is_at_least", :youngest, [older])
    at_most = @limit_at(reply, "younger_is_at_most", :oldest, [younger])
    expect at_least is some(a) and at_most is some(b) and a > b
  } else {
    expect climbs(@chain_at(reply, "chain", older, younger))
  }
}

// ## Sections

// Checks all of the section of cliff 0 or 1 but its matches, and returns its beds in their order.
pub fn Ledger.expect_section(self, reply: Reply, cliff: Int) -> List<Int> {
  here = [0, 1, 2].map(at => 3 * cliff + at)
  listed = @model().in_order(here)
  var paths = Map<Int, Text>()
  expect reply.int_at("beds.size") == 3
  for at, bed in listed {
    paths[bed] = "beds.{at}"
    expect reply.int_at("beds.{at}.id") == bed + 1
    expect reply.text_at("beds.{at}.name") == bed_names[bed]
    expect optional_at<Bool>(reply, "beds.{at}.younger_than_previous")
      == if at == 0 { none } else { some(@verdict([bed], [listed[at - 1]]) == "younger") }
  }

  elsewhere = List.filled_by(reply.int_at("elsewhere.size"), at => {
    seen = json.decode<SeenBed>(reply.json_at("elsewhere.{at}"))
    paths[seen.bed()] = "elsewhere.{at}"
    seen.bed()
  })

  var named = Set<Int>()
  for bed, _ in paths {
    for side in Side.all { named.extend(@follow(reply, paths, side, bed)) }
  }

  expect elsewhere == named.keys().filter(bed => not here.has(bed)).sorted()
  listed
}

// Checks a bed's limit by following its steps to a known age, and returns the beds that they lead
// to. `paths` says where each bed is in the section.
fn Ledger.follow(self, reply: Reply, paths: Map<Int, Text>, side: Side, bed: Int) -> List<Int> {
  expected = @model()
  figure = side.of(expected.bracket([bed]))
  var limit = "{paths[bed]}.{side.name}", passed = List<Int>()
  if figure is none {
    expect reply.json_at(limit) == "null"
    return []
  }

  sources = @ages().filter(age => side.of((age.oldest, age.youngest)) == figure)
  distances = sources.filter_map(age => {
    (from, to) = side.ends(bed, age)
    expected.distance(from, to)
  })

  for _ in 0..(distances.min() else panic("a limit has a source")) {
    expect reply.json_at("{limit}.ma") == figure_json(figure)
    expect reply.json_at("{limit}.known_age") == "null"
    (lower, upper, _) = @step_at(reply, "{limit}.step")
    (near, far) = if side == :oldest { (upper, lower) } else { (lower, upper) }
    expect near == (passed.last() else bed)
    passed.push(far)
    limit = "{paths[far]}.{side.name}"
  }

  expect reply.json_at("{limit}.ma") == figure_json(figure)
    and reply.json_at("{limit}.step") == "null"
  own = sources.filter(age => age.bed == (passed.last() else bed))
  expect own.min_by(age => age.record.id else 0) == @age_at(reply, "{limit}.known_age")
  passed
}

// ## Conflicts

// Checks that the conflict in a reply is a real one, between `new` and the records that count.
pub fn Ledger.expect_conflict(self, reply: Reply, new: Record) {
  with_new = Ledger { records: @records + [new] }
  if reply.text_at("conflict.kind") == "beneath_itself" {
    bed = bed_at(reply, "conflict.chain.0.lower")
    chain = with_new.chain_at(reply, "conflict.chain", bed, bed)
    expect climbs(chain) and chain.has(new)
    return
  }

  expect reply.text_at("conflict.kind") == "ages_reversed"
  (lower, upper) =
    (with_new.age_at(reply, "conflict.lower"), with_new.age_at(reply, "conflict.upper"))
  expect lower.oldest is some(oldest) and upper.youngest is some(youngest) and oldest < youngest
  chain = with_new.chain_at(reply, "conflict.chain", lower.bed, upper.bed)
  expect chain.has(new) or lower.record == new or upper.record == new
}
