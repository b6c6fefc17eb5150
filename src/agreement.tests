// Runs the whole server beside the model, and checks its answers and their evidence at each step.
import json
import keys
import random { Rng }
import server/scenarios { Reply, TestClient }
import ./club { is_refused, join, with_server }
import ./ledger { Ledger, Record, bed_names, cliff_names, figure_json }
import ./strata/model { Bed, Candidates, Entry }

with scenarios
with keys.Keys, keys.KeyChecks = club.test_keys()

// Counts through the records that an action can apply to, and starts again after the last.
type Pick = Int where 0 <= it < 12

// A log has two or three of a cliff's beds, from a first one and this far apart, going round. A
// merge's two beds are this far apart too.
type Stride = Int where 1 <= it <= 2

// `add` also tries to accept a match, and `propose` leaves it as it is. In `hand_over`, a geologist
// swaps roles with the collector, which changes no answer.
type Action =
  | add(Entry)
  | log(Bed, Stride, is_long: Bool)
  | propose(Bed, Bed)
  | accept(Pick)
  | reject(Pick)
  | remove(Pick)
  | replace_find(Pick, Candidates)
  | merge(Bed, Stride)
  | hand_over

// One is a collector and the others are geologists. Ann starts as the collector, and has the finds.
const member_names: List<Text> = ["Gwen", "Huw", "Ann"]

// A match is also in the ledger while it's accepted.
data Match { record: Record, status: Literal }

data Run {
  members: List<TestClient>,
  finds: List<List<Int>>,
  ledger: Ledger = Ledger {},
  matches: List<Match> = [],
  turn: Int = 0,
  collector: Int = 2,
}

fn Run.new(one: Candidates, two: Candidates) -> Run {
  members =
    member_names.map(name => join(name, if name == "Ann" { "collector" } else { "geologist" }))
  for name in cliff_names { _ = club.add_cliff(members[0], name) }
  for bed, name in bed_names { _ = club.add_bed(members[0], bed / 3 + 1, name) }

  finds = [one, two].map(beds => beds.map(bed => Int(bed)))
  for beds in finds { _ = club.record_find(members[2], beds.map(bed => bed + 1)) }
  Run { members, finds }
}

// Members take turns, so that a reply which names the wrong recorder is noticed.
fn Run.member(self) -> (Text, TestClient) { (member_names[@turn % 3], @members[@turn % 3]) }

fn Run.geologist(self) -> (Text, TestClient) {
  at = (@collector + 1 + @turn % 2) % 3
  (member_names[at], @members[at])
}

// ## Writes

fn path_of(record: Record) -> Text {
  kind = match record.entry {
    :under(_, _) => "observations"
    :matched(_, _) => "matches"
    else => "ages"
  }

  "/{kind}/{record.id else panic("only a saved record has a path")}"
}

fn Run.fits(self, entry: Entry) -> Bool {
  var expected = @ledger.model()
  expected.add(entry)
}

// Checks that a write was refused just if the model refuses it, and returns whether it got in.
fn Run.is_let_in(self, reply: Reply, new: Record) -> Bool {
  if @fits(new.entry) {
    expect reply.status() == if new.entry is :matched(_, _) { 200 } else { 201 }
    return true
  }

  expect is_refused(reply, 409, "contradiction")
  @ledger.expect_conflict(reply, new)
  false
}

fn Run.observe(edit self, lower: Bed, upper: Bed) {
  ((by, member), entry) = (@member(), Entry.under(lower, upper))
  reply = club.observe(member, lower + 1, upper + 1)
  if @ledger.records.any(record => record.entry == entry and record.by == by) {
    expect reply.text_at("code") == "duplicate"
  } else if @is_let_in(reply, Record { entry }) {
    @ledger.records.push(Record { entry, id: reply.int_at("id"), by })
  }
}

fn Run.log(edit self, beds: [Bed]) {
  (by, member) = @member()
  reply = club.post_log(member, beds[0] / 3 + 1, beds.map(bed => bed_names[bed][..]))
  var expected = @ledger.model(), after = copy @ledger
  refused_at = expected.add_log(beds)
  expect reply.status() == if refused_at is none { 201 } else { 409 }
  for at in 1..beds.size {
    entry = Entry.under(beds[at - 1], beds[at])
    if refused_at == at {
      expect reply.text_at("code") == "contradiction" and reply.int_at("position") == at
      return after.expect_conflict(reply, Record { entry })
    }

    id = if refused_at is none { some(reply.int_at("observation_ids.{at - 1}")) } else { none }
    if @ledger.records.first_where(record => record.entry == entry and record.by == by)
        is some(own) {
      expect id is none or id == own.id
    } else {
      after.records.push(Record { entry, id, by: id.map(_ => by) })
    }
  }

  expect reply.json_at("bed_ids") == json.encode(beds.map(bed => bed + 1))
  @ledger = after
}

fn Run.enter_age(edit self, entry: Entry) {
  (bed, oldest, youngest) = entry.as_age() else panic("it's only given ages")
  ((by, geologist), source) = (@geologist(), "paper {@turn}")
  figures = "\"oldest_ma\":{figure_json(oldest)},\"youngest_ma\":{figure_json(youngest)}"
  reply = geologist.post("/ages", "\{\"bed_id\":{bed + 1},{figures},\"source\":\"{source}\"}")
  if @is_let_in(reply, Record { entry }) {
    @ledger.records.push(Record { entry, id: reply.int_at("id"), by, source })
  }
}

// Returns the place in `matches` of the match between two beds, whether it's new or not.
fn Run.propose(edit self, bed: Bed, other: Bed) -> Int? {
  (by, member) = @member()
  reply = club.propose(member, bed + 1, other + 1)
  if bed / 3 == other / 3 {
    expect reply.text_at("code") == "same_cliff"
    return none
  }

  entries = [Entry.matched(bed, other), :matched(other, bed)]
  if @matches.find_where(known => entries.has(known.record.entry)) is some(at) {
    expect reply.text_at("code") == "duplicate"
    return at
  }

  record = Record { entry: entries[0], id: reply.int_at("id"), by }
  @matches.push(Match { record, status: "proposed" })
  @matches.size - 1
}

fn Run.accept(edit self, at: Int) {
  record = @matches[at].record
  if @is_let_in(@geologist().1.post("{path_of(record)}/accept", ""), record) {
    @matches[at].status = "accepted"
    @ledger.records.push_unique(record)
  }
}

fn Run.reject(edit self, at: Int) {
  record = @matches[at].record
  expect @geologist().1.post("{path_of(record)}/reject", "").status() == 200
  @matches[at].status = "rejected"
  @ledger.records.retain(kept => kept != record)
}

fn Run.remove(edit self, pick: Pick) {
  saved = @ledger.records
    + @matches.filter(known => known.status != "accepted").map(known => known.record)
  if saved.is_empty() { return }

  record = saved[pick % saved.size]
  expect @geologist().1.delete(path_of(record)).status() == 204
  @ledger.records.retain(kept => kept != record)
  @matches.retain(known => known.record != record)
}

fn Run.replace_find(edit self, at: Int, beds: Candidates) {
  (by, member) = @member()
  is_allowed = by == "Ann" or by != member_names[@collector]
  reply = member.put("/finds/{at + 1}", club.find_json(beds.map(bed => bed + 1)))
  expect reply.status() == if is_allowed { 200 } else { 404 }
  if is_allowed { @finds[at] = beds.map(bed => Int(bed)) }
}

fn Run.merge(edit self, from: Bed, into: Bed) {
  reply = club.merge(@geologist().1, from + 1, into + 1)
  if Ledger { records: @ledger.records.map(record => record.moved(from, into)) }.model()
      .has_no_contradiction() {
    expect reply.status() == 200 and reply.int_at("id") == into + 1
    @move_records(from, into)
    put_back(from)
  } else {
    expect is_refused(reply, 409, "contradiction")
    @ledger.expect_conflict(reply, Record { entry: :matched(from, into) })
  }

  @check_lists()
}

fn Run.move_records(edit self, from: Bed, into: Bed) {
  repeats = @ledger.records.filter(record => @is_repeated_observation(record, from, into))
    + @matches.filter(known => @is_repeated_match(known, from, into)).map(known => known.record)

  @ledger.records.retain(record => not repeats.has(record))
  @matches.retain(known => not repeats.has(known.record))
  for edit record in @ledger.records { record = record.moved(from, into) }
  for edit known in @matches { known.record = known.record.moved(from, into) }
  @finds = @finds.map(beds => beds.map(bed => if bed == from { Int(into) } else { bed }))
}

fn Run.is_repeated_observation(self, record: Record, from: Bed, into: Bed) -> Bool {
  moved = record.entry.moved(from, into)
  moved is :under(_, _)
    and moved != record.entry
    and @ledger.records.any(other => other.entry == moved and other.by == record.by)
}

fn Run.is_repeated_match(self, known: Match, from: Bed, into: Bed) -> Bool {
  :matched(a, b) = known.record.entry.moved(from, into) else panic("it's a match")
  rival = @matches.first_where(other => {
    other != known
      and [Entry.matched(a, b), :matched(b, a)].has(other.record.entry.moved(from, into))
  }) else return false

  if rival.status == known.status { return known.record.moved(from, into) != known.record }
  rival.status == "accepted" or known.status == "proposed"
}

// Adds a merged bed again, with its old id and no records, since the model always has six.
fn put_back(bed: Bed) {
  club.run_sql([
    "insert into bed (id, cliff_id, name, added_by) values ({bed + 1}, {bed / 3 + 1}, {bed_names[bed]}, 2)",
  ])
}

// The members' accounts start at 2.
fn Run.hand_over(edit self) {
  expect club.put_role(club.admin(), @collector + 2, "geologist").status() == 200
  @collector = (@collector + 1) % 3
  expect club.put_role(club.admin(), @collector + 2, "collector").status() == 200
}

fn Run.act(edit self, action: Action) {
  @turn += 1
  match action {
    // A link is an observation or a match, as its beds' cliffs require.
    :add(:under(a, b) | :matched(a, b)) => if a / 3 == b / 3 {
      @observe(a, b)
    } else if @propose(a, b) is some(at) {
      @accept(at)
    }
    :add(age) => @enter_age(age)
    :log(first, stride, is_long) => @log(
      List.filled_by(
        if is_long { 3 } else { 2 },
        at => Bed(first / 3 * 3 + (first + at * stride) % 3),
      )
    )
    :propose(a, b) => _ = @propose(a, b)
    :accept(pick) => if not @matches.is_empty() { @accept(pick % @matches.size) }
    :reject(pick) => if not @matches.is_empty() { @reject(pick % @matches.size) }
    :remove(pick) => @remove(pick)
    :replace_find(pick, beds) => @replace_find(pick % 2, beds)
    :merge(from, stride) => @merge(from, Bed(from / 3 * 3 + (from + stride) % 3))
    :hand_over => @hand_over()
  }
}

// ## Answers

fn Run.get(self, path: Str) -> Reply { @members[2].get(path) }

fn Run.check_finds(self) {
  for at, beds in @finds { @ledger.expect_bracket(@get("/finds/{at + 1}/age"), beds) }
  @ledger.expect_find_verdict(@get("/finds/1/compare/2"), @finds[0], @finds[1])
}

fn Run.check_bed(self, bed: Int, others: [Int]) {
  @ledger.expect_bracket(@get("/beds/{bed + 1}/age"), [bed])
  for other in others {
    @ledger.expect_bed_verdict(@get("/beds/{bed + 1}/compare/{other + 1}"), bed, other)
  }
}

fn Run.check_matches(self) {
  expect @get("/matches").int_at("items.size") == @matches.size
  for Match { record, status } in @matches {
    expect @get(path_of(record)).text_at("status") == status
    preview = @get("{path_of(record)}/conflict")
    if @fits(record.entry) {
      expect preview.json_at("conflict") == "null"
    } else {
      @ledger.expect_conflict(preview, record)
    }
  }
}

// Checks that just the expected records are saved, each with its id and its beds.
fn Run.check_lists(self) {
  var expected = Map<Text, List<Int>>(), listed = Map<Text, List<Int>>()
  for record in @ledger.records + @matches.map(known => known.record) {
    expected[path_of(record)] = match record.entry {
      :under(a, b) | :matched(a, b) => [a + 1, b + 1]
      :no_older(bed, _) | :no_younger(bed, _) | :between(bed, _, _) => [bed + 1]
    }
  }

  for (kind, fields) in [
    ("observations", ["lower_bed_id", "upper_bed_id"][..]),
    ("matches", ["bed_id", "other_bed_id"][..]),
    ("ages", ["bed_id"][..]),
  ] {
    reply = @get("/{kind}?limit=200")
    for at in 0..reply.int_at("items.size") {
      listed["/{kind}/{reply.int_at("items.{at}.id")}"] =
        fields.map(field => reply.int_at("items.{at}.{field}"))
    }
  }

  expect listed == expected
  for at, beds in @finds {
    expect @get("/finds/{at + 1}").json_at("bed_ids")
      == json.encode(Set.of(beds.map(bed => bed + 1)).keys().sorted())
  }
}

fn Run.check_section(self, cliff: Int) {
  reply = @get("/cliffs/{cliff + 1}/section")
  for at, bed in @ledger.expect_section(reply, cliff) {
    shown = List.filled_by(reply.int_at("beds.{at}.matches.size"), place => {
      path = "beds.{at}.matches.{place}"
      other = ledger.bed_at(reply, "{path}.other_bed")
      (some(reply.int_at("{path}.id")), reply.text_at("{path}.status"), other)
    })

    expect shown == @matches.filter_map(known => {
      :matched(a, b) = known.record.entry else panic("it's a match")
      if known.status == "rejected" or (a != bed and b != bed) { return none }
      (known.record.id, "{known.status}", Int(if a == bed { b } else { a }))
    })
  }
}

fn expect_agreement(actions: [Action], one: Candidates, two: Candidates) {
  with_server(() => {
    var run = Run(one, two)
    for action in actions {
      run.act(action)
      run.check_finds()
      run.check_bed(run.finds[0][0], run.finds[1])
      run.check_matches()
      run.check_section(run.turn % 2)
    }

    for bed in 0..6 { run.check_bed(bed, [0, 1, 2, 3, 4, 5]) }
    for cliff in 0..2 { run.check_section(cliff) }
  })
}

// ## Tests

type Actions = List<Action> where it.size <= 16

test "the server agrees with the model" (actions: Actions, one: Candidates, two: Candidates) {
  set_time_limit(5m)
  expect_agreement(actions, one, two)
}

fn draw_action(edit rng: Rng) -> Action {
  match rng.below(13) {
    0 => :propose(rng.below(3), 3 + rng.below(3))
    1 => :accept(rng.below(12))
    2 => :reject(rng.below(12))
    3 => :remove(rng.below(12))
    4 => :replace_find(rng.below(2), List.filled_by(1 + rng.below(3), _ => Bed(rng.below(6))))
    5 => :hand_over
    6 => :log(rng.below(6), 1 + rng.below(2), rng.below(2) == 0)
    7 => :merge(rng.below(6), 1 + rng.below(2))
    else => :add(model.draw_entry(edit rng))
  }
}

// The lists above shrink well, but are mostly too short to have long chains or many conflicts.
test "the server agrees with the model on a long run" (
  seed: Int,
  one: Candidates,
  two: Candidates,
) {
  set_time_limit(5m)
  var rng = random.new(seed), actions = List<Action>()
  for _ in 0..40 { actions.push(draw_action(edit rng)) }
  expect_agreement(actions, one, two)
}

// These have each kind of action, conflict and verdict, whatever the two tests above happen to
// draw.
test "the server agrees with the model as two crossing matches are decided and reversed" {
  expect_agreement(
    [
      :add(:under(0, 1)),
      :add(:under(3, 4)),
      :add(:between(3, 5, 4)),
      :add(:between(5, 2, 1)),  // Only their ages order beds 3 and 5.
      :propose(1, 3),
      :propose(4, 0),
      :accept(0),
      :accept(1),  // This would put bed 4 beneath itself.
      :add(:under(4, 3)),
      :reject(0),
      :accept(1),
      :accept(0),  // A refusal leaves it rejected.
      :replace_find(0, [3, 4]),
      :add(:no_older(0, 3)),
      :add(:between(1, 5, 4)),  // It can't be older than bed 0, beneath it.
      :add(:no_younger(1, 3)),
      :add(:matched(3, 2)),
      :add(:matched(2, 5)),  // This would match beds 3 and 5.
      :remove(3),
      :accept(3),
      :replace_find(0, [1, 4]),
      :replace_find(1, [2, 2, 3]),
      :hand_over,
      :replace_find(0, [5]),  // Gwen is now the collector, and it isn't her find.
      :hand_over,
      :reject(1),  // Ann is now a geologist.
      :hand_over,
    ],
    [0, 1],
    [4, 5],
  )
}

test "the server agrees with the model as logs are saved, reused and refused" {
  expect_agreement(
    [
      :log(0, 1, false),
      :log(0, 1, true),
      :log(0, 2, true),  // Its second pair would put bed 2 beneath bed 1.
      :log(0, 1, true),  // The same member logged its first pair before.
      :add(:between(3, 2, 1)),
      :add(:no_younger(5, 4)),
      :log(3, 1, true),  // Its two pairs together would put bed 3 beneath the older bed 5.
      :log(5, 2, true),
      :add(:matched(1, 4)),
      :propose(2, 3),
    ],
    [0, 1],
    [4, 5],
  )
}

test "the server agrees with the model as merges are refused, and saved with and without repeats" {
  expect_agreement(
    [
      :add(:under(0, 2)),
      :add(:under(1, 2)),
      :merge(0, 2),        // Bed 0 is beneath bed 2.
      :add(:under(1, 2)),  // The member who put bed 0 there does the same for bed 1.
      :add(:between(0, 5, 4)),
      :add(:between(1, 3, 2)),
      :merge(0, 1),  // Their ages don't overlap.
      :remove(3),
      :add(:matched(3, 0)),
      :propose(1, 3),
      :propose(0, 4),
      :merge(0, 1),
      :merge(3, 1),
      :merge(1, 2),
    ],
    [0, 1],
    [3, 5],
  )
}

test "the server agrees with the model on which of two matches a merge keeps" {
  var actions: List<Action> = [:propose(0, 3), :propose(3, 1)]
  for at in [0, 1] {
    decisions: [Action] = each([Action.accept(at)][..], [Action.reject(at)][..], [])
    actions.extend(decisions)
  }

  expect_agreement(actions + [Action.merge(0, 1)], [0], [3])
}
