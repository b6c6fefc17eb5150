// Runs the whole server beside the model, and checks its answers and their evidence at each step.
import keys
import random
import server/scenarios { Reply, TestClient }
import ./club { join, with_server }
import ./ledger { Ledger, Record, bed_names, cliff_names, figure_json }
import ./strata/model { Candidates, Entry }

with scenarios
with keys.Keys, keys.KeyChecks = club.test_keys()

type Action = add(Entry) | remove_earliest

// The geologists come first.
const member_names: List<Text> = ["Gwen", "Huw", "Ann"]

data Run {
  members: List<TestClient>,
  finds: List<List<Int>>,
  ledger: Ledger = Ledger {},
  turn: Int = 0,
}

fn Run.new(one: Candidates, two: Candidates) -> Run {
  members =
    member_names.map(name => join(name, if name == "Ann" { "collector" } else { "geologist" }))
  for name in cliff_names { _ = club.add_cliff(members[0], name) }
  for bed, name in bed_names { _ = club.add_bed(members[0], bed / 3 + 1, name) }

  finds = [one, two].map(beds => beds.map(bed => Int(bed)))
  for beds in finds { _ = club.record_find(members[2], beds.map(bed => bed + 1)) }
  Run { members, finds }
}

// Members take turns, so that a reply which names the wrong recorder is noticed.
fn Run.member(self) -> (Text, TestClient) { (member_names[@turn % 3], @members[@turn % 3]) }
fn Run.geologist(self) -> (Text, TestClient) { (member_names[@turn % 2], @members[@turn % 2]) }

// ## Writes

fn path_of(record: Record) -> Text {
  kind = match record.entry {
    :under(_, _) => "observations"
    :matched(_, _) => "matches"
    else => "ages"
  }

  "/{kind}/{record.id else panic("only a saved record has a path")}"
}

// Checks that a write was refused just if the model refuses it, and returns whether it got in.
fn Run.is_let_in(self, reply: Reply, new: Record) -> Bool {
  var expected = @ledger.model()
  if expected.add(new.entry) {
    expect reply.status() == if new.entry is :matched(_, _) { 200 } else { 201 }
    return true
  }

  expect reply.status() == 409 and reply.text_at("code") == "contradiction"
  @ledger.expect_conflict(reply, new)
  false
}

fn Run.observe(edit self, lower: model.Bed, upper: model.Bed) {
  ((by, member), entry) = (@member(), Entry.under(lower, upper))
  reply = club.observe(member, lower + 1, upper + 1)
  if @ledger.records.any(record => record.entry == entry and record.by == by) {
    expect reply.text_at("code") == "duplicate"
  } else if @is_let_in(reply, Record { entry }) {
    @ledger.records.push(Record { entry, id: reply.int_at("id"), by })
  }
}

fn Run.enter_age(edit self, entry: Entry) {
  (bed, oldest, youngest) = entry.as_age() else panic("it's only given ages")
  ((by, geologist), source) = (@geologist(), "paper {@turn}")
  figures = "\"oldest_ma\":{figure_json(oldest)},\"youngest_ma\":{figure_json(youngest)}"
  reply = geologist.post("/ages", "\{\"bed_id\":{bed + 1},{figures},\"source\":\"{source}\"}")
  if @is_let_in(reply, Record { entry }) {
    @ledger.records.push(Record { entry, id: reply.int_at("id"), by, source })
  }
}

fn Run.add_match(edit self, bed: model.Bed, other: model.Bed) {
  (by, member) = @member()
  reply = club.propose(member, bed + 1, other + 1)
  if @ledger.records.any(
    record => record.entry == :matched(bed, other) or record.entry == :matched(other, bed)
  ) {
    expect reply.text_at("code") == "duplicate"
    return
  }

  record = Record { entry: :matched(bed, other), id: reply.int_at("id"), by }
  if @is_let_in(@geologist().1.post("{path_of(record)}/accept", ""), record) {
    @ledger.records.push(record)
  } else {
    @remove(record)
  }
}

fn Run.remove(edit self, record: Record) {
  expect @geologist().1.delete(path_of(record)).status() == 204
  @ledger.records.retain(kept => kept != record)
}

fn Run.act(edit self, action: Action) {
  @turn += 1
  match action {
    // A link is an observation or a match, as its beds' cliffs require.
    :add(:under(a, b) | :matched(a, b)) => if a / 3 == b / 3 {
      @observe(a, b)
    } else {
      @add_match(a, b)
    }
    :add(age) => @enter_age(age)
    :remove_earliest => if @ledger.records.first() is some(record) { @remove(record) }
  }
}

// ## Answers

fn Run.get(self, path: Str) -> Reply { @members[2].get(path) }

fn Run.check_finds(self) {
  for at, beds in @finds { @ledger.expect_bracket(@get("/finds/{at + 1}/age"), beds) }
  @ledger.expect_find_verdict(@get("/finds/1/compare/2"), @finds[0], @finds[1])
}

fn expect_agreement(actions: [Action], one: Candidates, two: Candidates) {
  with_server(() => {
    var run = Run(one, two)
    for action in actions {
      run.act(action)
      run.check_finds()
    }
  })
}

// ## Tests

type Actions = List<Action> where it.size <= 16

test "the server agrees with the model" (actions: Actions, one: Candidates, two: Candidates) {
  set_time_limit(5m)
  expect_agreement(actions, one, two)
}

// The lists above shrink well, but are mostly too short to have long chains or many conflicts.
test "the server agrees with the model on a long run" (
  seed: Int,
  one: Candidates,
  two: Candidates,
) {
  set_time_limit(5m)
  var rng = random.new(seed), actions = List<Action>()
  for _ in 0..40 {
    actions.push(
      if rng.below(6) == 0 { :remove_earliest } else { :add(model.draw_entry(edit rng)) }
    )
  }

  expect_agreement(actions, one, two)
}
