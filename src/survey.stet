// Loads the records that count, and refuses a new one that contradicts them.
import error
import json { Json }
import sql { Row }
import server/db { Tx }
import server/http
import ./access
import ./evidence { ShownConflict }
import ./strata/ages { KnownAge, Ma, Survey }
import ./strata/chains { Kind, Link }
import ./strata/conflicts { Fact }
import ./strata/runs
import ./strata/search { Graph }

data LinkRow is Row { id: Int, lower: Int, upper: Int }

fn LinkRow.link(self, kind: Kind) -> Link { Link { kind, lower: @lower, upper: @upper, id: @id } }

data AgeRow is Row { id: Int, bed_id: Int, oldest_ma: Ma?, youngest_ma: Ma? }

fn AgeRow.known_age(self) -> KnownAge {
  KnownAge { bed: @bed_id, oldest: @oldest_ma, youngest: @youngest_ma, id: @id }
}

// The order is fixed, so that the same records always give the same chains.
pub fn load(edit tx: Tx) -> Survey {
  observations = tx.all<LinkRow>("""
    select id, lower_bed_id as lower, upper_bed_id as upper from {access.observations()} order by id
    """)

  matches = tx.all<LinkRow>("""
    select id, bed_id as lower, other_bed_id as upper from {access.matches()}
    where status = 'accepted' order by id
    """)

  links = observations.map(row => row.link(:beneath)) + matches.map(row => row.link(:same_bed))
  ages = tx.all<AgeRow>(
    "select id, bed_id, oldest_ma, youngest_ma from {access.known_ages()} order by id"
  )
  Survey { graph: Graph(links), ages: ages.map(row => row.known_age()) }
}

pub fn conflict_with(edit tx: Tx, new: Fact) -> ShownConflict? {
  evidence.show_conflict(edit tx, try conflicts.conflict_with(load(edit tx), new))
}

// Call this before saving an observation or an age, accepting a match or merging beds, in the same
// transaction. Those are serializable, so two facts that are each fine alone can't both get in.
pub fn refuse_contradiction(edit tx: Tx, new: Fact) {
  claim if succeeds {
    last load returned records and conflicts.conflict_with(records, new) is none
  }

  claim before mark_checked(_, fact) {
    last load returned records and conflicts.conflict_with(records, fact) is none
  }

  // A refusal shows the conflict that was found in those records.
  claim before contradiction(shown) {
    last load returned records
      and last evidence.show_conflict(_, found) returned named
      and conflicts.conflict_with(records, new) == found
      and named == shown
  }

  if conflict_with(edit tx, new) is some(conflict) { fail contradiction(conflict) }
  mark_checked(edit tx, new)
}

// The same for the pairs of a log, each after those before it. `new_beds` are the ones that the log
// has added.
pub fn refuse_contradictory_log(edit tx: Tx, pairs: [Link], new_beds: [Int]) {
  proved require every pair in pairs { pair.kind == :beneath }
  claim if succeeds {
    last load returned records and runs.first_refusal(records, pairs) is none
  }

  claim before mark_log_checked(_, marked) {
    last load returned records and runs.first_refusal(records, marked) is none
  }

  // A refusal gives the pair that was refused in those records, and shows its conflict.
  claim before contradiction_at(position, shown) {
    last load returned records
      and last evidence.show_conflict(_, found) returned named
      and runs.first_refusal(records, pairs) is some(refusal)
      and position == refusal.at + 1
      and refusal.conflict == found
      and shown == named.without_ids_of(new_beds)
  }

  if runs.first_refusal(load(edit tx), pairs) is some(refusal) {
    shown = evidence.show_conflict(edit tx, refusal.conflict).without_ids_of(new_beds)
    fail contradiction_at(refusal.at + 1, shown)
  }

  mark_log_checked(edit tx, pairs)
}

// Tells the database's check at the commit which row it needn't search from again. If the fact is
// that two beds are the same, that goes for each row that's moved from the first to the second too.
fn mark_checked(edit tx: Tx, fact: Fact) {
  columns = match fact {
    :link(Link { kind: :beneath, lower, upper, .. }) =>
      json.object().put("lower_bed_id", lower).put("upper_bed_id", upper)
    :link(Link { kind: :same_bed, lower, upper, .. }) =>
      json.object().put("bed_id", lower).put("other_bed_id", upper)
    :age(age) => json.object()
      .put("bed_id", age.bed)
      .put("oldest_ma", age.oldest)
      .put("youngest_ma", age.youngest)
  }

  tx.execute("select set_config('survey.checked', {columns.finish()}, true)")
}

fn mark_log_checked(edit tx: Tx, pairs: [Link]) {
  marks = pairs.map(pair => "{pair.lower}<{pair.upper}")
  tx.execute("select set_config('survey.checked_log', {json.encode(marks)}, true)")
}

fn contradiction(conflict: ShownConflict) -> error.Error {
  refusal = error.conflict("That contradicts what has been recorded.", code: "contradiction")
  error.with_attachment(refusal, "conflict", json.encode(conflict).into_bytes())
}

fn contradiction_at(position: Int, conflict: ShownConflict) -> error.Error {
  error.with_attachment(contradiction(conflict), "position", json.encode(position).into_bytes())
}

// Writes a failure as JSON, with what's attached if it's a contradiction.
pub fn render_error(request: http.Request, failure: error.Error) -> http.Response {
  if failure.attachments().is_empty() { return http.json_errors(request, failure) }
  var body = json.object().put("error", failure.public_message()).put("code", failure.client_code())
  for (name, value) in failure.attachments() {
    body =
      body.put(name, json.decode<json.RawJson>(value) catch _ { panic("it was attached as JSON") })
  }

  http.json(failure.status, body.finish())
}
