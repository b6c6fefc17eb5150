// A match says that beds at two cliffs are the same bed. Any member proposes one, and it counts
// only while a geologist has it accepted.
import error
import json { Json }
import sql { Row }
import server/db { Page, Tx }
import server/http { Created }
import server/row_ids { Id }
import server/verbs { Verbs }
import ./access { Geologist, Matches, Member }
import ./cliffs
import ./contradictions
import ./evidence { NamedBed, ShownConflict }
import ./lists { Paging }
import ./notes { Note }
import ./quotas
import ./strata/chains { Link }
import ./strata/conflicts { Fact }

pub fn add_routes(edit router: http.Router<access.Bearer>) {
  router.read("GET /matches", list_matches)
  router.read("GET /matches/:id", show_match)
  router.query("GET /matches/:id/conflict", preview)
  router.change("POST /matches", propose)
  router.change("POST /matches/:id/accept", accept)
  router.change("POST /matches/:id/reject", reject)
  router.change("DELETE /matches/:id", remove_match)
}

pub type Status = proposed | accepted | rejected
pub Status is Json
Status is Row

data Match is Row {
  id: Id<Matches>,
  bed_id: Int,
  other_bed_id: Int,
  note: Text,
  status: Status,
  added_by: Int,
  decided_by: Int?,
}

Match is Json { writes_null = true }

// Returns what a match says, whatever its status. Fails with 404 if there's no such match.
fn load_fact(edit tx: Tx, id: Int) -> Fact {
  found = error.found(tx.find<Match>(access.matches(), id))
  :link(Link { kind: :same_bed, lower: found.bed_id, upper: found.other_bed_id, id })
}

data WithStatus is http.Query { status: Status? = none }

WithStatus is lists.Filter<Matches> {
  fn condition(self) -> sql.Where<Matches>? {
    status = try @status
    "status = {status}"
  }
}

fn list_matches(
  _: Member,
  filter: WithStatus,
  paging: Paging,
  request: http.Request,
) -> Page<Match> {
  paging.list(request, access.matches(), filter)
}

fn show_match(_: Member, id: Int) -> Match { error.found(db.find<Match>(access.matches(), id)) }

// A match as one of its beds sees it.
pub data MatchOfBed is Json { id: Int, status: Status, other_bed: NamedBed }

data MatchEnd is Row { id: Int, status: Status, bed_id: Int, other_bed_id: Int }

// Returns the proposed and accepted matches of each of these beds that has any, in order of id.
pub fn of_beds(edit tx: Tx, beds: [Int]) -> Map<Int, List<MatchOfBed>> {
  ends = tx.all<MatchEnd>("""
    select id, status, bed_id, other_bed_id from {access.matches()}
    where status <> 'rejected' and bed_id = any({beds})
    union all
    select id, status, other_bed_id, bed_id from {access.matches()}
    where status <> 'rejected' and other_bed_id = any({beds})
    order by id
    """)

  others = evidence.name_beds(edit tx, ends.map(end => end.other_bed_id))
  var by_bed = Map<Int, List<MatchOfBed>>()
  for MatchEnd { id, status, bed_id, other_bed_id } in ends {
    by_bed.get_or_insert(bed_id, [])
      .push(MatchOfBed { id, status, other_bed: others[other_bed_id] })
  }

  by_bed
}

data Preview { conflict: ShownConflict? }
Preview is Json { writes_null = true }

// Shows anyone what a geologist would be told on accepting the match now.
fn preview(_: Member, edit tx: Tx, id: Int) -> Preview {
  fact = load_fact(edit tx, id)
  Preview { conflict: contradictions.conflict_with(edit tx, fact) }
}

data Proposal is Json { bed_id: Int, other_bed_id: Int, note: Note = "" }

fn propose(member: Member, edit tx: Tx, new: Proposal) -> Created<Match> {
  bed = cliffs.bed_in_body(edit tx, new.bed_id)
  other = cliffs.bed_in_body(edit tx, new.other_bed_id)
  if bed.cliff_id == other.cliff_id {
    fail error.new(422, "The beds have to be at different cliffs.", code: "same_cliff")
  }

  quotas.check_room(member, edit tx, :matches)
  Created(
    tx.execute_one<Match>("""
      insert into {access.writable_matches(member)} (bed_id, other_bed_id, note, added_by)
      values ({new.bed_id}, {new.other_bed_id}, {new.note}, {member.id})
      on conflict do nothing returning *
      """)
      else fail error.conflict("That match has already been proposed.", code: "duplicate")
  )
}

fn accept(geologist: Geologist, edit tx: Tx, id: Int) -> Match {
  fact = load_fact(edit tx, id)
  contradictions.refuse_contradiction(edit tx, fact)
  decide(geologist, edit tx, id, :accepted)
}

// This also withdraws a match that was accepted.
fn reject(geologist: Geologist, edit tx: Tx, id: Int) -> Match {
  decide(geologist, edit tx, id, :rejected)
}

fn decide(geologist: Geologist, edit tx: Tx, id: Int, status: Status) -> Match {
  error.found(tx.execute_one<Match>("""
    update {access.matches_to_decide(geologist)}
    set status = {status}, decided_by = {geologist.id}
    where id = {id} returning *
    """))
}

fn remove_match(member: Member, edit tx: Tx, id: Int) {
  tx.must_change("delete from {access.writable_matches(member)} where id = {id}")
}

// Has the matches of one bed name another. Where both are matched with the same bed, the status
// says which match stays, or if that's the same, the one that already named `into` does.
pub fn move(geologist: Geologist, edit tx: Tx, from: Int, into: Int) {
  rows = access.writable_matches(geologist.as_member())
  tx.execute("""
    delete from {rows} where id = any(array(
      select id from (
        select id, row_number() over (
          partition by case when bed_id in ({from}, {into}) then other_bed_id else bed_id end
          order by status = 'accepted' desc, status = 'rejected' desc,
            (bed_id = {into} or other_bed_id = {into}) desc) as place
        from {access.matches()}
        where bed_id in ({from}, {into}) or other_bed_id in ({from}, {into})) alike
      where place > 1))
    """)

  tx.execute("update {rows} set bed_id = {into} where bed_id = {from}")
  tx.execute("update {rows} set other_bed_id = {into} where other_bed_id = {from}")
}
