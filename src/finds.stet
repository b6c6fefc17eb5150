// Fossils. One that was found in place has one candidate bed, and a loose one may have several.
import error
import json { Json }
import sql { Row }
import server/db { Page, Tx }
import server/http { Created }
import server/row
import server/row_ids { Id }
import server/verbs { Verbs }
import ./access { Finds, Geologist, Member }
import ./cliffs
import ./lists { Paging }
import ./names { Name }
import ./notes { Note }
import ./quotas

pub fn add_routes(edit router: http.Router<access.Bearer>) {
  router.read("GET /finds", list_finds)
  router.query("GET /finds/:id", show_find)
  router.change("POST /finds", add_find)
  router.change("PUT /finds/:id", replace_find)
  router.change("DELETE /finds/:id", remove_find)
}

pub data Find is Json, Row {
  id: Id<Finds>,
  name: Text,
  note: Text,
  bed_ids: List<Int>,
  added_by: Int,
}

fn with_candidates() -> sql.Rows<Find> {
  """
    select find.id, find.name, find.note, find.added_by,
      array(select bed_id from {access.candidates()} where find_id = find.id order by bed_id) as bed_ids
    from {access.finds()}
    """
}

// Fails with 404 if there's no such find.
pub fn load(edit tx: Tx, id: Int) -> Find { error.found(tx.find<Find>(with_candidates(), id)) }

data ByFinder is http.Query { added_by: Int? = none }

ByFinder is lists.Filter<Find> {
  fn condition(self) -> sql.Where<Find>? {
    id = try @added_by
    "added_by = {id}"
  }
}

fn list_finds(_: Member, filter: ByFinder, paging: Paging, request: http.Request) -> Page<Find> {
  paging.list(request, with_candidates(), filter)
}

fn show_find(_: Member, edit tx: Tx, id: Int) -> Find { load(edit tx, id) }

type BedIds = List<Int> where 1 <= it.size <= quotas.candidates_of_one_find
data NewFind is Json { name: Name, note: Note = "", bed_ids: BedIds }

fn add_find(member: Member, edit tx: Tx, new: NewFind) -> Created<Find> {
  quotas.check_room(member, edit tx, :finds)
  id = row.required(tx.execute_one<Int>("""
    insert into {access.writable_finds(member)} (name, note, added_by)
    values ({new.name}, {new.note}, {member.id}) returning id
    """))

  add_candidates(member, edit tx, id, new.bed_ids)
  Created(load(edit tx, id))
}

fn replace_find(member: Member, edit tx: Tx, id: Int, new: NewFind) -> Find {
  finds = access.writable_finds(member)
  tx.must_change("update {finds} set name = {new.name}, note = {new.note} where id = {id}")
  tx.execute("delete from {access.writable_candidates(member)} where find_id = {id}")
  add_candidates(member, edit tx, id, new.bed_ids)
  load(edit tx, id)
}

data Candidate is Row { find_id: Int, bed_id: Int }

// A bed that's listed twice counts once.
fn add_candidates(member: Member, edit tx: Tx, find_id: Int, bed_ids: [Int]) {
  beds = tx.all<Int>("select id from {access.beds()} where id = any({bed_ids})")
  if not bed_ids.all(bed_id => beds.has(bed_id)) { fail cliffs.no_such_bed() }
  _ = tx.insert_all(
    access.writable_candidates(member),
    beds.map(bed_id => Candidate { find_id, bed_id }),
  )
}

fn remove_find(member: Member, edit tx: Tx, id: Int) {
  tx.must_change("delete from {access.writable_finds(member)} where id = {id}")
}

// Has the finds that list one bed list another instead, and only once. It uses no join, which can
// take minutes if the database expects a bed to have few finds.
pub fn move(geologist: Geologist, edit tx: Tx, from: Int, into: Int) {
  rows = access.candidates_to_move(geologist)
  tx.execute("""
    insert into {rows} (find_id, bed_id)
    select find_id, {into} from {access.candidates()} where bed_id = {from} on conflict do nothing
    """)

  tx.execute("delete from {rows} where bed_id = {from}")
}
