// Cliffs, and the beds that can be seen at each.
import error
import json { Json }
import sql { Row }
import server/db { Page, Tx }
import server/http { Created }
import server/row_ids { Id }
import server/verbs { Verbs }
import ./access { Beds, Cliffs, Member }
import ./lists { Paging }
import ./names { Name }
import ./quotas

pub fn add_routes(edit router: http.Router<access.Bearer>) {
  router.read("GET /cliffs", list_cliffs)
  router.change("POST /cliffs", add_cliff)
  router.change("DELETE /cliffs/:id", remove_cliff)
  router.read("GET /beds", list_beds)
  router.change("POST /beds", add_bed)
  router.change("DELETE /beds/:id", remove_bed)
}

data Cliff is Json, Row { id: Id<Cliffs>, name: Text, added_by: Int }
data NewCliff is Json { name: Name }

fn list_cliffs(_: Member, paging: Paging, request: http.Request) -> Page<Cliff> {
  paging.list(request, access.cliffs(), lists.NoFilter {})
}

fn add_cliff(member: Member, edit tx: Tx, new: NewCliff) -> Created<Cliff> {
  quotas.check_room(member, edit tx, :cliffs)
  taken = error.conflict("Another cliff has that name.", code: "name_taken")
  if new.name.is_taken_in(edit tx, access.cliffs()) { fail taken }

  // That can't see a row that's being written by hand just now. If its name differs at most in
  // case, a unique index refuses ours, and `on conflict` gets that refusal the code `name_taken`
  // too.
  Created(
    tx.execute_one<Cliff>("""
      insert into {access.writable_cliffs(member)} (name, added_by)
      values ({new.name}, {member.id}) on conflict do nothing returning *
      """)
      else fail taken
  )
}

// Fails with 404 unless a cliff that a request's path names exists.
pub fn check_cliff_exists(edit tx: Tx, id: Int) {
  _ = error.found(tx.find<Cliff>(access.cliffs(), id))
}

// A foreign key refuses this while the cliff has beds.
fn remove_cliff(member: Member, edit tx: Tx, id: Int) {
  tx.must_change("delete from {access.writable_cliffs(member)} where id = {id}")
}

pub data Bed is Json, Row { id: Id<Beds>, cliff_id: Int, name: Text, added_by: Int }
data NewBed is Json { cliff_id: Int, name: Name }

pub data AtCliff is http.Query { cliff_id: Int? = none }

pub AtCliff is lists.Filter {
  fn condition(self) -> sql.Where<T>? {
    id = try @cliff_id
    "cliff_id = {id}"
  }
}

fn list_beds(_: Member, filter: AtCliff, paging: Paging, request: http.Request) -> Page<Bed> {
  paging.list(request, access.beds(), filter)
}

pub fn beds_at(cliff_id: Int) -> sql.Rows<Beds> { access.beds().where("cliff_id = {cliff_id}") }

fn add_bed(member: Member, edit tx: Tx, new: NewBed) -> Created<Bed> {
  if tx.find<Cliff>(access.cliffs(), new.cliff_id) is none {
    fail error.new(422, "There's no such cliff.", code: "no_such_cliff")
  }

  quotas.check_room(member, edit tx, :beds)
  if new.name.is_taken_in(edit tx, beds_at(new.cliff_id)) { fail bed_name_taken() }
  Created(save_bed(member, edit tx, new.cliff_id, new.name))
}

fn bed_name_taken() -> error.Error {
  error.conflict("Another bed at that cliff has that name.", code: "name_taken")
}

// The caller has to have found that no bed at the cliff has the name, in the same transaction. The
// `on conflict` is for a row that's written by hand meanwhile, as in `add_cliff`.
pub fn save_bed(member: Member, edit tx: Tx, cliff_id: Int, name: Name) -> Bed {
  tx.execute_one<Bed>("""
    insert into {access.writable_beds(member)} (cliff_id, name, added_by)
    values ({cliff_id}, {name}, {member.id}) on conflict do nothing returning *
    """)
    else fail bed_name_taken()
}

// A bed that a request's path names gets 404 if there's none, and one that its body names gets 422.
pub fn bed_in_path(edit tx: Tx, id: Int) -> Bed { error.found(tx.find<Bed>(access.beds(), id)) }

pub fn bed_in_body(edit tx: Tx, id: Int) -> Bed {
  tx.find<Bed>(access.beds(), id) else fail no_such_bed()
}

pub fn no_such_bed() -> error.Error { error.new(422, "There's no such bed.", code: "no_such_bed") }

pub fn different_cliffs() -> error.Error {
  error.new(422, "Both beds have to be at the same cliff.", code: "different_cliffs")
}

// Foreign keys refuse this while any record names the bed.
pub fn remove_bed(member: Member, edit tx: Tx, id: Int) {
  tx.must_change("delete from {access.writable_beds(member)} where id = {id}")
}
