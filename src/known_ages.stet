// The ages that geologists enter for beds.
import error
import json { Json }
import sql { Row }
import server/db { Page, Tx }
import server/http { Created }
import server/row
import server/row_ids { Id }
import server/verbs { Verbs }
import ./access { Geologist, KnownAges, Member }
import ./cliffs
import ./contradictions
import ./lists { Paging }
import ./notes { Note }
import ./quotas
import ./strata/ages { KnownAge, Ma }

pub fn add_routes(edit router: http.Router<access.Bearer>) {
  router.read("GET /ages", list_ages)
  router.change("POST /ages", add_age)
  router.change("DELETE /ages/:id", remove_age)
}

data Age is Row {
  id: Id<KnownAges>,
  bed_id: Int,
  oldest_ma: Ma?,
  youngest_ma: Ma?,
  source: Text,
  added_by: Int,
}

Age is Json { writes_null = true }

data OfBed is http.Query { bed_id: Int? = none }

OfBed is lists.Filter<KnownAges> {
  fn condition(self) -> sql.Where<KnownAges>? {
    id = try @bed_id
    "bed_id = {id}"
  }
}

fn list_ages(_: Member, filter: OfBed, paging: Paging, request: http.Request) -> Page<Age> {
  paging.list(request, access.known_ages(), filter)
}

data NewAge is Json { bed_id: Int, oldest_ma: Ma?, youngest_ma: Ma?, source: Note = "" }

fn add_age(geologist: Geologist, edit tx: Tx, new: NewAge) -> Created<Age> {
  (oldest, youngest) = (new.oldest_ma, new.youngest_ma)
  if oldest is none and youngest is none {
    fail error.bad_request("Give oldest_ma, youngest_ma or both.")
  }

  if oldest is some(most) and youngest is some(least) and most < least {
    fail error.bad_request("oldest_ma can't be less than youngest_ma.")
  }

  bed = cliffs.bed_in_body(edit tx, new.bed_id)
  quotas.check_room(geologist.as_member(), edit tx, :known_ages)
  age = KnownAge { bed: bed.id.value, oldest, youngest }
  contradictions.refuse_contradiction(edit tx, :age(age))
  Created(save(geologist, edit tx, age, new.source))
}

fn save(geologist: Geologist, edit tx: Tx, age: KnownAge, source: Str) -> Age {
  row.required(tx.execute_one<Age>("""
    insert into {access.writable_known_ages(geologist)} (bed_id, oldest_ma, youngest_ma, source, added_by)
    values ({age.bed}, {age.oldest}, {age.youngest}, {source}, {geologist.id})
    returning *
    """))
}

fn remove_age(geologist: Geologist, edit tx: Tx, id: Int) {
  tx.must_change("delete from {access.writable_known_ages(geologist)} where id = {id}")
}

// Has the ages of one bed name another.
pub fn move(geologist: Geologist, edit tx: Tx, from: Int, into: Int) {
  tx.execute(
    "update {access.writable_known_ages(geologist)} set bed_id = {into} where bed_id = {from}"
  )
}
