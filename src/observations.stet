// What collectors see at a cliff: that one bed lies beneath another.
import error
import json { Json }
import sql { Row }
import server/db { Page, Tx }
import server/http { Created }
import server/row_ids { Id }
import server/verbs { Verbs }
import ./access { Geologist, Member, Observations }
import ./cliffs { AtCliff }
import ./contradictions
import ./lists { Paging }
import ./notes { Note }
import ./quotas
import ./strata/chains { Link }

pub fn add_routes(edit router: http.Router<access.Bearer>) {
  router.read("GET /observations", list_observations)
  router.read("GET /observations/:id", show_observation)
  router.change("POST /observations", add_observation)
  router.change("DELETE /observations/:id", remove_observation)
}

pub data Observation is Json, Row {
  id: Id<Observations>,
  cliff_id: Int,
  lower_bed_id: Int,
  upper_bed_id: Int,
  note: Text,
  added_by: Int,
}

fn list_observations(
  _: Member,
  filter: AtCliff,
  paging: Paging,
  request: http.Request,
) -> Page<Observation> {
  paging.list(request, access.observations(), filter)
}

fn show_observation(_: Member, id: Int) -> Observation {
  error.found(db.find<Observation>(access.observations(), id))
}

data NewObservation is Json { lower_bed_id: Int, upper_bed_id: Int, note: Note = "" }

fn add_observation(member: Member, edit tx: Tx, new: NewObservation) -> Created<Observation> {
  (lower, upper) = (new.lower_bed_id, new.upper_bed_id)
  cliff_id = cliffs.bed_in_body(edit tx, lower).cliff_id
  if cliffs.bed_in_body(edit tx, upper).cliff_id != cliff_id { fail cliffs.different_cliffs() }

  quotas.check_room(member, edit tx, :observations)
  link = Link { kind: :beneath, lower, upper }
  contradictions.refuse_contradiction(edit tx, :link(link))
  Created(save(member, edit tx, cliff_id, link, new.note))
}

pub fn save(member: Member, edit tx: Tx, cliff_id: Int, link: Link, note: Str) -> Observation {
  tx.execute_one<Observation>("""
    insert into {access.writable_observations(member)} (cliff_id, lower_bed_id, upper_bed_id, note, added_by)
    values ({cliff_id}, {link.lower}, {link.upper}, {note}, {member.id})
    on conflict do nothing returning *
    """)
    else fail error.conflict("You've already recorded that.", code: "duplicate")
}

// This needs no check, as strata/theorems/changes proves.
fn remove_observation(member: Member, edit tx: Tx, id: Int) {
  tx.must_change("delete from {access.writable_observations(member)} where id = {id}")
}

// Has the observations of one bed name another. If a member would then have the same one twice, the
// one that already named `into` stays.
pub fn move(geologist: Geologist, edit tx: Tx, from: Int, into: Int) {
  rows = access.writable_observations(geologist.as_member())
  tx.execute("""
    delete from {rows} where id = any(array(
      select id from (
        select id, row_number() over (
          partition by added_by,
            array_replace(array[lower_bed_id, upper_bed_id], {from}::bigint, {into}::bigint)
          order by (lower_bed_id = {into} or upper_bed_id = {into}) desc) as place
        from {access.observations()}
        where lower_bed_id in ({from}, {into}) or upper_bed_id in ({from}, {into})) alike
      where place > 1))
    """)

  tx.execute("update {rows} set lower_bed_id = {into} where lower_bed_id = {from}")
  tx.execute("update {rows} set upper_bed_id = {into} where upper_bed_id = {from}")
}
