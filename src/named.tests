// Helpers for tests that try a name on each kind of record that has one.
import json
import sql
import server/scenarios { Reply }
import server/test_db
import ./club { admin, kilve, lyme }

pub type CliffId = Int where 1 <= it <= 2
pub type Kind = cliff | bed(CliffId) | member | find

pub const every_kind: List<Kind> = [:cliff, :bed(lyme), :bed(kilve), :member, :find]

// These are the kinds whose names can clash.
pub const unique_kinds: List<Kind> = [:cliff, :bed(lyme), :member]

// Gives Lyme and Kilve the beds 1 and 2. A find needs the first.
pub fn add_shales() {
  for cliff in [lyme, kilve] { _ = club.add_bed(admin(), cliff, "Shales") }
}

pub fn add(kind: Kind, name: Str) -> Reply {
  body = json.object().put("name", name)
  match kind {
    :cliff => admin().post("/cliffs", body.finish())
    :bed(cliff_id) => admin().post("/beds", body.put("cliff_id", cliff_id).finish())
    :member => admin().post("/accounts", body.put("role", "collector").finish())
    :find => admin().post("/finds", body.put("bed_ids", [1]).finish())
  }
}

// Saves a name as it is, like one from before names were tidied.
pub fn save_untidied(kind: Kind, name: Str) {
  insert: sql.Statement = match kind {
    :cliff => "insert into cliff (name, added_by) values ({name}, 1) on conflict do nothing"
    :bed(cliff_id) => "insert into bed (cliff_id, name, added_by) values ({cliff_id}, {name}, 1) on conflict do nothing"
    :member => "insert into account (name, role) values ({name}, 'collector')"
    :find => """
      with added as (insert into find (name, note, added_by) values ({name}, '', 1) returning id)
      insert into candidate select id, 1 from added
      """
  }

  club.run_sql([insert])
}

pub fn saved_names(kind: Kind) -> List<Text?> {
  rows = match kind {
    :cliff => test_db.rows("select name from cliff order by id")
    :bed(_) => test_db.rows("select name from bed order by id")
    :member => test_db.rows("select name from account order by id")
    :find => test_db.rows("select name from find order by id")
  }

  rows.map(row => row[0])
}
