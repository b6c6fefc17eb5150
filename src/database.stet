// The tables.
import server/db
import server/db_rules
import server/idempotency_sql

pub type Migrations {}

// At startup the server runs any of these that it hasn't run before. To change a table, add a step
// at the end, and never edit one that has run.
pub Migrations is db.Schema {
  steps = [
    db.app_id("3b9a375146d14cb7"),
    idempotency_sql.create_table,
    db.step(
      "create_account",
      """
        create table account (
          id bigserial primary key,
          name text not null,
          role text not null check (role in ('collector', 'geologist', 'admin')),
          token_hash bytea unique);
        insert into account (name, role) values ('admin', 'admin')
        """,
    ),
    db.step(
      "create_cliff_and_bed",
      """
        create table cliff (
          id bigserial primary key,
          name text not null,
          added_by bigint not null references account);
        create unique index cliff_name on cliff (lower(name));
        create table bed (
          id bigserial primary key,
          cliff_id bigint not null references cliff,
          name text not null,
          added_by bigint not null references account,
          unique (cliff_id, id));
        create unique index bed_name on bed (cliff_id, lower(name))
        """,
    ),
    db.step(
      "create_observation",
      """
        create table observation (
          id bigserial primary key,
          cliff_id bigint not null,
          lower_bed_id bigint not null,
          upper_bed_id bigint not null check (upper_bed_id <> lower_bed_id),
          note text not null,
          added_by bigint not null references account,
          foreign key (cliff_id, lower_bed_id) references bed (cliff_id, id),
          foreign key (cliff_id, upper_bed_id) references bed (cliff_id, id),
          unique (lower_bed_id, upper_bed_id, added_by));
        create index observation_by_cliff on observation (cliff_id, id)
        """,
    ),
    db.step(
      "create_bed_match",
      """
        create table bed_match (
          id bigserial primary key,
          bed_id bigint not null references bed,
          other_bed_id bigint not null references bed check (other_bed_id <> bed_id),
          note text not null,
          status text not null default 'proposed'
            check (status in ('proposed', 'accepted', 'rejected')),
          added_by bigint not null references account,
          decided_by bigint references account,
          check ((status = 'proposed') = (decided_by is null)));
        create unique index bed_match_pair
          on bed_match (least(bed_id, other_bed_id), greatest(bed_id, other_bed_id))
        """,
    ),
    db.step(
      "create_known_age",
      """
        create table known_age (
          id bigserial primary key,
          bed_id bigint not null references bed,
          oldest_ma numeric(7, 3) check (oldest_ma between 0 and 4600),
          youngest_ma numeric(7, 3) check (youngest_ma between 0 and 4600),
          source text not null,
          added_by bigint not null references account,
          check (oldest_ma is not null or youngest_ma is not null),
          check (oldest_ma >= youngest_ma));
        create index known_age_by_bed on known_age (bed_id, id)
        """,
    ),
    db.step(
      "create_find",
      """
        create table find (
          id bigserial primary key,
          name text not null,
          note text not null,
          added_by bigint not null references account);
        create index find_by_finder on find (added_by, id);
        create table candidate (
          find_id bigint not null references find on delete cascade,
          bed_id bigint not null references bed,
          primary key (find_id, bed_id));
        create index candidate_by_bed on candidate (bed_id)
        """,
    ),
    db_rules.always(
      "find_has_candidate",
      "find",
      "exists (select 1 from candidate where find_id = find.id)",
    ),
  ]
}
