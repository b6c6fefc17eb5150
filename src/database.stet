// The tables, and the steps that have built them. Two parts have been rebuilt several times, so
// their SQL of today is elsewhere: the check at each commit is in commit_check.stet, and the key
// and indexes of names are in names.stet.
import sql
import server/db
import server/db_rules
import server/idempotency_sql
import ./commit_check
import ./names

pub type Migrations {}

// At startup the server runs any of these that it hasn't run before. To change a table, add a step
// at the end, and never edit one that has run. To replace SQL that another file has, move the old
// text as it is to the end of this file, and put the new step's in its place.
pub Migrations is db.Schema {
  steps = [
    db.app_id("3b9a375146d14cb7"),
    idempotency_sql.create_table,
    db.step(
      "create_account",
      """
        create table account (
          id bigserial primary key,
          name text not null,
          role text not null check (role in ('collector', 'geologist', 'admin')),
          token_hash bytea unique);
        insert into account (name, role) values ('admin', 'admin')
        """,
    ),
    db.step(
      "create_cliff_and_bed",
      """
        create table cliff (
          id bigserial primary key,
          name text not null,
          added_by bigint not null references account);
        create unique index cliff_name on cliff (lower(name));
        create table bed (
          id bigserial primary key,
          cliff_id bigint not null references cliff,
          name text not null,
          added_by bigint not null references account,
          unique (cliff_id, id));
        create unique index bed_name on bed (cliff_id, lower(name))
        """,
    ),
    db.step(
      "create_observation",
      """
        create table observation (
          id bigserial primary key,
          cliff_id bigint not null,
          lower_bed_id bigint not null,
          upper_bed_id bigint not null check (upper_bed_id <> lower_bed_id),
          note text not null,
          added_by bigint not null references account,
          foreign key (cliff_id, lower_bed_id) references bed (cliff_id, id),
          foreign key (cliff_id, upper_bed_id) references bed (cliff_id, id),
          unique (lower_bed_id, upper_bed_id, added_by));
        create index observation_by_cliff on observation (cliff_id, id)
        """,
    ),
    db.step(
      "create_bed_match",
      """
        create table bed_match (
          id bigserial primary key,
          bed_id bigint not null references bed,
          other_bed_id bigint not null references bed check (other_bed_id <> bed_id),
          note text not null,
          status text not null default 'proposed'
            check (status in ('proposed', 'accepted', 'rejected')),
          added_by bigint not null references account,
          decided_by bigint references account,
          check ((status = 'proposed') = (decided_by is null)));
        create unique index bed_match_pair
          on bed_match (least(bed_id, other_bed_id), greatest(bed_id, other_bed_id))
        """,
    ),
    db.step(
      "create_known_age",
      """
        create table known_age (
          id bigserial primary key,
          bed_id bigint not null references bed,
          oldest_ma numeric(7, 3) check (oldest_ma between 0 and 4600),
          youngest_ma numeric(7, 3) check (youngest_ma between 0 and 4600),
          source text not null,
          added_by bigint not null references account,
          check (oldest_ma is not null or youngest_ma is not null),
          check (oldest_ma >= youngest_ma));
        create index known_age_by_bed on known_age (bed_id, id)
        """,
    ),
    db.step(
      "create_find",
      """
        create table find (
          id bigserial primary key,
          name text not null,
          note text not null,
          added_by bigint not null references account);
        create index find_by_finder on find (added_by, id);
        create table candidate (
          find_id bigint not null references find on delete cascade,
          bed_id bigint not null references bed,
          primary key (find_id, bed_id));
        create index candidate_by_bed on candidate (bed_id)
        """,
    ),
    db_rules.always(
      "find_has_candidate",
      "find",
      "exists (select 1 from candidate where find_id = find.id)",
    ),
    db.step(
      "index_steps",
      """
        create index observation_by_upper on observation (upper_bed_id, lower_bed_id);
        create index accepted_by_bed on bed_match (bed_id, other_bed_id) where status = 'accepted';
        create index accepted_by_other on bed_match (other_bed_id, bed_id) where status = 'accepted'
        """,
    ),
    db.step("refuse_contradictions", refuse_contradictions).ignorable(),
    db.step("end_first_admins_stored_token", end_first_admins_stored_token).ignorable(),
    db.step("create_name_key", create_name_key).ignorable(),
    db.step("index_cliff_name_key", names.cliff_by_name_key),
    db.step(
      "index_bed_name_key",
      "create index concurrently if not exists bed_by_name_key on bed (cliff_id, name_key(name))",
    ),
    db.step("index_account_name_key", names.account_by_name_key),
    db.step("spare_checked_logs", spare_checked_logs).ignorable(),
    db.step("create_merged_bed", commit_check.merged_bed).ignorable(),
    db.step("spare_merged_observations", commit_check.observation_triggers).ignorable(),
    db.step("spare_merged_matches", commit_check.match_triggers).ignorable(),
    db.step("spare_merged_ages", commit_check.age_triggers).ignorable(),
    db.step("drop_bed_by_name_key", drop_bed_by_name_key).ignorable(),
    db.step("widen_name_key", names.name_key).ignorable(),
    db.step("index_named_bed_key", names.named_bed_by_key),
    db.step("index_named_bed_name", names.named_bed_name),
    db.step("drop_bed_name", "drop index concurrently if exists bed_name").ignorable(),
  ]
}

const end_first_admins_stored_token: Sql = "update account set token_hash = null where id = 1"
const drop_bed_by_name_key: Sql = "drop index concurrently if exists bed_by_name_key"

// ## SQL that later steps have replaced

const create_name_key: Sql = """
  create function name_key(name text) returns text language sql immutable parallel safe
  return lower(btrim(regexp_replace(
    name, '[\\u0009-\\u000d \\u0085\\u00a0\\u1680\\u2000-\\u200a\\u2028\\u2029\\u202f\\u205f\\u3000]+', ' ', 'g')))
  """

// Only the search is still in force.
const refuse_contradictions: Sql = """
  {commit_check.search}

  create constraint trigger no_contradiction
    after insert or update of lower_bed_id, upper_bed_id on observation initially deferred
    for each row execute function check_no_contradiction('lower_bed_id');
  create constraint trigger no_contradiction
    after insert or update of bed_id, other_bed_id, status on bed_match initially deferred
    for each row when (new.status = 'accepted') execute function check_no_contradiction('bed_id');
  create constraint trigger no_contradiction
    after insert or update of bed_id, oldest_ma, youngest_ma on known_age initially deferred
    for each row execute function check_no_contradiction('bed_id')
  """

const spare_checked_logs: Sql = """
  drop trigger no_contradiction on observation;
  create constraint trigger no_contradiction
    after insert or update of lower_bed_id, upper_bed_id on observation initially deferred
    for each row when ((nullif(current_setting('survey.checked_log', true), '')::jsonb
      ? (new.lower_bed_id || '<' || new.upper_bed_id)) is not true)
    execute function check_no_contradiction('lower_bed_id')
  """
