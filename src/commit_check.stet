// The database's own check for contradictions, as it stands today. It catches a route that saves
// something other than what it checked, and a row that's written by hand.
//
// At each commit, the database searches from every observation, accepted match and age that's new
// or changed, and refuses the commit if it finds a contradiction. That would more than double the
// time that a write takes at full size, and a log or a merge has many rows. So a route marks what
// it has just checked, and these rows are spared:
//
// - After `mark_checked`, the very observation, match or age that it names.
// - After `mark_checked` names a match, also each row that's only moved from its first bed to its
//   second. A merge is checked as a match of its two beds, so that one mark permits either.
// - After `mark_log_checked`, each new observation that's one of its pairs.
//
// A mark ends with its transaction. The SQL here has run in database.stet's steps, so don't edit
// it. That file says how to replace it.
import json
import sql
import server/db { Tx }
import ./strata/chains { Link }
import ./strata/conflicts { Fact }

// ## Marks

pub fn mark_checked(edit tx: Tx, fact: Fact) {
  columns = match fact {
    :link(Link { kind: :beneath, lower, upper, .. }) =>
      json.object().put("lower_bed_id", lower).put("upper_bed_id", upper)
    :link(Link { kind: :same_bed, lower, upper, .. }) =>
      json.object().put("bed_id", lower).put("other_bed_id", upper)
    :age(age) => json.object()
      .put("bed_id", age.bed)
      .put("oldest_ma", age.oldest)
      .put("youngest_ma", age.youngest)
  }

  tx.execute("select set_config('survey.checked', {columns.finish()}, true)")
}

pub fn mark_log_checked(edit tx: Tx, pairs: [Link]) {
  marks = pairs.map(pair => "{pair.lower}<{pair.upper}")
  tx.execute("select set_config('survey.checked_log', {json.encode(marks)}, true)")
}

// ## Which rows are searched from
// These are all of the triggers. Each table's updates have their own trigger, since one for inserts
// can't look at `old`.

pub const observation_triggers: Sql = """
  drop trigger no_contradiction on observation;
  create constraint trigger no_contradiction after insert on observation initially deferred
    for each row when ((nullif(current_setting('survey.checked_log', true), '')::jsonb
      ? (new.lower_bed_id || '<' || new.upper_bed_id)) is not true)
    execute function check_no_contradiction('lower_bed_id');
  create constraint trigger no_contradiction_on_update
    after update of lower_bed_id, upper_bed_id on observation initially deferred
    for each row when ((new.lower_bed_id, new.upper_bed_id)
      is distinct from (merged_bed(old.lower_bed_id), merged_bed(old.upper_bed_id)))
    execute function check_no_contradiction('lower_bed_id')
  """

pub const match_triggers: Sql = """
  drop trigger no_contradiction on bed_match;
  create constraint trigger no_contradiction after insert on bed_match initially deferred
    for each row when (new.status = 'accepted') execute function check_no_contradiction('bed_id');
  create constraint trigger no_contradiction_on_update
    after update of bed_id, other_bed_id, status on bed_match initially deferred
    for each row when (new.status = 'accepted' and (new.bed_id, new.other_bed_id, new.status)
      is distinct from (merged_bed(old.bed_id), merged_bed(old.other_bed_id), old.status))
    execute function check_no_contradiction('bed_id')
  """

pub const age_triggers: Sql = """
  drop trigger no_contradiction on known_age;
  create constraint trigger no_contradiction after insert on known_age initially deferred
    for each row execute function check_no_contradiction('bed_id');
  create constraint trigger no_contradiction_on_update
    after update of bed_id, oldest_ma, youngest_ma on known_age initially deferred
    for each row when ((new.bed_id, new.oldest_ma, new.youngest_ma)
      is distinct from (merged_bed(old.bed_id), old.oldest_ma, old.youngest_ma))
    execute function check_no_contradiction('bed_id')
  """

// Once `mark_checked` has named a match, this says which bed each becomes if the match's first bed
// is merged into its second. Until then it's null.
pub const merged_bed: Sql = """
  create function merged_bed(bed bigint) returns bigint language sql stable
  return (
    select case when bed = checked.bed_id then checked.other_bed_id else bed end
    from jsonb_to_record(nullif(current_setting('survey.checked', true), '')::jsonb)
      as checked (bed_id bigint, other_bed_id bigint)
    where checked.other_bed_id is not null)
  """

// ## The search

// This is where the very row that `mark_checked` named is let through.
//
// It's run by triggers, since db_rules would need a copy of the search for each kind of write. The
// settings and each `offset 0` keep a step of the search to a lookup by index, whatever the planner
// believes about the tables' sizes.
pub const search: Sql = """
  create view chain_step (lower_bed_id, upper_bed_id, climbs) as
    select lower_bed_id, upper_bed_id, true from observation
    union all select bed_id, other_bed_id, false from bed_match where status = 'accepted'
    union all select other_bed_id, bed_id, false from bed_match where status = 'accepted';

  create function check_no_contradiction() returns trigger language plpgsql
  set search_path from current set enable_seqscan = off set enable_bitmapscan = off set jit = off
  as $$
  declare
    -- A new contradiction has to pass through the new record's bed.
    origin bigint := to_jsonb(new) ->> tg_argv[0];
    beds_above bigint[];
    is_beneath_itself boolean;
    youngest numeric;
  begin
    if current_setting('transaction_isolation') <> 'serializable' then
      raise 'no_contradiction: this write has to be in a serializable transaction';
    end if;

    if to_jsonb(new) @> nullif(current_setting('survey.checked', true), '')::jsonb then
      return null;
    end if;

    with recursive above (bed_id, has_climbed) as (
      select origin, false
      union
      select step.upper_bed_id, above.has_climbed or step.climbs
      from above, lateral (select * from chain_step where lower_bed_id = above.bed_id offset 0) step)
    select array_agg(bed_id), bool_or(bed_id = origin and has_climbed)
    into beds_above, is_beneath_itself from above;
    if is_beneath_itself then
      raise 'no_contradiction: bed % would lie beneath itself', origin;
    end if;

    select max(youngest_ma) into youngest from known_age where bed_id = any(beds_above);
    if youngest is not null and exists (
      with recursive below (bed_id) as (
        select origin
        union
        select step.lower_bed_id
        from below, lateral (select * from chain_step where upper_bed_id = below.bed_id offset 0) step)
      select from known_age where bed_id = any(array(select bed_id from below)) and oldest_ma < youngest
    ) then
      raise 'no_contradiction: the ages beneath and above bed % would be reversed', origin;
    end if;

    return null;
  end $$;
  """
