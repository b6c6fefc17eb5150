#!/usr/bin/env python3
"""Sends the built server the largest section and the largest merge that the quotas allow.

Each check replaces all of FULL_CLUB's beds and records, and keeps its members and cliffs. The
database's statistics are left as they were, so its planner doesn't expect the new shapes.
"""
from full_club import FULL_CLUB, load
from harness import expect, must_run, running_server

# The largest section: one cliff with all but two of the beds, from the highest id up, and every
# match. Each bed has its own age, whose source is as long in JSON as one can be, and is shown twice.
LARGEST_SECTION = """
delete from find;
truncate observation, bed_match, known_age;
delete from bed;
insert into bed (id, cliff_id, name, added_by)
  select n, case when n <= 9998 then 1 else 2 end, rpad(n::text, 80, '𝄞'), 1
  from generate_series(1, 10000) n;
insert into observation (cliff_id, lower_bed_id, upper_bed_id, note, added_by)
  select 1, n + gap, n, '', 2 from generate_series(1, 4) gap, generate_series(1, 9998) n
  where n + gap <= 9998 order by gap, n limit 30000;
insert into bed_match (bed_id, other_bed_id, note, added_by)
  select 1 + n / 2, 9999 + n % 2, '', 2 from generate_series(0, 9999) n;
insert into known_age (bed_id, oldest_ma, youngest_ma, source, added_by)
  select n, n / 10.0, n / 10.0, repeat(chr(1), 2000), 2 from generate_series(1, 10000) n;
"""

# The largest merge: nearly every record names bed 1 or bed 2, and has the longest note. Both are
# beneath a chain of 4,998 beds and matched with 5,000 more, so a search from any record is long.
LARGEST_MERGE = """
delete from find;
truncate observation, bed_match, known_age;
delete from bed;
insert into bed (id, cliff_id, name, added_by)
  select n, (n - 1) / 5000 + 1, rpad(n::text, 80, '𝄞'), 1 from generate_series(1, 10000) n;
insert into observation (cliff_id, lower_bed_id, upper_bed_id, note, added_by)
  select 1, lower, upper, repeat('𝄞', 2000), who from (
    select n, n + 1, 1 from generate_series(3, 4999) n
    union all select 2, n, 2 from generate_series(3, 5000) n
    union all select 1, n, who from generate_series(1, 5) who, generate_series(3, 5000) n
    limit 30000) seen (lower, upper, who);
insert into bed_match (bed_id, other_bed_id, note, status, added_by, decided_by)
  select bed, n, repeat('𝄞', 2000), case bed when 1 then 'accepted' else 'rejected' end, 2, 1
  from generate_series(1, 2) bed, generate_series(5001, 10000) n;
insert into known_age (bed_id, oldest_ma, youngest_ma, source, added_by)
  select 1, 200 + n / 10.0, 199, repeat('𝄞', 2000), 1 from generate_series(1, 10000) n;
with added as (
  insert into find (name, note, added_by)
    select 'Belemnite', '', 2 from generate_series(1, 50000) returning id)
insert into candidate select id, bed from added, generate_series(1, 2) bed where bed = 1 or id % 2 = 0;
"""


def check_largest_section():
    load(LARGEST_SECTION)
    beds = expect(200, "GET", "/cliffs/1/section", within=10)["beds"]
    assert [bed["id"] for bed in beds] == list(range(9998, 0, -1))
    assert sum(len(bed["matches"]) for bed in beds) == 10000
    for side in ["oldest", "youngest"]:
        assert all(bed[side]["known_age"]["source"] == "\x01" * 2000 for bed in beds)

    # These sources are shorter in JSON, but take the most memory.
    must_run("update known_age set source = repeat('𝄞', 2000)")
    assert len(expect(200, "GET", "/cliffs/1/section", within=10)["beds"]) == 9998


def check_largest_merge():
    load(LARGEST_MERGE)
    conflict = expect(409, "POST", "/beds/1/merge", {"into_bed_id": 5000}, within=10)["conflict"]
    assert conflict["kind"] == "beneath_itself"
    assert expect(200, "POST", "/beds/1/merge", {"into_bed_id": 2}, within=10)["id"] == 2

    must_run("""do $$ begin
      assert (select count(*) from observation) = 30000 - 4998;
      assert (select count(*) from bed_match where bed_id = 2 and status = 'accepted') = 5000;
      assert (select count(*) from bed_match) = 5000;
      assert (select count(*) from known_age where bed_id = 2) = 10000;
      assert (select count(*) from candidate where bed_id = 2) = 50000;
    end $$""")
    assert expect(200, "GET", "/beds/5000/age")["oldest"]["ma"] == 200.1


with running_server():
    load(FULL_CLUB)
    check_largest_section()
    check_largest_merge()
