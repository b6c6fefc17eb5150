"""A club with every quota filled, for the scripts beside this."""
from harness import must_run

# Two cliffs of 5,000 beds each, with the top of the first matched to the bottom of the second. So
# one chain runs through all 10,000, and match 10,000 proposes to join its ends. Only the last bed has
# no age. Names are as long as they can be, and the finds are the admin's.
FULL_CLUB = """
insert into cliff (name, added_by)
  select rpad(n::text, 80, '𝄞'), 1 from generate_series(1, 10000) n;
insert into bed (cliff_id, name, added_by)
  select (n - 1) / 5000 + 1, rpad(n::text, 80, '𝄞'), 1 from generate_series(1, 10000) n;
insert into account (name, role)
  select rpad(n::text, 80, '𝄞'), 'collector' from generate_series(2, 5) n;
insert into observation (cliff_id, lower_bed_id, upper_bed_id, note, added_by)
  select (n - 1) / 5000 + 1, n, n + 1, '', who
  from generate_series(2, 5) who, generate_series(1, 10000) n
  where n % 5000 <> 0 order by who, n limit 30000;
insert into bed_match (bed_id, other_bed_id, note, status, added_by, decided_by)
  values (5000, 5001, '', 'accepted', 1, 1);
insert into bed_match (bed_id, other_bed_id, note, added_by)
  select n / 2, 5003 + n % 2, '', 1 from generate_series(2, 9999) n;
insert into bed_match (bed_id, other_bed_id, note, added_by) values (1, 10000, '', 1);
insert into known_age (bed_id, oldest_ma, youngest_ma, source, added_by)
  select n, case n when 1 then 201.4 else 4600 end, case n when 9999 then 66 else 0 end, '', 1
  from generate_series(1, 9999) n;
insert into known_age (bed_id, oldest_ma, source, added_by) values (3, 4600, '', 1);
with added as (
  insert into find (name, note, added_by)
    select 'Belemnite', '', 1 from generate_series(1, 50000) returning id)
insert into candidate select id, 1 + id % 10000 from added;
analyze cliff, bed, observation, bed_match, known_age, find, candidate;
"""


def load(statements):
    """Runs these without the database's check for contradictions, which would search from each row."""
    def switch(verb):
        tables = ["observation", "bed_match", "known_age"]
        return "".join(f"alter table {table} {verb} trigger no_contradiction;" for table in tables)

    must_run(switch("disable") + statements + switch("enable"))
