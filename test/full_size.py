#!/usr/bin/env python3
"""Runs the built server with every quota filled, and the longest chains that they allow.

No check relies on another, so any may be moved or left out. Most start from FULL_CLUB, and first
make whatever room they need. The largest section and the largest merge load their own beds.
"""
import signal
import time
from concurrent.futures import ThreadPoolExecutor
from functools import partial

from harness import call, expect, must_run, run_sql, running_server

# Two cliffs of 5,000 beds each, with the top of the first matched to the bottom of the second. So
# one chain runs through all 10,000, and match 10,000 proposes to join its ends. Only the last bed has
# no age. Names are as long as they can be, and the finds are the admin's.
FULL_CLUB = """
insert into cliff (name, added_by)
  select rpad(n::text, 80, '𝄞'), 1 from generate_series(1, 10000) n;
insert into bed (cliff_id, name, added_by)
  select (n - 1) / 5000 + 1, rpad(n::text, 80, '𝄞'), 1 from generate_series(1, 10000) n;
insert into account (name, role)
  select rpad(n::text, 80, '𝄞'), 'collector' from generate_series(2, 5) n;
insert into observation (cliff_id, lower_bed_id, upper_bed_id, note, added_by)
  select (n - 1) / 5000 + 1, n, n + 1, '', who
  from generate_series(2, 5) who, generate_series(1, 10000) n
  where n % 5000 <> 0 order by who, n limit 30000;
insert into bed_match (bed_id, other_bed_id, note, status, added_by, decided_by)
  values (5000, 5001, '', 'accepted', 1, 1);
insert into bed_match (bed_id, other_bed_id, note, added_by)
  select n / 2, 5003 + n % 2, '', 1 from generate_series(2, 9999) n;
insert into bed_match (bed_id, other_bed_id, note, added_by) values (1, 10000, '', 1);
insert into known_age (bed_id, oldest_ma, youngest_ma, source, added_by)
  select n, case n when 1 then 201.4 else 4600 end, case n when 9999 then 66 else 0 end, '', 1
  from generate_series(1, 9999) n;
insert into known_age (bed_id, oldest_ma, source, added_by) values (3, 4600, '', 1);
with added as (
  insert into find (name, note, added_by)
    select 'Belemnite', '', 1 from generate_series(1, 50000) returning id)
insert into candidate select id, 1 + id % 10000 from added;
analyze cliff, bed, observation, bed_match, known_age, find, candidate;
"""

# The largest section: one cliff with all but two of the beds, from the highest id up, and every
# match. Each bed has its own age, whose source is as long in JSON as one can be, and is shown twice.
LARGEST_SECTION = """
delete from find;
truncate observation, bed_match, known_age;
delete from bed;
insert into bed (id, cliff_id, name, added_by)
  select n, case when n <= 9998 then 1 else 2 end, rpad(n::text, 80, '𝄞'), 1
  from generate_series(1, 10000) n;
insert into observation (cliff_id, lower_bed_id, upper_bed_id, note, added_by)
  select 1, n + gap, n, '', 2 from generate_series(1, 4) gap, generate_series(1, 9998) n
  where n + gap <= 9998 order by gap, n limit 30000;
insert into bed_match (bed_id, other_bed_id, note, added_by)
  select 1 + n / 2, 9999 + n % 2, '', 2 from generate_series(0, 9999) n;
insert into known_age (bed_id, oldest_ma, youngest_ma, source, added_by)
  select n, n / 10.0, n / 10.0, repeat(chr(1), 2000), 2 from generate_series(1, 10000) n;
"""

# The largest merge: nearly every record names bed 1 or bed 2, and has the longest note. Both are
# beneath a chain of 4,998 beds and matched with 5,000 more, so a search from any record is long.
LARGEST_MERGE = """
delete from find;
truncate observation, bed_match, known_age;
delete from bed;
insert into bed (id, cliff_id, name, added_by)
  select n, (n - 1) / 5000 + 1, rpad(n::text, 80, '𝄞'), 1 from generate_series(1, 10000) n;
insert into observation (cliff_id, lower_bed_id, upper_bed_id, note, added_by)
  select 1, lower, upper, repeat('𝄞', 2000), who from (
    select n, n + 1, 1 from generate_series(3, 4999) n
    union all select 2, n, 2 from generate_series(3, 5000) n
    union all select 1, n, who from generate_series(1, 5) who, generate_series(3, 5000) n
    limit 30000) seen (lower, upper, who);
insert into bed_match (bed_id, other_bed_id, note, status, added_by, decided_by)
  select bed, n, repeat('𝄞', 2000), case bed when 1 then 'accepted' else 'rejected' end, 2, 1
  from generate_series(1, 2) bed, generate_series(5001, 10000) n;
insert into known_age (bed_id, oldest_ma, youngest_ma, source, added_by)
  select 1, 200 + n / 10.0, 199, repeat('𝄞', 2000), 1 from generate_series(1, 10000) n;
with added as (
  insert into find (name, note, added_by)
    select 'Belemnite', '', 2 from generate_series(1, 50000) returning id)
insert into candidate select id, bed from added, generate_series(1, 2) bed where bed = 1 or id % 2 = 0;
"""


def load(statements):
    """Runs these without the database's check for contradictions, which would search from each row."""
    def switch(verb):
        tables = ["observation", "bed_match", "known_age"]
        return "".join(f"alter table {table} {verb} trigger no_contradiction;" for table in tables)

    must_run(switch("disable") + statements + switch("enable"))


# Each table comes after those that it refers to.
TABLES = ["account", "cliff", "bed", "observation", "bed_match", "known_age", "find", "candidate"]


def load_full_club():
    load(FULL_CLUB)
    must_run("".join(f"create table full_{table} as table {table};" for table in TABLES))


def restore_full_club():
    """Puts back just the rows that differ, which is far quicker than loading the club again."""
    removals = "".join(
        f"delete from {table} as now where not exists ("
        f"select from full_{table} as was where was::text = now::text);"
        for table in reversed(TABLES)
    )
    additions = "".join(
        f"insert into {table} table full_{table} except table {table};" for table in TABLES
    )
    load(f"begin; {removals} {additions} commit;")


def make_room(table, rows):
    """Removes the last rows of a table that's full."""
    must_run(f"delete from {table} where id in (select id from {table} order by id desc limit {rows})")


def add_find(beds):
    find = {"name": "𝄞" * 80, "note": "𝄞" * 2000, "bed_ids": list(beds)}
    return expect(201, "POST", "/finds", find)["id"]


def check_answers():
    make_room("find", 2)
    low, high = add_find(range(1, 101)), add_find(range(9900, 10000))
    age = expect(200, "GET", f"/finds/{low}/age")
    assert (age["oldest"]["ma"], age["youngest"]["ma"]) == (201.4, 66)
    assert (age["youngest"]["bed"]["id"], len(age["youngest"]["chain"])) == (100, 9899)
    assert len(expect(200, "GET", "/beds/1/age")["youngest"]["chain"]) == 9998
    assert expect(200, "GET", f"/finds/{low}/compare/{high}") == {"verdict": "older"}
    assert expect(200, "GET", f"/finds/{high}/compare/{low}") == {"verdict": "younger"}
    assert len(expect(200, "GET", "/beds/1/compare/10000")["chain"]) == 9999
    assert expect(200, "GET", "/beds/10000/age")["beds_without_youngest"] == [10000]
    for kind in ["cliffs", "beds", "observations", "matches", "ages", "finds"]:
        assert len(expect(200, "GET", f"/{kind}?limit=200")["items"]) == 200


def check_refusals():
    make_room("bed_match", 1)
    make_room("known_age", 1)
    match = expect(201, "POST", "/matches", {"bed_id": 1, "other_bed_id": 10000})["id"]
    conflict = expect(409, "POST", f"/matches/{match}/accept")["conflict"]
    assert conflict["kind"] == "beneath_itself" and len(conflict["chain"]) == 10000
    assert expect(200, "GET", f"/matches/{match}/conflict")["conflict"] == conflict
    conflict = expect(409, "POST", "/ages", {"bed_id": 10000, "youngest_ma": 300})["conflict"]
    assert conflict["kind"] == "ages_reversed" and len(conflict["chain"]) == 9999
    expect(400, "POST", "/finds", {"name": "Belemnite", "bed_ids": list(range(1, 102))})


def check_writers_at_once():
    def observe(lower):
        return call("POST", "/observations", {"lower_bed_id": lower, "upper_bed_id": lower + 1})[0]

    make_room("observation", 16)
    with ThreadPoolExecutor(16) as pool:
        assert list(pool.map(observe, range(1, 17))) == [201] * 16


def check_held_up_search(server):
    """Pauses the server in mid-search, as a queue of other searches would on any machine."""
    wait_for_search = """do $$ begin
      for _ in 1..2000 loop
        perform pg_sleep(0.005), pg_stat_clear_snapshot();
        perform from pg_stat_activity
          where datname = current_database() and state = 'idle in transaction';
        if found then return; end if;
      end loop;
      raise 'no search began';
    end $$"""
    make_room("find", 1)
    find = add_find(range(1, 101))

    # The request waits a moment, so that psql is watching before it begins.
    with ThreadPoolExecutor(1) as pool:
        reply = pool.submit(lambda: time.sleep(1) or expect(200, "GET", f"/finds/{find}/age"))
        must_run(wait_for_search)
        server.send_signal(signal.SIGSTOP)
        time.sleep(4)
        server.send_signal(signal.SIGCONT)
        assert reply.result()["oldest"]["ma"] == 201.4


def check_quotas():
    make_room("known_age", 1)
    expect(201, "POST", "/ages", {"bed_id": 10000, "youngest_ma": 60})
    for path, body in [
        ("/cliffs", {"name": "One more"}),
        ("/beds", {"cliff_id": 1, "name": "One more"}),
        ("/observations", {"lower_bed_id": 1, "upper_bed_id": 3}),
        ("/matches", {"bed_id": 2, "other_bed_id": 10000}),
        ("/ages", {"bed_id": 10000, "youngest_ma": 60}),
        ("/finds", {"name": "One more", "bed_ids": [1]}),
    ]:
        assert expect(409, "POST", path, body)["code"] == "over_quota"


def check_names():
    """Sends the longest names, with as much white space as a body has room for."""
    def padded(name):
        return " " * 30000 + name + "\t" * 15000

    expect(204, "DELETE", "/cliffs/10000")
    taken = expect(409, "POST", "/cliffs", {"name": padded("9999".ljust(80, "𝄞"))})
    assert taken["code"] == "name_taken"
    assert expect(201, "POST", "/cliffs", {"name": padded("𝄞" * 80)})["name"] == "𝄞" * 80
    expect(400, "POST", "/accounts", {"name": "a " * 32000, "role": "collector"})

    def add_member(n):
        name = f"Member{' ' * (1 + n // 8)}{n % 8}"
        return call("POST", "/accounts", {"name": padded(name), "role": "collector"})[0]

    # Eight names arrive at once, each in four spellings.
    with ThreadPoolExecutor(32) as pool:
        statuses = list(pool.map(add_member, range(32)))
    assert all(sorted(statuses[n::8]) == [201, 409, 409, 409] for n in range(8)), statuses


def check_roles():
    """Account 2 recorded every observation in the longest chain."""
    before = expect(200, "GET", "/beds/1/age")
    for role in ["admin", "geologist", "collector"]:
        assert expect(200, "PUT", "/accounts/2/role", {"role": role})["role"] == role
        assert expect(200, "GET", "/beds/1/age") == before


def check_database_rules():
    for statement, rule in [
        ("delete from candidate where find_id = 1", "find_has_candidate"),
        ("update observation set upper_bed_id = 10000 where id = 1", "upper_bed_id_fkey"),
        ("update bed_match set status = 'accepted' where id = 2", "bed_match_check"),
        ("update known_age set youngest_ma = 300 where id = 1", "known_age_check"),
    ]:
        assert rule in (run_sql(statement) or ""), statement


def check_writes_by_hand():
    def commit(statement, level="serializable"):
        return run_sql(f"begin isolation level {level}; {statement}; commit") or "saved"

    observe = (
        "insert into observation (cliff_id, lower_bed_id, upper_bed_id, note, added_by)"
        " values (1, %d, %d, '', 1)"
    )
    accept = "update bed_match set status = 'accepted', decided_by = 1 where id = 10000"
    for statement, answer in [
        (observe % (5000, 1), "beneath itself"),
        (accept, "beneath itself"),
        ("update observation set lower_bed_id = 9 where id = 3", "beneath itself"),
        ("update bed_match set other_bed_id = 1 where id = 1", "beneath itself"),
        ("update known_age set youngest_ma = 201.401 where bed_id = 9999", "reversed"),
        ("update known_age set oldest_ma = 65.999 where bed_id = 1", "reversed"),
        ("update known_age set bed_id = 1, oldest_ma = 1 where bed_id = 2", "reversed"),
        ("update known_age set youngest_ma = 201.4 where bed_id = 9999", "saved"),
        (observe % (1, 5000), "saved"),
        # Only the records at the commit count, and by then the other match has gone.
        (accept + "; delete from bed_match where id = 1", "saved"),
    ]:
        assert answer in (got := commit(statement)), (statement, got)

    assert "serializable" in commit(observe % (1, 4000), level="read committed")


def check_logs():
    """Logs beds from the middle of the longest chain, where any search crosses all of it."""
    def log(beds):
        return {"beds": [str(bed).ljust(80, "𝄞") for bed in beds]}

    make_room("observation", 199)
    refusal = expect(409, "POST", "/cliffs/1/log", log([*range(4801, 5000), 1]), within=10)
    assert (refusal["position"], len(refusal["conflict"]["chain"])) == (199, 4999)

    first = expect(201, "POST", "/cliffs/1/log", log(range(4801, 5001)), within=10)
    assert first["bed_ids"] == list(range(4801, 5001)) and len(first["observation_ids"]) == 199
    assert expect(201, "POST", "/cliffs/1/log", log(range(4801, 5001)), within=10) == first
    assert expect(409, "POST", "/cliffs/1/log", log([1, 3]))["code"] == "over_quota"


def check_logs_at_once():
    """Sends the same 200 new beds in eight orders, of which only one can get in."""
    def send(turn):
        names = [f"New {(n + 25 * turn) % 200}" for n in range(200)]
        return call("POST", "/cliffs/3/log", {"beds": names})

    must_run("""
        delete from find where id in (select find_id from candidate where bed_id > 9800);
        delete from bed_match where other_bed_id > 9800;
        delete from known_age where bed_id > 9800;
        delete from observation where upper_bed_id > 9800;
        delete from bed where id > 9800""")
    with ThreadPoolExecutor(8) as pool:
        replies = list(pool.map(send, range(8)))
    assert sorted(status for status, _ in replies) == [201] + [409] * 7
    assert all(reply["code"] == "contradiction" for status, reply in replies if status == 409)


def check_sections():
    """Half of the longest chain is at each cliff, so each section needs most of the other's beds."""
    for cliff, side, end, far in [(1, "youngest", 1, "upper"), (2, "oldest", 10000, "lower")]:
        section = expect(200, "GET", f"/cliffs/{cliff}/section", within=10)
        assert [bed["id"] for bed in section["beds"]] == [5000 * (cliff - 1) + n for n in range(1, 5001)]
        assert [bed["younger_than_previous"] for bed in section["beds"]] == [None] + [True] * 4999

        limits = {bed["id"]: bed[side] for bed in section["beds"] + section["elsewhere"]}
        limit, steps = limits[end], []
        while limit["step"]:
            steps.append(limit["step"])
            limit = limits[limit["step"][far]["id"]]
        age = expect(200, "GET", f"/beds/{end}/age")[side]
        assert limit["known_age"] == age["known_age"] and limits[end]["ma"] == age["ma"]
        assert (steps if side == "youngest" else steps[::-1]) == age["chain"]


def check_largest_section():
    load(LARGEST_SECTION)
    beds = expect(200, "GET", "/cliffs/1/section", within=10)["beds"]
    assert [bed["id"] for bed in beds] == list(range(9998, 0, -1))
    assert sum(len(bed["matches"]) for bed in beds) == 10000
    for side in ["oldest", "youngest"]:
        assert all(bed[side]["known_age"]["source"] == "\x01" * 2000 for bed in beds)

    # These sources are shorter in JSON, but take the most memory.
    must_run("update known_age set source = repeat('𝄞', 2000)")
    assert len(expect(200, "GET", "/cliffs/1/section", within=10)["beds"]) == 9998


def check_largest_merge():
    load(LARGEST_MERGE)
    conflict = expect(409, "POST", "/beds/1/merge", {"into_bed_id": 5000}, within=10)["conflict"]
    assert conflict["kind"] == "beneath_itself"
    assert expect(200, "POST", "/beds/1/merge", {"into_bed_id": 2}, within=10)["id"] == 2

    must_run("""do $$ begin
      assert (select count(*) from observation) = 30000 - 4998;
      assert (select count(*) from bed_match where bed_id = 2 and status = 'accepted') = 5000;
      assert (select count(*) from bed_match) = 5000;
      assert (select count(*) from known_age where bed_id = 2) = 10000;
      assert (select count(*) from candidate where bed_id = 2) = 50000;
    end $$""")
    assert expect(200, "GET", "/beds/5000/age")["oldest"]["ma"] == 200.1


with running_server() as server:
    load_full_club()
    for check in [
        check_answers,
        check_sections,
        check_refusals,
        check_writers_at_once,
        partial(check_held_up_search, server),
        check_quotas,
        check_names,
        check_roles,
        check_logs,
        check_database_rules,
        check_writes_by_hand,
        check_logs_at_once,
    ]:
        check()
        restore_full_club()

    # These keep only the club's members and cliffs, and the database's statistics of it.
    check_largest_section()
    check_largest_merge()
