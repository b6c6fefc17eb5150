#!/usr/bin/env python3
"""Runs the built server with every quota filled, and the longest chains that they allow.

No check relies on another, so any may be moved or left out. Each starts from FULL_CLUB, and first
makes whatever room it needs.
"""
import signal
import time
from concurrent.futures import ThreadPoolExecutor
from functools import partial

from full_club import FULL_CLUB, load
from harness import call, expect, must_run, run_sql, running_server

# Each table comes after those that it refers to.
TABLES = ["account", "cliff", "bed", "observation", "bed_match", "known_age", "find", "candidate"]


def load_full_club():
    load(FULL_CLUB)
    must_run("".join(f"create table full_{table} as table {table};" for table in TABLES))


def restore_full_club():
    """Puts back just the rows that differ, which is far quicker than loading the club again."""
    removals = "".join(
        f"delete from {table} as now where not exists ("
        f"select from full_{table} as was where was::text = now::text);"
        for table in reversed(TABLES)
    )
    additions = "".join(
        f"insert into {table} table full_{table} except table {table};" for table in TABLES
    )
    load(f"begin; {removals} {additions} commit;")


def make_room(table, rows):
    """Removes the last rows of a table that's full."""
    must_run(f"delete from {table} where id in (select id from {table} order by id desc limit {rows})")


def add_find(beds):
    find = {"name": "𝄞" * 80, "note": "𝄞" * 2000, "bed_ids": list(beds)}
    return expect(201, "POST", "/finds", find)["id"]


def check_answers():
    make_room("find", 2)
    low, high = add_find(range(1, 101)), add_find(range(9900, 10000))
    age = expect(200, "GET", f"/finds/{low}/age")
    assert (age["oldest"]["ma"], age["youngest"]["ma"]) == (201.4, 66)
    assert (age["youngest"]["bed"]["id"], len(age["youngest"]["chain"])) == (100, 9899)
    assert len(expect(200, "GET", "/beds/1/age")["youngest"]["chain"]) == 9998
    assert expect(200, "GET", f"/finds/{low}/compare/{high}") == {"verdict": "older"}
    assert expect(200, "GET", f"/finds/{high}/compare/{low}") == {"verdict": "younger"}
    assert len(expect(200, "GET", "/beds/1/compare/10000")["chain"]) == 9999
    assert expect(200, "GET", "/beds/10000/age")["beds_without_youngest"] == [10000]
    for kind in ["cliffs", "beds", "observations", "matches", "ages", "finds"]:
        assert len(expect(200, "GET", f"/{kind}?limit=200")["items"]) == 200


def check_refusals():
    make_room("bed_match", 1)
    make_room("known_age", 1)
    match = expect(201, "POST", "/matches", {"bed_id": 1, "other_bed_id": 10000})["id"]
    conflict = expect(409, "POST", f"/matches/{match}/accept")["conflict"]
    assert conflict["kind"] == "beneath_itself" and len(conflict["chain"]) == 10000
    assert expect(200, "GET", f"/matches/{match}/conflict")["conflict"] == conflict
    conflict = expect(409, "POST", "/ages", {"bed_id": 10000, "youngest_ma": 300})["conflict"]
    assert conflict["kind"] == "ages_reversed" and len(conflict["chain"]) == 9999
    expect(400, "POST", "/finds", {"name": "Belemnite", "bed_ids": list(range(1, 102))})


def check_writers_at_once():
    def observe(lower):
        return call("POST", "/observations", {"lower_bed_id": lower, "upper_bed_id": lower + 1})[0]

    make_room("observation", 16)
    with ThreadPoolExecutor(16) as pool:
        assert list(pool.map(observe, range(1, 17))) == [201] * 16


def check_held_up_search(server):
    """Pauses the server in mid-search, as a queue of other searches would on any machine."""
    wait_for_search = """do $$ begin
      for _ in 1..2000 loop
        perform pg_sleep(0.005), pg_stat_clear_snapshot();
        perform from pg_stat_activity
          where datname = current_database() and state = 'idle in transaction';
        if found then return; end if;
      end loop;
      raise 'no search began';
    end $$"""
    make_room("find", 1)
    find = add_find(range(1, 101))

    # The request waits a moment, so that psql is watching before it begins.
    with ThreadPoolExecutor(1) as pool:
        reply = pool.submit(lambda: time.sleep(1) or expect(200, "GET", f"/finds/{find}/age"))
        must_run(wait_for_search)
        server.send_signal(signal.SIGSTOP)
        time.sleep(4)
        server.send_signal(signal.SIGCONT)
        assert reply.result()["oldest"]["ma"] == 201.4


def check_quotas():
    make_room("known_age", 1)
    expect(201, "POST", "/ages", {"bed_id": 10000, "youngest_ma": 60})
    for path, body in [
        ("/cliffs", {"name": "One more"}),
        ("/beds", {"cliff_id": 1, "name": "One more"}),
        ("/observations", {"lower_bed_id": 1, "upper_bed_id": 3}),
        ("/matches", {"bed_id": 2, "other_bed_id": 10000}),
        ("/ages", {"bed_id": 10000, "youngest_ma": 60}),
        ("/finds", {"name": "One more", "bed_ids": [1]}),
    ]:
        assert expect(409, "POST", path, body)["code"] == "over_quota"


def check_names():
    """Sends the longest names, with as much white space as a body has room for."""
    def padded(name):
        return " " * 30000 + name + "\t" * 15000

    expect(204, "DELETE", "/cliffs/10000")
    taken = expect(409, "POST", "/cliffs", {"name": padded("9999".ljust(80, "𝄞"))})
    assert taken["code"] == "name_taken"
    assert expect(201, "POST", "/cliffs", {"name": padded("𝄞" * 80)})["name"] == "𝄞" * 80
    expect(400, "POST", "/accounts", {"name": "a " * 32000, "role": "collector"})

    def add_member(n):
        name = f"Member{' ' * (1 + n // 8)}{n % 8}"
        return call("POST", "/accounts", {"name": padded(name), "role": "collector"})[0]

    # Eight names arrive at once, each in four spellings.
    with ThreadPoolExecutor(32) as pool:
        statuses = list(pool.map(add_member, range(32)))
    assert all(sorted(statuses[n::8]) == [201, 409, 409, 409] for n in range(8)), statuses


def check_roles():
    """Account 2 recorded every observation in the longest chain."""
    before = expect(200, "GET", "/beds/1/age")
    for role in ["admin", "geologist", "collector"]:
        assert expect(200, "PUT", "/accounts/2/role", {"role": role})["role"] == role
        assert expect(200, "GET", "/beds/1/age") == before


def check_database_rules():
    for statement, rule in [
        ("delete from candidate where find_id = 1", "find_has_candidate"),
        ("update observation set upper_bed_id = 10000 where id = 1", "upper_bed_id_fkey"),
        ("update bed_match set status = 'accepted' where id = 2", "bed_match_check"),
        ("update known_age set youngest_ma = 300 where id = 1", "known_age_check"),
    ]:
        assert rule in (run_sql(statement) or ""), statement


def check_writes_by_hand():
    def commit(statement, level="serializable"):
        return run_sql(f"begin isolation level {level}; {statement}; commit") or "saved"

    observe = (
        "insert into observation (cliff_id, lower_bed_id, upper_bed_id, note, added_by)"
        " values (1, %d, %d, '', 1)"
    )
    accept = "update bed_match set status = 'accepted', decided_by = 1 where id = 10000"
    for statement, answer in [
        (observe % (5000, 1), "beneath itself"),
        (accept, "beneath itself"),
        ("update observation set lower_bed_id = 9 where id = 3", "beneath itself"),
        ("update bed_match set other_bed_id = 1 where id = 1", "beneath itself"),
        ("update known_age set youngest_ma = 201.401 where bed_id = 9999", "reversed"),
        ("update known_age set oldest_ma = 65.999 where bed_id = 1", "reversed"),
        ("update known_age set bed_id = 1, oldest_ma = 1 where bed_id = 2", "reversed"),
        ("update known_age set youngest_ma = 201.4 where bed_id = 9999", "saved"),
        (observe % (1, 5000), "saved"),
        # Only the records at the commit count, and by then the other match has gone.
        (accept + "; delete from bed_match where id = 1", "saved"),
    ]:
        assert answer in (got := commit(statement)), (statement, got)

    assert "serializable" in commit(observe % (1, 4000), level="read committed")


def check_logs():
    """Logs beds from the middle of the longest chain, where any search crosses all of it."""
    def log(beds):
        return {"beds": [str(bed).ljust(80, "𝄞") for bed in beds]}

    make_room("observation", 199)
    refusal = expect(409, "POST", "/cliffs/1/log", log([*range(4801, 5000), 1]), within=10)
    assert (refusal["position"], len(refusal["conflict"]["chain"])) == (199, 4999)

    first = expect(201, "POST", "/cliffs/1/log", log(range(4801, 5001)), within=10)
    assert first["bed_ids"] == list(range(4801, 5001)) and len(first["observation_ids"]) == 199
    assert expect(201, "POST", "/cliffs/1/log", log(range(4801, 5001)), within=10) == first
    assert expect(409, "POST", "/cliffs/1/log", log([1, 3]))["code"] == "over_quota"


def check_logs_at_once():
    """Sends the same 200 new beds in eight orders, of which only one can get in."""
    def send(turn):
        names = [f"New {(n + 25 * turn) % 200}" for n in range(200)]
        return call("POST", "/cliffs/3/log", {"beds": names})

    must_run("""
        delete from find where id in (select find_id from candidate where bed_id > 9800);
        delete from bed_match where other_bed_id > 9800;
        delete from known_age where bed_id > 9800;
        delete from observation where upper_bed_id > 9800;
        delete from bed where id > 9800""")
    with ThreadPoolExecutor(8) as pool:
        replies = list(pool.map(send, range(8)))
    assert sorted(status for status, _ in replies) == [201] + [409] * 7
    assert all(reply["code"] == "contradiction" for status, reply in replies if status == 409)


def check_sections():
    """Half of the longest chain is at each cliff, so each section needs most of the other's beds."""
    for cliff, side, end, far in [(1, "youngest", 1, "upper"), (2, "oldest", 10000, "lower")]:
        section = expect(200, "GET", f"/cliffs/{cliff}/section", within=10)
        assert [bed["id"] for bed in section["beds"]] == [5000 * (cliff - 1) + n for n in range(1, 5001)]
        assert [bed["younger_than_previous"] for bed in section["beds"]] == [None] + [True] * 4999

        limits = {bed["id"]: bed[side] for bed in section["beds"] + section["elsewhere"]}
        limit, steps = limits[end], []
        while limit["step"]:
            steps.append(limit["step"])
            limit = limits[limit["step"][far]["id"]]
        age = expect(200, "GET", f"/beds/{end}/age")[side]
        assert limit["known_age"] == age["known_age"] and limits[end]["ma"] == age["ma"]
        assert (steps if side == "youngest" else steps[::-1]) == age["chain"]


with running_server() as server:
    load_full_club()
    for check in [
        check_answers,
        check_sections,
        check_refusals,
        check_writers_at_once,
        partial(check_held_up_search, server),
        check_quotas,
        check_names,
        check_roles,
        check_logs,
        check_database_rules,
        check_writes_by_hand,
        check_logs_at_once,
    ]:
        check()
        restore_full_club()
