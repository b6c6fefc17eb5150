#!/usr/bin/env python3
"""Sends the longest logs to cliff 1, in clubs whose beds are spread unevenly among their cliffs."""
import time

from harness import count, expect, must_run, running_server


def start_club(cliffs, beds_at_each, beds_here=0):
    """Fills the other cliffs and this one. The database then has statistics for just those rows."""
    must_run(f"""
        truncate observation;
        delete from bed;
        delete from cliff;
        vacuum full bed;
        alter sequence cliff_id_seq restart;
        alter table bed set (autovacuum_enabled = off);
        insert into cliff (name, added_by) select n, 1 from generate_series(0, {cliffs}) n;
        insert into bed (cliff_id, name, added_by)
          select cliff + 1, n, 1
          from generate_series(1, {cliffs}) cliff, generate_series(1, {beds_at_each}) n;
        insert into bed (cliff_id, name, added_by)
          select 1, rpad(n::text, 80, 'ŵ'), 1 from generate_series(1, {beds_here}) n;
        analyze cliff, bed, observation""")


def expect_quick_log(names):
    expect(201, "POST", "/cliffs/1/log", {"beds": names}, within=1)


def names_of(log):
    """Each log begins with the bed that the last one ended with."""
    return [f"Bed {199 * log + n}" for n in range(200)]


def check_new_cliff():
    start_club(cliffs=150, beds_at_each=1)
    for log in range(20):
        expect_quick_log(names_of(log))


def check_large_cliff():
    start_club(cliffs=6200, beds_at_each=1, beds_here=2800)
    for log in range(3):
        expect_quick_log([f"Bed {200 * log + n}".ljust(80, "ŵ") for n in range(200)])


def check_rows_read(cliffs, beds_at_each, beds_here, since):
    """A log counts the club's beds once, and otherwise reads only a few for each of its names.

    Unlike a time, that's the same on any machine. `since` is done after the statistics are taken.
    """
    start_club(cliffs, beds_at_each, beds_here)
    must_run(since)
    before = beds_read()
    logs = 7  # Postgres settles on one plan for a statement after its fifth use.
    with running_server():
        for log in range(logs):
            expect(201, "POST", "/cliffs/1/log", {"beds": names_of(log)})
        expect(201, "POST", "/cliffs/1/log", {"beds": names_of(0)})

    read = beds_read() - before
    allowed = (logs + 1) * (count("select count(*) from bed") + 10 * 200)
    assert read <= allowed, f"read {read} beds, not {allowed}: {cliffs, beds_at_each, since}"


def beds_read():
    """A connection reports what it has read by the time that it closes."""
    others = """select count(*) from pg_stat_activity where datname = current_database()
      and backend_type = 'client backend' and pid <> pg_backend_pid()"""
    while count(others) > 0:
        time.sleep(0.05)
    return count("""
        select seq_tup_read + (select sum(idx_tup_read) from pg_stat_user_indexes where relname = 'bed')
        from pg_stat_user_tables where relname = 'bed'""")


GROWN = "insert into bed (cliff_id, name, added_by) select 1, -n, 1 from generate_series(1, 2000) n"
EMPTIED = "delete from bed; analyze bed"

with running_server():
    check_new_cliff()
    check_large_cliff()

for spread in [(0, 0), (1, 1), (150, 1), (50, 30)]:
    for since in ["", GROWN, EMPTIED]:
        check_rows_read(*spread, beds_here=0, since=since)
check_rows_read(cliffs=6200, beds_at_each=1, beds_here=2000, since="")
