#!/usr/bin/env python3
"""Sends the longest logs to cliff 1, in clubs whose beds are spread unevenly among their cliffs."""
import time

from harness import expect, run_sql, running_server


def must_run(statements):
    assert (problem := run_sql(statements)) is None, problem


def start_club(cliffs, beds_at_each, beds_here=0):
    """Fills the other cliffs and this one. The database then has statistics for just those rows."""
    must_run(f"""
        truncate observation;
        delete from bed;
        delete from cliff;
        vacuum full bed;
        alter sequence cliff_id_seq restart;
        alter table bed set (autovacuum_enabled = off);
        insert into cliff (name, added_by) select n, 1 from generate_series(0, {cliffs}) n;
        insert into bed (cliff_id, name, added_by)
          select cliff + 1, n, 1
          from generate_series(1, {cliffs}) cliff, generate_series(1, {beds_at_each}) n;
        insert into bed (cliff_id, name, added_by)
          select 1, rpad(n::text, 80, 'ŵ'), 1 from generate_series(1, {beds_here}) n;
        analyze cliff, bed, observation""")


def expect_quick_log(names):
    began = time.monotonic()
    expect(201, "POST", "/cliffs/1/log", {"beds": names})
    assert time.monotonic() - began < 1, f"the log from {names[0]} took over a second"


def run_of(log):
    """Each log begins with the bed that the last one ended with."""
    return [f"Bed {199 * log + n}" for n in range(200)]


def check_new_cliff():
    start_club(cliffs=150, beds_at_each=1)
    for log in range(20):
        expect_quick_log(run_of(log))


def check_large_cliff():
    start_club(cliffs=6200, beds_at_each=1, beds_here=2800)
    for log in range(3):
        expect_quick_log([f"Bed {200 * log + n}".ljust(80, "ŵ") for n in range(200)])


with running_server():
    check_new_cliff()
    check_large_cliff()
