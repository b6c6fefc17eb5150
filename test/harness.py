"""Runs the built server and calls it, for the scripts beside this."""
import contextlib
import json
import math
import os
import subprocess
import time
import urllib.error
import urllib.request

TOKEN = "the-admin-token-for-this-script"


def call(method, path, body=None):
    request = urllib.request.Request(
        os.environ["URL"] + path,
        method=method,
        data=None if body is None else json.dumps(body, ensure_ascii=False).encode(),
        headers={"authorization": f"Bearer {TOKEN}", "content-type": "application/json"},
    )
    began = time.monotonic()
    try:
        reply = urllib.request.urlopen(request, timeout=60)
    except urllib.error.HTTPError as refusal:
        reply = refusal
    text = reply.read()
    print(f"{method} {path}: {reply.status}, {len(text)} bytes, {time.monotonic() - began:.2f} s")
    return reply.status, json.loads(text or "null")


def expect(status, method, path, body=None, within=math.inf):
    """Returns the reply, which has to have this status and come within so many seconds."""
    began = time.monotonic()
    got, reply = call(method, path, body)
    took = time.monotonic() - began
    assert got == status, (method, path, got, str(reply)[:300])
    assert took < within, f"{method} {path} took {took:.2f} s, not under {within} s"
    return reply


def run_sql(statements):
    """Returns the database's complaint, if it has one."""
    psql = ["psql", "--quiet", "--set=ON_ERROR_STOP=1", os.environ["DATABASE_URL"]]
    done = subprocess.run(psql, input=statements.encode(), stderr=subprocess.PIPE)
    return done.stderr.decode() if done.returncode else None


def must_run(statements):
    assert (problem := run_sql(statements)) is None, problem


def count(query):
    psql = ["psql", "--tuples-only", "--command", query, os.environ["DATABASE_URL"]]
    return int(subprocess.check_output(psql))


def wait_until_up():
    for _ in range(300):
        try:
            return urllib.request.urlopen(os.environ["URL"] + "/healthz").close()
        except OSError:
            time.sleep(0.1)
    raise SystemExit("the server didn't start")


@contextlib.contextmanager
def running_server():
    server = subprocess.Popen([os.environ["PROGRAM"]], env={**os.environ, "ADMIN_TOKEN": TOKEN})
    try:
        wait_until_up()
        yield server
    finally:
        server.terminate()
        server.wait()
