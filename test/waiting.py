#!/usr/bin/env python3
"""Holds an import just before its commit, while more volunteers than there are connections send votes
that have to wait for it. Others must still be able to vote. A scene can't show this, since Postgres's
lock timeout doesn't follow its clock. For the same reason, it then holds up a vote while its account is
merged away."""
import os
import subprocess
import time
from concurrent.futures import ThreadPoolExecutor

from service import (
    ADMIN, add_galaxy, add_questionnaire, add_volunteer, call, psql, running, skip_without_psql)

WAITERS = 24

skip_without_psql()


def vote(token, galaxy):
    body = {"galaxy_id": galaxy, "questionnaire_id": 2, "answers": {"a": "x"}}
    return call(token, "POST", "/classifications", body)


with running(), ThreadPoolExecutor(WAITERS + 2) as pool:
    known, other = add_galaxy("known"), add_galaxy("other")
    for year in [2010, 2015]:
        questionnaire = add_questionnaire({"a": dict.fromkeys("xy")}, f"{year}-01-01T00:00:00Z")
        call(ADMIN, "PUT", f"/known-answers/{known}/{questionnaire}", {"answers": {"a": "x"}})
    tokens = [add_volunteer(f"volunteer {number}") for number in range(WAITERS)]
    call(ADMIN, "POST", "/imports", {"name": "GZ1"})
    call(ADMIN, "POST", "/imports/1/rows", {"rows": [
        {"volunteer_id": 2 + number, "galaxy_id": known, "questionnaire_id": 1,
         "cast_at": "2011-01-01T00:00:00Z", "answers": {"a": "x"}} for number in range(WAITERS)]})

    # The lock lasts until psql's input is closed.
    command = ["psql", os.environ["DATABASE_URL"], "-qAt", "-v", "ON_ERROR_STOP=1"]
    with subprocess.Popen(command, stdin=subprocess.PIPE, stdout=subprocess.PIPE, text=True) as holder:
        print("begin; select id from last_import for update;", file=holder.stdin, flush=True)
        assert holder.stdout.readline() == "1\n"
        finishing = pool.submit(call, ADMIN, "POST", "/imports/1/finish")
        deadline = time.monotonic() + 60
        while psql("""select count(*) from pg_stat_activity
                where datname = current_database() and wait_event_type = 'Lock'""") == "0":
            assert time.monotonic() < deadline, "the import didn't get to its end"
            time.sleep(0.02)

        waiting = [pool.submit(vote, token, known) for token in tokens]
        time.sleep(2)
        pool.submit(vote, tokens[0], other).result(timeout=20)
        assert not finishing.done() and not any(each.done() for each in waiting)

    assert finishing.result()["imported"] == WAITERS
    assert all(each.result() for each in waiting)
    counts = call(ADMIN, "GET", f"/galaxies/{known}/standing")["standing"]["counts"]
    assert counts["a"]["answers"]["x"] == {"votes": WAITERS, "weight": 666 * WAITERS}

    with subprocess.Popen(command, stdin=subprocess.PIPE, stdout=subprocess.PIPE, text=True) as holder:
        print(f"begin; select id from galaxy where id = {other} for update;", file=holder.stdin, flush=True)
        assert holder.stdout.readline() == f"{other}\n"
        late = pool.submit(vote, tokens[1], other)
        deadline = time.monotonic() + 60
        while psql("""select count(*) from pg_stat_activity
                where datname = current_database() and wait_event_type = 'Lock'""") == "0":
            assert time.monotonic() < deadline, "the vote didn't wait"
        call(ADMIN, "POST", "/accounts/3/merge", {"into": 4})
        assert late.exception(timeout=20).args[0][2] == 401
