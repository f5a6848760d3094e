#!/usr/bin/env python3
"""Holds an import just before its commit, while more volunteers than there are connections send votes
that have to wait for it. Others must still be able to vote. A scene can't show this, since Postgres's
lock timeout doesn't follow its clock. For the same reason, it then holds up a vote while its account is
merged away."""
import time
from concurrent.futures import ThreadPoolExecutor

from service import (
    ADMIN, add_galaxy, add_questionnaire, add_volunteer, call, holding, import_row, running, sessions,
    skip_without_psql, vote, wait_until)

WAITERS = 24
ANSWERS = {"a": "x"}

skip_without_psql()


def is_anyone_waiting():
    return sessions("wait_event_type = 'Lock'") > 0


with running(), ThreadPoolExecutor(WAITERS + 2) as pool:
    known, other = add_galaxy("known"), add_galaxy("other")
    for year in [2010, 2015]:
        questionnaire = add_questionnaire({"a": dict.fromkeys("xy")}, f"{year}-01-01T00:00:00Z")
        call(ADMIN, "PUT", f"/known-answers/{known}/{questionnaire}", {"answers": ANSWERS})
    tokens = [add_volunteer(f"volunteer {number}") for number in range(WAITERS)]
    call(ADMIN, "POST", "/imports", {"name": "GZ1"})
    call(ADMIN, "POST", "/imports/1/rows", {"rows": [
        import_row(2 + number, known, 1, "2011-01-01T00:00:00Z", ANSWERS) for number in range(WAITERS)]})

    with holding("select id from last_import for update"):
        finishing = pool.submit(call, ADMIN, "POST", "/imports/1/finish")
        wait_until(is_anyone_waiting)
        waiting = [pool.submit(vote, token, known, 2, ANSWERS) for token in tokens]
        time.sleep(2)
        pool.submit(vote, tokens[0], other, 2, ANSWERS).result(timeout=20)
        assert not finishing.done() and not any(each.done() for each in waiting)

    assert finishing.result()["imported"] == WAITERS
    assert all(each.result() for each in waiting)
    counts = call(ADMIN, "GET", f"/galaxies/{known}/standing")["standing"]["counts"]
    assert counts["a"]["answers"]["x"] == {"votes": WAITERS, "weight": 666 * WAITERS}

    with holding(f"select id from galaxy where id = {other} for update"):
        late = pool.submit(vote, tokens[1], other, 2, ANSWERS)
        wait_until(is_anyone_waiting, pause=0)  # Each of a vote's tries waits for a moment only.
        call(ADMIN, "POST", "/accounts/3/merge", {"into": 4})
        assert late.exception(timeout=20).args[0][2] == 401
