#!/usr/bin/env python3
"""Has scientists wait on every route that they write by, with more requests than there are connections, while
a volunteer votes. Each vote has to be accepted, and Postgres has to let go of its read locks. It can't while
any serializable transaction stays open, and after a few thousand votes it would refuse the rest. So it then
does the same during a discard that's slow, as one of ten million rows is."""
import time
from concurrent.futures import ThreadPoolExecutor

from service import (
    ADMIN, add_questionnaire, add_volunteer, call, holding, insert_galaxies, psql, running, sessions,
    skip_without_psql, status_of, vote, wait_until)

COPIES = 4
VOTES = 200

# This stops every write but a vote.
LOCK = """lock account, galaxy, questionnaire, correspondence, known_answer, catalog, vote_import
    in share mode"""

skip_without_psql()


def writes(number):
    """Each request, with the status that it gets in the end."""
    questions = [{"key": "a", "text": "?", "answers": [{"key": key, "text": "!"} for key in "xy"]}]
    return [
        ("POST", "/accounts", {"name": "ann", "role": "volunteer"}, 201),
        ("POST", "/accounts/3/token", None, 201),
        ("POST", "/accounts/4/merge", {"into": 3}, 200),
        ("POST", "/galaxies", {"name": f"new {number}", "image_url": "https://sky.example"}, 201),
        ("POST", "/questionnaires", {"applies_from": "2005-01-01T00:00:00Z", "questions": questions}, 409),
        ("DELETE", "/questionnaires/1", None, 409),
        ("PUT", "/correspondences/1/2", {"answers": {}}, 204),
        ("PUT", "/known-answers/1/1", {"answers": {"a": "x"}}, 204),
        ("DELETE", "/known-answers/2/1", None, 404),
        ("POST", "/catalogs", {"name": f"DR{number}"}, 201),
        ("POST", "/imports", {"name": f"GZ{number}"}, 201),
        ("POST", "/imports/1/rows", {"rows": []}, 200),
        ("POST", "/imports/2/finish", None, 200),
        ("DELETE", f"/imports/{3 + number}", None, 204),
    ]


def votes_with_locks():
    return int(psql("""select count(distinct virtualtransaction) from pg_locks
        where mode = 'SIReadLock' and relation = 'accuracy_test_by_date'::regclass
          and database = (select oid from pg_database where datname = current_database())"""))


requests = [request for number in range(COPIES) for request in writes(number)]
with running(), ThreadPoolExecutor(len(requests) + 1) as pool:
    for year in [2010, 2020]:
        add_questionnaire({"a": dict.fromkeys("xy")}, f"{year}-01-01T00:00:00Z")
    voter, _, _ = (add_volunteer(name) for name in ["voter", "new", "old"])
    for number in range(3 + COPIES):
        call(ADMIN, "POST", "/imports", {"name": f"open {number}"})
    galaxies = insert_galaxies(2 * VOTES)

    def vote_on(some):
        for galaxy in some:
            vote(voter, galaxy, 2, {"a": "x"})

    with holding(LOCK):
        waiting = [pool.submit(status_of, ADMIN, *request[:3]) for request in requests]
        time.sleep(2)
        pool.submit(vote_on, galaxies[:VOTES]).result(timeout=20)
        wait_until(lambda: votes_with_locks() == 0)
        assert not any(each.done() for each in waiting)

    for request, reply in zip(requests, waiting):
        assert reply.result() == request[3], (request, reply.result())

    psql("""
        create function dawdle() returns trigger language plpgsql as $$ begin
          while not pg_try_advisory_xact_lock(1) loop perform pg_sleep(0.05); end loop;
          return null;
        end $$;
        create trigger dawdle after delete on import_row execute function dawdle()""")
    with holding("select pg_advisory_xact_lock(1)"):
        discarding = pool.submit(status_of, ADMIN, "DELETE", f"/imports/{3 + COPIES}")
        wait_until(lambda: sessions("wait_event = 'PgSleep'") == 1)
        vote_on(galaxies[VOTES:])
        wait_until(lambda: votes_with_locks() == 0)

    assert discarding.result() == 204
