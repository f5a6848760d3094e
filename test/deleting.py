#!/usr/bin/env python3
"""Tries to discard an import that's finishing, and to withdraw the questionnaire that it casts votes under,
while eight volunteers vote as fast as they can. The import is held before its commit until they have cast
more votes than Postgres can keep locks for. ARCHIVED volunteers each have 15,000 rows in it."""
import os
import time
from concurrent.futures import ThreadPoolExecutor

from service import (
    ADMIN, add_questionnaire, add_volunteer, call, classification, holding, insert_galaxies,
    insert_volunteers, psql, running, skip_without_psql, status_of, wait_until)

ARCHIVED = int(os.environ.get("ARCHIVED", 1))
GALAXIES = 15_000
VOTES = 8000

skip_without_psql()
statuses = []


def keep_voting(token):
    while not finishing.done():
        offered = call(token, "GET", "/next-galaxy")["galaxy"]
        body = classification(offered["id"], 2, {"a": "x"})
        statuses.append(status_of(token, "POST", "/classifications", body))


with running(), ThreadPoolExecutor(11) as pool:
    for year in [2010, 2020]:
        add_questionnaire({"a": dict.fromkeys("xy")}, f"{year}-01-01T00:00:00Z")
    call(ADMIN, "POST", "/imports", {"name": "GZ1"})
    insert_volunteers(ARCHIVED)
    insert_galaxies(GALAXIES)
    psql(f"""
        insert into import_row (import_id, volunteer_id, cast_at, galaxy_id, questionnaire_id, path)
          select 1, 1 + v, '2011-01-01Z', g, 1, '{{"answers": {{"a": "x"}}}}'
          from generate_series(1, {ARCHIVED}) v, generate_series(1, {GALAXIES}) g;
        update vote_import set rows = {ARCHIVED * GALAXIES}""")
    voters = [add_volunteer(f"voter {number}") for number in range(8)]

    with holding("select id from last_import for update"):
        finishing = pool.submit(call, ADMIN, "POST", "/imports/1/finish")
        voting = [pool.submit(keep_voting, token) for token in voters]
        wait_until(lambda: psql("select xmax <> 0 from questionnaire where id = 1") == "t")
        deleting = [pool.submit(status_of, ADMIN, "DELETE", path) for path in ["/imports/1", "/questionnaires/1"]]
        enough = len(statuses) + VOTES
        while len(statuses) < enough and not any(each.done() for each in voting):
            time.sleep(0.1)

    assert finishing.result()["imported"] == ARCHIVED * GALAXIES
    for each in voting:
        each.result()
    refused = sum(status != 201 for status in statuses)
    assert refused == 0, f"{refused} of {len(statuses)} votes were refused"
    assert [each.result() for each in deleting] == [409, 409]
