#!/usr/bin/env python3
"""Counts the rows that Postgres reads for a request, which mustn't grow with the project. Otherwise
a few callers could keep every connection busy, and nobody could vote."""
import time

from service import ADMIN, add_questionnaire, add_volunteer, call, psql, running, skip_without_psql

GALAXIES = 30_000
MAX_ROWS = 1000

skip_without_psql()


def rows_read():
    """A connection's counts are only sure to be there once it has closed."""
    deadline = time.monotonic() + 60
    while psql("""select count(*) from pg_stat_activity where datname = current_database()
            and backend_type = 'client backend' and pid <> pg_backend_pid()""") != "0":
        assert time.monotonic() < deadline, "the server's connections didn't close"
        time.sleep(0.02)
    return int(psql("""select (select sum(seq_tup_read) from pg_stat_user_tables)
        + (select sum(idx_tup_read) from pg_stat_user_indexes)"""))


with running():
    ann = add_volunteer("ann")
    add_questionnaire({"a": {"x": None, "y": None}})
    psql(f"""
        insert into galaxy (name, image_url)
          select n, 'https://sky.example' from generate_series(1, {GALAXIES}) n;
        insert into classification (volunteer_id, galaxy_id, questionnaire_id, weight, path)
          select 1, id, 1, 500, '{{"answers": {{"a": "x"}}}}' from galaxy where id % 10000 <> 0""")
    assert call(ADMIN, "POST", "/catalogs", {"name": "DR1", "quorum": 1})["needing_votes"] == 3

before = rows_read()
with running():
    call(ann, "GET", "/next-galaxy")
rows = rows_read() - before
assert rows <= MAX_ROWS, f"GET /next-galaxy read {rows} rows"
