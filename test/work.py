#!/usr/bin/env python3
"""Counts the rows that Postgres reads for volunteers and the public, which mustn't grow with the
project. Otherwise a few callers could keep every connection busy, and nobody could vote."""
from service import (
    ADMIN, add_questionnaire, add_volunteer, call, insert_galaxies, insert_votes, psql, running, sessions,
    skip_without_psql, vote, wait_until)

GALAXIES = 20_000
VISITS = 40
MAX_ROWS_PER_VISIT = 1000
LARGE_TABLES = ["galaxy", "classification", "known_answer", "catalog_entry"]

skip_without_psql()


def rows_read():
    """A connection's counts are only sure to be there once it has closed."""
    wait_until(lambda: sessions("backend_type = 'client backend' and pid <> pg_backend_pid()") == 0)
    return int(psql("""select (select sum(seq_tup_read) from pg_stat_user_tables)
        + (select sum(idx_tup_read) from pg_stat_user_indexes)"""))


def visit(token, catalog):
    """Calls each route that isn't only for scientists, and that reads a table which can be large."""
    offer = call(token, "GET", "/next-galaxy")
    if offer["galaxy"]:
        vote(token, offer["galaxy"]["id"], 1, {"a": "x"})
    paths = ["/galaxies?limit=10", f"/galaxies/{GALAXIES}", "/classifications?limit=10"]
    if catalog:
        parts = ["/galaxies?limit=10", f"/galaxies/{GALAXIES}", "/needs-votes?limit=10"]
        paths += [f"/catalogs/{catalog}{part}" for part in parts]
    for path in paths:
        call(token, "GET", path)


def add_returner(name):
    """Returns the token of an account that has taken in another, which had classified a few galaxies."""
    old_token, token = add_volunteer(name), add_volunteer(name)
    for _ in range(3):
        visit(old_token, None)
    kept = int(psql("select max(id) from account"))
    call(ADMIN, "POST", f"/accounts/{kept - 1}/merge", {"into": kept})
    return token


def check(stage, catalog=None):
    """Postgres plans by its statistics, so this runs before they're brought up to date, and after."""
    for statistics in ["old", "fresh"]:
        for who, add in [("newcomer", add_volunteer), ("returner", add_returner)]:
            before = rows_read()
            with running():
                token = add("ann")
                for _ in range(VISITS):
                    visit(token, catalog)
            rows = (rows_read() - before) // VISITS
            print(f"{stage}, {statistics} statistics: {rows} rows for each visit by a {who}")
            assert rows <= MAX_ROWS_PER_VISIT
        psql(f"analyze {', '.join(LARGE_TABLES)}")


def publish(name):
    with running():
        return call(ADMIN, "POST", "/catalogs", {"name": name, "quorum": 1})["id"]


def settle(condition):
    insert_votes(1, {"a": "'x'"}, f"select 1, id from galaxy where {condition}")


with running():
    add_questionnaire({"a": {"x": None, "y": None}})
    for table in LARGE_TABLES:
        psql(f"alter table {table} set (autovacuum_enabled = false)")
    insert_galaxies(GALAXIES)
    settle("id % 4 = 1")
    for galaxy in range(1, GALAXIES, GALAXIES // 20):
        call(ADMIN, "PUT", f"/known-answers/{galaxy}/1", {"answers": {"a": "x"}})

check("no catalog")
check("a quarter settled", publish("DR1"))
settle("id % 200 <> 0")
check("nearly all settled", publish("DR2"))
settle("true")
check("all settled", latest := publish("DR3"))
insert_galaxies(300)
check("a few added", latest)
insert_galaxies(GALAXIES)
check("more added", latest)
