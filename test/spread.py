#!/usr/bin/env python3
"""Checks that /next-galaxy offers the galaxies that need votes about evenly. It draws projects in which runs
of them lie among runs that are settled, or that the volunteer has classified, and gaps in the ids."""
import random
from collections import Counter
from concurrent.futures import ThreadPoolExecutor

from service import (
    ADMIN, add_questionnaire, add_volunteer, call, insert_galaxies, insert_votes, psql, running,
    skip_without_psql)

OFFERS = 2000
ADMIN_ID, ANN_ID = 1, 2

skip_without_psql()
dice = random.Random(1)


def add_galaxies(number, after_gap):
    psql(f"select setval('galaxy_id_seq', nextval('galaxy_id_seq') + {after_gap})")
    return insert_galaxies(number)


def add_runs(sizes):
    return [id for size in sizes for id in add_galaxies(size, dice.choice([0, 5000, 10 ** 12]))]


def draw_runs(ids):
    """Most of the ids, in a few long runs, of which some leave out one id in every few."""
    cuts = sorted(dice.sample(range(len(ids)), 3))
    runs = [ids[start + 150:end] for start, end in zip([0] + cuts, cuts + [len(ids)])]
    steps = [dice.choice([7, 34, len(ids)]) for _ in runs]
    return {id for run, step in zip(runs, steps) for at, id in enumerate(run, 1) if at % step}


def add_votes(account, galaxies):
    insert_votes(questionnaire, {"a": "'x'"}, f"select {account}, unnest(array{list(galaxies)}::bigint[])")


def check(wanted):
    """By chance alone, an even spread breaks these limits less than once in a million times."""
    offers = Counter(pool.map(lambda _: call(ann, "GET", "/next-galaxy")["galaxy"]["id"], range(OFFERS)))
    assert offers.keys() <= set(wanted)
    shares = [sum(offers[id] for id in wanted[n * len(wanted) // 10:(n + 1) * len(wanted) // 10]) for n in range(10)]
    print(f"{len(wanted)} wanted: by tenths {shares}, and at most {max(offers.values())} for one")
    assert all(0.55 < share / (OFFERS / 10) < 1.5 for share in shares)
    assert max(offers.values()) < 15 + 3 * OFFERS / len(wanted)


with running(), ThreadPoolExecutor(4) as pool:
    ann = add_volunteer("ann")
    questionnaire = add_questionnaire({"a": dict.fromkeys("xy")})

    # A galaxy that's sent again uses up an id.
    galaxies = add_galaxies(5000, 0) + add_galaxies(1000, after_gap=5000)
    check(galaxies)

    # These are the runs that are added after a catalog, which may be none, a few or many.
    for sizes in [[], [1, 30, 100], [300, 20, 900]]:
        questionnaire = add_questionnaire({"a": dict.fromkeys("xy")})
        galaxies += add_runs([400, 10])
        settled = draw_runs(galaxies)
        add_votes(ADMIN_ID, settled)
        call(ADMIN, "POST", "/catalogs", {"name": f"DR{questionnaire}", "quorum": 1})
        galaxies += add_runs(sizes)
        needing = [id for id in galaxies if id not in settled]
        check(needing)

        start = dice.randrange(len(needing) // 2)
        classified = needing[start:start + len(needing) // 2]
        add_votes(ANN_ID, classified)
        check([id for id in needing if id not in classified])
