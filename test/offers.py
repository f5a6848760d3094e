#!/usr/bin/env python3
"""Checks that votes through /next-galaxy settle the galaxies that need them, when most are settled already.
There are NEW of those and as many volunteers, and BEFORE of them are added before the 20,000 settled ones."""
import os
from collections import Counter
from concurrent.futures import ThreadPoolExecutor

from service import (
    ADMIN, add_questionnaire, add_volunteer, call, insert_galaxies, insert_volunteers, insert_votes, psql,
    running, skip_without_psql, vote)

NEW = int(os.environ.get("NEW", 400))
BEFORE = int(os.environ.get("BEFORE", 0))
SETTLED = range(BEFORE + 1, BEFORE + 20_001)

skip_without_psql()


def vote_ten_times(number):
    token, voted = add_volunteer(f"volunteer {number}"), []
    for _ in range(10):
        voted.append(call(token, "GET", "/next-galaxy")["galaxy"]["id"])
        vote(token, voted[-1], 1, {"shape": "smooth"})
    return voted


with running(), ThreadPoolExecutor(4) as pool:
    add_questionnaire({"shape": dict.fromkeys(["smooth", "featured"])})
    insert_volunteers(5)
    insert_galaxies(len(SETTLED) + NEW)
    insert_votes(1, {"shape": "'smooth'"},
                 f"select * from generate_series(2, 6) v, generate_series({SETTLED[0]}, {SETTLED[-1]}) g")
    psql("analyze account, galaxy, classification")
    assert call(ADMIN, "POST", "/catalogs", {"name": "DR1"})["needing_votes"] == NEW

    votes = Counter(galaxy for voted in pool.map(vote_ten_times, range(NEW)) for galaxy in voted)
    settled = NEW - call(ADMIN, "POST", "/catalogs", {"name": "DR2"})["needing_votes"]
    print(f"{settled} were settled, and one had {max(votes.values())} votes")
    assert settled >= 0.9 * NEW and max(votes.values()) <= 40
    assert not any(galaxy in SETTLED for galaxy in votes)
