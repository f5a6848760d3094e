#!/usr/bin/env python3
"""Sends the largest questionnaires that fit in a request, imports votes under them, and publishes a large
project while volunteers vote. GALAXIES sets its size, and each has 40 classifications."""
import os
import time
from concurrent.futures import ThreadPoolExecutor

from service import (
    ADMIN, add_galaxy, add_questionnaire, add_volunteer, call, classification, import_row, insert_galaxies,
    insert_volunteers, insert_votes, psql, running, skip_without_psql, vote)

GALAXIES = int(os.environ.get("GALAXIES", 3000))
VOLUNTEERS = 50_000
WIDEST = 2300  # A question with this many answers is just under 64 KiB.
WIDE_TREE = {"q": {f"a{n}": None for n in range(WIDEST)}}

skip_without_psql()


def timed(token, method, path, body=None):
    began = time.monotonic()
    reply = call(token, method, path, body)
    print(f"{method} {path}: {time.monotonic() - began:.3f} s")
    return reply


def link(earlier, later, answers):
    timed(ADMIN, "PUT", f"/correspondences/{earlier}/{later}", {"answers": answers})


def standing_of(galaxy, query=""):
    return timed(ADMIN, "GET", f"/galaxies/{galaxy}/standing{query}")["standing"]


def chain(questions):
    last = questions - 1
    return {f"q{n}": dict.fromkeys("ab", f"q{n + 1}" if n < last else None) for n in range(questions)}


def all_a(questions):
    return {f"q{n}": "a" for n in range(questions)}


def vote_for_every_answer(questionnaire):
    insert_votes(questionnaire, {"q": "'a' || (volunteer - 3)"},
                 f"select 3 + n, {galaxy} from generate_series(0, {WIDEST - 1}) n")


def try_the_longest_path():
    """560 questions in a row are just under 64 KiB. Returns their questionnaire."""
    deep, answers = add_questionnaire(chain(560)), all_a(560)
    timed(ADMIN, "PUT", f"/known-answers/{galaxy}/{deep}", {"answers": answers})
    timed(ann, "POST", "/classifications", classification(galaxy, deep, answers))
    assert standing_of(galaxy, "?quorum=1")["labels"] == answers
    return deep


def try_the_widest_split(deep):
    link(deep, add_questionnaire(WIDE_TREE), {"q0.a": [f"q.a{n}" for n in range(WIDEST)], "q0.b": []})
    catalog = timed(ADMIN, "POST", "/catalogs", {"name": "wide"})["id"]
    entry = timed(None, "GET", f"/catalogs/{catalog}/galaxies/{galaxy}")
    assert entry["standing"]["counts"]["q"]["ambiguous"] == {"votes": 1, "weight": 500}


def try_a_galaxy_that_everyone_classified():
    """Fills the project, where every volunteer has classified galaxy 2, as they might one with known answers.
    Returns the questionnaire that the votes are translated to."""
    old = add_questionnaire(chain(8))
    insert_galaxies(GALAXIES - 1)
    insert_votes(old, dict.fromkeys(chain(8), "case when random() < 0.7 then 'a' else 'b' end"), f"""
        select 3 + (g * 40 + n) % {VOLUNTEERS}, g
        from generate_series(2, {GALAXIES}) g, generate_series(1, case g when 2 then {VOLUNTEERS} else 40 end) n
        order by random()""")
    psql("analyze account, galaxy, classification")

    new = add_questionnaire(chain(8))
    link(old, new, {f"q{n}.{key}": [f"q{n}.{key}"] for n in range(8) for key in "ab"})
    assert standing_of(2)["volunteers"] == VOLUNTEERS
    return new


def try_publishing_while_volunteers_vote(questionnaire):
    def vote_meanwhile(token):
        votes = 0
        while not publishing.done():
            offered = call(token, "GET", "/next-galaxy")["galaxy"]
            if offered is None:
                break
            vote(token, offered["id"], questionnaire, all_a(8))
            votes += 1
        return votes

    voters = [add_volunteer(f"voter {number}") for number in range(4)]
    with ThreadPoolExecutor(5) as pool:
        publishing = pool.submit(timed, ADMIN, "POST", "/catalogs", {"name": "large"})
        print(sum(pool.map(vote_meanwhile, voters)), "votes were cast meanwhile")

    large = publishing.result()
    assert large["galaxies"] == GALAXIES
    for part in ["galaxies", "needs-votes"]:
        timed(None, "GET", f"/catalogs/{large['id']}/{part}")
    timed(ann, "GET", "/next-galaxy")
    timed(ann, "GET", "/galaxies")


def try_dropping_half_the_answers():
    """Each answer gets a vote, and then half are dropped. The known one is split in 1,000. Returns the
    questionnaire that does that."""
    before = add_questionnaire(WIDE_TREE)
    call(ADMIN, "PUT", f"/known-answers/{galaxy}/{before}", {"answers": {"q": "a0"}})
    vote_for_every_answer(before)

    after = add_questionnaire(WIDE_TREE)
    halved = {f"q.a{n}": [] if n % 2 else [f"q.a{n}"] for n in range(WIDEST)}
    link(before, after, halved | {"q.a0": [f"q.a{n}" for n in range(1000)]})
    timed(add_volunteer("bo"), "POST", "/classifications", classification(galaxy, after, {"q": "a999"}))
    assert standing_of(galaxy)["counts"]["q"]["ambiguous"]["votes"] == 1151
    timed(ADMIN, "POST", "/catalogs", {"name": "halved"})
    return after


def try_importing_tests_by_a_split_answer(latest):
    """Each row is a test, by that known answer, which has 1,000 meanings in seven questionnaires."""
    unchanged = {f"q.a{n}": [f"q.a{n}"] for n in range(WIDEST)}
    for _ in range(6):
        earlier, latest = latest, add_questionnaire(WIDE_TREE)
        link(earlier, latest, unchanged)
    moment = call(None, "GET", f"/questionnaires/{latest}")["applies_from"]
    call(ADMIN, "POST", "/imports", {"name": "split"})
    for start in range(3, 2003, 500):
        timed(ADMIN, "POST", "/imports/1/rows", {"rows": [
            import_row(volunteer, galaxy, latest, moment, {"q": f"a{volunteer}"})
            for volunteer in range(start, start + 500)]})
    assert timed(ADMIN, "POST", "/imports/1/finish")["imported"] == 2000
    results = [call(ADMIN, "GET", f"/accounts/{id}/tests")["items"][0]["passed"] for id in [998, 1000]]
    assert results == [True, False]


def try_moving_one_answer():
    """It's moved to a question that has 1,150, and the votes for all the other answers rule it out."""
    wide = add_questionnaire(WIDE_TREE)
    vote_for_every_answer(wide)
    half = range(WIDEST // 2)
    halves = add_questionnaire({"q": {f"a{n}": None if n else "r" for n in half}, "r": {f"a{n}": None for n in half}})
    link(wide, halves, {f"q.a{n}": [f"q.a{n // 2}" if n else "r.a0"] for n in range(WIDEST)})
    assert standing_of(galaxy)["counts"]["r"]["ambiguous"]["votes"] == WIDEST - 1


def try_the_most_dropped_rivals():
    """Each of a path's 270 answers has a dropped rival, which stands for 270 more questions."""
    forked = {key: answers | {"b": "r0"} for key, answers in chain(270).items()}
    forked |= {f"r{n}": {"a": f"r{n + 1}" if n < 269 else None, "b": None} for n in range(270)}
    earlier = add_questionnaire(forked)
    vote(ann, galaxy, earlier, all_a(270))
    ends = {f"r{n}.{key}": [f"r{n}.b"] if key == "b" else [] for n in range(270) for key in "ab"}
    link(earlier, add_questionnaire(forked), ends)
    assert standing_of(galaxy)["counts"]["r269"]["ambiguous"]["votes"] == 1


# The trials share one project, so each meets all that the earlier ones left.
with running():
    ann, galaxy = add_volunteer("ann"), add_galaxy("M51")
    insert_volunteers(VOLUNTEERS)  # Their ids begin at 3.

    deep = try_the_longest_path()
    try_the_widest_split(deep)
    revised = try_a_galaxy_that_everyone_classified()
    try_publishing_while_volunteers_vote(revised)
    halved = try_dropping_half_the_answers()
    try_importing_tests_by_a_split_answer(halved)
    try_moving_one_answer()
    try_the_most_dropped_rivals()
