#!/usr/bin/env python3
"""Imports a shuffled archive in two parts through two copies of the server, and compares every vote and
test with what's worked out here from the README's rules. ROWS sets the larger part's size. MERGES
accounts are merged away while that's open, and volunteers vote while it finishes."""
import os
import random
import time
from bisect import bisect_left, insort
from collections import defaultdict
from concurrent.futures import ThreadPoolExecutor
from datetime import datetime, timezone

from service import (
    ADMIN, PORT, add_questionnaire, call, import_row, insert_galaxies, insert_volunteers, items, psql,
    running, skip_without_psql, vote)

ROWS = int(os.environ.get("ROWS", 20_000))
VOLUNTEERS = range(2, 2 + int(os.environ.get("VOLUNTEERS", ROWS // 100)))
MERGES = int(os.environ.get("MERGES", 40))
GALAXIES = range(1, 1 + ROWS // 10)
TEST_GALAXIES = GALAXIES[:200]
ROWS_PER_BATCH = 500  # That's nearly 64 KiB.
DAY = 86_400
STARTS = {1: 15_000 * DAY, 2: 15_100 * DAY}
SHAPES = {1: ["smooth", "featured"], 2: ["smooth", "disk", "irregular"]}

skip_without_psql()
dice = random.Random(1)
accounts = {volunteer: [volunteer] for volunteer in VOLUNTEERS}  # By the one that was kept.


def date(seconds):
    return datetime.fromtimestamp(seconds, timezone.utc).strftime("%Y-%m-%dT%H:%M:%SZ")


def known_shape(galaxy):
    return SHAPES[1][galaxy % 2]


def make_archive(size):
    """Many rows share a moment, and the first volunteer has more of them than are read at once."""
    rows = {}
    while len(rows) < size:
        volunteer = VOLUNTEERS[0] if dice.random() < 0.15 else dice.choice(VOLUNTEERS)
        galaxy = dice.choice(TEST_GALAXIES if dice.random() < 0.1 else GALAXIES)
        questionnaire = dice.choice([1, 2])
        moment = STARTS[questionnaire] + dice.randrange(100) * DAY
        rows[moment, galaxy, volunteer] = questionnaire, dice.choice(SHAPES[questionnaire])
    return rows


def upload(name, archive):
    rows = [
        import_row(volunteer, galaxy, questionnaire, date(moment), {"shape": shape})
        for (moment, galaxy, volunteer), (questionnaire, shape) in archive.items()]
    rows += dice.sample(rows, len(rows) // 20)
    dice.shuffle(rows)
    path = f"/imports/{call(ADMIN, 'POST', '/imports', {'name': name})['id']}"

    def send(start):
        batch = {"rows": rows[start:start + ROWS_PER_BATCH]}
        call(ADMIN, "POST", f"{path}/rows", batch, PORT + start // ROWS_PER_BATCH % 2)

    began = time.monotonic()
    list(pool.map(send, range(0, len(rows), ROWS_PER_BATCH)))
    print(f"sent {len(rows)} rows in {time.monotonic() - began:.1f} s")
    return path


def merge_some():
    """The first five accounts are kept, and two of them take others in."""
    for number in range(MERGES):
        old, into = dice.sample(list(accounts)[5:], 2)
        into = VOLUNTEERS[number // 10 % 2] if number % 10 == 9 and number < 40 else into
        call(ADMIN, "POST", f"/accounts/{old}/merge", {"into": into}, PORT + number % 2)
        accounts[into] += accounts.pop(old)


def finish(path):
    began = time.monotonic()
    finished = call(ADMIN, "POST", f"{path}/finish")
    print(f"finished in {time.monotonic() - began:.1f} s: {finished}")
    return finished


def stored(since):
    """Returns the votes, and each volunteer's tests in order."""
    votes, tests = {}, defaultdict(list)
    for line in psql(f"""select volunteer_id, galaxy_id, questionnaire_id, weight,
            extract(epoch from cast_at), path->'answers'->>'shape'
            from classification where cast_at >= '{date(since)}'""").split():
        *key, weight, moment, shape = line.split("|")
        votes[tuple(map(int, key))] = float(moment), shape, int(weight)
    for line in psql(f"""select volunteer_id, extract(epoch from taken_at), galaxy_id, passed
            from accuracy_test where taken_at >= '{date(since)}'""").split():
        volunteer, moment, galaxy, passed = line.split("|")
        insort(tests[int(volunteer)], (float(moment), int(galaxy), passed == "t"))
    return votes, tests


def weight_after(tests):
    recent = [passed for _, _, passed in tests[-20:]]
    return 1000 * (sum(recent) + 1) // (len(recent) + 2)


def counted(tests, volunteer):
    """The first test on each galaxy, among those of all the volunteer's accounts."""
    firsts = {}
    for test in sorted((test for account in accounts[volunteer] for test in tests[account]), key=lambda test: test[:2]):
        firsts.setdefault(test[1], test)
    return list(firsts.values())


def replay(archive, votes, tests):
    """Adds the archive to `votes` and `tests`, and returns how many of its rows are repeats."""
    repeats = 0
    kept = {account: volunteer for volunteer in accounts for account in accounts[volunteer]}
    histories = {volunteer: counted(tests, volunteer) for volunteer in accounts}
    rows = [(moment, galaxy, kept[account], *row) for (moment, galaxy, account), row in archive.items()]
    for moment, galaxy, volunteer, questionnaire, shape in sorted(rows):
        if any((account, galaxy, questionnaire) in votes for account in accounts[volunteer]):
            repeats += 1
            continue
        own = histories[volunteer]
        weight = weight_after(own[:bisect_left(own, (moment, galaxy))])
        votes[volunteer, galaxy, questionnaire] = moment, shape, weight
        if galaxy in TEST_GALAXIES and all(tested != galaxy for _, tested, _ in own):
            test = moment, galaxy, (shape == "smooth") == (known_shape(galaxy) == "smooth")
            insort(own, test)
            insort(tests[volunteer], test)
    return repeats


def timed_vote(token, galaxy):
    began = time.monotonic()
    vote(token, galaxy, 2, {"shape": "smooth"}, PORT + galaxy % 2, or_refused="already_classified")
    return time.monotonic() - began


def vote_meanwhile(token):
    waits = []
    for galaxy in random.sample(GALAXIES, len(GALAXIES)):
        if finishing.done():
            break
        waits.append(timed_vote(token, galaxy))
    return waits


with running(PORT), running(PORT + 1), ThreadPoolExecutor(5) as pool:
    today = int(time.time()) - DAY
    for questionnaire, shapes in SHAPES.items():
        add_questionnaire({"shape": dict.fromkeys(shapes)}, date(STARTS[questionnaire]))
    call(ADMIN, "PUT", "/correspondences/1/2", {"answers": {
        "shape.smooth": ["shape.smooth"], "shape.featured": ["shape.disk", "shape.irregular"]}})
    insert_volunteers(len(VOLUNTEERS))
    insert_galaxies(len(GALAXIES))
    for galaxy in TEST_GALAXIES:
        call(ADMIN, "PUT", f"/known-answers/{galaxy}/1", {"answers": {"shape": known_shape(galaxy)}})

    small, large = make_archive(5000), make_archive(ROWS)
    small_reply = finish(upload("small", small))
    votes, tests = {}, defaultdict(list)
    assert small_reply["repeats"] == replay(small, votes, tests) and votes == stored(since=0)[0]

    path = upload("large", large)
    merge_some()
    voters = [call(ADMIN, "POST", f"/accounts/{id}/token")["token"] for id in VOLUNTEERS[1:5]]
    for token in voters:
        for galaxy in TEST_GALAXIES[:10]:
            timed_vote(token, galaxy)
    finishing = pool.submit(finish, path)
    waits = sum(pool.map(vote_meanwhile, voters), [])
    print(f"{len(waits)} votes meanwhile, and the slowest took {max(waits, default=0):.2f} s")

    # A live vote that came after the large import can't have changed it, so all may go before it.
    live_votes, live_tests = stored(since=today)
    votes |= live_votes
    for volunteer, taken in live_tests.items():
        tests[volunteer] += taken
    repeats = replay(large, votes, tests)
    reply = finishing.result()
    assert (reply["rows"], reply["imported"], reply["repeats"]) == (ROWS, ROWS - repeats, repeats)
    assert stored(since=0) == (votes, {volunteer: own for volunteer, own in tests.items() if own})

    for volunteer in VOLUNTEERS[:5]:
        own, asked = counted(tests, volunteer), accounts[volunteer][-1]
        listed = [(test["galaxy_id"], test["weight_after"]) for test in items(ADMIN, f"/accounts/{asked}/tests")]
        assert listed[::-1] == [(own[at][1], weight_after(own[:at + 1])) for at in range(len(own))]

    in_list = [(each["galaxy_id"], each["questionnaire_id"]) for each in items(voters[0], "/classifications")]
    assert sorted(in_list) == sorted(key[1:] for key in votes if key[0] in accounts[VOLUNTEERS[1]])

    # Each volunteer counts by their first vote under the latest questionnaire that they answered.
    for galaxy in TEST_GALAXIES[::5]:
        weights = []
        for own in accounts.values():
            cast = [(-questionnaire, *votes[account, galaxy, questionnaire])
                    for account in own for questionnaire in SHAPES if (account, galaxy, questionnaire) in votes]
            _, _, shape, weight = min(cast, default=(0, 0, None, 0))
            weights += [weight] if shape == "smooth" else []
        counts = call(ADMIN, "GET", f"/galaxies/{galaxy}/standing")["standing"]["counts"]
        assert counts["shape"]["answers"]["smooth"] == {"votes": len(weights), "weight": sum(weights)}
