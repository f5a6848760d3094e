#!/usr/bin/env python3
"""Sends the largest questionnaires that fit in a request, imports votes under them, and publishes a large
project while volunteers vote. GALAXIES sets its size, and each has 40 classifications."""
import os
import time
from concurrent.futures import ThreadPoolExecutor

from service import (
    ADMIN, add_galaxy, add_questionnaire, add_volunteer, call, psql, running, skip_without_psql)

GALAXIES = int(os.environ.get("GALAXIES", 3000))
VOLUNTEERS = 50_000

skip_without_psql()


def timed(token, method, path, body=None):
    began = time.monotonic()
    reply = call(token, method, path, body)
    print(f"{method} {path}: {time.monotonic() - began:.3f} s")
    return reply


def chain(questions):
    last = questions - 1
    return {f"q{n}": dict.fromkeys("ab", f"q{n + 1}" if n < last else None) for n in range(questions)}


def carry_over(earlier, later, questions):
    same = {f"q{n}.{key}": [f"q{n}.{key}"] for n in range(questions) for key in "ab"}
    timed(ADMIN, "PUT", f"/correspondences/{earlier}/{later}", {"answers": same})


def all_a(galaxy, questionnaire, questions):
    answers = {f"q{n}": "a" for n in range(questions)}
    return {"galaxy_id": galaxy, "questionnaire_id": questionnaire, "answers": answers}


with running() as server:
    # 560 questions in a row, and then one with 2,300 answers, are each just under 64 KiB.
    ann, galaxy, deep = add_volunteer("ann"), add_galaxy("M51"), add_questionnaire(chain(560))
    path = all_a(galaxy, deep, 560)
    timed(ADMIN, "PUT", f"/known-answers/{galaxy}/{deep}", {"answers": path["answers"]})
    timed(ann, "POST", "/classifications", path)
    live = timed(ADMIN, "GET", f"/galaxies/{galaxy}/standing?quorum=1")
    assert live["standing"]["labels"] == path["answers"]

    wide = add_questionnaire({"q": {f"a{n}": None for n in range(2300)}})
    split = {"q0.a": [f"q.a{n}" for n in range(2300)], "q0.b": []}
    timed(ADMIN, "PUT", f"/correspondences/{deep}/{wide}", {"answers": split})
    catalog = timed(ADMIN, "POST", "/catalogs", {"name": "wide"})["id"]
    entry = timed(None, "GET", f"/catalogs/{catalog}/galaxies/{galaxy}")
    assert entry["standing"]["counts"]["q"]["ambiguous"] == {"votes": 1, "weight": 500}

    # Every volunteer has classified galaxy 2, as they might one with known answers.
    old = add_questionnaire(chain(8))
    random_path = ", ".join(f"'q{n}', case when random() < 0.7 then 'a' else 'b' end" for n in range(8))
    psql(f"""
        insert into account (name, role) select n, 'volunteer' from generate_series(1, {VOLUNTEERS}) n;
        insert into galaxy (name, image_url)
          select n, 'https://sky.example' from generate_series(2, {GALAXIES}) n;
        insert into classification (volunteer_id, galaxy_id, questionnaire_id, weight, path)
          select 3 + (g * 40 + n) % {VOLUNTEERS}, g, {old}, 500,
            jsonb_build_object('answers', jsonb_build_object({random_path}))
          from generate_series(2, {GALAXIES}) g,
            generate_series(1, case g when 2 then {VOLUNTEERS} else 40 end) n
          order by random();
        analyze account, galaxy, classification""")

    new = add_questionnaire(chain(8))
    carry_over(old, new, 8)
    assert timed(ADMIN, "GET", "/galaxies/2/standing")["standing"]["volunteers"] == VOLUNTEERS

    def vote_meanwhile(token):
        votes = 0
        while not publishing.done():
            offered = call(token, "GET", "/next-galaxy")["galaxy"]
            if offered is None:
                break
            call(token, "POST", "/classifications", all_a(offered["id"], new, 8))
            votes += 1
        return votes

    voters = [add_volunteer(f"voter {number}") for number in range(4)]
    with ThreadPoolExecutor(5) as pool:
        publishing = pool.submit(timed, ADMIN, "POST", "/catalogs", {"name": "large"})
        print(sum(pool.map(vote_meanwhile, voters)), "votes were cast meanwhile")

    large = publishing.result()
    assert large["galaxies"] == GALAXIES
    for part in ["galaxies", "needs-votes"]:
        timed(None, "GET", f"/catalogs/{large['id']}/{part}")
    timed(ann, "GET", "/next-galaxy")
    timed(ann, "GET", "/galaxies")

    # Each of 2,300 answers gets a vote, and then half are dropped. The known one is split in 1,000.
    many = {"q": {f"a{n}": None for n in range(2300)}}
    before = add_questionnaire(many)
    call(ADMIN, "PUT", f"/known-answers/{galaxy}/{before}", {"answers": {"q": "a0"}})
    psql(f"""
        insert into classification (volunteer_id, galaxy_id, questionnaire_id, weight, path)
          select 3 + n, {galaxy}, {before}, 500,
            jsonb_build_object('answers', jsonb_build_object('q', 'a' || n))
          from generate_series(0, 2299) n""")

    after = add_questionnaire(many)
    halved = {f"q.a{n}": [] if n % 2 else [f"q.a{n}"] for n in range(2300)}
    halved["q.a0"] = [f"q.a{n}" for n in range(1000)]
    timed(ADMIN, "PUT", f"/correspondences/{before}/{after}", {"answers": halved})
    timed(add_volunteer("bo"), "POST", "/classifications",
          {"galaxy_id": galaxy, "questionnaire_id": after, "answers": {"q": "a999"}})
    live = timed(ADMIN, "GET", f"/galaxies/{galaxy}/standing")
    assert live["standing"]["counts"]["q"]["ambiguous"]["votes"] == 1151
    timed(ADMIN, "POST", "/catalogs", {"name": "halved"})

    # Each of these rows is a test, by a known answer that has 1,000 meanings in seven questionnaires.
    latest, kept = after, {f"q.a{n}": [f"q.a{n}"] for n in range(2300)}
    for _ in range(6):
        earlier, latest = latest, add_questionnaire(many)
        call(ADMIN, "PUT", f"/correspondences/{earlier}/{latest}", {"answers": kept})
    moment = call(None, "GET", f"/questionnaires/{latest}")["applies_from"]
    call(ADMIN, "POST", "/imports", {"name": "split"})
    for start in range(3, 2003, 500):
        timed(ADMIN, "POST", "/imports/1/rows", {"rows": [
            {"volunteer_id": volunteer, "galaxy_id": galaxy, "questionnaire_id": latest,
             "cast_at": moment, "answers": {"q": f"a{volunteer}"}}
            for volunteer in range(start, start + 500)]})
    assert timed(ADMIN, "POST", "/imports/1/finish")["imported"] == 2000
    results = [call(ADMIN, "GET", f"/accounts/{id}/tests")["items"][0]["passed"] for id in [998, 1000]]
    assert results == [True, False]

    # One of 2,300 answers is moved to a question that has 1,150, and the other votes each rule it out.
    wide = add_questionnaire(many)
    psql(f"""
        insert into classification (volunteer_id, galaxy_id, questionnaire_id, weight, path)
          select 3 + n, {galaxy}, {wide}, 500,
            jsonb_build_object('answers', jsonb_build_object('q', 'a' || n))
          from generate_series(0, 2299) n""")
    halves = add_questionnaire({
        "q": {f"a{n}": None if n else "r" for n in range(1150)}, "r": {f"a{n}": None for n in range(1150)}})
    moved = {f"q.a{n}": [f"q.a{n // 2}" if n else "r.a0"] for n in range(2300)}
    timed(ADMIN, "PUT", f"/correspondences/{wide}/{halves}", {"answers": moved})
    live = timed(ADMIN, "GET", f"/galaxies/{galaxy}/standing")
    assert live["standing"]["counts"]["r"]["ambiguous"]["votes"] == 2299

    # Each of a path's 270 answers has a dropped rival, which stands for 270 more questions.
    forked = {key: answers | {"b": "r0"} for key, answers in chain(270).items()}
    forked |= {f"r{n}": {"a": f"r{n + 1}" if n < 269 else None, "b": None} for n in range(270)}
    earlier = add_questionnaire(forked)
    call(ann, "POST", "/classifications", all_a(galaxy, earlier, 270))
    ends = {f"r{n}.{key}": [f"r{n}.b"] if key == "b" else [] for n in range(270) for key in "ab"}
    timed(ADMIN, "PUT", f"/correspondences/{earlier}/{add_questionnaire(forked)}", {"answers": ends})
    live = timed(ADMIN, "GET", f"/galaxies/{galaxy}/standing")
    assert live["standing"]["counts"]["r269"]["ambiguous"]["votes"] == 1
