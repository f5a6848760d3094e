#!/usr/bin/env python3
"""Runs a survey through three questionnaires, with volunteers voting at once on two copies of the
server, and compares its catalog with one that's worked out here from the README's rules."""
import random
from concurrent.futures import ThreadPoolExecutor
from itertools import cycle

from service import ADMIN, PORT, add_galaxy, add_questionnaire, add_volunteer, call, items, running, vote

TREES = [
    {"shape": {"smooth": None, "featured": "bar", "star": None},
     "bar": {"weak": None, "strong": None}},
    {"shape": {"smooth": None, "featured": None, "star": None}},
    {"shape": {"smooth": None, "disk": "bar", "odd": None}, "bar": {"weak": None, "strong": None}},
]
SAME_SHAPE = {f"shape.{answer}": [f"shape.{answer}"] for answer in TREES[0]["shape"]}
SPLIT_SHAPE = SAME_SHAPE | {"shape.featured": ["shape.disk", "shape.odd"], "shape.star": []}
SAME_BAR = {"bar.weak": ["bar.weak"], "bar.strong": ["bar.strong"]}
RIGHT_SHAPES = {"smooth": ["smooth"], "featured": ["featured", "disk", "odd"], "star": ["star"]}
QUORUM = 5


class Volunteer:
    def __init__(self, number):
        self.token, self.port = add_volunteer(f"volunteer {number}"), PORT + number % 2
        self.dice = random.Random(number)
        self.tests, self.latest = {}, {}

    def classify(self, galaxy, questionnaire, known_shape):
        answers, due = {}, "shape"
        while due:
            offered = TREES[questionnaire - 1][due]
            answers[due] = self.dice.choice(list(offered))
            due = offered[answers[due]]
        vote(self.token, galaxy, questionnaire, answers, self.port)

        recent = list(self.tests.values())[-20:]
        self.latest[galaxy] = (answers, 1000 * (sum(recent) + 1) // (len(recent) + 2))
        right = TREES[questionnaire - 1]["shape"].keys() & RIGHT_SHAPES.get(known_shape, [])
        if right:
            self.tests.setdefault(galaxy, answers["shape"] in right)


def expected_standing(ballots):
    standing = {"volunteers": len(ballots), "labels": {}, "needs_votes": None, "counts": {}}
    due = "shape"
    for question, offered in TREES[-1].items():
        def count(*wanted):
            weights = [weight for answers, weight in ballots if answers.get(question) in wanted]
            return {"votes": len(weights), "weight": sum(weights)}

        counts, ambiguous = {answer: count(answer) for answer in offered}, count("featured", "star")
        usable = sum(each["votes"] for each in counts.values())
        if usable + ambiguous["votes"]:
            standing["counts"][question] = {"answers": counts, "ambiguous": ambiguous}
        if question != due:
            continue

        leader, second = sorted(offered, key=lambda answer: -counts[answer]["weight"])[:2]
        doubt = (ambiguous if leader == "smooth" else count("star"))["weight"]
        if usable < QUORUM:
            standing["needs_votes"] = {"question": question, "reason": "too_few_votes"}
        elif counts[leader]["weight"] <= counts[second]["weight"] + doubt:
            standing["needs_votes"] = {"question": question, "reason": "no_clear_leader"}
        else:
            standing["labels"][question], due = leader, offered[leader]
    return standing


with running(PORT), running(PORT + 1), ThreadPoolExecutor(8) as pool:
    # That's more galaxies than one write holds, and more classifications than one read does.
    galaxies = [add_galaxy(f"NGC {number}") for number in range(230)]
    volunteers = [Volunteer(number) for number in range(20)]
    known = dict(zip(galaxies[::6], cycle(RIGHT_SHAPES)))
    published = {}

    for tree in TREES:
        questionnaire = add_questionnaire(tree)
        if questionnaire == 1:
            for galaxy, shape in known.items():
                call(ADMIN, "PUT", f"/known-answers/{galaxy}/1", {"answers": {"shape": shape}})
        elif questionnaire == 2:
            call(ADMIN, "PUT", "/correspondences/1/2", {"answers": SAME_SHAPE})
        else:
            call(ADMIN, "PUT", "/correspondences/2/3", {"answers": SPLIT_SHAPE})
            call(ADMIN, "PUT", "/correspondences/1/3", {"answers": SAME_BAR})

        def work(volunteer):
            for galaxy in volunteer.dice.sample(galaxies, 90):
                volunteer.classify(galaxy, questionnaire, known.get(galaxy))

        working = pool.map(work, volunteers)
        catalog = call(ADMIN, "POST", "/catalogs", {"name": f"during {questionnaire}"})["id"]
        published[catalog] = list(items(None, f"/catalogs/{catalog}/galaxies"))
        list(working)

    final = call(ADMIN, "POST", "/catalogs", {"name": "final", "quorum": QUORUM})
    entries = list(items(None, f"/catalogs/{final['id']}/galaxies"))
    assert [entry["galaxy_id"] for entry in entries] == galaxies
    for entry in entries:
        galaxy = entry["galaxy_id"]
        expected = expected_standing([v.latest[galaxy] for v in volunteers if galaxy in v.latest])
        assert entry["standing"] == expected, (entry, expected)

    needing = [entry for entry in entries if entry["standing"]["needs_votes"]]
    assert list(items(None, f"/catalogs/{final['id']}/needs-votes")) == needing
    assert 0 < final["needing_votes"] == len(needing) < final["galaxies"] == len(galaxies)
    for catalog, before in published.items():
        assert list(items(None, f"/catalogs/{catalog}/galaxies")) == before
