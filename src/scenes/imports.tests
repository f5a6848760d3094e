// Opening an import, sending its rows and finishing it.
import keys
import tasks
import server/scenarios { kill, start, wait }
import ../samples { path_of }
import ./helpers/archives {
  OldVote, finish, galaxy_a, galaxy_b, galaxy_t, galaxy_u, import_of, old_vote, open_import,
  outcome, post_import, send_rows, turnout, vic_id, wen_id, with_archive,
}
import ./helpers/postgres { stored_weights }
import ./helpers/project {
  add_account, add_galaxy, add_known, admin, classify, contents, first_questions, offers,
  post_questionnaire, publish, put_both_known, put_known, put_links, second_questions, server_keys,
  standing_of, support, tests_of, unchanged, with_server, year,
}

with scenarios

with Keys, keys.KeyChecks = server_keys()

test "an import is opened under a name of its own, shown and discarded" {
  with_server(() => {
    opened = post_import("GZ1")
    expect opened.status() == 201
    expect opened.body
      == `{"id":1,"name":"GZ1","rows":0,"imported":null,"repeats":null,"finished_at":null}`
    expect admin().get("/imports/1").body == opened.body
    expect admin().get("/imports").json_at("items") == "[{opened.body}]"
    expect post_import("GZ1").text_at("code") == "name_taken"
    expect [0, 100, 101].map(size => post_import("é".repeat(size)).status()) == [400, 201, 400]

    expect admin().delete("/imports/1").status() == 204
    expect admin().get("/imports/1").status() == 404
    expect admin().delete("/imports/1").status() == 404
    expect post_import("GZ1").status() == 201
  })
}

test "a discard that's sent again under its key gets the same reply" {
  with_server(() => {
    (keyed, first, second) =
      (admin().with_header("idempotency-key", "k"), open_import(), open_import("GZ2"))
    for _ in 0..2 { expect keyed.delete("/imports/{first}").status() == 204 }
    reused = keyed.delete("/imports/{second}")
    expect reused.status() == 409 and reused.text_at("code") == "key_reused"
    expect keyed.post("/imports", `{"name":"GZ3"}`).text_at("code") == "key_reused"
    expect admin().get("/imports").int_at("items.size") == 1
  })
}

test "a bad row refuses its whole batch, and a discarded import leaves no vote" {
  with_archive(_ => {
    (id, good, other) =
      (open_import(), old_vote("smooth", galaxy_a, 2011), old_vote("smooth", galaxy_b, 2011))
    faults: List<(OldVote, Text)> = [
      (OldVote { ..other, cast_at: year(2015) }, "questionnaire_id"),
      (
        OldVote { ..other, questionnaire_id: 2, cast_at: "2014-12-31T23:59:59Z" },
        "questionnaire_id",
      ),
      (OldVote { ..other, cast_at: year(2009) }, "questionnaire_id"),
      (OldVote { ..other, cast_at: "0000-01-01T00:00:00Z" }, "questionnaire_id"),
      (OldVote { ..other, questionnaire_id: 9 }, "questionnaire_id"),
      (OldVote { ..other, questionnaire_id: 2, cast_at: "2027-03-02T00:00:00Z" }, "cast_at"),
      (OldVote { ..other, cast_at: "long ago" }, "cast_at"),
      (OldVote { ..other, volunteer_id: 9 }, "volunteer_id"),
      (OldVote { ..other, galaxy_id: 9 }, "galaxy_id"),
      (OldVote { ..other, answers: Map() }, "answers.shape"),
      (old_vote("disk", galaxy_b, 2011), "answers.shape"),
      (old_vote("featured", galaxy_a, 2011), "answers"),
    ]

    for (bad, field) in faults {
      refused = send_rows(id, [good, bad])
      expect refused.status() == 400 and refused.text_at("field") == "rows[1].{field}"
      expect admin().get("/imports/{id}").int_at("rows") == 0
    }

    accepted = send_rows(id, [good, old_vote("disk", galaxy_b, 2015)])
    expect accepted.status() == 200 and accepted.int_at("rows") == 2
    expect admin().delete("/imports/{id}").status() == 204
    expect admin().get("/imports/{id}").status() == 404 and send_rows(id, [good]).status() == 404
    expect turnout() == [0, 0, 0, 0]
  })
}

test "a row that the import has is ignored, however it's spelled, and even after a restart" {
  with_archive(_ => {
    third = post_questionnaire(second_questions, year(2018)).int_at("id")
    (id, sent) = (
      open_import(),
      OldVote { ..old_vote("disk bar.no", galaxy_a, 2020), questionnaire_id: third },
    )
    expect send_rows(id, [sent, sent]).int_at("rows") == 1
    kill()
    start([])
    respelled = OldVote {
      ..sent,
      cast_at: "2020-01-01T01:00:00+01:00",
      answers: path_of("bar.no shape.disk").answers,
    }

    expect send_rows(id, [respelled]).int_at("rows") == 1
    expect send_rows(id, []).int_at("rows") == 1

    changed = OldVote { ..sent, answers: path_of("shape.disk bar.yes").answers }
    expect send_rows(id, [changed]).text_at("field") == "rows[0].answers"
    expect send_rows(id, [OldVote { ..changed, cast_at: "2020-01-01T00:00:00.000001Z" }])
        .int_at("rows")
      == 2
    expect send_rows(open_import("GZ2"), [changed]).int_at("rows") == 1
  })
}

test "batches that are sent at once add each row once, and can't disagree" {
  with_archive(_ => {
    (id, shapes) = (open_import(), ["smooth", "featured"])
    statuses = simulate(only: [], () => tasks.map_index(4, i => {
      send_rows(id, [old_vote("smooth", galaxy_b, 2011), old_vote(shapes[i % 2], galaxy_a, 2011)])
        .status()
    }))

    expect statuses.sorted() == [200, 200, 400, 400]
    expect admin().get("/imports/{id}").int_at("rows") == 2
  })
}

// ## Finishing an import

test "an import counts once it's finished, and is then final" {
  with_archive(vic => {
    catalog = publish("DR1").int_at("id")
    before = contents(catalog)
    id = import_of([
      old_vote("smooth", galaxy_a, 2011),
      old_vote("featured", galaxy_b, 2011, wen_id),
    ])
    expect admin().get("/imports/{id}").int_at("rows") == 2 and turnout() == [0, 0, 0, 0]

    finished = finish(id)
    expect finished.status() == 200 and outcome(finished) == (2, 0)
    expect finished.text_at("finished_at").starts_with("2027-03-01")
    (a, b) = (standing_of(galaxy_a, quorum: 1), standing_of(galaxy_b, quorum: 1))
    expect a.text_at("standing.labels.shape") == "smooth"
      and support(a, "shape", "smooth") == "1 500"
    expect b.json_at("standing.counts.shape.ambiguous") == `{"votes":1,"weight":500}`
    expect b.text_at("standing.needs_votes.question") == "shape"
    expect vic.get("/classifications").text_at("items.0.cast_at") == "2011-01-01T00:00:00.000Z"
    expect contents(catalog) == before

    wait(1s)
    expect finish(id).body == finished.body
    expect send_rows(id, [old_vote("smooth", galaxy_a, 2011)]).status() == 409
    expect admin().delete("/imports/{id}").status() == 409 and post_import("GZ1").status() == 409
    refused = [
      vic.post("/imports", `{"name":"mine"}`),
      vic.post("/imports/{id}/rows", `{"rows":[]}`),
      vic.post("/imports/{id}/finish", ""),
      vic.delete("/imports/{id}"),
      vic.get("/imports"),
      vic.get("/imports/{id}"),
    ]

    expect refused.all(reply => reply.status() == 403)
    dated = `{"galaxy_id":1,"questionnaire_id":2,"answers":{"shape":"disk"},"cast_at":"2016-01-01T00:00:00Z"}`
    expect vic.post("/classifications", dated).status() == 400
  })
}

test "rows are weighed in order of time, however they arrive" {
  with_archive(_ => {
    (id, first) = (open_import(), old_vote("smooth", galaxy_a, 2014))
    for row in [
      first,
      old_vote("featured", galaxy_u, 2013),
      old_vote("smooth", galaxy_b, 2012),
      old_vote("smooth", galaxy_t, 2011),
    ] {
      expect send_rows(id, [row]).status() == 200
    }

    expect send_rows(id, [first]).int_at("rows") == 4
    expect outcome(finish(id)) == (4, 0)
    expect stored_weights(:by_galaxy) == "500 500 666 666"
    expect tests_of(vic_id) == ["U failed 2013 500", "T passed 2011 666"]
  })
}

fn import_at_one_moment() {
  rows = [galaxy_b, galaxy_t, galaxy_a].map(galaxy => old_vote("smooth", galaxy, 2011))
  expect outcome(finish(import_of(rows))) == (3, 0)
}

test "rows of one moment go in order of galaxy" {
  with_archive(_ => {
    import_at_one_moment()
    expect stored_weights(:by_galaxy) == "500 500 666"
  })
}

test "a row isn't graded by answers that are only known under a later questionnaire" {
  with_archive(_ => {
    _ = (admin().delete("/known-answers/{galaxy_t}/1"), put_known(galaxy_t, 2, "shape.smooth"))
    import_at_one_moment()
    expect stored_weights(:by_galaxy) == "500 500 500" and tests_of(vic_id).is_empty()
  })
}

test "a row is graded by the latest answers that are known up to its own questionnaire" {
  with_archive(_ => {
    _ = put_both_known(galaxy_t, galaxy_u, 2, "shape.disk")
    _ = finish(import_of([old_vote("smooth", galaxy_t, 2011), old_vote("smooth", galaxy_u, 2016)]))
    expect tests_of(vic_id) == ["U failed 2016 500", "T passed 2011 666"]
  })
}

test "a repeat is neither cast nor graded" {
  with_archive(_ => {
    rows: List<OldVote> = [
      old_vote("smooth", galaxy_t, 2012),
      old_vote("featured", galaxy_t, 2011),
      old_vote("smooth", galaxy_t, 2016),
    ]
    for (name, expected) in [("GZ1", (2, 1)), ("again", (0, 3))] {
      expect outcome(finish(import_of(rows, name))) == expected
      expect tests_of(vic_id) == ["T failed 2011 333"]
      t = standing_of(galaxy_t, quorum: 1)
      expect t.int_at("standing.volunteers") == 1 and support(t, "shape", "smooth") == "1 333"
      expect t.text_at("standing.labels.shape") == "smooth"
    }

    expect outcome(finish(open_import("empty"))) == (0, 0)
  })
}

test "stored votes and tests stand, and imported tests take their place among them by date" {
  with_archive(vic => {
    _ = (classify(vic, galaxy_t, 2, "shape.smooth"), classify(vic, galaxy_a, 2, "shape.disk"))
    id = import_of([
      old_vote("featured", galaxy_u, 2011),
      old_vote("featured", galaxy_t, 2012),
      old_vote("smooth", galaxy_a, 2013),
      old_vote("smooth", galaxy_a, 2016),
    ])

    expect outcome(finish(id)) == (3, 1)
    expect turnout() == [1, 1, 0, 1] and support(standing_of(galaxy_a), "shape", "disk") == "1 666"
    expect standing_of(galaxy_u).json_at("standing.counts.shape.ambiguous")
      == `{"votes":1,"weight":500}`
    expect tests_of(vic_id) == ["T passed 2027 500", "U failed 2011 333"]
    _ = classify(vic, galaxy_b, 2, "shape.disk")
    expect support(standing_of(galaxy_b), "shape", "disk") == "1 500"
  })
}

test "the order in which two archives are finished decides which of their tests count" {
  with_server(() => {
    for start in [2010, 2015] {
      _ = post_questionnaire(["shape: smooth featured"], year(start))
    }

    expect put_links(1, 2, unchanged("shape.smooth shape.featured")).status() == 204
    (a, b, _) = (add_galaxy("A"), add_galaxy("B"), add_account("vic"))
    known = List.filled_by(10, i => add_known("known {i}", 1, "shape.smooth"))
    failures = known.map(galaxy => old_vote("featured", galaxy, 2011))
    passes = known.map(galaxy => old_vote("smooth", galaxy, 2016))
    older = import_of(failures + [old_vote("smooth", a, 2012)], "older")
    newer = import_of(passes + [old_vote("smooth", b, 2017)], "newer")

    (order, weights) = each(([older, newer], [83, 83]), ([newer, older], [500, 916]))
    for id in order { expect outcome(finish(id)) == (11, 0) }
    expect support(standing_of(a), "shape", "smooth") == "1 {weights[0]}"
    expect support(standing_of(b), "shape", "smooth") == "1 {weights[1]}"
  })
}

test "an import stays open while a row no longer fits the questionnaires" {
  with_archive(vic => {
    late = old_vote("smooth", galaxy_b, 2020)
    id = import_of([old_vote("smooth", galaxy_a, 2011), late])
    third = post_questionnaire(first_questions, year(2018)).int_at("id")
    expect finish(id).status() == 409 and turnout() == [0, 0, 0, 0]
    expect send_rows(id, [late]).int_at("rows") == 2

    moved = OldVote { ..late, questionnaire_id: third }
    expect send_rows(id, [moved]).status() == 400
    orphaned = import_of([moved], "GZ2")
    expect admin().delete("/questionnaires/{third}").status() == 204
    expect finish(orphaned).text_at("code") == "questionnaires_changed"

    expect outcome(finish(id)) == (2, 0)
    expect post_questionnaire(first_questions, year(2018)).status() == 409
    expect not offers(vic, 40).has(galaxy_b)
    expect [galaxy_b, galaxy_a].map(galaxy => classify(vic, galaxy, 2, "shape.disk").status())
      == [409, 201]
  })
}
