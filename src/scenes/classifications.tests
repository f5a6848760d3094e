// Casting votes.
import keys
import tasks
import server/scenarios
import ./helpers/project {
  add_account, add_galaxy, add_questionnaire, admin, classify, first_questions, post_questionnaire,
  second_questions, server_keys, with_server,
}

with scenarios

with Keys, keys.KeyChecks = server_keys()

test "a classification is a whole path through the current questionnaire" {
  with_server(() => {
    (ann, galaxy) = (add_account("ann"), add_galaxy("M51"))
    (first, second) = (add_questionnaire(first_questions), add_questionnaire(second_questions))
    expect classify(ann, galaxy, first, "shape.smooth").text_at("code") == "not_current"
    expect classify(ann, galaxy, second, "shape.disk").text_at("field") == "answers.bar"
    expect classify(ann, galaxy, second, "shape.featured").status() == 400
    expect classify(ann, galaxy + 1, second, "shape.smooth").status() == 404
    expect classify(ann, galaxy, second, "shape.disk bar.no").status() == 201
    expect ann.get("/classifications").text_at("items.0.path.answers.bar") == "no"
    expect add_account("bo").get("/classifications").int_at("items.size") == 0
  })
}

test "a galaxy is classified once under each questionnaire, even from two tabs at once" {
  with_server(() => {
    (ann, galaxy) = (add_account("ann"), add_galaxy("M51"))
    for lines in [first_questions, second_questions] {
      questionnaire = add_questionnaire(lines)
      statuses =
        tasks.map_index(2, _ => classify(ann, galaxy, questionnaire, "shape.smooth").status())
      expect statuses.sorted() == [201, 409]
    }
  })
}

test "a retry with the same key is saved once, even if a reply is lost" {
  with_server(() => {
    ann = add_account("ann").with_header("idempotency-key", "k")
    (galaxy, first) = (add_galaxy("M51"), add_questionnaire(first_questions))
    _ = simulate(only: [:lost_reply], () => classify(ann, galaxy, first, "shape.star"))
    expect classify(ann, galaxy, first, "shape.star").status() == 201
    expect ann.get("/classifications").int_at("items.size") == 1
  })
}

test "a vote fixes which questionnaire applied when it was cast" {
  with_server(() => {
    first = post_questionnaire(first_questions, "2020-01-01T00:00:00Z").int_at("id")
    expect classify(add_account("ann"), add_galaxy("M51"), first, "shape.star").status() == 201
    expect post_questionnaire(second_questions, "2021-01-01T00:00:00Z").status() == 409
    expect admin().delete("/questionnaires/{first}").status() == 409
  })
}

test "of a vote and a backdated questionnaire that are sent at once, one is refused" {
  with_server(() => {
    (ann, galaxy) = (add_account("ann"), add_galaxy("M51"))
    first = post_questionnaire(first_questions, "2020-01-01T00:00:00Z").int_at("id")
    statuses = simulate(only: [], () => tasks.map_index(2, i => {
      if i == 0 { return classify(ann, galaxy, first, "shape.star").status() }
      post_questionnaire(second_questions, "2021-01-01T00:00:00Z").status()
    }))

    expect statuses.sorted() == [201, 409]
  })
}
