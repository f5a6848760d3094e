// Adding and withdrawing questionnaires, and linking their answers.
import keys
import tasks
import server/scenarios { anonymous, wait }
import ./helpers/project {
  add_questionnaire, admin, first_questions, first_to_second, post_questionnaire, put_links,
  second_questions, server_keys, with_server,
}

with scenarios

with Keys, keys.KeyChecks = server_keys()

test "a questionnaire applies from its start until the next one's" {
  with_server(() => {
    expect anonymous().get("/questionnaires/current").text_at("code") == "no_questionnaire"
    first = post_questionnaire(first_questions, "2020-01-01T00:00:00Z").int_at("id")
    second = post_questionnaire(second_questions, "2027-03-01T09:10:00Z").int_at("id")
    expect anonymous().get("/questionnaires/current").int_at("id") == first
    wait(10m)
    expect anonymous().get("/questionnaires/current").int_at("id") == second
    expect anonymous().get("/questionnaires/{second}").text_at("questions.0.answers.1.next")
      == "bar"

    periods = anonymous().get("/questionnaires?limit=1")
    expect periods.text_at("items.0.applies_until") == "2027-03-01T09:10:00.000Z"
    expect anonymous().get("/questionnaires").json_at("items.1.applies_until") == "null"
  })
}

test "a questionnaire is refused if it's flawed or out of order" {
  with_server(() => {
    flawed = post_questionnaire(["shape: smooth disk", "bar: yes no"])
    expect flawed.status() == 400 and flawed.text_at("field") == "questions.bar"
    expect post_questionnaire(first_questions, "2026-01-01T00:00:00Z").status() == 201
    expect post_questionnaire(second_questions, "2026-01-01T00:00:00Z").status() == 409
    expect post_questionnaire(second_questions, "0000-01-01T00:00:00Z").status() == 409
  })
}

test "of two questionnaires sent at once for the same start, one is added" {
  with_server(() => {
    statuses = tasks.map_index(2, _ => {
      post_questionnaire(first_questions, "2027-04-01T00:00:00Z").status()
    })

    expect statuses.sorted() == [201, 409]
  })
}

test "a start in the wrong year is mended by withdrawing it" {
  with_server(() => {
    first = add_questionnaire(first_questions)
    mistake = post_questionnaire(second_questions, "9027-03-01T00:00:00Z").int_at("id")
    expect admin().delete("/questionnaires/{first}").status() == 409
    expect admin().delete("/questionnaires/{mistake}").status() == 204
    expect add_questionnaire(second_questions) > mistake
  })
}

// ## Correspondences

test "a correspondence is recorded, replaced, and withdrawn with its questionnaire" {
  with_server(() => {
    (first, second) = (add_questionnaire(first_questions), add_questionnaire(second_questions))
    path = "/correspondences/{first}/{second}"
    expect anonymous().get(path).status() == 404
    expect put_links(first, second, first_to_second).status() == 204
    expect anonymous().get(path).contains(`"shape.featured":["shape.disk","shape.irregular"]`)
    expect put_links(first, second, []).status() == 204
    expect anonymous().get(path).json_at("answers") == `{}`
    expect admin().delete("/questionnaires/{second}").status() == 204
    expect anonymous().get(path).status() == 404
  })
}

test "a correspondence leads forward, names real answers, and covers whole questions" {
  with_server(() => {
    (first, second) = (add_questionnaire(first_questions), add_questionnaire(second_questions))
    expect put_links(second, first, []).status() == 400
    expect put_links(first, first, []).status() == 400
    expect put_links(first, second + 1, []).status() == 404
    expect put_links(first, second, ["shape.disk: shape.disk"]).contains("isn't in the earlier")
    expect put_links(first, second, ["shape.star: shape.star"]).contains("isn't in the later")
    expect put_links(first, second, first_to_second[..2]).text_at("field") == "answers.shape.star"
  })
}
