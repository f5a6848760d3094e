// Volunteers aren't shown the known answers. Each scene is played twice with different ones, and
// Ann has to be sent the same bytes. None publishes a catalog after she has been tested, since its
// totals can show her weight.
import keys
import server/scenarios { anonymous }
import server/two_worlds
import ./helpers/project {
  add_account, add_galaxy, add_questionnaire, admin, classify, first_questions, first_to_second,
  offers, publish, put_both_known, put_known, put_links, second_questions, server_keys, with_server,
}

with scenarios

with Keys, keys.KeyChecks = server_keys()

test "a volunteer can't tell what the known answers are, or whether they passed" {
  set_time_limit(5m)
  two_worlds.run(with_server, worlds => {
    (ann, first) = (add_account("ann"), add_questionnaire(first_questions))
    second = add_questionnaire(second_questions)
    _ = put_links(first, second, first_to_second)
    (known, untried) = (add_galaxy("a"), add_galaxy("b"))
    (after_the_test, _) = (add_galaxy("c"), add_galaxy("d"))
    _ = worlds.secretly_either(
      owner: admin(),
      outsiders: [ann, anonymous()],
      () => put_both_known(known, untried, second, "shape.disk bar.yes"),
      () => put_both_known(known, untried, second, "shape.smooth"),
    )

    _ = publish("DR1")
    for galaxy in [known, after_the_test] {
      expect classify(ann, galaxy, second, "shape.smooth").status() == 201
    }

    expect classify(ann, known, second, "shape.disk bar.yes").status() == 409
    expect ann.delete("/questionnaires/{second}").status() == 403
    expect ann.post("/imports/1/rows", `{"rows":[]}`).status() == 403
    _ = offers(ann, 60)
  })
}

test "a volunteer can't tell whether a galaxy that they classified was a test" {
  set_time_limit(5m)
  two_worlds.run(with_server, worlds => {
    (ann, first) = (add_account("ann"), add_questionnaire(first_questions))
    (galaxy, _) = (add_galaxy("a"), add_galaxy("b"))
    _ = worlds.secretly(
      owner: admin(),
      outsiders: [ann],
      () => put_known(galaxy, first, "shape.star"),
    )
    expect classify(ann, galaxy, first, "shape.smooth").status() == 201
    _ = put_links(first, add_questionnaire(second_questions), first_to_second)
    expect ann.post("/imports/1/rows", `{"rows":[]}`).status() == 403
    _ = offers(ann, 60)
  })
}

// "star" is dropped by the second questionnaire, so it tests nobody there, while "smooth" does.
test "a volunteer can't tell a known answer by whether it could be graded" {
  set_time_limit(5m)
  two_worlds.run(with_server, worlds => {
    (ann, first) = (add_account("ann"), add_questionnaire(first_questions))
    (known, _) = (add_galaxy("a"), add_galaxy("b"))
    _ = worlds.secretly_either(
      owner: admin(),
      outsiders: [ann],
      () => put_known(known, first, "shape.smooth"),
      () => put_known(known, first, "shape.star"),
    )

    second = add_questionnaire(second_questions)
    _ = put_links(first, second, first_to_second)
    expect classify(ann, known, second, "shape.smooth").status() == 201
    expect ann.delete("/questionnaires/{add_questionnaire(second_questions)}").status() == 403
    expect ann.post("/imports/1/rows", `{"rows":[]}`).status() == 403
    _ = offers(ann, 60)
  })
}
