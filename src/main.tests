// Tests of the server as a whole. Each feature's own are in scenes/.
import server/access_test { Customer }
import server/request_search
import server/scenarios
import ./scenes/helpers/archives { OldVote, finish, import_of, old_vote }
import ./scenes/helpers/project {
  add_account, add_galaxy, add_known, add_questionnaire, admin, classify, first_questions,
  first_to_second, post_questionnaire, publish, put_known, put_links, second_questions, server_keys,
  with_server,
}

with scenarios

with Keys, KeyChecks = server_keys()

// The project has two questionnaires, and galaxy 1 has known answers.
fn with_project(scene: fn()) {
  with_server(() => {
    (first, second) = (add_questionnaire(first_questions), add_questionnaire(second_questions))
    _ = put_links(first, second, first_to_second)
    _ = add_known("M87", second, "shape.smooth")
    _ = (add_galaxy("M51"), add_galaxy("M31"), publish("DR1"))
    scene()
  })
}

fn set_up_volunteer(name: Str) -> Customer {
  volunteer = add_account(name)
  _ = put_known(1, 2, "shape.disk bar.no")
  planned = post_questionnaire(second_questions, "2028-01-01T00:00:00Z").int_at("id")
  _ = admin().delete("/questionnaires/{planned}")
  _ = (classify(volunteer, 1, 2, "shape.smooth"), classify(volunteer, 2, 2, "shape.disk bar.no"))
  rows: List<OldVote> = [
    OldVote {
      ..old_vote("smooth", 3, 2020, 1),
      cast_at: admin().get("/questionnaires/2").text_at("applies_from"),
    },
  ]
  _ = (finish(import_of(rows, "finished for {name}")), import_of(rows, "open for {name}"))
  next = volunteer.get("/classifications?limit=1").text_at("next")
  _ = volunteer.get("/classifications?after={next}")
  Customer {
    people: [volunteer],
    staff: [admin()],
    staff_only: ["/accounts/*", "/known-answers/*", "/imports/*", "GET /galaxies/:id/standing"],
    refused: [(volunteer, "POST PUT DELETE /* except /classifications")],
  }
}

// This finds each route by itself, including any that's added later.
test "volunteers are kept apart, and out of the scientists' routes" {
  set_time_limit(5m)
  access_test.run(with_project, set_up_volunteer, [
    :shared("/questionnaires/*"),
    :shared("/correspondences/*"),
    :shared("/catalogs/*"),
    :shared("/galaxies"),
    :shared("/galaxies/:id"),
    :shared("/next-galaxy"),
    :shared_input("POST /classifications", "galaxy_id"),
    :shared_input("POST /classifications", "questionnaire_id"),
  ])
}

test "no sequence of requests panics or gets a 500" (seed: request_search.Seed) {
  set_time_limit(5m)
  request_search.run(with_project, seed, set_up_volunteer)
}
