// The answers that scientists know for a few galaxies, which test the volunteers.
import error
import json { Json }
import sql { Row }
import server/db { Page, Tx }
import server/http
import server/owned
import server/verbs { Verbs }
import ./access { Scientist }
import ./changes
import ./galaxies
import ./questionnaires
import ./tree { Path }

pub fn add_routes(edit router: http.Router<Text>) {
  changes.add(edit router, "PUT /known-answers/:galaxy_id/:questionnaire_id", record)
  changes.add(edit router, "DELETE /known-answers/:galaxy_id/:questionnaire_id", remove)
  router.read("GET /known-answers", list)
}

// The path may stop where the scientists are no longer sure.
fn record(scientist: Scientist, edit tx: Tx, galaxy_id: Int, questionnaire_id: Int, path: Path) {
  galaxy = galaxies.find(edit tx, galaxy_id)
  questionnaire = questionnaires.find(edit tx, questionnaire_id)
  if path.answers.is_empty() {
    fail error.with_field(error.bad_request("can't be empty"), "answers")
  }

  _ = questionnaire.tree.value.follow(path) catch misstep {
    fail questionnaires.misstep_error(misstep)
  }

  tx.execute("""
    insert into {access.known_answers(scientist)} (galaxy_id, questionnaire_id, path)
    values ({galaxy.id}, {questionnaire.id}, {json.AsText(path)})
    on conflict (galaxy_id, questionnaire_id) do update set path = excluded.path
    """)
}

fn remove(scientist: Scientist, edit tx: Tx, galaxy_id: Int, questionnaire_id: Int) {
  tx.must_change("""
    delete from {access.known_answers(scientist)}
    where galaxy_id = {galaxy_id} and questionnaire_id = {questionnaire_id}
    """)
}

data Listed is Json, Row { galaxy_id: Int, questionnaire_id: Int, path: json.AsText<Path> }

fn list(scientist: Scientist, paging: owned.Wanted<500>) -> Page<Listed> {
  db.page<Listed>(access.known_answers(scientist), "galaxy_id, questionnaire_id", paging.page())
}
