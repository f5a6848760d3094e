// A classification is one volunteer's path through a questionnaire, for one galaxy. Each of its
// answers is a vote.
import error
import json { Json }
import sql { Row }
import server/db { Page, Tx }
import server/http { Created, SignedIn }
import server/owned
import server/verbs { Verbs }
import ./access
import ./accuracy
import ./changes
import ./galaxies
import ./past_work
import ./questionnaires
import ./tree { Key, Path }
import ./volunteers
import ./weights

pub fn add_routes(edit router: http.Router<Text>) {
  // A vote waits for an import that's finishing, if that has written the same vote or test.
  router.with(
    http.Options { time_limit: 5m },
    group => changes.add(edit group, "POST /classifications", classify),
  )
  router.query("GET /classifications", list_own)
}

data NewClassification is Json { galaxy_id: Int, questionnaire_id: Int, answers: Map<Key, Key> }
data Added is Json, Row { id: Int, cast_at: Moment }

fn classify(caller: SignedIn<Text>, edit tx: Tx, new: NewClassification) -> Created<Added> {
  volunteer = volunteers.signed_in(caller, edit tx)
  galaxy = galaxies.find(edit tx, new.galaxy_id)

  // The same keys may mean something else by now, so answers to an older form aren't taken.
  questionnaire = questionnaires.current(edit tx)
  if new.questionnaire_id != questionnaire.id {
    fail error.conflict("that questionnaire doesn't apply now", code: "not_current")
  }

  path = Path { answers: new.answers }
  questionnaire.tree.value.follow_to_end(path) catch misstep {
    fail questionnaires.misstep_error(misstep)
  }

  if past_work.would_repeat_vote(volunteer, edit tx, galaxy.id, questionnaire.id) {
    fail already_classified()
  }

  // It's weighed before it's graded, so a test never changes the weight of its own votes.
  weight = weights.weight_after(past_work.recent_results(volunteer, edit tx))
  added = tx.execute_one<Added>("""
    insert into {access.own_classifications(caller)} (galaxy_id, questionnaire_id, path, weight)
    values ({galaxy.id}, {questionnaire.id}, {json.AsText(path)}, {weight})
    on conflict (volunteer_id, galaxy_id, questionnaire_id) do nothing returning id, cast_at
    """)
    else fail already_classified()

  accuracy.test_if_known(caller, volunteer, edit tx, galaxy.id, questionnaire.id, path)
  Created(added)
}

fn already_classified() -> error.Error {
  error.conflict("you've classified it already", code: "already_classified")
}

data Classification is Json, Row {
  id: Int,
  galaxy_id: Int,
  questionnaire_id: Int,
  cast_at: Moment,
  path: json.AsText<Path>,
}

fn list_own(
  caller: SignedIn<Text>,
  edit tx: Tx,
  paging: owned.Wanted<500>,
) -> Page<Classification> {
  volunteer = volunteers.signed_in(caller, edit tx)

  // A plan that's made for any account may go through everyone's rows in order of id.
  _ = tx.one<Text>("select set_config('plan_cache_mode', 'force_custom_plan', true)")
  tx.page<Classification>(access.classifications_to_list(volunteer), "id", paging.page())
}
