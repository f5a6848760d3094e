// A classification is one volunteer's path through a questionnaire, for one galaxy. Each of its
// answers is a vote.
import backoff
import error
import json { Json }
import sql { Row }
import server/db { Page, Tx }
import server/http { Created, SignedIn }
import server/owned
import server/repeats
import server/verbs { Verbs }
import ./access
import ./accuracy
import ./galaxies
import ./questionnaires
import ./tree { Key, Path }
import ./weights

pub fn add_routes(edit router: http.Router<Text>) {
  router.with(
    http.Options { time_limit: 5m },
    group => group.writes(classify_route, classify_patiently),
  )
  router.read("GET /classifications", list_own)
}

data NewClassification is Json { galaxy_id: Int, questionnaire_id: Int, answers: Map<Key, Key> }
data Added is Json, Row { id: Int, cast_at: Moment }

data Inputs { new: NewClassification }

const classify_route =
  http.plan<http.Writes, Text, SignedIn<Text>>("POST /classifications", [], http.taken_by<Inputs>)

const lock_not_available: Str = "55P03"

// This does what `router.change` would, but tries again if it meets a lock. An import that's
// finishing may have written the same vote or test. Waiting for that inside the transaction could
// use up the connections that other volunteers need, or deadlock with the import and have it start
// over.
fn classify_patiently(call: http.Call<SignedIn<Text>>) -> http.Response {
  key = repeats.key_sent(call)
  backoff.retry(
    () => verbs.change_once<http.Router<Text>, SignedIn<Text>, Inputs, Created<Added>, error.Error>(
      call,
      key,
      :optional,
      (volunteer, tx) => {
        tx.execute("select set_config('lock_timeout', '100ms', true)")
        classify(volunteer, edit tx, call.inputs<Inputs>().new)
      },
    ),
    should_retry: e => e.code == lock_not_available,
    max_attempts: Int.max_value(),
    max_delay: 2s,
  )
}

fn classify(volunteer: SignedIn<Text>, edit tx: Tx, new: NewClassification) -> Created<Added> {
  galaxy = galaxies.find(edit tx, new.galaxy_id)

  // The same keys may mean something else by now, so answers to an older form aren't taken.
  questionnaire = questionnaires.current(edit tx)
  if new.questionnaire_id != questionnaire.id {
    fail error.conflict("that questionnaire doesn't apply now", code: "not_current")
  }

  path = Path { answers: new.answers }
  questionnaire.tree.value.follow_to_end(path) catch misstep {
    fail questionnaires.misstep_error(misstep)
  }

  // It's weighed before it's graded, so a test never changes the weight of its own votes.
  weight = weights.weight_after(accuracy.recent_results(volunteer, edit tx))
  added = tx.execute_one<Added>("""
    insert into {access.own_classifications(volunteer)} (galaxy_id, questionnaire_id, path, weight)
    values ({galaxy.id}, {questionnaire.id}, {json.AsText(path)}, {weight})
    on conflict (volunteer_id, galaxy_id, questionnaire_id) do nothing returning id, cast_at
    """)
    else fail error.conflict("you've classified it already", code: "already_classified")

  accuracy.test_if_known(volunteer, edit tx, galaxy.id, questionnaire.id, path)
  Created(added)
}

data Classification is Json, Row {
  id: Int,
  galaxy_id: Int,
  questionnaire_id: Int,
  cast_at: Moment,
  path: json.AsText<Path>,
}

fn list_own(volunteer: SignedIn<Text>, paging: owned.Wanted<500>) -> Page<Classification> {
  db.page<Classification>(access.own_classifications(volunteer), "id", paging.page())
}
