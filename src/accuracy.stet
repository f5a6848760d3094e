// Tests volunteers on galaxies with known answers, and keeps the results that their weights rest
// on. Tests go in order of time, and then of galaxy id.
import error
import json { Json }
import server/db { Page, Tx }
import server/http { SignedIn }
import server/owned
import server/verbs { Verbs }
import ./access { Scientist }
import ./grading
import ./past_work { CountedTest }
import ./tree { Path }
import ./volunteers { Volunteer, Volunteers }
import ./weights { Weight }

// A volunteer isn't shown their weight, since its changes would give the tests away.
pub fn add_routes(edit router: http.Router<Text>) {
  router.query("GET /accounts/:id/tests", list_tests)
}

// Records a test if the galaxy has known answers, and hasn't tested this volunteer before.
pub fn test_if_known(
  caller: SignedIn<Text>,
  volunteer: Volunteer,
  edit tx: Tx,
  galaxy_id: Int,
  questionnaire_id: Int,
  path: Path,
) {
  known = grading.known_path(edit tx, galaxy_id, questionnaire_id) else return
  if past_work.would_repeat_test(volunteer, edit tx, galaxy_id) { return }

  passed = known.grade_vote(edit tx, questionnaire_id, path) else return
  tx.execute("""
    insert into {access.own_tests(caller)} (galaxy_id, passed) values ({galaxy_id}, {passed})
    on conflict (volunteer_id, galaxy_id) do nothing
    """)
}

data View is Json { id: Int, galaxy_id: Int, taken_at: Moment, passed: Bool, weight_after: Weight }

// The newest comes first, and has the weight of the volunteer's next vote. The weights aren't
// stored, since an earlier test may be added at any time.
fn list_tests(scientist: Scientist, edit tx: Tx, id: Int, paging: owned.Wanted<500>) -> Page<View> {
  _ = error.found(tx.one<Int>("select id from {access.accounts(scientist)} where id = {id}"))
  tests = past_work.counted_tests(Volunteers(edit tx, [id]).of(id))
  page = tx.page<CountedTest>(tests, "taken_at desc, galaxy_id desc", paging.page())
  oldest = page.items.last() else return Page { items: [], next: page.next }
  earlier = tx.all<Bool>("""
    select passed from {tests} test
    where (taken_at, galaxy_id) < ({oldest.taken_at}, {oldest.galaxy_id})
    order by taken_at desc, galaxy_id desc limit {weights.tests_remembered}
    """)

  var results = earlier.reversed(), views = List<View>()
  for test in reverse page.items {
    results.push(test.passed)
    views.push(View {
      id: test.id,
      galaxy_id: test.galaxy_id,
      taken_at: test.taken_at,
      passed: test.passed,
      weight_after: weights.weight_after(results),
    })
  }

  Page { items: views.reversed(), next: page.next }
}
