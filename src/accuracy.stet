// Tests volunteers on galaxies with known answers, and keeps the results that their weights rest
// on. Tests go in order of time, and then of galaxy id.
import error
import json { Json }
import sql { Row }
import server/db { Page, Tx }
import server/http { SignedIn }
import server/owned
import server/verbs { Verbs }
import ./access { Scientist }
import ./grading
import ./tree { Path }
import ./volunteers { Volunteer, Volunteers }
import ./weights { Weight }

// A volunteer isn't shown their weight, since its changes would give the tests away.
pub fn add_routes(edit router: http.Router<Text>) {
  router.query("GET /accounts/:id/tests", list_tests)
}

pub data Test is Row { id: Int, galaxy_id: Int, taken_at: Moment, passed: Bool }

// A galaxy tests a volunteer once. So if it tested several of their accounts before those were
// merged, only the first counts, and a repeat can't raise their weight.
pub fn counted_tests(volunteer: Volunteer) -> sql.Rows<Test> {
  stored = access.tests_of(volunteer)
  if not volunteer.is_merged() {
    return "select id, galaxy_id, taken_at, passed from {stored}"
  }

  """
    select distinct on (galaxy_id) id, galaxy_id, taken_at, passed from {stored}
    order by galaxy_id, taken_at, id
    """
}

// The results of the volunteer's latest tests, from the oldest on.
pub fn recent_results(volunteer: Volunteer, edit tx: Tx) -> List<Bool> {
  newest_first = tx.all<Bool>("""
    select passed from {counted_tests(volunteer)} test
    order by taken_at desc, galaxy_id desc limit {weights.tests_remembered}
    """)
  newest_first.reversed()
}

// Records a test if the galaxy has known answers, and hasn't tested this volunteer before.
pub fn test_if_known(
  caller: SignedIn<Text>,
  volunteer: Volunteer,
  edit tx: Tx,
  galaxy_id: Int,
  questionnaire_id: Int,
  path: Path,
) {
  passed = grading.grade_vote(edit tx, galaxy_id, questionnaire_id, path) else return

  // The unique key only covers one account.
  if volunteer.is_merged()
      and tx.one<Int>(
        "select id from {counted_tests(volunteer)} test where galaxy_id = {galaxy_id}"
      ) is not none {
    return
  }

  tx.execute("""
    insert into {access.own_tests(caller)} (galaxy_id, passed) values ({galaxy_id}, {passed})
    on conflict (volunteer_id, galaxy_id) do nothing
    """)
}

data View is Json { id: Int, galaxy_id: Int, taken_at: Moment, passed: Bool, weight_after: Weight }

// The newest comes first, and has the weight of the volunteer's next vote. The weights aren't
// stored, since an earlier test may be added at any time.
fn list_tests(scientist: Scientist, edit tx: Tx, id: Int, paging: owned.Wanted<500>) -> Page<View> {
  _ = error.found(tx.one<Int>("select id from {access.accounts(scientist)} where id = {id}"))
  tests = counted_tests(Volunteers(edit tx, [id]).of(id))
  page = tx.page<Test>(tests, "taken_at desc, galaxy_id desc", paging.page())
  oldest = page.items.last() else return Page { items: [], next: page.next }
  earlier = tx.all<Bool>("""
    select passed from {tests} test
    where (taken_at, galaxy_id) < ({oldest.taken_at}, {oldest.galaxy_id})
    order by taken_at desc, galaxy_id desc limit {weights.tests_remembered}
    """)

  var results = earlier.reversed(), views = List<View>()
  for test in reverse page.items {
    results.push(test.passed)
    views.push(View {
      id: test.id,
      galaxy_id: test.galaxy_id,
      taken_at: test.taken_at,
      passed: test.passed,
      weight_after: weights.weight_after(results),
    })
  }

  Page { items: views.reversed(), next: page.next }
}
