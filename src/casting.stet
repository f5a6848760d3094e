// Turns an import's rows into votes and tests. It takes a run of them at a time, so an archive
// needn't fit in memory. Each run finds the earlier ones' votes and tests among those that are
// stored.
import error
import json
import sql { Row }
import tasks
import server/db { Tx }
import ./access { ImportRows, Scientist }
import ./grading { Grader }
import ./locks
import ./past_work { Asked }
import ./questionnaires
import ./replay { History, Pending, Test }
import ./weights { Weight }

const rows_per_run = 2000

// Returns how many rows were cast, and the rest are repeats. The caller has locked the import.
pub fn cast_all(scientist: Scientist, edit tx: Tx, import_id: Int) -> Int {
  // It has to see other imports' tests, and the same merges from start to end.
  locks.exclude_imports_merges_and_catalogs(edit tx)

  spans = tx.all<Span>("""
    select questionnaire_id, min(cast_at) as earliest, max(cast_at) as latest
    from {access.import_rows(scientist)} where import_id = {import_id} group by questionnaire_id
    """)
  check_fit(edit tx, spans)
  move_to_kept_accounts(scientist, edit tx, import_id)

  // Postgres expects each volunteer to have ten accounts, and would compile each run's statement.
  tx.execute("select set_config('jit', 'off', true)")

  grader = Grader(scientist, edit tx, spans.map(span => span.questionnaire_id))

  // A live vote has to wait if this has written the same vote or test, so those who are voting go
  // last.
  voting = tx.all<Int>("""
    select distinct volunteer_id from {access.all_classifications(scientist)} where cast_at > now() - {1h}
    """)

  var imported = 0
  for is_voting in [false, true] {
    rows = access.import_rows(scientist)
      .read_only()
      .where("import_id = {import_id} and (volunteer_id = any({voting})) = {is_voting}")
    var after = (0, Moment.epoch(), 0)
    loop {
      run = read_run(scientist, edit tx, rows, after)
      last = run.last() else break
      match cast_run(scientist, edit tx, grader, run) {
        :stored(votes) => {
          imported += votes
          after = (last.volunteer_id, last.cast_at, last.galaxy_id)
        }
        // `after` stays where it is, so the same run is read again, and now finds that vote.
        :overtaken => {}
      }
    }
  }

  // A questionnaire may have been added meanwhile. Any from here on waits, and then sees these
  // votes.
  tx.must_change("update {access.last_import(scientist)} set finished_at = now()")
  check_fit(edit tx, spans)
  imported
}

// When an import's rows under one questionnaire were cast.
data Span is Row { questionnaire_id: Int, earliest: Moment, latest: Moment }

fn check_fit(edit tx: Tx, spans: [Span]) {
  terms = questionnaires.terms(edit tx, spans.map(span => span.questionnaire_id))
  for span in spans {
    fits = terms.get(span.questionnaire_id) is some(term)
      and term.covers(span.earliest)
      and term.covers(span.latest)
    if not fits {
      fail error.conflict("a row no longer fits the questionnaires", code: "questionnaires_changed")
    }
  }
}

// Puts each volunteer's rows under one account, so that they're read in order. Of any that then
// have the same galaxy and moment, all but one are repeats. Their answers decide which, since the
// order in which they were sent mustn't.
fn move_to_kept_accounts(scientist: Scientist, edit tx: Tx, import_id: Int) {
  (rows, merges) = (access.import_rows(scientist), access.all_merges(scientist))
  tx.execute("""
    insert into {rows} (import_id, volunteer_id, cast_at, galaxy_id, questionnaire_id, path)
    select distinct on (merged.kept_id, sent.cast_at, sent.galaxy_id)
      sent.import_id, merged.kept_id, sent.cast_at, sent.galaxy_id, sent.questionnaire_id, sent.path
    from {rows} sent join {merges} merged on merged.old_id = sent.volunteer_id
    where sent.import_id = {import_id}
    order by merged.kept_id, sent.cast_at, sent.galaxy_id, sent.path
    on conflict (import_id, volunteer_id, cast_at, galaxy_id)
      do update set path = least(import_row.path, excluded.path)
    """)
  tx.execute("""
    delete from {rows}
    where import_id = {import_id} and volunteer_id in (select merged.old_id from {merges} merged)
    """)
}

// One of an import's rows, with all of its volunteer's accounts.
data RunRow is Row { asked: Asked, volunteer_id: Int, cast_at: Moment, path: Text }

// `after` is a volunteer's id, a moment and a galaxy's id.
fn read_run(
  scientist: Scientist,
  edit tx: Tx,
  rows: sql.Rows<ImportRows>,
  after: (Int, Moment, Int),
) -> List<Pending> {
  run: sql.Rows<RunRow> = """
    select sent.*, sent.volunteer_id || merged.old_ids as account_ids
    from (select * from {rows}
        where (volunteer_id, cast_at, galaxy_id) > ({after.0}, {after.1}, {after.2})
        order by volunteer_id, cast_at, galaxy_id limit {rows_per_run}) sent
      left join (select kept_id, array_agg(old_id) as old_ids from {access.all_merges(scientist)}
        group by kept_id) merged on merged.kept_id = sent.volunteer_id
    """
  classified = past_work.with_is_classified(run, access.all_classifications(scientist))
  found = past_work.with_is_tested(classified, access.all_tests(scientist))
  tx.all<Pending>("select * from {found} pending order by volunteer_id, cast_at, galaxy_id")
}

data Vote is Row {
  volunteer_id: Int,
  galaxy_id: Int,
  questionnaire_id: Int,
  cast_at: Moment,
  path: json.AsText<json.RawJson>,
  weight: Weight,
}

// A run is overtaken if a live vote has made one of its rows a repeat, or taken its test, since it
// was read. Then none of it is stored.
type RunEnd = stored(votes: Int) | overtaken

fn cast_run(scientist: Scientist, edit tx: Tx, grader: Grader, run: [Pending]) -> RunEnd {
  rows = replay.without_repeats(run)
  tests = replay.tests_among(rows, row => {
    // Under large questionnaires, a run's grades take seconds, and this core has votes to serve.
    if not tasks.yield_now() { fail error.unavailable("finishing was interrupted") }
    grader.grade(row)
  })

  groups = past_work.with_tests_before(scientist, edit tx, rows)
  history = History(groups.flat_map(group => group.tests) + tests)
  votes = groups.flat_map(group => weigh(group.rows, history))
  tx.savepoint(same => store(scientist, edit same, votes, tests)) catch AlreadyStored(_) {
    return :overtaken
  }

  :stored(votes.size)
}

fn weigh(rows: [Pending], history: History) -> List<Vote> {
  rows.map(row => Vote {
    volunteer_id: row.volunteer_id,
    galaxy_id: row.galaxy_id,
    questionnaire_id: row.questionnaire_id,
    cast_at: row.cast_at,
    path: json.AsText(json.RawJson.read_json(row.path) else panic("it was read from jsonb")),
    weight: history.weight_of(row),
  })
}

data AlreadyStored {}

fn store(scientist: Scientist, edit tx: Tx, votes: [Vote], tests: [Test]) {
  cast = tx.insert_all_new_and_count(
    access.classifications_to_import(scientist),
    "volunteer_id, galaxy_id, questionnaire_id",
    votes,
  )
  graded =
    tx.insert_all_new_and_count(access.tests_to_import(scientist), "volunteer_id, galaxy_id", tests)
  if cast < votes.size or graded < tests.size { fail AlreadyStored {} }
}
