// Checks a batch of an import's rows, and stages those that it doesn't have yet.
import error
import json { Json }
import sql { Row }
import server/db { Tx }
import server/row
import ./access { Scientist }
import ./questionnaires { Term }
import ./tree { Key, Path }
import ./volunteers { Volunteers }

pub data NewRow is Json {
  volunteer_id: Int,
  galaxy_id: Int,
  questionnaire_id: Int,
  cast_at: Moment,
  answers: Map<Key, Key>,
}

// A row as it's stored, until its import is finished.
data Staged is Row {
  import_id: Int,
  volunteer_id: Int,
  cast_at: Moment,
  galaxy_id: Int,
  questionnaire_id: Int,
  path: json.AsText<Path>,
}

fn Staged.key(self) -> (Int, Moment, Int) { (@volunteer_id, @cast_at, @galaxy_id) }

// Returns how many of the rows were new. If any is bad, it names the first and adds none. The
// caller has locked the import.
pub fn add(scientist: Scientist, edit tx: Tx, import_id: Int, sent: [NewRow]) -> Int {
  named = Volunteers(edit tx, sent.map(new => new.volunteer_id))
  rows = sent.map(new => NewRow { ..new, volunteer_id: named.kept_id(new.volunteer_id) })
  project = Project(scientist, edit tx, rows)

  // A key has several rows if they were sent for accounts that have been merged since.
  var seen =
    already_staged(scientist, edit tx, import_id, rows, named).group_by(staged => staged.key())
  var added = List<Staged>()
  for at, new in rows {
    staged = Staged {
      import_id,
      volunteer_id: new.volunteer_id,
      cast_at: new.cast_at,
      galaxy_id: new.galaxy_id,
      questionnaire_id: new.questionnaire_id,
      path: json.AsText(Path { answers: new.answers }),
    }

    if seen.get(staged.key()) is some(earlier) {
      is_resent = earlier.any(other => {
        other.questionnaire_id == new.questionnaire_id and other.path.value.answers == new.answers
      })

      if is_resent { continue }

      fail in_row(
        at,
        about(
          "answers",
          error.bad_request("differ from another row's for that volunteer, galaxy and moment"),
        ),
      )
    }

    project.check(staged) catch refusal { fail in_row(at, refusal) }
    seen[staged.key()] = [staged]
    added.push(staged)
  }

  tx.insert_all(access.import_rows(scientist), added)
}

// This looks under each of a row's volunteer's accounts, and gives what it finds the kept one's id.
// The `limit` has Postgres look each one up, whatever size it takes the table for.
fn already_staged(
  scientist: Scientist,
  edit tx: Tx,
  import_id: Int,
  rows: [NewRow],
  named: Volunteers,
) -> List<Staged> {
  volunteer_ids = rows.map(new => new.volunteer_id)
  moments = rows.map(new => new.cast_at)
  galaxy_ids = rows.map(new => new.galaxy_id)
  account_ids = Set.of(volunteer_ids).keys().flat_map(id => named.of(id).account_ids)
  kept_ids = account_ids.map(id => named.kept_id(id))
  tx.all<Staged>("""
    select found.import_id, sent.volunteer_id, found.cast_at, found.galaxy_id, found.questionnaire_id, found.path
    from unnest({volunteer_ids}::bigint[], {moments}::timestamptz[], {galaxy_ids}::bigint[])
        as sent (volunteer_id, cast_at, galaxy_id)
      join unnest({account_ids}::bigint[], {kept_ids}::bigint[]) as account (id, kept_id)
        on account.kept_id = sent.volunteer_id,
      lateral (select staged.* from {access.import_rows(scientist)} staged
        where staged.import_id = {import_id} and staged.volunteer_id = account.id
          and staged.cast_at = sent.cast_at and staged.galaxy_id = sent.galaxy_id
        limit 1) found
    """)
}

// As much of the project as a batch names.
type Project { now: Moment, accounts: Set<Int>, galaxies: Set<Int>, terms: Map<Int, Term> }

fn Project.new(scientist: Scientist, edit tx: Tx, rows: [NewRow]) -> Project {
  volunteer_ids = rows.map(new => new.volunteer_id)
  galaxy_ids = rows.map(new => new.galaxy_id)
  accounts =
    tx.all<Int>("select id from {access.accounts(scientist)} where id = any({volunteer_ids})")
  galaxies = tx.all<Int>("select id from {access.galaxies()} where id = any({galaxy_ids})")
  Project {
    now: row.required(tx.one<Moment>("select now()")),
    accounts: Set.of(accounts),
    galaxies: Set.of(galaxies),
    terms: questionnaires.terms(edit tx, rows.map(new => new.questionnaire_id)),
  }
}

fn Project.check(self, staged: Staged) {
  claim if succeeds {
    @accounts.has(staged.volunteer_id)
      and @galaxies.has(staged.galaxy_id)
      and staged.cast_at <= @now
  }

  claim if succeeds {
    @terms.get(staged.questionnaire_id) is some(term)
      and term.applies_from <= staged.cast_at
      and (if term.applies_until is some(until) { staged.cast_at < until } else { true })
      and (not term.tree.value.is_sound()
        or term.tree.value.is_path_to(staged.path.value.answers, none))
  }

  if not @accounts.has(staged.volunteer_id) {
    fail about("volunteer_id", error.bad_request("isn't an account"))
  }

  if not @galaxies.has(staged.galaxy_id) {
    fail about("galaxy_id", error.bad_request("isn't a galaxy"))
  }

  if staged.cast_at > @now { fail about("cast_at", error.bad_request("is in the future")) }

  term = @terms.get(staged.questionnaire_id)
    else fail about("questionnaire_id", error.bad_request("isn't a questionnaire"))
  if not term.covers(staged.cast_at) {
    fail about("questionnaire_id", error.bad_request("didn't apply at that moment"))
  }

  term.tree.value.follow_to_end(staged.path.value) catch misstep {
    fail questionnaires.misstep_error(misstep)
  }
}

fn about(field: Str, take refusal: error.Error) -> error.Error { error.with_field(refusal, field) }

fn in_row(at: Int, take refusal: error.Error) -> error.Error {
  about("rows[{at}].{error.field_of(refusal)}", refusal)
}
