// The revisions of the questionnaire. Each applies from its start until the next one's, and a later
// one has a higher id. Its questions never change, so a stored vote keeps its meaning.
import error
import json { Json }
import sql { Row }
import server/db { Page, Tx }
import server/http { Anyone, Created }
import server/owned
import server/row
import server/verbs { Verbs }
import ./access { Scientist }
import ./changes
import ./tree { Flaw, Misstep, Question, Tree }

pub fn add_routes(edit router: http.Router<Text>) {
  changes.add(edit router, "POST /questionnaires", add_questionnaire)
  router.read("GET /questionnaires", list_periods)
  router.query("GET /questionnaires/current", show_current)
  router.query("GET /questionnaires/:id", show_questionnaire)

  // This waits for any import or catalog that has written under the questionnaire.
  router.with(
    http.Options { time_limit: 1h },
    group => changes.add(edit group, "DELETE /questionnaires/:id", withdraw),
  )
}

pub data Questionnaire is Row { id: Int, applies_from: Moment, tree: json.AsText<Tree> }

pub fn find(edit tx: Tx, id: Int) -> Questionnaire {
  error.found(tx.find<Questionnaire>(access.questionnaires(), id))
}

// The one that applies at the transaction's `now()`, which also dates whatever it saves.
pub fn current(edit tx: Tx) -> Questionnaire { applying_at(edit tx, none) }

// With no moment, it's the current one.
pub fn applying_at(edit tx: Tx, moment: Moment?) -> Questionnaire {
  found = tx.one<Questionnaire>("""
    select * from {access.questionnaires()} where applies_from <= coalesce({moment}, now())
    order by applies_from desc limit 1
    """)
  found else fail error.conflict("no questionnaire applies yet", code: "no_questionnaire")
}

pub fn trees_before(edit tx: Tx, id: Int) -> Map<Int, Tree> {
  found = tx.all<Questionnaire>("select * from {access.questionnaires()} where id < {id}")
  Map.of(found, each => (each.id, each.tree.value))
}

// Without `applies_from`, it applies at once.
data NewQuestionnaire is Json { applies_from: Moment? = none, questions: List<Question> }
data Added is Json, Row { id: Int, applies_from: Moment }

fn add_questionnaire(scientist: Scientist, edit tx: Tx, new: NewQuestionnaire) -> Created<Added> {
  tree = Tree { questions: new.questions }
  tree.check() catch flaw { fail flaw_error(flaw) }

  added = row.required(tx.execute_one<Added>("""
    insert into {access.questionnaires_to_edit(scientist)} (applies_from, tree)
    values (coalesce({new.applies_from}, now()), {json.AsText(tree)})
    returning id, applies_from
    """))

  // If an import has cast votes that this transaction can't see, locking this makes it run again.
  _ = tx.one<Int>("select id from {access.last_import(scientist)} for update")

  // As a rule of the database's, this would make all the volunteers take turns to vote.
  last_cast_at = row.required(
    tx.one<Moment?>("select max(cast_at) from {access.all_classifications(scientist)}")
  )
  if last_cast_at is some(cast_at) and cast_at >= added.applies_from {
    fail error.conflict("votes have been cast since then", code: "votes_since")
  }

  // A catalog can't change, and its questionnaire has to apply at its date.
  last_published_at =
    row.required(tx.one<Moment?>("select max(published_at) from {access.catalogs()}"))
  if last_published_at is some(published_at) and published_at >= added.applies_from {
    fail error.conflict("a catalog has been published since then", code: "catalog_since")
  }

  Created(added)
}

fn flaw_error(flaw: Flaw) -> error.Error {
  (key, refusal) = match flaw {
    :no_questions => return error.with_field(error.bad_request("can't be empty"), "questions")
    :repeated_question(key) => (key, error.bad_request("is listed twice"))
    :too_few_answers(key) => (key, error.bad_request("needs two answers or more"))
    :repeated_answer(key) => (key, error.bad_request("lists an answer twice"))
    :next_is_not_later(key) => (key, error.bad_request("can only lead to a later question"))
    :unreachable(key) => (key, error.bad_request("isn't reached by any earlier answer"))
  }

  error.with_field(refusal, "questions.{key}")
}

pub fn misstep_error(misstep: Misstep) -> error.Error {
  (key, refusal) = match misstep {
    :unknown_answer(key) => (key, error.bad_request("isn't one of that question's answers"))
    :not_asked(key) => (key, error.bad_request("isn't asked after the other answers"))
    :unanswered(key) => (key, error.bad_request("needs an answer"))
  }

  error.with_field(refusal, "answers.{key}")
}

data Period is Row { id: Int, applies_from: Moment, applies_until: Moment? }
Period is Json { writes_null = true }

fn periods() -> sql.Rows<Period> {
  """
    select id, applies_from, lead(applies_from) over (order by id) as applies_until
    from {access.questionnaires()}
    """
}

fn list_periods(_: Anyone, paging: owned.Wanted<500>) -> Page<Period> {
  db.page<Period>(periods(), "id", paging.page())
}

// A questionnaire, with the time in which it applies.
pub data Term is Row {
  id: Int,
  applies_from: Moment,
  applies_until: Moment?,
  tree: json.AsText<Tree>,
}

pub fn Term.covers(self, moment: Moment) -> Bool {
  @applies_from <= moment and not (@applies_until is some(until) and until <= moment)
}

// This leaves out any id that isn't a questionnaire's.
pub fn terms(edit tx: Tx, ids: [Int]) -> Map<Int, Term> {
  found = tx.all<Term>("""
    select period.*, questionnaire.tree
    from {periods()} period join {access.questionnaires()} on questionnaire.id = period.id
    where period.id = any({ids})
    """)
  Map.of(found, term => (term.id, term))
}

data View is Json { id: Int, applies_from: Moment, questions: List<Question> }

fn Questionnaire.view(self) -> View {
  View { id: @id, applies_from: @applies_from, questions: @tree.value.questions }
}

fn show_current(_: Anyone, edit tx: Tx) -> View { current(edit tx).view() }

fn show_questionnaire(_: Anyone, edit tx: Tx, id: Int) -> View { find(edit tx, id).view() }

// This undoes a mistake, such as a start in the wrong year. The database only lets the latest go,
// and only while nothing has been cast or published under it.
fn withdraw(scientist: Scientist, edit tx: Tx, id: Int) {
  tx.must_change("delete from {access.questionnaires_to_edit(scientist)} where id = {id}")
}
