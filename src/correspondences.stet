// Scientists record how one questionnaire's answers correspond to a later one's.
import error
import json { Json }
import sql { Row }
import server/db { Tx }
import server/http { Anyone }
import server/verbs { Verbs }
import ./access { Scientist }
import ./chains { Chains, Correspondence }
import ./changes
import ./questionnaires
import ./tree { Choice, Question, Tree }

pub fn add_routes(edit router: http.Router<Text>) {
  changes.add(edit router, "PUT /correspondences/:earlier_id/:later_id", record)
  router.query("GET /correspondences/:earlier_id/:later_id", show)
}

// For each old answer, all the new ones that it could mean.
pub data Links { answers: Map<Choice, List<Choice>> }
pub Links is Json { is_saved = true }

pub data Recorded is Row { earlier_id: Int, later_id: Int, links: json.AsText<Links> }

// Returns the chains for answers that were given under the questionnaire `oldest` or a later one.
pub fn chains_to(edit tx: Tx, target: Int, oldest: Int = 0) -> Chains {
  Chains(target, up_to(edit tx, target, oldest))
}

pub fn up_to(edit tx: Tx, target: Int, oldest: Int = 0) -> List<Correspondence> {
  rows = tx.all<Recorded>("""
    select * from {access.correspondences()} where earlier_id >= {oldest} and later_id <= {target}
    """)
  rows.map(row => {
    Correspondence {
      earlier: row.earlier_id,
      later: row.later_id,
      answers: row.links.value.answers,
    }
  })
}

// This replaces what was recorded for the pair.
fn record(scientist: Scientist, edit tx: Tx, earlier_id: Int, later_id: Int, links: Links) {
  (earlier, later) =
    (questionnaires.find(edit tx, earlier_id), questionnaires.find(edit tx, later_id))
  if earlier.id >= later.id {
    fail error.bad_request("the earlier questionnaire comes first")
  }

  links.check(earlier.tree.value, later.tree.value)

  tx.execute("""
    insert into {access.correspondences_to_edit(scientist)} (earlier_id, later_id, links)
    values ({earlier.id}, {later.id}, {json.AsText(links)})
    on conflict (earlier_id, later_id) do update set links = excluded.links
    """)
}

// Whether it lists all of the question's answers, or none of them.
spec fn Links.is_whole(self, question: Question) -> Bool {
  (every answer in question.answers {
    @answers.has(Choice { question: question.key, answer: answer.key })
  })
    or every answer in question.answers {
      not @answers.has(Choice { question: question.key, answer: answer.key })
    }
}

fn Links.check(self, earlier: Tree, later: Tree) {
  // A link to an answer that doesn't exist would stop every count.
  claim succeeds
    == ((every question in earlier.questions { @is_whole(question) })
      and every choice, onward in @answers {
        earlier.offers(choice) and every next in onward { later.offers(next) }
      })

  for choice, onward in @answers {
    if not earlier.offers(choice) {
      fail about(choice, error.bad_request("isn't in the earlier questionnaire"))
    }

    if not onward.all(next => later.offers(next)) {
      fail about(choice, error.bad_request("lists an answer that isn't in the later questionnaire"))
    }
  }

  // Forgetting one answer would drop its votes and keep its rivals', which skews the labels.
  for question in earlier.questions {
    choices = question.answers.map(answer => Choice { question: question.key, answer: answer.key })
    if not choices.any(choice => @answers.has(choice)) { continue }
    if choices.first_where(choice => not @answers.has(choice)) is some(forgotten) {
      fail about(
        forgotten,
        error.bad_request("has to be listed, as its question's other answers are"),
      )
    }
  }
}

fn about(choice: Choice, take refusal: error.Error) -> error.Error {
  error.with_field(refusal, "answers.{choice}")
}

fn show(_: Anyone, edit tx: Tx, earlier_id: Int, later_id: Int) -> Links {
  found = tx.one<Recorded>("""
    select * from {access.correspondences()}
    where earlier_id = {earlier_id} and later_id = {later_id}
    """)
  error.found(found).links.value
}
