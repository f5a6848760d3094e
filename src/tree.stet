// A questionnaire's branching questions, and the paths through them.
import json { Json }

// Names a question within its questionnaire, or an answer within its question.
pub type Key = Text
  where 1 <= it.size <= 40 and it.bytes.all(b => b is 'a'..='z' | '0'..='9' | '_'),
    "must be 1 to 40 lower-case letters, digits or underscores"

pub type Wording = Text where 1 <= it.char_count() <= 500

// `next` is the question that this answer leads to. Without one, the path ends.
pub data Answer is Json { key: Key, text: Wording, next: Key? = none }
pub data Question is Json { key: Key, text: Wording, answers: List<Answer> }

// Every path begins at the first question.
pub data Tree { questions: List<Question> }
pub Tree is Json { is_saved = true }

// An answer and its question, written as "shape.disk".
pub data Choice { question: Key, answer: Key }

pub Choice is Shown {
  fn text(self) -> Text { "{@question}.{@answer}" }
}

pub Choice is FromText {
  misfit = "must be a question's key, a dot and an answer's key"

  fn read(text: Str) -> Choice? {
    (question, answer) = text.cut('.')
    Choice { question: try Key.of(question), answer: try Key.of(try answer) }
  }
}

// Someone's answers about one galaxy, by question.
pub data Path { answers: Map<Key, Key> }
pub Path is Json { is_saved = true }

pub fn Tree.question(self, key: Str) -> read Question? {
  @questions.first_where(question => question.key == key)
}

pub fn Question.answer(self, key: Str) -> read Answer? {
  @answers.first_where(answer => answer.key == key)
}

pub fn Tree.offers(self, choice: Choice) -> Bool {
  @question(choice.question) is some(question) and question.answer(choice.answer) is not none
}

// Each case but the first holds the key of the question at fault.
pub type Flaw =
  | no_questions
  | repeated_question(Key)
  | too_few_answers(Key)
  | repeated_answer(Key)
  | next_is_not_later(Key)
  | unreachable(Key)

// An answer may only lead to a question further down the list, so no path can loop.
pub fn Tree.check(self) {
  first = @questions.first() else fail Flaw.no_questions
  var reachable = Set.of([first.key])
  for at, question in @questions {
    later = @questions[at + 1..]
    if later.any(other => other.key == question.key) { fail Flaw.repeated_question(question.key) }
    if not reachable.has(question.key) { fail Flaw.unreachable(question.key) }
    if question.answers.size < 2 { fail Flaw.too_few_answers(question.key) }

    var seen = Set<Key>()
    for answer in question.answers {
      if seen.has(answer.key) { fail Flaw.repeated_answer(question.key) }
      seen.add(answer.key)
      next = answer.next else continue
      if not later.any(other => other.key == next) { fail Flaw.next_is_not_later(question.key) }
      reachable.add(next)
    }
  }
}

// Each case holds the key of the question at fault.
pub type Misstep = unknown_answer(Key) | not_asked(Key) | unanswered(Key)

// Checks that the answers follow the branches from the first question, though they may stop early.
// Returns the question that would come next.
pub fn Tree.follow(self, path: Path) -> Key? {
  var due: Key? = @questions.first()?.key, asked = Set<Key>()
  for question in @questions {
    if due != some(question.key) { continue }
    chosen = path.answers.get(question.key) else break
    answer = question.answer(chosen) else fail Misstep.unknown_answer(question.key)
    asked.add(question.key)
    due = answer.next
  }

  for key, _ in path.answers {
    if not asked.has(key) { fail Misstep.not_asked(key) }
  }

  due
}

pub fn Tree.follow_to_end(self, path: Path) {
  if @follow(path) is some(due) { fail Misstep.unanswered(due) }
}
