// A questionnaire's branching questions, and the paths through them.
import json { Json }

// Names a question within its questionnaire, or an answer within its question.
pub type Key = Text
  where 1 <= it.size <= 40 and it.bytes.all(b => b is 'a'..='z' | '0'..='9' | '_'),
    "must be 1 to 40 lower-case letters, digits or underscores"

pub type Wording = Text where 1 <= it.char_count() <= 500

// `next` is the question that this answer leads to. Without one, the path ends.
pub data Answer is Json { key: Key, text: Wording, next: Key? = none }
pub data Question is Json { key: Key, text: Wording, answers: List<Answer> }

// Every path begins at the first question.
pub data Tree { questions: List<Question> }
pub Tree is Json { is_saved = true }

// An answer and its question, written as "shape.disk".
pub data Choice { question: Key, answer: Key }

pub Choice is Shown {
  fn text(self) -> Text { "{@question}.{@answer}" }
}

pub Choice is FromText {
  misfit = "must be a question's key, a dot and an answer's key"

  fn read(text: Str) -> Choice? {
    (question, answer) = text.cut('.')
    Choice { question: try Key.of(question), answer: try Key.of(try answer) }
  }
}

// Someone's answers about one galaxy, by question.
pub data Path { answers: Map<Key, Key> }
pub Path is Json { is_saved = true }

pub fn Tree.question(self, key: Str) -> read Question? {
  @questions.first_where(question => question.key == key)
}

pub fn Question.answer(self, key: Str) -> read Answer? {
  @answers.first_where(answer => answer.key == key)
}

pub fn Tree.offers(self, choice: Choice) -> Bool {
  claim if @is_sound() {
    result == any question in @questions {
      question.key == choice.question and question.has_answer(choice.answer)
    }
  }

  @question(choice.question) is some(question) and question.answer(choice.answer) is not none
}

// Each case but the first holds the key of the question at fault.
pub type Flaw =
  | no_questions
  | repeated_question(Key)
  | too_few_answers(Key)
  | repeated_answer(Key)
  | next_is_not_later(Key)
  | unreachable(Key)

pub spec fn Question.has_answer(self, key: Key) -> Bool {
  any answer in @answers { answer.key == key }
}

spec fn Question.has_distinct_answers(self) -> Bool {
  every i in 0..@answers.size {
    every j in 0..i { @answers[i].key != @answers[j].key }
  }
}

spec fn Question.can_lead_to(self, key: Key) -> Bool {
  any answer in @answers { answer.next == some(key) }
}

pub spec fn Tree.has_question_after(self, at: Int, key: Key) -> Bool {
  any later in 0..@questions.size { at < later and @questions[later].key == key }
}

spec fn Tree.is_sound_at(self, at: Int) -> Bool {
  question = @questions.get(at) else return false
  not @has_question_after(at, question.key)
    and (at == 0 or any earlier in 0..at { @questions[earlier].can_lead_to(question.key) })
    and question.answers.size >= 2
    and question.has_distinct_answers()
    and every answer in question.answers {
      if answer.next is some(next) { @has_question_after(at, next) }
    }
}

// Keys aren't repeated, and every question can be reached and offers a choice. An answer may only
// lead to a question further down the list, so no path can loop.
pub spec fn Tree.is_sound(self) -> Bool {
  @questions.size > 0 and every at in 0..@questions.size { @is_sound_at(at) }
}

pub fn Tree.check(self) {
  claim succeeds == @is_sound()

  first = @questions.first() else fail Flaw.no_questions
  var reachable = Set.of([first.key])
  for at, question in @questions {
    invariant every done in 0..at { @is_sound_at(done) }
    invariant every key: Key {
      reachable.has(key)
        == (key == first.key or any done in 0..at { @questions[done].can_lead_to(key) })
    }

    later = @questions[at + 1..]
    prove every key: Key {
      later.any(other => other.key == key) == @has_question_after(at, key)
    }

    if later.any(other => other.key == question.key) { fail Flaw.repeated_question(question.key) }
    if not reachable.has(question.key) { fail Flaw.unreachable(question.key) }
    if question.answers.size < 2 { fail Flaw.too_few_answers(question.key) }

    var seen = Set<Key>()
    for i, answer in question.answers {
      invariant every key: Key {
        seen.has(key) == any j in 0..i { question.answers[j].key == key }
      }

      invariant every j in 0..i {
        every k in 0..j { question.answers[j].key != question.answers[k].key }
      }

      invariant every j in 0..i {
        if question.answers[j].next is some(next) { @has_question_after(at, next) }
      }

      invariant every key: Key {
        reachable.has(key)
          == (key == first.key
            or (any done in 0..at { @questions[done].can_lead_to(key) })
            or any j in 0..i { question.answers[j].next == some(key) })
      }

      if seen.has(answer.key) { fail Flaw.repeated_answer(question.key) }
      seen.add(answer.key)
      next = answer.next else continue
      if not later.any(other => other.key == next) { fail Flaw.next_is_not_later(question.key) }
      reachable.add(next)
    }
  }
}

// Each case holds the key of the question at fault.
pub type Misstep = unknown_answer(Key) | not_asked(Key) | unanswered(Key)

// Whether the path begins at the first question, and each answer leads to the next one given, up to
// the question `end`. That's none if the last answer leads nowhere.
pub spec fn Tree.is_path_to(self, answers: Map<Key, Key>, end: Key?) -> Bool {
  (every key: Key {
    @asks(answers, key) == (answers.has(key) or end == some(key))
  })
    and (if end is some(key) { not answers.has(key) } else { true })
    and every key, chosen in answers {
      any question in @questions { question.key == key and question.has_answer(chosen) }
    }
}

// Whether `key` is the first question, or one of the answers leads to it.
pub spec fn Tree.asks(self, answers: Map<Key, Key>, key: Key) -> Bool {
  @questions.first()?.key == some(key) or any question in @questions {
    any answer in question.answers {
      answers.get(question.key) == some(answer.key) and answer.next == some(key)
    }
  }
}

// Checks that the answers follow the branches from the first question, though they may stop early.
// Returns the question that would come next.
pub fn Tree.follow(self, path: Path) -> Key? {
  claim if @is_sound() and succeeds { @is_path_to(path.answers, result) }

  var due: Key? = @questions.first()?.key, asked = Set<Key>()
  for at, question in @questions {
    invariant if @is_sound() and due is some(key) { @has_question_after(at - 1, key) }
    invariant every key in asked {
      path.answers.get(key) is some(chosen) and any done in 0..at {
        @questions[done].key == key and @questions[done].has_answer(chosen)
      }
    }

    invariant if @is_sound() {
      every key: Key {
        (asked.has(key) or due == some(key))
          == (@questions.first()?.key == some(key) or any q in @questions {
            asked.has(q.key) and any answer in q.answers {
              path.answers.get(q.key) == some(answer.key) and answer.next == some(key)
            }
          })
      }
    }

    if due != some(question.key) { continue }
    chosen = path.answers.get(question.key) else break
    answer = question.answer(chosen) else fail Misstep.unknown_answer(question.key)
    asked.add(question.key)
    due = answer.next
  }

  for key, _ in path.answers {
    if not asked.has(key) { fail Misstep.not_asked(key) }
  }

  due
}

pub fn Tree.follow_to_end(self, path: Path) {
  claim if @is_sound() and succeeds { @is_path_to(path.answers, none) }

  if @follow(path) is some(due) { fail Misstep.unanswered(due) }
}
