// Finds an old answer's rivals, and what they could mean under the target. Its rivals are the other
// answers that its volunteer was offered. One that was dropped stands for the answers of the
// question that it led to, which are then rivals too.
import ./chains { AnswerSets, Chains, Source, Step, includes, lists }
import ./tree { Choice, Key, Path, Tree }

pub data OldQuestion { questionnaire: Int, key: Key }

pub fn question_of(from: Source) -> OldQuestion {
  OldQuestion { questionnaire: from.questionnaire, key: from.choice.question }
}

fn OldQuestion.source(self, answer: Key) -> Source {
  Source { questionnaire: @questionnaire, choice: Choice { question: @key, answer } }
}

// The questionnaires before the target, and the chains that lead on from their answers.
pub type Revisions {
  pub readonly chains: Chains,
  linked_answers: Map<OldQuestion, List<Source>>,
  pub readonly trees: Map<Int, Tree>,  // By questionnaire.
}
  claim is_index_of(@linked_answers, @chains.links)

spec fn is_index_of(index: Map<OldQuestion, List<Source>>, links: Map<Source, Step>) -> Bool {
  every asked: OldQuestion {
    every from: Source {
      (index.get(asked) is some(answers) and answers.has(from))
        == (links.has(from) and question_of(from) == asked)
    }
  }
}

fn by_question(links: Map<Source, Step>) -> Map<OldQuestion, List<Source>> {
  claim is_index_of(result, links)

  links.keys().group_by(from => question_of(from))
}

pub fn Revisions.new(take chains: Chains, take trees: Map<Int, Tree>) -> Revisions {
  claim identical(result.chains, old chains) and identical(result.trees, old trees)

  linked_answers = by_question(chains.links)
  Revisions { chains, linked_answers, trees }
}

// Whether some answer to an old question could mean `choice`.
pub spec fn Revisions.reaches(self, asked: OldQuestion, choice: Choice) -> Bool {
  any from: Source {
    question_of(from) == asked and @chains.could_mean(from, choice)
  }
}

spec fn Revisions.is_reach_of(self, reached: AnswerSets, asked: OldQuestion) -> Bool {
  (every choice: Choice { includes(reached, choice) == @reaches(asked, choice) })
    and every question, _ in reached {
      any answer: Key { includes(reached, Choice { question, answer }) }
    }
}

fn Revisions.answers_reached(self, asked: OldQuestion) -> AnswerSets {
  proved require asked.questionnaire < @chains.target
  claim @is_reach_of(result, asked)

  answers = @linked_answers.get(asked) else []
  prove every from: Source {
    every choice: Choice {
      if question_of(from) == asked and @chains.could_mean(from, choice) { answers.has(from) }
    }
  }

  ends = @chains.meaning(answers)
  var reached = Map<Key, Set<Key>>()
  for end in ends {
    invariant every choice: Choice {
      lists(reached, choice) == (ends.has(choice) and not _rest.has(choice))
    }

    invariant every question, _ in reached {
      any answer: Key { lists(reached, Choice { question, answer }) }
    }

    choice = end else continue
    reached.get_or_insert(choice.question, Set()).add(choice.answer)
  }

  Map.of(reached.entry_list(), entry => (entry.key, Frozen.of(entry.value)))
}

// Whether it can mean none of the target's answers.
pub spec fn Revisions.is_dropped(self, from: Source) -> Bool {
  every end: Choice { not @chains.could_mean(from, end) }
}

// Whether a dropped answer to an old question led to the question `next`.
pub spec fn Revisions.drops_into(self, asked: OldQuestion, next: Key) -> Bool {
  @trees.get(asked.questionnaire) is some(tree)
    and tree.question(asked.key) is some(question)
    and any answer in question.answers {
      answer.next == some(next) and @is_dropped(asked.source(answer.key))
    }
}

fn Revisions.after_dropped(self, asked: OldQuestion) -> Set<Key> {
  proved require @trees.has(asked.questionnaire)
  claim every next: Key { result.has(next) == @drops_into(asked, next) }

  question = @trees[asked.questionnaire].question(asked.key)
    else panic("a path's questions are its questionnaire's")
  var found = Set<Key>()
  for at, answer in question.answers {
    invariant every next: Key {
      found.has(next) == any done in question.answers[..at] {
        done.next == some(next) and @is_dropped(asked.source(done.key))
      }
    }

    next = answer.next else continue
    if @chains.meaning([asked.source(answer.key)]).all(end => end is none) { found.add(next) }
  }

  found
}

pub data Reached { answers: AnswerSets, after_dropped: Set<Key> }

// Remembers what each old question's answers reach, from one path to the next. Without it, each
// answer would follow all of its rivals' chains again.
pub type Memory = Map<OldQuestion, Reached>

pub spec fn Revisions.agrees_with(self, memory: Memory) -> Bool {
  every asked, reached in memory {
    @is_reach_of(reached.answers, asked)
      and every next: Key { reached.after_dropped.has(next) == @drops_into(asked, next) }
  }
}

fn Revisions.remember(self, asked: OldQuestion, edit memory: Memory) {
  proved require asked.questionnaire < @chains.target and @trees.has(asked.questionnaire)
  proved require @agrees_with(memory)
  claim @agrees_with(memory)
  claim every other: OldQuestion {
    memory.has(other) == (other == asked or (old memory).has(other))
  }

  if memory.has(asked) { return }
  memory[asked] = Reached { answers: @answers_reached(asked), after_dropped: @after_dropped(asked) }
}

// The old question that's at this position in its questionnaire.
spec fn Revisions.question_at(self, questionnaire: Int, at: Int) -> OldQuestion? {
  tree = try @trees.get(questionnaire)
  OldQuestion { questionnaire, key: (try tree.questions.get(at)).key }
}

// Whether the answers of the question at this position stand for a dropped rival of the path's
// answer to `asked`. They do if the volunteer didn't answer it, and that rival led to it, or a
// dropped answer did that itself stands for one.
spec fn Revisions.stands_in(self, at: Int, asked: OldQuestion, path: Path) -> Bool {
  decreases at
  claim if result {
    any next: Key { @drops_into(asked, next) and not path.answers.has(next) }
  }

  question = @question_at(asked.questionnaire, at) else return false
  not path.answers.has(question.key)
    and (@drops_into(asked, question.key) or any earlier in 0..at {
      @stands_in(earlier, asked, path)
        and @question_at(asked.questionnaire, earlier) is some(before)
        and @drops_into(before, question.key)
    })
}

// Whether the answers of `other` count as rivals of the path's answer to `asked`.
pub spec fn Revisions.has_rivals_in(
  self,
  other: OldQuestion,
  asked: OldQuestion,
  path: Path,
) -> Bool {
  other == asked or any at: Int {
    @stands_in(at, asked, path) and @question_at(asked.questionnaire, at) == some(other)
  }
}

// Those questions, all of which are then in `memory`.
pub fn Revisions.rival_questions(
  self,
  take asked: OldQuestion,
  path: Path,
  edit memory: Memory,
) -> List<OldQuestion> {
  proved require asked.questionnaire < @chains.target and @trees.has(asked.questionnaire)
  proved require @agrees_with(memory)
  claim every other: OldQuestion { result.has(other) == @has_rivals_in(other, old asked, path) }
  claim @agrees_with(memory) and every other in result { memory.has(other) }

  @remember(asked, edit memory)
  if memory[asked].after_dropped.all(next => path.answers.has(next)) { return [asked] }

  // An answer only leads further down the list, so one pass finds them all.
  var found: List<OldQuestion> = [asked], led_to = copy memory[asked].after_dropped
  for at, question in @trees[asked.questionnaire].questions {
    invariant @agrees_with(memory) and every other in found { memory.has(other) }
    invariant every next: Key {
      led_to.has(next)
        == (@drops_into(asked, next) or any earlier in 0..at {
          @stands_in(earlier, asked, path)
            and @question_at(asked.questionnaire, earlier) is some(before)
            and @drops_into(before, next)
        })
    }

    invariant every other: OldQuestion {
      found.has(other)
        == (other == asked or any done in 0..at {
          @stands_in(done, asked, path) and @question_at(asked.questionnaire, done) == some(other)
        })
    }

    if not led_to.has(question.key) or path.answers.has(question.key) { continue }
    skipped = OldQuestion { questionnaire: asked.questionnaire, key: question.key }
    @remember(skipped, edit memory)
    led_to.add_all(memory[skipped].after_dropped)
    found.push(skipped)
  }

  found
}
