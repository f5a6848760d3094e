// What answers under an old questionnaire mean under a later one, the target.
import ./chains { AnswerSets, Chains, Meaning, Source, includes, lists, sources }
import ./rivals { Memory, OldQuestion, Revisions, question_of }
import ./tree { Choice, Key, Path, Tree }

// What a volunteer said about one of the target's questions. An ambiguous vote supports no answer.
pub type Vote = supports(Key) | ambiguous(Open)

// The answers that an ambiguous vote leaves open. It's `all_but` if the volunteer only turned some
// down, and those are shared, since everyone who answered the same old question may have the same.
pub type Open = only(Set<Key>) | all_but(Frozen<Set<Key>>)

pub fn Open.has(self, answer: Key) -> Bool {
  match self {
    :only(answers) => answers.has(answer)
    :all_but(answers) => not answers.has(answer)
  }
}

spec fn Vote.is_for(self, answer: Key) -> Bool { self is :supports(chosen) and chosen == answer }

spec fn can_only_be(meaning: Meaning, choice: Choice) -> Bool {
  every end: Choice? { meaning.has(end) == (end == some(choice)) }
}

fn only_choice(meaning: Meaning) -> Choice? {
  claim every choice: Choice { (result == some(choice)) == can_only_be(meaning, choice) }

  ends = meaning.keys()
  prove every choice: Choice {
    if can_only_be(meaning, choice) { ends.has(some(choice)) }
  }

  first = try ends.first()
  if ends.all(end => end == first) { first } else { none }
}

spec fn is_rival(end: Choice?, choice: Choice) -> Bool {
  end is some(other) and other.question == choice.question and other.answer != choice.answer
}

// Whether all that an answer could mean are other answers to the question of `choice`.
fn contradicts(meaning: Meaning, choice: Choice) -> Bool {
  claim result == every end in meaning { is_rival(end, choice) }

  meaning.all(end => end is some(other) and other.question == choice.question and other != choice)
}

spec fn is_unrivaled(certain: [Choice], meanings: [Meaning], choice: Choice) -> Bool {
  certain.has(choice) and every meaning in meanings {
    any end in meaning { not is_rival(end, choice) }
  }
}

// Whether an answer could mean a rival of `choice`, and can't mean `choice` itself.
fn rules_out(meaning: Meaning, choice: Choice) -> Bool {
  claim result == (not meaning.has(choice) and any end in meaning { is_rival(end, choice) })

  not meaning.has(choice)
    and meaning.any(end => end is some(other) and other.question == choice.question)
}

spec fn is_left_open(meanings: [Meaning], choice: Choice) -> Bool {
  every meaning in meanings {
    meaning.has(choice) or every end in meaning { not is_rival(end, choice) }
  }
}

// Several old questions may have been merged into this one. They still make one vote, which is
// ambiguous if they disagree.
fn vote_on(question: Key, certain: [Choice], meanings: [Meaning], possible: Set<Key>) -> Vote {
  proved require every choice in certain {
    any meaning in meanings { can_only_be(meaning, choice) }
  }

  claim every answer: Key {
    result.is_for(answer) == is_unrivaled(certain, meanings, Choice { question, answer })
  }

  claim if result is :ambiguous(answers) {
    answers is :only(_) and every answer: Key {
      answers.has(answer)
        == (possible.has(answer) and is_left_open(meanings, Choice { question, answer }))
    }
  }

  if certain.first_where(choice => choice.question == question) is some(first)
      and not meanings.any(meaning => contradicts(meaning, first)) {
    return :supports(first.answer)
  }

  :ambiguous(:only(possible.filter(answer => {
    choice = Choice { question, answer }
    not meanings.any(meaning => rules_out(meaning, choice))
  })))
}

// The votes that answers with these meanings cast, by the target's question.
fn votes_from(meanings: [Meaning]) -> Map<Key, Vote> {
  claim every choice: Choice {
    is_supported(result, choice)
      == ((any meaning in meanings { can_only_be(meaning, choice) }) and every meaning in meanings {
        any end in meaning { not is_rival(end, choice) }
      })
  }

  claim every choice: Choice {
    if any meaning in meanings { meaning.has(choice) } { result.has(choice.question) }
  }

  claim every question, _ in result {
    any answer: Key {
      any meaning in meanings { meaning.has(Choice { question, answer }) }
    }
  }

  claim every choice: Choice {
    if result.get(choice.question) is some(:ambiguous(answers)) {
      answers.has(choice.answer)
        == (is_left_open(meanings, choice) and any meaning in meanings { meaning.has(choice) })
    }
  }

  claim every _, vote in result { vote is not :ambiguous(:all_but(_)) }

  var certain = List<Choice>(), possible = Map<Key, Set<Key>>()
  for at, meaning in meanings {
    invariant every choice: Choice {
      certain.has(choice) == any i in 0..at { can_only_be(meanings[i], choice) }
    }

    invariant every choice: Choice {
      lists(possible, choice) == any i in 0..at { meanings[i].has(choice) }
    }

    invariant every question, _ in possible {
      any answer: Key { lists(possible, Choice { question, answer }) }
    }

    for end in meaning {
      invariant every choice: Choice {
        lists(possible, choice)
          == ((any i in 0..at { meanings[i].has(choice) })
            or (meaning.has(choice) and not _rest.has(choice)))
      }

      invariant every question, _ in possible {
        any answer: Key { lists(possible, Choice { question, answer }) }
      }

      choice = end else continue
      possible.get_or_insert(choice.question, Set()).add(choice.answer)
    }

    if only_choice(meaning) is some(choice) { certain.push(choice) }
  }

  var votes = Map<Key, Vote>()
  for question, answers in possible {
    invariant every done: Key {
      votes.has(done) == (possible.has(done) and not _rest.has(done))
    }

    invariant every done, vote in votes {
      every answer: Key {
        vote.is_for(answer) == is_unrivaled(certain, meanings, Choice { question: done, answer })
      }
    }

    invariant every choice: Choice {
      if votes.get(choice.question) is some(:ambiguous(listed)) {
        listed.has(choice.answer) == (lists(possible, choice) and is_left_open(meanings, choice))
      }
    }

    invariant every _, vote in votes { vote is not :ambiguous(:all_but(_)) }

    votes[question] = vote_on(question, certain, meanings, answers)
  }

  prove every choice: Choice {
    is_supported(votes, choice) == is_unrivaled(certain, meanings, choice)
  }

  votes
}

spec fn is_supported(votes: Map<Key, Vote>, choice: Choice) -> Bool {
  votes.get(choice.question) is some(vote) and vote.is_for(choice.answer)
}

// Whether one of the given answers could mean `choice`.
spec fn is_possible(chains: Chains, given: [Source], choice: Choice) -> Bool {
  any from in given { chains.could_mean(from, choice) }
}

// Whether one of the given answers can mean `choice` and nothing else.
spec fn is_implied(chains: Chains, given: [Source], choice: Choice) -> Bool {
  any from in given {
    every end: Choice? { chains.could_mean(from, end) == (end == some(choice)) }
  }
}

// Whether one of the given answers can mean nothing but rivals of `choice`.
spec fn is_contradicted(chains: Chains, given: [Source], choice: Choice) -> Bool {
  any from in given {
    every end: Choice? {
      if chains.could_mean(from, end) { is_rival(end, choice) }
    }
  }
}

// Whether one of the given answers could mean a rival of `choice`, and can't mean `choice` itself.
spec fn is_ruled_out(chains: Chains, given: [Source], choice: Choice) -> Bool {
  any from in given {
    not chains.could_mean(from, choice)
      and any end: Choice? { chains.could_mean(from, end) and is_rival(end, choice) }
  }
}

// Whether `from` can mean no answer to the question of `choice`, while an answer to the old
// question `other` could mean `choice`.
spec fn passes_over(
  revisions: Revisions,
  from: Source,
  other: OldQuestion,
  choice: Choice,
) -> Bool {
  revisions.reaches(other, choice) and every answer: Key {
    not revisions.chains.could_mean(from, Choice { question: choice.question, answer })
  }
}

// The same, for any of the rivals of the path's answer `from`.
spec fn turns_down(revisions: Revisions, path: Path, from: Source, choice: Choice) -> Bool {
  any other: OldQuestion {
    revisions.has_rivals_in(other, question_of(from), path)
      and passes_over(revisions, from, other, choice)
  }
}

spec fn is_turned_down(revisions: Revisions, path: Path, given: [Source], choice: Choice) -> Bool {
  any from in given { turns_down(revisions, path, from, choice) }
}

// Whether one of the given answers was dropped, and turns down any of this question's.
spec fn is_written_off(revisions: Revisions, path: Path, given: [Source], question: Key) -> Bool {
  any from in given {
    revisions.is_dropped(from) and any answer: Key {
      turns_down(revisions, path, from, Choice { question, answer })
    }
  }
}

spec fn leaves_open(votes: Map<Key, Vote>, choice: Choice) -> Bool {
  votes.get(choice.question) is some(:ambiguous(answers)) and answers.has(choice.answer)
}

// Whether the votes so far say nothing of a question, other than by turning answers down.
spec fn is_wide_open(votes: Map<Key, Vote>, question: Key) -> Bool {
  votes.get(question) is none | some(:ambiguous(:all_but(_)))
}

spec fn is_still_open(votes: Map<Key, Vote>, choice: Choice) -> Bool {
  not votes.has(choice.question) or leaves_open(votes, choice)
}

// Whether `after` is what's left of the votes `before`, once some answers are turned down and some
// questions written off.
spec fn is_narrowed(
  before: Map<Key, Vote>,
  after: Map<Key, Vote>,
  is_turned_down: fn(Choice) -> Bool,
  is_written_off: fn(Key) -> Bool,
) -> Bool {
  (every question: Key {
    after.has(question)
      == (before.has(question) or any answer: Key { is_turned_down(Choice { question, answer }) })
  })
    and (every question: Key {
      is_wide_open(after, question)
        == (is_wide_open(before, question) and not is_written_off(question))
    })
    and (every choice: Choice { is_supported(after, choice) == is_supported(before, choice) })
    and every choice: Choice {
      is_still_open(after, choice)
        == (is_still_open(before, choice)
          and not is_turned_down(choice)
          and not (is_wide_open(before, choice.question) and is_written_off(choice.question)))
    }
}

fn is_about(meaning: Meaning, question: Key) -> Bool {
  claim result == any answer: Key { meaning.has(Choice { question, answer }) }

  meaning.any(end => end is some(choice) and choice.question == question)
}

fn Open.without(self, rivals: Set<Key>, is_dropped: Bool) -> Open {
  match self {
    :only(answers) => :only(answers.difference(rivals))
    :all_but(_) if is_dropped => :only(Set())
    :all_but(others) => :all_but(Frozen.of(others.union(rivals)))
  }
}

// Rules the rivals of an answer out of each question that its own meaning isn't about.
fn turn_down(edit votes: Map<Key, Vote>, rivals: AnswerSets, meaning: Meaning, is_dropped: Bool) {
  proved require every question, _ in rivals {
    any answer: Key { includes(rivals, Choice { question, answer }) }
  }

  claim is_narrowed(
    old votes,
    votes,
    choice => includes(rivals, choice) and not is_about(meaning, choice.question),
    key => is_dropped and rivals.has(key) and not is_about(meaning, key),
  )

  for question, answers in rivals {
    invariant is_narrowed(
      old votes,
      votes,
      choice => includes(rivals, choice)
        and not is_about(meaning, choice.question)
        and not _rest.has(choice.question),
      key => is_dropped and rivals.has(key) and not is_about(meaning, key) and not _rest.has(key),
    )

    if is_about(meaning, question) { continue }
    votes[question] = match votes.get(question) {
      some(:supports(_)) => continue
      some(:ambiguous(open)) => :ambiguous(open.without(answers, is_dropped))
      none => :ambiguous(if is_dropped { :only(Set()) } else { :all_but(answers) })
    }
  }
}

fn turn_down_rivals(
  revisions: Revisions,
  questionnaire: Int,
  path: Path,
  meanings: [Meaning],
  edit votes: Map<Key, Vote>,
  edit memory: Memory,
) {
  spec given = sources(questionnaire, path)
  proved require questionnaire < revisions.chains.target and revisions.trees.has(questionnaire)
  proved require revisions.chains.are_meanings_of(meanings, given) and revisions.agrees_with(memory)
  claim is_narrowed(
    old votes,
    votes,
    choice => is_turned_down(revisions, path, given, choice),
    question => is_written_off(revisions, path, given, question),
  )

  claim revisions.agrees_with(memory)

  for at, key in path.answers.keys() {
    invariant is_narrowed(
      old votes,
      votes,
      choice => is_turned_down(revisions, path, given[..at], choice),
      question => is_written_off(revisions, path, given[..at], question),
    )

    prove question_of(given[at]) == OldQuestion { questionnaire, key }
    is_dropped = meanings[at].all(end => end is none)
    prove is_dropped == revisions.is_dropped(given[at])
    spec before = votes
    others = revisions.rival_questions(OldQuestion { questionnaire, key }, path, edit memory)
    for done, other in others {
      invariant is_narrowed(
        before,
        votes,
        choice => any each in others[..done] { passes_over(revisions, given[at], each, choice) },
        question => is_dropped and any each in others[..done] {
          any answer: Key {
            passes_over(revisions, given[at], each, Choice { question, answer })
          }
        },
      )

      turn_down(edit votes, memory[other].answers, meanings[at], is_dropped)
    }
  }
}

proof fn a_current_answer_turns_nothing_down(
  revisions: Revisions,
  path: Path,
  given: [Source],
  choice: Choice,
) {
  require every from in given { from.questionnaire == revisions.chains.target }
  claim not is_turned_down(revisions, path, given, choice)

  prove every from in given {
    every next: Key { not revisions.drops_into(question_of(from), next) }
  }
}

// Whether `votes` are those that the path casts.
pub spec fn casts(
  revisions: Revisions,
  questionnaire: Int,
  path: Path,
  votes: Map<Key, Vote>,
) -> Bool {
  given = sources(questionnaire, path)

  // An answer is supported just when an old one can only mean it, and none can only mean its
  // rivals.
  has_right_support = every choice: Choice {
    is_supported(votes, choice)
      == (is_implied(revisions.chains, given, choice)
        and not is_contradicted(revisions.chains, given, choice))
  }

  // A question gets a vote just when an old answer could mean one of its own, or a rival of an
  // old answer could.
  has_right_questions = every question: Key {
    votes.has(question)
      == ((any answer: Key {
        is_turned_down(revisions, path, given, Choice { question, answer })
      })
        or any answer: Key {
          is_possible(revisions.chains, given, Choice { question, answer })
        })
  }

  // An ambiguous vote lists what it could mean, but nothing that the volunteer also ruled out or
  // turned down. If it could mean none of the question's answers, it lists all that weren't turned
  // down, unless a dropped answer turned down any.
  has_right_doubts = every choice: Choice {
    question = choice.question
    if votes.get(question) is some(:ambiguous(answers)) {
      answers.has(choice.answer)
        == (not is_turned_down(revisions, path, given, choice)
          and if any answer: Key {
            is_possible(revisions.chains, given, Choice { question, answer })
          } {
            is_possible(revisions.chains, given, choice)
              and not is_ruled_out(revisions.chains, given, choice)
          } else {
            not is_written_off(revisions, path, given, question)
          })
    }
  }

  has_right_support and has_right_questions and has_right_doubts
}

pub type Translator { pub readonly revisions: Revisions, memory: Memory = Map() }
  claim @revisions.agrees_with(@memory)

// `trees` has the questionnaires before the target.
pub fn Translator.new(take chains: Chains, take trees: Map<Int, Tree>) -> Translator {
  claim identical(result.revisions.chains, old chains)
  claim identical(result.revisions.trees, old trees)

  Translator { revisions: Revisions(chains, trees) }
}

// The votes that one classification's answers cast, by the target's question.
pub fn Translator.translate(edit self, questionnaire: Int, path: Path) -> Map<Key, Vote> {
  require questionnaire == @revisions.chains.target
    or (questionnaire < @revisions.chains.target and @revisions.trees.has(questionnaire))
  claim casts(@revisions, questionnaire, path, result)
  claim identical(@revisions, old @revisions)

  spec given = sources(questionnaire, path)
  meanings = @revisions.chains.meanings(questionnaire, path)
  prove every choice: Choice {
    is_left_open(meanings, choice) == not is_ruled_out(@revisions.chains, given, choice)
  }

  var votes = votes_from(meanings)
  prove every choice: Choice {
    is_supported(votes, choice)
      == (is_implied(@revisions.chains, given, choice)
        and not is_contradicted(@revisions.chains, given, choice))
  }

  prove every question: Key {
    votes.has(question) == any answer: Key {
      is_possible(@revisions.chains, given, Choice { question, answer })
    }
  }

  prove every choice: Choice {
    leaves_open(votes, choice)
        == (is_possible(@revisions.chains, given, choice)
          and not is_ruled_out(@revisions.chains, given, choice))
      or votes.get(choice.question) is some(:supports(_))
  }

  if questionnaire == @revisions.chains.target {
    prove every choice: Choice { not is_turned_down(@revisions, path, given, choice) } by {
      a_current_answer_turns_nothing_down(@revisions, path, given, choice)
    }

    return votes
  }

  spec direct = votes
  turn_down_rivals(@revisions, questionnaire, path, meanings, edit votes, edit @memory)
  prove every question: Key {
    if direct.get(question) is some(:supports(answer)) {
      is_supported(votes, Choice { question, answer })
    }
  }

  votes
}

// The spec's rule in its own words, and not through `could_mean`: if a scientist has recorded that
// an old answer could mean two of the target's, it supports nothing, whatever else is recorded.
pub proof fn a_split_answer_supports_nothing(
  revisions: Revisions,
  old_answer: Source,
  path: Path,
  votes: Map<Key, Vote>,
  one: Choice,
  other: Choice,
) {
  require casts(revisions, old_answer.questionnaire, path, votes)
  require every question, answer in path.answers {
    Choice { question, answer } == old_answer.choice
  }

  require one != other
  require any each in revisions.chains.recorded {
    each.later == revisions.chains.target and each.carries(old_answer, revisions.chains.target)
  }

  require every each in revisions.chains.recorded {
    if each.later == revisions.chains.target
        and each.answers.get(old_answer.choice) is some(onward)
        and each.earlier == old_answer.questionnaire {
      onward.has(one) and onward.has(other)
    }
  }

  claim every choice: Choice { not is_supported(votes, choice) }

  prove revisions.chains.could_mean(old_answer, one)
  prove revisions.chains.could_mean(old_answer, other)
}

// Whoever passed over an answer has a vote wherever a revision puts it, and that vote doesn't leave
// it open, unless what they chose could mean the same.
pub proof fn an_answer_that_was_passed_over_is_opposed(
  revisions: Revisions,
  path: Path,
  votes: Map<Key, Vote>,
  chosen: Source,
  rival: Source,
  choice: Choice,
) {
  require casts(revisions, chosen.questionnaire, path, votes)
  require sources(chosen.questionnaire, path).has(chosen)
    and question_of(rival) == question_of(chosen)
  require revisions.chains.could_mean(rival, choice)
    and not revisions.chains.could_mean(chosen, choice)
  claim votes.has(choice.question) and not leaves_open(votes, choice)

  spec given = sources(chosen.questionnaire, path)
  if any answer: Key {
    revisions.chains.could_mean(chosen, Choice { question: choice.question, answer })
  } {
    prove is_ruled_out(revisions.chains, given, choice)
  } else {
    prove passes_over(revisions, chosen, question_of(chosen), choice)
  }
}

// No correspondence can change or drop a vote that was cast under the target itself.
pub proof fn a_current_vote_is_taken_as_it_is(
  revisions: Revisions,
  path: Path,
  votes: Map<Key, Vote>,
) {
  require casts(revisions, revisions.chains.target, path, votes)
  claim every choice: Choice {
    is_supported(votes, choice) == (path.answers.get(choice.question) == some(choice.answer))
  }

  spec given = sources(revisions.chains.target, path)
  prove every from in given {
    every end: Choice? {
      revisions.chains.could_mean(from, end) == (end == some(from.choice))
    }
  }

  prove every question, answer in path.answers {
    given.has(Source {
      questionnaire: revisions.chains.target,
      choice: Choice { question, answer },
    })
  }
}
