// Translates a path through an old questionnaire into votes under a later one, the target.
// chains.stet says what each answer could mean, rivals.stet what its rivals could, and votes.stet
// what votes those make. This puts them together, and states the whole rule in `casts`.
import ./chains { Chains, Meaning, Source, sources }
import ./rivals { Memory, OldQuestion, Revisions, question_of }
import ./tree { Choice, Key, Path, Tree }
import ./votes {
  Vote, is_narrowed, is_other_answer, is_ruled_out_by_any, is_supported, leaves_open, rule_out,
  votes_from,
}

// ## What a path's answers could mean

// Whether one of the given answers could mean `choice`.
spec fn is_possible(chains: Chains, given: [Source], choice: Choice) -> Bool {
  any from in given { chains.could_mean(from, choice) }
}

// Whether one of the given answers can mean `choice` and nothing else.
spec fn is_implied(chains: Chains, given: [Source], choice: Choice) -> Bool {
  any from in given {
    every end: Choice? { chains.could_mean(from, end) == (end == some(choice)) }
  }
}

// Whether one of the given answers can mean nothing but other answers to the question of `choice`.
spec fn is_contradicted(chains: Chains, given: [Source], choice: Choice) -> Bool {
  any from in given {
    every end: Choice? {
      if chains.could_mean(from, end) { is_other_answer(end, choice) }
    }
  }
}

// ## Ruling out
// An old answer rules out one of the target's in three ways: directly, by what it could mean
// itself; by a rival, which could have meant it; or along with its whole question, if the old
// answer was dropped.

// Whether one of the given answers can't mean `choice`, but could mean another answer to its
// question.
spec fn is_ruled_out_directly(chains: Chains, given: [Source], choice: Choice) -> Bool {
  any from in given {
    not chains.could_mean(from, choice) and any end: Choice? {
      chains.could_mean(from, end) and is_other_answer(end, choice)
    }
  }
}

// Whether `from` can mean no answer to the question of `choice`, while an answer to the old
// question `other` could mean `choice`.
spec fn rules_out_by_rivals_in(
  revisions: Revisions,
  from: Source,
  other: OldQuestion,
  choice: Choice,
) -> Bool {
  revisions.reaches(other, choice) and every answer: Key {
    not revisions.chains.could_mean(from, Choice { question: choice.question, answer })
  }
}

// The same, for any of the rivals of the path's answer `from`.
spec fn rules_out_by_rival(revisions: Revisions, path: Path, from: Source, choice: Choice) -> Bool {
  any other: OldQuestion {
    revisions.has_rivals_in(other, question_of(from), path)
      and rules_out_by_rivals_in(revisions, from, other, choice)
  }
}

spec fn is_ruled_out_by_rival(
  revisions: Revisions,
  path: Path,
  given: [Source],
  choice: Choice,
) -> Bool {
  any from in given { rules_out_by_rival(revisions, path, from, choice) }
}

// Whether one of the given answers was dropped, and rules out any of this question's by a rival.
spec fn is_ruled_out_whole(
  revisions: Revisions,
  path: Path,
  given: [Source],
  question: Key,
) -> Bool {
  any from in given {
    revisions.is_dropped(from) and any answer: Key {
      rules_out_by_rival(revisions, path, from, Choice { question, answer })
    }
  }
}

fn rule_out_by_rivals(
  revisions: Revisions,
  questionnaire: Int,
  path: Path,
  meanings: [Meaning],
  edit votes: Map<Key, Vote>,
  edit memory: Memory,
) {
  spec given = sources(questionnaire, path)
  proved require questionnaire < revisions.chains.target and revisions.trees.has(questionnaire)
  proved require revisions.chains.are_meanings_of(meanings, given) and revisions.agrees_with(memory)
  claim is_narrowed(
    old votes,
    votes,
    choice => is_ruled_out_by_rival(revisions, path, given, choice),
    question => is_ruled_out_whole(revisions, path, given, question),
  )

  claim revisions.agrees_with(memory)

  for at, key in path.answers.keys() {
    invariant is_narrowed(
      old votes,
      votes,
      choice => is_ruled_out_by_rival(revisions, path, given[..at], choice),
      question => is_ruled_out_whole(revisions, path, given[..at], question),
    )

    prove question_of(given[at]) == OldQuestion { questionnaire, key }
    is_dropped = meanings[at].all(end => end is none)
    prove is_dropped == revisions.is_dropped(given[at])
    spec before = votes
    others = revisions.rival_questions(OldQuestion { questionnaire, key }, path, edit memory)
    for done, other in others {
      invariant is_narrowed(
        before,
        votes,
        choice => any each in others[..done] {
          rules_out_by_rivals_in(revisions, given[at], each, choice)
        },
        question => is_dropped and any each in others[..done] {
          any answer: Key {
            rules_out_by_rivals_in(revisions, given[at], each, Choice { question, answer })
          }
        },
      )

      rule_out(edit votes, memory[other].answers, meanings[at], is_dropped)
    }
  }
}

proof fn a_current_answer_rules_nothing_out_by_a_rival(
  revisions: Revisions,
  path: Path,
  given: [Source],
  choice: Choice,
) {
  require every from in given { from.questionnaire == revisions.chains.target }
  claim not is_ruled_out_by_rival(revisions, path, given, choice)

  prove every from in given {
    every next: Key { not revisions.drops_into(question_of(from), next) }
  }
}

// ## Translating

// Whether `votes` are those that the path casts.
pub spec fn casts(
  revisions: Revisions,
  questionnaire: Int,
  path: Path,
  votes: Map<Key, Vote>,
) -> Bool {
  chains = revisions.chains
  given = sources(questionnaire, path)

  // An answer is supported just when an old one can only mean it, and none can only mean other
  // answers to its question.
  has_right_support = every choice: Choice {
    is_supported(votes, choice)
      == (is_implied(chains, given, choice) and not is_contradicted(chains, given, choice))
  }

  // A question gets a vote just when an old answer could mean one of its own, or a rival of an
  // old answer could.
  has_right_questions = every question: Key {
    votes.has(question)
      == ((any answer: Key {
        is_ruled_out_by_rival(revisions, path, given, Choice { question, answer })
      }) or any answer: Key { is_possible(chains, given, Choice { question, answer }) })
  }

  // An ambiguous vote lists what it could mean, but nothing that the volunteer also ruled out.
  // If it could mean none of the question's answers, it lists all that weren't ruled out.
  has_right_doubts = every choice: Choice {
    question = choice.question
    if votes.get(question) is some(:ambiguous(answers)) {
      answers.has(choice.answer)
        == (not is_ruled_out_by_rival(revisions, path, given, choice)
          and if any answer: Key { is_possible(chains, given, Choice { question, answer }) } {
            is_possible(chains, given, choice) and not is_ruled_out_directly(chains, given, choice)
          } else {
            not is_ruled_out_whole(revisions, path, given, question)
          })
    }
  }

  has_right_support and has_right_questions and has_right_doubts
}

// It remembers what it has found out about rivals, so use one for many paths.
pub type Translator { pub readonly revisions: Revisions, memory: Memory = Map() }
  claim @revisions.agrees_with(@memory)

// `trees` has the questionnaires before the target.
pub fn Translator.new(take chains: Chains, take trees: Map<Int, Tree>) -> Translator {
  claim identical(result.revisions.chains, old chains)
  claim identical(result.revisions.trees, old trees)

  Translator { revisions: Revisions(chains, trees) }
}

// The votes that one classification's answers cast, by the target's question.
pub fn Translator.translate(edit self, questionnaire: Int, path: Path) -> Map<Key, Vote> {
  require questionnaire == @revisions.chains.target
    or (questionnaire < @revisions.chains.target and @revisions.trees.has(questionnaire))
  claim casts(@revisions, questionnaire, path, result)
  claim identical(@revisions, old @revisions)

  spec chains = @revisions.chains
  spec given = sources(questionnaire, path)
  meanings = @revisions.chains.meanings(questionnaire, path)
  prove every choice: Choice {
    is_ruled_out_by_any(meanings, choice) == is_ruled_out_directly(chains, given, choice)
  }

  prove every choice: Choice {
    is_contradicted(chains, given, choice) == any meaning in meanings {
      every end in meaning { is_other_answer(end, choice) }
    }
  }

  var votes = votes_from(meanings)
  prove every choice: Choice {
    is_supported(votes, choice)
      == (is_implied(chains, given, choice) and not is_contradicted(chains, given, choice))
  }

  prove every question: Key {
    votes.has(question)
      == any answer: Key { is_possible(chains, given, Choice { question, answer }) }
  }

  prove every choice: Choice {
    leaves_open(votes, choice)
        == (is_possible(chains, given, choice) and not is_ruled_out_directly(chains, given, choice))
      or votes.get(choice.question) is some(:supports(_))
  }

  if questionnaire == @revisions.chains.target {
    prove every choice: Choice { not is_ruled_out_by_rival(@revisions, path, given, choice) } by {
      a_current_answer_rules_nothing_out_by_a_rival(@revisions, path, given, choice)
    }

    return votes
  }

  spec direct = votes
  rule_out_by_rivals(@revisions, questionnaire, path, meanings, edit votes, edit @memory)
  prove every question: Key {
    if direct.get(question) is some(:supports(answer)) {
      is_supported(votes, Choice { question, answer })
    }
  }

  votes
}

// ## What follows from the rule

// The spec's rule in its own words, and not through `could_mean`: if a scientist has recorded that
// an old answer could mean two of the target's, it supports nothing, whatever else is recorded.
pub proof fn a_split_answer_supports_nothing(
  revisions: Revisions,
  old_answer: Source,
  path: Path,
  votes: Map<Key, Vote>,
  one: Choice,
  other: Choice,
) {
  spec chains = revisions.chains

  require casts(revisions, old_answer.questionnaire, path, votes)
  require every question, answer in path.answers {
    Choice { question, answer } == old_answer.choice
  }

  require one != other
  require any each in chains.recorded {
    each.later == chains.target and each.carries(old_answer, chains.target)
  }

  require every each in chains.recorded {
    if each.later == chains.target
        and each.answers.get(old_answer.choice) is some(onward)
        and each.earlier == old_answer.questionnaire {
      onward.has(one) and onward.has(other)
    }
  }

  claim every choice: Choice { not is_supported(votes, choice) }

  prove chains.could_mean(old_answer, one)
  prove chains.could_mean(old_answer, other)
}

// A volunteer has a vote wherever a revision puts a rival of their answer, and that vote doesn't
// leave it open, unless what they chose could mean the same.
pub proof fn a_rival_is_opposed_wherever_it_goes(
  revisions: Revisions,
  path: Path,
  votes: Map<Key, Vote>,
  chosen: Source,
  rival: Source,
  choice: Choice,
) {
  spec chains = revisions.chains

  require casts(revisions, chosen.questionnaire, path, votes)
  require sources(chosen.questionnaire, path).has(chosen)
    and question_of(rival) == question_of(chosen)
  require chains.could_mean(rival, choice) and not chains.could_mean(chosen, choice)

  claim votes.has(choice.question) and not leaves_open(votes, choice)

  // It's ruled out directly if their answer is about the same question, and otherwise by the rival.
  spec given = sources(chosen.questionnaire, path)
  if any answer: Key {
    chains.could_mean(chosen, Choice { question: choice.question, answer })
  } {
    prove is_ruled_out_directly(chains, given, choice)
  } else {
    prove rules_out_by_rivals_in(revisions, chosen, question_of(chosen), choice)
  }
}

// No correspondence can change or drop a vote that was cast under the target itself.
pub proof fn a_current_vote_is_taken_as_it_is(
  revisions: Revisions,
  path: Path,
  votes: Map<Key, Vote>,
) {
  spec chains = revisions.chains

  require casts(revisions, chains.target, path, votes)

  claim every choice: Choice {
    is_supported(votes, choice) == (path.answers.get(choice.question) == some(choice.answer))
  }

  spec given = sources(chains.target, path)
  prove every from in given {
    every end: Choice? { chains.could_mean(from, end) == (end == some(from.choice)) }
  }

  prove every question, answer in path.answers {
    given.has(Source { questionnaire: chains.target, choice: Choice { question, answer } })
  }
}
