// Turns what a volunteer's answers could mean into their votes on the target's questions. An
// ambiguous vote leaves each of its question's answers open, or else rules it out.
import ./chains { AnswerSets, Meaning, includes, lists }
import ./tree { Choice, Key }

// What a volunteer said about one of the target's questions. An ambiguous vote supports no answer.
pub type Vote = supports(Key) | ambiguous(Open)

// The answers that an ambiguous vote leaves open. It's `all_but` if the vote only rules some out.
// Those are shared, since everyone who answered the same old question may have the same.
pub type Open = only(Set<Key>) | all_but(Frozen<Set<Key>>)

pub fn Open.has(self, answer: Key) -> Bool {
  match self {
    :only(answers) => answers.has(answer)
    :all_but(answers) => not answers.has(answer)
  }
}

spec fn Vote.is_for(self, answer: Key) -> Bool { self is :supports(chosen) and chosen == answer }

spec fn can_only_be(meaning: Meaning, choice: Choice) -> Bool {
  every end: Choice? { meaning.has(end) == (end == some(choice)) }
}

fn only_choice(meaning: Meaning) -> Choice? {
  claim every choice: Choice { (result == some(choice)) == can_only_be(meaning, choice) }

  ends = meaning.keys()
  prove every choice: Choice {
    if can_only_be(meaning, choice) { ends.has(some(choice)) }
  }

  first = try ends.first()
  if ends.all(end => end == first) { first } else { none }
}

// Whether `end` is another answer to the question of `choice`.
pub spec fn is_other_answer(end: Choice?, choice: Choice) -> Bool {
  end is some(other) and other.question == choice.question and other.answer != choice.answer
}

// Whether all that an answer could mean are other answers to the question of `choice`.
fn contradicts(meaning: Meaning, choice: Choice) -> Bool {
  claim result == every end in meaning { is_other_answer(end, choice) }

  meaning.all(end => end is some(other) and other.question == choice.question and other != choice)
}

// Whether an answer can only mean `choice`, and none contradicts it.
spec fn is_agreed_on(certain: [Choice], meanings: [Meaning], choice: Choice) -> Bool {
  certain.has(choice) and every meaning in meanings {
    any end in meaning { not is_other_answer(end, choice) }
  }
}

// Whether an answer can't mean `choice`, but could mean another answer to its question.
fn rules_out(meaning: Meaning, choice: Choice) -> Bool {
  claim result == (not meaning.has(choice) and any end in meaning { is_other_answer(end, choice) })

  not meaning.has(choice)
    and meaning.any(end => end is some(other) and other.question == choice.question)
}

pub spec fn is_ruled_out_by_any(meanings: [Meaning], choice: Choice) -> Bool {
  any meaning in meanings {
    not meaning.has(choice) and any end in meaning { is_other_answer(end, choice) }
  }
}

// Several old questions may have been merged into this one. They still make one vote, which is
// ambiguous if they disagree.
fn vote_on(question: Key, certain: [Choice], meanings: [Meaning], possible: Set<Key>) -> Vote {
  proved require every choice in certain {
    any meaning in meanings { can_only_be(meaning, choice) }
  }

  claim every answer: Key {
    result.is_for(answer) == is_agreed_on(certain, meanings, Choice { question, answer })
  }

  claim if result is :ambiguous(answers) {
    answers is :only(_) and every answer: Key {
      answers.has(answer)
        == (possible.has(answer) and not is_ruled_out_by_any(meanings, Choice { question, answer }))
    }
  }

  if certain.first_where(choice => choice.question == question) is some(first)
      and not meanings.any(meaning => contradicts(meaning, first)) {
    return :supports(first.answer)
  }

  :ambiguous(:only(possible.filter(answer => {
    choice = Choice { question, answer }
    not meanings.any(meaning => rules_out(meaning, choice))
  })))
}

// The votes that answers with these meanings cast, by the target's question.
pub fn votes_from(meanings: [Meaning]) -> Map<Key, Vote> {
  claim every choice: Choice {
    is_supported(result, choice)
      == ((any meaning in meanings { can_only_be(meaning, choice) }) and every meaning in meanings {
        any end in meaning { not is_other_answer(end, choice) }
      })
  }

  claim every choice: Choice {
    if any meaning in meanings { meaning.has(choice) } { result.has(choice.question) }
  }

  claim every question, _ in result {
    any answer: Key {
      any meaning in meanings { meaning.has(Choice { question, answer }) }
    }
  }

  claim every choice: Choice {
    if result.get(choice.question) is some(:ambiguous(answers)) {
      answers.has(choice.answer)
        == (not is_ruled_out_by_any(meanings, choice)
          and any meaning in meanings { meaning.has(choice) })
    }
  }

  claim every _, vote in result { vote is not :ambiguous(:all_but(_)) }

  var certain = List<Choice>(), possible = Map<Key, Set<Key>>()
  for at, meaning in meanings {
    invariant every choice: Choice {
      certain.has(choice) == any i in 0..at { can_only_be(meanings[i], choice) }
    }

    invariant every choice: Choice {
      lists(possible, choice) == any i in 0..at { meanings[i].has(choice) }
    }

    invariant every question, _ in possible {
      any answer: Key { lists(possible, Choice { question, answer }) }
    }

    for end in meaning {
      invariant every choice: Choice {
        lists(possible, choice)
          == ((any i in 0..at { meanings[i].has(choice) })
            or (meaning.has(choice) and not _rest.has(choice)))
      }

      invariant every question, _ in possible {
        any answer: Key { lists(possible, Choice { question, answer }) }
      }

      choice = end else continue
      possible.get_or_insert(choice.question, Set()).add(choice.answer)
    }

    if only_choice(meaning) is some(choice) { certain.push(choice) }
  }

  var votes = Map<Key, Vote>()
  for question, answers in possible {
    invariant every done: Key {
      votes.has(done) == (possible.has(done) and not _rest.has(done))
    }

    invariant every done, vote in votes {
      every answer: Key {
        vote.is_for(answer) == is_agreed_on(certain, meanings, Choice { question: done, answer })
      }
    }

    invariant every choice: Choice {
      if votes.get(choice.question) is some(:ambiguous(listed)) {
        listed.has(choice.answer)
          == (lists(possible, choice) and not is_ruled_out_by_any(meanings, choice))
      }
    }

    invariant every _, vote in votes { vote is not :ambiguous(:all_but(_)) }

    votes[question] = vote_on(question, certain, meanings, answers)
  }

  prove every choice: Choice {
    is_supported(votes, choice) == is_agreed_on(certain, meanings, choice)
  }

  votes
}

pub spec fn is_supported(votes: Map<Key, Vote>, choice: Choice) -> Bool {
  votes.get(choice.question) is some(vote) and vote.is_for(choice.answer)
}

pub spec fn leaves_open(votes: Map<Key, Vote>, choice: Choice) -> Bool {
  votes.get(choice.question) is some(:ambiguous(answers)) and answers.has(choice.answer)
}

// Whether the vote on a question lists all that it could be for, even if that's nothing.
spec fn lists_its_answers(votes: Map<Key, Vote>, question: Key) -> Bool {
  votes.get(question) is some(:supports(_) | :ambiguous(:only(_)))
}

// Whether a vote is for `choice` or against it, by supporting some answer or ruling this one out.
spec fn takes_a_side(votes: Map<Key, Vote>, choice: Choice) -> Bool {
  votes.has(choice.question) and not leaves_open(votes, choice)
}

// Whether `after` is what's left of the votes `before`, once some answers are ruled out, and some
// whole questions. Ruling out a whole question doesn't touch a vote that lists its answers.
pub spec fn is_narrowed(
  before: Map<Key, Vote>,
  after: Map<Key, Vote>,
  is_ruled_out: fn(Choice) -> Bool,
  is_ruled_out_whole: fn(Key) -> Bool,
) -> Bool {
  (every question: Key {
    after.has(question)
      == (before.has(question) or any answer: Key { is_ruled_out(Choice { question, answer }) })
  })
    and (every question: Key {
      lists_its_answers(after, question)
        == (lists_its_answers(before, question) or is_ruled_out_whole(question))
    })
    and (every choice: Choice { is_supported(after, choice) == is_supported(before, choice) })
    and every choice: Choice {
      takes_a_side(after, choice)
        == (takes_a_side(before, choice)
          or is_ruled_out(choice)
          or (is_ruled_out_whole(choice.question)
            and not lists_its_answers(before, choice.question)))
    }
}

// Whether an answer could mean any of this question's.
fn is_partly_about(meaning: Meaning, question: Key) -> Bool {
  claim result == any answer: Key { meaning.has(Choice { question, answer }) }

  meaning.any(end => end is some(choice) and choice.question == question)
}

fn Open.without(self, ruled_out: Set<Key>, is_dropped: Bool) -> Open {
  match self {
    :only(answers) => :only(answers.difference(ruled_out))
    :all_but(_) if is_dropped => :only(Set())
    :all_but(others) => :all_but(Frozen.of(others.union(ruled_out)))
  }
}

// Rules out what an answer's rivals could mean, on each question that its own meaning isn't about.
pub fn rule_out(
  edit votes: Map<Key, Vote>,
  rivals_mean: AnswerSets,
  meaning: Meaning,
  is_dropped: Bool,
) {
  proved require every question, _ in rivals_mean {
    any answer: Key { includes(rivals_mean, Choice { question, answer }) }
  }

  claim is_narrowed(
    old votes,
    votes,
    choice => includes(rivals_mean, choice) and not is_partly_about(meaning, choice.question),
    key => is_dropped and rivals_mean.has(key) and not is_partly_about(meaning, key),
  )

  for question, answers in rivals_mean {
    invariant is_narrowed(
      old votes,
      votes,
      choice => includes(rivals_mean, choice)
        and not is_partly_about(meaning, choice.question)
        and not _rest.has(choice.question),
      key => is_dropped
        and rivals_mean.has(key)
        and not is_partly_about(meaning, key)
        and not _rest.has(key),
    )

    if is_partly_about(meaning, question) { continue }
    votes[question] = match votes.get(question) {
      some(:supports(_)) => continue
      some(:ambiguous(open)) => :ambiguous(open.without(answers, is_dropped))
      none => :ambiguous(if is_dropped { :only(Set()) } else { :all_but(answers) })
    }
  }
}
