// Turns what a volunteer's answers could mean into their votes on the target's questions.
import ./chains { AnswerSets, Meaning, includes, lists }
import ./tree { Choice, Key }

// What a volunteer said about one of the target's questions. An ambiguous vote supports no answer.
pub type Vote = supports(Key) | ambiguous(Open)

// The answers that an ambiguous vote leaves open. It's `all_but` if the volunteer only turned some
// down, and those are shared, since everyone who answered the same old question may have the same.
pub type Open = only(Set<Key>) | all_but(Frozen<Set<Key>>)

pub fn Open.has(self, answer: Key) -> Bool {
  match self {
    :only(answers) => answers.has(answer)
    :all_but(answers) => not answers.has(answer)
  }
}

spec fn Vote.is_for(self, answer: Key) -> Bool { self is :supports(chosen) and chosen == answer }

spec fn can_only_be(meaning: Meaning, choice: Choice) -> Bool {
  every end: Choice? { meaning.has(end) == (end == some(choice)) }
}

fn only_choice(meaning: Meaning) -> Choice? {
  claim every choice: Choice { (result == some(choice)) == can_only_be(meaning, choice) }

  ends = meaning.keys()
  prove every choice: Choice {
    if can_only_be(meaning, choice) { ends.has(some(choice)) }
  }

  first = try ends.first()
  if ends.all(end => end == first) { first } else { none }
}

pub spec fn is_rival(end: Choice?, choice: Choice) -> Bool {
  end is some(other) and other.question == choice.question and other.answer != choice.answer
}

// Whether all that an answer could mean are other answers to the question of `choice`.
fn contradicts(meaning: Meaning, choice: Choice) -> Bool {
  claim result == every end in meaning { is_rival(end, choice) }

  meaning.all(end => end is some(other) and other.question == choice.question and other != choice)
}

spec fn is_unrivaled(certain: [Choice], meanings: [Meaning], choice: Choice) -> Bool {
  certain.has(choice) and every meaning in meanings {
    any end in meaning { not is_rival(end, choice) }
  }
}

// Whether an answer could mean a rival of `choice`, and can't mean `choice` itself.
fn rules_out(meaning: Meaning, choice: Choice) -> Bool {
  claim result == (not meaning.has(choice) and any end in meaning { is_rival(end, choice) })

  not meaning.has(choice)
    and meaning.any(end => end is some(other) and other.question == choice.question)
}

pub spec fn is_left_open(meanings: [Meaning], choice: Choice) -> Bool {
  every meaning in meanings {
    meaning.has(choice) or every end in meaning { not is_rival(end, choice) }
  }
}

// Several old questions may have been merged into this one. They still make one vote, which is
// ambiguous if they disagree.
fn vote_on(question: Key, certain: [Choice], meanings: [Meaning], possible: Set<Key>) -> Vote {
  proved require every choice in certain {
    any meaning in meanings { can_only_be(meaning, choice) }
  }

  claim every answer: Key {
    result.is_for(answer) == is_unrivaled(certain, meanings, Choice { question, answer })
  }

  claim if result is :ambiguous(answers) {
    answers is :only(_) and every answer: Key {
      answers.has(answer)
        == (possible.has(answer) and is_left_open(meanings, Choice { question, answer }))
    }
  }

  if certain.first_where(choice => choice.question == question) is some(first)
      and not meanings.any(meaning => contradicts(meaning, first)) {
    return :supports(first.answer)
  }

  :ambiguous(:only(possible.filter(answer => {
    choice = Choice { question, answer }
    not meanings.any(meaning => rules_out(meaning, choice))
  })))
}

// The votes that answers with these meanings cast, by the target's question.
pub fn votes_from(meanings: [Meaning]) -> Map<Key, Vote> {
  claim every choice: Choice {
    is_supported(result, choice)
      == ((any meaning in meanings { can_only_be(meaning, choice) }) and every meaning in meanings {
        any end in meaning { not is_rival(end, choice) }
      })
  }

  claim every choice: Choice {
    if any meaning in meanings { meaning.has(choice) } { result.has(choice.question) }
  }

  claim every question, _ in result {
    any answer: Key {
      any meaning in meanings { meaning.has(Choice { question, answer }) }
    }
  }

  claim every choice: Choice {
    if result.get(choice.question) is some(:ambiguous(answers)) {
      answers.has(choice.answer)
        == (is_left_open(meanings, choice) and any meaning in meanings { meaning.has(choice) })
    }
  }

  claim every _, vote in result { vote is not :ambiguous(:all_but(_)) }

  var certain = List<Choice>(), possible = Map<Key, Set<Key>>()
  for at, meaning in meanings {
    invariant every choice: Choice {
      certain.has(choice) == any i in 0..at { can_only_be(meanings[i], choice) }
    }

    invariant every choice: Choice {
      lists(possible, choice) == any i in 0..at { meanings[i].has(choice) }
    }

    invariant every question, _ in possible {
      any answer: Key { lists(possible, Choice { question, answer }) }
    }

    for end in meaning {
      invariant every choice: Choice {
        lists(possible, choice)
          == ((any i in 0..at { meanings[i].has(choice) })
            or (meaning.has(choice) and not _rest.has(choice)))
      }

      invariant every question, _ in possible {
        any answer: Key { lists(possible, Choice { question, answer }) }
      }

      choice = end else continue
      possible.get_or_insert(choice.question, Set()).add(choice.answer)
    }

    if only_choice(meaning) is some(choice) { certain.push(choice) }
  }

  var votes = Map<Key, Vote>()
  for question, answers in possible {
    invariant every done: Key {
      votes.has(done) == (possible.has(done) and not _rest.has(done))
    }

    invariant every done, vote in votes {
      every answer: Key {
        vote.is_for(answer) == is_unrivaled(certain, meanings, Choice { question: done, answer })
      }
    }

    invariant every choice: Choice {
      if votes.get(choice.question) is some(:ambiguous(listed)) {
        listed.has(choice.answer) == (lists(possible, choice) and is_left_open(meanings, choice))
      }
    }

    invariant every _, vote in votes { vote is not :ambiguous(:all_but(_)) }

    votes[question] = vote_on(question, certain, meanings, answers)
  }

  prove every choice: Choice {
    is_supported(votes, choice) == is_unrivaled(certain, meanings, choice)
  }

  votes
}

pub spec fn is_supported(votes: Map<Key, Vote>, choice: Choice) -> Bool {
  votes.get(choice.question) is some(vote) and vote.is_for(choice.answer)
}

pub spec fn leaves_open(votes: Map<Key, Vote>, choice: Choice) -> Bool {
  votes.get(choice.question) is some(:ambiguous(answers)) and answers.has(choice.answer)
}

// Whether the votes so far say nothing of a question, other than by turning answers down.
spec fn is_wide_open(votes: Map<Key, Vote>, question: Key) -> Bool {
  votes.get(question) is none | some(:ambiguous(:all_but(_)))
}

spec fn is_still_open(votes: Map<Key, Vote>, choice: Choice) -> Bool {
  not votes.has(choice.question) or leaves_open(votes, choice)
}

// Whether `after` is what's left of the votes `before`, once some answers are turned down and some
// questions written off.
pub spec fn is_narrowed(
  before: Map<Key, Vote>,
  after: Map<Key, Vote>,
  is_turned_down: fn(Choice) -> Bool,
  is_written_off: fn(Key) -> Bool,
) -> Bool {
  (every question: Key {
    after.has(question)
      == (before.has(question) or any answer: Key { is_turned_down(Choice { question, answer }) })
  })
    and (every question: Key {
      is_wide_open(after, question)
        == (is_wide_open(before, question) and not is_written_off(question))
    })
    and (every choice: Choice { is_supported(after, choice) == is_supported(before, choice) })
    and every choice: Choice {
      is_still_open(after, choice)
        == (is_still_open(before, choice)
          and not is_turned_down(choice)
          and not (is_wide_open(before, choice.question) and is_written_off(choice.question)))
    }
}

fn is_about(meaning: Meaning, question: Key) -> Bool {
  claim result == any answer: Key { meaning.has(Choice { question, answer }) }

  meaning.any(end => end is some(choice) and choice.question == question)
}

fn Open.without(self, rivals: Set<Key>, is_dropped: Bool) -> Open {
  match self {
    :only(answers) => :only(answers.difference(rivals))
    :all_but(_) if is_dropped => :only(Set())
    :all_but(others) => :all_but(Frozen.of(others.union(rivals)))
  }
}

// Rules the rivals of an answer out of each question that its own meaning isn't about.
pub fn turn_down(
  edit votes: Map<Key, Vote>,
  rivals: AnswerSets,
  meaning: Meaning,
  is_dropped: Bool,
) {
  proved require every question, _ in rivals {
    any answer: Key { includes(rivals, Choice { question, answer }) }
  }

  claim is_narrowed(
    old votes,
    votes,
    choice => includes(rivals, choice) and not is_about(meaning, choice.question),
    key => is_dropped and rivals.has(key) and not is_about(meaning, key),
  )

  for question, answers in rivals {
    invariant is_narrowed(
      old votes,
      votes,
      choice => includes(rivals, choice)
        and not is_about(meaning, choice.question)
        and not _rest.has(choice.question),
      key => is_dropped and rivals.has(key) and not is_about(meaning, key) and not _rest.has(key),
    )

    if is_about(meaning, question) { continue }
    votes[question] = match votes.get(question) {
      some(:supports(_)) => continue
      some(:ambiguous(open)) => :ambiguous(open.without(answers, is_dropped))
      none => :ambiguous(if is_dropped { :only(Set()) } else { :all_but(answers) })
    }
  }
}
