// Decides a galaxy's labels from its votes, and whether it needs more.
import json { Json }
import ./tally { Ballot, Tally, unambiguous_votes, weight_for }
import ./tree { Key, Question, Tree }

// The usable votes that a question needs before it can be labeled.
pub type Quorum = Int where it >= 1
pub const usual_quorum: Quorum = 5

pub type Reason = too_few_votes | no_clear_leader
pub data Need is Json { question: Key, reason: Reason }

// `labels` is a path from the first question. It stops early at the question in `needs_votes`.
// `counts` leaves out the questions that nobody voted on.
pub data Standing {
  volunteers: Int,
  labels: Map<Key, Key>,
  needs_votes: Need?,
  counts: Map<Key, Tally>,
}

pub Standing is Json {
  is_saved = true
  writes_null = true
}

// The weight of the ambiguous votes that can't mean `answer`. They support no other, but a label
// that ignored them could come from the few voters whose answer happened to translate.
spec fn doubt_about(ballots: [Ballot], question: Key, answer: Key) -> Int {
  ballots.sum(ballot => {
    if ballot.votes.get(question) is some(:ambiguous(possible)) and not possible.has(answer) {
      ballot.weight
    } else {
      0
    }
  })
}

// Whether `answer` would still be ahead of any other that got all the doubtful votes.
spec fn is_clear_leader(ballots: [Ballot], question: Question, answer: Key) -> Bool {
  every other in question.answers {
    other.key == answer
      or weight_for(ballots, question.key, answer)
        > weight_for(ballots, question.key, other.key) + doubt_about(ballots, question.key, answer)
  }
}

// Whether `reason` is why the question can't be labeled.
spec fn is_open(ballots: [Ballot], question: Question, quorum: Int, reason: Reason) -> Bool {
  match reason {
    :too_few_votes => unambiguous_votes(ballots, question.key) < quorum
    :no_clear_leader => unambiguous_votes(ballots, question.key) >= quorum
      and every answer in question.answers { not is_clear_leader(ballots, question, answer.key) }
  }
}

fn doubt(ballots: [Ballot], question: Key, answer: Key) -> Int {
  claim result == doubt_about(ballots, question, answer)

  var total = 0
  for ballot in ballots {
    some(:ambiguous(possible)) = ballot.votes.get(question) else continue
    if not possible.has(answer) { total += ballot.weight }
  }

  total
}

type Verdict = label(Key) | open(Reason)

fn decide(question: Question, ballots: [Ballot], counted: Tally, quorum: Quorum) -> Verdict {
  proved require counted.is_count_of(question, ballots)
  proved require counted.answers.values().sum(count => count.votes)
    == unambiguous_votes(ballots, question.key)
  claim match result {
    :label(answer) => unambiguous_votes(ballots, question.key) >= quorum
      and is_clear_leader(ballots, question, answer)
    :open(reason) => is_open(ballots, question, quorum, reason)
  }

  if counted.usable_votes() < quorum { return :open(:too_few_votes) }

  leader = counted.answers.entry_list().max_by(entry => entry.value.weight)
    else panic("a question with votes has answers")
  to_spare = leader.value.weight - doubt(ballots, question.key, leader.key)
  if counted.answers.all((answer, count) => answer == leader.key or count.weight < to_spare) {
    :label(leader.key)
  } else {
    :open(:no_clear_leader)
  }
}

// Only the questions that the labels lead to are labeled or need votes, so nobody is asked to
// describe the bar of a galaxy that has no disk.
pub fn of(tree: Tree, all_ballots: [Ballot], quorum: Quorum) -> Standing {
  spec kept = tally.latest_of_each(all_ballots)
  claim result.volunteers == kept.size

  // Every question that got a vote is counted, and no other.
  claim every question in tree.questions {
    result.counts.has(question.key) == any ballot in kept { ballot.votes.has(question.key) }
  }

  claim every key, counted in result.counts {
    counted.total_votes() <= kept.size and any question in tree.questions {
      question.key == key and counted.is_count_of(question, kept)
    }
  }

  claim every key, answer in result.labels {
    any question in tree.questions {
      question.key == key
        and is_clear_leader(kept, question, answer)
        and unambiguous_votes(kept, question.key) >= quorum
    }
  }

  // The labels go along the branches to their end, or else to the question that needs votes.
  claim if tree.is_sound() { tree.is_path_to(result.labels, result.needs_votes?.question) }

  claim if result.needs_votes is some(need) {
    any question in tree.questions {
      question.key == need.question and is_open(kept, question, quorum, need.reason)
    }
  }

  // A galaxy that too few people have seen is never left off the list of those that need votes.
  claim if tree.is_sound() and result.volunteers < quorum {
    result.labels.is_empty() and result.needs_votes is not none
  }

  ballots = tally.latest_of_each(all_ballots)
  var standing = Standing {
    volunteers: ballots.size,
    labels: Map(),
    needs_votes: none,
    counts: Map(),
  }

  var due: Key? = tree.questions.first()?.key
  for at, question in tree.questions {
    invariant every done in tree.questions[..at] {
      if any ballot in ballots { ballot.votes.has(done.key) } { standing.counts.has(done.key) }
    }

    invariant every key, _ in standing.counts {
      any ballot in ballots { ballot.votes.has(key) }
    }

    invariant if tree.is_sound() { tree.is_path_to(standing.labels, due) }
    invariant if tree.is_sound() {
      every key, _ in standing.labels { not tree.has_question_after(at - 1, key) }
    }

    invariant if tree.is_sound() {
      match standing.needs_votes {
        some(need) =>
          due == some(need.question) and not tree.has_question_after(at - 1, need.question)
        none => if due is some(key) { tree.has_question_after(at - 1, key) } else { true }
      }
    }

    counted = tally.count(question, ballots)
    if due == some(question.key) {
      match decide(question, ballots, counted, quorum) {
        :label(key) => {
          standing.labels[question.key] = key
          due = (question.answer(key) else panic("a label is one of its question's answers")).next
        }
        :open(reason) => standing.needs_votes = Need { question: question.key, reason }
      }
    }

    if counted.usable_votes() > 0 or counted.ambiguous.votes > 0 {
      standing.counts[question.key] = counted
    }
  }

  standing
}
