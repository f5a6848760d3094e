// Decides a galaxy's labels from its votes, and whether it needs more.
import json { Json }
import ./tally { Ballot, Tally, unambiguous_votes, weight_for }
import ./tree { Key, Question, Tree }

// The usable votes that a question needs before it can be labeled.
pub type Quorum = Int where it >= 1
pub const usual_quorum: Quorum = 5

pub type Reason = too_few_votes | no_clear_leader
pub data Need is Json { question: Key, reason: Reason }

// `labels` is a path from the first question. It stops early at the question in `needs_votes`.
// `counts` leaves out the questions that nobody voted on.
pub data Standing {
  volunteers: Int,
  labels: Map<Key, Key>,
  needs_votes: Need?,
  counts: Map<Key, Tally>,
}

pub Standing is Json {
  is_saved = true
  writes_null = true
}

// The weight of the ambiguous votes that can't mean `answer`. They support no rival, but a label
// that ignored them could come from the few voters whose answer happened to translate.
spec fn doubt_about(ballots: [Ballot], question: Key, answer: Key) -> Int {
  ballots.sum(ballot => {
    if ballot.votes.get(question) is some(:ambiguous(possible)) and not possible.has(answer) {
      ballot.weight
    } else {
      0
    }
  })
}

// Whether `answer` would still be ahead of any rival that got all the doubtful votes.
spec fn is_clear_leader(ballots: [Ballot], question: Question, answer: Key) -> Bool {
  every rival in question.answers {
    rival.key == answer
      or weight_for(ballots, question.key, answer)
        > weight_for(ballots, question.key, rival.key) + doubt_about(ballots, question.key, answer)
  }
}

fn doubt(ballots: [Ballot], question: Key, answer: Key) -> Int {
  claim result == doubt_about(ballots, question, answer)

  var total = 0
  for ballot in ballots {
    some(:ambiguous(possible)) = ballot.votes.get(question) else continue
    if not possible.has(answer) { total += ballot.weight }
  }

  total
}

type Verdict = label(Key) | open(Reason)

fn decide(question: Question, ballots: [Ballot], counted: Tally, quorum: Quorum) -> Verdict {
  proved require counted.is_count_of(question, ballots)
  claim (result is :open(:too_few_votes)) == (counted.usable_votes() < quorum)
  claim if result is :label(answer) { is_clear_leader(ballots, question, answer) }

  if counted.usable_votes() < quorum { return :open(:too_few_votes) }

  leader = counted.answers.entry_list().max_by(entry => entry.value.weight)
    else panic("a question with votes has answers")
  to_spare = leader.value.weight - doubt(ballots, question.key, leader.key)
  if counted.answers.all((answer, count) => answer == leader.key or count.weight < to_spare) {
    :label(leader.key)
  } else {
    :open(:no_clear_leader)
  }
}

// Only the questions that the labels lead to are labeled or need votes, so nobody is asked to
// describe the bar of a galaxy that has no disk.
pub fn of(tree: Tree, all_ballots: [Ballot], quorum: Quorum) -> Standing {
  spec kept = tally.latest_of_each(all_ballots)
  claim every key, counted in result.counts {
    counted.total_votes() <= kept.size and any question in tree.questions {
      question.key == key and counted.is_count_of(question, kept)
    }
  }

  claim every key, answer in result.labels {
    any question in tree.questions {
      question.key == key
        and is_clear_leader(kept, question, answer)
        and unambiguous_votes(kept, question.key) >= quorum
    }
  }

  ballots = tally.latest_of_each(all_ballots)
  var standing = Standing {
    volunteers: ballots.size,
    labels: Map(),
    needs_votes: none,
    counts: Map(),
  }

  var due: Key? = tree.questions.first()?.key
  for question in tree.questions {
    counted = tally.count(question, ballots)
    if due == some(question.key) {
      match decide(question, ballots, counted, quorum) {
        :label(key) => {
          standing.labels[question.key] = key
          due = (question.answer(key) else panic("a label is one of its question's answers")).next
        }
        :open(reason) => standing.needs_votes = Need { question: question.key, reason }
      }
    }

    if counted.usable_votes() > 0 or counted.ambiguous.votes > 0 {
      standing.counts[question.key] = counted
    }
  }

  standing
}
