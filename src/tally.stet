// Counts the translated votes about one galaxy.
import json { Json }
import ./tree { Key, Question }
import ./votes { Vote }
import ./weights { Weight }

// One classification, which was made under `questionnaire`, with its votes by the target's
// question. Many ballots have the same votes, and share them.
pub data Ballot {
  volunteer: Int,
  questionnaire: Int,
  cast_at: Moment,
  weight: Weight,
  votes: Frozen<Map<Key, Vote>>,
}

spec fn Ballot.supports(self, question: Key, answer: Key) -> Bool {
  @votes.get(question) is some(:supports(chosen)) and chosen == answer
}

spec fn Ballot.is_ambiguous_on(self, question: Key) -> Bool {
  @votes.get(question) is some(:ambiguous(_))
}

// A volunteer's classification under their latest questionnaire replaces the rest. Merged accounts
// may have several under that one, and then the first stands, as it would have in one account.
pub fn latest_of_each(ballots: [Ballot]) -> List<Ballot> {
  // Nobody is there twice, and nobody is left out.
  claim every i in 0..result.size {
    every j in 0..i { result[i].volunteer != result[j].volunteer }
  }

  claim every ballot in ballots {
    any kept in result {
      kept.volunteer == ballot.volunteer
        and kept.questionnaire >= ballot.questionnaire
        and (kept.questionnaire > ballot.questionnaire or kept.cast_at <= ballot.cast_at)
    }
  }

  claim every kept in result {
    any ballot in ballots { identical(ballot, kept) }
  }

  var latest = Map<Int, Ballot>()
  for ballot in ballots {
    invariant every volunteer, kept in latest {
      kept.volunteer == volunteer and any cast in ballots { identical(cast, kept) }
    }

    if latest.get(ballot.volunteer) is some(kept) and not ballot.replaces(kept) { continue }

    latest[ballot.volunteer] = ballot
  }

  latest.values()
}

fn Ballot.replaces(self, other: Ballot) -> Bool {
  @questionnaire > other.questionnaire
    or (@questionnaire == other.questionnaire and @cast_at < other.cast_at)
}

// A number of votes, and their weights' sum.
pub data Count is Json { votes: Int = 0, weight: Int = 0 }

// One question's votes.
pub data Tally is Json { answers: Map<Key, Count>, ambiguous: Count }

pub spec fn votes_for(ballots: [Ballot], question: Key, answer: Key) -> Int {
  ballots.count(ballot => ballot.supports(question, answer))
}

pub spec fn weight_for(ballots: [Ballot], question: Key, answer: Key) -> Int {
  ballots.sum(ballot => if ballot.supports(question, answer) { ballot.weight } else { 0 })
}

pub spec fn unambiguous_votes(ballots: [Ballot], question: Key) -> Int {
  ballots.count(ballot => ballot.votes.get(question) is some(:supports(_)))
}

pub spec fn ambiguous_votes(ballots: [Ballot], question: Key) -> Int {
  ballots.count(ballot => ballot.is_ambiguous_on(question))
}

pub spec fn ambiguous_weight(ballots: [Ballot], question: Key) -> Int {
  ballots.sum(ballot => if ballot.is_ambiguous_on(question) { ballot.weight } else { 0 })
}

pub fn Tally.usable_votes(self) -> Int { @answers.values().sum(count => count.votes) }

pub spec fn Tally.total_votes(self) -> Int {
  @answers.values().sum(count => count.votes) + @ambiguous.votes
}

// Each answer has just the votes that support it, at the weights that they were cast with, and
// the ambiguous ones are counted apart.
pub spec fn Tally.is_count_of(self, question: Question, ballots: [Ballot]) -> Bool {
  (every key: Key { @answers.has(key) == question.has_answer(key) })
    and @ambiguous.votes == ambiguous_votes(ballots, question.key)
    and @ambiguous.weight == ambiguous_weight(ballots, question.key)
    and every answer, count in @answers {
      count.votes == votes_for(ballots, question.key, answer)
        and count.weight == weight_for(ballots, question.key, answer)
    }
}

pub fn count(question: Question, ballots: [Ballot]) -> Tally {
  claim result.is_count_of(question, ballots)
  claim result.answers.values().sum(count => count.votes)
    == unambiguous_votes(ballots, question.key)
  claim result.total_votes() <= ballots.size  // No ballot is counted twice.

  var answers = Map<Key, Count>(), ambiguous = Count {}
  for at, answer in question.answers {
    invariant every key: Key {
      answers.has(key) == any done in question.answers[..at] { done.key == key }
    }

    answers[answer.key] = Count {}
  }

  for at, ballot in ballots {
    invariant every key: Key { answers.has(key) == question.has_answer(key) }
    invariant every answer, count in answers {
      count.votes == votes_for(ballots[..at], question.key, answer)
        and count.weight == weight_for(ballots[..at], question.key, answer)
    }

    invariant answers.values().sum(count => count.votes)
      == unambiguous_votes(ballots[..at], question.key)
    invariant answers.values().sum(count => count.votes) + ambiguous.votes <= at
    invariant ambiguous.votes == ambiguous_votes(ballots[..at], question.key)
    invariant ambiguous.weight == ambiguous_weight(ballots[..at], question.key)

    vote = ballot.votes.get(question.key) else continue
    match vote {
      :supports(answer) => {
        edit count = answers.get(answer) else panic("a vote is for one of the target's answers")
        count.add(ballot.weight)
      }
      :ambiguous(_) => ambiguous.add(ballot.weight)
    }
  }

  Tally { answers, ambiguous }
}

fn Count.add(edit self, weight: Weight) {
  @votes += 1
  @weight += weight
}
