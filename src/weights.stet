// How tests on galaxies with known answers become a volunteer's weight.
import ./chains { Chains, Meaning, Source, sources }
import ./tree { Choice, Key, Path }

// In thousandths.
pub type Weight = Int where 0 < it < 1000

// Older tests are forgotten, so that a weight follows a volunteer who gets better or worse.
pub const tests_remembered = 20

// Whether all that a known answer could mean are answers to `question`.
spec fn is_wholly_about(chains: Chains, known: Source, question: Key) -> Bool {
  (any end: Choice? { chains.could_mean(known, end) }) and every end: Choice? {
    if chains.could_mean(known, end) { end?.question == some(question) }
  }
}

// Whether some known answer is about this question, and each one that is could mean `choice`.
spec fn is_right(chains: Chains, known: [Source], choice: Choice) -> Bool {
  (any each in known { is_wholly_about(chains, each, choice.question) }) and every each in known {
    if is_wholly_about(chains, each, choice.question) { chains.could_mean(each, choice) }
  }
}

spec fn has_right_answer(chains: Chains, known: [Source], question: Key) -> Bool {
  any answer: Key { is_right(chains, known, Choice { question, answer }) }
}

spec fn is_within(meaning: Meaning, question: Key) -> Bool {
  (any end: Choice? { meaning.has(end) }) and every end: Choice? {
    if meaning.has(end) { end?.question == some(question) }
  }
}

fn only_question(meaning: Meaning) -> Key? {
  claim every question: Key { (result == some(question)) == is_within(meaning, question) }

  ends = meaning.keys()
  first = try ends.first()
  if ends.all(end => end?.question == first?.question) { first?.question } else { none }
}

// For each question that a known answer is about, what all of those that are about it could mean.
fn right_answers(chains: Chains, known_under: Int, known: Path) -> Map<Key, Meaning> {
  spec given = sources(known_under, known)
  claim every choice: Choice {
    is_right(chains, given, choice)
      == (result.get(choice.question) is some(ends) and ends.has(choice))
  }

  claim every question, ends in result {
    every end in ends { end?.question == some(question) }
  }

  meanings = chains.meanings(known_under, known)
  prove every i in 0..given.size {
    every question: Key {
      is_within(meanings[i], question) == is_wholly_about(chains, given[i], question)
    }
  }

  var right = Map<Key, Meaning>()
  for at, meaning in meanings {
    invariant every question: Key {
      right.has(question) == any done in meanings[..at] { is_within(done, question) }
    }

    invariant every question, ends in right {
      every end: Choice? {
        ends.has(end) == every done in meanings[..at] {
          if is_within(done, question) { done.has(end) }
        }
      }
    }

    question = only_question(meaning) else continue
    right[question] = meaning.intersection(right.get(question) else meaning)
  }

  right
}

// Whether a path under the chains' target passes, by the answers that are known under the
// questionnaire `known_under`. It's none, and no test, if none of its questions has a right answer.
pub fn grade(chains: Chains, known_under: Int, known: Path, path: Path) -> Bool? {
  require known_under <= chains.target
  spec given = sources(known_under, known)
  claim (result is none)
    == every question, _ in path.answers { not has_right_answer(chains, given, question) }

  claim (result == some(false)) == any question, answer in path.answers {
    has_right_answer(chains, given, question)
      and not is_right(chains, given, Choice { question, answer })
  }

  right = right_answers(chains, known_under, known)
  var is_tested = false
  for question, answer in path.answers {
    invariant is_tested == any done, _ in path.answers {
      not _rest.has(done) and has_right_answer(chains, given, done)
    }

    invariant every done, said in path.answers {
      _rest.has(done)
        or not has_right_answer(chains, given, done)
        or is_right(chains, given, Choice { question: done, answer: said })
    }

    choices = right.get(question) else continue
    if choices.is_empty() { continue }
    prove choices.keys()[0] is some(one)
      and is_right(chains, given, Choice { question, answer: one.answer })
    prove has_right_answer(chains, given, question)
    if not choices.has(Choice { question, answer }) { return false }
    is_tested = true
  }

  if is_tested { true } else { none }
}

// README.md promises twenty, so the claims don't go by `tests_remembered`.
spec fn last_twenty(results: [Bool]) -> [Bool] { results[max(results.size - 20, 0)..] }

spec fn recent_passes(results: [Bool]) -> Int { last_twenty(results).count(passed => passed) }

// The share of recent tests that were passed, given each test's result from the oldest on. One pass
// and one failure are added, so a newcomer weighs a half, and one test doesn't settle it.
pub fn weight_after(results: [Bool]) -> Weight {
  claim if results.is_empty() { result == 500 }
  claim result == 1000 * (recent_passes(results) + 1) / (last_twenty(results).size + 2)

  recent = results.last_items(tests_remembered)
  Weight(1000 * (recent.count(passed => passed) + 1) / (recent.size + 2))
}

pub proof fn a_pass_never_lowers_and_a_failure_never_raises(
  before: [Bool],
  after: [Bool],
  passed: Bool,
) {
  require after == before + [passed]
  claim if passed { weight_after(after) >= weight_after(before) }
  claim if not passed { weight_after(after) <= weight_after(before) }
}

// Rounding never makes a more accurate volunteer weigh the same as a less accurate one.
pub proof fn more_passes_weigh_more(better: [Bool], worse: [Bool]) {
  require last_twenty(better).size == last_twenty(worse).size
  require recent_passes(better) > recent_passes(worse)
  claim weight_after(better) > weight_after(worse)
}

// Someone who mostly fails can't outweigh a newcomer by taking many tests.
pub proof fn only_mostly_passing_outweighs_a_newcomer(results: [Bool]) {
  claim (weight_after(results) > 500) == (2 * recent_passes(results) > last_twenty(results).size)
}
