// How tests on galaxies with known answers become a volunteer's weight.
import ./translation { Reach, Source, Translator }
import ./tree { Choice, Key, Path }

// In thousandths.
pub type Weight = Int where 0 < it < 1000

// Older tests are forgotten, so that a weight follows a volunteer who gets better or worse.
pub const tests_remembered = 20

// Whether all that a known answer could mean are answers to `question`.
spec fn is_about(translator: Translator, known: Source, question: Key) -> Bool {
  (any end: Choice? { translator.could_mean(known, end) }) and every end: Choice? {
    if translator.could_mean(known, end) { end?.question == some(question) }
  }
}

// Whether some known answer is about this question, and each one that is could mean `choice`.
spec fn is_right(translator: Translator, known: [Source], choice: Choice) -> Bool {
  (any each in known { is_about(translator, each, choice.question) }) and every each in known {
    if is_about(translator, each, choice.question) { translator.could_mean(each, choice) }
  }
}

spec fn has_right_answer(translator: Translator, known: [Source], question: Key) -> Bool {
  any answer: Key { is_right(translator, known, Choice { question, answer }) }
}

// Whether a path under the translator's target passes, by the answers that are known under the
// questionnaire `known_under`. It's none, and no test, if none of its questions has a right answer.
pub fn grade(translator: Translator, known_under: Int, known: Path, path: Path) -> Bool? {
  require known_under <= translator.target
  spec given = translation.sources(known_under, known)
  claim (result is none)
    == every question, _ in path.answers { not has_right_answer(translator, given, question) }

  claim (result == some(false)) == any question, answer in path.answers {
    has_right_answer(translator, given, question)
      and not is_right(translator, given, Choice { question, answer })
  }

  var reach = Reach(), is_tested = false
  votes = translator.translate(known_under, known, edit reach)
  for question, answer in path.answers {
    if votes.get(question) is some(:supports(right)) {
      if answer != right { return false }
      is_tested = true
    }
  }

  if is_tested { true } else { none }
}

// README.md promises twenty, so the claims don't go by `tests_remembered`.
spec fn last_twenty(results: [Bool]) -> [Bool] { results[max(results.size - 20, 0)..] }

spec fn recent_passes(results: [Bool]) -> Int { last_twenty(results).count(passed => passed) }

// The share of recent tests that were passed, given each test's result from the oldest on. One pass
// and one failure are added, so a newcomer weighs a half, and one test doesn't settle it.
pub fn weight_after(results: [Bool]) -> Weight {
  claim if results.is_empty() { result == 500 }
  claim result == 1000 * (recent_passes(results) + 1) / (last_twenty(results).size + 2)

  recent = results.last_items(tests_remembered)
  Weight(1000 * (recent.count(passed => passed) + 1) / (recent.size + 2))
}

pub proof fn a_pass_never_lowers_and_a_failure_never_raises(
  before: [Bool],
  after: [Bool],
  passed: Bool,
) {
  require after == before + [passed]
  claim if passed { weight_after(after) >= weight_after(before) }
  claim if not passed { weight_after(after) <= weight_after(before) }
}

// Rounding never makes a more accurate volunteer weigh the same as a less accurate one.
pub proof fn more_passes_weigh_more(better: [Bool], worse: [Bool]) {
  require last_twenty(better).size == last_twenty(worse).size
  require recent_passes(better) > recent_passes(worse)
  claim weight_after(better) > weight_after(worse)
}

// Someone who mostly fails can't outweigh a newcomer by taking many tests.
pub proof fn only_mostly_passing_outweighs_a_newcomer(results: [Bool]) {
  claim (weight_after(results) > 500) == (2 * recent_passes(results) > last_twenty(results).size)
}
