// How tests on galaxies with known answers become a volunteer's weight.
import ./translation { Vote }
import ./tree { Key, Path }

// In thousandths.
pub type Weight = Int where 0 < it < 1000

// Older tests are forgotten, so that a weight follows a volunteer who gets better or worse.
pub const tests_remembered = 20

// The one answer to `question` that's known to be right.
spec fn right_answer(known: Map<Key, Vote>, question: Key) -> Key? {
  if known.get(question) is some(:supports(right)) { right } else { none }
}

// Whether the path agrees with every known answer to a question that it answers. It's none, and no
// test, if there is no such question. A known answer that has become ambiguous tests nobody.
pub fn grade(known: Map<Key, Vote>, path: Path) -> Bool? {
  claim (result is none)
    == every question, _ in path.answers { right_answer(known, question) is none }

  claim (result == some(false)) == any question, answer in path.answers {
    right_answer(known, question) is some(right) and answer != right
  }

  var is_tested = false
  for question, answer in path.answers {
    if known.get(question) is some(:supports(right)) {
      if answer != right { return false }
      is_tested = true
    }
  }

  if is_tested { true } else { none }
}

// README.md promises twenty, so the claims don't go by `tests_remembered`.
spec fn last_twenty(results: [Bool]) -> [Bool] { results[max(results.size - 20, 0)..] }

spec fn recent_passes(results: [Bool]) -> Int { last_twenty(results).count(passed => passed) }

// The share of recent tests that were passed, given each test's result from the oldest on. One pass
// and one failure are added, so a newcomer weighs a half, and one test doesn't settle it.
pub fn weight_after(results: [Bool]) -> Weight {
  claim if results.is_empty() { result == 500 }
  claim result == 1000 * (recent_passes(results) + 1) / (last_twenty(results).size + 2)

  recent = results.last_items(tests_remembered)
  Weight(1000 * (recent.count(passed => passed) + 1) / (recent.size + 2))
}

pub proof fn a_pass_never_lowers_and_a_failure_never_raises(
  before: [Bool],
  after: [Bool],
  passed: Bool,
) {
  require after == before + [passed]
  claim if passed { weight_after(after) >= weight_after(before) }
  claim if not passed { weight_after(after) <= weight_after(before) }
}

// Rounding never makes a more accurate volunteer weigh the same as a less accurate one.
pub proof fn more_passes_weigh_more(better: [Bool], worse: [Bool]) {
  require last_twenty(better).size == last_twenty(worse).size
  require recent_passes(better) > recent_passes(worse)
  claim weight_after(better) > weight_after(worse)
}

// Someone who mostly fails can't outweigh a newcomer by taking many tests.
pub proof fn only_mostly_passing_outweighs_a_newcomer(results: [Bool]) {
  claim (weight_after(results) > 500) == (2 * recent_passes(results) > last_twenty(results).size)
}
