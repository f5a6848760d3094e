// How tests on galaxies with known answers become a volunteer's weight.
import ./translation { Vote }
import ./tree { Key, Path }

// In thousandths.
pub type Weight = Int where 0 < it < 1000

// Older tests are forgotten, so that a weight follows a volunteer who gets better or worse.
pub const tests_remembered = 20

// Whether the path agrees with every known answer to a question that it answers. It's none, and no
// test, if there is no such question. A known answer that has become ambiguous tests nobody.
pub fn grade(known: Map<Key, Vote>, path: Path) -> Bool? {
  var is_tested = false
  for question, answer in path.answers {
    if known.get(question) is some(:supports(right)) {
      if answer != right { return false }
      is_tested = true
    }
  }

  if is_tested { true } else { none }
}

// The share of recent tests that were passed, given each test's result from the oldest on. One pass
// and one failure are added, so a newcomer weighs a half, and one test doesn't settle it.
pub fn weight_after(results: [Bool]) -> Weight {
  claim if results.is_empty() { result == 500 }

  recent = results.last_items(tests_remembered)
  Weight(1000 * (recent.count(passed => passed) + 1) / (recent.size + 2))
}

pub proof fn a_pass_never_lowers_and_a_failure_never_raises(
  before: [Bool],
  after: [Bool],
  passed: Bool,
) {
  require after == before + [passed]
  claim if passed { weight_after(after) >= weight_after(before) }
  claim if not passed { weight_after(after) <= weight_after(before) }
}
