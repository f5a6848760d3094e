// Works out which of an import's rows are cast, which of those are tests, and what each weighs.
// Each volunteer's rows have to come in order of time, and then of galaxy id.
import sql { Row }
import ./weights { Weight }

// `path` is left as JSON, since only a test needs its answers.
pub data Pending {
  volunteer_id: Int,
  galaxy_id: Int,
  questionnaire_id: Int,
  cast_at: Moment,
  path: Text,
  is_classified: Bool,  // The volunteer has a stored vote on this galaxy, under this questionnaire.
  is_tested: Bool,      // The volunteer has a stored test on this galaxy.
}

pub Pending is Row

pub data Test { volunteer_id: Int, galaxy_id: Int, taken_at: Moment, passed: Bool }
pub Test is Row

spec fn Pending.repeats(self, other: Pending) -> Bool {
  @volunteer_id == other.volunteer_id
    and @galaxy_id == other.galaxy_id
    and @questionnaire_id == other.questionnaire_id
}

spec fn is_repeat(rows: [Pending], at: Int) -> Bool {
  row = rows.get(at) else return false
  row.is_classified or any earlier in 0..at { row.repeats(rows[earlier]) }
}

pub fn without_repeats(rows: [Pending]) -> List<Pending> {
  claim every at in 0..rows.size { is_repeat(rows, at) or result.has(rows[at]) }
  claim every row in result {
    any at in 0..rows.size { rows[at] == row and not is_repeat(rows, at) }
  }

  // Nobody votes twice.
  claim every i in 0..result.size {
    every j in 0..i { not result[i].repeats(result[j]) }
  }

  var seen = Set<(Int, Int, Int)>(), firsts = List<Pending>()
  for at, row in rows {
    invariant every key: (Int, Int, Int) {
      seen.has(key) == any i in 0..at {
        key == (rows[i].volunteer_id, rows[i].galaxy_id, rows[i].questionnaire_id)
      }
    }

    invariant every first in firsts {
      any i in 0..at { rows[i] == first and not is_repeat(rows, i) }
    }

    is_first = seen.add((row.volunteer_id, row.galaxy_id, row.questionnaire_id))
    if is_first and not row.is_classified { firsts.push(row) }
  }

  firsts
}

// A galaxy that hasn't tested a volunteer yet does so with the first of their rows that has a
// grade.
pub fn tests_among<E>(rows: [Pending], grade: fn(Pending) -> Bool? fails E) -> List<Test> {
  var tests = Map<(Int, Int), Test>()
  for row in rows {
    Pending { volunteer_id, galaxy_id, .. } = row
    if row.is_tested or tests.has((volunteer_id, galaxy_id)) { continue }
    passed = grade(row) else continue
    tests[(volunteer_id, galaxy_id)] = Test {
      volunteer_id,
      galaxy_id,
      taken_at: row.cast_at,
      passed,
    }
  }

  tests.values()
}

// Whether it's the same volunteer's, and comes before the row. A row's own test doesn't.
spec fn Test.is_before(self, row: Pending) -> Bool {
  @volunteer_id == row.volunteer_id
    and (@taken_at < row.cast_at or (@taken_at == row.cast_at and @galaxy_id < row.galaxy_id))
}

fn Test.place(self) -> (Int, Moment, Int) { (@volunteer_id, @taken_at, @galaxy_id) }

// Some volunteers' tests, in order.
pub type History { tests: List<Test>, results: List<Bool> }
  claim every i in 0..@tests.size {
    every j in 0..i { @tests[j].place() <= @tests[i].place() }
  }
  claim @results == @tests.map(test => test.passed)

pub fn History.new(unsorted: [Test]) -> History {
  claim is_permutation(result.tests, unsorted)

  tests = unsorted.sorted_by(test => test.place())
  History { tests, results: tests.map(test => test.passed) }
}

fn History.range_before(self, row: Pending) -> (Int, Int) {
  claim 0 <= result.0 <= result.1 <= @tests.size
  claim every i in 0..@tests.size { (result.0 <= i < result.1) == @tests[i].is_before(row) }

  start = @tests.partition_point(test => test.volunteer_id < row.volunteer_id)
  end = @tests.partition_point(
    test => test.place() < (row.volunteer_id, row.cast_at, row.galaxy_id)
  )
  (start, end)
}

// A vote owes its weight to no later test, and to nobody else's.
pub fn History.weight_of(self, row: Pending) -> Weight {
  spec before = @range_before(row)
  claim result == weights.weight_after(@results[before.0..before.1])

  (start, end) = @range_before(row)
  weights.weight_after(@results[start..end])
}
