// Short ways to write questions and paths in tests.
import ./tally { Ballot }
import ./tree { Answer, Choice, Key, Path, Question, Tree }
import ./votes { Vote }
import ./weights { Weight }

pub fn key(text: Str) -> Key { Key.of(text) else panic("not a key") }

// Each line is a question and its answers, as in "shape: smooth disk>bar", where disk leads to bar.
pub fn tree_of(lines: [Str]) -> Tree {
  Tree {
    questions: lines.map(line => {
      (name, rest) = line.cut(':')
      answers = (rest else "").words().map(word => {
        (answer, next) = word.cut('>')
        Answer { key: key(answer), text: "It's {answer}.", next: next.map(text => key(text)) }
      })

      Question { key: key(name), text: "What of its {name}?", answers }
    }),
  }
}

// Reads words such as "shape.disk bar.yes".
pub fn choices_of(words: Str) -> List<Choice> {
  words.words().map(word => Choice.read(word) else panic("not a choice"))
}

pub fn path_of(words: Str) -> Path {
  Path { answers: Map.of(choices_of(words), choice => (choice.question, choice.answer)) }
}

// Each line is an old answer and those that it could mean, as in "shape.disk: arms.yes arms.no".
pub fn links_of(lines: [Str]) -> Map<Choice, List<Choice>> {
  Map.of(lines, line => {
    (from, onward) = line.cut(':')
    (choices_of(from)[0], choices_of(onward else ""))
  })
}

// Reads words such as "shape.disk bar?weak|strong", where the second vote is ambiguous.
pub fn ballot_of(
  volunteer: Int,
  words: Str,
  weight: Weight = 500,
  questionnaire: Int = 1,
) -> Ballot {
  var votes = Map<Key, Vote>()
  for word in words.words() {
    if word.cut('?') is (question, some(answers)) {
      votes[key(question)] =
        :ambiguous(:only(Set.of(answers.split('|').map(answer => key(answer)))))
    } else {
      choice = choices_of(word)[0]
      votes[choice.question] = :supports(choice.answer)
    }
  }

  Ballot { volunteer, questionnaire, cast_at: Moment.epoch(), weight, votes: Frozen.of(votes) }
}
