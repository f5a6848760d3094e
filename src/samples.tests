// Short ways to write questions and paths in tests.
import ./tree { Answer, Key, Path, Question, Tree }

pub fn key(text: Str) -> Key { Key.of(text) else panic("not a key") }

// Each line is a question and its answers, as in "shape: smooth disk>bar", where disk leads to bar.
pub fn tree_of(lines: [Str]) -> Tree {
  Tree {
    questions: lines.map(line => {
      (name, rest) = line.cut(':')
      answers = (rest else "").words().map(word => {
        (answer, next) = word.cut('>')
        Answer { key: key(answer), text: "It's {answer}.", next: next.map(text => key(text)) }
      })

      Question { key: key(name), text: "What of its {name}?", answers }
    }),
  }
}

// Reads words such as "shape.disk bar.yes".
pub fn path_of(words: Str) -> Path {
  var answers = Map<Key, Key>()
  for word in words.words() {
    (question, answer) = word.cut('.')
    answers[key(question)] = key(answer else panic("no answer"))
  }

  Path { answers }
}
