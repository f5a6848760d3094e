// What answers under an old questionnaire mean under a later one, the target.
import ./tree { Choice, Key, Path, Question, Tree }

// For answers of questionnaire `earlier`, all those of `later` that each could mean.
pub data Correspondence { earlier: Int, later: Int, answers: Map<Choice, List<Choice>> }

// An answer of one questionnaire.
pub data Source { questionnaire: Int, choice: Choice }

pub data OldQuestion { questionnaire: Int, key: Key }

fn Source.question(self) -> OldQuestion {
  OldQuestion { questionnaire: @questionnaire, key: @choice.question }
}

fn OldQuestion.source(self, answer: Key) -> Source {
  Source { questionnaire: @questionnaire, choice: Choice { question: @key, answer } }
}

// All the target's answers that an answer could mean. It has none among them if the answer could
// also mean something that the target doesn't ask.
pub type Meaning = Set<Choice?>

// What a volunteer said about one of the target's questions. An ambiguous vote has the answers that
// it leaves open, and supports none of them. It leaves none if the volunteer's answers disagree, or
// if one was dropped and none could mean any of this question's.
pub type Vote = supports(Key) | ambiguous(Set<Key>)

spec fn Vote.is_for(self, answer: Key) -> Bool { self is :supports(chosen) and chosen == answer }

// Whether this says what `from` means, and doesn't overshoot the target.
spec fn Correspondence.carries(self, from: Source, target: Int) -> Bool {
  @earlier == from.questionnaire and @earlier < @later <= target and @answers.has(from.choice)
}

// Whether it carries `from`, and isn't a dead end: some chain through it gets to the target, or to
// a link which says that there's no counterpart.
spec fn Correspondence.leads_on(
  self,
  recorded: [Correspondence],
  target: Int,
  from: Source,
) -> Bool {
  decreases target - from.questionnaire

  if not @carries(from, target) { return false }
  onward = @answers[from.choice]
  @later == target or onward.is_empty() or any choice in onward {
    any next in recorded {
      next.leads_on(recorded, target, Source { questionnaire: @later, choice })
    }
  }
}

// If several correspondences lead on from an answer, it follows the one that gets nearest to the
// target. So a distinction that one revision dropped can be carried past it.
spec fn followed(
  candidates: [Correspondence],
  recorded: [Correspondence],
  target: Int,
  from: Source,
) -> Correspondence? {
  claim match result {
    some(chosen) => chosen.carries(from, target)
      and chosen.leads_on(recorded, target, from)
      and (any each in candidates { identical(each, chosen) })
      and every other in candidates {
        not other.leads_on(recorded, target, from) or other.later <= chosen.later
      }
    none => every other in candidates { not other.leads_on(recorded, target, from) }
  }

  last = candidates.last() else return none
  best = followed(candidates[..candidates.size - 1], recorded, target, from)
  if last.leads_on(recorded, target, from) and (best?.later else last.later) <= last.later {
    last
  } else {
    best
  }
}

// The answers of questionnaire `later` that an old one could mean.
data Step { later: Int, onward: List<Choice> }

pub type Translator {
  pub readonly target: Int,
  links: Map<Source, Step>,
  linked_answers: Map<OldQuestion, List<Source>>,
  trees: Map<Int, Tree>,  // By questionnaire.
  offered: AnswerSets,    // All of the target's answers.
  recorded: ProofOnly<List<Correspondence>>,
}
  claim are_links_of(@links, @recorded, @recorded, @target)
  claim is_index_of(@linked_answers, @links)

spec fn are_links_of(
  links: Map<Source, Step>,
  candidates: [Correspondence],
  recorded: [Correspondence],
  target: Int,
) -> Bool {
  every from: Source {
    is_link_of(links.get(from), followed(candidates, recorded, target, from), from.choice)
  }
}

spec fn is_link_of(link: Step?, source: Correspondence?, choice: Choice) -> Bool {
  each = source else return link is none
  link is some(found)
    and found.later == each.later
    and each.answers.get(choice) == some(found.onward)
}

spec fn is_index_of(index: Map<OldQuestion, List<Source>>, links: Map<Source, Step>) -> Bool {
  every asked: OldQuestion {
    every from: Source {
      (index.get(asked) is some(answers) and answers.has(from))
        == (links.has(from) and from.question() == asked)
    }
  }
}

fn by_question(links: Map<Source, Step>) -> Map<OldQuestion, List<Source>> {
  claim is_index_of(result, links)

  links.keys().group_by(from => from.question())
}

fn answers_of(tree: Tree) -> AnswerSets {
  claim if tree.is_sound() {
    every choice: Choice { lists(result, choice) == tree.offers(choice) }
  }

  Map.of(tree.questions, each => (each.key, Set.of(each.answers.map(answer => answer.key))))
}

// Only `translate` needs the trees, of the target and the questionnaires before it.
pub fn Translator.new(
  target: Int,
  correspondences: [Correspondence],
  take trees: Map<Int, Tree> = Map(),
) -> Translator {
  claim result.target == target and is_permutation(result.recorded, correspondences)

  // This works back from the target, so an answer that has no link yet will never get one.
  recorded = correspondences.sorted_by(each => -each.earlier)
  var links = Map<Source, Step>()
  for at, each in recorded {
    invariant are_links_of(links, recorded[..at], recorded, target)

    if not each.earlier < each.later <= target { continue }
    for choice, onward in each.answers {
      invariant every from: Source {
        is_link_of(
          links.get(from),
          followed(
            recorded[..if _rest.has(from.choice) { at } else { at + 1 }],
            recorded,
            target,
            from,
          ),
          from.choice,
        )
      }

      from = Source { questionnaire: each.earlier, choice }
      prove every i in at..recorded.size { recorded[i].earlier < each.later }
      prove every next: Choice {
        links.has(Source { questionnaire: each.later, choice: next }) == any other in recorded {
          other.leads_on(recorded, target, Source { questionnaire: each.later, choice: next })
        }
      }

      is_dead_end = each.later < target
        and not onward.is_empty()
        and not onward.any(next => links.has(Source { questionnaire: each.later, choice: next }))
      prove is_dead_end == not each.leads_on(recorded, target, from)
      if is_dead_end { continue }
      if links.get(from) is some(link) and link.later > each.later { continue }
      links[from] = Step { later: each.later, onward }
    }
  }

  Translator {
    target,
    links,
    linked_answers: by_question(links),
    offered: trees.get(target).map(tree => answers_of(tree)) else Map(),
    trees,
    recorded: proof_only(recorded),
  }
}

// Whether some chain of the recorded correspondences takes `from` to `end`.
pub spec fn Translator.could_mean(self, from: Source, end: Choice?) -> Bool {
  decreases @target - from.questionnaire

  if from.questionnaire >= @target { return end == some(from.choice) }
  chosen = followed(@recorded, @recorded, @target, from) else return end is none
  onward = chosen.answers[from.choice]
  if onward.is_empty() { return end is none }
  any choice in onward {
    @could_mean(Source { questionnaire: chosen.later, choice }, end)
  }
}

// All that any of these answers could mean. This follows the chains side by side, since there can
// be exponentially many.
fn Translator.meaning(self, answers: [Source]) -> Meaning {
  claim every end: Choice? {
    result.has(end) == any from in answers { @could_mean(from, end) }
  }

  var ends = Meaning(), pending = Set.of(answers)
  while not pending.is_empty() {
    invariant every end: Choice? {
      (any from in answers { @could_mean(from, end) })
        == (ends.has(end) or any source in pending { @could_mean(source, end) })
    }

    var reached = Set<Source>()
    for source in pending {
      invariant every end: Choice? {
        (any from in answers { @could_mean(from, end) })
          == (ends.has(end)
            or (any next in reached { @could_mean(next, end) })
            or any left in pending { _rest.has(left) and @could_mean(left, end) })
      }

      if source.questionnaire >= @target {
        ends.add(source.choice)
      } else if @links.get(source) is some(link) and not link.onward.is_empty() {
        reached.extend(link.onward.map(choice => Source { questionnaire: link.later, choice }))
      } else {
        ends.add(none)
      }
    }

    pending = reached
  }

  ends
}

// Whether some answer to an old question could mean `choice`.
spec fn Translator.reaches(self, asked: OldQuestion, choice: Choice) -> Bool {
  any from: Source { from.question() == asked and @could_mean(from, choice) }
}

// Some of the target's answers, by their question.
pub type AnswerSets = Map<Key, Set<Key>>

spec fn Translator.is_reach_of(self, reached: AnswerSets, asked: OldQuestion) -> Bool {
  (every choice: Choice { lists(reached, choice) == @reaches(asked, choice) })
    and has_no_empty_set(reached)
}

fn Translator.answers_reached(self, asked: OldQuestion) -> AnswerSets {
  proved require asked.questionnaire < @target
  claim @is_reach_of(result, asked)

  answers = @linked_answers.get(asked) else []
  prove every from: Source {
    every choice: Choice {
      if from.question() == asked and @could_mean(from, choice) { answers.has(from) }
    }
  }

  ends = @meaning(answers)
  var reached = AnswerSets()
  for end in ends {
    invariant every choice: Choice {
      lists(reached, choice) == (ends.has(choice) and not _rest.has(choice))
    }

    invariant every question, _ in reached {
      any answer: Key { lists(reached, Choice { question, answer }) }
    }

    choice = end else continue
    reached.get_or_insert(choice.question, Set()).add(choice.answer)
  }

  reached
}

spec fn Translator.is_dropped(self, from: Source) -> Bool {
  every end: Choice { not @could_mean(from, end) }
}

// Whether a dropped answer to an old question led to the question `next`.
spec fn Translator.drops_into(self, asked: OldQuestion, next: Key) -> Bool {
  @trees.get(asked.questionnaire) is some(tree)
    and tree.question(asked.key) is some(question)
    and any answer in question.answers {
      answer.next == some(next) and @is_dropped(asked.source(answer.key))
    }
}

fn Translator.after_dropped(self, asked: OldQuestion) -> Set<Key> {
  proved require @trees.has(asked.questionnaire)
  claim every next: Key { result.has(next) == @drops_into(asked, next) }

  question = @trees[asked.questionnaire].question(asked.key)
    else panic("a path's questions are its questionnaire's")
  var found = Set<Key>()
  for at, answer in question.answers {
    invariant every next: Key {
      found.has(next) == any done in question.answers[..at] {
        done.next == some(next) and @is_dropped(asked.source(done.key))
      }
    }

    next = answer.next else continue
    if @meaning([asked.source(answer.key)]).all(end => end is none) { found.add(next) }
  }

  found
}

pub data Reached { answers: AnswerSets, after_dropped: Set<Key> }

// Remembers what each old question's answers reach, from one path to the next. Without it, each
// answer would follow all of its rivals' chains again.
pub type Reach = Map<OldQuestion, Reached>

pub spec fn Translator.agrees_with(self, reach: Reach) -> Bool {
  every asked, reached in reach {
    @is_reach_of(reached.answers, asked)
      and every next: Key { reached.after_dropped.has(next) == @drops_into(asked, next) }
  }
}

fn Translator.remember(self, asked: OldQuestion, edit reach: Reach) {
  proved require asked.questionnaire < @target and @trees.has(asked.questionnaire)
  proved require @agrees_with(reach)
  claim reach.has(asked) and @agrees_with(reach)

  if reach.has(asked) { return }
  reach[asked] = Reached { answers: @answers_reached(asked), after_dropped: @after_dropped(asked) }
}

// The old question that's at this position in its questionnaire.
spec fn Translator.question_at(self, questionnaire: Int, at: Int) -> OldQuestion? {
  tree = try @trees.get(questionnaire)
  OldQuestion { questionnaire, key: (try tree.questions.get(at)).key }
}

// Whether the answers of the question at this position stand for a dropped rival of the path's
// answer to `asked`. They do if the volunteer didn't answer it, and that rival led to it, or a
// dropped answer did that itself stands for one.
spec fn Translator.stands_in(self, at: Int, asked: OldQuestion, path: Path) -> Bool {
  decreases at
  claim if result {
    any next: Key { @drops_into(asked, next) and not path.answers.has(next) }
  }

  question = @question_at(asked.questionnaire, at) else return false
  not path.answers.has(question.key)
    and (@drops_into(asked, question.key) or any earlier in 0..at {
      @stands_in(earlier, asked, path)
        and @question_at(asked.questionnaire, earlier) is some(before)
        and @drops_into(before, question.key)
    })
}

spec fn Translator.stand_in_reaches(
  self,
  at: Int,
  asked: OldQuestion,
  path: Path,
  choice: Choice,
) -> Bool {
  @stands_in(at, asked, path)
    and @question_at(asked.questionnaire, at) is some(question)
    and @reaches(question, choice)
}

spec fn has_no_empty_set(sets: AnswerSets) -> Bool {
  every question, _ in sets {
    any answer: Key { lists(sets, Choice { question, answer }) }
  }
}

fn add_all(edit sets: AnswerSets, more: AnswerSets) {
  proved require has_no_empty_set(sets) and has_no_empty_set(more)
  claim every choice: Choice {
    lists(sets, choice) == (lists(old sets, choice) or lists(more, choice))
  }

  claim has_no_empty_set(sets)

  for question, answers in more {
    invariant every choice: Choice {
      lists(sets, choice)
        == (lists(old sets, choice) or (lists(more, choice) and not _rest.has(choice.question)))
    }

    invariant every key: Key {
      sets.has(key) == ((old sets).has(key) or (more.has(key) and not _rest.has(key)))
    }

    sets.get_or_insert(question, Set()).add_all(answers)
  }
}

// All that could be meant by the answers that stand for dropped rivals of the path's answer to
// `asked`.
fn Translator.stand_ins_reached(
  self,
  asked: OldQuestion,
  path: Path,
  edit reach: Reach,
) -> AnswerSets {
  proved require asked.questionnaire < @target and @trees.has(asked.questionnaire)
  proved require reach.has(asked) and @agrees_with(reach)
  claim every choice: Choice {
    lists(result, choice) == any at: Int { @stand_in_reaches(at, asked, path, choice) }
  }

  claim has_no_empty_set(result) and @agrees_with(reach)

  var reached = AnswerSets()
  if reach[asked].after_dropped.all(next => path.answers.has(next)) { return reached }

  // An answer only leads further down the list, so one pass finds them all.
  var led_to = copy reach[asked].after_dropped
  for at, question in @trees[asked.questionnaire].questions {
    invariant has_no_empty_set(reached) and @agrees_with(reach)
    invariant every next: Key {
      led_to.has(next)
        == (@drops_into(asked, next) or any earlier in 0..at {
          @stands_in(earlier, asked, path)
            and @question_at(asked.questionnaire, earlier) is some(before)
            and @drops_into(before, next)
        })
    }

    invariant every choice: Choice {
      lists(reached, choice) == any done in 0..at { @stand_in_reaches(done, asked, path, choice) }
    }

    if not led_to.has(question.key) or path.answers.has(question.key) { continue }
    skipped = OldQuestion { questionnaire: asked.questionnaire, key: question.key }
    @remember(skipped, edit reach)
    led_to.add_all(reach[skipped].after_dropped)
    add_all(edit reached, reach[skipped].answers)
  }

  reached
}

spec fn can_only_be(meaning: Meaning, choice: Choice) -> Bool {
  every end: Choice? { meaning.has(end) == (end == some(choice)) }
}

fn only_choice(meaning: Meaning) -> Choice? {
  claim every choice: Choice { (result == some(choice)) == can_only_be(meaning, choice) }

  ends = meaning.keys()
  prove every choice: Choice {
    if can_only_be(meaning, choice) { ends.has(some(choice)) }
  }

  first = try ends.first()
  if ends.all(end => end == first) { first } else { none }
}

spec fn is_rival(end: Choice?, choice: Choice) -> Bool {
  end is some(other) and other.question == choice.question and other.answer != choice.answer
}

// Whether all that an answer could mean are other answers to the question of `choice`.
fn contradicts(meaning: Meaning, choice: Choice) -> Bool {
  claim result == every end in meaning { is_rival(end, choice) }

  meaning.all(end => end is some(other) and other.question == choice.question and other != choice)
}

spec fn is_unrivaled(certain: [Choice], meanings: [Meaning], choice: Choice) -> Bool {
  certain.has(choice) and every meaning in meanings {
    any end in meaning { not is_rival(end, choice) }
  }
}

// Whether an answer could mean a rival of `choice`, and can't mean `choice` itself.
fn rules_out(meaning: Meaning, choice: Choice) -> Bool {
  claim result == (not meaning.has(choice) and any end in meaning { is_rival(end, choice) })

  not meaning.has(choice)
    and meaning.any(end => end is some(other) and other.question == choice.question)
}

spec fn is_left_open(meanings: [Meaning], choice: Choice) -> Bool {
  every meaning in meanings {
    meaning.has(choice) or every end in meaning { not is_rival(end, choice) }
  }
}

// Several old questions may have been merged into this one. They still make one vote, which is
// ambiguous if they disagree.
fn vote_on(question: Key, certain: [Choice], meanings: [Meaning], possible: Set<Key>) -> Vote {
  proved require every choice in certain {
    any meaning in meanings { can_only_be(meaning, choice) }
  }

  claim every answer: Key {
    result.is_for(answer) == is_unrivaled(certain, meanings, Choice { question, answer })
  }

  claim if result is :ambiguous(answers) {
    every answer: Key {
      answers.has(answer)
        == (possible.has(answer) and is_left_open(meanings, Choice { question, answer }))
    }
  }

  if certain.first_where(choice => choice.question == question) is some(first)
      and not meanings.any(meaning => contradicts(meaning, first)) {
    return :supports(first.answer)
  }

  :ambiguous(possible.filter(answer => {
    choice = Choice { question, answer }
    not meanings.any(meaning => rules_out(meaning, choice))
  }))
}

// The votes that answers with these meanings cast, by the target's question.
fn votes_from(meanings: [Meaning]) -> Map<Key, Vote> {
  claim every choice: Choice {
    is_supported(result, choice)
      == ((any meaning in meanings { can_only_be(meaning, choice) }) and every meaning in meanings {
        any end in meaning { not is_rival(end, choice) }
      })
  }

  claim every choice: Choice {
    if any meaning in meanings { meaning.has(choice) } { result.has(choice.question) }
  }

  claim every question, _ in result {
    any answer: Key {
      any meaning in meanings { meaning.has(Choice { question, answer }) }
    }
  }

  claim every choice: Choice {
    if result.get(choice.question) is some(:ambiguous(answers)) {
      answers.has(choice.answer)
        == (is_left_open(meanings, choice) and any meaning in meanings { meaning.has(choice) })
    }
  }

  var certain = List<Choice>(), possible = Map<Key, Set<Key>>()
  for at, meaning in meanings {
    invariant every choice: Choice {
      certain.has(choice) == any i in 0..at { can_only_be(meanings[i], choice) }
    }

    invariant every choice: Choice {
      lists(possible, choice) == any i in 0..at { meanings[i].has(choice) }
    }

    invariant every question, _ in possible {
      any answer: Key { lists(possible, Choice { question, answer }) }
    }

    for end in meaning {
      invariant every choice: Choice {
        lists(possible, choice)
          == ((any i in 0..at { meanings[i].has(choice) })
            or (meaning.has(choice) and not _rest.has(choice)))
      }

      invariant every question, _ in possible {
        any answer: Key { lists(possible, Choice { question, answer }) }
      }

      choice = end else continue
      possible.get_or_insert(choice.question, Set()).add(choice.answer)
    }

    if only_choice(meaning) is some(choice) { certain.push(choice) }
  }

  var votes = Map<Key, Vote>()
  for question, answers in possible {
    invariant every done: Key {
      votes.has(done) == (possible.has(done) and not _rest.has(done))
    }

    invariant every done, vote in votes {
      every answer: Key {
        vote.is_for(answer) == is_unrivaled(certain, meanings, Choice { question: done, answer })
      }
    }

    invariant every choice: Choice {
      if votes.get(choice.question) is some(:ambiguous(listed)) {
        listed.has(choice.answer) == (lists(possible, choice) and is_left_open(meanings, choice))
      }
    }

    votes[question] = vote_on(question, certain, meanings, answers)
  }

  prove every choice: Choice {
    is_supported(votes, choice) == is_unrivaled(certain, meanings, choice)
  }

  votes
}

spec fn lists(possible: Map<Key, Set<Key>>, choice: Choice) -> Bool {
  possible.get(choice.question) is some(answers) and answers.has(choice.answer)
}

spec fn is_supported(votes: Map<Key, Vote>, choice: Choice) -> Bool {
  votes.get(choice.question) is some(vote) and vote.is_for(choice.answer)
}

pub spec fn sources(questionnaire: Int, path: Path) -> [Source] {
  path.answers.entry_list().map(entry => Source {
    questionnaire,
    choice: Choice { question: entry.key, answer: entry.value },
  })
}

spec fn Translator.are_meanings_of(self, meanings: [Meaning], given: [Source]) -> Bool {
  meanings.size == given.size and every i in 0..given.size {
    every end: Choice? { meanings[i].has(end) == @could_mean(given[i], end) }
  }
}

// What each of the path's answers could mean, in the path's order.
pub fn Translator.meanings(self, questionnaire: Int, path: Path) -> List<Meaning> {
  claim @are_meanings_of(result, sources(questionnaire, path))

  path.answers.map((question, answer) => {
    @meaning([Source { questionnaire, choice: Choice { question, answer } }])
  })
}

// Whether one of the given answers could mean `choice`.
spec fn Translator.is_possible(self, given: [Source], choice: Choice) -> Bool {
  any from in given { @could_mean(from, choice) }
}

// Whether one of the given answers can mean `choice` and nothing else.
spec fn Translator.is_implied(self, given: [Source], choice: Choice) -> Bool {
  any from in given {
    every end: Choice? { @could_mean(from, end) == (end == some(choice)) }
  }
}

// Whether one of the given answers can mean nothing but rivals of `choice`.
spec fn Translator.is_contradicted(self, given: [Source], choice: Choice) -> Bool {
  any from in given {
    every end: Choice? {
      if @could_mean(from, end) { is_rival(end, choice) }
    }
  }
}

// Whether one of the given answers could mean a rival of `choice`, and can't mean `choice` itself.
spec fn Translator.is_ruled_out(self, given: [Source], choice: Choice) -> Bool {
  any from in given {
    not @could_mean(from, choice)
      and any end: Choice? { @could_mean(from, end) and is_rival(end, choice) }
  }
}

// Whether the path's answer `from` can mean no answer to the question of `choice`, while a rival
// could mean `choice`.
spec fn Translator.turns_down(self, path: Path, from: Source, choice: Choice) -> Bool {
  (@reaches(from.question(), choice)
      or any at: Int { @stand_in_reaches(at, from.question(), path, choice) })
    and every answer: Key {
      not @could_mean(from, Choice { question: choice.question, answer })
    }
}

// Whether `choice` was turned down by one of the given answers that are of this kind.
spec fn Translator.is_turned_down_by(
  self,
  kind: Fate,
  path: Path,
  given: [Source],
  choice: Choice,
) -> Bool {
  any from in given {
    @is_dropped(from) == (kind is :dropped) and @turns_down(path, from, choice)
  }
}

spec fn Translator.is_turned_down(self, path: Path, given: [Source], choice: Choice) -> Bool {
  any from in given { @turns_down(path, from, choice) }
}

// An old answer is dropped if it can mean none of the target's.
type Fate = dropped | carried_over

spec fn leaves_open(votes: Map<Key, Vote>, choice: Choice) -> Bool {
  votes.get(choice.question) is some(:ambiguous(answers)) and answers.has(choice.answer)
}

// The same, but for a question that has no vote it goes by `at_first`.
spec fn is_still_open(votes: Map<Key, Vote>, at_first: AnswerSets, choice: Choice) -> Bool {
  if votes.has(choice.question) { leaves_open(votes, choice) } else { lists(at_first, choice) }
}

fn is_about(meaning: Meaning, question: Key) -> Bool {
  claim result == any answer: Key { meaning.has(Choice { question, answer }) }

  meaning.any(end => end is some(choice) and choice.question == question)
}

// Rules the rivals out of the ambiguous votes, on each question that `meaning` isn't about. Any of
// those that has no vote gets one, which leaves open the rest of its answers in `at_first`.
fn turn_down(
  edit votes: Map<Key, Vote>,
  rivals: AnswerSets,
  meaning: Meaning,
  at_first: AnswerSets,
) {
  claim every question: Key {
    votes.has(question)
      == ((old votes).has(question) or (rivals.has(question) and not is_about(meaning, question)))
  }

  claim every choice: Choice {
    is_supported(votes, choice) == is_supported(old votes, choice)
  }

  claim every choice: Choice {
    is_still_open(votes, at_first, choice)
      == (is_still_open(old votes, at_first, choice)
        and (is_about(meaning, choice.question) or not lists(rivals, choice)))
  }

  for question, answers in rivals {
    invariant every key: Key {
      votes.has(key)
        == ((old votes).has(key)
          or (rivals.has(key) and not _rest.has(key) and not is_about(meaning, key)))
    }

    invariant every choice: Choice {
      is_supported(votes, choice) == is_supported(old votes, choice)
    }

    invariant every choice: Choice {
      is_still_open(votes, at_first, choice)
        == (is_still_open(old votes, at_first, choice)
          and (_rest.has(choice.question)
            or is_about(meaning, choice.question)
            or not lists(rivals, choice)))
    }

    if is_about(meaning, question) { continue }
    votes[question] = match votes.get(question) {
      none => :ambiguous(at_first.get(question).map(all => all.difference(answers)) else Set())
      some(:ambiguous(open)) => :ambiguous(open.difference(answers))
      some(:supports(_)) => continue
    }
  }
}

// Has each of the path's answers that's of this kind turn down its rivals.
fn Translator.turn_down_rivals(
  self,
  kind: Fate,
  at_first: AnswerSets,
  questionnaire: Int,
  path: Path,
  meanings: [Meaning],
  edit votes: Map<Key, Vote>,
  edit reach: Reach,
) {
  spec given = sources(questionnaire, path)
  proved require questionnaire < @target and @trees.has(questionnaire)
  proved require @are_meanings_of(meanings, given) and @agrees_with(reach)
  claim every question: Key {
    votes.has(question)
      == ((old votes).has(question) or any answer: Key {
        @is_turned_down_by(kind, path, given, Choice { question, answer })
      })
  }

  claim every choice: Choice {
    is_supported(votes, choice) == is_supported(old votes, choice)
  }

  claim every choice: Choice {
    is_still_open(votes, at_first, choice)
      == (is_still_open(old votes, at_first, choice)
        and not @is_turned_down_by(kind, path, given, choice))
  }

  claim @agrees_with(reach)

  for at, key in path.answers.keys() {
    invariant @agrees_with(reach)
    invariant every question: Key {
      votes.has(question)
        == ((old votes).has(question) or any answer: Key {
          @is_turned_down_by(kind, path, given[..at], Choice { question, answer })
        })
    }

    invariant every choice: Choice {
      is_supported(votes, choice) == is_supported(old votes, choice)
    }

    invariant every choice: Choice {
      is_still_open(votes, at_first, choice)
        == (is_still_open(old votes, at_first, choice)
          and not @is_turned_down_by(kind, path, given[..at], choice))
    }

    is_dropped = meanings[at].all(end => end is none)
    prove given[at].questionnaire == questionnaire and given[at].choice.question == key
    prove is_dropped == @is_dropped(given[at])
    prove every choice: Choice {
      @is_turned_down_by(kind, path, given[..at + 1], choice)
        == (@is_turned_down_by(kind, path, given[..at], choice)
          or (is_dropped == (kind is :dropped) and @turns_down(path, given[at], choice)))
    }

    if is_dropped != (kind is :dropped) { continue }
    asked = OldQuestion { questionnaire, key }
    @remember(asked, edit reach)
    turn_down(edit votes, reach[asked].answers, meanings[at], at_first)
    turn_down(edit votes, @stand_ins_reached(asked, path, edit reach), meanings[at], at_first)
  }
}

// Whether `votes` are those that the path casts.
pub spec fn Translator.casts(self, questionnaire: Int, path: Path, votes: Map<Key, Vote>) -> Bool {
  given = sources(questionnaire, path)

  // An answer is supported just when an old one can only mean it, and none can only mean its
  // rivals.
  has_right_support = every choice: Choice {
    is_supported(votes, choice)
      == (@is_implied(given, choice) and not @is_contradicted(given, choice))
  }

  // A question gets a vote just when an old answer could mean one of its own, or a rival of an
  // old answer could.
  has_right_questions = every question: Key {
    votes.has(question)
      == ((any answer: Key { @is_turned_down(path, given, Choice { question, answer }) })
        or any answer: Key { @is_possible(given, Choice { question, answer }) })
  }

  // An ambiguous vote lists what it could mean, but nothing that the volunteer also ruled out or
  // turned down. If it could mean none of the question's answers, it lists all that weren't turned
  // down, unless a dropped answer turned down any.
  has_right_doubts = every choice: Choice {
    question = choice.question
    if votes.get(question) is some(:ambiguous(answers)) {
      answers.has(choice.answer)
        == (not @is_turned_down(path, given, choice)
          and if any answer: Key { @is_possible(given, Choice { question, answer }) } {
            @is_possible(given, choice) and not @is_ruled_out(given, choice)
          } else {
            lists(@offered, choice) and every answer: Key {
              not @is_turned_down_by(:dropped, path, given, Choice { question, answer })
            }
          })
    }
  }

  has_right_support and has_right_questions and has_right_doubts
}

// The votes that one classification's answers cast, by the target's question.
pub fn Translator.translate(
  self,
  questionnaire: Int,
  path: Path,
  edit reach: Reach,
) -> Map<Key, Vote> {
  require questionnaire <= @target and @trees.has(questionnaire) and @trees.has(@target)
  proved require @agrees_with(reach)
  claim @casts(questionnaire, path, result)
  claim @agrees_with(reach)

  spec given = sources(questionnaire, path)
  meanings = @meanings(questionnaire, path)
  prove every choice: Choice {
    is_left_open(meanings, choice) == not @is_ruled_out(given, choice)
  }

  var votes = votes_from(meanings)
  prove every choice: Choice {
    is_supported(votes, choice)
      == (@is_implied(given, choice) and not @is_contradicted(given, choice))
  }

  prove every question: Key {
    votes.has(question) == any answer: Key { @is_possible(given, Choice { question, answer }) }
  }

  prove every choice: Choice {
    leaves_open(votes, choice) == (@is_possible(given, choice) and not @is_ruled_out(given, choice))
      or votes.get(choice.question) is some(:supports(_))
  }

  if questionnaire == @target { return votes }

  // Dropped answers go first, since a vote that one of them casts leaves nothing open.
  spec direct = votes
  @turn_down_rivals(:dropped, Map(), questionnaire, path, meanings, edit votes, edit reach)
  @turn_down_rivals(:carried_over, @offered, questionnaire, path, meanings, edit votes, edit reach)
  prove every question: Key {
    if direct.get(question) is some(:supports(answer)) {
      is_supported(votes, Choice { question, answer })
    }
  }

  votes
}

// The spec's rule in its own words, and not through `could_mean`: if a scientist has recorded that
// an old answer could mean two of the target's, it supports nothing, whatever else is recorded.
pub proof fn a_split_answer_supports_nothing(
  translator: Translator,
  old_answer: Source,
  path: Path,
  votes: Map<Key, Vote>,
  one: Choice,
  other: Choice,
) {
  require translator.casts(old_answer.questionnaire, path, votes)
  require every question, answer in path.answers {
    Choice { question, answer } == old_answer.choice
  }

  require one != other
  require any each in translator.recorded {
    each.later == translator.target and each.carries(old_answer, translator.target)
  }

  require every each in translator.recorded {
    if each.later == translator.target
        and each.answers.get(old_answer.choice) is some(onward)
        and each.earlier == old_answer.questionnaire {
      onward.has(one) and onward.has(other)
    }
  }

  claim every choice: Choice { not is_supported(votes, choice) }

  prove translator.could_mean(old_answer, one)
  prove translator.could_mean(old_answer, other)
}

// Whoever passed over an answer has a vote wherever a revision puts it, and that vote doesn't leave
// it open, unless what they chose could mean the same.
pub proof fn an_answer_that_was_passed_over_is_opposed(
  translator: Translator,
  path: Path,
  votes: Map<Key, Vote>,
  chosen: Source,
  rival: Source,
  choice: Choice,
) {
  require translator.casts(chosen.questionnaire, path, votes)
  require sources(chosen.questionnaire, path).has(chosen) and rival.question() == chosen.question()
  require translator.could_mean(rival, choice) and not translator.could_mean(chosen, choice)
  claim votes.has(choice.question) and not leaves_open(votes, choice)
}

// No correspondence can change or drop a vote that was cast under the target itself.
pub proof fn a_current_vote_is_taken_as_it_is(
  translator: Translator,
  path: Path,
  votes: Map<Key, Vote>,
) {
  require translator.casts(translator.target, path, votes)
  claim every choice: Choice {
    is_supported(votes, choice) == (path.answers.get(choice.question) == some(choice.answer))
  }

  spec given = sources(translator.target, path)
  prove every from in given {
    every end: Choice? {
      translator.could_mean(from, end) == (end == some(from.choice))
    }
  }

  prove every question, answer in path.answers {
    given.has(Source { questionnaire: translator.target, choice: Choice { question, answer } })
  }
}
