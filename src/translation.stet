// What answers under an old questionnaire mean under a later one, the target.
import ./chains { Chains, Meaning, Source, Step, sources }
import ./tree { Choice, Key, Path, Tree }

pub data OldQuestion { questionnaire: Int, key: Key }

fn question_of(from: Source) -> OldQuestion {
  OldQuestion { questionnaire: from.questionnaire, key: from.choice.question }
}

fn OldQuestion.source(self, answer: Key) -> Source {
  Source { questionnaire: @questionnaire, choice: Choice { question: @key, answer } }
}

// What a volunteer said about one of the target's questions. An ambiguous vote supports no answer.
pub type Vote = supports(Key) | ambiguous(Open)

// The answers that an ambiguous vote leaves open. It's `all_but` if the volunteer only turned some
// down, and those are shared, since everyone who answered the same old question may have the same.
pub type Open = only(Set<Key>) | all_but(Frozen<Set<Key>>)

pub fn Open.has(self, answer: Key) -> Bool {
  match self {
    :only(answers) => answers.has(answer)
    :all_but(answers) => not answers.has(answer)
  }
}

spec fn Vote.is_for(self, answer: Key) -> Bool { self is :supports(chosen) and chosen == answer }

pub type Translator {
  pub readonly chains: Chains,
  linked_answers: Map<OldQuestion, List<Source>>,
  trees: Map<Int, Tree>,  // By questionnaire.
}
  claim is_index_of(@linked_answers, @chains.links)

spec fn is_index_of(index: Map<OldQuestion, List<Source>>, links: Map<Source, Step>) -> Bool {
  every asked: OldQuestion {
    every from: Source {
      (index.get(asked) is some(answers) and answers.has(from))
        == (links.has(from) and question_of(from) == asked)
    }
  }
}

fn by_question(links: Map<Source, Step>) -> Map<OldQuestion, List<Source>> {
  claim is_index_of(result, links)

  links.keys().group_by(from => question_of(from))
}

// `trees` has the questionnaires before the target.
pub fn Translator.new(take chains: Chains, take trees: Map<Int, Tree>) -> Translator {
  claim identical(result.chains, old chains) and identical(result.trees, old trees)

  linked_answers = by_question(chains.links)
  Translator { chains, linked_answers, trees }
}

// Whether some answer to an old question could mean `choice`.
spec fn Translator.reaches(self, asked: OldQuestion, choice: Choice) -> Bool {
  any from: Source {
    question_of(from) == asked and @chains.could_mean(from, choice)
  }
}

// Some of the target's answers, by their question.
pub type AnswerSets = Map<Key, Frozen<Set<Key>>>

spec fn includes(sets: AnswerSets, choice: Choice) -> Bool {
  sets.get(choice.question) is some(answers) and answers.has(choice.answer)
}

spec fn Translator.is_reach_of(self, reached: AnswerSets, asked: OldQuestion) -> Bool {
  (every choice: Choice { includes(reached, choice) == @reaches(asked, choice) })
    and every question, _ in reached {
      any answer: Key { includes(reached, Choice { question, answer }) }
    }
}

fn Translator.answers_reached(self, asked: OldQuestion) -> AnswerSets {
  proved require asked.questionnaire < @chains.target
  claim @is_reach_of(result, asked)

  answers = @linked_answers.get(asked) else []
  prove every from: Source {
    every choice: Choice {
      if question_of(from) == asked and @chains.could_mean(from, choice) { answers.has(from) }
    }
  }

  ends = @chains.meaning(answers)
  var reached = Map<Key, Set<Key>>()
  for end in ends {
    invariant every choice: Choice {
      lists(reached, choice) == (ends.has(choice) and not _rest.has(choice))
    }

    invariant every question, _ in reached {
      any answer: Key { lists(reached, Choice { question, answer }) }
    }

    choice = end else continue
    reached.get_or_insert(choice.question, Set()).add(choice.answer)
  }

  Map.of(reached.entry_list(), entry => (entry.key, Frozen.of(entry.value)))
}

spec fn Translator.is_dropped(self, from: Source) -> Bool {
  every end: Choice { not @chains.could_mean(from, end) }
}

// Whether a dropped answer to an old question led to the question `next`.
spec fn Translator.drops_into(self, asked: OldQuestion, next: Key) -> Bool {
  @trees.get(asked.questionnaire) is some(tree)
    and tree.question(asked.key) is some(question)
    and any answer in question.answers {
      answer.next == some(next) and @is_dropped(asked.source(answer.key))
    }
}

fn Translator.after_dropped(self, asked: OldQuestion) -> Set<Key> {
  proved require @trees.has(asked.questionnaire)
  claim every next: Key { result.has(next) == @drops_into(asked, next) }

  question = @trees[asked.questionnaire].question(asked.key)
    else panic("a path's questions are its questionnaire's")
  var found = Set<Key>()
  for at, answer in question.answers {
    invariant every next: Key {
      found.has(next) == any done in question.answers[..at] {
        done.next == some(next) and @is_dropped(asked.source(done.key))
      }
    }

    next = answer.next else continue
    if @chains.meaning([asked.source(answer.key)]).all(end => end is none) { found.add(next) }
  }

  found
}

pub data Reached { answers: AnswerSets, after_dropped: Set<Key> }

// Remembers what each old question's answers reach, from one path to the next. Without it, each
// answer would follow all of its rivals' chains again.
pub type Reach = Map<OldQuestion, Reached>

pub spec fn Translator.agrees_with(self, reach: Reach) -> Bool {
  every asked, reached in reach {
    @is_reach_of(reached.answers, asked)
      and every next: Key { reached.after_dropped.has(next) == @drops_into(asked, next) }
  }
}

fn Translator.remember(self, asked: OldQuestion, edit reach: Reach) {
  proved require asked.questionnaire < @chains.target and @trees.has(asked.questionnaire)
  proved require @agrees_with(reach)
  claim @agrees_with(reach)
  claim every other: OldQuestion {
    reach.has(other) == (other == asked or (old reach).has(other))
  }

  if reach.has(asked) { return }
  reach[asked] = Reached { answers: @answers_reached(asked), after_dropped: @after_dropped(asked) }
}

// The old question that's at this position in its questionnaire.
spec fn Translator.question_at(self, questionnaire: Int, at: Int) -> OldQuestion? {
  tree = try @trees.get(questionnaire)
  OldQuestion { questionnaire, key: (try tree.questions.get(at)).key }
}

// Whether the answers of the question at this position stand for a dropped rival of the path's
// answer to `asked`. They do if the volunteer didn't answer it, and that rival led to it, or a
// dropped answer did that itself stands for one.
spec fn Translator.stands_in(self, at: Int, asked: OldQuestion, path: Path) -> Bool {
  decreases at
  claim if result {
    any next: Key { @drops_into(asked, next) and not path.answers.has(next) }
  }

  question = @question_at(asked.questionnaire, at) else return false
  not path.answers.has(question.key)
    and (@drops_into(asked, question.key) or any earlier in 0..at {
      @stands_in(earlier, asked, path)
        and @question_at(asked.questionnaire, earlier) is some(before)
        and @drops_into(before, question.key)
    })
}

// Whether the answers of `other` count as rivals of the path's answer to `asked`.
spec fn Translator.has_rivals_in(self, other: OldQuestion, asked: OldQuestion, path: Path) -> Bool {
  other == asked or any at: Int {
    @stands_in(at, asked, path) and @question_at(asked.questionnaire, at) == some(other)
  }
}

fn Translator.rival_questions(
  self,
  take asked: OldQuestion,
  path: Path,
  edit reach: Reach,
) -> List<OldQuestion> {
  proved require asked.questionnaire < @chains.target and @trees.has(asked.questionnaire)
  proved require @agrees_with(reach)
  claim every other: OldQuestion { result.has(other) == @has_rivals_in(other, old asked, path) }
  claim @agrees_with(reach) and every other in result { reach.has(other) }

  @remember(asked, edit reach)
  if reach[asked].after_dropped.all(next => path.answers.has(next)) { return [asked] }

  // An answer only leads further down the list, so one pass finds them all.
  var found: List<OldQuestion> = [asked], led_to = copy reach[asked].after_dropped
  for at, question in @trees[asked.questionnaire].questions {
    invariant @agrees_with(reach) and every other in found { reach.has(other) }
    invariant every next: Key {
      led_to.has(next)
        == (@drops_into(asked, next) or any earlier in 0..at {
          @stands_in(earlier, asked, path)
            and @question_at(asked.questionnaire, earlier) is some(before)
            and @drops_into(before, next)
        })
    }

    invariant every other: OldQuestion {
      found.has(other)
        == (other == asked or any done in 0..at {
          @stands_in(done, asked, path) and @question_at(asked.questionnaire, done) == some(other)
        })
    }

    if not led_to.has(question.key) or path.answers.has(question.key) { continue }
    skipped = OldQuestion { questionnaire: asked.questionnaire, key: question.key }
    @remember(skipped, edit reach)
    led_to.add_all(reach[skipped].after_dropped)
    found.push(skipped)
  }

  found
}

spec fn can_only_be(meaning: Meaning, choice: Choice) -> Bool {
  every end: Choice? { meaning.has(end) == (end == some(choice)) }
}

fn only_choice(meaning: Meaning) -> Choice? {
  claim every choice: Choice { (result == some(choice)) == can_only_be(meaning, choice) }

  ends = meaning.keys()
  prove every choice: Choice {
    if can_only_be(meaning, choice) { ends.has(some(choice)) }
  }

  first = try ends.first()
  if ends.all(end => end == first) { first } else { none }
}

spec fn is_rival(end: Choice?, choice: Choice) -> Bool {
  end is some(other) and other.question == choice.question and other.answer != choice.answer
}

// Whether all that an answer could mean are other answers to the question of `choice`.
fn contradicts(meaning: Meaning, choice: Choice) -> Bool {
  claim result == every end in meaning { is_rival(end, choice) }

  meaning.all(end => end is some(other) and other.question == choice.question and other != choice)
}

spec fn is_unrivaled(certain: [Choice], meanings: [Meaning], choice: Choice) -> Bool {
  certain.has(choice) and every meaning in meanings {
    any end in meaning { not is_rival(end, choice) }
  }
}

// Whether an answer could mean a rival of `choice`, and can't mean `choice` itself.
fn rules_out(meaning: Meaning, choice: Choice) -> Bool {
  claim result == (not meaning.has(choice) and any end in meaning { is_rival(end, choice) })

  not meaning.has(choice)
    and meaning.any(end => end is some(other) and other.question == choice.question)
}

spec fn is_left_open(meanings: [Meaning], choice: Choice) -> Bool {
  every meaning in meanings {
    meaning.has(choice) or every end in meaning { not is_rival(end, choice) }
  }
}

// Several old questions may have been merged into this one. They still make one vote, which is
// ambiguous if they disagree.
fn vote_on(question: Key, certain: [Choice], meanings: [Meaning], possible: Set<Key>) -> Vote {
  proved require every choice in certain {
    any meaning in meanings { can_only_be(meaning, choice) }
  }

  claim every answer: Key {
    result.is_for(answer) == is_unrivaled(certain, meanings, Choice { question, answer })
  }

  claim if result is :ambiguous(answers) {
    answers is :only(_) and every answer: Key {
      answers.has(answer)
        == (possible.has(answer) and is_left_open(meanings, Choice { question, answer }))
    }
  }

  if certain.first_where(choice => choice.question == question) is some(first)
      and not meanings.any(meaning => contradicts(meaning, first)) {
    return :supports(first.answer)
  }

  :ambiguous(:only(possible.filter(answer => {
    choice = Choice { question, answer }
    not meanings.any(meaning => rules_out(meaning, choice))
  })))
}

// The votes that answers with these meanings cast, by the target's question.
fn votes_from(meanings: [Meaning]) -> Map<Key, Vote> {
  claim every choice: Choice {
    is_supported(result, choice)
      == ((any meaning in meanings { can_only_be(meaning, choice) }) and every meaning in meanings {
        any end in meaning { not is_rival(end, choice) }
      })
  }

  claim every choice: Choice {
    if any meaning in meanings { meaning.has(choice) } { result.has(choice.question) }
  }

  claim every question, _ in result {
    any answer: Key {
      any meaning in meanings { meaning.has(Choice { question, answer }) }
    }
  }

  claim every choice: Choice {
    if result.get(choice.question) is some(:ambiguous(answers)) {
      answers.has(choice.answer)
        == (is_left_open(meanings, choice) and any meaning in meanings { meaning.has(choice) })
    }
  }

  claim every _, vote in result { vote is not :ambiguous(:all_but(_)) }

  var certain = List<Choice>(), possible = Map<Key, Set<Key>>()
  for at, meaning in meanings {
    invariant every choice: Choice {
      certain.has(choice) == any i in 0..at { can_only_be(meanings[i], choice) }
    }

    invariant every choice: Choice {
      lists(possible, choice) == any i in 0..at { meanings[i].has(choice) }
    }

    invariant every question, _ in possible {
      any answer: Key { lists(possible, Choice { question, answer }) }
    }

    for end in meaning {
      invariant every choice: Choice {
        lists(possible, choice)
          == ((any i in 0..at { meanings[i].has(choice) })
            or (meaning.has(choice) and not _rest.has(choice)))
      }

      invariant every question, _ in possible {
        any answer: Key { lists(possible, Choice { question, answer }) }
      }

      choice = end else continue
      possible.get_or_insert(choice.question, Set()).add(choice.answer)
    }

    if only_choice(meaning) is some(choice) { certain.push(choice) }
  }

  var votes = Map<Key, Vote>()
  for question, answers in possible {
    invariant every done: Key {
      votes.has(done) == (possible.has(done) and not _rest.has(done))
    }

    invariant every done, vote in votes {
      every answer: Key {
        vote.is_for(answer) == is_unrivaled(certain, meanings, Choice { question: done, answer })
      }
    }

    invariant every choice: Choice {
      if votes.get(choice.question) is some(:ambiguous(listed)) {
        listed.has(choice.answer) == (lists(possible, choice) and is_left_open(meanings, choice))
      }
    }

    invariant every _, vote in votes { vote is not :ambiguous(:all_but(_)) }

    votes[question] = vote_on(question, certain, meanings, answers)
  }

  prove every choice: Choice {
    is_supported(votes, choice) == is_unrivaled(certain, meanings, choice)
  }

  votes
}

spec fn lists(possible: Map<Key, Set<Key>>, choice: Choice) -> Bool {
  possible.get(choice.question) is some(answers) and answers.has(choice.answer)
}

spec fn is_supported(votes: Map<Key, Vote>, choice: Choice) -> Bool {
  votes.get(choice.question) is some(vote) and vote.is_for(choice.answer)
}

// Whether one of the given answers could mean `choice`.
spec fn Translator.is_possible(self, given: [Source], choice: Choice) -> Bool {
  any from in given { @chains.could_mean(from, choice) }
}

// Whether one of the given answers can mean `choice` and nothing else.
spec fn Translator.is_implied(self, given: [Source], choice: Choice) -> Bool {
  any from in given {
    every end: Choice? { @chains.could_mean(from, end) == (end == some(choice)) }
  }
}

// Whether one of the given answers can mean nothing but rivals of `choice`.
spec fn Translator.is_contradicted(self, given: [Source], choice: Choice) -> Bool {
  any from in given {
    every end: Choice? {
      if @chains.could_mean(from, end) { is_rival(end, choice) }
    }
  }
}

// Whether one of the given answers could mean a rival of `choice`, and can't mean `choice` itself.
spec fn Translator.is_ruled_out(self, given: [Source], choice: Choice) -> Bool {
  any from in given {
    not @chains.could_mean(from, choice)
      and any end: Choice? { @chains.could_mean(from, end) and is_rival(end, choice) }
  }
}

// Whether `from` can mean no answer to the question of `choice`, while an answer to the old
// question `other` could mean `choice`.
spec fn Translator.passes_over(self, from: Source, other: OldQuestion, choice: Choice) -> Bool {
  @reaches(other, choice) and every answer: Key {
    not @chains.could_mean(from, Choice { question: choice.question, answer })
  }
}

// The same, for any of the rivals of the path's answer `from`.
spec fn Translator.turns_down(self, path: Path, from: Source, choice: Choice) -> Bool {
  any other: OldQuestion {
    @has_rivals_in(other, question_of(from), path) and @passes_over(from, other, choice)
  }
}

spec fn Translator.is_turned_down(self, path: Path, given: [Source], choice: Choice) -> Bool {
  any from in given { @turns_down(path, from, choice) }
}

// Whether one of the given answers was dropped, and turns down any of this question's.
spec fn Translator.is_written_off(self, path: Path, given: [Source], question: Key) -> Bool {
  any from in given {
    @is_dropped(from) and any answer: Key { @turns_down(path, from, Choice { question, answer }) }
  }
}

spec fn leaves_open(votes: Map<Key, Vote>, choice: Choice) -> Bool {
  votes.get(choice.question) is some(:ambiguous(answers)) and answers.has(choice.answer)
}

// Whether the votes so far say nothing of a question, other than by turning answers down.
spec fn is_wide_open(votes: Map<Key, Vote>, question: Key) -> Bool {
  votes.get(question) is none | some(:ambiguous(:all_but(_)))
}

spec fn is_still_open(votes: Map<Key, Vote>, choice: Choice) -> Bool {
  not votes.has(choice.question) or leaves_open(votes, choice)
}

// Whether `after` is what's left of the votes `before`, once some answers are turned down and some
// questions written off.
spec fn is_narrowed(
  before: Map<Key, Vote>,
  after: Map<Key, Vote>,
  is_turned_down: fn(Choice) -> Bool,
  is_written_off: fn(Key) -> Bool,
) -> Bool {
  (every question: Key {
    after.has(question)
      == (before.has(question) or any answer: Key { is_turned_down(Choice { question, answer }) })
  })
    and (every question: Key {
      is_wide_open(after, question)
        == (is_wide_open(before, question) and not is_written_off(question))
    })
    and (every choice: Choice { is_supported(after, choice) == is_supported(before, choice) })
    and every choice: Choice {
      is_still_open(after, choice)
        == (is_still_open(before, choice)
          and not is_turned_down(choice)
          and not (is_wide_open(before, choice.question) and is_written_off(choice.question)))
    }
}

fn is_about(meaning: Meaning, question: Key) -> Bool {
  claim result == any answer: Key { meaning.has(Choice { question, answer }) }

  meaning.any(end => end is some(choice) and choice.question == question)
}

fn Open.without(self, rivals: Set<Key>, is_dropped: Bool) -> Open {
  match self {
    :only(answers) => :only(answers.difference(rivals))
    :all_but(_) if is_dropped => :only(Set())
    :all_but(others) => :all_but(Frozen.of(others.union(rivals)))
  }
}

// Rules the rivals of an answer out of each question that its own meaning isn't about.
fn turn_down(edit votes: Map<Key, Vote>, rivals: AnswerSets, meaning: Meaning, is_dropped: Bool) {
  proved require every question, _ in rivals {
    any answer: Key { includes(rivals, Choice { question, answer }) }
  }

  claim is_narrowed(
    old votes,
    votes,
    choice => includes(rivals, choice) and not is_about(meaning, choice.question),
    key => is_dropped and rivals.has(key) and not is_about(meaning, key),
  )

  for question, answers in rivals {
    invariant is_narrowed(
      old votes,
      votes,
      choice => includes(rivals, choice)
        and not is_about(meaning, choice.question)
        and not _rest.has(choice.question),
      key => is_dropped and rivals.has(key) and not is_about(meaning, key) and not _rest.has(key),
    )

    if is_about(meaning, question) { continue }
    votes[question] = match votes.get(question) {
      some(:supports(_)) => continue
      some(:ambiguous(open)) => :ambiguous(open.without(answers, is_dropped))
      none => :ambiguous(if is_dropped { :only(Set()) } else { :all_but(answers) })
    }
  }
}

fn Translator.turn_down_rivals(
  self,
  questionnaire: Int,
  path: Path,
  meanings: [Meaning],
  edit votes: Map<Key, Vote>,
  edit reach: Reach,
) {
  spec given = sources(questionnaire, path)
  proved require questionnaire < @chains.target and @trees.has(questionnaire)
  proved require @chains.are_meanings_of(meanings, given) and @agrees_with(reach)
  claim is_narrowed(
    old votes,
    votes,
    choice => @is_turned_down(path, given, choice),
    question => @is_written_off(path, given, question),
  )

  claim @agrees_with(reach)

  for at, key in path.answers.keys() {
    invariant is_narrowed(
      old votes,
      votes,
      choice => @is_turned_down(path, given[..at], choice),
      question => @is_written_off(path, given[..at], question),
    )

    prove question_of(given[at]) == OldQuestion { questionnaire, key }
    is_dropped = meanings[at].all(end => end is none)
    prove is_dropped == @is_dropped(given[at])
    spec before = votes
    others = @rival_questions(OldQuestion { questionnaire, key }, path, edit reach)
    for done, other in others {
      invariant is_narrowed(
        before,
        votes,
        choice => any each in others[..done] { @passes_over(given[at], each, choice) },
        question => is_dropped and any each in others[..done] {
          any answer: Key { @passes_over(given[at], each, Choice { question, answer }) }
        },
      )

      turn_down(edit votes, reach[other].answers, meanings[at], is_dropped)
    }
  }
}

proof fn a_current_answer_turns_nothing_down(
  translator: Translator,
  path: Path,
  given: [Source],
  choice: Choice,
) {
  require every from in given { from.questionnaire == translator.chains.target }
  claim not translator.is_turned_down(path, given, choice)

  prove every from in given {
    every next: Key { not translator.drops_into(question_of(from), next) }
  }
}

// Whether `votes` are those that the path casts.
pub spec fn Translator.casts(self, questionnaire: Int, path: Path, votes: Map<Key, Vote>) -> Bool {
  given = sources(questionnaire, path)

  // An answer is supported just when an old one can only mean it, and none can only mean its
  // rivals.
  has_right_support = every choice: Choice {
    is_supported(votes, choice)
      == (@is_implied(given, choice) and not @is_contradicted(given, choice))
  }

  // A question gets a vote just when an old answer could mean one of its own, or a rival of an
  // old answer could.
  has_right_questions = every question: Key {
    votes.has(question)
      == ((any answer: Key { @is_turned_down(path, given, Choice { question, answer }) })
        or any answer: Key { @is_possible(given, Choice { question, answer }) })
  }

  // An ambiguous vote lists what it could mean, but nothing that the volunteer also ruled out or
  // turned down. If it could mean none of the question's answers, it lists all that weren't turned
  // down, unless a dropped answer turned down any.
  has_right_doubts = every choice: Choice {
    question = choice.question
    if votes.get(question) is some(:ambiguous(answers)) {
      answers.has(choice.answer)
        == (not @is_turned_down(path, given, choice)
          and if any answer: Key { @is_possible(given, Choice { question, answer }) } {
            @is_possible(given, choice) and not @is_ruled_out(given, choice)
          } else {
            not @is_written_off(path, given, question)
          })
    }
  }

  has_right_support and has_right_questions and has_right_doubts
}

// The votes that one classification's answers cast, by the target's question.
pub fn Translator.translate(
  self,
  questionnaire: Int,
  path: Path,
  edit reach: Reach,
) -> Map<Key, Vote> {
  require questionnaire == @chains.target
    or (questionnaire < @chains.target and @trees.has(questionnaire))
  proved require @agrees_with(reach)
  claim @casts(questionnaire, path, result)
  claim @agrees_with(reach)

  spec given = sources(questionnaire, path)
  meanings = @chains.meanings(questionnaire, path)
  prove every choice: Choice {
    is_left_open(meanings, choice) == not @is_ruled_out(given, choice)
  }

  var votes = votes_from(meanings)
  prove every choice: Choice {
    is_supported(votes, choice)
      == (@is_implied(given, choice) and not @is_contradicted(given, choice))
  }

  prove every question: Key {
    votes.has(question) == any answer: Key { @is_possible(given, Choice { question, answer }) }
  }

  prove every choice: Choice {
    leaves_open(votes, choice) == (@is_possible(given, choice) and not @is_ruled_out(given, choice))
      or votes.get(choice.question) is some(:supports(_))
  }

  if questionnaire == @chains.target {
    prove every choice: Choice { not @is_turned_down(path, given, choice) } by {
      a_current_answer_turns_nothing_down(self, path, given, choice)
    }

    return votes
  }

  spec direct = votes
  @turn_down_rivals(questionnaire, path, meanings, edit votes, edit reach)
  prove every question: Key {
    if direct.get(question) is some(:supports(answer)) {
      is_supported(votes, Choice { question, answer })
    }
  }

  votes
}

// The spec's rule in its own words, and not through `could_mean`: if a scientist has recorded that
// an old answer could mean two of the target's, it supports nothing, whatever else is recorded.
pub proof fn a_split_answer_supports_nothing(
  translator: Translator,
  old_answer: Source,
  path: Path,
  votes: Map<Key, Vote>,
  one: Choice,
  other: Choice,
) {
  require translator.casts(old_answer.questionnaire, path, votes)
  require every question, answer in path.answers {
    Choice { question, answer } == old_answer.choice
  }

  require one != other
  require any each in translator.chains.recorded {
    each.later == translator.chains.target and each.carries(old_answer, translator.chains.target)
  }

  require every each in translator.chains.recorded {
    if each.later == translator.chains.target
        and each.answers.get(old_answer.choice) is some(onward)
        and each.earlier == old_answer.questionnaire {
      onward.has(one) and onward.has(other)
    }
  }

  claim every choice: Choice { not is_supported(votes, choice) }

  prove translator.chains.could_mean(old_answer, one)
  prove translator.chains.could_mean(old_answer, other)
}

// Whoever passed over an answer has a vote wherever a revision puts it, and that vote doesn't leave
// it open, unless what they chose could mean the same.
pub proof fn an_answer_that_was_passed_over_is_opposed(
  translator: Translator,
  path: Path,
  votes: Map<Key, Vote>,
  chosen: Source,
  rival: Source,
  choice: Choice,
) {
  require translator.casts(chosen.questionnaire, path, votes)
  require sources(chosen.questionnaire, path).has(chosen)
    and question_of(rival) == question_of(chosen)
  require translator.chains.could_mean(rival, choice)
    and not translator.chains.could_mean(chosen, choice)
  claim votes.has(choice.question) and not leaves_open(votes, choice)

  spec given = sources(chosen.questionnaire, path)
  if any answer: Key {
    translator.chains.could_mean(chosen, Choice { question: choice.question, answer })
  } {
    prove translator.is_ruled_out(given, choice)
  } else {
    prove translator.passes_over(chosen, question_of(chosen), choice)
  }
}

// No correspondence can change or drop a vote that was cast under the target itself.
pub proof fn a_current_vote_is_taken_as_it_is(
  translator: Translator,
  path: Path,
  votes: Map<Key, Vote>,
) {
  require translator.casts(translator.chains.target, path, votes)
  claim every choice: Choice {
    is_supported(votes, choice) == (path.answers.get(choice.question) == some(choice.answer))
  }

  spec given = sources(translator.chains.target, path)
  prove every from in given {
    every end: Choice? {
      translator.chains.could_mean(from, end) == (end == some(from.choice))
    }
  }

  prove every question, answer in path.answers {
    given.has(Source {
      questionnaire: translator.chains.target,
      choice: Choice { question, answer },
    })
  }
}
