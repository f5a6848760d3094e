// Follows the chains of correspondences from an old questionnaire's answers to those of a later
// one, the target, to say what each could mean there.
import ./tree { Choice, Key, Path }

// For answers of questionnaire `earlier`, all those of `later` that each could mean.
pub data Correspondence { earlier: Int, later: Int, answers: Map<Choice, List<Choice>> }

// An answer of one questionnaire.
pub data Source { questionnaire: Int, choice: Choice }

pub spec fn sources(questionnaire: Int, path: Path) -> [Source] {
  path.answers.entry_list().map(entry => Source {
    questionnaire,
    choice: Choice { question: entry.key, answer: entry.value },
  })
}

// All the target's answers that an answer could mean. It has none among them if the answer could
// also mean something that the target doesn't ask.
pub type Meaning = Set<Choice?>

// Whether this says what `from` means, and doesn't overshoot the target.
pub spec fn Correspondence.carries(self, from: Source, target: Int) -> Bool {
  @earlier == from.questionnaire and @earlier < @later <= target and @answers.has(from.choice)
}

// Whether it carries `from`, and isn't a dead end: some chain through it gets to the target, or to
// a link which says that there's no counterpart.
spec fn Correspondence.leads_on(
  self,
  recorded: [Correspondence],
  target: Int,
  from: Source,
) -> Bool {
  decreases target - from.questionnaire

  if not @carries(from, target) { return false }
  onward = @answers[from.choice]
  @later == target or onward.is_empty() or any choice in onward {
    any next in recorded {
      next.leads_on(recorded, target, Source { questionnaire: @later, choice })
    }
  }
}

// If several correspondences lead on from an answer, it follows the one that gets nearest to the
// target. So a distinction that one revision dropped can be carried past it.
spec fn followed(
  candidates: [Correspondence],
  recorded: [Correspondence],
  target: Int,
  from: Source,
) -> Correspondence? {
  claim match result {
    some(chosen) => chosen.carries(from, target)
      and chosen.leads_on(recorded, target, from)
      and (any each in candidates { identical(each, chosen) })
      and every other in candidates {
        not other.leads_on(recorded, target, from) or other.later <= chosen.later
      }
    none => every other in candidates { not other.leads_on(recorded, target, from) }
  }

  last = candidates.last() else return none
  best = followed(candidates[..candidates.size - 1], recorded, target, from)
  if last.leads_on(recorded, target, from) and (best?.later else last.later) <= last.later {
    last
  } else {
    best
  }
}

// The answers of questionnaire `later` that an old one could mean.
pub data Step { later: Int, onward: List<Choice> }

// For each old answer that leads anywhere, the one step that it takes toward the target.
pub type Chains {
  pub readonly target: Int,
  pub readonly links: Map<Source, Step>,
  pub readonly recorded: ProofOnly<List<Correspondence>>,
}
  claim are_links_of(@links, @recorded, @recorded, @target)

spec fn are_links_of(
  links: Map<Source, Step>,
  candidates: [Correspondence],
  recorded: [Correspondence],
  target: Int,
) -> Bool {
  every from: Source {
    is_link_of(links.get(from), followed(candidates, recorded, target, from), from.choice)
  }
}

spec fn is_link_of(link: Step?, source: Correspondence?, choice: Choice) -> Bool {
  each = source else return link is none
  link is some(found)
    and found.later == each.later
    and each.answers.get(choice) == some(found.onward)
}

pub fn Chains.new(target: Int, correspondences: [Correspondence]) -> Chains {
  claim result.target == target and is_permutation(result.recorded, correspondences)

  // This works back from the target, so an answer that has no link yet will never get one.
  recorded = correspondences.sorted_by(each => -each.earlier)
  var links = Map<Source, Step>()
  for at, each in recorded {
    invariant are_links_of(links, recorded[..at], recorded, target)

    if not each.earlier < each.later <= target { continue }
    for choice, onward in each.answers {
      invariant every from: Source {
        is_link_of(
          links.get(from),
          followed(
            recorded[..if _rest.has(from.choice) { at } else { at + 1 }],
            recorded,
            target,
            from,
          ),
          from.choice,
        )
      }

      from = Source { questionnaire: each.earlier, choice }
      prove every i in at..recorded.size { recorded[i].earlier < each.later }
      prove every next: Choice {
        links.has(Source { questionnaire: each.later, choice: next }) == any other in recorded {
          other.leads_on(recorded, target, Source { questionnaire: each.later, choice: next })
        }
      }

      is_dead_end = each.later < target
        and not onward.is_empty()
        and not onward.any(next => links.has(Source { questionnaire: each.later, choice: next }))
      prove is_dead_end == not each.leads_on(recorded, target, from)
      if is_dead_end { continue }
      if links.get(from) is some(link) and link.later > each.later { continue }
      links[from] = Step { later: each.later, onward }
    }
  }

  Chains { target, links, recorded: proof_only(recorded) }
}

// Whether some chain of the recorded correspondences takes `from` to `end`.
pub spec fn Chains.could_mean(self, from: Source, end: Choice?) -> Bool {
  decreases @target - from.questionnaire

  if from.questionnaire >= @target { return end == some(from.choice) }
  chosen = followed(@recorded, @recorded, @target, from) else return end is none
  onward = chosen.answers[from.choice]
  if onward.is_empty() { return end is none }
  any choice in onward {
    @could_mean(Source { questionnaire: chosen.later, choice }, end)
  }
}

// All that any of these answers could mean. This follows the chains side by side, since there can
// be exponentially many.
pub fn Chains.meaning(self, answers: [Source]) -> Meaning {
  claim every end: Choice? {
    result.has(end) == any from in answers { @could_mean(from, end) }
  }

  var ends = Meaning(), pending = Set.of(answers)
  while not pending.is_empty() {
    invariant every end: Choice? {
      (any from in answers { @could_mean(from, end) })
        == (ends.has(end) or any source in pending { @could_mean(source, end) })
    }

    var reached = Set<Source>()
    for source in pending {
      invariant every end: Choice? {
        (any from in answers { @could_mean(from, end) })
          == (ends.has(end)
            or (any next in reached { @could_mean(next, end) })
            or any left in pending { _rest.has(left) and @could_mean(left, end) })
      }

      if source.questionnaire >= @target {
        ends.add(source.choice)
      } else if @links.get(source) is some(link) and not link.onward.is_empty() {
        reached.extend(link.onward.map(choice => Source { questionnaire: link.later, choice }))
      } else {
        ends.add(none)
      }
    }

    pending = reached
  }

  ends
}

pub spec fn Chains.are_meanings_of(self, meanings: [Meaning], given: [Source]) -> Bool {
  meanings.size == given.size and every i in 0..given.size {
    every end: Choice? { meanings[i].has(end) == @could_mean(given[i], end) }
  }
}

// What each of the path's answers could mean, in the path's order.
pub fn Chains.meanings(self, questionnaire: Int, path: Path) -> List<Meaning> {
  claim @are_meanings_of(result, sources(questionnaire, path))

  path.answers.map((question, answer) => {
    @meaning([Source { questionnaire, choice: Choice { question, answer } }])
  })
}

// Some of the target's answers, by their question.
pub type AnswerSets = Map<Key, Frozen<Set<Key>>>

pub spec fn includes(sets: AnswerSets, choice: Choice) -> Bool {
  sets.get(choice.question) is some(answers) and answers.has(choice.answer)
}

// The same, for sets that are still being built.
pub spec fn lists(sets: Map<Key, Set<Key>>, choice: Choice) -> Bool {
  sets.get(choice.question) is some(answers) and answers.has(choice.answer)
}
