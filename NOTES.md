# Notes

## What must always hold
1. An old answer that could mean several new answers supports none of them. A dropped answer, which
   can mean no answer of the current questionnaire, adds to no answer's count either.
2. I count at most once for a galaxy and a question, however many questionnaires I answered, and however
   many of my accounts have been merged.
3. My vote weighs what my tests had earned when I cast it, leaving out any that are imported or merged in
   after it's stored. A right answer never lowers my weight, and I can't raise it by repeating a galaxy.
4. A published catalog never changes.
5. A galaxy isn't labeled on too few votes, on a tie, or only because the votes against the label
   were ambiguous. It's listed as needing fresh votes instead.
6. A vote is read under the questionnaire that I answered, which applied when I cast it.
7. Only scientists change the project, and volunteers are never shown the known answers.
8. A galaxy is never labeled only because the answer that most of its volunteers chose instead was
   moved or dropped, alone or with its question. The exceptions are where their other answers cast an
   unambiguous vote there, where no other answer to their questionnaire carries over, and where a revision
   asks a later question first, so that they have no vote on it.
9. Splitting a known answer into several answers to one question never lets me off for contradicting
   it, and never fails me for choosing one of its parts.
10. An import gives the same counts, weights and tests however I order, batch or resend its rows.
11. No standing or catalog ever has only part of an import, even after a crash. An open import
    affects nothing else.
12. An imported vote never owes its weight to a later test.
13. After a merge, every classification that I made under either account is still in my list, with its
    date, and no stored vote's weight changes.
14. A merge happens whole or not at all, and changes nobody else's votes, tests or weight.
15. My vote is never refused because a scientist's request is waiting.
16. A catalog's questionnaire applied at its date, and it counts no vote cast after that.

## Other rules
- A volunteer classifies a galaxy once under each questionnaire, and can't take it back.
- A classification under a later questionnaire replaces the whole earlier one, even on questions that it
  didn't reach.
- A live vote is dated when it arrives. Only a scientist's import can give a vote another date.
- A vote keeps the weight that it was cast with, even if a known answer is corrected later, or
  earlier tests are imported.
- Volunteers may skip galaxies and choose their own. Tests measure care, and needn't withstand a
  determined cheat.
- Answers to a questionnaire that has just been replaced are refused with 409, and not translated.
- A questionnaire may start in the past, but only after the previous one's start, the latest vote and, by
  rule 16, the latest catalog's date (409 `catalog_since`).
- A catalog's `published_at` is the moment that it counts up to, after any wait. If the clock has been set
  back, that's the latest vote's. A catalog starts over if a questionnaire that's added meanwhile starts
  before that moment, and gets 409 if that happens four times.
- An answer's `next` has to be further down the list. Every question has to be reachable, and have
  two answers or more.
- Withdrawing a questionnaire also removes its correspondences and known answers.
- A correspondence that lists one of a question's answers has to list them all. `[]` says that an
  answer has no counterpart.
- Several new answers in a link are always alternatives, even if they answer different questions.
- When chains disagree, the longest first step that isn't a dead end counts, even if it ends in `[]` or
  is vaguer than another.
- An answer is dropped whether its chains end in `[]` or just stop short. So is each answer of a question
  that no correspondence lists.
- Only a rival that was dropped stands for the question that it led to. One that carries over doesn't.
- Ruling answers out never supports the rest. If 30 said "featured, no arms", and now "featured" could mean
  spiral or ring, "arms" means spiral and "no arms" is dropped, they count against spiral. They don't support
  ring, though it's all that they leave open.
- A catalog that's being published when the server stops is rolled back, and has to be asked for again.
- An answer that was split stays ambiguous if one of its parts is later dropped.
- If two of a volunteer's old answers disagree about one new question, their vote on it is ambiguous.
  That includes one that means "spiral" beside one that could mean "ring" or "lens", but nothing else.
- An ambiguous vote counts against every answer that one of its old answers rules out, by being able
  to mean a rival and not that answer. So one whose answers disagree counts against them all.
- Correcting a correspondence changes later counts, but no catalog and no test that has been graded.
- Known answers begin at the first question, and may stop early. A galaxy's latest ones are those
  that grade, and they follow the same chains as votes do.
- A known answer tests nobody if it could also mean something with no counterpart, or answers to two
  questions. Nor is anyone tested on a question where the known answers leave no answer right, though
  the path's other questions may still test them.
- A graded test can't be changed or removed.
- A test's own votes have the weight from before it. Volunteers aren't shown their weights, other
  than in a catalog's totals.
- A catalog has the counts of every question that got votes, but labels only along its own branch.
- Catalogs show each answer's total weight, since readers need it to check a label.
- Galaxies with known answers stay in catalogs, labeled by their votes like any other.
- Galaxies' names are unique, and so are catalogs' and imports'. Using a name again gets 409, unless
  its import was discarded.
- `/next-galaxy` leaves out what the latest catalog under the current questionnaire settled, so after
  a revision it offers every galaxy until one is published. It offers no test once nothing else is left.
  Otherwise each galaxy that it could offer has about the same chance, however many votes it has had.
- A galaxy that a volunteer has classified, under any questionnaire, is never picked to test them. If
  it comes up as ordinary work and hasn't tested them yet, it's still graded.
- Scientists may classify too, and are weighed in the same way.
- The admin's token, account 1's, is replaced only by changing `ADMIN_TOKEN`. Asking for one gets 409.
- Tests and imported rows go in order of time, and then of galaxy id. A test's `weight_after` takes in
  any earlier ones that were imported since.
- A row that its import already has is ignored, even if it no longer fits the questionnaires. The same
  keys under another questionnaire are other answers, so such a row can't replace it.
- Of two rows in one batch that have the same volunteer, galaxy and moment but other answers, the second
  is the bad one.
- Imports finish one at a time, and never while a catalog is being published. Whichever is asked for
  second waits. `finished_at` is when finishing was asked for.
- An import that's still finishing when the server stops, or after an hour, stays open, and has to be
  asked for again.
- A live vote or a questionnaire that's accepted while an import is finishing counts as coming before it.
  But if the import has already written the same vote or test, the live vote waits for it, for up to five
  minutes, and comes after it. Discarding the import, or withdrawing a questionnaire that it has cast votes
  under, waits too, for up to an hour, and gets 409.
- A volunteer's own classifications are listed in the order that they were stored, whatever their dates.
- What any of a volunteer's merged accounts has classified, or been tested on, is theirs: it isn't offered
  or accepted again, doesn't test them again, and makes an import's row a repeat.
- If merged accounts' votes or tests on one galaxy have the same moment, the first that was stored counts.
- If a merge leaves an open import with several rows for one volunteer, galaxy and moment, the one whose
  answers sort first is cast, and the rest are repeats. Any of them may be sent again.
- A merge takes turns with imports that are finishing and catalogs that are being published, and waits
  for up to an hour.
- A merge's 404 comes before its 400s, and those before its 409s.
- A vote that's still waiting for an import when its account is merged away gets 401.
