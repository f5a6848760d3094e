# Notes

## What must always hold
1. An old answer that could mean several new answers supports none of them. A dropped answer, which
   can mean no answer of the current questionnaire, adds to no answer's count either.
2. I count at most once for a galaxy and a question, however many questionnaires I answered, and however
   many of my accounts have been merged.
3. My vote weighs what my tests had earned when I cast it, live or imported, and that weight never changes.
   It owes nothing to a later test, or to one that's imported or merged in after it's stored. A right answer
   never lowers my weight, and I can't raise it by repeating a galaxy.
4. A published catalog never changes. Its questionnaire applied at its date, and it counts no vote cast
   after that.
5. A galaxy isn't labeled on too few votes, on a tie, or only because the votes against the label
   were ambiguous. It's listed as needing fresh votes instead.
6. A vote is read under the questionnaire that I answered, which applied when I cast it.
7. Only scientists change the project, and volunteers are never shown the known answers.
8. A galaxy is never labeled only because the answer that most of its volunteers chose instead was
   moved or dropped, alone or with its question. The exceptions are where their other answers cast an
   unambiguous vote there, where no other answer to their questionnaire carries over, and where a revision
   asks a later question first, so that they have no vote on it.
9. Splitting a known answer into several answers to one question never lets me off for contradicting
   it, and never fails me for choosing one of its parts.
10. An import gives the same counts, weights and tests however I order, batch or resend its rows.
11. An import or a merge happens whole or not at all, even after a crash, and no standing or catalog has
    only part of one. An open import affects nothing else.
12. After a merge, every classification that I made under either account is still in my list, with its
    date. Nobody else's votes, tests or weight change.
13. My vote is never refused because a scientist's request is waiting.

## Other rules

### Accounts and names
- A name has 1 to 100 characters. Galaxies' names are unique, and so are catalogs' and imports'. Using one
  again gets 409, unless its import was discarded.
- The admin's token, account 1's, is replaced only by changing `ADMIN_TOKEN`. Asking for one gets 409.
- Scientists may classify too, and are weighed in the same way.

### Questionnaires and correspondences
- A questionnaire has at least one question. Each has a key of its own, can be reached, and has two or more
  answers with different keys. An answer's `next` has to be further down the list.
- A questionnaire may start in the past, but only after the previous one's start, the latest vote and the
  latest catalog's date (409 `catalog_since`).
- Withdrawing a questionnaire also removes its correspondences and known answers.
- A correspondence names real answers of both questionnaires, and lists all of an old question's answers
  or none. `[]` says that an answer has no counterpart. Several new answers in a link are always
  alternatives, even if they answer different questions.
- Where chains of correspondences disagree, an answer follows the longest first step that isn't a dead end,
  even if it ends in `[]` or is vaguer than another. A dead end stops short of the current questionnaire
  with nothing more recorded. An answer is dropped if all its chains end in `[]` or stop short, or if no
  correspondence lists it.

### Votes
- A volunteer classifies a galaxy once under each questionnaire, and can't take it back. Their classification
  under a later questionnaire replaces the whole earlier one, even on questions that it didn't reach.
- A live vote is dated when it arrives. Answers to a questionnaire that has just been replaced get 409.
- A volunteer's own classifications are listed in the order that they were stored, whatever their dates.
- An old classification has a vote on a current question if one of its answers could mean an answer there, or
  one of their rivals could. A rival is another answer to the same old question. A rival that was dropped also
  stands for the answers of the question that it led to, unless the volunteer answered that one, and those are
  rivals in turn. The vote supports an answer if an old answer can mean only that, and none can mean only other
  answers to the question. Otherwise it's ambiguous, even if it leaves just one answer open, or all but one
  part of a split answer has been dropped. An ambiguous vote rules out:
  - all that none of the volunteer's answers could mean, if they could mean any answer there;
  - all that one of their answers can't mean, if that one could mean some other answer there;
  - all that an answer's rivals could mean there, if that answer itself can mean nothing there;
  - all of the question's answers, if a dropped answer's rivals could mean one, and none of their own could.

### Tests
- Known answers begin at the first question, and may stop early. A vote is graded by its galaxy's latest ones
  up to its own questionnaire, which follow the same chains as votes do.
- A known answer tests a path when all that it could mean are answers to one question, and the path answers
  that question. Any of those answers is right. To pass is to be right by every known answer that tests the
  path, leaving out a question where nobody could be.
- A galaxy tests a volunteer once. A graded test can't be changed or removed, even if its known answers or a
  correspondence are corrected.
- Tests and imported rows go in order of time, and then of galaxy id. A test's own votes have the weight from
  before it, and its `weight_after` takes in any earlier tests that were imported since.
- Volunteers aren't shown their weights, other than in a catalog's totals.

### Catalogs and offers
- A catalog has the counts of every question that got votes, but labels only along its own branch. Galaxies
  with known answers are labeled by their votes, like any other.
- A catalog's `published_at` is the moment that it counts up to, after any wait. If the clock has been set
  back, that's the latest vote's. A catalog starts over if a questionnaire that's added meanwhile starts
  before that moment, and gets 409 if that happens four times.
- `/next-galaxy` leaves out what the latest catalog under the current questionnaire settled, so after
  a revision it offers every galaxy until one is published. It offers no test once nothing else is left.
  Otherwise each galaxy that it could offer has about the same chance, however many votes it has had.
- A galaxy that a volunteer has classified, under any questionnaire, is never picked to test them. If
  it comes up as ordinary work and hasn't tested them yet, it's still graded.

### Imports
- A row needs a real account, galaxy and questionnaire, a moment in that questionnaire's time and not in the
  future, and a whole path. It's graded as if its questionnaire were current.
- A row that its import already has is ignored, even if it no longer fits the questionnaires. Another with the
  same volunteer, galaxy and moment is bad if its answers or its questionnaire differ. Within one batch, the
  second is the bad one.
- Finishing gets 409 while a row no longer fits the questionnaires. `finished_at` is when it was asked for.

### Merges
- A merge takes two different volunteers' accounts, neither of which has been merged away. A scientist's or a
  merged one gets 409, but asking again for a merge that was made gets the same reply. A 404 comes before
  the 400s, and those before the 409s. The old account can't be given another token (409).
- What any of a volunteer's merged accounts has classified, or been tested on, is theirs: it isn't offered
  or accepted again, doesn't test them again, and makes an import's row a repeat. Any of their ids lists all
  their tests, and names them in a row, even in an import that was already open.
- Of their votes on one galaxy under one questionnaire, or their tests on one galaxy, the first by date counts,
  and then the first that was stored. The other tests aren't listed.
- If a merge leaves an open import with several rows for one volunteer, galaxy and moment, the one whose
  answers sort first is cast, and the rest are repeats. Any of them may be sent again.

### Waiting
- Finishing an import, merging and publishing take turns, though catalogs needn't wait for each other.
  Whichever is asked for second waits. One that's still going after an hour, or when the server stops, is
  undone and has to be asked for again. A live vote or a questionnaire that's accepted while an import is
  finishing counts as coming before it. But these wait for that import, and come after it:
  - a live vote, for up to five minutes, if the import has already written the same vote or test. It gets 401
    if its account is merged away meanwhile;
  - discarding the import, or withdrawing a questionnaire that it has cast votes under, for up to an hour.
    Both then get 409.
