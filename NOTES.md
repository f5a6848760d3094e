# Notes

## Open questions
The spec leaves these open. Each says what the program does today.

- **Should public catalogs show weights?** They show each answer's total. So a volunteer who alone gave
  an answer can read their own weight there, and from it whether they passed a test and so what its
  known answer was. Hiding the totals would narrow that, but labels depend on weights too.
- **Should it be hard to tell which galaxies are tests?** It's easy. A volunteer may ask for the next
  galaxy without classifying it, and the tests keep coming up: 2,000 requests found all 20 among 20,000
  galaxies. A test's reply is also about 0.2 ms slower. They may classify any galaxy, so they can take
  care on tests alone, or stop taking them at a good weight. The alternative is to hold each volunteer
  to the galaxy that they were offered, with no skipping.
- **Which chain counts when correspondences disagree?** The one whose first step is longest, unless
  it's a dead end, even if it ends in `[]` or is vaguer than another. The alternative is the most
  exact one. Linking straight to the current questionnaire always settles it.
- **Can one old answer support answers to two new questions,** as "barred spiral" might mean both
  "spiral" and "has a bar"? No. Several answers are always read as alternatives, so it supports none.
- **Which votes count when a volunteer classifies a galaxy again?** Only those of their latest
  classification, even on questions that it didn't reach. Someone who now says "smooth" no longer
  says that the galaxy's disk has a bar. That also drops their old answer to a question which one
  revision left out and a later one restored. The alternative is their latest vote on each question.
- **Is "accuracy at the time" the time of the vote, or of the catalog?** Of the vote. It keeps the
  weight that it was cast with, even if a known answer is corrected later.
- **Are votes from before this service to be imported?** They aren't. A vote is dated when it arrives.
- **Should galaxies with known answers be in catalogs?** They are, labeled by their votes like any
  other. So a volunteer could pass a test by copying a published label. They can also guess that
  a galaxy is a test when they're offered one that a catalog has settled.

## What must always hold
1. An old answer that could mean several new answers supports none of them. A dropped answer, which
   can mean no answer of the current questionnaire, adds to no answer's count either.
2. I count at most once for a galaxy and a question, however many questionnaires I answered.
3. My vote weighs what my tests had earned when I cast it. A right answer never lowers my weight,
   and I can't raise it by repeating a galaxy.
4. A published catalog never changes.
5. A galaxy isn't labeled on too few votes, on a tie, or only because the votes against the label
   were ambiguous. It's listed as needing fresh votes instead.
6. A vote is read under the questionnaire that I answered, which applied when I cast it.
7. Only scientists change the project, and volunteers are never shown the known answers.
8. A galaxy is never labeled only because the answer that most of its volunteers chose instead was
   dropped.
9. Splitting a known answer into several answers to one question never lets me off for contradicting
   it, and never fails me for choosing one of its parts.

## Other rules
- A volunteer classifies a galaxy once under each questionnaire, and can't take it back.
- Answers to a questionnaire that has just been replaced are refused with 409, and not translated.
- A questionnaire may start in the past, but only after the previous one's start and the latest vote.
- An answer's `next` has to be further down the list. Every question has to be reachable, and have
  two answers or more.
- Withdrawing a questionnaire also removes its correspondences and known answers.
- A correspondence that lists one of a question's answers has to list them all. `[]` says that an
  answer has no counterpart.
- A dropped answer, whether its chains end in `[]` or just stop short, casts an ambiguous vote on each
  current question that another answer to its old question could mean an answer of. That vote counts
  against every answer, and not toward the quorum. A question that was dropped whole holds up nothing.
- A dropped answer never changes a vote that its classification's other answers cast, even an ambiguous
  one. So it doesn't count against an answer that they leave open.
- A catalog that's being published when the server stops is rolled back, and has to be asked for again.
- An answer that was split stays ambiguous if one of its parts is later dropped.
- If two of a volunteer's old answers disagree about one new question, their vote on it is ambiguous.
  That includes one that means "spiral" beside one that could mean "ring" or "lens", but nothing else.
- An ambiguous vote counts against every answer that one of its old answers rules out, by being able
  to mean a rival and not that answer. So one whose answers disagree counts against them all.
- Correcting a correspondence changes later counts, but no catalog and no test that has been graded.
- Known answers begin at the first question, and may stop early. A galaxy's latest ones are those
  that grade, and they follow the same chains as votes do.
- A known answer tests nobody if it could also mean something with no counterpart, or answers to two
  questions. Nor is anyone tested on a question where the known answers leave no answer right, though
  the path's other questions may still test them.
- A graded test can't be changed or removed.
- A test's own votes have the weight from before it. Volunteers aren't shown their weights, other
  than in a catalog's totals.
- A catalog has the counts of every question that got votes, but labels only along its own branch.
- Galaxies' names are unique, and so are catalogs'. Publishing again under a name gets 409.
- `/next-galaxy` leaves out what the latest catalog under the current questionnaire settled, so after
  a revision it offers every galaxy until one is published. It offers no test once nothing else is left.
- A galaxy that a volunteer has classified, under any questionnaire, is never picked to test them. If
  it comes up as ordinary work and hasn't tested them yet, it's still graded.
- Scientists may classify too, and are weighed in the same way.
- The admin's token, account 1's, is replaced only by changing `ADMIN_TOKEN`. Asking for one gets 409.
