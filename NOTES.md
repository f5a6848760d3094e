# Notes

## Open questions
The spec leaves these open. Each says what the program does today.

- **Can one old answer support answers to two new questions,** as "barred spiral" might mean both
  "spiral" and "has a bar"? No. Several answers are always read as alternatives, so it supports none.
- **Which votes count when a volunteer classifies a galaxy again?** Only those of their latest
  classification, even on questions that it didn't reach. Someone who now says "smooth" no longer
  says that the galaxy's disk has a bar.
- **Is "accuracy at the time" the time of the vote, or of the catalog?** Of the vote. It keeps the
  weight that it was cast with, even if a known answer is corrected later.
- **Are votes from before this service to be imported?** They aren't. A vote is dated when it arrives.
- **Should galaxies with known answers be in catalogs?** They are, labeled by their votes like any
  other. So a volunteer could pass a test by copying a published label.

## What must always hold
1. An old answer that could mean several new answers supports none of them.
2. I count at most once for a galaxy and a question, however many questionnaires I answered.
3. My vote weighs what my tests had earned when I cast it. A right answer never lowers my weight,
   and I can't raise it by repeating a galaxy.
4. A published catalog never changes.
5. A galaxy isn't labeled on too few votes, on a tie, or only because the votes against the label
   were ambiguous. It's listed as needing fresh votes instead.
6. A vote is read under the questionnaire that I answered, which applied when I cast it.
7. Only scientists change the project, and volunteers are never shown the known answers.
