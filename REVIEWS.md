# Reviews

## 2027-01-07, after merges were added (c81b66c)
I ran the built program on Postgres. The bugs that I found have been fixed.

### For the owner to decide
README.md or NOTES.md allows each of these. I saw them all, and they could hurt someone.
- **A merge can discard a volunteer's recent tests** (the second open question in NOTES.md). Old passed ten test
  galaxies in 2011, and New failed the same ten today, weighing 83. After the merge the failures aren't listed,
  and New weighs 916. It goes the other way too. New failed ten, and then passed twenty that Old had passed in
  2011, weighing 954. After the merge New weighs 500, though Old never failed a test.
- **A new first question lets a wrong answer escape its test.** After a revision moved `shape.star` to a new first
  question, `kind`, a volunteer called five galaxies stars whose known answer was `shape.smooth` under questionnaire
  1. None was graded.
- **Test galaxies are easy to spot.** In 2,000 calls of `/next-galaxy` over 200 galaxies, the five tests came up 43
  to 56 times each, and no other over 17. A catalog also shows anyone their labels, and a lone voter's weight.
- **`/next-galaxy` slows with each merged account.** For someone who had classified 29,990 of 30,000 galaxies, it took
  0.1 s with one or two accounts, 1 s with 21, and 29 s or a 504 with 1,001.

### Tried, and found right
- Merges: refusals, repeats, odd values of `into`, strangers and volunteers as callers, the old token on a second
  copy, and paging through merged lists and tests with tied moments.
- 32 volunteers voting on two copies during 16 merges, an import and a catalog. No accepted vote was lost, each
  volunteer counted once, every `weight_after` fit the formula, and the catalog stayed the same.
- 25 merges and a catalog that waited over 75 s for an import. All were made, and votes went on meanwhile.
- Killing the server while an import was finishing and a merge was waiting, then resending rows and finishing twice.
- Moments in the years 0, 1969 and 9999, a leap second, offsets, fractions of a microsecond, and NUL or emoji in names.
- Size: 100,000 rows finished in 6 to 8 s, also with stale statistics and 500 merges. One galaxy's standing took
  1.4 s with 400,000 votes. With a million it got 500 for its CPU limit, which I don't count as a real case, and the
  catalog was still published.

## 2027-01-07, a second look at the same code (4909163)
I ran the built program on Postgres 15, with its default limits on locks, and looked where the review above
didn't. One of the bugs that I found is still there.

### Bugs
**5. A much-classified galaxy's standing gets 500.** This one is small, since catalogs still have the galaxy.
- *Input.* A questionnaire has 11 questions in a row, of four answers each. Three revisions follow it, with each answer
  linked to itself. Import 60,000 volunteers' votes on one test galaxy under the first, choosing each question's first
  answer two times in three, and otherwise another at random. Ask for `/galaxies/1/standing`.
- *Right answer.* Its standing, which a catalog works out in 1.5 s. Any volunteer may be offered a test galaxy, so a
  large project can have that many votes on one.
- *What it did.* 500, "this needs more CPU time than a request's limit of 250 ms: ask for less at a time", though there's
  no way to ask for less. It answered at 30,000 votes. With 20 questions and ten questionnaires, it failed in one of two
  runs at just 5,000. That's with `stet build`, as README.md says to run it.

### For the owner to decide
README.md or NOTES.md allows each of these. I saw them all, and they could hurt someone.
- **The order in which two archives are finished changes their weights for good.** A volunteer failed ten test galaxies
  in a 2011 archive, and passed the same ten in a 2016 one, under the next questionnaire. Finished oldest first, their
  other votes in 2012 and 2017 both weigh 83. Finished newest first, they weigh 500 and 916. So tests from 2016 raised a
  vote from 2012, which a reader of rule 12 wouldn't expect. README.md doesn't say to finish the oldest first.
- **A running project can't take in an archive from before its first questionnaire.** With one live vote cast today, a
  questionnaire from 2007 gets 409, and so a row from 2008 gets 400. Neither the vote nor today's questionnaire can be removed.
- **Old votes are left out without warning if a correspondence is forgotten.** 30 said featured, and then 5 said smooth
  under a revision with the same keys and no links. The catalog has it settled as smooth, with `"volunteers": 35`.
- **The quorum ignores weights.** Five volunteers who had each failed 20 tests of 20 settled a galaxy, with a total
  weight of 225, which is less than one newcomer's. Once that was published, nobody was offered it again.
- **A mistyped known answer fails careful volunteers for good.** After it was corrected, the volunteer who had been right
  still had a failed test, and weighed 333.

### Tried, and found right
- 100 volunteers voting on two copies through 12 revisions, one of them scheduled, and five catalogs. Each of 19,860
  votes was under the questionnaire of its moment, and had the weight of its earlier tests. One more revision, with no
  `applies_from`, got 409 `votes_since`. That didn't recur in 300 tries with 20 volunteers, so I don't count it.
- `pg_dump` and a restore: the catalogs were the same, a merged account still got no token, and publishing worked.
- Hanging up on a finish and on a catalog, which were both completed. Cutting the database's connections during a
  finish, and asking again. Discarding an open import of 3 million rows, in 7 s, while volunteers voted.
- Idempotency keys that were reused, shared between volunteers, or sent again after a revision.
- Misspelled, extra and repeated fields, NUL and half a surrogate pair in a question, a link that lists one answer twice,
  an empty import, and extreme ids, quorums, limits and `after`s.
- Importing and publishing under 200 questions, and under 40 questions through 30 questionnaires.
