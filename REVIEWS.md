# Reviews

## 2027-01-07, after merges were added (c81b66c)
I ran the built program on Postgres, and found two bugs.

### Bugs
**1. A galaxy is published as a star, though 30 of its 35 volunteers said it's a smooth galaxy.** It happens
when a revision moves one of a question's answers to another question.
- *Input.* Questionnaire 1 has `shape`: smooth, featured or star. Of 35 new volunteers, 30 say smooth and 5 say
  star. Questionnaire 2 first asks `kind`: galaxy (which leads to `shape`: smooth or featured) or star. Link each
  answer to itself, as below, and publish a catalog with the usual quorum.
  ```
  PUT /correspondences/1/2 {"answers": {"shape.smooth": ["shape.smooth"],
    "shape.featured": ["shape.featured"], "shape.star": ["kind.star"]}}
  ```
- *Right answer.* Not "star". It should need fresh votes, or be labeled a smooth galaxy. All 35 were offered star,
  and 30 turned it down. Rules 5 and 8 keep a label from those whose answer happened to translate, and even
  linking smooth to `[]` leaves this galaxy unlabeled.
- *What it did.* The entry has `"labels": {"kind": "star"}` and `"is_settled": true`. `kind` has 5 votes for star,
  none for galaxy and none ambiguous, beside 30 for smooth under `shape`. The galaxy isn't in `/needs-votes`, and
  `/next-galaxy` stops offering it. Before the revision it was labeled smooth.
- It also happens when the answer moves down. 30 say `shape.merger` and 5 say smooth. Then merger is linked to
  `odd.merger`, a new question that only featured leads to. The standing is labeled smooth, and needs no votes.

**2. A catalog that waits for an import is dated before its own questionnaire and votes.** This one is small.
- *Input.* Ask to finish an import of 200,000 rows under questionnaire 1, which takes 10 s. After 1 s, ask for a
  catalog with a quorum of 1. After 3 s more, add questionnaire 2 without `applies_from`, and cast one vote under it.
- *Right answer.* A dated catalog fits its date: its questionnaire applied then, and it counts no later vote.
- *What it did.* The catalog was written at 08:33:57, with `published_at` 08:33:47. It's under questionnaire 2,
  which applies from 08:33:50, and labels a galaxy by the vote that was cast at 08:33:50. Without that vote, it's
  under questionnaire 1. The wait may last an hour, and a catalog can't be corrected.

### For the owner to decide
README.md or NOTES.md allows each of these. I saw them all, and they could hurt someone.
- **A merge can discard a volunteer's recent tests** (the second open question in NOTES.md). Old passed ten test
  galaxies in 2011, and New failed the same ten today, weighing 83. After the merge the failures aren't listed,
  and New weighs 916. It goes the other way too. New failed ten, and then passed twenty that Old had passed in
  2011, weighing 954. After the merge New weighs 500, though Old never failed a test.
- **A question that's dropped whole takes its majority with it.** 30 say `kind.star`, which ends the path, and 5 say
  `kind.galaxy` and then smooth. The next questionnaire has only `shape`. The star is now labeled smooth, and needs
  no votes. NOTES.md says that such a question holds up nothing, but rule 8 doesn't list that as an exception.
- **A new first question lets a wrong answer escape its test.** After the revision in bug 1, a volunteer called five
  galaxies stars whose known answer was `shape.smooth` under questionnaire 1. None was graded.
- **Test galaxies are easy to spot.** In 2,000 calls of `/next-galaxy` over 200 galaxies, the five tests came up 43
  to 56 times each, and no other over 17. A catalog also shows anyone their labels, and a lone voter's weight.
- **`/next-galaxy` slows with each merged account.** For someone who had classified 29,990 of 30,000 galaxies, it took
  0.1 s with one or two accounts, 1 s with 21, and 29 s or a 504 with 1,001.

### Tried, and found right
- Merges: refusals, repeats, odd values of `into`, strangers and volunteers as callers, the old token on a second
  copy, and paging through merged lists and tests with tied moments.
- 32 volunteers voting on two copies during 16 merges, an import and a catalog. No accepted vote was lost, each
  volunteer counted once, every `weight_after` fit the formula, and the catalog stayed the same.
- 25 merges and a catalog that waited over 75 s for an import. All were made, and votes went on meanwhile.
- Killing the server while an import was finishing and a merge was waiting, then resending rows and finishing twice.
- Moments in the years 0, 1969 and 9999, a leap second, offsets, fractions of a microsecond, and NUL or emoji in names.
- Size: 100,000 rows finished in 6 to 8 s, also with stale statistics and 500 merges. One galaxy's standing took
  1.4 s with 400,000 votes. With a million it got 500 for its CPU limit, which I don't count as a real case, and the
  catalog was still published.
