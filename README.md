# Galaxy Votes Across Revisions

An HTTP service on Postgres, where volunteers classify galaxies under changing questionnaires. It
translates old votes where it can, weighs each by its volunteer's tested accuracy when it was cast,
and publishes dated catalogs, each with a list of the galaxies that need fresh votes.

## Running it
Build it with `stet build`, and start it on an empty database in Postgres 14 or later. It creates
its tables, and listens on `HOST` and `PORT` (127.0.0.1:8080). Several copies can share a database.

```sh
export ADMIN_TOKEN=$(openssl rand -hex 16)   # signs in as the first scientist
DATABASE_URL=postgres://user:password@localhost/galaxies tmp/main &
```

Here Ann calls two galaxies "smooth" and "featured", and then "featured" is split in two. The
catalog labels the first galaxy, and lists the second as needing votes.

```sh
api() { curl -sS -w '\n' -H "Authorization: Bearer $1" -X "$2" "127.0.0.1:${PORT:-8080}$3" ${4:+--json "$4"}; }

api $ADMIN_TOKEN POST /accounts '{"name": "Ann", "role": "volunteer"}'
ANN=$(api $ADMIN_TOKEN POST /accounts/2/token | cut -d'"' -f4)
api $ADMIN_TOKEN POST /galaxies '{"name": "M87", "image_url": "https://sky.example/m87.png"}'
api $ADMIN_TOKEN POST /galaxies '{"name": "M51", "image_url": "https://sky.example/m51.png"}'
api $ADMIN_TOKEN POST /questionnaires '{"questions": [
  {"key": "shape", "text": "What shape is it?", "answers": [
    {"key": "smooth", "text": "Smooth"}, {"key": "featured", "text": "It has features"}]}]}'

api $ANN GET /next-galaxy
api $ANN POST /classifications '{"galaxy_id": 1, "questionnaire_id": 1, "answers": {"shape": "smooth"}}'
api $ANN POST /classifications '{"galaxy_id": 2, "questionnaire_id": 1, "answers": {"shape": "featured"}}'

api $ADMIN_TOKEN POST /questionnaires '{"questions": [
  {"key": "shape", "text": "What shape is it?", "answers": [
    {"key": "smooth", "text": "Smooth"}, {"key": "disk", "text": "A disk", "next": "bar"},
    {"key": "irregular", "text": "Irregular"}]},
  {"key": "bar", "text": "Is there a bar?", "answers": [
    {"key": "yes", "text": "Yes"}, {"key": "no", "text": "No"}]}]}'
api $ADMIN_TOKEN PUT /correspondences/1/2 '{"answers": {
  "shape.smooth": ["shape.smooth"], "shape.featured": ["shape.disk", "shape.irregular"]}}'

api $ADMIN_TOKEN POST /catalogs '{"name": "DR1", "quorum": 1}'
api $ANN GET /catalogs/1/galaxies/1
api $ANN GET /catalogs/1/needs-votes
```

## Importing an archive
Votes that were cast elsewhere are sent in batches, in any order, and count once the import is finished.
Their questionnaires, accounts and galaxies have to be recorded first. So do any known answers and
correspondences that should grade them, since a vote keeps the weight that it's cast with. On an empty
database, this imports two of Bo's votes, and finds that a third is a repeat.

```sh
api $ADMIN_TOKEN POST /accounts '{"name": "Bo", "role": "volunteer"}'
api $ADMIN_TOKEN POST /galaxies '{"name": "M87", "image_url": "https://sky.example/m87.png"}'
api $ADMIN_TOKEN POST /galaxies '{"name": "M51", "image_url": "https://sky.example/m51.png"}'
api $ADMIN_TOKEN POST /questionnaires '{"applies_from": "2010-01-01T00:00:00Z", "questions": [
  {"key": "shape", "text": "What shape is it?", "answers": [
    {"key": "smooth", "text": "Smooth"}, {"key": "featured", "text": "It has features"}]}]}'

api $ADMIN_TOKEN POST /imports '{"name": "GZ1"}'
api $ADMIN_TOKEN POST /imports/1/rows '{"rows": [
  {"volunteer_id": 2, "galaxy_id": 2, "questionnaire_id": 1, "cast_at": "2012-05-01T20:00:00Z", "answers": {"shape": "smooth"}},
  {"volunteer_id": 2, "galaxy_id": 1, "questionnaire_id": 1, "cast_at": "2011-03-01T21:30:00Z", "answers": {"shape": "smooth"}}]}'
api $ADMIN_TOKEN POST /imports/1/rows '{"rows": [
  {"volunteer_id": 2, "galaxy_id": 2, "questionnaire_id": 1, "cast_at": "2011-03-01T21:31:00Z", "answers": {"shape": "featured"}}]}'
api $ADMIN_TOKEN POST /imports/1/finish   # "rows": 3, "imported": 2, "repeats": 1
```

- **Rows.** About 500 short ones fit in a body. A bad row refuses its batch, with a `field` such as
  `rows[2].cast_at`. A row that the import already has is ignored, so a batch can be sent again.
- **Finishing.** Rows go in order of time, and then of galaxy id. One is a repeat if its volunteer has
  classified that galaxy under that questionnaire, in an earlier row or in any stored vote. Each other
  row is weighed by the last 20 tests before it, and then graded as if its questionnaire were current.
  If the reply is lost, ask again. If a row no longer fits the questionnaires, it gets 409.
- **Catalogs.** Record an archive's questionnaires before you publish a catalog, since a questionnaire can't
  start before a catalog's date.
- **Time.** A million rows with one answer each **finish in about 65 s** on four cores, with a development
  build. Meanwhile four volunteers cast 78,000 votes, and the slowest took 0.3 s. Sending the rows took
  another minute. `ROWS=1000000` has test/archive.py repeat that. If every row is a test, it's 86 s.

Stop any copy of the server from before imports when you upgrade. It can't list the tests that this one
stores, and could publish part of an import.

## Merging a volunteer's accounts
Someone who comes back after years may have a fresh account, and their old work under another.

```sh
api $ADMIN_TOKEN POST /accounts/2/merge '{"into": 3}'   # {"id":2,"merged_into":3}
```

From then on they're one volunteer, under account 3, which may later be merged into another. There's no
undoing it, and asking again gives the same reply. A scientist's account gets 409, as does one that has
been merged away.

- **Tokens.** The old account's stops working, and asking for another gets 409.
- **Votes.** The kept account lists all of both accounts' classifications, and each keeps its weight. If
  both classified a galaxy, one counts: that under the later questionnaire, or else the first by date.
- **Tests.** Either id lists both accounts' tests, by date, and those weigh the next vote. If a galaxy
  tested both, only the first is listed and weighed.
- **Imports.** A row that names the old account is the kept one's, even in an import that was already open.
- **Time.** A merge rewrites no votes, but it waits for any import that's finishing or catalog that's being
  published. A volunteer with 1,000 accounts and 30,000 tests voted in 0.03 s. With 3,000 of its 4,000
  accounts merged away, an import of 400,000 rows finished in 50 s, against 38 s with none. A million rows
  with 40 merges took 89 s.

Stop any copy of the server from before merges when you upgrade. It would count a merged volunteer twice,
and so it won't start again on that database.

## Routes
| Route | Who | What it does |
|-|-|-|
| `POST /accounts`, `POST /accounts/:id/token` | scientist | Adds a `volunteer` or a `scientist`; replaces their token |
| `POST /accounts/:id/merge` | scientist | Merges a volunteer's old account into another for good, as in `{"into": 3}` |
| `POST /galaxies` | scientist | Adds a galaxy |
| `GET /galaxies`, `/galaxies/:id` | signed in | Shows galaxies |
| `POST /questionnaires` | scientist | Adds a revision, which applies from `applies_from` (or now) until the next one's |
| `DELETE /questionnaires/:id` | scientist | Withdraws the latest, if it has no votes or catalogs |
| `GET /questionnaires`, `/questionnaires/:id`, `/questionnaires/current` | anyone | Shows when each applied, or its questions |
| `PUT /correspondences/:earlier_id/:later_id` | scientist | Says what each old answer could mean. Anyone may `GET` it |
| `PUT`, `DELETE /known-answers/:galaxy_id/:questionnaire_id`, `GET /known-answers` | scientist | Keeps test galaxies' answers, as in `{"answers": {"shape": "disk"}}` |
| `GET /next-galaxy` | signed in | Offers a galaxy that needs votes, or about one time in ten a test |
| `POST`, `GET /classifications` | signed in | Casts the votes of one whole path; lists the caller's own |
| `GET /accounts/:id/tests` | scientist | Shows a volunteer's tests by date, newest first, with their weight after each |
| `POST /imports`, `POST /imports/:id/rows`, `POST /imports/:id/finish` | scientist | Opens an import; adds a batch of rows; casts them all at once |
| `GET /imports`, `/imports/:id`, `DELETE /imports/:id` | scientist | Shows imports; discards an open one |
| `GET /galaxies/:id/standing?quorum=5` | scientist | Combines a galaxy's votes so far |
| `POST /catalogs` | scientist | Publishes every galaxy's standing, as of `published_at` |
| `GET /catalogs`, `/catalogs/:id`, and its `/galaxies`, `/galaxies/:galaxy_id` and `/needs-votes` | anyone | Shows what was published |

A list takes `limit`, and `after` from the last page's `next`. A body may have up to 64 KiB.

## How votes are combined
- **Translation.** An answer carries over only by a recorded correspondence, even if its key is
  unchanged. Correspondences chain, and an answer follows the one that reaches furthest, so one can
  skip a revision. It passes over a dead end, where the chain stops short of the current questionnaire
  with nothing more recorded. A vote that could mean several answers is counted as `ambiguous`, and
  for none of them.
- **Moved and dropped answers.** An old answer's rivals are the other answers to its question. Where it can
  mean none of a current question's answers, but a rival could, it rules out all that its rivals could mean
  there. That casts an ambiguous vote, or narrows its volunteer's ambiguous one. An unambiguous vote stays as
  it is. A dropped answer, which can mean no current one at all, counts against all of that question's
  answers, unless its volunteer's other answers could mean one of them. A rival that was dropped stands for
  the answers of the question that it led to, unless the volunteer answered that question. Those count as
  rivals too, and any that was dropped goes on in the same way.
- **Weight.** It's (passes + 1) / (tests + 2) over the volunteer's last 20 tests by date, in
  thousandths, so a newcomer's is 500. A known answer tests a path when all that it could mean are answers
  to one current question, and the path answers that question. Any of those answers is right. To pass is
  to be right by every known answer that tests the path, leaving out a question where nobody could be.
- **Labels.** Starting at the first question, one is labeled if it has `quorum` unambiguous votes
  (5 by default), and an answer leads by more than the weight of the ambiguous votes that rule it
  out. The label leads to the next question. The first that can't be labeled needs fresh votes.

**Record the correspondences before you publish.** If none of a questionnaire's answers carries over, its
votes count for nothing. So a forgotten correspondence leaves them out of a catalog, with no warning, and a
few newer votes can settle a galaxy against many old ones. The catalog still counts their `volunteers`, and
can't be corrected.

**Tests measure care, and won't stop a determined cheat.** Volunteers may skip galaxies and choose their
own. Someone who keeps asking for the next galaxy can tell which ones are tests, and can take care on
those alone, or avoid them once they have a good weight. Catalogs show test galaxies' labels, which can
be copied, and each answer's total weight, which can give away a volunteer's own.

## What's proved, and what's only tested
Each rule below is proved for every input, of the one step that carries it out, if that step returns.
Reading the right rows from the database, passing one step's result to the next and storing it are only
tested.
- **Translation.** An old answer follows the correspondence that reaches furthest and isn't a dead end, and so
  on to the current questionnaire. A new answer is supported exactly when one of a volunteer's old answers can
  mean only it, and none can mean only its rivals. A question gets a vote just when one of their old answers
  could mean one of its own, or an old rival could, counting those that a dropped rival stands for. An
  ambiguous vote leaves open just what the rules above say. So whoever passed over an answer to an old
  question has a vote wherever that answer goes, which doesn't leave it open unless their own could mean the
  same. A vote under the current questionnaire is taken as it is.
- **Stored votes.** A classification keeps its volunteer, date and weight when it's translated, and is read under
  the questionnaire that was answered. Finding the volunteer that a merged account belongs to is only tested.
- **Counts.** A volunteer counts at most once for each question, by their classification under the latest
  questionnaire that they answered. If they have several under it, the earliest counts. Every question that
  got a vote has counts. Each answer has the number and weight of the votes that support it, and the ambiguous
  ones are totaled apart.
- **Labels.** A labeled question has its quorum of unambiguous votes, and the label has a clear lead among the
  votes on that question. Labels follow the branches to their end, or else to the question that needs votes.
  That question has too few votes or no clear leader, as its reason says. A galaxy with fewer volunteers than
  the quorum has no labels, and needs votes. It isn't proved that a label agrees with most of a galaxy's
  volunteers. If a revision puts a question before the one at which their path ended, they may have no vote on
  it, and a few others can decide it (see rule 8 in NOTES.md).
- **Weights.** A path is graded as above, and a weight is the formula above. Passing a new test never lowers a
  weight, and failing one never raises it. Of two volunteers with as many recent tests, the one with more
  passes weighs more. Only someone who passed most of their last 20 outweighs a newcomer. Which tests count
  after a merge is only tested, and a merge can lower a weight even if the old account never failed a test.
- **Questionnaires.** A list of questions is accepted just when it isn't empty, and each question has a key of its
  own, can be reached, has two or more answers with different keys, and leads only further down the list.
  An accepted path follows the branches. That every such path is accepted is only tested.
- **Correspondences.** Their links are accepted just when they name real answers of both questionnaires, and
  list all of an old question's answers or none.
- **Imports.** An accepted row has a real account, galaxy and questionnaire, a moment in that questionnaire's
  time and not in the future, and a whole path. That every such row is accepted is only tested. A row is cast
  just when it repeats neither an earlier row nor a stored vote, and is weighed by just its own volunteer's
  earlier tests. Keeping the rows in order, finding the stored votes and tests, and choosing which rows are
  tests are only tested.
- **Merges.** A new merge is allowed just when the accounts are two different volunteers', and neither has been
  merged away. Asking again for one that was made is never refused.

It's also proved that every route which writes is for staff, apart from `POST /classifications`. That
staff means scientists, and that signing in gives a caller the right role, are only tested.

Checked by the database on every write: a published catalog can't be changed, added to or deleted; a vote or a
graded test can't be edited or deleted; a questionnaire can't be edited; an account classifies a galaxy once
under each questionnaire, and is tested on it once; questionnaires start in order; a new catalog's
questionnaire applies at its date, and goes on doing so; a finished import's `imported` and `repeats` add up
to its `rows`; a merge can't be deleted, and its kept account is never one that was merged away; and neither
the admin nor a merged account has a stored token.

Only tested:
- All the SQL and the routes. That includes which rows are read, handing each galaxy its own ballots,
  giving each vote the weight of its time, copying standings into a catalog and its list of galaxies
  that need votes, who may read each route, simultaneous callers, and publishing through crashes and
  lost replies. It also includes picking a galaxy's latest known answers, and the latest catalog for
  `/next-galaxy`.
- That an import gives the same result however its rows are ordered, batched or resent. test/archive.py
  compares every vote and test of a shuffled archive with a plain model's. That it's cast whole or not at
  all, through crashes and lost replies, and when it races a catalog, a questionnaire, a live vote or
  another import. And that votes which wait for it hold up nobody else's (test/waiting.py).
- All that a merge does to lists, tests, weights and imports, including that a volunteer doesn't classify
  or get tested again on what another of their accounts did. test/archive.py compares those with a plain
  model's. That it's made whole or not at all, through crashes and lost replies, and when it races a
  catalog, an import, a vote, a new token or another merge.
- That no label is given over a larger group of equal weights, who gave the same old answers and ruled it out,
  passed it over for an answer that was moved or dropped, turned away from it at a dropped answer, or whose
  only answer was dropped. And that a vote isn't lost while a chain of correspondences could carry it, unless
  one says that it has no counterpart.
- That offers are spread about evenly, whatever lies between the galaxies that need votes (test/spread.py
  and test/offers.py).
- That votes go on while scientists' requests wait, or a large import is discarded (test/crowding.py and
  test/deleting.py). package.stet forbids the library's routes that would wait inside their transaction.
- That a catalog is dated after any wait, and counts no vote from after its date.
- That a volunteer is sent the same bytes whatever a galaxy's known answers are, and whether or not they
  passed. Those tests leave out how long a reply takes, and catalogs that are published after the
  volunteer was tested, whose totals can give a weight away. Nor do they hide which galaxies are tests
  from someone who keeps asking for the next one.
- That volunteers' and public requests don't read more rows as the project grows (test/work.py). But
  `/next-galaxy` does step over the wanted galaxies that its caller has classified, looking in each of their
  accounts. If over 400 galaxies have been added since the latest catalog, it also skips older ones in an
  index, which at worst doubled its time in a project of a million. A merged volunteer's vote reads all their
  tests. And the list of someone with over 16 accounts may read all their classifications for each page.

test/survey.py compares a catalog from two running copies with a plain model's. With `GALAXIES=100000`,
test/largest.py published 4 million classifications in 59 s on four cores, with a development build,
while volunteers went on voting. An earlier measurement was 37 s and under 30 MB. A million galaxies
with a vote each were published in 35 s and 17 MB, and `/next-galaxy` then took about 10 ms or less.
