# Galaxy Votes Across Revisions

This is an HTTP service on Postgres, for a project in which volunteers describe pictures of galaxies.
Scientists revise the questions as the years go by, and the service keeps the old votes useful. It translates
them where it can, weighs each by how careful its volunteer was at the time, and publishes the results.

## How it works
A **questionnaire** is a set of branching questions, and applies until the next one starts. A volunteer's
**classification** of a galaxy is one path through it, and each answer on the path is a vote.

A **correspondence** is a scientist's record of what each answer in one questionnaire could mean in a later
one. An old vote carries over only by a correspondence, or a chain of them, even if its answer is spelled the
same. If it could mean several new answers, it's **ambiguous** and supports none of them. It still counts against
the answers that it rules out, as does a vote for an answer that was dropped or moved to another question.

Scientists record **known answers** for a few galaxies. A volunteer who classifies one of those takes a **test**
without being told. Each vote has a **weight**, which is (passes + 1) / (tests + 2) over its volunteer's last 20
tests before it. Weights are in thousandths, so a newcomer's is 500.

A galaxy's **standing** adds up its votes so far under the current questionnaire, and counts each volunteer
once. Starting at the first question, it takes an answer as the **label** if the question has a **quorum** of
unambiguous votes (5 by default), and that answer leads by more than the weight of the ambiguous votes that rule
it out. The label leads on to the next question, and the first that can't be labeled needs fresh votes.

A **catalog** is a dated copy of every galaxy's standing, which anyone may read and which never changes. It
lists the galaxies that need fresh votes, and volunteers are then offered those.

NOTES.md has the rules in full.

## Running it
You need Stet, curl, and Postgres 14 or later. This starts the service on 127.0.0.1:8080, with a development
database of its own, and waits until it's ready. `ADMIN_TOKEN` signs in as the first scientist, and has to have
at least 16 bytes.

```sh
export ADMIN_TOKEN=$(openssl rand -hex 16)
stet run 2> server.log &
until curl -fs -o /dev/null "127.0.0.1:${PORT:-8080}/healthz"; do sleep 1; done
api() { curl -sS -w '\n' -H "Authorization: Bearer $1" -X "$2" "127.0.0.1:${PORT:-8080}$3" ${4:+--json "$4"}; }
```

To use your own database, run `stet build`, and start tmp/main with `DATABASE_URL` set. It creates its tables,
and listens on `HOST` and `PORT`. Several copies can share a database.

The examples below begin with an empty database, and each goes on from the one before.

### Publishing a catalog
Ann calls M87 smooth, which passes a test, and calls M51 featured. Then a revision splits "featured" in two.

```sh
api $ADMIN_TOKEN POST /accounts '{"name": "Ann", "role": "volunteer"}'
ANN=$(api $ADMIN_TOKEN POST /accounts/2/token | cut -d'"' -f4)
api $ADMIN_TOKEN POST /galaxies '{"name": "M87", "image_url": "https://sky.example/m87.png"}'
api $ADMIN_TOKEN POST /galaxies '{"name": "M51", "image_url": "https://sky.example/m51.png"}'
api $ADMIN_TOKEN POST /questionnaires '{"applies_from": "2010-01-01T00:00:00Z", "questions": [
  {"key": "shape", "text": "What shape is it?", "answers": [
    {"key": "smooth", "text": "Smooth"}, {"key": "featured", "text": "It has features"}]}]}'
api $ADMIN_TOKEN PUT /known-answers/1/1 '{"answers": {"shape": "smooth"}}'

api $ANN GET /next-galaxy
api $ANN POST /classifications '{"galaxy_id": 1, "questionnaire_id": 1, "answers": {"shape": "smooth"}}'
api $ANN POST /classifications '{"galaxy_id": 2, "questionnaire_id": 1, "answers": {"shape": "featured"}}'

api $ADMIN_TOKEN POST /questionnaires '{"questions": [
  {"key": "shape", "text": "What shape is it?", "answers": [
    {"key": "smooth", "text": "Smooth"}, {"key": "disk", "text": "A disk", "next": "bar"},
    {"key": "irregular", "text": "Irregular"}]},
  {"key": "bar", "text": "Is there a bar?", "answers": [
    {"key": "yes", "text": "Yes"}, {"key": "no", "text": "No"}]}]}'
api $ADMIN_TOKEN PUT /correspondences/1/2 '{"answers": {
  "shape.smooth": ["shape.smooth"], "shape.featured": ["shape.disk", "shape.irregular"]}}'

api $ADMIN_TOKEN POST /catalogs '{"name": "DR1", "quorum": 1}'
api $ANN GET /catalogs/1/galaxies/1
api $ANN GET /catalogs/1/galaxies/2
```

The last two commands print these entries, each on one line. M87 is labeled smooth. Ann's vote on M51 weighs
666, since she had passed a test, but it's now ambiguous, so M51 needs fresh votes.

```json
{"catalog_id":1,"galaxy_id":1,"galaxy_name":"M87","is_settled":true,"standing":{
  "volunteers":1,"labels":{"shape":"smooth"},"needs_votes":null,
  "counts":{"shape":{
    "answers":{"smooth":{"votes":1,"weight":500},"disk":{"votes":0,"weight":0},"irregular":{"votes":0,"weight":0}},
    "ambiguous":{"votes":0,"weight":0}}}}}
{"catalog_id":1,"galaxy_id":2,"galaxy_name":"M51","is_settled":false,"standing":{
  "volunteers":1,"labels":{},"needs_votes":{"question":"shape","reason":"too_few_votes"},
  "counts":{"shape":{
    "answers":{"smooth":{"votes":0,"weight":0},"disk":{"votes":0,"weight":0},"irregular":{"votes":0,"weight":0}},
    "ambiguous":{"votes":1,"weight":666}}}}}
```

### Importing an archive
An import brings in votes that were cast elsewhere. First record their accounts, galaxies and questionnaires, and
any known answers and correspondences that should grade them. Then send the rows in batches, in any order. They
count once the import is finished. Here Ann's account from years ago gets three rows.

```sh
api $ADMIN_TOKEN POST /accounts '{"name": "Ann in 2011", "role": "volunteer"}'
api $ADMIN_TOKEN POST /imports '{"name": "GZ1"}'
api $ADMIN_TOKEN POST /imports/1/rows '{"rows": [
  {"volunteer_id": 3, "galaxy_id": 2, "questionnaire_id": 1, "cast_at": "2012-05-01T20:00:00Z", "answers": {"shape": "smooth"}},
  {"volunteer_id": 3, "galaxy_id": 1, "questionnaire_id": 1, "cast_at": "2011-03-01T21:30:00Z", "answers": {"shape": "smooth"}}]}'
api $ADMIN_TOKEN POST /imports/1/rows '{"rows": [
  {"volunteer_id": 3, "galaxy_id": 2, "questionnaire_id": 1, "cast_at": "2011-03-01T21:31:00Z", "answers": {"shape": "featured"}}]}'
api $ADMIN_TOKEN POST /imports/1/finish
```

The last reply has `"rows":3,"imported":2,"repeats":1`. The row of 2012 is a repeat, because its volunteer had
classified that galaxy under that questionnaire, in an earlier row. Any stored vote makes a repeat too. A bad row
refuses its whole batch, with a `field` such as `rows[2].cast_at`. If a reply is lost, it's safe to send the batch
or the finish again.

### Merging a volunteer's accounts
Someone who comes back after years may have a fresh account, and their old work under another. This merges
Ann's old account into her new one.

```sh
api $ADMIN_TOKEN POST /accounts/3/merge '{"into": 2}'
```

It prints `{"id":3,"merged_into":2}`, and can't be undone. The old account's token stops working. From then on
Ann is one volunteer, with the classifications and tests of both accounts, and her account may later be merged
into another.

### Upgrading
A new build brings the tables up to date when it starts, and keeps the data. Let any import finish first. If a
running copy is from before merges were added, stop it, since it would count votes wrongly. It won't start again.

## Routes
| Route | Who | What it does |
|-|-|-|
| `POST /accounts`, `POST /accounts/:id/token` | scientist | Adds a `volunteer` or a `scientist`; replaces their token |
| `POST /accounts/:id/merge` | scientist | Merges a volunteer's old account into another for good, as in `{"into": 3}` |
| `POST /galaxies` | scientist | Adds a galaxy |
| `GET /galaxies`, `/galaxies/:id` | signed in | Shows galaxies |
| `POST /questionnaires` | scientist | Adds a revision, which applies from `applies_from` (or now) until the next one's |
| `DELETE /questionnaires/:id` | scientist | Withdraws the latest, if it has no votes or catalogs |
| `GET /questionnaires`, `/questionnaires/:id`, `/questionnaires/current` | anyone | Shows when each applied, or its questions |
| `PUT /correspondences/:earlier_id/:later_id` | scientist | Says what each old answer could mean. Anyone may `GET` it |
| `PUT`, `DELETE /known-answers/:galaxy_id/:questionnaire_id`, `GET /known-answers` | scientist | Keeps test galaxies' answers, as in `{"answers": {"shape": "disk"}}` |
| `GET /next-galaxy` | signed in | Offers a galaxy that needs votes, or about one time in ten a test |
| `POST`, `GET /classifications` | signed in | Casts the votes of one whole path; lists the caller's own |
| `GET /accounts/:id/tests` | scientist | Shows a volunteer's tests by date, newest first, with their weight after each |
| `POST /imports`, `POST /imports/:id/rows`, `POST /imports/:id/finish` | scientist | Opens an import; adds a batch of rows; casts them all at once |
| `GET /imports`, `/imports/:id`, `DELETE /imports/:id` | scientist | Shows imports; discards an open one |
| `GET /galaxies/:id/standing?quorum=5` | scientist | Combines a galaxy's votes so far |
| `POST /catalogs` | scientist | Publishes every galaxy's standing, as of `published_at` |
| `GET /catalogs`, `/catalogs/:id`, and its `/galaxies`, `/galaxies/:galaxy_id` and `/needs-votes` | anyone | Shows what was published |
| `GET /healthz` | anyone | Says that the service is up |

A list takes `limit`, and `after` from the last page's `next`.

## What's proved, and what's only tested
Each of these rules is proved for every input, of the one step that carries it out, if that step returns.
- **Translation.** An old classification casts just the votes that NOTES.md describes, ambiguous ones included.
  A vote under the current questionnaire is taken as it is. Translating keeps its volunteer, date and weight.
- **Counts.** A volunteer counts at most once for each question, by their first classification under the latest
  questionnaire that they answered. Each answer has just the votes and weight that support it.
- **Labels.** A label has its quorum and a clear lead among the votes on its question. Labels follow the branches
  to their end, or else to a question that has too few votes or no clear leader.
- **Weights.** A path is graded against given known answers as NOTES.md says, and a weight follows the formula.
  Passing a new test never lowers a weight, and failing one never raises it.
- **Input.** Questionnaires, correspondences' links and merges are accepted just when they're valid. An accepted
  path or imported row is valid, but that every valid one is accepted is only tested.
- **Imports.** A row is cast just when it's no repeat, and is weighed by just its own volunteer's earlier tests.
- **Access.** Every route that writes, apart from `POST /classifications`, asks for a staff role. That only
  scientists have that role is only tested.

The database checks on every write that catalogs, votes and graded tests aren't changed or deleted, and that no
merge is undone. It also checks that questionnaires aren't edited and start in order, that a new catalog's
questionnaire applies at its date, and that an account doesn't repeat a vote or a test.

Everything else is only tested. That includes:
- All the SQL and the routes, and passing one proved step's result to the next. So finding a galaxy's votes and
  known answers, a volunteer's accounts and tests, and an import's order and repeats is only tested.
- That catalogs, imports and merges are whole through crashes, lost replies and races, and that voting goes on
  meanwhile. test/survey.py and test/archive.py compare their results with plain models.
- That a few votes don't label a galaxy over a larger group whose answer was split, moved or dropped.
- That offers are spread evenly, and that volunteers' and public requests read few rows in a large project.
- That a volunteer's replies don't give away the known answers. This leaves out how long they take, and catalogs.

`stet prove` checks the proofs, and `stet test --scripts` runs the tests.

## Limits
**Labels**
- Record the correspondences before you publish. If none of a questionnaire's answers carries over, its votes
  count for nothing, with no warning, so a few new votes can settle a galaxy against many old ones. The catalog
  still counts their `volunteers`, and can't be corrected.
- If a revision asks a later question first, those whose path never reached it have no vote on it, and a few others
  can decide it.
- The quorum ignores weights, so five volunteers who fail every test can still settle a galaxy.

**Tests**
- A mistyped known answer fails careful volunteers for good, since correcting it changes no graded test.
- A new first question can let a wrong answer escape its test. If "star" moves there, someone who calls a smooth
  galaxy a star isn't graded until that galaxy has known answers under the new questionnaire.
- Tests measure care, and won't stop a determined cheat. Volunteers may skip galaxies and choose their own, and
  someone who keeps asking for the next one can tell which are tests. Catalogs show test galaxies' labels, and each
  answer's total weight, which can give away a volunteer's own.

**Archives**
- Finish archives oldest first. A galaxy tests a volunteer only once, so a newer archive that's finished first takes
  the older one's tests, and that changes the weights in both for good.
- An archive can't come from before the first questionnaire, once that has votes. Nor can a questionnaire start
  before a catalog's date. So record an archive's questionnaires before anyone votes, and before you publish.

**Merges**
- A merge can discard recent tests. If a galaxy tested both accounts, only the earlier test counts, so a weight
  can rise or fall sharply, even if the old account never failed.
- Each merged account slows its volunteer's `/next-galaxy`, which has to look in all of them.
  With hundreds of accounts, and nearly every galaxy classified, it can time out. A merged volunteer's vote
  also reads all their tests, and with over 16 accounts each page of their list may read all their classifications.

**Size**
- A request's body may have up to 64 KiB, which is about 500 short rows of an import.
- A galaxy's standing can get 500 if it has tens of thousands of long, old votes, or fewer after many revisions,
  because a request's CPU time is limited. Catalogs still have that galaxy.
- `/next-galaxy` steps over the unsettled galaxies that its caller has classified, so it slows as they near the
  end. It's also slower in a large project once over 400 galaxies have been added since the latest catalog.
- On four cores, with volunteers voting meanwhile, a build from `stet build` finishes an import of a million rows in
  about 95 s, and publishes 4 million classifications of 100,000 galaxies in about 55 s. To repeat those, set
  `ROWS=1000000` for test/archive.py, or `GALAXIES=100000` for test/largest.py.
