// Reads the stored votes, and combines them under the current questionnaire.
import json { Json }
import sql { Row }
import server/db { Tx }
import server/http
import server/row
import server/verbs { Verbs }
import ./access { Scientist }
import ./correspondences
import ./galaxies
import ./questionnaires { Questionnaire }
import ./rivals { Revisions }
import ./standing { Quorum, Standing }
import ./tally { Ballot }
import ./translation { Translator }
import ./tree { Key, Path }
import ./votes { Vote }
import ./weights { Weight }

// Only scientists see the votes so far, so that volunteers don't follow the crowd.
pub fn add_routes(edit router: http.Router<Text>) {
  router.query("GET /galaxies/:id/standing", show_standing)
}

data Asked is http.Query { quorum: Quorum = standing.usual_quorum }
data Live is Json { questionnaire_id: Int, standing: Standing }

fn show_standing(scientist: Scientist, edit tx: Tx, id: Int, asked: Asked) -> Live {
  galaxy = galaxies.find(edit tx, id)
  var counter = Counter(scientist, edit tx, asked.quorum, galaxy.id, galaxy.id)
  Live {
    questionnaire_id: counter.target.id,
    standing: counter.standing_of(scientist, edit tx, galaxy.id),
  }
}

// `volunteer_id` is the kept account's, if the vote's own was merged away. `path` is left as JSON,
// since most paths have been translated before.
data Stored is Row {
  id: Int,
  galaxy_id: Int,
  volunteer_id: Int,
  questionnaire_id: Int,
  cast_at: Moment,
  weight: Weight,
  path: Text,
}

const rows_per_read = 5000
const max_votes_remembered = 200_000

// Walks through the classifications of a range of galaxies, in order of the galaxies' ids. It holds
// one galaxy's ballots at a time, so a whole project's needn't fit in memory.
pub type Counter {
  pub readonly target: Questionnaire,
  translations: Translations,
  quorum: Quorum,
  pub readonly as_of: Moment,  // It counts no later vote, and `target` applied then.
  last_galaxy_id: Int,
  read_up_to: (Int, Int),  // A galaxy's id and a classification's.
  has_read_all: Bool = false,
  unread: Deque<Stored> = Deque(),
}

pub fn Counter.new(
  scientist: Scientist,
  edit tx: Tx,
  quorum: Quorum,
  first_galaxy_id: Int,
  last_galaxy_id: Int,
) -> Counter {
  // `now()` would be from before any wait. If the clock has been set back, it alone would leave out
  // votes that were accepted.
  as_of = row.required(
    tx.one<Moment>(
      "select greatest(clock_timestamp(), max(cast_at)) from {access.all_classifications(scientist)}"
    )
  )

  target = questionnaires.applying_at(edit tx, as_of)
  chains = correspondences.chains_to(edit tx, target.id)
  trees = questionnaires.trees_before(edit tx, target.id)
  translations = Translations { translator: Translator(chains, trees) }
  Counter { target, translations, quorum, as_of, last_galaxy_id, read_up_to: (first_galaxy_id, 0) }
}

// Call this with rising ids. The votes of any galaxy in between are passed over.
pub fn Counter.standing_of(
  edit self,
  scientist: Scientist,
  edit tx: Tx,
  galaxy_id: Int,
) -> Standing {
  var ballots = List<Ballot>()
  loop {
    if @unread.is_empty() and not @has_read_all { @read_more(scientist, edit tx) }
    if (@unread.first() else break).galaxy_id > galaxy_id { break }
    stored = @unread.pop_front() else break
    if stored.galaxy_id == galaxy_id { ballots.push(@translations.ballot(stored)) }
  }

  standing.of(@target.tree.value, ballots, @quorum)
}

// Votes that were cast after the count began are left for the next count.
fn Counter.read_more(edit self, scientist: Scientist, edit tx: Tx) {
  (galaxy_id, id) = @read_up_to
  rows = tx.all<Stored>("""
    select vote.id, galaxy_id, coalesce(merged.kept_id, volunteer_id) as volunteer_id,
      questionnaire_id, cast_at, weight, path
    from (select * from {access.all_classifications(scientist)}
        where (galaxy_id, id) > ({galaxy_id}, {id}) and galaxy_id <= {@last_galaxy_id}
          and cast_at <= {@as_of} and questionnaire_id <= {@target.id}
        order by galaxy_id, id limit {rows_per_read}) vote
      left join {access.all_merges(scientist)} merged on merged.old_id = vote.volunteer_id
    order by galaxy_id, vote.id
    """)

  @has_read_all = rows.size < rows_per_read
  if rows.last() is some(last) { @read_up_to = (last.galaxy_id, last.id) }
  for stored in take rows { @unread.push_back(stored) }
}

// Remembers each path's votes, by its questionnaire and its JSON.
type Translations {
  translator: Translator,
  remembered: Map<(Int, Text), Frozen<Map<Key, Vote>>> = Map(),
  votes_remembered: Int = 0,  // About how many `remembered` holds.
}
  claim every key, votes in @remembered { are_votes_of(votes, @translator.revisions, key.0, key.1) }

spec fn are_votes_of(
  votes: Map<Key, Vote>,
  revisions: Revisions,
  questionnaire: Int,
  path: Text,
) -> Bool {
  json.try_decode<Path>(path) is some(answers)
    and questionnaire <= revisions.chains.target
    and translation.casts(revisions, questionnaire, answers, votes)
}

fn Translations.ballot(edit self, take stored: Stored) -> Ballot {
  // A vote keeps its weight, and is read under the questionnaire that was answered.
  claim result.volunteer == stored.volunteer_id and result.weight == stored.weight
  claim result.questionnaire == stored.questionnaire_id and result.cast_at == stored.cast_at
  claim are_votes_of(result.votes, old @translator.revisions, stored.questionnaire_id, stored.path)
  claim identical(@translator.revisions, old @translator.revisions)

  Stored { volunteer_id, questionnaire_id, cast_at, weight, path, .. } = take stored
  if @votes_remembered > max_votes_remembered {
    @remembered.clear()
    @votes_remembered = 0
  }

  key = (questionnaire_id, path)
  if not @remembered.has(key) {
    answers = json.try_decode<Path>(key.1) else panic("a stored path was checked when it was cast")
    votes = @translator.translate(questionnaire_id, answers)
    @votes_remembered += max(votes.size, answers.answers.size)
    @remembered[key] = Frozen.of(votes)
  }

  Ballot {
    volunteer: volunteer_id,
    questionnaire: questionnaire_id,
    cast_at,
    weight,
    votes: @remembered[key],
  }
}
