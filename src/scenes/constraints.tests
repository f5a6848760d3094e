// The rules that the database keeps by itself, whatever statement it's sent.
import keys
import sql
import server/db { Schema }
import server/scenarios { anonymous, wait }
import server/test_db
import ../database
import ../main
import ./helpers/archives { new_id, old_id, with_returner }
import ./helpers/project {
  add_account, add_galaxy, add_known, add_questionnaire, classify, first_questions, merge, publish,
  server_keys, with_server,
}

with scenarios

with Keys, keys.KeyChecks = server_keys()

// Names the rule that refuses a statement, or else gives Postgres's code for the error, so that a
// misspelled statement doesn't pass for one that was refused.
fn refusal_of(statement: sql.Statement) -> Text {
  _ = db.execute(statement) catch e {
    return "{e.detail()}".strip_prefix("it broke the rule ") else e.code
  }

  "accepted"
}

const truncation_refused: Str = "55000"
const repeated_key: Str = "23505"

// Catalog 1 is empty, and catalog 2 has galaxy 1, which has tested account 2.
fn with_history(scene: fn()) {
  with_server(() => {
    first = add_questionnaire(["a: x y"])
    _ = publish("empty")
    _ = classify(add_account("ann"), add_known("M51", first, "a.x"), first, "a.y")
    (_, _) = (publish("DR1"), add_galaxy("M87"))
    wait(1s)
    scene()
  })
}

test "the database itself refuses to change a catalog or a questionnaire" {
  with_history(() => {
    with db.Pool = db.new_pool(), db.Db = test_db.of_scene() {
      expect refusal_of("update galaxy set name = name") == "accepted"
      expect refusal_of("update catalog set published_at = now()") == "catalog_is_final_2"
      expect refusal_of("delete from catalog where id = 1") == "catalog_is_kept"
      expect refusal_of("update catalog_entry set is_settled = false") == "entry_is_final"
      expect refusal_of("delete from catalog_entry") == "entry_is_kept"
      expect refusal_of("truncate catalog_entry") == truncation_refused
      expect refusal_of("insert into catalog_entry values (2, 2, 'M87', false, '')")
        == "entry_comes_with_its_catalog_2"
      expect refusal_of("update questionnaire set applies_from = now()") == "questionnaire_is_final"
    }
  })
}

// The migrations of the build that dated a catalog by when it was asked for.
const steps_before_fitting_dates = 37

test "a catalog that an older build published stays as it is, though it doesn't fit its date" {
  steps = database.Migrations.steps[..steps_before_fitting_dates]
  old_rows: Sql = """
    insert into galaxy (name, image_url) values ('a', '');
    insert into questionnaire (applies_from, tree) values ('2021-01-01Z', 'null');
    insert into catalog (name, published_at, questionnaire_id, quorum) values ('DR1', '2020-01-01Z', 1, 5)
    """
  test_db.run(main.main, steps, inserts: [old_rows], () => {
    expect add_questionnaire(first_questions) == 2
    expect anonymous().get("/catalogs/1").text_at("published_at") == "2020-01-01T00:00:00.000Z"
    with db.Pool = db.new_pool(), db.Db = test_db.of_scene() {
      expect refusal_of("update catalog set quorum = 1") == "catalog_is_final_2"
      expect refusal_of("insert into catalog_entry values (1, 1, 'a', false, '')")
        == "entry_comes_with_its_catalog_2"
    }
  })
}

test "the database itself refuses to edit, delete or repeat a vote or a graded test" {
  with_history(() => {
    with db.Pool = db.new_pool(), db.Db = test_db.of_scene() {
      expect refusal_of("update classification set weight = 999") == "classification_is_final"
      expect refusal_of("delete from classification") == "classification_is_kept"
      expect refusal_of("truncate classification") == truncation_refused
      expect refusal_of("""
        insert into classification (volunteer_id, galaxy_id, questionnaire_id, path, weight)
        select volunteer_id, galaxy_id, questionnaire_id, path, 999 from classification
        """)
        == repeated_key

      expect refusal_of("update accuracy_test set passed = true") == "test_is_final"
      expect refusal_of("delete from accuracy_test") == "test_is_kept"
      expect refusal_of("truncate accuracy_test") == truncation_refused
      expect refusal_of(
        "insert into accuracy_test (volunteer_id, galaxy_id, passed) values (2, 1, true)"
      ) == repeated_key
    }
  })
}

test "the database itself refuses to undo a merge, or to leave an account behind in one" {
  with_returner(_ => {
    merge(old_id, new_id)
    with db.Pool = db.new_pool(), db.Db = test_db.of_scene() {
      expect refusal_of("delete from account_merge") == "merge_is_kept"
      expect refusal_of("update account_merge set into_id = 4") == "merge_is_final"
      expect refusal_of("update account set token_hash = null where id = 3") == "accepted"
      expect refusal_of("insert into account_merge values (3, 4, 4)")
        == "kept_account_is_not_merged_away"
    }
  })
}
