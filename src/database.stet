// The tables, and the rules that the database keeps for every route.
import server/db
import server/db_rules
import server/idempotency_sql

pub const catalog_misdated: Literal = "A catalog's questionnaire has to apply at its date."

pub type Migrations {}

// At startup the server runs any of these that it hasn't run before. To change a table, add a step
// at the end, and never edit one that has run.
pub Migrations is db.Schema {
  steps = [
    // Another app has another id, so neither starts on the other's database.
    db.app_id("43ad0f671c6582fb"),
    idempotency_sql.create_table,
    db.step(
      "create_account",
      """
        create table account (
          id bigserial primary key,
          name text not null,
          role text not null,
          token_hash bytea unique);
        insert into account (name, role) values ('admin', 'scientist')
        """,
    ),
    db.step(
      "create_galaxy",
      """
        create table galaxy (
          id bigserial primary key,
          name text not null unique,
          image_url text not null)
        """,
    ),
    db.step(
      "create_questionnaire",
      """
        create table questionnaire (
          id bigserial primary key,
          applies_from timestamptz not null,
          tree jsonb not null)
        """,
    ),
    db_rules.on_insert(
      "questionnaires_are_in_order",
      "questionnaire",
      """
        not exists (
          select 1 from questionnaire other
          where other.id <> new.id and (other.id > new.id or other.applies_from >= new.applies_from))
        """,
      message: "A questionnaire has to start after the latest one does.",
    ),
    db_rules.on_update("questionnaire_is_final", "questionnaire", "false"),
    db_rules.on_delete(
      "only_the_latest_is_withdrawn",
      "questionnaire",
      "not exists (select 1 from questionnaire other where other.id > old.id)",
      message: "Only the latest questionnaire can be withdrawn.",
    ),
    db.step(
      "create_classification",
      """
        create table classification (
          id bigserial primary key,
          volunteer_id bigint not null references account,
          galaxy_id bigint not null references galaxy,
          questionnaire_id bigint not null references questionnaire,
          cast_at timestamptz not null default now(),
          path jsonb not null,
          weight integer not null check (weight between 1 and 999),
          constraint classified_once unique (volunteer_id, galaxy_id, questionnaire_id));
        create index classification_by_volunteer on classification (volunteer_id, id);
        create index classification_by_galaxy on classification (galaxy_id, id);
        create index classification_by_time on classification (cast_at)
        """,
    ),
    db_rules.on_update("classification_is_final", "classification", "false"),
    db.step(
      "create_correspondence",
      """
        create table correspondence (
          earlier_id bigint not null references questionnaire on delete cascade,
          later_id bigint not null references questionnaire on delete cascade,
          links jsonb not null,
          primary key (earlier_id, later_id),
          constraint leads_forward check (earlier_id < later_id))
        """,
    ),
    db.step(
      "create_known_answer",
      """
        create table known_answer (
          galaxy_id bigint not null references galaxy,
          questionnaire_id bigint not null references questionnaire on delete cascade,
          path jsonb not null,
          primary key (galaxy_id, questionnaire_id))
        """,
    ),
    db.step(
      "create_accuracy_test",
      """
        create table accuracy_test (
          id bigserial primary key,
          volunteer_id bigint not null references account,
          galaxy_id bigint not null references galaxy,
          taken_at timestamptz not null default now(),
          passed boolean not null,
          weight_after integer not null check (weight_after between 1 and 999),
          constraint tested_once unique (volunteer_id, galaxy_id));
        create index accuracy_test_by_volunteer on accuracy_test (volunteer_id, id)
        """,
    ),
    // A standing is text, since jsonb would reorder its questions and answers.
    db.step(
      "create_catalog",
      """
        create table catalog (
          id bigserial primary key,
          name text not null unique,
          published_at timestamptz not null default now(),
          questionnaire_id bigint not null references questionnaire,
          quorum bigint not null,
          galaxies bigint not null default 0,
          needing_votes bigint not null default 0);
        create table catalog_entry (
          catalog_id bigint not null references catalog,
          galaxy_id bigint not null references galaxy,
          galaxy_name text not null,
          is_settled boolean not null,
          standing text not null,
          primary key (catalog_id, galaxy_id));
        create index unsettled_entry on catalog_entry (catalog_id, galaxy_id) where not is_settled
        """,
    ),
    // This rule and `entry_comes_with_its_catalog` are dropped below, for two that end in `_2`.
    db_rules.on_update("catalog_is_final", "catalog", "old.published_at = now()"),
    db_rules.on_delete("catalog_is_kept", "catalog", "false"),
    db_rules.on_insert(
      "entry_comes_with_its_catalog",
      "catalog_entry",
      "(select published_at from catalog where id = new.catalog_id) = now()",
    ),
    db_rules.on_update("entry_is_final", "catalog_entry", "false"),
    db_rules.on_delete("entry_is_kept", "catalog_entry", "false"),
    // A vote can't be taken back. Weights rest on tests, and deleting one would let it be retaken.
    db_rules.on_delete("classification_is_kept", "classification", "false"),
    db_rules.on_update("test_is_final", "accuracy_test", "false"),
    db_rules.on_delete("test_is_kept", "accuracy_test", "false"),
    // The admin signs in by a setting. A stored token would neither end that one nor end with it.
    db.step("end_stored_admin_token", "update account set token_hash = null where id = 1"),
    db_rules.always(
      "admin_has_no_stored_token",
      "account",
      "id <> 1 or token_hash is null",
      message: "The admin's token is replaced by changing ADMIN_TOKEN.",
    ),
    db.step(
      "index_tests_by_date",
      """
        create index concurrently if not exists accuracy_test_by_date
        on accuracy_test (volunteer_id, taken_at, galaxy_id)
        """,
    ),
    db.step("unindex_tests_by_id", "drop index concurrently if exists accuracy_test_by_volunteer"),
    db.step("retire_weight_after", "alter table accuracy_test alter weight_after drop not null"),
    db.step(
      "create_vote_import",
      """
        create table vote_import (
          id bigserial primary key,
          name text not null unique,
          rows bigint not null default 0,
          imported bigint,
          repeats bigint,
          finished_at timestamptz,
          constraint open_or_finished check (num_nulls(imported, repeats, finished_at) in (0, 3)),
          constraint rows_add_up check (imported + repeats = rows))
        """,
    ),
    // A row has no key to its questionnaire, since it mustn't keep that from being withdrawn.
    db.step(
      "create_import_row",
      """
        create table import_row (
          import_id bigint not null references vote_import on delete cascade,
          volunteer_id bigint not null references account,
          cast_at timestamptz not null,
          galaxy_id bigint not null references galaxy,
          questionnaire_id bigint not null,
          path jsonb not null,
          primary key (import_id, volunteer_id, cast_at, galaxy_id))
        """,
    ),
    // An import isn't serializable, so this one row is how a new questionnaire notices it.
    db.step(
      "create_last_import",
      """
        create table last_import (id bigint primary key check (id = 1), finished_at timestamptz);
        insert into last_import (id) values (1)
        """,
    ),
    // Changing a column with a plain unique key waits for every transaction that has referred to
    // its row, as an import does for minutes. A partial index keeps tokens unique without that.
    db.step(
      "index_tokens_partially",
      """
        create unique index concurrently if not exists account_by_token
        on account (token_hash) where token_hash is not null
        """,
    ),
    db.step("drop_token_key", "alter table account drop constraint account_token_hash_key"),
    // `into_id` is what was asked for, and `kept_id` is where later merges have taken the account.
    // An older build would count a merged volunteer twice.
    db.step(
      "create_account_merge",
      """
        create table account_merge (
          old_id bigint primary key references account,
          into_id bigint not null references account,
          kept_id bigint not null references account);
        create index account_merge_by_kept on account_merge (kept_id)
        """,
    ).block_rollback(),
    db_rules.on_update(
      "merge_is_final",
      "account_merge",
      "new.old_id = old.old_id and new.into_id = old.into_id",
    ),
    db_rules.on_delete("merge_is_kept", "account_merge", "false"),
    db_rules.always(
      "kept_account_is_not_merged_away",
      "account_merge",
      "not exists (select 1 from account_merge later where later.old_id = account_merge.kept_id)",
    ),
    db_rules.always(
      "merged_account_has_no_token",
      "account_merge",
      "(select token_hash is null from account where account.id = account_merge.old_id)",
      message: "That account has been merged into another.",
    ),
    // These have the galaxies in a shuffled order, which /next-galaxy draws from.
    db.step(
      "index_galaxies_shuffled",
      "create index concurrently if not exists shuffled_galaxy on galaxy (hashtext(id::text), id)",
    ),
    db.step(
      "index_unsettled_shuffled",
      """
        create index concurrently if not exists shuffled_unsettled_entry
        on catalog_entry (catalog_id, hashtext(galaxy_id::text)) where not is_settled
        """,
    ),
    // `now()` is when a transaction began, so only the one that publishes a catalog can write it.
    // `begun_at` is null for those that were published before, which may not fit their dates.
    db.step(
      "add_catalog_begun_at",
      """
        alter table catalog add column begun_at timestamptz;
        alter table catalog alter begun_at set default now()
        """,
    ),
    db_rules.on_update("catalog_is_final_2", "catalog", "old.begun_at = now()"),
    db_rules.on_insert(
      "entry_comes_with_its_catalog_2",
      "catalog_entry",
      "(select begun_at from catalog where id = new.catalog_id) = now()",
    ),
    db_rules.drop("catalog_is_final"),
    db_rules.drop("entry_comes_with_its_catalog"),
    db_rules.always(
      "catalog_fits_its_date",
      "catalog",
      """
        begun_at is null or questionnaire_id = (
          select max(id) from questionnaire where applies_from <= catalog.published_at)
        """,
      message: catalog_misdated,
    ),
    // No build that can start on this database uses the column, since weights are worked out.
    db.step("drop_weight_after", "alter table accuracy_test drop weight_after").ignorable(),
  ]
}
