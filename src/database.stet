// The tables, and the rules that the database keeps for every route.
import server/db
import server/idempotency_sql

pub type Migrations {}

// At startup the server runs any of these that it hasn't run before. To change a table, add a step
// at the end, and never edit one that has run.
pub Migrations is db.Schema {
  steps = [
    // Another app has another id, so neither starts on the other's database.
    db.app_id("43ad0f671c6582fb"),
    idempotency_sql.create_table,
    db.step(
      "create_account",
      """
        create table account (
          id bigserial primary key,
          name text not null,
          role text not null,
          token_hash bytea unique);
        insert into account (name, role) values ('admin', 'scientist')
        """,
    ),
    db.step(
      "create_galaxy",
      """
        create table galaxy (
          id bigserial primary key,
          name text not null unique,
          image_url text not null)
        """,
    ),
  ]
}
