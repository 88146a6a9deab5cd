// The tables. `stet test` checks every statement in the program against them.
import server/db
import server/idempotency_sql

pub type Migrations {}

// At startup the server runs any of these that it hasn't run before. To change a table, add a step
// at the end, and never edit one that has run. For a rule that spans rows, such as a total, add a
// step from server/db_rules (`stet doc SQL-RULES.checked`).
pub Migrations is db.Schema {
  steps = [
    // Another app has another id, so neither starts on the other's database. Only change it if you
    // copy this project to begin a new app.
    db.app_id("cb332987592c4a6f"),
    idempotency_sql.create_table,
    db.step(
      "create_account",
      """
        create table account (
          id bigserial primary key,
          name text not null,
          role text not null,
          token_hash bytea unique);
        insert into account (name, role) values ('admin', 'admin')
        """,
    ),
    // Two spellings of one column would split its lineage, so names are unique whatever their case.
    db.step(
      "create_warehouse_column",
      """
        create table warehouse_column (
          id bigserial primary key,
          table_name text not null,
          name text not null);
        create unique index column_name on warehouse_column (lower(table_name), lower(name))
        """,
    ),
    db.step(
      "create_report",
      """
        create table report (
          id bigserial primary key,
          name text not null,
          owner_id bigint not null references account,
          status text not null check (status in ('live', 'archived')));
        create index report_by_owner on report (owner_id, id)
        """,
    ),
  ]
}
