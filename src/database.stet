// The tables. `stet test` checks every statement in the program against them.
import server/db
import server/db_rules
import server/idempotency_sql

pub type Migrations {}

// At startup the server runs any of these that it hasn't run before. To change a table, add a step
// at the end, and never edit one that has run. For a rule that spans rows, such as a total, add a
// step from server/db_rules (`stet doc SQL-RULES.checked`).
pub Migrations is db.Schema {
  steps = [
    // Another app has another id, so neither starts on the other's database. Only change it if you
    // copy this project to begin a new app.
    db.app_id("cb332987592c4a6f"),
    idempotency_sql.create_table,
    db.step(
      "create_account",
      """
        create table account (
          id bigserial primary key,
          name text not null,
          role text not null,
          token_hash bytea unique);
        insert into account (name, role) values ('admin', 'admin')
        """,
    ),
    // Two spellings of one column would split its lineage, so names are unique whatever their case.
    db.step(
      "create_warehouse_column",
      """
        create table warehouse_column (
          id bigserial primary key,
          table_name text not null,
          name text not null);
        create unique index column_name on warehouse_column (lower(table_name), lower(name))
        """,
    ),
    db.step(
      "create_report",
      """
        create table report (
          id bigserial primary key,
          name text not null,
          owner_id bigint not null references account,
          status text not null check (status in ('live', 'archived')));
        create index report_by_owner on report (owner_id, id)
        """,
    ),
    // A link that's removed keeps its row, to show who removed it.
    db.step(
      "create_link",
      """
        create table link (
          id bigserial primary key,
          from_column bigint not null references warehouse_column,
          to_column bigint references warehouse_column,
          to_report bigint references report,
          kind text not null check (kind in ('copied', 'summarized', 'masked', 'filters', 'joins')),
          note text not null,
          registered_by bigint not null references account,
          removed_by bigint references account,
          removed_at timestamptz,
          constraint has_one_target check ((to_column is null) <> (to_report is null)),
          constraint removal_is_dated check ((removed_by is null) = (removed_at is null)));
        create unique index link_to_column on link (to_column, from_column, kind)
          where removed_at is null and to_column is not null;
        create unique index link_to_report on link (to_report, from_column, kind)
          where removed_at is null and to_report is not null;
        create index link_from_column on link (from_column)
        """,
    ),
    db.step(
      "add_labels_and_approvals",
      """
        alter table warehouse_column add labels text[] not null default '\{}';
        alter table link
          add approved_by bigint references account,
          add constraint only_masks_are_approved check (approved_by is null or kind = 'masked'),
          add constraint nobody_approves_their_own check (approved_by <> registered_by)
        """,
    ),
    // sign_off has a row for each affected report, which its owner signs.
    db.step(
      "create_removal",
      """
        create table removal (
          id bigserial primary key,
          column_id bigint not null references warehouse_column,
          reason text not null,
          status text not null check (status in ('open', 'withdrawn', 'completed')),
          proposed_by bigint not null references account,
          proposed_at timestamptz not null default now(),
          closed_by bigint references account,
          closed_at timestamptz);
        create unique index one_open_removal on removal (column_id) where status = 'open';
        create table sign_off (
          removal_id bigint not null references removal,
          report_id bigint not null references report,
          owner_id bigint not null references account,
          signed_at timestamptz,
          primary key (removal_id, report_id));
        create index sign_off_by_report on sign_off (report_id);
        create index sign_off_by_owner on sign_off (owner_id, removal_id)
        """,
    ),
    // A retired column keeps its links, since what was copied from it is still sensitive. Its name
    // is free for a new column.
    db.step(
      "add_retirement",
      """
        alter table warehouse_column add retired_at timestamptz;
        drop index column_name;
        create unique index column_name on warehouse_column (lower(table_name), lower(name))
          where retired_at is null
        """,
    ),
    db_rules.on_update(
      "retired_by_a_removal",
      "warehouse_column",
      """
        new.retired_at is null
          or exists (select 1 from removal where column_id = new.id and status = 'completed')
        """,
    ),
    db_rules.on_update(
      "completed_once_signed",
      "removal",
      """
        new.status <> 'completed'
          or not exists (select 1 from sign_off where removal_id = new.id and signed_at is null)
        """,
    ),
    // The first admin's token is ADMIN_TOKEN. A stored one would outlast a change of that.
    db.step(
      "first_admin_has_no_stored_token",
      """
        update account set token_hash = null where id = 1;
        alter table account
          add constraint first_admin_has_no_stored_token check (id <> 1 or token_hash is null)
        """,
    ),
    // A report counts toward the quota of whoever registered it. For older reports that isn't
    // known, so it's their owner. It's null if the first release adds one during an upgrade.
    db.step(
      "add_report_registered_by",
      """
        alter table report add registered_by bigint references account;
        update report set registered_by = owner_id;
        create index report_by_registrant on report (registered_by)
        """,
    ),
    db.step(
      "index_link_by_registrant",
      """
        create index concurrently if not exists link_by_registrant on link (registered_by)
          where removed_at is null
        """,
    ),
    // Names with one key differ only in case, or in whether an accent is a character of its own.
    // The inner `lower` is column_name's, which depends on the database's locale. ICU's doesn't,
    // but it keeps Greek's two small sigmas apart. The index isn't unique, since the first release
    // may have let in two spellings of a column.
    db.step(
      "add_name_key",
      """
        create function name_key(name text) returns text language sql immutable parallel safe
          return normalize(translate(lower(lower(normalize(name)) collate "und-x-icu"), 'ς', 'σ'))
        """,
    ),
    db.step(
      "index_column_by_key",
      """
        create index concurrently if not exists column_by_key
          on warehouse_column (name_key(table_name), name_key(name))
        """,
    ),
    // name_key is too slow to run on every row. Postgres only prefers these indexes to a scan once
    // it has analyzed them.
    db.step(
      "index_column_by_name_key",
      "create index concurrently if not exists column_by_name_key on warehouse_column (name_key(name))",
    ),
    db.step("analyze_name_keys", "analyze warehouse_column"),
    // A new proposal reads the column's earlier ones.
    db.step(
      "index_removal_by_column",
      "create index concurrently if not exists removal_by_column on removal (column_id)",
    ),
    // A definition can give nearly all links one source or one target. If Postgres knew that, it
    // would scan every link for each column that a walk comes to.
    db.step(
      "expect_few_links_per_column",
      """
        alter table link
          alter from_column set (n_distinct = -0.2),
          alter to_column set (n_distinct = -0.2)
        """,
    ),
    // With poor statistics, Postgres may read all of any index that fits a lookup, at each step of
    // a walk. link_by_registrant fitted every lookup of links, and report_by_owner one by a
    // report's id. Each new index has an `is not null` that's always true, so it only fits a lookup
    // by that column.
    db.step(
      "index_link_only_by_registrant",
      """
        create index concurrently if not exists link_only_by_registrant on link (registered_by)
          where removed_at is null and registered_by is not null
        """,
    ),
    db.step("drop_link_by_registrant", "drop index concurrently if exists link_by_registrant"),
    db.step(
      "index_report_only_by_owner",
      """
        create index concurrently if not exists report_only_by_owner on report (owner_id, id)
          where owner_id is not null
        """,
    ),
    db.step("drop_report_by_owner", "drop index concurrently if exists report_by_owner"),
  ]
}
