// NOTES.md's rules about the stored rows, for Postgres to check at each commit of a test. The
// request search runs under them, so it notices any route that breaks one, including one that's
// added later.
//
// They aren't among the real migrations, since a rule that follows links makes all writers take
// turns. One of them alone made eight clients' writes about five times as slow. For the same reason
// they'd hide a race, so tests of races run without them.
import keys
import sql
import server/db { Schema }
import server/db_rules
import server/scenarios
import server/test_db
import ./database
import ./main as server
import ./scenes { Field, From, Table, add_column, hire, link_columns, propose, report_on }

with scenarios, keys.Keys, keys.KeyChecks = scenes.server_keys()

const rules: List<db.Step> = [
  db_rules.always(
    "no_live_report_on_retired",
    "warehouse_column",
    """
      retired_at is null or not exists (
        with recursive reached (column_id, report_id) as (
          select warehouse_column.id, null::bigint
          union
          select link.to_column, link.to_report
          from reached join link on link.from_column = reached.column_id and link.removed_at is null)
        select 1 from reached join report on report.id = reached.report_id
        where report.status = 'live')
      """,
  ),
  db_rules.always(
    "every_affected_owner_is_asked",
    "removal",
    """
      status <> 'open' or not exists (
        with recursive reached (column_id, report_id) as (
          select removal.column_id, null::bigint
          union
          select link.to_column, link.to_report
          from reached join link on link.from_column = reached.column_id and link.removed_at is null)
        select 1 from reached join report on report.id = reached.report_id
        where report.status = 'live' and not exists (
          select 1 from sign_off where removal_id = removal.id and report_id = report.id))
      """,
  ),
  db_rules.always(
    "proposing_again_spares_nobody",
    "removal",
    """
      status <> 'open' or not exists (
        select 1 from removal earlier
          join sign_off listed on listed.removal_id = earlier.id
          join report on report.id = listed.report_id
        where earlier.column_id = removal.column_id and report.status = 'live' and not exists (
          select 1 from sign_off where removal_id = removal.id and report_id = report.id))
      """,
  ),
  db_rules.always(
    "the_present_owner_is_asked",
    "sign_off",
    """
      (select status from removal where id = sign_off.removal_id) <> 'open'
        or owner_id = (select report.owner_id from report where id = sign_off.report_id)
      """,
  ),
  db_rules.on_insert("sign_off_starts_unsigned", "sign_off", "new.signed_at is null"),
  db_rules.on_update(
    "sign_off_isnt_inherited",
    "sign_off",
    "new.owner_id = old.owner_id or new.signed_at is null",
  ),
  db_rules.on_delete("owner_stays_asked", "sign_off", "false"),
  db_rules.on_update("closed_removal_is_final", "removal", "old.status = 'open'"),
  db_rules.on_update(
    "retirement_is_final",
    "warehouse_column",
    "old.retired_at is null or new.retired_at = old.retired_at",
  ),

  // A rule can't call name_key, so this only knows names that differ in case.
  db_rules.on_insert(
    "new_column_has_its_namesakes_labels",
    "warehouse_column",
    """
      new.labels = coalesce((
        select labels from warehouse_column earlier
        where earlier.id < new.id and lower(earlier.table_name) = lower(new.table_name)
          and lower(earlier.name) = lower(new.name)
        order by earlier.id desc limit 1), '\{}')
      """,
  ),
  db_rules.on_insert("link_starts_unapproved", "link", "new.approved_by is null"),
  db_rules.on_update("removed_link_is_final", "link", "old.removed_at is null"),

  // This compares the links before the transaction with those after it. A row that the transaction
  // has written has no age, so it was either removed by it or added.
  db_rules.on_update(
    "removed_link_sheds_no_label",
    "link",
    """
      new.removed_at is null or new.to_column is null or (
        with recursive behind (id, is_after) as (
          select new.to_column, is_after from unnest(array[false, true]) is_after
          union
          select back.from_column, behind.is_after
          from behind join link back on back.to_column = behind.id
          where back.kind not in ('filters', 'joins') and back.approved_by is null
            and (back.removed_at is null) = (behind.is_after or age(back.xmin) > 0))
        select not exists (
          select 1 from behind join warehouse_column source on source.id = behind.id,
            unnest(source.labels) own (label)
          group by own.label having not bool_or(behind.is_after)))
      """,
  ),
]

// Like `scenes.with_server`. A request that would break a rule gets a 500.
pub fn with_checked_server(scene: fn()) {
  test_db.run(server.main, database.Migrations.steps[..] + rules, scene)
}

fn expect_broken(rule: Str, statement: sql.Statement) {
  with db.Pool = db.new_pool(), db.Db = test_db.of_scene() {
    _ = db.execute(statement) catch e {
      expect "{e}".contains(rule)
      return
    }
  }

  panic("{rule} let the statement through")
}

test "each rule refuses a write that breaks it" {
  with_checked_server(() => {
    (eve, sam) = (hire("eve", :engineer), hire("sam", :steward))
    [legacy, total, price, tax] = ["legacy", "total", "price", "tax"].map(
      name => add_column(eve, name)
    ) else panic("there are four names")
    _ = link_columns(eve, legacy, :filters, total)
    filter_id = link_columns(eve, price, :filters, tax).int_at("id")
    (on_legacy, on_price) = (report_on(eve, "A", total, :copied), report_on(eve, "B", tax, :copied))
    for report in [on_legacy, on_price] { _ = scenes.set_status(eve, report, "archived") }

    _ = report_on(sam, "C", tax, :copied)
    scenes.retire(eve, legacy)
    removal = propose(eve, price).int_at("id")
    _ = scenes.sign(sam, removal)
    _ = eve.delete("/links/{link_columns(eve, tax, :joins, price).int_at("id")}")

    expect_broken("no_live_report_on_retired", "update report set status = 'live' where name = 'A'")
    expect_broken(
      "every_affected_owner_is_asked",
      "update report set status = 'live' where name = 'B'",
    )
    expect_broken("the_present_owner_is_asked", "update report set owner_id = 1")
    expect_broken(
      "sign_off_starts_unsigned",
      "insert into sign_off values ({removal}, {on_price}, 2, now())",
    )
    expect_broken(
      "sign_off_isnt_inherited",
      "with handed as (update report set owner_id = 1) update sign_off set owner_id = 1",
    )
    expect_broken(
      "owner_stays_asked",
      "with archived as (update report set status = 'archived') delete from sign_off",
    )
    expect_broken("closed_removal_is_final", "update removal set status = 'open'")
    expect_broken("retirement_is_final", "update warehouse_column set retired_at = null")
    expect_broken(
      "link_starts_unapproved",
      """
        insert into link (from_column, to_column, kind, note, registered_by, approved_by)
        values ({price}, {tax}, 'masked', '', 2, 3)
        """,
    )
    expect_broken("removed_link_is_final", "update link set removed_at = null, removed_by = null")

    _ = scenes.set_labels(sam, legacy, ["pay"])
    expect_broken(
      "new_column_has_its_namesakes_labels",
      "insert into warehouse_column (table_name, name) values ('sales', 'LEGACY')",
    )

    _ = scenes.set_labels(sam, price, ["pii"])
    copy_id = link_columns(eve, price, :copied, tax).int_at("id")
    expect_broken(
      "removed_link_sheds_no_label",
      "update link set removed_at = now(), removed_by = 2 where id = {copy_id}",
    )

    _ = scenes.withdraw(eve, removal)
    _ = eve.delete("/links/{copy_id}")
    _ = eve.delete("/links/{filter_id}")
    expect_broken(
      "proposing_again_spares_nobody",
      "insert into removal (column_id, reason, status, proposed_by) values ({price}, '', 'open', 2)",
    )
  })
}

test "a link may go in the same step as its source gets a label, which it never brought" {
  with_checked_server(() => {
    eve = hire("eve", :engineer)
    (email, a, b) = (add_column(eve, "email"), add_column(eve, "a"), add_column(eve, "b"))
    _ = scenes.set_labels(hire("sam", :steward), email, ["pii"])
    _ = link_columns(eve, a, :copied, b)

    sources: List<From> = [From { table_name: "sales", name: "email", kind: :copied }]
    columns: List<Field> = [Field { name: "a", sources }, Field { name: "b" }]
    expect scenes.deploy(eve, Table { table_name: "sales", columns }).json_at("kept_labels") == "[]"
  })
}
