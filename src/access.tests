import keys
import server/access_test { Customer }
import server/request_search
import server/scenarios { TestClient }
import server/test_db
import ./rules { with_checked_server }
import ./scenes { Field, From, Table, add_column, admin, hire, id_of, with_server }

with scenarios, keys.Keys, keys.KeyChecks = scenes.server_keys()

// Leaves `column` one step away from a live report in each way that there is: by a link that could
// be added or put back, and by a report that could be brought back.
fn leave_near_misses(name: Str, eve: TestClient, ann: TestClient, column: Int, in_use: Int) {
  derived = add_column(eve, "{name} derived")
  _ = scenes.link_columns(eve, column, :copied, derived)
  _ = eve.delete("/links/{scenes.link_columns(eve, derived, :joins, in_use).int_at("id")}")
  _ = scenes.set_status(ann, scenes.report_on(ann, "{name} old", derived, :copied), "archived")
}

// Withdraws a proposal whose report has been cut off, and proposes again while that's archived.
fn propose_twice(name: Str, eve: TestClient, ann: TestClient) {
  (source, derived) = (add_column(eve, "{name} source"), add_column(eve, "{name} cut off"))
  link = scenes.link_columns(eve, source, :copied, derived).int_at("id")
  report = scenes.report_on(ann, "{name} cut off", derived, :copied)
  first = scenes.propose(eve, source).int_at("id")
  _ = eve.delete("/links/{link}")
  _ = scenes.withdraw(eve, first)
  _ = scenes.set_status(ann, report, "archived")
  _ = scenes.propose(eve, source)
}

// Defines a column that a report uses, and then again so that it keeps a label.
fn define_twice(name: Str, eve: TestClient, ann: TestClient) {
  email = From { table_name: "sales", name: "{name} email", kind: :copied }
  key = From { table_name: "sales", name: "{name} contact", kind: :joins, note: "by {name}" }
  sources: List<From> = [email, From { ..key, kind: :masked }, From { ..key, kind: :summarized }]
  columns: List<Field> = [Field { name: "{name} copy", sources }]
  expect scenes.deploy(eve, Table { table_name: "mart", columns, row_sources: [key] }).status()
    == 200
  _ = scenes.report_on(ann, "{name} copies", scenes.column_id("mart", "{name} copy"), :copied)
  cut_off = Table {
    table_name: "mart",
    retire_unlisted: false,
    columns: [Field { name: "{name} copy" }],
  }

  expect scenes.deploy(eve, cut_off).int_at("kept_labels.size") == 1
}

// Has a definition retire a column. Another is unused too, but its removal lacks a sign-off.
fn drop_columns(name: Str, eve: TestClient, ann: TestClient) {
  table_name = "{name} table"
  _ = scenes.post_column(eve, table_name, "dropped")
  unsigned = scenes.post_column(eve, table_name, "unsigned").int_at("id")
  report = scenes.report_on(ann, "{name} unsigned", unsigned, :copied)
  _ = scenes.propose(eve, unsigned)
  _ = scenes.set_status(ann, report, "archived")
  definition = Table { table_name, retire_unlisted: true, columns: [Field { name: "kept" }] }
  expect scenes.deploy(eve, definition).json_at("retired") == `["dropped"]`
}

// Retires a labeled column and registers it again, and then leaves its name free once more.
fn register_twice(name: Str, eve: TestClient, sam: TestClient) {
  for _ in 0..2 {
    column = add_column(eve, "{name} returning")
    _ = scenes.set_labels(sam, column, ["pay"])
    scenes.retire(eve, column)
  }
}

// Sends each route a request that works, and leaves four removals open, of which two are ready.
fn set_up_team(name: Str) -> Customer {
  (eve, sam) = (hire("{name} engineer", :engineer), hire("{name} steward", :steward))
  ann = hire("{name} analyst", :analyst)
  (email, hash) = (add_column(eve, "{name} email"), add_column(eve, "{name} hash"))
  _ = scenes.set_labels(sam, email, ["pii"])
  _ = scenes.approve(sam, scenes.link_columns(eve, email, :masked, hash).int_at("id"))
  contact = add_column(eve, "{name} contact")
  _ = scenes.link_columns(eve, email, :copied, contact)
  report = scenes.report_on(ann, "{name} users", email, :copied)
  _ = scenes.set_status(ann, report, "live")
  _ = scenes.hand_over(ann, report, id_of(ann))
  _ = scenes.report_on(ann, "{name} hashes", hash, :copied)
  define_twice(name, eve, ann)
  removal = scenes.propose(eve, email).int_at("id")
  _ = scenes.sign(ann, removal)
  unsigned = scenes.report_on(ann, "{name} sign-ups", email, :filters)

  (unused, spare) = (add_column(eve, "{name} unused"), add_column(eve, "{name} spare"))
  leave_near_misses("{name} unused", eve, ann, unused, hash)
  leave_near_misses("{name} spare", eve, ann, spare, hash)
  scenes.retire(eve, unused)
  _ = scenes.propose(eve, spare)
  propose_twice(name, eve, ann)
  drop_columns(name, eve, ann)
  register_twice(name, eve, sam)

  for list in ["/accounts", "/columns", "/reports", "/removals", "/removals/{removal}/reports"] {
    expect eve.get("{list}?after={eve.get("{list}?limit=1").text_at("next")}").int_at("items.size")
      > 0
  }

  owner_id = id_of(ann)
  not_steward: List<TestClient> = [eve, ann, admin()]
  not_engineer: List<TestClient> = [sam, ann, admin()]
  not_owner: List<TestClient> = [eve, sam, admin()]
  Customer {
    people: [eve, sam, ann],
    staff: [admin()],
    never_changes: [
      ([ann, admin()], "select id, labels from warehouse_column where cardinality(labels) > 0"),

      // An engineer only adds a label by removing a link into its column, or by registering a
      // retired column that has it, and takes none off.
      ([eve], "select id from warehouse_column where id = {email} and 'pii' = any(labels)"),
      (
        [eve],
        """
          select id, labels from warehouse_column where cardinality(labels) > 0 and not exists (
            select 1 from link where to_column = warehouse_column.id and removed_at is not null)
          and not exists (
            select 1 from warehouse_column earlier
            where earlier.id < warehouse_column.id and earlier.labels = warehouse_column.labels
              and name_key(earlier.table_name) = name_key(warehouse_column.table_name)
              and name_key(earlier.name) = name_key(warehouse_column.name))
          """,
      ),
      (not_steward, "select id, approved_by from link where approved_by is not null"),
      (not_engineer, "select id, retired_at from warehouse_column"),
      (not_engineer, "select id, removed_at from link where to_column is not null"),
      (not_engineer, "select * from removal"),
      ([eve, sam], "select * from report where id = {report}"),
      ([admin()], "select id, name, status from report where id = {report}"),
      (
        not_owner,
        "select id, removed_at from link where to_report is not null and registered_by = {owner_id}",
      ),
      ([eve, sam], "select * from sign_off where owner_id = {owner_id} and signed_at is not null"),
      (
        not_owner,
        "select signed_at from sign_off where report_id = {unsigned} and removal_id = {removal}",
      ),
      ([eve, sam, ann], "select id, name, role, token_hash::text from account"),
    ],
  }
}

// Everyone shares the register, so this is about roles. It finds any route that's added later.
test "no route lets one role do another's job" {
  set_time_limit(5m)
  access_test.run(with_server, set_up_team, [:shared("/*")], read_rows: test_db.rows)
}

test "no sequence of requests breaks a rule about the stored rows, or gets a 500" (
  seed: request_search.Seed,
) {
  set_time_limit(5m)
  request_search.run(with_checked_server, seed, set_up_team)
}
