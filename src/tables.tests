// The small tables that tests of definitions share, and ways to read a definition's reply.
import server/scenarios { Reply, TestClient }
import ./lineage { Kind }
import ./scenes { Field, From, Table, admin, column_id, hire, listed, post_column, with_server }

// ## Definitions

pub fn raw(name: Str, kind: Kind = :copied) -> From { From { table_name: "raw", name, kind } }

pub fn from_m(name: Str, kind: Kind = :copied) -> From { From { table_name: "m", name, kind } }

pub fn field(name: Str, sources: [From]) -> Field { Field { name, sources } }

pub fn m(columns: [Field]) -> Table { Table { table_name: "m", columns } }

// A table whose columns have no sources.
pub fn bare(table_name: Str, names: [Text]) -> Table {
  Table { table_name, columns: names.map(name => Field { name }) }
}

// Leaves m.a as `with_m` made it, and asks to retire the table's other columns.
pub fn just_a() -> Table {
  Table { ..m([field("a", [raw("email")])]), retire_unlisted: true }
}

// A table with a mask, a summary and a filter, all from the columns that `with_raw` starts with.
pub fn mart() -> Table {
  Table {
    table_name: "mart",
    columns: [
      field("hash", [From { ..raw("email", :masked), note: "sha256" }]),
      field("total", [raw("price", :summarized)]),
    ],
    row_sources: [raw("active", :filters)],
  }
}

// ## Registers to start from

// An engineer, a steward and an analyst, who are accounts 2 to 4.
pub data Team { eve: TestClient, sam: TestClient, ann: TestClient }

// Starts with raw.email, raw.price and raw.active, which are columns 1 to 3. The first is labeled
// pii.
pub fn with_raw(scene: fn(Team)) {
  with_server(() => {
    team = Team {
      eve: hire("eve", :engineer),
      sam: hire("sam", :steward),
      ann: hire("ann", :analyst),
    }

    for name in ["email", "price", "active"] { _ = post_column(team.eve, "raw", name) }

    _ = scenes.set_labels(team.sam, column_id("raw", "email"), ["pii"])
    scene(team)
  })
}

// Starts with m.a, m.b and m.c too, which are columns 4 to 6. Links 1 to 3 copy raw.email to them.
pub fn with_m(scene: fn(Team)) {
  with_raw(team => {
    _ = scenes.deploy(team.eve, m(["a", "b", "c"].map(name => field(name, [raw("email")]))))
    scene(team)
  })
}

// The list of masks, in which mart's is the first.
pub fn mask() -> Reply { admin().get("/links?kind=masked") }

// Defines mart, approves its mask, and has Ann's R1 copy mart.total and her R2 copy mart.hash.
pub fn deploy_mart(team: Team) {
  expect scenes.define(team.eve, mart()).status() == 200
  expect scenes.approve(team.sam, mask().int_at("items.0.id")).status() == 200
  _ = scenes.report_on(team.ann, "R1", column_id("mart", "total"), :copied)
  _ = scenes.report_on(team.ann, "R2", column_id("mart", "hash"), :copied)
}

// ## What became of them

// The links that were added, removed and unchanged.
pub fn counts(reply: Reply) -> Text {
  ["added", "removed", "unchanged"].map(name => reply.text_at("links.{name}")).join("/")
}

// One field of each affected report, as JSON.
pub fn of_reports(reply: Reply, path: Str) -> List<Text> {
  List.filled_by(reply.int_at("reports.size"), at => reply.json_at("reports.{at}.{path}"))
}

pub fn retired_and_left(reply: Reply) -> Text {
  "{reply.json_at("retired")} {reply.json_at("not_listed")}"
}

pub fn names_in(table_name: Str) -> List<Text> {
  listed(admin().get("/columns?table_name={table_name.percent_encode()}"), "name")
}

// These two take the name of one of m's columns.
pub fn is_retired(name: Str) -> Bool {
  admin().get("/columns/{column_id("m", name)}").contains("retired_at")
}

pub fn removals_of(name: Str) -> Reply { admin().get("/removals?column_id={column_id("m", name)}") }
