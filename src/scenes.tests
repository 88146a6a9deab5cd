// Steps for the tests that run the real server beside an empty database.
import json { Json }
import keys { FakeKeys }
import sql
import unicode
import server/db { Schema }
import server/scenarios { Reply, TestClient, as_user }
import server/test_db
import ./access { Role }
import ./database
import ./lineage { Kind }
import ./main as server

const admin_token: Str = "the admin's token for tests"

// The test database accepts any client, so its password is empty.
pub fn server_keys() -> FakeKeys {
  FakeKeys.with_keys([("DATABASE_URL", "".bytes), ("ADMIN_TOKEN", admin_token.bytes)])
}

pub fn with_server(scene: fn()) { with_rows([], scene) }

// Starts with the rows that these statements add.
pub fn with_rows(inserts: [Sql], scene: fn()) {
  test_db.run(server.main, database.Migrations.steps, inserts: inserts, scene)
}

// The first release's migrations end with completed_once_signed. Later ones only go after that.
const first_release_step_count = 11

// Starts with rows that the first release saved, so the server runs the later migrations on them.
pub fn with_old_rows(inserts: [Sql], scene: fn()) {
  steps = database.Migrations.steps[..first_release_step_count]
  test_db.run(server.main, steps, inserts: inserts, scene)
}

pub fn expect_bad_field(reply: Reply, field: Str) {
  expect reply.status() == 400 and reply.text_at("field") == field
}

pub fn with_token(name: Str, token: Str) -> TestClient {
  as_user(name).with_header("authorization", "Bearer {token}")
}

pub fn admin() -> TestClient { with_token("admin", admin_token) }

pub fn hire(name: Str, role: Role) -> TestClient {
  body = json.object().put("name", name).put("role", role).finish()
  id = admin().post("/accounts", body).int_at("id")
  with_token(name, admin().post("/accounts/{id}/token", "").text_at("token"))
}

pub fn post_column(client: TestClient, table_name: Str, name: Str) -> Reply {
  client.post("/columns", json.object().put("table_name", table_name).put("name", name).finish())
}

// A word as it is and in capitals, each with its accents encoded in both ways.
pub fn spellings(word: Str) -> List<Text> {
  capitals = word.char_list().map(char => "{unicode.upper_char(char)}").join("")
  [word, capitals, unicode.nfd(word), unicode.nfd(capitals)]
}

pub fn id_of(client: TestClient) -> Int { client.get("/me").int_at("id") }

pub fn add_report(owner: TestClient, name: Str) -> Int {
  owner.post("/reports", json.object().put("name", name).finish()).int_at("id")
}

pub fn set_status(client: TestClient, report: Int, status: Str) -> Reply {
  client.put("/reports/{report}/status", json.object().put("status", status).finish())
}

pub fn hand_over(client: TestClient, report: Int, owner_id: Int) -> Reply {
  client.put("/reports/{report}/owner", json.object().put("owner_id", owner_id).finish())
}

pub fn add_column(engineer: TestClient, name: Str) -> Int {
  post_column(engineer, "sales", name).int_at("id")
}

fn post_link(client: TestClient, from: Int, kind: Kind, target: Str, to: Int) -> Reply {
  body = json.object().put("from_column", from).put("kind", kind).put(target, to)
  client.post("/links", body.finish())
}

pub fn link_columns(client: TestClient, from: Int, kind: Kind, to: Int) -> Reply {
  post_link(client, from, kind, "to_column", to)
}

pub fn link_report(client: TestClient, from: Int, kind: Kind, report: Int) -> Reply {
  post_link(client, from, kind, "to_report", report)
}

// The column of that name that isn't retired, or else the latest that was.
pub fn column_id(table_name: Str, name: Str) -> Int {
  found =
    admin().get("/columns?table_name={table_name.percent_encode()}&name={name.percent_encode()}")
  found.int_at("items.{found.int_at("items.size") - 1}.id")
}

pub fn set_labels(client: TestClient, column: Int, labels: [Str]) -> Reply {
  client.put("/columns/{column}/labels", json.object().put("labels", labels).finish())
}

// As JSON, and without those that only reach it by links.
pub fn own_labels(column: Int) -> Text { admin().get("/columns/{column}").json_at("labels") }

pub fn approve(client: TestClient, link: Int) -> Reply { client.put("/links/{link}/approval", "") }

// Adds a report that uses one column.
pub fn report_on(owner: TestClient, name: Str, column: Int, kind: Kind) -> Int {
  report = add_report(owner, name)
  expect link_report(owner, column, kind, report).status() == 201
  report
}

// One field of each of a page's items.
pub fn listed(page: Reply, field: Str) -> List<Text> {
  List.filled_by(page.int_at("items.size"), at => page.text_at("items.{at}.{field}"))
}

// Each page of a list, as a client gets them by following `next`. `path` ends with its query.
pub fn pages(client: TestClient, path: Str) -> List<Reply> {
  var found: List<Reply> = [client.get(path)]
  while next_of(found[found.size - 1]) is some(after) {
    found.push(client.get("{path}&after={after}"))
  }

  found
}

fn next_of(page: Reply) -> Text? {
  if page.contains("\"next\":") { page.text_at("next") } else { none }
}

pub fn propose(client: TestClient, column: Int) -> Reply {
  client.post("/removals", json.object().put("column_id", column).finish())
}

pub fn sign(client: TestClient, removal: Int) -> Reply {
  client.put("/removals/{removal}/sign-off", "")
}

pub fn take_back(client: TestClient, removal: Int) -> Reply {
  client.delete("/removals/{removal}/sign-off")
}

pub fn complete(client: TestClient, removal: Int) -> Reply {
  client.post("/removals/{removal}/complete", "")
}

pub fn withdraw(client: TestClient, removal: Int) -> Reply {
  client.post("/removals/{removal}/withdraw", "")
}

// Proposes and completes the removal of a column for which nobody has to sign.
pub fn retire(engineer: TestClient, column: Int) {
  expect complete(engineer, propose(engineer, column).int_at("id")).status() == 200
}

// A table's definition, without the server's limits.
pub data From is Json { table_name: Text, name: Text, kind: Kind, note: Text? = none }
pub data Field is Json { name: Text, sources: List<From> = [] }

pub data Table is Json {
  table_name: Text,
  dry_run: Bool = false,
  retire_unlisted: Bool? = none,
  columns: List<Field>,
  row_sources: List<From> = [],
}

pub fn deploy(client: TestClient, definition: Table) -> Reply {
  client.put("/lineage", json.encode(definition))
}

pub fn try_out(client: TestClient, definition: Table) -> Reply {
  deploy(client, Table { ..definition, dry_run: true })
}

// Sends a dry run and then the real request, which have to get the same answer.
pub fn define(client: TestClient, definition: Table) -> Reply {
  (tried, reply) = (try_out(client, definition), deploy(client, definition))
  expect tried.status() == reply.status() and tried.body == reply.body
  reply
}
