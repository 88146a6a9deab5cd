import json
import keys
import sql
import server/scenarios { Reply, TestClient }
import ./scenes { admin, column_id, hire, listed, post_column, with_server }

with scenarios, keys.Keys, keys.KeyChecks = scenes.server_keys()

// A definition whose columns have no sources.
fn bare(table_name: Str, names: [Text]) -> Text {
  columns = names.map(name => json.object().put("name", name).finish()).join(",")
  "\{\"table_name\":{json.quote(table_name)},\"columns\":[{columns}]}"
}

fn dry(definition: Str) -> Text { `{"dry_run":true,` + definition[1..] }

fn names_in(table_name: Str) -> List<Text> {
  listed(admin().get("/columns?table_name={table_name.percent_encode()}"), "name")
}

// Sends a dry run and then the real request, which have to get the same answer.
fn define(client: TestClient, definition: Str) -> Reply {
  (tried, reply) = (client.put("/lineage", dry(definition)), client.put("/lineage", definition))
  expect tried.status() == reply.status() and tried.body == reply.body
  reply
}

fn expect_bad_field(client: TestClient, definition: Str, field: Str) {
  refused = define(client, definition)
  expect refused.status() == 400 and refused.text_at("field") == field
}

fn retire(eve: TestClient, column: Int) {
  expect scenes.complete(eve, scenes.propose(eve, column).int_at("id")).status() == 200
}

// ## Columns

test "unknown columns are registered, and the table's others are named" {
  with_server(() => {
    eve = hire("eve", :engineer)
    for name in ["z", "Known", "gone", "back", "a"] { _ = post_column(eve, "mart", name) }
    for name in ["gone", "back"] { retire(eve, column_id("mart", name)) }

    _ = post_column(eve, "other", "new")
    reply = define(eve, bare("MART", ["new", "KNOWN", "back"]))
    expect reply.json_at("added_columns") == `["new","back"]`
    expect reply.json_at("not_listed") == `["z","a"]`
    expect names_in("mart") == ["z", "Known", "gone", "back", "a", "new", "back"]
    expect define(eve, bare("mart", ["back", "new"])).json_at("added_columns") == "[]"
  })
}

test "a dry run saves nothing, not even its idempotency key" {
  with_server(() => {
    eve = hire("eve", :engineer).with_header("idempotency-key", "k")
    definition = bare("mart", ["a"])
    tried = eve.put("/lineage", dry(definition))
    expect tried.json_at("added_columns") == `["a"]` and names_in("mart").is_empty()

    for _ in 0..2 { expect eve.put("/lineage", definition).body == tried.body }

    expect names_in("mart") == ["a"]
  })
}

test "only an engineer sends a definition, even as a dry run" {
  with_server(() => {
    for other in [hire("ann", :analyst), hire("sam", :steward), admin()] {
      expect define(other, bare("mart", ["a"])).status() == 403
    }
  })
}

test "a column that can't be registered gets a 400 that names the field" {
  with_server(() => {
    eve = hire("eve", :engineer)
    expect_bad_field(eve, bare("mart", ["hash", "total", "HASH"]), "columns[2].name")
    expect_bad_field(eve, bare("mart", ["μισθος", "ΜΙΣΘΟΣ"]), "columns[1].name")
    expect_bad_field(eve, bare("mart", ["\u{feff}hash", "total"]), "columns[0].name")
    expect_bad_field(eve, bare("mart", ["hash", "a\u{0}b"]), "columns[1].name")
    expect_bad_field(eve, bare("\u{feff}mart", ["hash"]), "table_name")
    expect_bad_field(eve, bare("mart", []), "columns")
    expect_bad_field(eve, bare("mart", List.filled_by(1_001, at => "c{at}")), "columns")
    expect eve.get("/columns").int_at("items.size") == 0
  })
}

const old_names: Sql = """
  insert into warehouse_column (table_name, name)
  values ('staff', 'μισθος'), ('staff', 'ΜΙΣΘΟΣ'), (chr(65279) || 't', chr(65279) || 'email')
  """

test "an old name with a format character matches, and one with two spellings doesn't" {
  scenes.with_old_rows([old_names], () => {
    eve = hire("eve", :engineer)
    expect define(eve, bare("\u{feff}T", ["\u{feff}EMAIL"])).json_at("added_columns") == "[]"
    expect_bad_field(eve, bare("staff", ["age", "μισθος"]), "columns[1].name")
    expect define(eve, bare("staff", ["age"])).json_at("not_listed") == `["μισθος","ΜΙΣΘΟΣ"]`
  })
}

test "only this route takes a body of 2 MiB" {
  with_server(() => {
    (eve, definition) = (hire("eve", :engineer), bare("mart", ["a"]))
    largest = definition + " ".repeat((2 << 20) - definition.size)
    expect eve.put("/lineage", largest).status() == 200
    expect eve.put("/lineage", largest + " ").status() == 413
    expect eve.post("/links", " ".repeat(65_537)).status() == 413
  })
}
