// The columns and links that a definition registers. The rest of what it does is tested in
// consequences.tests, unlisted.tests and definition_races.tests.
import json
import keys
import sql
import server/scenarios
import ./lineage { Kind }
import ./scenes {
  From, Table, admin, column_id, define, expect_bad_field, hire, listed, post_column, retire,
  with_server,
}
import ./tables { bare, counts, deploy_mart, field, from_m, m, mart, mask, names_in, raw, with_raw }

with scenarios, keys.Keys, keys.KeyChecks = scenes.server_keys()

// ## Columns

test "unknown columns are registered, and the table's others are named" {
  with_server(() => {
    eve = hire("eve", :engineer)
    for name in ["z", "Known", "gone", "back", "a"] { _ = post_column(eve, "mart", name) }
    for name in ["gone", "back"] { retire(eve, column_id("mart", name)) }

    _ = post_column(eve, "other", "new")
    reply = define(eve, bare("MART", ["new", "KNOWN", "back"]))
    expect reply.json_at("added_columns") == `["new","back"]`
    expect reply.json_at("not_listed") == `["z","a"]`
    expect names_in("mart") == ["z", "Known", "gone", "back", "a", "new", "back"]
    expect define(eve, bare("mart", ["back", "new"])).json_at("added_columns") == "[]"
  })
}

test "a dry run saves nothing, not even its idempotency key" {
  with_server(() => {
    eve = hire("eve", :engineer).with_header("idempotency-key", "k")
    definition = bare("mart", ["a"])
    tried = scenes.try_out(eve, definition)
    expect tried.json_at("added_columns") == `["a"]` and names_in("mart").is_empty()

    for _ in 0..2 { expect scenes.deploy(eve, definition).body == tried.body }

    expect names_in("mart") == ["a"]
  })
}

test "only an engineer sends a definition, even as a dry run" {
  with_server(() => {
    for other in [hire("ann", :analyst), hire("sam", :steward), admin()] {
      expect define(other, bare("mart", ["a"])).status() == 403
    }
  })
}

test "a column that can't be registered gets a 400 that names the field" {
  with_server(() => {
    eve = hire("eve", :engineer)
    expect_bad_field(define(eve, bare("mart", ["hash", "total", "HASH"])), "columns[2].name")
    expect_bad_field(define(eve, bare("mart", ["μισθος", "ΜΙΣΘΟΣ"])), "columns[1].name")
    expect_bad_field(define(eve, bare("mart", ["\u{feff}hash", "total"])), "columns[0].name")
    expect_bad_field(define(eve, bare("mart", ["hash", "a\u{0}b"])), "columns[1].name")
    expect_bad_field(define(eve, bare("\u{feff}mart", ["hash"])), "table_name")
    expect_bad_field(define(eve, bare("mart", [])), "columns")
    expect_bad_field(define(eve, bare("mart", List.filled_by(1_001, at => "c{at}"))), "columns")
    expect eve.get("/columns").int_at("items.size") == 0
  })
}

const old_names: Sql = """
  insert into warehouse_column (table_name, name)
  values ('staff', 'μισθος'), ('staff', 'ΜΙΣΘΟΣ'), (chr(65279) || 't', chr(65279) || 'email')
  """

test "an old name with a format character matches, and one with two spellings doesn't" {
  scenes.with_old_rows([old_names], () => {
    eve = hire("eve", :engineer)
    expect define(eve, bare("\u{feff}T", ["\u{feff}EMAIL"])).json_at("added_columns") == "[]"
    expect_bad_field(define(eve, bare("staff", ["age", "μισθος"])), "columns[1].name")
    expect define(eve, bare("staff", ["age"])).json_at("not_listed") == `["μισθος","ΜΙΣΘΟΣ"]`
  })
}

test "only this route takes a body of 2 MiB" {
  with_server(() => {
    (eve, definition) = (hire("eve", :engineer), json.encode(bare("mart", ["a"])))
    largest = definition + " ".repeat((2 << 20) - definition.size)
    expect eve.put("/lineage", largest).status() == 200
    expect eve.put("/lineage", largest + " ").status() == 413
    expect eve.post("/links", " ".repeat(65_537)).status() == 413
  })
}

// ## Links

test "a table is defined once, however often it's sent" {
  with_raw(team => {
    tried = scenes.try_out(team.eve, mart())
    expect tried.body
      == `{"added_columns":["hash","total"],"retired":[],"not_listed":[],`
        + `"links":{"added":4,"removed":0,"unchanged":0},"kept_labels":[],`
        + `"reports":[],"totals":{"affected":0,"newly_exposed":0}}`
    expect names_in("mart").is_empty() and admin().get("/links").int_at("items.size") == 0

    expect scenes.deploy(team.eve, mart()).body == tried.body
    sensitivity = admin().get("/columns/{column_id("mart", "hash")}/sensitivity")
    expect sensitivity.json_at("labels") == `["pii"]`

    before = admin().get("/links").body
    again = define(team.eve, mart())
    expect again.json_at("added_columns") == "[]" and counts(again) == "0/0/4"
    expect admin().get("/links").body == before
  })
}

test "a link that's given again stays as it is, and so do those of an unlisted column" {
  with_raw(team => {
    deploy_mart(team)
    before = mask().body
    var respelled = Table { ..mart(), table_name: "MART" }
    respelled.columns[0] = field("HASH", [raw("email", :masked)])
    respelled.columns[1].sources.push(raw("active", :filters))
    same = define(team.eve, respelled)
    expect counts(same) == "0/0/4" and same.json_at("reports") == "[]"
    expect mask().body == before and mask().text_at("items.0.note") == "sha256"
    expect mask().int_at("items.0.approved_by") == scenes.id_of(team.sam)

    reply = define(team.eve, Table { ..mart(), columns: mart().columns[..1] })
    expect reply.json_at("not_listed") == `["total"]` and counts(reply) == "0/0/2"
    expect listed(admin().get("/columns/{column_id("raw", "price")}/impact"), "report.name")
      == ["R1"]
  })
}

test "a link that's given twice counts as first given" {
  with_raw(team => {
    noted =
      ["first", "second", "third", "fourth"].map(note => From { ..raw("active", :joins), note })
    twice = Table { ..m([field("a", noted[..2]), field("b", [])]), row_sources: noted[2..] }
    expect counts(define(team.eve, twice)) == "2/0/0"
    expect listed(admin().get("/links"), "note") == ["first", "third"]

    expect counts(define(team.eve, m([field("a", [raw("ACTIVE", :joins), noted[1]])]))) == "0/0/1"
    expect counts(define(team.eve, m([field("a", [From { ..noted[0], note: "" }])]))) == "1/1/0"
  })
}

test "a listed column may be a source before it's registered, even its own" {
  with_raw(team => {
    key = from_m("B", :joins)
    reply = define(team.eve, Table {
      ..m([field("a", [from_m("b")]), field("b", [])]),
      row_sources: [key],
    })

    expect counts(reply) == "3/0/0"
    expect listed(admin().get("/links?from_column={column_id("m", "b")}"), "to_column")
      == ["a", "a", "b"].map(name => "{column_id("m", name)}")
  })
}

test "a source that can't be linked gets a 400 that names the field, and nothing is saved" {
  with_raw(team => {
    retire(team.eve, post_column(team.eve, "raw", "old").int_at("id"))
    for name in ["unknown", "old"] {
      var changed = mart()
      changed.columns[1].sources = [raw(name)]
      expect_bad_field(define(team.eve, changed), "columns[1].sources[0]")
      changed = Table { ..mart(), row_sources: [raw("price", :joins), raw(name, :joins)] }
      expect_bad_field(define(team.eve, changed), "row_sources[1]")
    }

    for kind in [Kind.copied, Kind.summarized, Kind.masked] {
      copying = Table { ..mart(), row_sources: [raw("active", kind)] }
      expect_bad_field(define(team.eve, copying), "row_sources[0].kind")
    }

    with_nul = m([field("a", [From { ..raw("price"), note: "a\u{0}" }])])
    expect_bad_field(define(team.eve, with_nul), "columns[0].sources[0].note")
    expect names_in("mart").is_empty() and admin().get("/links").int_at("items.size") == 0
  })
}

test "a source may have a format character, but not two spellings" {
  scenes.with_old_rows([old_names], () => {
    eve = hire("eve", :engineer)
    marked = From { table_name: "\u{feff}t", name: "\u{feff}email", kind: :copied }
    twin = From { table_name: "staff", name: "μισθος", kind: :joins }
    expect_bad_field(define(eve, m([field("a", [marked, twin])])), "columns[0].sources[1]")
    expect_bad_field(
      define(eve, Table { ..bare("m", ["a"]), row_sources: [twin] }),
      "row_sources[0]",
    )
    expect counts(define(eve, m([field("a", [marked])]))) == "1/0/0"
  })
}
