import json
import keys
import random
import sql
import tasks
import server/scenarios { Reply, TestClient }
import ./lineage { Kind }
import ./scenes {
  Table, From, admin, column_id, define, expect_bad_field, hire, listed, own_labels, post_column,
  retire, with_server,
}
import ./tables {
  Team, bare, counts, field, from_m, is_retired, just_a, m, names_in, of_reports, raw, removals_of,
  retired_and_left, with_m, with_raw,
}

with scenarios, keys.Keys, keys.KeyChecks = scenes.server_keys()

// ## Columns

test "unknown columns are registered, and the table's others are named" {
  with_server(() => {
    eve = hire("eve", :engineer)
    for name in ["z", "Known", "gone", "back", "a"] { _ = post_column(eve, "mart", name) }
    for name in ["gone", "back"] { retire(eve, column_id("mart", name)) }

    _ = post_column(eve, "other", "new")
    reply = define(eve, bare("MART", ["new", "KNOWN", "back"]))
    expect reply.json_at("added_columns") == `["new","back"]`
    expect reply.json_at("not_listed") == `["z","a"]`
    expect names_in("mart") == ["z", "Known", "gone", "back", "a", "new", "back"]
    expect define(eve, bare("mart", ["back", "new"])).json_at("added_columns") == "[]"
  })
}

test "a dry run saves nothing, not even its idempotency key" {
  with_server(() => {
    eve = hire("eve", :engineer).with_header("idempotency-key", "k")
    definition = bare("mart", ["a"])
    tried = scenes.try_out(eve, definition)
    expect tried.json_at("added_columns") == `["a"]` and names_in("mart").is_empty()

    for _ in 0..2 { expect scenes.deploy(eve, definition).body == tried.body }

    expect names_in("mart") == ["a"]
  })
}

test "only an engineer sends a definition, even as a dry run" {
  with_server(() => {
    for other in [hire("ann", :analyst), hire("sam", :steward), admin()] {
      expect define(other, bare("mart", ["a"])).status() == 403
    }
  })
}

test "a column that can't be registered gets a 400 that names the field" {
  with_server(() => {
    eve = hire("eve", :engineer)
    expect_bad_field(define(eve, bare("mart", ["hash", "total", "HASH"])), "columns[2].name")
    expect_bad_field(define(eve, bare("mart", ["μισθος", "ΜΙΣΘΟΣ"])), "columns[1].name")
    expect_bad_field(define(eve, bare("mart", ["\u{feff}hash", "total"])), "columns[0].name")
    expect_bad_field(define(eve, bare("mart", ["hash", "a\u{0}b"])), "columns[1].name")
    expect_bad_field(define(eve, bare("\u{feff}mart", ["hash"])), "table_name")
    expect_bad_field(define(eve, bare("mart", [])), "columns")
    expect_bad_field(define(eve, bare("mart", List.filled_by(1_001, at => "c{at}"))), "columns")
    expect eve.get("/columns").int_at("items.size") == 0
  })
}

const old_names: Sql = """
  insert into warehouse_column (table_name, name)
  values ('staff', 'μισθος'), ('staff', 'ΜΙΣΘΟΣ'), (chr(65279) || 't', chr(65279) || 'email')
  """

test "an old name with a format character matches, and one with two spellings doesn't" {
  scenes.with_old_rows([old_names], () => {
    eve = hire("eve", :engineer)
    expect define(eve, bare("\u{feff}T", ["\u{feff}EMAIL"])).json_at("added_columns") == "[]"
    expect_bad_field(define(eve, bare("staff", ["age", "μισθος"])), "columns[1].name")
    expect define(eve, bare("staff", ["age"])).json_at("not_listed") == `["μισθος","ΜΙΣΘΟΣ"]`
  })
}

test "only this route takes a body of 2 MiB" {
  with_server(() => {
    (eve, definition) = (hire("eve", :engineer), json.encode(bare("mart", ["a"])))
    largest = definition + " ".repeat((2 << 20) - definition.size)
    expect eve.put("/lineage", largest).status() == 200
    expect eve.put("/lineage", largest + " ").status() == 413
    expect eve.post("/links", " ".repeat(65_537)).status() == 413
  })
}

// ## Links

// A table with a mask, a summary and a filter, all from the columns that `with_raw` starts with.
fn mart() -> Table {
  Table {
    table_name: "mart",
    columns: [
      field("hash", [From { ..raw("email", :masked), note: "sha256" }]),
      field("total", [raw("price", :summarized)]),
    ],
    row_sources: [raw("active", :filters)],
  }
}

fn mask() -> Reply { admin().get("/links?kind=masked") }

// Defines mart, approves its mask, and has Ann's R1 copy mart.total and her R2 copy mart.hash.
fn deploy_mart(team: Team) {
  expect define(team.eve, mart()).status() == 200
  expect scenes.approve(team.sam, mask().int_at("items.0.id")).status() == 200
  _ = scenes.report_on(team.ann, "R1", column_id("mart", "total"), :copied)
  _ = scenes.report_on(team.ann, "R2", column_id("mart", "hash"), :copied)
}

test "a table is defined once, however often it's sent" {
  with_raw(team => {
    tried = scenes.try_out(team.eve, mart())
    expect tried.body
      == `{"added_columns":["hash","total"],"retired":[],"not_listed":[],`
        + `"links":{"added":4,"removed":0,"unchanged":0},"kept_labels":[],`
        + `"reports":[],"totals":{"affected":0,"newly_exposed":0}}`
    expect names_in("mart").is_empty() and admin().get("/links").int_at("items.size") == 0

    expect scenes.deploy(team.eve, mart()).body == tried.body
    sensitivity = admin().get("/columns/{column_id("mart", "hash")}/sensitivity")
    expect sensitivity.json_at("labels") == `["pii"]`

    before = admin().get("/links").body
    again = define(team.eve, mart())
    expect again.json_at("added_columns") == "[]" and counts(again) == "0/0/4"
    expect admin().get("/links").body == before
  })
}

test "a link that's given again stays as it is, and so do those of an unlisted column" {
  with_raw(team => {
    deploy_mart(team)
    before = mask().body
    var respelled = Table { ..mart(), table_name: "MART" }
    respelled.columns[0] = field("HASH", [raw("email", :masked)])
    respelled.columns[1].sources.push(raw("active", :filters))
    same = define(team.eve, respelled)
    expect counts(same) == "0/0/4" and same.json_at("reports") == "[]"
    expect mask().body == before and mask().text_at("items.0.note") == "sha256"
    expect mask().int_at("items.0.approved_by") == scenes.id_of(team.sam)

    reply = define(team.eve, Table { ..mart(), columns: mart().columns[..1] })
    expect reply.json_at("not_listed") == `["total"]` and counts(reply) == "0/0/2"
    expect listed(admin().get("/columns/{column_id("raw", "price")}/impact"), "report.name")
      == ["R1"]
  })
}

test "a link that's given twice counts as first given" {
  with_raw(team => {
    noted =
      ["first", "second", "third", "fourth"].map(note => From { ..raw("active", :joins), note })
    twice = Table { ..m([field("a", noted[..2]), field("b", [])]), row_sources: noted[2..] }
    expect counts(define(team.eve, twice)) == "2/0/0"
    expect listed(admin().get("/links"), "note") == ["first", "third"]

    expect counts(define(team.eve, m([field("a", [raw("ACTIVE", :joins), noted[1]])]))) == "0/0/1"
    expect counts(define(team.eve, m([field("a", [From { ..noted[0], note: "" }])]))) == "1/1/0"
  })
}

test "a listed column may be a source before it's registered, even its own" {
  with_raw(team => {
    key = from_m("B", :joins)
    reply = define(team.eve, Table {
      ..m([field("a", [from_m("b")]), field("b", [])]),
      row_sources: [key],
    })

    expect counts(reply) == "3/0/0"
    expect listed(admin().get("/links?from_column={column_id("m", "b")}"), "to_column")
      == ["a", "a", "b"].map(name => "{column_id("m", name)}")
  })
}

test "a source that can't be linked gets a 400 that names the field, and nothing is saved" {
  with_raw(team => {
    retire(team.eve, post_column(team.eve, "raw", "old").int_at("id"))
    for name in ["unknown", "old"] {
      var changed = mart()
      changed.columns[1].sources = [raw(name)]
      expect_bad_field(define(team.eve, changed), "columns[1].sources[0]")
      changed = Table { ..mart(), row_sources: [raw("price", :joins), raw(name, :joins)] }
      expect_bad_field(define(team.eve, changed), "row_sources[1]")
    }

    for kind in [Kind.copied, Kind.summarized, Kind.masked] {
      copying = Table { ..mart(), row_sources: [raw("active", kind)] }
      expect_bad_field(define(team.eve, copying), "row_sources[0].kind")
    }

    with_nul = m([field("a", [From { ..raw("price"), note: "a\u{0}" }])])
    expect_bad_field(define(team.eve, with_nul), "columns[0].sources[0].note")
    expect names_in("mart").is_empty() and admin().get("/links").int_at("items.size") == 0
  })
}

test "a source may have a format character, but not two spellings" {
  scenes.with_old_rows([old_names], () => {
    eve = hire("eve", :engineer)
    marked = From { table_name: "\u{feff}t", name: "\u{feff}email", kind: :copied }
    twin = From { table_name: "staff", name: "μισθος", kind: :joins }
    expect_bad_field(define(eve, m([field("a", [marked, twin])])), "columns[0].sources[1]")
    expect_bad_field(
      define(eve, Table { ..bare("m", ["a"]), row_sources: [twin] }),
      "row_sources[0]",
    )
    expect counts(define(eve, m([field("a", [marked])]))) == "1/0/0"
  })
}

// ## Labels and dependencies

test "a column keeps a label only if the resulting links don't bring it" {
  with_raw(team => {
    _ = define(team.eve, m([field("a", [raw("email")]), field("b", [from_m("a")])]))
    swapped = define(team.eve, m([field("b", [raw("email")]), field("a", [from_m("b")])]))
    expect counts(swapped) == "2/2/0" and swapped.json_at("kept_labels") == "[]"

    cut = define(team.eve, m([field("B", []), field("a", [from_m("b")])]))
    expect counts(cut) == "0/1/1"
      and cut.json_at("kept_labels") == `[{"name":"b","labels":["pii"]}]`
    expect own_labels(column_id("m", "b")) == `["pii"]` and own_labels(column_id("m", "a")) == "[]"
  })
}

test "labels are judged before any are kept, and if they don't fit nothing is saved" {
  is_full = each(false, true)
  with_raw(team => {
    _ = define(team.eve, m([field("a", [raw("email")]), field("b", [raw("email"), from_m("a")])]))
    others = List.filled_by(if is_full { 20 } else { 19 }, at => "tag-{at}")
    _ = scenes.set_labels(team.sam, column_id("m", "b"), others.map(label => label[..]))

    reply = define(team.eve, m([field("a", []), field("b", [from_m("a")]), field("c", [])]))
    if is_full {
      expect reply.status() == 409 and reply.text_at("code") == "quota"
      expect names_in("m") == ["a", "b"] and own_labels(column_id("m", "a")) == "[]"
      expect admin().get("/links").int_at("items.size") == 3
    } else {
      expect reply.json_at("kept_labels")
        == `[{"name":"a","labels":["pii"]},{"name":"b","labels":["pii"]}]`
      expect own_labels(column_id("m", "b")) == json.encode((others + ["pii"]).sorted())
    }
  })
}

test "only the result may not rest on a retired column, and an open removal asks new dependents" {
  with_raw(team => {
    old_x = post_column(team.eve, "old", "x").int_at("id")
    _ = define(team.eve, bare("m", ["a", "b"]))
    _ = scenes.link_columns(team.eve, old_x, :copied, column_id("m", "a"))
    retire(team.eve, old_x)
    _ = scenes.report_on(team.ann, "R", column_id("m", "b"), :copied)
    refused = define(team.eve, m([field("b", [from_m("a")])]))
    expect refused.status() == 409 and refused.text_at("code") == "column_retired"

    removal = "/removals/{scenes.propose(team.eve, column_id("raw", "price")).int_at("id")}"
    mended = m([field("b", [from_m("a")]), field("a", [raw("price")])])
    expect counts(scenes.try_out(team.eve, mended)) == "2/1/0"
    expect admin().get(removal).json_at("owners") == "[]"

    expect counts(scenes.deploy(team.eve, mended)) == "2/1/0"
    expect admin().get(removal).json_at("owners")
      == `[{"id":4,"name":"ann","reports":1,"has_signed":false}]`
  })
}

// ## The reports that it affects

test "a mask with another note needs a new approval, and the reply says whom that exposes" {
  with_raw(team => {
    deploy_mart(team)
    var changed = Table { ..mart(), row_sources: [] }
    changed.columns[0].sources[0].note = "first five letters"
    tried = scenes.try_out(team.eve, changed)
    expect counts(tried) == "1/3/1" and tried.json_at("kept_labels") == "[]"
    expect tried.json_at("totals") == `{"affected":2,"newly_exposed":1}`
    expect of_reports(tried, "report.name") == [`"R2"`, `"R1"`]
    expect of_reports(tried, "newly_exposes") == [`["pii"]`, "[]"]
    for at, name in ["hash", "total"] {
      shown = admin().get("/columns/{column_id("mart", name)}/impact")
      expect tried.json_at("reports.{at}.report") == shown.json_at("items.0.report")
      expect tried.json_at("reports.{at}.path") == shown.json_at("items.0.path")
      expect tried.int_at("reports.{at}.path.size") == 1
    }

    expect admin().get("/exposures").int_at("items.size") == 0

    expect scenes.deploy(team.eve, changed).body == tried.body
    expect listed(admin().get("/exposures"), "report.name") == ["R2"]
    _ = scenes.approve(team.sam, mask().int_at("items.0.id"))
    expect admin().get("/exposures").int_at("items.size") == 0
    expect listed(admin().get("/links?removed=true"), "removed_by") == ["2", "2", "2"]
  })
}

test "a kept label is newly exposed where a new link takes it, and only there" {
  with_raw(team => {
    _ = define(team.eve, m([field("a", [raw("email")]), field("b", [])]))
    for name in ["a", "b"] {
      _ = scenes.report_on(team.ann, name, column_id("m", name), :copied)
    }

    archived = scenes.report_on(team.ann, "old", column_id("m", "b"), :copied)
    _ = scenes.set_status(team.ann, archived, "archived")
    reply = define(team.eve, m([field("a", []), field("b", [from_m("a")])]))
    expect of_reports(reply, "report.name") == [`"b"`, `"a"`]
    expect of_reports(reply, "newly_exposes") == [`["pii"]`, "[]"]
  })
}

test "a label that already got to a report another way isn't newly exposed" {
  with_raw(team => {
    _ = define(team.eve, bare("m", ["a"]))
    report = scenes.report_on(team.ann, "R", column_id("m", "a"), :copied)
    _ = scenes.link_report(team.ann, column_id("raw", "email"), :summarized, report)
    _ = scenes.set_labels(team.sam, column_id("raw", "price"), ["pii", "pay", "gdpr"])
    reply = define(team.eve, m([field("a", [raw("price")])]))
    expect of_reports(reply, "newly_exposes") == [`["gdpr","pay"]`]
  })
}

// Column 1 leads to column 5,000 by a chain of links, and three reports copy that.
const long_chain: Sql = """
  insert into warehouse_column (table_name, name) select 'm', 'c' || n from generate_series(1, 5000) n;
  insert into report (name, owner_id, status) select 'R' || n, 1, 'live' from generate_series(1, 3) n;
  insert into link (from_column, to_column, to_report, kind, note, registered_by)
    select n, n + 1, null, 'copied', '', 1 from generate_series(1, 4999) n
    union all select 5000, null, n, 'copied', '', 1 from generate_series(1, 3) n
  """

test "the list of reports ends early once its paths have 10,000 links" {
  set_time_limit(120s)
  scenes.with_rows([long_chain], () => {
    looped = m([field("c1", [from_m("c1", :filters)])])
    reply = scenes.deploy(hire("eve", :engineer), looped)
    expect reply.int_at("reports.size") == 2 and reply.int_at("reports.1.path.size") == 5_000
    expect reply.int_at("totals.affected") == 3 and not reply.contains(`"next"`)
  })
}

// ## Retiring unlisted columns

fn expect_nothing_retired() {
  expect admin().get("/removals").int_at("items.size") == 0
  expect not admin().get("/columns").contains("retired_at")
}

test "a definition retires nothing unless it's asked to" {
  with_m(team => {
    for retire_unlisted in [some(false), none] {
      expect retired_and_left(define(team.eve, Table { ..just_a(), retire_unlisted }))
        == `[] ["b","c"]`
    }

    refused = team.eve.put("/lineage", json.encode(just_a()).replace("true", `"yes"`))
    expect_bad_field(refused, "retire_unlisted")
    expect_nothing_retired()
  })
}

test "unused columns are retired once, each by a completed removal, and keep their links" {
  with_m(team => {
    tried = scenes.try_out(team.eve, just_a())
    expect retired_and_left(tried) == `["b","c"] []` and counts(tried) == "0/0/1"
    expect_nothing_retired()

    expect scenes.deploy(team.eve, just_a()).body == tried.body
    expect ["a", "b", "c"].map(name => is_retired(name)) == [false, true, true]
    for name in ["b", "c"] {
      shown = removals_of(name)
      expect listed(shown, "status") == ["completed"] and shown.contains("closed_at")
      expect shown.text_at("items.0.reason") == "not in the table's definition"
      expect shown.int_at("items.0.proposed_by") == scenes.id_of(team.eve)
      expect shown.int_at("items.0.closed_by") == scenes.id_of(team.eve)
    }

    expect retired_and_left(define(team.eve, just_a())) == "[] []"
    expect admin().get("/removals").int_at("items.size") == 2

    old_b = column_id("m", "b")
    expect admin().get("/columns/{old_b}/sensitivity").json_at("labels") == `["pii"]`
    expect define(team.eve, bare("m", ["a", "b"])).json_at("added_columns") == `["b"]`
    expect column_id("m", "b") != old_b
  })
}

test "a column that a live report filters on stays until that's archived" {
  with_m(team => {
    report = scenes.report_on(team.ann, "R", column_id("m", "b"), :filters)
    expect retired_and_left(define(team.eve, just_a())) == `["c"] ["b"]`
    expect removals_of("b").int_at("items.size") == 0 and not is_retired("b")

    _ = scenes.set_status(team.ann, report, "archived")
    expect retired_and_left(define(team.eve, just_a())) == `["b"] []`
    refused = scenes.set_status(team.ann, report, "live")
    expect refused.status() == 409 and refused.text_at("code") == "column_retired"
  })
}

test "a column stays while another table's depends on it, at any depth" {
  with_m(team => {
    _ = scenes.deploy(team.eve, m([field("c", [from_m("b")])]))
    joined = [field("z", [from_m("c", :joins)])]
    _ = scenes.deploy(team.eve, Table { table_name: "other", columns: joined })
    expect retired_and_left(define(team.eve, just_a())) == `[] ["b","c"]`

    _ = scenes.deploy(team.eve, bare("other", ["z"]))
    expect retired_and_left(define(team.eve, just_a())) == `["b","c"] []`
  })
}

test "whether a column is unused goes by the resulting links" {
  with_m(team => {
    from_b = m([field("a", [from_m("b")])])
    _ = scenes.deploy(team.eve, from_b)
    _ = scenes.report_on(team.ann, "R", column_id("m", "a"), :copied)

    expect retired_and_left(define(team.eve, Table { ..from_b, retire_unlisted: true }))
      == `["c"] ["b"]`

    reply = define(team.eve, just_a())
    expect counts(reply) == "1/1/0" and retired_and_left(reply) == `["b"] []`
    expect of_reports(reply, "report.name") == [`"R"`]
    expect of_reports(reply, "newly_exposes") == ["[]"]
  })
}

test "a column's open removal is completed, and keeps its reason and proposer" {
  with_m(team => {
    other = hire("ed", :engineer)
    proposal = json.object().put("column_id", column_id("m", "b")).put("reason", "unused")
    id = other.post("/removals", proposal.finish()).text_at("id")
    expect retired_and_left(define(team.eve, just_a())) == `["b","c"] []`

    shown = removals_of("b")
    expect listed(shown, "id") == [id] and listed(shown, "status") == ["completed"]
    expect shown.text_at("items.0.reason") == "unused"
    expect shown.int_at("items.0.proposed_by") == scenes.id_of(other)
    expect shown.int_at("items.0.closed_by") == scenes.id_of(team.eve)
  })
}

test "only the table's own columns are retired, and are named as they were registered" {
  with_m(team => {
    for table_name in ["M", "m.b"] { _ = post_column(team.eve, table_name, "Ab") }

    reply = define(team.eve, Table { ..bare("M", ["B", "new"]), retire_unlisted: true })
    expect retired_and_left(reply) == `["a","c","Ab"] []`
    expect listed(admin().get("/removals"), "column_id")
      == ["a", "c", "Ab"].map(name => "{column_id("m", name)}")
  })
}

test "a retired column doesn't keep its source in use, but one that's made from it does" {
  with_m(team => {
    [old_x, old_y, z] = ["x", "y", "z"].map(name => scenes.add_column(team.eve, name))
      else panic("there are three names")
    for (from, to) in [(column_id("m", "b"), old_x), (column_id("m", "c"), old_y), (old_y, z)] {
      _ = scenes.link_columns(team.eve, from, :copied, to)
    }

    for column in [old_x, old_y] { retire(team.eve, column) }

    expect retired_and_left(define(team.eve, just_a())) == `["b"] ["c"]`
  })
}

test "an unused column stays until its open removal is signed off" {
  is_archived = each(false, true)
  with_m(team => {
    _ = scenes.deploy(team.eve, m([field("a", [from_m("b")]), field("b", [from_m("c")])]))
    report = scenes.report_on(team.ann, "R", column_id("m", "a"), :copied)
    removal = scenes.propose(team.eve, column_id("m", "b")).int_at("id")
    if is_archived { _ = scenes.set_status(team.ann, report, "archived") }

    expect retired_and_left(define(team.eve, just_a())) == `[] ["b","c"]`
    expect listed(removals_of("b"), "status") == ["open"] and not is_retired("b")

    _ = scenes.sign(team.ann, removal)
    expect retired_and_left(define(team.eve, just_a())) == `["b","c"] []`
    expect listed(removals_of("b"), "status") == ["completed"]
  })
}

test "a column that lacks a sign-off holds back its source, so the report can come back" {
  with_m(team => {
    joined = from_m("b", :joins)
    _ = scenes.deploy(team.eve, m([field("c", [joined]), field("d", [raw("email")])]))
    report = scenes.report_on(team.ann, "R", column_id("m", "c"), :copied)
    removal = scenes.propose(team.eve, column_id("m", "c")).int_at("id")
    _ = scenes.set_status(team.ann, report, "archived")
    expect retired_and_left(define(team.eve, just_a())) == `["d"] ["b","c"]`
    expect removals_of("b").int_at("items.size") == 0
    expect scenes.set_status(team.ann, report, "live").status() == 200

    _ = scenes.set_status(team.ann, report, "archived")
    _ = scenes.sign(team.ann, removal)
    expect retired_and_left(define(team.eve, just_a())) == `["b","c"] []`
  })
}

test "whatever her report is made from, an owner who hasn't signed can bring it back" (seed: u32) {
  set_time_limit(120s)
  with_m(team => {
    var rng = random.new(seed)
    names = List.filled_by(8, at => "c{at}")
    columns = names.map(name => field(name, List.filled_by(1 + rng.below(2), _ => {
      from_m(names[rng.below(names.size)], Kind.all[rng.below(5)])
    })))

    _ = scenes.deploy(team.eve, m(columns))

    held = column_id("m", names[rng.below(names.size)])
    report = scenes.report_on(team.ann, "R", held, :copied)
    needed = names.filter(name => {
      admin().get("/columns/{column_id("m", name)}/impact").int_at("items.size") == 1
    })

    _ = scenes.propose(team.eve, held)
    _ = scenes.set_status(team.ann, report, "archived")
    reply = define(team.eve, just_a())
    expect scenes.set_status(team.ann, report, "live").status() == 200
    expect reply.json_at("not_listed") == json.encode(needed)
  })
}

test "withdrawing a proposal doesn't let a definition spare a live report's owner" {
  (had_signed, is_archived) = (each(false, true), each(false, true))
  with_m(team => {
    _ = scenes.deploy(team.eve, m([field("a", [from_m("b")])]))
    report = scenes.report_on(team.ann, "R", column_id("m", "a"), :copied)
    first = scenes.propose(team.eve, column_id("m", "b")).int_at("id")
    if had_signed { _ = scenes.sign(team.ann, first) }

    _ = scenes.withdraw(team.eve, first)
    expect retired_and_left(define(team.eve, just_a())) == `["c"] ["b"]`
    expect listed(removals_of("b"), "status") == ["withdrawn"]

    if is_archived {
      _ = scenes.set_status(team.ann, report, "archived")
    } else {
      _ = scenes.sign(team.ann, scenes.propose(team.eve, column_id("m", "b")).int_at("id"))
    }

    expect retired_and_left(define(team.eve, just_a())) == `["b"] []`
    expect listed(removals_of("b"), "status") == ["withdrawn", "completed"]
  })
}

test "a definition that's refused retires nothing" {
  with_m(team => {
    _ = scenes.set_labels(
      team.sam,
      column_id("m", "a"),
      List.filled_by(20, at => "tag-{at}").map(label => label[..]),
    )
    refused = define(team.eve, Table { ..bare("m", ["a"]), retire_unlisted: true })
    expect refused.status() == 409 and refused.text_at("code") == "quota"
    expect_nothing_retired()
  })
}

// ## Registering a retired column again

test "a column that's retired and listed again has its own labels, and they flow" {
  with_m(team => {
    old_b = column_id("m", "b")
    _ = scenes.set_labels(team.sam, old_b, ["pay"])
    _ = scenes.report_on(team.ann, "R", column_id("m", "a"), :copied)
    expect retired_and_left(define(team.eve, just_a())) == `["b","c"] []`

    reply = define(team.eve, m([field("a", [raw("email"), from_m("B")]), field("B", [])]))
    expect reply.json_at("added_columns") == `["B"]` and reply.json_at("kept_labels") == "[]"
    expect of_reports(reply, "report.name") == [`"R"`]
    expect of_reports(reply, "newly_exposes") == [`["pay"]`]
    expect column_id("m", "B") != old_b and own_labels(column_id("m", "B")) == `["pay"]`

    exposures = admin().get("/exposures?label=pay")
    expect listed(exposures, "report.name") == ["R"] and listed(exposures, "path.0.from") == ["m.B"]
  })
}

test "a new column has the labels of its latest retired namesake, and of no other column" {
  with_m(team => {
    first = column_id("m", "b")
    _ = scenes.set_labels(team.sam, first, ["pay"])
    _ = scenes.deploy(team.eve, just_a())
    second = post_column(team.eve, "M", "b")
    expect second.status() == 201 and second.json_at("labels") == `["pay"]`
    expect post_column(team.eve, "m", "c").json_at("labels") == "[]"
    expect post_column(team.eve, "other", "b").json_at("labels") == "[]"

    _ = scenes.set_labels(team.sam, second.int_at("id"), [])
    expect admin().get("/columns/{first}").json_at("labels") == `["pay"]`
    expect retired_and_left(define(team.eve, just_a())) == `["b","c"] []`
    expect post_column(team.eve, "m", "b").json_at("labels") == "[]"
  })
}

// ## Requests that overlap

// The kinds of the links between columns, which tell these tests' definitions apart.
fn kinds() -> List<Text> { listed(admin().get("/links"), "kind") }

fn all_by(kind: Kind, table_name: Str) -> Table {
  Table { table_name, columns: ["a", "b"].map(name => field(name, [raw("email", kind)])) }
}

test "of two definitions that are sent at once, one follows the other" {
  is_new = each(false, true)
  with_raw(team => {
    if not is_new { _ = scenes.deploy(team.eve, all_by(:joins, "μισθος")) }

    definitions = [all_by(:copied, "μισθος"), all_by(:summarized, "ΜΙΣΘΟΣ")]
    replies = simulate(
      only: [],
      () => tasks.map_index(2, turn => scenes.deploy(team.eve, definitions[turn])),
    )
    expect replies.map(counts).sorted() == [if is_new { "2/0/0" } else { "2/2/0" }, "2/2/0"]
    expect names_in("μισθος") == ["a", "b"]
    expect kinds() == ["copied", "copied"] or kinds() == ["summarized", "summarized"]
  })
}

test "no answer shows part of a definition, or any of a dry run" {
  dry_run = each(false, true)
  with_raw(team => {
    _ = scenes.deploy(team.eve, all_by(:copied, "m"))
    for name in ["a", "b"] {
      _ = scenes.report_on(team.ann, name, column_id("m", name), :copied)
    }

    path = "/columns/{column_id("raw", "email")}/impact"
    before = admin().get(path).body
    replies = simulate(only: [], () => tasks.map_index(3, turn => {
      if turn > 0 { return admin().get(path) }
      scenes.deploy(team.eve, Table { ..all_by(:joins, "m"), dry_run })
    }))

    after = admin().get(path).body
    expect counts(replies[0]) == "2/2/0" and (after == before) == dry_run
    expect replies[1..].all(reply => reply.body == before or reply.body == after)
  })
}

type Rival = retires | proposes | removes_link | adds_link

test "a definition and another write each see all of the other or none" {
  rival = each(Rival.all)
  with_raw(team => {
    _ = scenes.deploy(team.eve, m([
      field("a", [raw("email")]),
      field("b", [raw("email"), from_m("a")]),
    ]))
    (price, b) = (column_id("raw", "price"), column_id("m", "b"))
    report = scenes.report_on(team.ann, "R", b, :copied)
    into_a = admin().get("/links?to_column={column_id("m", "a")}").int_at("items.0.id")
    if rival == :retires { _ = scenes.propose(team.eve, price) }

    replies = simulate(only: [], () => tasks.map_index(2, turn => {
      if turn == 0 {
        return scenes.deploy(team.eve, m([field("b", [from_m("a"), raw("price")])]))
      }

      match rival {
        :retires => scenes.complete(team.eve, 1)
        :proposes => scenes.propose(team.eve, price)
        :removes_link => team.eve.delete("/links/{into_a}")
        :adds_link => scenes.link_columns(team.eve, price, :copied, b)
      }
    }))

    statuses = replies.map(reply => reply.status())
    match rival {
      :retires => expect statuses == [200, 409] or statuses == [400, 200]
      :proposes =>
        expect listed(admin().get("/removals/{replies[1].int_at("id")}/reports"), "name") == ["R"]
      :removes_link => expect statuses == [200, 204]
      :adds_link => expect statuses == [200, if counts(replies[0]) == "1/1/1" { 409 } else { 201 }]
    }

    expect admin().get("/reports/{report}/sensitivity").json_at("labels") == `["pii"]`
  })
}

type User = links_report | links_column | goes_live | defines_other | takes_back

test "when a definition retires a column as it's put to use, only one of them happens" {
  user = each(User.all)
  with_m(team => {
    (b, price) = (column_id("m", "b"), column_id("raw", "price"))
    (live, archived) =
      (scenes.add_report(team.ann, "R"), scenes.report_on(team.ann, "Old", b, :copied))
    if user == :takes_back {
      _ = scenes.sign(team.ann, scenes.propose(team.eve, b).int_at("id"))
    }

    _ = scenes.set_status(team.ann, archived, "archived")
    replies = simulate(only: [], () => tasks.map_index(2, turn => {
      if turn == 0 { return scenes.deploy(team.eve, just_a()) }
      match user {
        :links_report => scenes.link_report(team.ann, b, :filters, live)
        :links_column => scenes.link_columns(team.eve, b, :joins, price)
        :goes_live => scenes.set_status(team.ann, archived, "live")
        :defines_other => scenes.deploy(team.eve, Table {
          table_name: "other",
          columns: [field("z", [from_m("b")])],
        })
        :takes_back => scenes.take_back(team.ann, 1)
      }
    }))

    expect retired_and_left(replies[0])
      == if is_retired("b") { `["b","c"] []` } else { `["c"] ["b"]` }
    if is_retired("b") {
      expect replies[1].status() == if user == :defines_other { 400 } else { 409 }
    } else {
      expect replies[1].status() < 300
    }
  })
}

type Retirer = defines | proposes | completes

test "a column that two requests retire or propose at once gets one removal" {
  retirer = each(Retirer.all)
  with_m(team => {
    b = column_id("m", "b")
    if retirer == :completes { _ = scenes.propose(team.eve, b) }

    replies = simulate(only: [], () => tasks.map_index(2, turn => {
      if turn == 0 { return scenes.deploy(team.eve, just_a()) }
      match retirer {
        :defines => scenes.deploy(team.eve, just_a())
        :proposes => scenes.propose(team.eve, b)
        :completes => scenes.complete(team.eve, 1)
      }
    }))

    (retired, status) = (replies[0].json_at("retired"), replies[1].status())
    match retirer {
      :defines =>
        expect replies.map(reply => reply.json_at("retired")).sorted() == [`["b","c"]`, "[]"]
      :proposes => expect retired == `["b","c"]` and status is 201 | 409
      :completes =>
        expect retired == `["b","c"]` and status == 409 or retired == `["c"]` and status == 200
    }

    for name in ["b", "c"] {
      expect is_retired(name) and listed(removals_of(name), "status") == ["completed"]
    }
  })
}
