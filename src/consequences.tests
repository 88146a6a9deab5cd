// What a definition's new and removed links do to labels, open removals and reports.
import json
import keys
import sql
import server/scenarios
import ./scenes { Table, admin, column_id, define, hire, listed, own_labels, post_column, retire }
import ./tables {
  bare, counts, deploy_mart, field, from_m, m, mart, mask, names_in, of_reports, raw, with_raw,
}

with scenarios, keys.Keys, keys.KeyChecks = scenes.server_keys()

// ## Labels and dependencies

test "a column keeps a label only if the resulting links don't bring it" {
  with_raw(team => {
    _ = define(team.eve, m([field("a", [raw("email")]), field("b", [from_m("a")])]))
    swapped = define(team.eve, m([field("b", [raw("email")]), field("a", [from_m("b")])]))
    expect counts(swapped) == "2/2/0" and swapped.json_at("kept_labels") == "[]"

    cut = define(team.eve, m([field("B", []), field("a", [from_m("b")])]))
    expect counts(cut) == "0/1/1"
      and cut.json_at("kept_labels") == `[{"name":"b","labels":["pii"]}]`
    expect own_labels(column_id("m", "b")) == `["pii"]` and own_labels(column_id("m", "a")) == "[]"
  })
}

test "labels are judged before any are kept, and if they don't fit nothing is saved" {
  is_full = each(false, true)
  with_raw(team => {
    _ = define(team.eve, m([field("a", [raw("email")]), field("b", [raw("email"), from_m("a")])]))
    others = List.filled_by(if is_full { 20 } else { 19 }, at => "tag-{at}")
    _ = scenes.set_labels(team.sam, column_id("m", "b"), others.map(label => label[..]))

    reply = define(team.eve, m([field("a", []), field("b", [from_m("a")]), field("c", [])]))
    if is_full {
      expect reply.status() == 409 and reply.text_at("code") == "quota"
      expect names_in("m") == ["a", "b"] and own_labels(column_id("m", "a")) == "[]"
      expect admin().get("/links").int_at("items.size") == 3
    } else {
      expect reply.json_at("kept_labels")
        == `[{"name":"a","labels":["pii"]},{"name":"b","labels":["pii"]}]`
      expect own_labels(column_id("m", "b")) == json.encode((others + ["pii"]).sorted())
    }
  })
}

test "only the result may not rest on a retired column, and an open removal asks new dependents" {
  with_raw(team => {
    old_x = post_column(team.eve, "old", "x").int_at("id")
    _ = define(team.eve, bare("m", ["a", "b"]))
    _ = scenes.link_columns(team.eve, old_x, :copied, column_id("m", "a"))
    retire(team.eve, old_x)
    _ = scenes.report_on(team.ann, "R", column_id("m", "b"), :copied)
    refused = define(team.eve, m([field("b", [from_m("a")])]))
    expect refused.status() == 409 and refused.text_at("code") == "column_retired"

    removal = "/removals/{scenes.propose(team.eve, column_id("raw", "price")).int_at("id")}"
    mended = m([field("b", [from_m("a")]), field("a", [raw("price")])])
    expect counts(scenes.try_out(team.eve, mended)) == "2/1/0"
    expect admin().get(removal).json_at("owners") == "[]"

    expect counts(scenes.deploy(team.eve, mended)) == "2/1/0"
    expect admin().get(removal).json_at("owners")
      == `[{"id":4,"name":"ann","reports":1,"has_signed":false}]`
  })
}

test "a bad source is refused before a quota, and a quota before a retired column" {
  with_raw(team => {
    _ = scenes.deploy(team.eve, bare("m", ["a", "old"]))
    _ = scenes.deploy(team.eve, m([field("b", [from_m("a")]), field("d", [from_m("old")])]))
    (a, b) = (column_id("m", "a"), column_id("m", "b"))
    others = List.filled_by(20, at => "tag-{at}")
    _ = scenes.set_labels(team.sam, a, ["pii"])
    _ = scenes.set_labels(team.sam, b, others.map(label => label[..]))
    _ = scenes.report_on(team.ann, "R", b, :copied)
    retire(team.eve, column_id("m", "old"))

    joined = m([field("b", [from_m("d", :joins)])])
    over_quota = define(team.eve, joined)
    expect over_quota.status() == 409 and over_quota.text_at("code") == "quota"

    with_unknown = m([field("b", [from_m("d", :joins), from_m("unknown")])])
    scenes.expect_bad_field(define(team.eve, with_unknown), "columns[0].sources[1]")

    _ = scenes.set_labels(team.sam, b, [])
    on_retired = define(team.eve, joined)
    expect on_retired.status() == 409 and on_retired.text_at("code") == "column_retired"
    expect own_labels(b) == "[]"
    expect listed(admin().get("/links?to_column={b}"), "from_column") == ["{a}"]
  })
}

test "a link or a definition asks for a new dependent on each open removal, and undoes no sign-off" {
  by_definition = each(false, true)
  with_raw(team => {
    _ = scenes.deploy(team.eve, bare("m", ["a", "d"]))
    _ = scenes.deploy(team.eve, m([field("b", [from_m("a")]), field("c", [from_m("b")])]))
    [a, b, c, d] =
      ["a", "b", "c", "d"].map(name => column_id("m", name)) else panic("there are four names")
    _ = scenes.report_on(team.ann, "R1", a, :copied)
    _ = scenes.report_on(team.ann, "R2", d, :copied)
    (of_a, of_b) =
      (scenes.propose(team.eve, a).int_at("id"), scenes.propose(team.eve, b).int_at("id"))
    _ = scenes.sign(team.ann, of_a)
    signed_at = admin().get("/removals/{of_a}/reports").text_at("items.0.signed_at")
    scenarios.wait(1s)

    if by_definition {
      expect define(team.eve, m([field("d", [from_m("c", :filters)])])).status() == 200
    } else {
      expect scenes.link_columns(team.eve, c, :filters, d).status() == 201
    }

    (for_a, for_b) =
      (admin().get("/removals/{of_a}/reports"), admin().get("/removals/{of_b}/reports"))
    expect listed(for_a, "name") == ["R1", "R2"] and for_a.text_at("items.0.signed_at") == signed_at
    expect not for_a.json_at("items.1").contains("signed_at")
    expect listed(for_b, "name") == ["R2"] and not for_b.contains("signed_at")
  })
}

// ## The reports that it affects

test "a mask with another note needs a new approval, and the reply says whom that exposes" {
  with_raw(team => {
    deploy_mart(team)
    var changed = Table { ..mart(), row_sources: [] }
    changed.columns[0].sources[0].note = "first five letters"
    tried = scenes.try_out(team.eve, changed)
    expect counts(tried) == "1/3/1" and tried.json_at("kept_labels") == "[]"
    expect tried.json_at("totals") == `{"affected":2,"newly_exposed":1}`
    expect of_reports(tried, "report.name") == [`"R2"`, `"R1"`]
    expect of_reports(tried, "newly_exposes") == [`["pii"]`, "[]"]
    for at, name in ["hash", "total"] {
      shown = admin().get("/columns/{column_id("mart", name)}/impact")
      expect tried.json_at("reports.{at}.report") == shown.json_at("items.0.report")
      expect tried.json_at("reports.{at}.path") == shown.json_at("items.0.path")
      expect tried.int_at("reports.{at}.path.size") == 1
    }

    expect admin().get("/exposures").int_at("items.size") == 0

    expect scenes.deploy(team.eve, changed).body == tried.body
    expect listed(admin().get("/exposures"), "report.name") == ["R2"]
    _ = scenes.approve(team.sam, mask().int_at("items.0.id"))
    expect admin().get("/exposures").int_at("items.size") == 0
    expect listed(admin().get("/links?removed=true"), "removed_by") == ["2", "2", "2"]
  })
}

test "a kept label is newly exposed where a new link takes it, and only there" {
  with_raw(team => {
    _ = define(team.eve, m([field("a", [raw("email")]), field("b", [])]))
    for name in ["a", "b"] {
      _ = scenes.report_on(team.ann, name, column_id("m", name), :copied)
    }

    archived = scenes.report_on(team.ann, "old", column_id("m", "b"), :copied)
    _ = scenes.set_status(team.ann, archived, "archived")
    reply = define(team.eve, m([field("a", []), field("b", [from_m("a")])]))
    expect of_reports(reply, "report.name") == [`"b"`, `"a"`]
    expect of_reports(reply, "newly_exposes") == [`["pii"]`, "[]"]
  })
}

test "a label that already got to a report another way isn't newly exposed" {
  with_raw(team => {
    _ = define(team.eve, bare("m", ["a"]))
    report = scenes.report_on(team.ann, "R", column_id("m", "a"), :copied)
    _ = scenes.link_report(team.ann, column_id("raw", "email"), :summarized, report)
    _ = scenes.set_labels(team.sam, column_id("raw", "price"), ["pii", "pay", "gdpr"])
    reply = define(team.eve, m([field("a", [raw("price")])]))
    expect of_reports(reply, "newly_exposes") == [`["gdpr","pay"]`]
  })
}

// Column 1 leads to column 5,000 by a chain of links, and three reports copy that.
const long_chain: Sql = """
  insert into warehouse_column (table_name, name) select 'm', 'c' || n from generate_series(1, 5000) n;
  insert into report (name, owner_id, status) select 'R' || n, 1, 'live' from generate_series(1, 3) n;
  insert into link (from_column, to_column, to_report, kind, note, registered_by)
    select n, n + 1, null, 'copied', '', 1 from generate_series(1, 4999) n
    union all select 5000, null, n, 'copied', '', 1 from generate_series(1, 3) n
  """

test "the list of reports ends early once its paths have 10,000 links" {
  set_time_limit(120s)
  scenes.with_rows([long_chain], () => {
    looped = m([field("c1", [from_m("c1", :filters)])])
    reply = scenes.deploy(hire("eve", :engineer), looped)
    expect reply.int_at("reports.size") == 2 and reply.int_at("reports.1.path.size") == 5_000
    expect reply.int_at("totals.affected") == 3 and not reply.contains(`"next"`)
  })
}
