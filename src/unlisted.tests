// Definitions that retire the columns that they don't list.
import json
import keys
import random
import server/scenarios
import ./lineage { Kind }
import ./scenes {
  Table, admin, column_id, define, expect_bad_field, hire, listed, post_column, retire,
}
import ./tables {
  bare, counts, field, from_m, is_retired, just_a, m, of_reports, raw, removals_of,
  retired_and_left, with_m,
}

with scenarios, keys.Keys, keys.KeyChecks = scenes.server_keys()

fn expect_nothing_retired() {
  expect admin().get("/removals").int_at("items.size") == 0
  expect not admin().get("/columns").contains("retired_at")
}

test "a definition retires nothing unless it's asked to" {
  with_m(team => {
    for retire_unlisted in [some(false), none] {
      expect retired_and_left(define(team.eve, Table { ..just_a(), retire_unlisted }))
        == `[] ["b","c"]`
    }

    refused = team.eve.put("/lineage", json.encode(just_a()).replace("true", `"yes"`))
    expect_bad_field(refused, "retire_unlisted")
    expect_nothing_retired()
  })
}

test "unused columns are retired once, each by a completed removal, and keep their links" {
  with_m(team => {
    tried = scenes.try_out(team.eve, just_a())
    expect retired_and_left(tried) == `["b","c"] []` and counts(tried) == "0/0/1"
    expect_nothing_retired()

    expect scenes.deploy(team.eve, just_a()).body == tried.body
    expect ["a", "b", "c"].map(name => is_retired(name)) == [false, true, true]
    for name in ["b", "c"] {
      shown = removals_of(name)
      expect listed(shown, "status") == ["completed"] and shown.contains("closed_at")
      expect shown.text_at("items.0.reason") == "not in the table's definition"
      expect shown.int_at("items.0.proposed_by") == scenes.id_of(team.eve)
      expect shown.int_at("items.0.closed_by") == scenes.id_of(team.eve)
    }

    expect retired_and_left(define(team.eve, just_a())) == "[] []"
    expect admin().get("/removals").int_at("items.size") == 2

    old_b = column_id("m", "b")
    expect admin().get("/columns/{old_b}/sensitivity").json_at("labels") == `["pii"]`
    expect define(team.eve, bare("m", ["a", "b"])).json_at("added_columns") == `["b"]`
    expect column_id("m", "b") != old_b
  })
}

test "a column that a live report filters on stays until that's archived" {
  with_m(team => {
    report = scenes.report_on(team.ann, "R", column_id("m", "b"), :filters)
    expect retired_and_left(define(team.eve, just_a())) == `["c"] ["b"]`
    expect removals_of("b").int_at("items.size") == 0 and not is_retired("b")

    _ = scenes.set_status(team.ann, report, "archived")
    expect retired_and_left(define(team.eve, just_a())) == `["b"] []`
    refused = scenes.set_status(team.ann, report, "live")
    expect refused.status() == 409 and refused.text_at("code") == "column_retired"
  })
}

test "a column stays while another table's depends on it, at any depth" {
  with_m(team => {
    _ = scenes.deploy(team.eve, m([field("c", [from_m("b")])]))
    joined = [field("z", [from_m("c", :joins)])]
    _ = scenes.deploy(team.eve, Table { table_name: "other", columns: joined })
    expect retired_and_left(define(team.eve, just_a())) == `[] ["b","c"]`

    _ = scenes.deploy(team.eve, bare("other", ["z"]))
    expect retired_and_left(define(team.eve, just_a())) == `["b","c"] []`
  })
}

test "whether a column is unused goes by the resulting links" {
  with_m(team => {
    from_b = m([field("a", [from_m("b")])])
    _ = scenes.deploy(team.eve, from_b)
    _ = scenes.report_on(team.ann, "R", column_id("m", "a"), :copied)

    expect retired_and_left(define(team.eve, Table { ..from_b, retire_unlisted: true }))
      == `["c"] ["b"]`

    reply = define(team.eve, just_a())
    expect counts(reply) == "1/1/0" and retired_and_left(reply) == `["b"] []`
    expect of_reports(reply, "report.name") == [`"R"`]
    expect of_reports(reply, "newly_exposes") == ["[]"]
  })
}

test "a column's open removal is completed, and keeps its reason and proposer" {
  with_m(team => {
    other = hire("ed", :engineer)
    proposal = json.object().put("column_id", column_id("m", "b")).put("reason", "unused")
    id = other.post("/removals", proposal.finish()).text_at("id")
    expect retired_and_left(define(team.eve, just_a())) == `["b","c"] []`

    shown = removals_of("b")
    expect listed(shown, "id") == [id] and listed(shown, "status") == ["completed"]
    expect shown.text_at("items.0.reason") == "unused"
    expect shown.int_at("items.0.proposed_by") == scenes.id_of(other)
    expect shown.int_at("items.0.closed_by") == scenes.id_of(team.eve)
  })
}

test "only the table's own columns are retired, and are named as they were registered" {
  with_m(team => {
    for table_name in ["M", "m.b"] { _ = post_column(team.eve, table_name, "Ab") }

    reply = define(team.eve, Table { ..bare("M", ["B", "new"]), retire_unlisted: true })
    expect retired_and_left(reply) == `["a","c","Ab"] []`
    expect listed(admin().get("/removals"), "column_id")
      == ["a", "c", "Ab"].map(name => "{column_id("m", name)}")
  })
}

test "a retired column doesn't keep its source in use, but one that's made from it does" {
  with_m(team => {
    [old_x, old_y, z] = ["x", "y", "z"].map(name => scenes.add_column(team.eve, name))
      else panic("there are three names")
    for (from, to) in [(column_id("m", "b"), old_x), (column_id("m", "c"), old_y), (old_y, z)] {
      _ = scenes.link_columns(team.eve, from, :copied, to)
    }

    for column in [old_x, old_y] { retire(team.eve, column) }

    expect retired_and_left(define(team.eve, just_a())) == `["b"] ["c"]`
  })
}

test "an unused column stays until its open removal is signed off" {
  is_archived = each(false, true)
  with_m(team => {
    _ = scenes.deploy(team.eve, m([field("a", [from_m("b")]), field("b", [from_m("c")])]))
    report = scenes.report_on(team.ann, "R", column_id("m", "a"), :copied)
    removal = scenes.propose(team.eve, column_id("m", "b")).int_at("id")
    if is_archived { _ = scenes.set_status(team.ann, report, "archived") }

    expect retired_and_left(define(team.eve, just_a())) == `[] ["b","c"]`
    expect listed(removals_of("b"), "status") == ["open"] and not is_retired("b")

    _ = scenes.sign(team.ann, removal)
    expect retired_and_left(define(team.eve, just_a())) == `["b","c"] []`
    expect listed(removals_of("b"), "status") == ["completed"]
  })
}

test "a column that lacks a sign-off holds back its source, so the report can come back" {
  with_m(team => {
    joined = from_m("b", :joins)
    _ = scenes.deploy(team.eve, m([field("c", [joined]), field("d", [raw("email")])]))
    report = scenes.report_on(team.ann, "R", column_id("m", "c"), :copied)
    removal = scenes.propose(team.eve, column_id("m", "c")).int_at("id")
    _ = scenes.set_status(team.ann, report, "archived")
    expect retired_and_left(define(team.eve, just_a())) == `["d"] ["b","c"]`
    expect removals_of("b").int_at("items.size") == 0
    expect scenes.set_status(team.ann, report, "live").status() == 200

    _ = scenes.set_status(team.ann, report, "archived")
    _ = scenes.sign(team.ann, removal)
    expect retired_and_left(define(team.eve, just_a())) == `["b","c"] []`
  })
}

test "whatever her report is made from, an owner who hasn't signed can bring it back" (seed: u32) {
  set_time_limit(120s)
  with_m(team => {
    var rng = random.new(seed)
    names = List.filled_by(8, at => "c{at}")
    columns = names.map(name => field(name, List.filled_by(1 + rng.below(2), _ => {
      from_m(names[rng.below(names.size)], Kind.all[rng.below(5)])
    })))

    _ = scenes.deploy(team.eve, m(columns))

    held = column_id("m", names[rng.below(names.size)])
    report = scenes.report_on(team.ann, "R", held, :copied)
    needed = names.filter(name => {
      admin().get("/columns/{column_id("m", name)}/impact").int_at("items.size") == 1
    })

    _ = scenes.propose(team.eve, held)
    _ = scenes.set_status(team.ann, report, "archived")
    reply = define(team.eve, just_a())
    expect scenes.set_status(team.ann, report, "live").status() == 200
    expect reply.json_at("not_listed") == json.encode(needed)
  })
}

test "withdrawing a proposal doesn't let a definition spare a live report's owner" {
  (had_signed, is_archived) = (each(false, true), each(false, true))
  with_m(team => {
    _ = scenes.deploy(team.eve, m([field("a", [from_m("b")])]))
    report = scenes.report_on(team.ann, "R", column_id("m", "a"), :copied)
    first = scenes.propose(team.eve, column_id("m", "b")).int_at("id")
    if had_signed { _ = scenes.sign(team.ann, first) }

    _ = scenes.withdraw(team.eve, first)
    expect retired_and_left(define(team.eve, just_a())) == `["c"] ["b"]`
    expect listed(removals_of("b"), "status") == ["withdrawn"]

    if is_archived {
      _ = scenes.set_status(team.ann, report, "archived")
    } else {
      _ = scenes.sign(team.ann, scenes.propose(team.eve, column_id("m", "b")).int_at("id"))
    }

    expect retired_and_left(define(team.eve, just_a())) == `["b"] []`
    expect listed(removals_of("b"), "status") == ["withdrawn", "completed"]
  })
}

test "a definition that's refused retires nothing" {
  with_m(team => {
    _ = scenes.set_labels(
      team.sam,
      column_id("m", "a"),
      List.filled_by(20, at => "tag-{at}").map(label => label[..]),
    )
    refused = define(team.eve, Table { ..bare("m", ["a"]), retire_unlisted: true })
    expect refused.status() == 409 and refused.text_at("code") == "quota"
    expect_nothing_retired()
  })
}
