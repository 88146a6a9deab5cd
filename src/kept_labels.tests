import json
import keys
import random
import tasks
import server/scenarios { TestClient }
import ./lineage { Kind }
import ./scenes {
  add_column, add_report, admin, hire, link_columns, link_report, own_labels, set_labels,
  with_server,
}
import ./tables { field, from_m }

with scenarios, keys.Keys, keys.KeyChecks = scenes.server_keys()

fn unlink(client: TestClient, link: Int) -> Int { client.delete("/links/{link}").status() }

test "a copy of a retired column keeps its label, until a steward takes it off" {
  with_server(() => {
    (eve, sam, ann) = (hire("eve", :engineer), hire("sam", :steward), hire("ann", :analyst))
    (a, b, report) = (add_column(eve, "a"), add_column(eve, "b"), add_report(ann, "Users"))
    _ = set_labels(sam, a, ["pii"])
    link = link_columns(eve, a, :copied, b).int_at("id")
    scenes.retire(eve, a)
    expect link_report(ann, b, :copied, report).text_at("code") == "column_retired"

    expect unlink(eve, link) == 204
    expect own_labels(b) == `["pii"]`
    expect link_report(ann, b, :copied, report).status() == 201

    exposures = ann.get("/exposures")
    expect scenes.listed(exposures, "report.name") == ["Users"]
    expect exposures.int_at("items.0.source.id") == b and exposures.int_at("items.0.path.size") == 1

    _ = set_labels(sam, b, [])
    expect ann.get("/exposures").int_at("items.size") == 0
  })
}

test "a column keeps only the labels that it would lose" {
  with_server(() => {
    (eve, sam) = (hire("eve", :engineer), hire("sam", :steward))
    [a, m, x, b] =
      ["a", "m", "x", "b"].map(name => add_column(eve, name)) else panic("there are four names")
    _ = set_labels(sam, a, ["pay", "pii"])
    _ = set_labels(sam, x, ["pii"])
    _ = set_labels(sam, b, ["health"])
    _ = link_columns(eve, a, :copied, m)
    link = link_columns(eve, m, :summarized, b).int_at("id")
    _ = link_columns(eve, x, :copied, b)

    expect unlink(eve, link) == 204
    expect own_labels(b) == `["health","pay"]` and own_labels(m) == "[]"
    expect eve.get("/columns/{b}/sensitivity").json_at("labels") == `["health","pay","pii"]`
  })
}

test "an approved mask, a filter or a join leaves no label behind" {
  (kind, is_approved, kept) = each(
    (Kind.masked, false, `["pii"]`),
    (Kind.masked, true, "[]"),
    (Kind.filters, false, "[]"),
    (Kind.joins, false, "[]"),
  )
  with_server(() => {
    (eve, sam) = (hire("eve", :engineer), hire("sam", :steward))
    (a, b) = (add_column(eve, "a"), add_column(eve, "b"))
    _ = set_labels(sam, a, ["pii"])
    link = link_columns(eve, a, kind, b).int_at("id")
    if is_approved { _ = scenes.approve(sam, link) }

    expect unlink(eve, link) == 204 and own_labels(b) == kept
  })
}

test "a label that only comes back round a cycle is kept" {
  with_server(() => {
    eve = hire("eve", :engineer)
    (a, b, c) = (add_column(eve, "a"), add_column(eve, "b"), add_column(eve, "c"))
    _ = set_labels(hire("sam", :steward), a, ["pii"])
    link = link_columns(eve, a, :copied, b).int_at("id")
    for (from, to) in [(b, c), (c, b)] { _ = link_columns(eve, from, :copied, to) }

    expect unlink(eve, link) == 204
    expect own_labels(b) == `["pii"]` and own_labels(c) == "[]"
  })
}

test "a column keeps the same labels whether a link is removed by itself or by a definition" {
  by_definition = each(false, true)
  with_server(() => {
    (eve, sam) = (hire("eve", :engineer), hire("sam", :steward))
    b_from_all = field("b", [from_m("a"), from_m("x"), from_m("c")])
    _ = scenes.deploy(eve, tables.bare("m", ["a", "x"]))
    _ = scenes.deploy(eve, tables.m([b_from_all, field("c", [from_m("b")])]))
    [a, x, b, c] = ["a", "x", "b", "c"].map(name => scenes.column_id("m", name))
      else panic("there are four names")
    _ = set_labels(sam, a, ["pay", "pii"])
    _ = set_labels(sam, x, ["pii"])

    if by_definition {
      reply = scenes.define(eve, tables.m([field("b", [from_m("x"), from_m("c")])]))
      expect reply.json_at("kept_labels") == `[{"name":"b","labels":["pay"]}]`
    } else {
      expect unlink(eve, eve.get("/links?from_column={a}").int_at("items.0.id")) == 204
    }

    expect own_labels(b) == `["pay"]` and own_labels(c) == "[]"
  })
}

test "a retired column keeps a label too, and a report keeps none" {
  with_server(() => {
    eve = hire("eve", :engineer)
    (a, b, report) = (add_column(eve, "a"), add_column(eve, "b"), add_report(eve, "Users"))
    _ = set_labels(hire("sam", :steward), a, ["pii"])
    links = [link_columns(eve, a, :copied, b), link_report(eve, a, :copied, report)]
    scenes.retire(eve, b)

    for link in links { expect unlink(eve, link.int_at("id")) == 204 }

    expect own_labels(b) == `["pii"]`
    expect eve.get("/reports/{report}/sensitivity").json_at("labels") == "[]"
  })
}

test "a link stays while its target has no room for the labels" {
  with_server(() => {
    (eve, sam) = (hire("eve", :engineer), hire("sam", :steward))
    (a, b) = (add_column(eve, "a"), add_column(eve, "b"))
    others = List.filled_by(20, at => "tag-{at.zero_pad(2)}")
    _ = set_labels(sam, a, ["pii"])
    _ = set_labels(sam, b, others.map(label => label[..]))
    link = link_columns(eve, a, :copied, b).int_at("id")

    refused = eve.delete("/links/{link}")
    expect refused.status() == 409 and refused.text_at("code") == "quota"
    expect eve.get("/links/{link}").status() == 200 and own_labels(b) == json.encode(others)
    expect unlink(sam, link) == 403

    _ = set_labels(sam, b, others[1..].map(label => label[..]))
    expect unlink(eve, link) == 204
    expect own_labels(b) == json.encode((others[1..] + ["pii"]).sorted())
  })
}

// The labels of each column and report, counting those that reach it.
fn all_labels(columns: [Int], reports: [Int]) -> List<Text> {
  paths = columns.map(id => "/columns/{id}") + reports.map(id => "/reports/{id}")
  paths.map(path => admin().get("{path}/sensitivity").json_at("labels"))
}

test "no column's or report's labels change as the links between columns are removed" (seed: u32) {
  set_time_limit(120s)
  with_server(() => {
    (eve, sam) = (hire("eve", :engineer), hire("sam", :steward))
    var rng = random.new(seed), links = List<Int>()
    columns = List.filled_by(5, at => add_column(eve, "{at}"))
    reports = columns[3..].map(column => scenes.report_on(eve, "On {column}", column, :copied))
    for label in ["health", "pay", "pii", "pii"] {
      _ = set_labels(sam, columns[rng.below(5)], [label])
    }

    for _ in 0..10 {
      kind = Kind.all[rng.below(5)]
      added = link_columns(eve, columns[rng.below(5)], kind, columns[rng.below(5)])
      if added.status() == 409 { continue }  // It was drawn twice.

      links.push(added.int_at("id"))
      if kind == :masked and rng.below(2) == 0 { _ = scenes.approve(sam, added.int_at("id")) }
    }

    before = all_labels(columns, reports)
    for link in links {
      expect unlink(eve, link) == 204
      expect all_labels(columns, reports) == before
    }
  })
}

// With the links A to M and M to B, these are removed at the same time as the second of them.
type Rival = link_before | other_way | other_label

test "no labels change when two links are removed at once" {
  rival = each(Rival.all)
  with_server(() => {
    (eve, sam) = (hire("eve", :engineer), hire("sam", :steward))
    columns = ["a", "m", "x", "b"].map(name => add_column(eve, name))
    [a, m, x, b] = columns else panic("there are four names")
    report = scenes.report_on(eve, "Users", b, :copied)
    _ = set_labels(sam, a, ["pii"])
    _ = set_labels(sam, x, [if rival == :other_label { "pay" } else { "pii" }])
    first = link_columns(eve, a, :copied, m).int_at("id")
    links = [
      link_columns(eve, m, :copied, b).int_at("id"),
      if rival == :link_before { first } else { link_columns(eve, x, :copied, b).int_at("id") },
    ]

    before = all_labels(columns, [report])
    statuses = simulate(only: [], () => tasks.map_index(2, turn => unlink(eve, links[turn])))
    expect statuses == [204, 204]
    expect all_labels(columns, [report]) == before
  })
}

test "removing a link doesn't undo a steward's labels that are set at the same time" {
  with_server(() => {
    (eve, sam) = (hire("eve", :engineer), hire("sam", :steward))
    (a, b) = (add_column(eve, "a"), add_column(eve, "b"))
    _ = set_labels(sam, a, ["pii"])
    _ = set_labels(sam, b, ["pay"])
    link = link_columns(eve, a, :copied, b).int_at("id")

    statuses = simulate(only: [], () => tasks.map_index(2, turn => {
      if turn == 0 { unlink(eve, link) } else { set_labels(sam, b, ["health"]).status() }
    }))

    // A steward's labels replace all of the column's own, so "pii" goes if they come second.
    expect statuses == [204, 200]
    expect own_labels(b) is `["health","pii"]` | `["health"]`
  })
}
