import keys
import server/scenarios { TestClient }
import ./scenes {
  add_column, add_report, admin, hire, link_columns, link_report, set_labels, with_server,
}

with scenarios, keys.Keys, keys.KeyChecks = scenes.server_keys()

fn own_labels(column: Int) -> Text { admin().get("/columns/{column}").json_at("labels") }

fn unlink(client: TestClient, link: Int) -> Int { client.delete("/links/{link}").status() }

test "a copy of a retired column keeps its label, until a steward takes it off" {
  with_server(() => {
    (eve, sam, ann) = (hire("eve", :engineer), hire("sam", :steward), hire("ann", :analyst))
    (a, b, report) = (add_column(eve, "a"), add_column(eve, "b"), add_report(ann, "Users"))
    _ = set_labels(sam, a, ["pii"])
    link = link_columns(eve, a, :copied, b).int_at("id")
    expect scenes.complete(eve, scenes.propose(eve, a).int_at("id")).status() == 200
    expect link_report(ann, b, :copied, report).text_at("code") == "column_retired"

    expect unlink(eve, link) == 204
    expect own_labels(b) == `["pii"]`
    expect link_report(ann, b, :copied, report).status() == 201

    exposures = ann.get("/exposures")
    expect scenes.listed(exposures, "report.name") == ["Users"]
    expect exposures.int_at("items.0.source.id") == b and exposures.int_at("items.0.path.size") == 1

    _ = set_labels(sam, b, [])
    expect ann.get("/exposures").int_at("items.size") == 0
  })
}
