import json
import keys
import server/scenarios { Reply, TestClient, anonymous }
import ./scenes { Field, From, Table, admin, column_id, hire, with_server }

with scenarios, keys.Keys, keys.KeyChecks = scenes.server_keys()

data Team { eve: TestClient, sam: TestClient }

fn m(names: [Text]) -> Table {
  sources: List<From> = [From { table_name: "raw", name: "email", kind: :copied }]
  Table { table_name: "m", columns: names.map(name => Field { name, sources }) }
}

// Starts with raw.email, which is column 1 and is labeled pii. Links 1 to 3 copy it to m.a, m.b and
// m.c.
fn with_m(scene: fn(Team)) {
  with_server(() => {
    team = Team { eve: hire("eve", :engineer), sam: hire("sam", :steward) }
    email = scenes.post_column(team.eve, "raw", "email").int_at("id")
    _ = scenes.set_labels(team.sam, email, ["pii"])
    _ = scenes.deploy(team.eve, m(["a", "b", "c"]))
    scene(team)
  })
}

fn expect_bad_field(reply: Reply, field: Str) {
  expect reply.status() == 400 and reply.text_at("field") == field
}

test "a dry run that's asked for in the query is refused" {
  with_m(team => {
    just_a = json.encode(Table { ..m(["a"]), retire_unlisted: true })
    expect_bad_field(team.eve.put("/lineage?dry_run=true", just_a), "dry_run")
    expect_bad_field(team.eve.delete("/links/1?dry_run=true"), "dry_run")
    expect not admin().get("/columns").contains("retired_at")
    expect admin().get("/links/1").status() == 200

    expect anonymous().put("/lineage?dry_run=true", just_a).status() == 401
    expect anonymous().get("/healthz?x=1").status() == 200
  })
}

test "a removal isn't completed, or a mask approved, by a request with a body" {
  with_m(team => {
    b = column_id("m", "b")
    removal = "/removals/{scenes.propose(team.eve, b).int_at("id")}"
    expect team.eve.post("{removal}/complete", `{"dry_run": true}`).status() == 400
    expect admin().get(removal).text_at("status") == "open"
    expect team.eve.post("{removal}/complete", "\{}").status() == 200
    expect admin().get("/columns/{b}").contains("retired_at")

    mask = "/links/{scenes.link_columns(team.eve, 1, :masked, column_id("m", "a")).int_at("id")}"
    expect team.sam.put("{mask}/approval", `{"approved": false}`).status() == 400
    expect not admin().get(mask).contains("approved_by")
  })
}
