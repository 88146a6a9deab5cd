import json
import keys
import server/scenarios { Reply, TestClient, anonymous }
import server/test_db
import ./scenes { admin, column_id, expect_bad_field }
import ./tables { Team, with_m }

with scenarios, keys.Keys, keys.KeyChecks = scenes.server_keys()

test "a dry run that's asked for in the query is refused" {
  with_m(team => {
    just_a = json.encode(tables.just_a())
    expect_bad_field(team.eve.put("/lineage?dry_run=true", just_a), "dry_run")
    expect_bad_field(team.eve.delete("/links/1?dry_run=true"), "dry_run")
    expect not admin().get("/columns").contains("retired_at")
    expect admin().get("/links/1").status() == 200

    expect anonymous().put("/lineage?dry_run=true", just_a).status() == 401
    expect anonymous().get("/healthz?x=1").status() == 200
  })
}

test "a removal isn't completed, or a mask approved, by a request with a body" {
  with_m(team => {
    b = column_id("m", "b")
    removal = "/removals/{scenes.propose(team.eve, b).int_at("id")}"
    expect_bad_field(team.eve.post("{removal}/complete", `{"dry_run": true}`), "dry_run")
    expect admin().get(removal).text_at("status") == "open"
    expect team.eve.post("{removal}/complete", "\{}").status() == 200
    expect admin().get("/columns/{b}").contains("retired_at")

    mask = "/links/{scenes.link_columns(team.eve, 1, :masked, column_id("m", "a")).int_at("id")}"
    expect_bad_field(team.sam.put("{mask}/approval", `{"approved": false}`), "approved")
    expect not admin().get(mask).contains("approved_by")
  })
}

test "an empty or misspelled filter is refused, and doesn't list everything" {
  with_m(_ => {
    refused = [
      ("/links?to_column=", "to_column"),
      ("/links?to_column", "to_column"),
      ("/columns?table=x", "table"),
      ("/columns?name=", "name"),
      ("/exposures?label=", "label"),
      ("/removals?awaiting=", "awaiting"),
      ("/columns/1?limit=5", "limit"),
    ]
    for (path, field) in refused { expect_bad_field(admin().get(path), field) }

    for path in ["/links?", "/links?after=", "/links?limit=100&"] {
      expect scenes.listed(admin().get(path), "id") == ["1", "2", "3"]
    }
  })
}

test "a stray name is refused before a wrong role, a missing row or a repeated key" {
  with_m(team => {
    _ = scenes.propose(team.eve, column_id("m", "b"))
    expect_bad_field(team.ann.post("/removals/1/complete?x=1", ""), "x")
    expect_bad_field(team.eve.post("/removals/99/complete?x=1", ""), "x")
    expect team.eve.post("/removals/1/complete", "\{}" + " ".repeat(65_535)).status() == 413

    retrying = team.eve.with_header("idempotency-key", "k")
    expect scenes.complete(retrying, 1).status() == 200
    expect_bad_field(retrying.post("/removals/1/complete?x=1", ""), "x")
    expect scenes.complete(retrying, 1).status() == 200
  })
}

test "a filter that's given twice is refused" {
  with_m(_ => expect_bad_field(admin().get("/links?to_column=1&to_column=2"), "to_column"))
}

// ## Every route

// A request that works. `body` is empty if the route takes none, and `takes` has the names that
// README.md lets its query have.
data Good { client: TestClient, method: Text, path: Text, body: Text = "", takes: List<Text> = [] }

fn Good.send(self, query: Str, body: Str) -> Reply { @client.call(@method, "{@path}{query}", body) }

fn reading(path: Str, takes: [Text] = []) -> Good {
  Good { client: admin(), method: "GET", path, takes }
}

fn listing(path: Str, filters: [Text] = []) -> Good { reading(path, filters + ["after", "limit"]) }

fn writing(client: TestClient, method: Str, path: Str, body: Str = "") -> Good {
  Good { client, method, path, body }
}

// One for each route but /healthz, in an order in which they all work.
fn good_requests(team: Team) -> List<Good> {
  mask = `{"from_column": 2, "kind": "masked", "to_report": 1}`
  with_d = tables.m([tables.field("d", [tables.raw("email")])])
  [
    writing(admin(), "POST", "/accounts", `{"name": "bo", "role": "analyst"}`),
    writing(admin(), "POST", "/accounts/5/token"),
    writing(admin(), "DELETE", "/accounts/5/token"),
    writing(team.eve, "POST", "/columns", `{"table_name": "raw", "name": "tax"}`),
    writing(team.sam, "PUT", "/columns/2/labels", `{"labels": ["pay"]}`),
    writing(team.eve, "POST", "/reports", `{"name": "Revenue"}`),
    writing(team.eve, "POST", "/links", mask),
    writing(team.sam, "PUT", "/links/4/approval"),
    writing(team.sam, "DELETE", "/links/4/approval"),
    writing(team.eve, "POST", "/removals", `{"column_id": 2}`),
    writing(team.eve, "PUT", "/removals/1/sign-off"),
    writing(team.eve, "DELETE", "/removals/1/sign-off"),
    writing(team.eve, "POST", "/removals/1/withdraw"),
    writing(team.eve, "PUT", "/reports/1/status", `{"status": "archived"}`),
    writing(team.eve, "PUT", "/reports/1/owner", `{"owner_id": 3}`),
    writing(team.eve, "POST", "/removals", `{"column_id": 6}`),
    writing(team.eve, "POST", "/removals/2/complete"),
    writing(team.eve, "DELETE", "/links/2"),
    writing(team.eve, "PUT", "/lineage", json.encode(with_d)),
    reading("/me"),
    reading("/columns/1"),
    reading("/reports/1"),
    reading("/links/1"),
    reading("/removals/1"),
    listing("/accounts"),
    listing("/columns", ["table_name", "name"]),
    listing("/reports", ["owner_id", "status"]),
    listing("/links", ["from_column", "to_column", "to_report", "kind", "removed"]),
    listing("/columns/1/impact"),
    listing("/columns/1/sensitivity"),
    listing("/reports/1/sensitivity"),
    listing("/exposures", ["label"]),
    listing("/removals", ["column_id", "status", "awaiting"]),
    listing("/removals/1/reports"),
  ]
}

fn all_rows() -> List<List<Text?>> {
  test_db.rows("""
    select account::text from account union all select warehouse_column::text from warehouse_column
    union all select report::text from report union all select link::text from link
    union all select removal::text from removal union all select sign_off::text from sign_off
    order by 1
    """)
}

test "no route ignores a name in its query, and one that it refuses changes nothing" {
  set_time_limit(120s)
  with_m(team => {
    requests = good_requests(team)
    names = Set.of(requests.flat_map(good => good.takes) + ["dry_run", "id", "Limit", "é &"])
    for good in requests {
      before = all_rows()

      // No name takes this value, so a route that reads the name refuses it too. The library's
      // 400 for a bad `after` has no field.
      for name in names {
        reply = good.send("?{name.percent_encode()}=%00", good.body)
        expect reply.status() == 400
        if name != "after" or not good.takes.has(name) { expect_bad_field(reply, name) }
      }

      for query in ["?dry_run", "?&dry_run=", "?%64ry_run=true"] {
        expect_bad_field(good.send(query, good.body), "dry_run")
      }

      expect good.send("?=true", good.body).status() == 400
      expect Good { ..good, client: anonymous() }.send("?dry_run=true", good.body).status() == 401
      expect all_rows() == before
      expect good.send("?", good.body).status() < 300
    }
  })
}

test "no write ignores its body, and one that it refuses changes nothing" {
  nothing = each("", "\{}", " \{ }\n")
  with_m(team => {
    for good in good_requests(team).filter(good => good.method != "GET") {
      before = all_rows()
      for body in [`{"dry_run": true}`, `{"": null}`, "dry_run=true", "[]", "null", " ", `{}{}`] {
        expect good.send("", body).status() == 400
        expect Good { ..good, client: anonymous() }.send("", body).status() == 401
      }

      expect all_rows() == before
      expect good.send("", if good.body.is_empty() { nothing } else { good.body }).status() < 300
    }
  })
}

test "on every list, an empty `after` is the first page, and any other name needs a value" {
  with_m(team => {
    for good in good_requests(team) {
      whole = good.send("", good.body)
      for name in good.takes {
        for query in ["?{name}", "?{name}=", "?&{name}=&"] {
          reply = good.send(query, "")
          if name == "after" {
            expect reply.body == whole.body
          } else {
            expect_bad_field(reply, name)
          }
        }
      }
    }
  })
}
