// What each route takes. The library ignores a name in the query, or a body, that a handler doesn't
// read. But a caller who sent `dry_run` or a filter is counting on it, so those are refused here.
// main.stet has every request pass `check` before its route runs.
import error
import json { Json }
import url
import server/http

// The names that a read's query may have. A write's may have none.
table query_names(path: Str) -> List<Text> {
  "/accounts"                => ["after", "limit"]
  "/columns"                 => ["after", "limit", "table_name", "name"]
  "/columns/:id/impact"      => ["after", "limit"]
  "/columns/:id/sensitivity" => ["after", "limit"]
  "/exposures"               => ["after", "limit", "label"]
  "/links"                   => ["after", "limit", "from_column", "to_column", "to_report", "kind", "removed"]
  "/removals"                => ["after", "limit", "column_id", "status", "awaiting"]
  "/removals/:id/reports"    => ["after", "limit"]
  "/reports"                 => ["after", "limit", "owner_id", "status"]
  "/reports/:id/sensitivity" => ["after", "limit"]
  else                       => []
}

// The library checks these routes' bodies, as it reads them for their handlers.
const writes_with_a_body: List<Text> = [
  "POST /accounts",
  "POST /columns",
  "PUT /columns/:id/labels",
  "PUT /lineage",
  "POST /links",
  "POST /removals",
  "POST /reports",
  "PUT /reports/:id/owner",
  "PUT /reports/:id/status",
]

// For every route that doesn't set its own.
pub const max_body = 65_536

fn check_query(target: Str, names: [Text]) {
  (_, query) = target.cut('?')
  for param in url.parse_query(query else "") {
    if not names.has(param.name) {
      unknown = error.bad_request("isn't a name that this route takes", code: "unknown_name")
      fail error.with_field(unknown, param.name)
    }

    // The library would read an empty filter as none, which lists everything.
    if param.value.is_empty() and param.name != "after" {
      fail error.with_field(error.bad_request("needs a value"), param.name)
    }
  }
}

data NoFields is Json {}

fn check_is_blank(body: [u8]) {
  if body.is_empty() { return }

  _ = json.decode_strict<NoFields>(body) catch e {
    fail e.copy_path_to(error.bad_request("this route takes no body"))
  }
}

// Fails with 400 if the request has anything that its route would ignore.
pub fn check(edit arrived: http.Arrived<Text>, steps: http.OrderSteps<Text>, route: http.Match) {
  path = arrived.pattern(route)
  check_query(arrived.request().target(), if route.writes { [] } else { query_names(path) })
  if route.writes and not writes_with_a_body.has("{route.method} {path}") {
    arrived.read_body(steps, max_body)
    check_is_blank(arrived.body())
  }
}
