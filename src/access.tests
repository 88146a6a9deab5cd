import keys
import server/access_test { Customer }
import server/request_search
import server/scenarios
import server/test_db
import ./scenes { add_column, admin, hire, id_of, with_server }

with scenarios, keys.Keys, keys.KeyChecks = scenes.server_keys()

// Sends each route a request that works, and leaves two removals open, of which one is ready.
fn set_up_team(name: Str) -> Customer {
  (eve, sam) = (hire("{name} engineer", :engineer), hire("{name} steward", :steward))
  ann = hire("{name} analyst", :analyst)
  (email, hash) = (add_column(eve, "{name} email"), add_column(eve, "{name} hash"))
  _ = scenes.set_labels(sam, email, ["pii"])
  _ = scenes.approve(sam, scenes.link_columns(eve, email, :masked, hash).int_at("id"))
  report = scenes.report_on(ann, "{name} users", email, :copied)
  _ = scenes.set_status(ann, report, "live")
  _ = scenes.hand_over(ann, report, id_of(ann))
  _ = scenes.report_on(ann, "{name} hashes", hash, :copied)
  removal = scenes.propose(eve, email).int_at("id")
  _ = scenes.sign(ann, removal)
  _ = scenes.complete(eve, scenes.propose(eve, add_column(eve, "{name} unused")).int_at("id"))
  _ = scenes.propose(eve, add_column(eve, "{name} spare"))

  for list in ["/accounts", "/columns", "/reports", "/removals", "/removals/{removal}/reports"] {
    expect eve.get("{list}?after={eve.get("{list}?limit=1").text_at("next")}").int_at("items.size")
      > 0
  }

  owner_id = id_of(ann)
  Customer {
    people: [eve, sam, ann],
    staff: [admin()],
    never_changes: [
      ([eve, ann], "select id, labels from warehouse_column where cardinality(labels) > 0"),
      ([eve, ann], "select id, approved_by from link where approved_by is not null"),
      ([sam, ann], "select id, retired_at from warehouse_column"),
      ([eve, sam], "select * from report where id = {report}"),
      ([eve, sam], "select * from sign_off where owner_id = {owner_id} and signed_at is not null"),
      ([eve, sam, ann], "select id, name, role, token_hash::text from account"),
    ],
  }
}

// Everyone shares the register, so this is about roles. It finds any route that's added later.
test "no route lets one role do another's job" {
  set_time_limit(5m)
  access_test.run(with_server, set_up_team, [:shared("/*")], read_rows: test_db.rows)
}

test "no sequence of requests breaks a rule of the database, or gets a 500" (
  seed: request_search.Seed,
) {
  set_time_limit(5m)
  request_search.run(with_server, seed, set_up_team)
}
