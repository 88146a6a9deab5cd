import error
import keys
import tasks
import server/db
import server/scenarios
import server/test_db
import ./graphs { link }
import ./lineage { Kind }
import ./scenes {
  add_column, add_report, complete, hire, link_columns, link_report, propose, report_on, set_status,
  sign, with_server,
}

with scenarios, keys.Keys, keys.KeyChecks = scenes.server_keys()

test "sign-offs don't retire a column that a live report depends on, even by a filter" {
  with_server(() => {
    (eve, ann) = (hire("eve", :engineer), hire("ann", :analyst))
    (price, big_orders) = (add_column(eve, "price"), add_column(eve, "big_orders"))
    _ = link_columns(eve, price, :filters, big_orders)
    report = report_on(ann, "Big orders", big_orders, :copied)
    removal = propose(eve, price).int_at("id")
    _ = sign(ann, removal)
    expect complete(eve, removal).text_at("code") == "column_in_use"

    _ = set_status(ann, report, "archived")
    expect complete(ann, removal).status() == 403
    expect complete(eve, removal).text_at("status") == "completed"
    expect eve.get("/columns/{price}").contains("retired_at")
    expect scenes.take_back(ann, removal).text_at("code") == "removal_closed"
    expect propose(eve, price).text_at("code") == "column_retired"
    expect add_column(eve, "price") != price
  })
}

test "cutting a link doesn't get round an owner who hasn't signed" {
  with_server(() => {
    (eve, ann) = (hire("eve", :engineer), hire("ann", :analyst))
    (price, total) = (add_column(eve, "price"), add_column(eve, "total"))
    link_id = link_columns(eve, price, :copied, total).int_at("id")
    _ = report_on(ann, "Revenue", total, :copied)
    removal = propose(eve, price).int_at("id")
    _ = eve.delete("/links/{link_id}")
    expect complete(eve, removal).text_at("code") == "sign_off_missing"

    _ = sign(ann, removal)
    expect complete(eve, removal).status() == 200
  })
}

test "no live report comes to depend on a retired column, and its labels still flow" {
  with_server(() => {
    eve = hire("eve", :engineer)
    (email, contact, name) =
      (add_column(eve, "email"), add_column(eve, "contact"), add_column(eve, "name"))
    _ = scenes.set_labels(hire("sam", :steward), email, ["pii"])
    link_id = link_columns(eve, email, :copied, contact).int_at("id")
    archived = report_on(eve, "Old", contact, :copied)
    _ = set_status(eve, archived, "archived")
    live = report_on(eve, "New", name, :copied)
    scenes.retire(eve, email)
    expect eve.get("/columns/{contact}/sensitivity").json_at("labels") == `["pii"]`

    refused = [
      link_report(eve, email, :copied, live),
      link_report(eve, contact, :joins, live),
      link_columns(eve, contact, :filters, name),
      link_columns(eve, name, :copied, email),
      set_status(eve, archived, "live"),
    ]
    for reply in refused { expect reply.text_at("code") == "column_retired" }

    expect eve.get("/columns/{email}/impact").int_at("items.size") == 0

    _ = eve.delete("/links/{link_id}")
    expect set_status(eve, archived, "live").status() == 200
  })
}

type Rival = links_report | links_columns | goes_live

test "when a column is retired as a report comes to depend on it, only one of them happens" {
  rival = each(Rival.all)
  with_server(() => {
    (eve, ann) = (hire("eve", :engineer), hire("ann", :analyst))
    (price, total, tax) =
      (add_column(eve, "price"), add_column(eve, "total"), add_column(eve, "tax"))
    _ = link_columns(eve, price, :copied, total)
    (live, archived) = (report_on(ann, "Tax", tax, :copied), report_on(ann, "Old", total, :copied))
    _ = set_status(ann, archived, "archived")
    removal = propose(eve, price).int_at("id")

    statuses = simulate(only: [], () => tasks.map_index(2, turn => {
      if turn == 0 { return complete(eve, removal).status() }
      match rival {
        :links_report => link_report(ann, total, :copied, live).status()
        :links_columns => link_columns(eve, total, :joins, tax).status()
        :goes_live => set_status(ann, archived, "live").status()
      }
    }))

    expect statuses.count(status => status == 409) == 1
      and statuses.count(status => status < 300) == 1

    is_retired = eve.get("/columns/{price}").contains("retired_at")
    expect is_retired == (eve.get("/columns/{price}/impact").int_at("items.size") == 0)
  })
}

test "when a column is retired as a sign-off is taken back, only one of them happens" {
  with_server(() => {
    (eve, ann) = (hire("eve", :engineer), hire("ann", :analyst))
    price = add_column(eve, "price")
    report = report_on(ann, "Revenue", price, :copied)
    removal = propose(eve, price).int_at("id")
    _ = sign(ann, removal)
    _ = set_status(ann, report, "archived")

    statuses = simulate(only: [], () => tasks.map_index(2, turn => {
      if turn == 0 { return complete(eve, removal).status() }
      scenes.take_back(ann, removal).status()
    }))

    is_retired = eve.get("/columns/{price}").contains("retired_at")
    expect statuses == if is_retired { [200, 409] } else { [409, 204] }
    expect eve.get("/removals/{removal}").json_at("owners.0.has_signed") == "{is_retired}"
  })
}

test "the database itself refuses a retirement that isn't signed off" {
  with_server(() => {
    eve = hire("eve", :engineer)
    price = add_column(eve, "price")
    _ = report_on(eve, "Revenue", price, :copied)
    _ = propose(eve, price)
    with db.Pool = db.new_pool(), db.Db = test_db.of_scene() {
      expect db.execute("update warehouse_column set retired_at = now()") fails error.Error {
        status: 500,
        ..,
      }

      expect db.execute("update removal set status = 'completed'") fails error.Error {
        status: 500,
        ..,
      }
    }
  })
}

test "a retry retires a column once, even if a reply is lost" {
  with_server(() => {
    eve = hire("eve", :engineer)
    removal = propose(eve, add_column(eve, "price")).int_at("id")
    retrying = eve.with_header("idempotency-key", "k")
    _ = simulate(only: [:lost_reply], () => complete(retrying, removal))
    expect complete(retrying, removal).text_at("status") == "completed"
    expect complete(eve, removal).text_at("code") == "removal_closed"
  })
}

test "a sign-off that another removal lacks doesn't hold a column back" {
  with_server(() => {
    eve = hire("eve", :engineer)
    (price, unused) = (add_column(eve, "price"), add_column(eve, "unused"))
    _ = report_on(hire("ann", :analyst), "Revenue", price, :copied)
    expect propose(eve, price).status() == 201
    scenes.retire(eve, unused)
  })
}

// ## Unused columns

test "a link of any kind to a report or another column puts a column in use" {
  (to, kind) = (each(Node.report(2), Node.column(3)), each(Kind.all))
  links = [link(1, :copied, :column(2)), link(2, kind, to, is_approved: kind == :masked)]
  expect unused(links, [1, 2, 4], [], Set()) == [4]
}

test "columns that lead only to each other and to retired ones are unused" {
  links = [
    link(1, :copied, :column(1)),
    link(1, :copied, :column(2)),
    link(2, :copied, :column(1)),
    link(2, :copied, :column(3)),
  ]
  expect unused(links, [1, 2], [3], Set()) == [1, 2]
}

test "a column is in use through a retired one, and its own sources don't count" {
  links = [link(1, :copied, :column(3)), link(3, :copied, :column(4)), link(4, :copied, :column(2))]
  expect unused(links, [1, 2], [3], Set()) == [2]
}

test "a held column keeps its sources, even through a retired one, but not what's made from it" {
  kind = each(Kind.all)
  first = link(1, kind, :column(2), is_approved: kind == :masked)
  links = [first, link(2, :copied, :column(3)), link(3, :copied, :column(4))]
  expect unused(links, [1, 3, 4, 5, 6], [2], Set.of([3, 5])) == [4, 6]
}
