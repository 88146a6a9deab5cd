import keys
import server/scenarios { Reply, TestClient }
import ./scenes { add_column, add_report, hire, link_columns, link_report, with_server }
import ./lineage

with scenarios, keys.Keys, keys.KeyChecks = scenes.server_keys()

// Adds a report that uses one column.
fn report_on(owner: TestClient, name: Str, column: Int, kind: lineage.Kind) -> Int {
  report = add_report(owner, name)
  expect link_report(owner, column, kind, report).status() == 201
  report
}

// One field of each of a page's items.
fn listed(page: Reply, field: Str) -> List<Text> {
  List.filled_by(page.int_at("items.size"), at => page.text_at("items.{at}.{field}"))
}

test "an impact says whose reports would break, and whose would change silently" {
  with_server(() => {
    (eve, ann, bo) = (hire("eve", :engineer), hire("ann", :analyst), hire("bo", :analyst))
    (price, total) = (add_column(eve, "price"), add_column(eve, "total"))
    big_orders = add_column(eve, "big_orders")
    _ = link_columns(eve, price, :summarized, total)
    _ = link_columns(eve, price, :filters, big_orders)
    revenue = report_on(ann, "Revenue", total, :copied)
    _ = link_report(ann, price, :joins, revenue)
    _ = report_on(bo, "Big orders", big_orders, :copied)
    _ = report_on(bo, "Unrelated", add_column(eve, "color"), :copied)

    found = eve.get("/columns/{price}/impact")
    expect listed(found, "report.name") == ["Revenue", "Big orders"]
    expect listed(found, "report.owner_name") == ["ann", "bo"]
    expect listed(found, "effect") == ["breaks", "changes_silently"]
    expect found.int_at("totals.breaks") == 1 and found.int_at("totals.changes_silently") == 1
    expect found.json_at("items.0.path")
      == `[{"link_id":1,"from":"sales.price","kind":"summarized","to":"sales.total"},`
        + `{"link_id":3,"from":"sales.total","kind":"copied","to":"Revenue"}]`
    expect eve.get("/columns/99/impact").status() == 404
  })
}

test "an impact leaves out archived reports and removed links" {
  with_server(() => {
    eve = hire("eve", :engineer)
    (price, total) = (add_column(eve, "price"), add_column(eve, "total"))
    link = link_columns(eve, price, :copied, total).int_at("id")
    _ = report_on(eve, "New", total, :copied)
    _ = scenes.set_status(eve, report_on(eve, "Old", price, :copied), "archived")
    expect listed(eve.get("/columns/{price}/impact"), "report.name") == ["New"]

    _ = eve.delete("/links/{link}")
    expect eve.get("/columns/{price}/impact").int_at("items.size") == 0
  })
}

test "an impact comes in pages, with the totals of all of them" {
  with_server(() => {
    eve = hire("eve", :engineer)
    price = add_column(eve, "price")
    for name in ["A", "B", "C"] { _ = report_on(eve, name, price, :copied) }

    first = eve.get("/columns/{price}/impact?limit=2")
    expect listed(first, "report.name") == ["A", "B"] and first.int_at("totals.breaks") == 3

    last = eve.get("/columns/{price}/impact?limit=2&after={first.int_at("next")}")
    expect listed(last, "report.name") == ["C"] and not last.contains("\"next\"")
    expect eve.get("/columns/{price}/impact?limit=0").status() == 400
  })
}
