import keys
import server/scenarios
import ./lineage { Kind }
import ./scenes {
  add_column, hire, link_columns, link_report, listed, pages, report_on, with_server,
}

with scenarios, keys.Keys, keys.KeyChecks = scenes.server_keys()

test "an impact says whose reports would break, and whose would change silently" {
  with_server(() => {
    (eve, ann, bo) = (hire("eve", :engineer), hire("ann", :analyst), hire("bo", :analyst))
    (price, total) = (add_column(eve, "price"), add_column(eve, "total"))
    big_orders = add_column(eve, "big_orders")
    _ = link_columns(eve, price, :summarized, total)
    _ = link_columns(eve, price, :filters, big_orders)
    revenue = report_on(ann, "Revenue", total, :copied)
    _ = link_report(ann, price, :joins, revenue)
    _ = report_on(bo, "Big orders", big_orders, :copied)
    _ = report_on(bo, "Unrelated", add_column(eve, "color"), :copied)

    found = eve.get("/columns/{price}/impact")
    expect listed(found, "report.name") == ["Revenue", "Big orders"]
    expect listed(found, "report.owner_name") == ["ann", "bo"]
    expect listed(found, "effect") == ["breaks", "changes_silently"]
    expect found.int_at("totals.breaks") == 1 and found.int_at("totals.changes_silently") == 1
    expect found.json_at("items.0.path")
      == `[{"link_id":1,"from":"sales.price","kind":"summarized","to":"sales.total"},`
        + `{"link_id":3,"from":"sales.total","kind":"copied","to":"Revenue"}]`
    expect eve.get("/columns/99/impact").status() == 404
  })
}

test "an impact leaves out archived reports and removed links" {
  with_server(() => {
    eve = hire("eve", :engineer)
    (price, total) = (add_column(eve, "price"), add_column(eve, "total"))
    link = link_columns(eve, price, :copied, total).int_at("id")
    _ = report_on(eve, "New", total, :copied)
    _ = scenes.set_status(eve, report_on(eve, "Old", price, :copied), "archived")
    expect listed(eve.get("/columns/{price}/impact"), "report.name") == ["New"]

    _ = eve.delete("/links/{link}")
    expect eve.get("/columns/{price}/impact").int_at("items.size") == 0
  })
}

test "an impact comes in pages, with the totals of all of them" {
  with_server(() => {
    eve = hire("eve", :engineer)
    price = add_column(eve, "price")
    for name in ["A", "B", "C"] { _ = report_on(eve, name, price, :copied) }

    first = eve.get("/columns/{price}/impact?limit=2")
    expect listed(first, "report.name") == ["A", "B"] and first.int_at("totals.breaks") == 3

    last = eve.get("/columns/{price}/impact?limit=2&after={first.int_at("next")}")
    expect listed(last, "report.name") == ["C"] and not last.contains("\"next\"")
    expect eve.get("/columns/{price}/impact?limit=0").status() == 400
  })
}

test "a label passes copies, summaries and masks, until a mask is approved" {
  with_server(() => {
    (eve, sam) = (hire("eve", :engineer), hire("sam", :steward))
    (email, contact) = (add_column(eve, "email"), add_column(eve, "contact"))
    (hash, top_hash) = (add_column(eve, "hash"), add_column(eve, "top_hash"))
    _ = link_columns(eve, email, :copied, contact)
    mask = link_columns(eve, contact, :masked, hash).int_at("id")
    _ = link_columns(eve, hash, :summarized, top_hash)
    report = report_on(eve, "Top users", top_hash, :copied)
    _ = report_on(eve, "Has an email", email, :filters)
    expect eve.get("/exposures").int_at("items.size") == 0
    expect eve.get("/columns/{contact}/impact").int_at("totals.exposes") == 0

    _ = scenes.set_labels(sam, email, ["pii"])
    expect listed(eve.get("/exposures"), "report.name") == ["Top users"]
    expect eve.get("/exposures").json_at("items.0.path.1.is_approved") == "false"
    expect eve.get("/reports/{report}/sensitivity").int_at("items.0.path.size") == 4
    expect eve.get("/columns/{contact}/impact").json_at("items.0.exposes") == `["pii"]`
    expect eve.get("/columns/{email}/impact").int_at("totals.exposes") == 1

    _ = scenes.approve(sam, mask)
    expect eve.get("/exposures").int_at("items.size") == 0
    expect eve.get("/columns/{contact}/sensitivity").json_at("labels") == `["pii"]`
    expect eve.get("/columns/{hash}/sensitivity").json_at("labels") == "[]"
    masked = eve.get("/columns/{email}/impact")
    expect masked.text_at("items.0.effect") == "breaks"
      and masked.json_at("items.0.exposes") == "[]"

    _ = sam.delete("/links/{mask}/approval")
    expect eve.get("/exposures").int_at("items.size") == 1
  })
}

test "an approved mask doesn't cover a copy that goes round it" {
  with_server(() => {
    (eve, sam) = (hire("eve", :engineer), hire("sam", :steward))
    (email, hash) = (add_column(eve, "email"), add_column(eve, "hash"))
    _ = scenes.set_labels(sam, email, ["pii"])
    _ = scenes.approve(sam, link_columns(eve, email, :masked, hash).int_at("id"))
    _ = link_columns(eve, email, :copied, hash)
    _ = report_on(eve, "Users", hash, :copied)
    expect eve.get("/exposures").text_at("items.0.path.0.kind") == "copied"
  })
}

test "a report with two sensitive sources is one exposure, and its own page has both" {
  with_server(() => {
    (eve, sam) = (hire("eve", :engineer), hire("sam", :steward))
    (email, salary) = (add_column(eve, "email"), add_column(eve, "salary"))
    _ = scenes.set_labels(sam, email, ["pii"])
    _ = scenes.set_labels(sam, salary, ["pay", "pii"])
    report = report_on(eve, "Payroll", email, :copied)
    _ = link_report(eve, salary, :summarized, report)

    expect listed(eve.get("/exposures"), "report.name") == ["Payroll"]
    expect listed(eve.get("/exposures?label=pay"), "source.name") == ["salary"]
    expect eve.get("/exposures?label=health").int_at("items.size") == 0
    expect listed(eve.get("/reports/{report}/sensitivity"), "source.name") == ["email", "salary"]
    expect eve.get("/reports/{report}/sensitivity?limit=1").json_at("labels") == `["pay","pii"]`
    expect eve.get("/columns/{email}/sensitivity").int_at("items.0.path.size") == 0
  })
}

test "following `next` finds every exposure and every source, each once" {
  with_server(() => {
    (eve, sam) = (hire("eve", :engineer), hire("sam", :steward))
    profile = add_column(eve, "profile")
    for name in ["email", "phone", "address"] {
      source = add_column(eve, name)
      _ = scenes.set_labels(sam, source, ["pii"])
      _ = link_columns(eve, source, :copied, profile)
    }

    reports = ["A", "B", "C"].map(name => report_on(eve, name, profile, :copied))

    for path in ["/exposures?limit=2", "/exposures?label=pii&limit=2"] {
      expect pages(eve, path).map(page => listed(page, "report.name")) == [["A", "B"], ["C"]]
    }

    for target in ["/columns/{profile}", "/reports/{reports[0]}"] {
      found = pages(eve, "{target}/sensitivity?limit=2")
      expect found.map(page => listed(page, "source.name")) == [["email", "phone"], ["address"]]
      expect found.all(page => page.json_at("labels") == `["pii"]`)
    }
  })
}

test "a search for a label finds a column by any of its labels, and by no part of one" {
  with_server(() => {
    (eve, sam) = (hire("eve", :engineer), hire("sam", :steward))
    salary = add_column(eve, "salary")
    _ = scenes.set_labels(sam, salary, ["gdpr", "pay", "pii"])
    _ = report_on(eve, "Payroll", salary, :copied)

    for label in ["gdpr", "pay", "pii"] {
      expect listed(eve.get("/exposures?label={label}"), "report.name") == ["Payroll"]
    }

    for label in ["p", "payroll", "p_y"] {
      expect eve.get("/exposures?label={label}").int_at("items.size") == 0
    }
  })
}

test "a column with labels of its own exposes those that it inherits too" {
  with_server(() => {
    (eve, sam) = (hire("eve", :engineer), hire("sam", :steward))
    profile = add_column(eve, "profile")
    _ = scenes.set_labels(sam, profile, ["internal", "pii"])
    for (label, kind) in [("pii", Kind.copied), ("pay", :summarized), ("health", :filters)] {
      source = add_column(eve, label)
      _ = scenes.set_labels(sam, source, [label])
      _ = link_columns(eve, source, kind, profile)
    }

    _ = report_on(eve, "People", profile, :copied)

    found = eve.get("/columns/{profile}/impact")
    expect found.json_at("items.0.exposes") == `["internal","pay","pii"]`
    expect found.json_at("column.labels") == `["internal","pii"]`
  })
}

test "a report behind an approved mask counts as breaking, but not as exposing" {
  with_server(() => {
    (eve, sam) = (hire("eve", :engineer), hire("sam", :steward))
    (email, hash) = (scenes.add_column(eve, "email"), scenes.add_column(eve, "hash"))
    _ = scenes.set_labels(sam, email, ["pii"])
    _ = scenes.approve(sam, scenes.link_columns(eve, email, :masked, hash).int_at("id"))
    for column in [email, hash] { _ = scenes.report_on(eve, "Users", column, :copied) }

    expect eve.get("/columns/{email}/impact").json_at("totals")
      == `{"breaks":2,"changes_silently":0,"exposes":1}`
  })
}
