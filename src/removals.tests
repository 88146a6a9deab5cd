import keys
import tasks
import server/scenarios { TestClient }
import ./scenes {
  add_column, admin, hire, id_of, link_columns, listed, propose, report_on, sign, with_server,
}

with scenarios, keys.Keys, keys.KeyChecks = scenes.server_keys()

// The names of the owners who have yet to sign.
fn awaited(removal: Int) -> List<Text> {
  shown = admin().get("/removals/{removal}")
  var owners = List<Text>()
  for at in 0..shown.int_at("owners.size") {
    if shown.json_at("owners.{at}.has_signed") == "false" {
      owners.push(shown.text_at("owners.{at}.name"))
    }
  }

  owners
}

test "a removal asks each affected owner once, and nobody signs for another" {
  with_server(() => {
    (eve, ann, bo) = (hire("eve", :engineer), hire("ann", :analyst), hire("bo", :analyst))
    (price, big_orders) = (add_column(eve, "price"), add_column(eve, "big_orders"))
    _ = link_columns(eve, price, :filters, big_orders)
    for name in ["Revenue", "Margin"] { _ = report_on(ann, name, price, :copied) }

    _ = report_on(bo, "Big orders", big_orders, :copied)
    _ = scenes.set_status(eve, report_on(eve, "Old", price, :copied), "archived")

    removal = propose(eve, price).int_at("id")
    expect awaited(removal) == ["ann", "bo"]
    expect listed(eve.get("/removals/{removal}/reports"), "name")
      == ["Revenue", "Margin", "Big orders"]
    for other in [eve, admin()] { expect sign(other, removal).status() == 403 }

    expect sign(ann, removal).status() == 204 and awaited(removal) == ["bo"]
    expect ann.get("/removals?awaiting={id_of(ann)}").int_at("items.size") == 0
    expect bo.get("/removals?awaiting={id_of(bo)}").int_at("items.0.id") == removal
    expect scenes.take_back(ann, removal).status() == 204
    expect awaited(removal) == ["ann", "bo"]
  })
}

test "a column has one open removal, and the next one asks again" {
  with_server(() => {
    (eve, ann) = (hire("eve", :engineer), hire("ann", :analyst))
    price = add_column(eve, "price")
    _ = report_on(ann, "Revenue", price, :copied)
    expect propose(ann, price).status() == 403 and propose(eve, 99).text_at("field") == "column_id"

    first = propose(eve, price).int_at("id")
    expect propose(eve, price).text_at("code") == "already_proposed"
    _ = sign(ann, first)
    expect scenes.withdraw(ann, first).status() == 403
    expect scenes.withdraw(eve, first).text_at("status") == "withdrawn"
    expect sign(ann, first).text_at("code") == "removal_closed"

    expect awaited(propose(eve, price).int_at("id")) == ["ann"]
    expect listed(eve.get("/removals?column_id={price}"), "status") == ["withdrawn", "open"]
  })
}

test "an owner who becomes affected while a removal is open is asked too" {
  with_server(() => {
    (eve, ann, bo) = (hire("eve", :engineer), hire("ann", :analyst), hire("bo", :analyst))
    (price, total, tax) =
      (add_column(eve, "price"), add_column(eve, "total"), add_column(eve, "tax"))
    _ = link_columns(eve, price, :copied, total)
    archived = report_on(eve, "Old", total, :copied)
    _ = scenes.set_status(eve, archived, "archived")
    _ = report_on(bo, "Tax", tax, :copied)
    removal = propose(eve, price).int_at("id")
    expect awaited(removal).is_empty()

    _ = report_on(ann, "Revenue", total, :copied)
    _ = link_columns(eve, total, :joins, tax)
    _ = scenes.set_status(eve, archived, "live")
    expect awaited(removal) == ["eve", "ann", "bo"]

    // An earlier sign-off doesn't cover a later report.
    for owner in [eve, ann, bo] { _ = sign(owner, removal) }

    _ = report_on(ann, "Margin", price, :filters)
    expect awaited(removal) == ["ann"]
  })
}

test "a report's new owner signs for it, unless the removal is closed" {
  with_server(() => {
    (eve, ann, bo) = (hire("eve", :engineer), hire("ann", :analyst), hire("bo", :analyst))
    price = add_column(eve, "price")
    report = report_on(ann, "Revenue", price, :copied)
    removal = propose(eve, price).int_at("id")
    _ = sign(ann, removal)
    _ = scenes.hand_over(ann, report, id_of(bo))
    expect awaited(removal) == ["bo"] and sign(ann, removal).status() == 403

    _ = scenes.withdraw(eve, removal)
    _ = scenes.hand_over(bo, report, id_of(ann))
    expect awaited(removal) == ["bo"]
  })
}

test "signing again, or handing a report to its own owner, leaves the sign-off as it was" {
  with_server(() => {
    (eve, ann) = (hire("eve", :engineer), hire("ann", :analyst))
    price = add_column(eve, "price")
    report = report_on(ann, "Revenue", price, :copied)
    removal = propose(eve, price).int_at("id")
    _ = sign(ann, removal)
    signed_at = eve.get("/removals/{removal}/reports").text_at("items.0.signed_at")
    scenarios.wait(1s)

    expect sign(ann, removal).status() == 204
    expect scenes.hand_over(ann, report, id_of(ann)).status() == 200
    expect scenes.hand_over(eve, report, id_of(ann)).status() == 403
    expect listed(eve.get("/removals/{removal}/reports"), "signed_at") == [signed_at]
  })
}

type Rival = links_report | links_columns | goes_live | is_handed_over

test "an owner who becomes affected just as a removal is proposed is asked" {
  rival = each(Rival.all)
  with_server(() => {
    (eve, ann, bo) = (hire("eve", :engineer), hire("ann", :analyst), hire("bo", :analyst))
    (price, tax) = (add_column(eve, "price"), add_column(eve, "tax"))
    (live, archived) = (report_on(ann, "Tax", tax, :copied), report_on(ann, "Old", price, :copied))
    _ = scenes.set_status(ann, archived, "archived")
    gift = if rival == :is_handed_over { report_on(bo, "Gift", price, :copied) } else { 0 }
    ann_id = id_of(ann)

    replies = simulate(only: [], () => tasks.map_index(2, turn => {
      if turn == 0 { return propose(eve, price) }
      match rival {
        :links_report => scenes.link_report(ann, price, :copied, live)
        :links_columns => link_columns(eve, price, :joins, tax)
        :goes_live => scenes.set_status(ann, archived, "live")
        :is_handed_over => scenes.hand_over(bo, gift, ann_id)
      }
    }))

    expect replies.all(reply => reply.status() < 300)
    expect awaited(replies[0].int_at("id")) == ["ann"]
  })
}

test "a sign-off that's given as its report is handed over doesn't bind the new owner" {
  with_server(() => {
    (eve, ann, bo) = (hire("eve", :engineer), hire("ann", :analyst), hire("bo", :analyst))
    price = add_column(eve, "price")
    report = report_on(ann, "Revenue", price, :copied)
    (removal, bo_id) = (propose(eve, price).int_at("id"), id_of(bo))

    statuses = simulate(only: [], () => tasks.map_index(2, turn => {
      if turn == 0 { return sign(ann, removal).status() }
      scenes.hand_over(admin(), report, bo_id).status()
    }))

    expect statuses[0] is 204 | 403 and statuses[1] == 200
    expect awaited(removal) == ["bo"]
  })
}

test "a closed removal doesn't ask about later reports" {
  with_server(() => {
    (eve, ann) = (hire("eve", :engineer), hire("ann", :analyst))
    price = add_column(eve, "price")
    removal = propose(eve, price).int_at("id")
    _ = scenes.withdraw(eve, removal)
    _ = report_on(ann, "Revenue", price, :copied)
    expect awaited(removal).is_empty()
  })
}

// Returns a new column, its link to a copy, and a report that uses the copy.
fn report_on_copy(eve: TestClient, owner: TestClient) -> (Int, Int, Int) {
  (price, total) = (add_column(eve, "price"), add_column(eve, "total"))
  link = link_columns(eve, price, :copied, total).int_at("id")
  (price, link, report_on(owner, "Revenue", total, :copied))
}

test "cutting a link, withdrawing and proposing again doesn't get round an owner" {
  signs_first = each(false, true)
  with_server(() => {
    (eve, ann) = (hire("eve", :engineer), hire("ann", :analyst))
    (price, link, _) = report_on_copy(eve, ann)
    first = propose(eve, price).int_at("id")
    if signs_first { expect sign(ann, first).status() == 204 }

    _ = eve.delete("/links/{link}")
    _ = scenes.withdraw(eve, first)
    second = propose(eve, price).int_at("id")
    expect awaited(second) == ["ann"]
    expect eve.get("/removals/{second}").int_at("owners.0.reports") == 1
    expect listed(eve.get("/removals?awaiting={id_of(ann)}"), "id") == ["{second}"]

    refused = scenes.complete(eve, second)
    expect refused.status() == 409 and refused.text_at("code") == "sign_off_missing"
    expect sign(ann, second).status() == 204 and scenes.complete(eve, second).status() == 200
  })
}

test "a report that's archived isn't listed again until it's live, and then under its new owner" {
  with_server(() => {
    (eve, ann, bo) = (hire("eve", :engineer), hire("ann", :analyst), hire("bo", :analyst))
    (price, link, report) = report_on_copy(eve, ann)
    first = propose(eve, price).int_at("id")
    _ = eve.delete("/links/{link}")
    _ = scenes.withdraw(eve, first)
    _ = scenes.set_status(ann, report, "archived")
    second = propose(eve, price).int_at("id")
    expect eve.get("/removals/{second}").int_at("owners.size") == 0

    _ = scenes.withdraw(eve, second)
    _ = scenes.set_status(ann, report, "live")
    _ = scenes.hand_over(ann, report, id_of(bo))
    third = propose(eve, price).int_at("id")
    expect awaited(third) == ["bo"] and eve.get("/removals/{third}").int_at("owners.size") == 1
    expect eve.get("/removals/{second}").int_at("owners.size") == 0
  })
}

test "a report that was cut off before any proposal for the column listed it isn't asked" {
  with_server(() => {
    (eve, ann) = (hire("eve", :engineer), hire("ann", :analyst))
    (price, link, report) = report_on_copy(eve, ann)
    tax = add_column(eve, "tax")
    _ = scenes.link_report(ann, tax, :copied, report)
    _ = scenes.withdraw(eve, propose(eve, tax).int_at("id"))
    _ = eve.delete("/links/{link}")
    removal = propose(eve, price).int_at("id")
    for status in ["archived", "live"] { _ = scenes.set_status(ann, report, status) }

    expect scenes.complete(eve, removal).status() == 200
  })
}

const withdrawn_long_ago: Sql = """
  insert into account (name, role) values ('ann', 'analyst');
  insert into warehouse_column (table_name, name) values ('sales', 'price');
  insert into report (name, owner_id, status) values ('Revenue', 2, 'live');
  insert into removal (column_id, reason, status, proposed_by) values (1, '', 'withdrawn', 1);
  insert into sign_off values (1, 1, 2, now())
  """

test "a proposal that was withdrawn under the first release counts too" {
  scenes.with_old_rows([withdrawn_long_ago], () => {
    expect awaited(propose(hire("eve", :engineer), 1).int_at("id")) == ["ann"]
  })
}

test "a cut-off report that's brought back or handed over just as it's proposed again is asked" {
  is_handover = each(false, true)
  with_server(() => {
    (eve, ann, bo) = (hire("eve", :engineer), hire("ann", :analyst), hire("bo", :analyst))
    (price, link, report) = report_on_copy(eve, ann)
    _ = scenes.withdraw(eve, propose(eve, price).int_at("id"))
    _ = eve.delete("/links/{link}")
    if not is_handover { _ = scenes.set_status(ann, report, "archived") }

    bo_id = id_of(bo)
    replies = simulate(only: [], () => tasks.map_index(2, turn => {
      if turn == 0 { return propose(eve, price) }
      if is_handover { return scenes.hand_over(ann, report, bo_id) }
      scenes.set_status(ann, report, "live")
    }))

    expect replies.map(reply => reply.status()) == [201, 200]
    expect awaited(replies[0].int_at("id")) == if is_handover { ["bo"] } else { ["ann"] }
  })
}

type Move = proposes_again | switches_status | hands_over | signs

test "whatever happens after a live report is cut off, its owner has to sign the open proposal" {
  set_time_limit(120s)
  moves = [each(Move.all), each(Move.all), each(Move.all)]
  with_server(() => {
    (eve, ann, bo) = (hire("eve", :engineer), hire("ann", :analyst), hire("bo", :analyst))
    (price, link, report) = report_on_copy(eve, ann)
    var removal = propose(eve, price).int_at("id")
    var is_live = true
    var is_anns = true
    var is_signed = false
    _ = eve.delete("/links/{link}")

    for move in moves {
      (owner, other) = if is_anns { (ann, bo) } else { (bo, ann) }
      match move {
        :proposes_again => {
          _ = scenes.withdraw(eve, removal)
          removal = propose(eve, price).int_at("id")
          is_signed = false
        }
        :switches_status => {
          is_live = not is_live
          _ = scenes.set_status(owner, report, if is_live { "live" } else { "archived" })
        }
        :hands_over => {
          _ = scenes.hand_over(owner, report, id_of(other))
          is_anns = not is_anns
          is_signed = false
        }
        :signs => is_signed = sign(owner, removal).status() == 204
      }

      if is_live {
        expect awaited(removal) == if is_signed { [] } else if is_anns { ["ann"] } else { ["bo"] }
      }
    }

    if is_live {
      expect scenes.complete(eve, removal).status() == if is_signed { 200 } else { 409 }
    }
  })
}
