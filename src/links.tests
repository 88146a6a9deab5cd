import error
import keys
import sql { Sql }
import server/db
import server/scenarios
import server/test_db
import ./scenes {
  add_column, add_report, admin, hire, id_of, link_columns, link_report, with_rows, with_server,
}

with scenarios, keys.Keys, keys.KeyChecks = scenes.server_keys()

test "an engineer links two columns once in each way" {
  with_server(() => {
    eve = hire("eve", :engineer)
    (price, total) = (add_column(eve, "price"), add_column(eve, "total"))
    for kind in Kind.all { expect link_columns(eve, price, kind, total).status() == 201 }

    expect link_columns(eve, price, :copied, total).text_at("code") == "link_exists"
    expect eve.get("/links?from_column={price}").int_at("items.size") == 5
    expect eve.get("/links?to_column={total}&kind=joins").text_at("items.0.kind") == "joins"
    expect eve.get("/links?to_column={price}").int_at("items.size") == 0
  })
}

test "a link joins a real column to one real target" {
  with_server(() => {
    eve = hire("eve", :engineer)
    (price, report) = (add_column(eve, "price"), add_report(eve, "Revenue"))
    expect link_columns(eve, 99, :copied, price).text_at("field") == "from_column"
    expect link_columns(eve, price, :copied, 99).text_at("field") == "to_column"
    expect link_report(eve, price, :copied, 99).text_at("field") == "to_report"

    start = "\{\"from_column\":{price},\"kind\":\"copied\""
    expect eve.post("/links", start + "}").status() == 400
    expect eve.post("/links", "{start},\"to_column\":{price},\"to_report\":{report}}").status()
      == 400
  })
}

test "only engineers add and remove links between columns, and a removed link is remembered" {
  with_server(() => {
    eve = hire("eve", :engineer)
    (price, total) = (add_column(eve, "price"), add_column(eve, "total"))
    link = link_columns(eve, price, :copied, total).int_at("id")
    for other in [hire("ann", :analyst), hire("sam", :steward), admin()] {
      expect link_columns(other, price, :joins, total).status() == 403
      expect other.delete("/links/{link}").status() == 403
    }

    expect eve.delete("/links/{link}").status() == 204
    expect eve.get("/links/{link}").status() == 404 and eve.get("/links").int_at("items.size") == 0
    expect eve.get("/links?removed=true").int_at("items.0.removed_by") == id_of(eve)
    expect link_columns(eve, price, :copied, total).status() == 201
  })
}

test "its owner or an engineer links a report, and only its owner unlinks it" {
  with_server(() => {
    (eve, ann, bo) = (hire("eve", :engineer), hire("ann", :analyst), hire("bo", :analyst))
    (price, report) = (add_column(eve, "price"), add_report(ann, "Revenue"))
    expect link_report(bo, price, :copied, report).status() == 403
    expect link_report(ann, price, :copied, report).status() == 201

    link = link_report(eve, price, :filters, report).int_at("id")
    for other in [eve, bo, admin()] { expect other.delete("/links/{link}").status() == 403 }

    expect ann.delete("/links/{link}").status() == 204
    expect ann.get("/links?to_report={report}").int_at("items.size") == 1
  })
}

const wide_report: Sql = """
  insert into report (name, owner_id, status) values ('Wide', 1, 'live');
  insert into warehouse_column (table_name, name) select 'wide', n from generate_series(1, 1999) n;
  insert into link (from_column, to_report, kind, note, registered_by)
    select id, 1, 'copied', '', 1 from warehouse_column
  """

test "no report gets more links than its quota" {
  with_rows([wide_report], () => {
    expect link_report(admin(), 1, :filters, 1).status() == 201
    expect link_report(admin(), 1, :joins, 1).text_at("code") == "quota"
  })
}

test "only a steward approves a link, and only if it's a mask" {
  with_server(() => {
    (eve, sam) = (hire("eve", :engineer), hire("sam", :steward))
    (email, hash) = (add_column(eve, "email"), add_column(eve, "hash"))
    summary = link_columns(eve, email, :summarized, hash).int_at("id")
    expect scenes.approve(sam, summary).text_at("code") == "not_a_mask"

    mask = link_columns(eve, email, :masked, hash).int_at("id")
    expect scenes.approve(sam, mask).int_at("approved_by") == id_of(sam)
    for other in [eve, hire("ann", :analyst), admin()] {
      expect scenes.approve(other, mask).status() == 403
      expect other.delete("/links/{mask}/approval").status() == 403
    }

    expect sam.delete("/links/{mask}/approval").status() == 204
    expect not sam.get("/links/{mask}").contains("approved_by")
  })
}

test "a steward can't approve their own mask" {
  with_server(() => {
    (eve, sam) = (hire("eve", :engineer), hire("sam", :steward))
    mask = link_report(sam, add_column(eve, "email"), :masked, add_report(sam, "Mine")).int_at("id")
    expect scenes.approve(sam, mask).status() == 403
    expect scenes.approve(hire("sue", :steward), mask).status() == 200
  })
}

test "a mask keeps its first approver, until any steward takes the approval back" {
  with_server(() => {
    (eve, sam, sue) = (hire("eve", :engineer), hire("sam", :steward), hire("sue", :steward))
    mask =
      link_columns(eve, add_column(eve, "email"), :masked, add_column(eve, "hash")).int_at("id")
    _ = scenes.approve(sam, mask)
    again = scenes.approve(sue, mask)
    expect again.status() == 200 and again.int_at("approved_by") == id_of(sam)

    expect sue.delete("/links/{mask}/approval").status() == 204
    expect scenes.approve(sue, mask).int_at("approved_by") == id_of(sue)
  })
}

test "a mask that's removed and added again needs a new approval" {
  with_server(() => {
    (eve, sam) = (hire("eve", :engineer), hire("sam", :steward))
    (email, hash) = (add_column(eve, "email"), add_column(eve, "hash"))
    _ = scenes.set_labels(sam, email, ["pii"])
    first = link_columns(eve, email, :masked, hash).int_at("id")
    _ = scenes.approve(sam, first)
    _ = eve.delete("/links/{first}")
    _ = link_columns(eve, email, :masked, hash)
    expect scenes.approve(sam, first).status() == 404
    expect eve.get("/columns/{hash}/sensitivity").json_at("labels") == `["pii"]`
  })
}

test "the database itself refuses an approval of one's own mask, or of a copy" {
  with_server(() => {
    eve = hire("eve", :engineer)
    (email, hash) = (add_column(eve, "email"), add_column(eve, "hash"))
    for kind in [Kind.masked, :copied] { _ = link_columns(eve, email, kind, hash) }

    (eve_id, sam_id) = (id_of(eve), id_of(hire("sam", :steward)))
    with db.Pool = db.new_pool(), db.Db = test_db.of_scene() {
      for (kind, by) in [(Kind.masked, eve_id), (Kind.copied, sam_id)] {
        expect db.execute(
          "update link set approved_by = {by} where kind = {kind}"
        ) fails error.Error { .. }
      }

      expect db.execute("update link set approved_by = {sam_id} where kind = 'masked'") == 1
    }
  })
}

// Ann has registered 99,999 links, into reports 1 to 50. Report 51 is hers too, and has none.
const many_links: Sql = """
  insert into account (name, role, token_hash) values ('ann', 'analyst', sha256('ann'));
  insert into report (name, owner_id, status) select 'Wide', 2, 'live' from generate_series(1, 51);
  insert into warehouse_column (table_name, name) select 'wide', n from generate_series(1, 2000) n;
  insert into link (from_column, to_report, kind, note, registered_by)
    select n % 2000 + 1, n / 2000 + 1, 'copied', '', 2 from generate_series(1, 99999) n
  """

test "an analyst can't add more links than everyone else's questions can follow" {
  set_time_limit(120s)
  with_rows([many_links], () => {
    ann = scenes.with_token("ann", "ann")
    expect link_report(ann, 1, :copied, 51).status() == 201
    expect link_report(ann, 2, :copied, 51).status() == 409
  })
}

// How many links, of three, the owner can add to a new report. They're removed again.
fn room_for_links(owner: scenarios.TestClient) -> Int {
  report = add_report(owner, "Trial")
  replies = [1, 2, 3].map(column => link_report(owner, column, :copied, report))
  for reply in replies {
    if reply.status() == 201 {
      expect owner.delete("/links/{reply.int_at("id")}").status() == 204
    } else {
      expect reply.text_at("code") == "quota"
    }
  }

  replies.count(reply => reply.status() == 201)
}

type Move = archives | hands_over | gets_report | gets_link | removes_link

test "only removing my own link changes how many more I may add" {
  set_time_limit(120s)
  with_rows([many_links], () => {
    (ann, eve) = (scenes.with_token("ann", "ann"), hire("eve", :engineer))
    for move in Move.all {
      reply = match move {
        :archives => scenes.set_status(ann, 2, "archived")
        :hands_over => scenes.hand_over(ann, 3, id_of(eve))
        :gets_report => scenes.hand_over(eve, scenes.report_on(eve, "Gift", 1, :copied), id_of(ann))
        :gets_link => link_report(eve, 1, :joins, 51)
        :removes_link => ann.delete("/links/1")
      }

      expect reply.status() < 300
      expect room_for_links(ann) == if move == :removes_link { 2 } else { 1 }
    }
  })
}
