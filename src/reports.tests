import keys
import server/scenarios
import ./scenes { admin, hand_over, hire, id_of, with_rows, with_server }

with scenarios, keys.Keys, keys.KeyChecks = scenes.server_keys()

test "only its owner archives a report" {
  with_server(() => {
    ann = hire("ann", :analyst)
    report = scenes.add_report(ann, "Revenue")
    for other in [hire("bo", :analyst), hire("eve", :engineer), hire("sam", :steward), admin()] {
      expect scenes.set_status(other, report, "archived").status() == 403
      expect other.get("/reports/{report}").text_at("status") == "live"
    }

    expect scenes.set_status(ann, report, "archived").text_at("status") == "archived"
    expect ann.get("/reports?status=live").int_at("items.size") == 0
    expect ann.get("/reports?status=archived&owner_id={id_of(ann)}").int_at("items.size") == 1
    expect scenes.set_status(ann, 99, "live").status() == 404
  })
}

test "its owner or an admin hands a report over" {
  with_server(() => {
    (ann, eve) = (hire("ann", :analyst), hire("eve", :engineer))
    report = scenes.add_report(ann, "Revenue")
    expect hand_over(eve, report, id_of(eve)).status() == 403
    expect hand_over(ann, report, 99).text_at("field") == "owner_id"
    expect hand_over(ann, report, id_of(eve)).int_at("owner_id") == id_of(eve)
    expect scenes.set_status(ann, report, "archived").status() == 403
    expect hand_over(admin(), report, id_of(ann)).status() == 200
    expect eve.get("/reports/{report}").int_at("owner_id") == id_of(ann)
  })
}

const nearly_full: Sql = """
  insert into report (name, owner_id, status) select 'Old', 1, 'live' from generate_series(1, 9999)
  """

test "nobody registers more reports than their quota, though they may be handed more" {
  scenes.with_old_rows([nearly_full], () => {
    expect admin().post("/reports", `{"name":"Last"}`).status() == 201
    expect admin().post("/reports", `{"name":"More"}`).text_at("code") == "quota"

    ann = hire("ann", :analyst)
    expect hand_over(ann, scenes.add_report(ann, "Gift"), 1).int_at("owner_id") == 1
  })
}

test "a report that I'm handed doesn't stop me from registering my own" {
  scenes.with_old_rows([nearly_full], () => {
    ann = hire("ann", :analyst)
    expect hand_over(ann, scenes.add_report(ann, "Junk"), 1).status() == 200
    expect admin().post("/reports", `{"name":"Last"}`).status() == 201
  })
}

const two_nearly_full: Sql = """
  insert into account (name, role, token_hash)
    values ('ann', 'analyst', sha256('ann')), ('sam', 'steward', sha256('sam'));
  insert into report (name, owner_id, status)
    select 'Old', 3 - n % 2, 'live' from generate_series(1, 2 * 9999) n
  """

test "handovers neither use up anyone's quota nor give them more" {
  scenes.with_old_rows([two_nearly_full], () => {
    (ann, sam) = (scenes.with_token("ann", "ann"), scenes.with_token("sam", "sam"))
    expect hand_over(ann, 1, each(1..=3)).status() == 200
    expect hand_over(sam, 2, each(1..=3)).status() == 200
    for client in [ann, sam] {
      expect client.post("/reports", `{"name":"Last"}`).status() == 201
      expect client.post("/reports", `{"name":"More"}`).status() == 409
    }
  })
}

const busy_engineer: Sql = """
  insert into account (name, role, token_hash) values ('eve', 'engineer', sha256('eve'));
  insert into report (name, owner_id, status, registered_by)
    select 'For others', 1, 'live', 2 from generate_series(1, 10000)
  """

test "an engineer who registers everyone's reports has no quota" {
  with_rows([busy_engineer], () => {
    expect scenes.with_token("eve", "eve").post("/reports", `{"name":"More"}`).status() == 201
  })
}
