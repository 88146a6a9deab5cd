// Definitions that overlap with other requests.
import keys
import tasks
import server/scenarios
import ./lineage { Kind }
import ./scenes { Table, admin, column_id, listed }
import ./tables {
  counts, field, from_m, is_retired, just_a, m, names_in, raw, removals_of, retired_and_left,
  with_m, with_raw,
}

with scenarios, keys.Keys, keys.KeyChecks = scenes.server_keys()

// The kinds of the links between columns, which tell these tests' definitions apart.
fn kinds() -> List<Text> { listed(admin().get("/links"), "kind") }

fn all_by(kind: Kind, table_name: Str) -> Table {
  Table { table_name, columns: ["a", "b"].map(name => field(name, [raw("email", kind)])) }
}

test "of two definitions that are sent at once, one follows the other" {
  is_new = each(false, true)
  with_raw(team => {
    if not is_new { _ = scenes.deploy(team.eve, all_by(:joins, "μισθος")) }

    definitions = [all_by(:copied, "μισθος"), all_by(:summarized, "ΜΙΣΘΟΣ")]
    replies = simulate(
      only: [],
      () => tasks.map_index(2, turn => scenes.deploy(team.eve, definitions[turn])),
    )
    expect replies.map(counts).sorted() == [if is_new { "2/0/0" } else { "2/2/0" }, "2/2/0"]
    expect names_in("μισθος") == ["a", "b"]
    expect kinds() == ["copied", "copied"] or kinds() == ["summarized", "summarized"]
  })
}

test "no answer shows part of a definition, or any of a dry run" {
  dry_run = each(false, true)
  with_raw(team => {
    _ = scenes.deploy(team.eve, all_by(:copied, "m"))
    for name in ["a", "b"] {
      _ = scenes.report_on(team.ann, name, column_id("m", name), :copied)
    }

    path = "/columns/{column_id("raw", "email")}/impact"
    before = admin().get(path).body
    replies = simulate(only: [], () => tasks.map_index(3, turn => {
      if turn > 0 { return admin().get(path) }
      scenes.deploy(team.eve, Table { ..all_by(:joins, "m"), dry_run })
    }))

    after = admin().get(path).body
    expect counts(replies[0]) == "2/2/0" and (after == before) == dry_run
    expect replies[1..].all(reply => reply.body == before or reply.body == after)
  })
}

type Rival = retires | proposes | removes_link | adds_link

test "a definition and another write each see all of the other or none" {
  rival = each(Rival.all)
  with_raw(team => {
    _ = scenes.deploy(team.eve, m([
      field("a", [raw("email")]),
      field("b", [raw("email"), from_m("a")]),
    ]))
    (price, b) = (column_id("raw", "price"), column_id("m", "b"))
    report = scenes.report_on(team.ann, "R", b, :copied)
    into_a = admin().get("/links?to_column={column_id("m", "a")}").int_at("items.0.id")
    if rival == :retires { _ = scenes.propose(team.eve, price) }

    replies = simulate(only: [], () => tasks.map_index(2, turn => {
      if turn == 0 {
        return scenes.deploy(team.eve, m([field("b", [from_m("a"), raw("price")])]))
      }

      match rival {
        :retires => scenes.complete(team.eve, 1)
        :proposes => scenes.propose(team.eve, price)
        :removes_link => team.eve.delete("/links/{into_a}")
        :adds_link => scenes.link_columns(team.eve, price, :copied, b)
      }
    }))

    statuses = replies.map(reply => reply.status())
    match rival {
      :retires => expect statuses == [200, 409] or statuses == [400, 200]
      :proposes =>
        expect listed(admin().get("/removals/{replies[1].int_at("id")}/reports"), "name") == ["R"]
      :removes_link => expect statuses == [200, 204]
      :adds_link => expect statuses == [200, if counts(replies[0]) == "1/1/1" { 409 } else { 201 }]
    }

    expect admin().get("/reports/{report}/sensitivity").json_at("labels") == `["pii"]`
  })
}

type User = links_report | links_column | goes_live | defines_other | takes_back

test "when a definition retires a column as it's put to use, only one of them happens" {
  user = each(User.all)
  with_m(team => {
    (b, price) = (column_id("m", "b"), column_id("raw", "price"))
    (live, archived) =
      (scenes.add_report(team.ann, "R"), scenes.report_on(team.ann, "Old", b, :copied))
    if user == :takes_back {
      _ = scenes.sign(team.ann, scenes.propose(team.eve, b).int_at("id"))
    }

    _ = scenes.set_status(team.ann, archived, "archived")
    replies = simulate(only: [], () => tasks.map_index(2, turn => {
      if turn == 0 { return scenes.deploy(team.eve, just_a()) }
      match user {
        :links_report => scenes.link_report(team.ann, b, :filters, live)
        :links_column => scenes.link_columns(team.eve, b, :joins, price)
        :goes_live => scenes.set_status(team.ann, archived, "live")
        :defines_other => scenes.deploy(team.eve, Table {
          table_name: "other",
          columns: [field("z", [from_m("b")])],
        })
        :takes_back => scenes.take_back(team.ann, 1)
      }
    }))

    expect retired_and_left(replies[0])
      == if is_retired("b") { `["b","c"] []` } else { `["c"] ["b"]` }
    if is_retired("b") {
      expect replies[1].status() == if user == :defines_other { 400 } else { 409 }
    } else {
      expect replies[1].status() < 300
    }
  })
}

type Retirer = defines | proposes | completes

test "a column that two requests retire or propose at once gets one removal" {
  retirer = each(Retirer.all)
  with_m(team => {
    b = column_id("m", "b")
    if retirer == :completes { _ = scenes.propose(team.eve, b) }

    replies = simulate(only: [], () => tasks.map_index(2, turn => {
      if turn == 0 { return scenes.deploy(team.eve, just_a()) }
      match retirer {
        :defines => scenes.deploy(team.eve, just_a())
        :proposes => scenes.propose(team.eve, b)
        :completes => scenes.complete(team.eve, 1)
      }
    }))

    (retired, status) = (replies[0].json_at("retired"), replies[1].status())
    match retirer {
      :defines =>
        expect replies.map(reply => reply.json_at("retired")).sorted() == [`["b","c"]`, "[]"]
      :proposes => expect retired == `["b","c"]` and status is 201 | 409
      :completes =>
        expect retired == `["b","c"]` and status == 409 or retired == `["c"]` and status == 200
    }

    for name in ["b", "c"] {
      expect is_retired(name) and listed(removals_of(name), "status") == ["completed"]
    }
  })
}
