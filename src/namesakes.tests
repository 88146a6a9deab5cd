// Registering a retired column again, by `POST /columns` or by a definition.
import json
import keys
import random
import tasks
import server/scenarios { TestClient }
import ./scenes {
  Field, Table, admin, column_id, define, hire, listed, own_labels, post_column, spellings,
  with_server,
}
import ./tables { field, from_m, just_a, m, of_reports, raw, retired_and_left, with_m }

with scenarios, keys.Keys, keys.KeyChecks = scenes.server_keys()

test "a column that's retired and listed again has its own labels, and they flow" {
  with_m(team => {
    old_b = column_id("m", "b")
    _ = scenes.set_labels(team.sam, old_b, ["pay"])
    _ = scenes.report_on(team.ann, "R", column_id("m", "a"), :copied)
    expect retired_and_left(define(team.eve, just_a())) == `["b","c"] []`

    reply = define(team.eve, m([field("a", [raw("email"), from_m("B")]), field("B", [])]))
    expect reply.json_at("added_columns") == `["B"]` and reply.json_at("kept_labels") == "[]"
    expect of_reports(reply, "report.name") == [`"R"`]
    expect of_reports(reply, "newly_exposes") == [`["pay"]`]
    expect column_id("m", "B") != old_b and own_labels(column_id("m", "B")) == `["pay"]`

    exposures = admin().get("/exposures?label=pay")
    expect listed(exposures, "report.name") == ["R"] and listed(exposures, "path.0.from") == ["m.B"]
  })
}

test "a new column has the labels of its latest retired namesake, and of no other column" {
  with_m(team => {
    first = column_id("m", "b")
    _ = scenes.set_labels(team.sam, first, ["pay"])
    _ = scenes.deploy(team.eve, just_a())
    second = post_column(team.eve, "M", "b")
    expect second.status() == 201 and second.json_at("labels") == `["pay"]`
    expect post_column(team.eve, "m", "c").json_at("labels") == "[]"
    expect post_column(team.eve, "other", "b").json_at("labels") == "[]"

    _ = scenes.set_labels(team.sam, second.int_at("id"), [])
    expect admin().get("/columns/{first}").json_at("labels") == `["pay"]`
    expect retired_and_left(define(team.eve, just_a())) == `["b","c"] []`
    expect post_column(team.eve, "m", "b").json_at("labels") == "[]"
  })
}

test "case is matched a letter at a time, so some names don't get their capitals' labels" {
  (name, capitals) = each(("straße", "STRASSE"), ("adı", "ADI"))
  with_server(() => {
    eve = hire("eve", :engineer)
    _ = scenes.set_labels(hire("sam", :steward), post_column(eve, "m", name).int_at("id"), ["pii"])
    reply = define(eve, Table { ..m([field(capitals, [])]), retire_unlisted: true })
    expect reply.json_at("added_columns") == json.encode([capitals])
    expect reply.json_at("retired") == json.encode([name])
    expect own_labels(column_id("m", capitals)) == "[]"
  })
}

test "a rare pair of names can't be registered side by side, and yet shares no labels" {
  (capital, small) = ("I\u{307}", "i\u{307}")
  with_server(() => {
    eve = hire("eve", :engineer)
    first = post_column(eve, "m", capital).int_at("id")
    _ = scenes.set_labels(hire("sam", :steward), first, ["pii"])
    for refused in [post_column(eve, "m", small), define(eve, tables.bare("m", ["a", small]))] {
      expect refused.status() == 409 and refused.text_at("code") == "name_taken"
    }

    scenes.retire(eve, first)
    expect post_column(eve, "m", small).json_at("labels") == "[]"
    expect tables.names_in("m") == [capital, small]
  })
}

// A column that a test has registered. Its names are in their plain spelling.
data Known { id: Int, table_name: Text, name: Text, labels: List<Text>, is_retired: Bool = false }

fn any_spelling(word: Str, edit rng: random.Rng) -> Text { spellings(word)[rng.below(4)] }

fn register(eve: TestClient, table_name: Str, name: Str, edit rng: random.Rng) -> Int {
  (table_spelled, spelled) = (any_spelling(table_name, edit rng), any_spelling(name, edit rng))
  if rng.below(2) == 0 { return post_column(eve, table_spelled, spelled).int_at("id") }

  definition = Table { table_name: table_spelled, columns: [Field { name: spelled }] }
  expect scenes.define(eve, definition).json_at("kept_labels") == "[]"
  scenes.column_id(table_name, name)
}

// A definition that retires this one has to list the table's others.
fn retire_either_way(eve: TestClient, column: Known, known: [Known], edit rng: random.Rng) {
  others = known.filter(other => {
    other.table_name == column.table_name and other.id != column.id and not other.is_retired
  })

  if others.is_empty() or rng.below(2) == 0 {
    scenes.retire(eve, column.id)
  } else {
    columns = others.map(other => Field { name: other.name })
    definition = Table { table_name: column.table_name, retire_unlisted: true, columns }
    expect scenes.deploy(eve, definition).int_at("retired.size") == 1
  }
}

test "however columns come and go, a new one has the labels that its last namesake has then" (
  seed: u32,
) {
  set_time_limit(120s)
  with_server(() => {
    (eve, sam) = (hire("eve", :engineer), hire("sam", :steward))
    var known = List<Known>(), rng = random.new(seed)
    for _ in 0..24 {
      [table_name, name] = [0, 1].map(_ => if rng.below(3) == 0 { "résumé" } else { "μισθός" })
        else panic("there are two")
      last =
        known.find_last_where(column => column.table_name == table_name and column.name == name)
      if last is some(at) and not known[at].is_retired {
        retire_either_way(eve, known[at], known, edit rng)
        known[at].is_retired = true
      } else {
        labels: List<Text> = if last is some(at) { known[at].labels } else { [] }
        known.push(Known {
          id: register(eve, table_name, name, edit rng),
          table_name,
          name,
          labels,
        })
      }

      found = eve.get("/columns")
      expect found.int_at("items.size") == known.size
      for at, column in known {
        expect found.json_at("items.{at}.labels") == json.encode(column.labels)
      }

      // The steward labels any column, even a retired one.
      edit chosen = known[rng.below(known.size)]
      chosen.labels =
        ["health", "pay", "pii"].filter(_ => rng.below(2) == 0).map(label => "{label}")
      _ = scenes.set_labels(sam, chosen.id, chosen.labels.map(label => label[..]))
    }
  })
}

test "a column that's registered as its namesake is retired and relabeled loses no label" {
  with_server(() => {
    (eve, sam) = (hire("eve", :engineer), hire("sam", :steward))
    first = scenes.add_column(eve, "email")
    _ = scenes.set_labels(sam, first, ["pii"])
    removal = scenes.propose(eve, first).int_at("id")
    replies = simulate(only: [], () => tasks.map_index(3, turn => match turn {
      0 => scenes.complete(eve, removal)
      1 => scenes.set_labels(sam, first, ["gdpr", "pii"])
      else => post_column(eve, "sales", "email")
    }))

    expect replies[0].status() == 200 and replies[1].status() == 200
    expect replies[2].status() == 409
      or replies[2].json_at("labels") is `["pii"]` | `["gdpr","pii"]`
  })
}
