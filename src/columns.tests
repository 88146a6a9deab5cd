import json
import keys
import tasks
import server/scenarios
import ./scenes { admin, hire, post_column, spellings, with_server }

with scenarios, keys.Keys, keys.KeyChecks = scenes.server_keys()

test "an engineer registers a column once, however it's spelled" {
  with_server(() => {
    eve = hire("eve", :engineer)
    id = post_column(eve, "raw.users", "email").int_at("id")
    expect post_column(eve, "RAW.Users", "Email").text_at("code") == "name_taken"
    expect post_column(eve, "raw.users", "email ").status() == 400
    expect post_column(eve, "raw.orders", "email").status() == 201

    expect eve.get("/columns/{id}").text_at("table_name") == "raw.users"
    expect eve.get("/columns/99").status() == 404
    expect eve.get("/columns?name=EMAIL").int_at("items.size") == 2
    expect eve.get("/columns?table_name=Raw.Users").int_at("items.size") == 1
  })
}

test "nobody else registers a column" {
  with_server(() => {
    for other in [hire("ann", :analyst), hire("sam", :steward), admin()] {
      expect post_column(other, "raw.users", "email").status() == 403
    }
  })
}

test "only a steward labels a column" {
  with_server(() => {
    (eve, sam) = (hire("eve", :engineer), hire("sam", :steward))
    email = scenes.add_column(eve, "email")
    expect scenes.set_labels(sam, email, ["pii", "gdpr", "pii"]).status() == 200
    expect scenes.set_labels(sam, email, ["PII"]).status() == 400
    expect scenes.set_labels(sam, 99, ["pii"]).status() == 404
    for other in [eve, hire("ann", :analyst), admin()] {
      expect scenes.set_labels(other, email, []).status() == 403
    }

    expect eve.get("/columns/{email}").json_at("labels") == `["gdpr","pii"]`
    expect scenes.set_labels(sam, email, []).int_at("labels.size") == 0
  })
}

test "a column has up to 20 labels" {
  with_server(() => {
    (email, sam) = (scenes.add_column(hire("eve", :engineer), "email"), hire("sam", :steward))
    labels = List.filled_by(21, at => "label-{at}")
    body = json.object().put("labels", labels).finish()
    expect sam.put("/columns/{email}/labels", body).status() == 400

    most = json.object().put("labels", labels[..20]).finish()
    expect sam.put("/columns/{email}/labels", most).int_at("labels.size") == 20
  })
}

test "a column with a Greek name isn't registered again in capitals" {
  with_server(() => {
    eve = hire("eve", :engineer)
    expect post_column(eve, "staff", "μισθος").status() == 201
    expect post_column(eve, "staff", "ΜΙΣΘΟΣ").status() == 409
  })
}

// As in a database whose locale is C, where `lower` only knows A to Z.
const c_locale: Sql = """
  alter table warehouse_column
    alter table_name type text collate "C", alter name type text collate "C"
  """

test "every spelling of a name is one column, and no other name is, in any locale" {
  inserts: List<Sql> = if each(false, true) { [c_locale] } else { [] }
  scenes.with_rows(inserts, () => {
    eve = hire("eve", :engineer)
    for word in ["resume", "résumé", "masse", "maße", "größe", "заказы", "μισθός", "lương"] {
      id = post_column(eve, word, word).int_at("id")
      for other in spellings(word) {
        expect post_column(eve, other, word).status() == 409
        expect post_column(eve, word, other).status() == 409
        for field in ["table_name", "name"] {
          found = eve.get("/columns?{field}={other.percent_encode()}")
          expect found.int_at("items.size") == 1 and found.int_at("items.0.id") == id
        }
      }
    }
  })
}

test "of two spellings that are registered at once, only one is added" {
  with_server(() => {
    (eve, names) = (hire("eve", :engineer), spellings("μισθός"))
    statuses = simulate(only: [], () => tasks.map_index(2, turn => {
      post_column(eve, "staff", names[turn]).status()
    }))

    expect statuses.sorted() == [201, 409]
  })
}

const two_spellings: Sql = """
  insert into warehouse_column (table_name, name) values ('staff', 'μισθος'), ('staff', 'ΜΙΣΘΟΣ')
  """

test "two spellings that are already registered both stay, and a search finds both" {
  scenes.with_old_rows([two_spellings], () => {
    name = "Μισθος".percent_encode()
    expect scenes.listed(admin().get("/columns?name={name}"), "name") == ["μισθος", "ΜΙΣΘΟΣ"]
  })
}

test "a column isn't registered again with an invisible character in its name" {
  with_server(() => {
    eve = hire("eve", :engineer)
    expect post_column(eve, "t", "email").status() == 201
    for name in ["\u{feff}email", "em\u{200b}ail", "em\u{ad}ail", "em\u{2060}ail"] {
      refused = post_column(eve, "t", name)
      scenes.expect_bad_field(refused, "name")
    }

    refused = post_column(eve, "\u{feff}t", "email")
    scenes.expect_bad_field(refused, "table_name")
    for name in ["Umsätze", "名前"] { expect post_column(eve, "t", name).status() == 201 }

    expect eve.post("/reports", json.object().put("name", "a\u{200c}b").finish()).status() == 201
  })
}

// The first and last of each run of characters in Unicode's category Cf.
const format_characters: List<(u32, u32)> = [
  (0xad, 0xad),
  (0x600, 0x605),
  (0x61c, 0x61c),
  (0x6dd, 0x6dd),
  (0x70f, 0x70f),
  (0x890, 0x891),
  (0x8e2, 0x8e2),
  (0x180e, 0x180e),
  (0x200b, 0x200f),
  (0x202a, 0x202e),
  (0x2060, 0x2064),
  (0x2066, 0x206f),
  (0xfeff, 0xfeff),
  (0xfff9, 0xfffb),
  (0x110bd, 0x110bd),
  (0x110cd, 0x110cd),
  (0x13430, 0x1343f),
  (0x1bca0, 0x1bca3),
  (0x1d173, 0x1d17a),
  (0xe0001, 0xe0001),
  (0xe0020, 0xe007f),
]

test "no format character gets into a new column's names, wherever it stands" {
  set_time_limit(120s)
  with_server(() => {
    eve = hire("eve", :engineer)
    for (first, last) in format_characters {
      for code in first..=last {
        char = Char.of(code) else panic("it's a character")
        for name in ["{char}ab", "a{char}b", "ab{char}"] {
          expect post_column(eve, "t", name).json_at("field") == `"name"`
          expect post_column(eve, name, "c").json_at("field") == `"table_name"`
        }
      }
    }

    expect eve.get("/columns").int_at("items.size") == 0
  })
}

test "other look-alikes are different columns, and an account's name may have a format character" {
  with_server(() => {
    eve = hire("e\u{200c}ve", :engineer)
    for name in ["pay", "p\u{430}y", "pa\u{fe0f}y", "b.c"] {
      expect post_column(eve, "a", name).status() == 201
    }

    expect post_column(eve, "a.b", "c").status() == 201
  })
}

const with_byte_order_mark: Sql = """
  insert into warehouse_column (table_name, name) values (chr(65279) || 't', chr(65279) || 'email')
  """

test "a column that already has a format character is read, found, linked and retired" {
  scenes.with_old_rows([with_byte_order_mark], () => {
    eve = hire("eve", :engineer)
    expect eve.get("/columns/1").text_at("name") == "\u{feff}email"
    for filter in ["table_name=%EF%BB%BFt", "name=%EF%BB%BFemail"] {
      expect scenes.listed(eve.get("/columns?{filter}"), "id") == ["1"]
    }

    expect scenes.link_columns(eve, 1, :copied, scenes.add_column(eve, "email")).status() == 201
    scenes.retire(eve, 1)
  })
}
