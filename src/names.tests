import json
import keys
import server/scenarios { Reply }
import ./scenes { add_column, hire, with_server }

with scenarios, keys.Keys, keys.KeyChecks = scenes.server_keys()

fn link_with(from: Int, to: Int, note: Str) -> Text {
  json.object()
    .put("from_column", from)
    .put("kind", "copied")
    .put("to_column", to)
    .put("note", note)
    .finish()
}

fn proposal_with(column: Int, reason: Str) -> Text {
  json.object().put("column_id", column).put("reason", reason).finish()
}

test "a NUL in a note or a reason gets a 400 that names the field" {
  with_server(() => {
    eve = hire("eve", :engineer)
    (a, b) = (add_column(eve, "a"), add_column(eve, "b"))
    link = eve.post("/links", link_with(a, b, "a\u{0}b"))
    scenes.expect_bad_field(link, "note")

    proposal = eve.post("/removals", proposal_with(a, "a\u{0}b"))
    scenes.expect_bad_field(proposal, "reason")
    for list in ["/links", "/removals"] { expect eve.get(list).int_at("items.size") == 0 }

    expect eve.post("/links", link_with(a, b, "a\nb")).status() == 201
  })
}

// Postgres refuses a NUL, and what it refuses gets a 400 with no field.
test "each text that is saved or searched for is accepted, or refused by its field's name" {
  text = each("\u{0}", "a\u{0}", "\u{0}a", "a\u{1}b", "a\tb", "a\u{ffff}b", "x".repeat(1_001))
  with_server(() => {
    (eve, sam) = (hire("eve", :engineer), hire("sam", :steward))
    (a, b) = (add_column(eve, "a"), add_column(eve, "b"))
    (named, query) = (json.object().put("name", text), text.percent_encode())
    replies: List<(Str, Reply)> = [
      ("name", scenes.admin().post("/accounts", (copy named).put("role", "analyst").finish())),
      ("name", eve.post("/reports", named.finish())),
      ("name", scenes.post_column(eve, "t", text)),
      ("table_name", scenes.post_column(eve, text, "c")),
      ("labels[0]", scenes.set_labels(sam, a, [text])),
      ("note", eve.post("/links", link_with(a, b, text))),
      ("reason", eve.post("/removals", proposal_with(a, text))),
      ("name", eve.get("/columns?name={query}")),
      ("table_name", eve.get("/columns?table_name={query}")),
      ("label", eve.get("/exposures?label={query}")),
    ]

    for (field, reply) in replies {
      expect reply.status() < 300 or (reply.status() == 400 and reply.text_at("field") == field)
    }
  })
}
