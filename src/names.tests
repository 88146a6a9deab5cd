import json
import keys
import server/scenarios
import ./scenes { add_column, hire, with_server }

with scenarios, keys.Keys, keys.KeyChecks = scenes.server_keys()

fn link_with(from: Int, to: Int, note: Str) -> Text {
  json.object()
    .put("from_column", from)
    .put("kind", "copied")
    .put("to_column", to)
    .put("note", note)
    .finish()
}

fn proposal_with(column: Int, reason: Str) -> Text {
  json.object().put("column_id", column).put("reason", reason).finish()
}

test "a NUL in a note or a reason gets a 400 that names the field" {
  with_server(() => {
    eve = hire("eve", :engineer)
    (a, b) = (add_column(eve, "a"), add_column(eve, "b"))
    link = eve.post("/links", link_with(a, b, "a\u{0}b"))
    expect link.status() == 400 and link.text_at("field") == "note"

    proposal = eve.post("/removals", proposal_with(a, "a\u{0}b"))
    expect proposal.status() == 400 and proposal.text_at("field") == "reason"
    for list in ["/links", "/removals"] { expect eve.get(list).int_at("items.size") == 0 }

    expect eve.post("/links", link_with(a, b, "a\nb")).status() == 201
  })
}
