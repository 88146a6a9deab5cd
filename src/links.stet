// Links, each of which says how a column is used by another column or by a report.
import error
import json { Json }
import sql { Row }
import server/db { Page, Tx }
import server/http { Created }
import server/owned
import server/row
import server/row_ids { Id }
import server/verbs { Verbs }
import ./access { Links, Member, Steward }
import ./columns
import ./dependencies
import ./kept_labels
import ./lineage { Kind, Link, Node }
import ./names { Note }
import ./reports { Report }
import ./walks { StoredLink }

const max_links_per_report = 2_000

// Anyone's question may have to follow all of these.
const max_links_per_account = 100_000

pub fn add_routes(edit router: http.Router<Text>) {
  router.change("POST /links", add_link)
  router.read("GET /links", list_links)
  router.query("GET /links/:id", show_link)
  router.change("DELETE /links/:id", remove_link)
  router.change("PUT /links/:id/approval", approve_mask)
  router.change("DELETE /links/:id/approval", revoke_approval)
}

data LinkRow {
  id: Id<Links>,
  from_column: Int,
  to_column: Int?,
  to_report: Int?,
  kind: Kind,
  note: Text,
  registered_by: Int,
  approved_by: Int?,
  removed_by: Int?,
  removed_at: Moment?,
}

LinkRow is Json
LinkRow is Row

fn LinkRow.carries_labels(self) -> Bool {
  claim result == (@kind is :copied | :summarized or (@kind == :masked and @approved_by is none))

  lineage.passes(:labels, @kind, @approved_by is not none)
}

// Fails with 404 if there's no such link, or it was removed.
fn find(edit tx: Tx, id: Int) -> LinkRow { error.found(tx.find<LinkRow>(access.links(), id)) }

data NewLink is Json {
  from_column: Int,
  to_column: Int? = none,
  to_report: Int? = none,
  kind: Kind,
  note: Note = "",
}

fn NewLink.target(self) -> Node {
  match (@to_column, @to_report) {
    (some(id), none) => :column(id)
    (none, some(id)) => :report(id)
    else => fail error.bad_request("give either to_column or to_report")
  }
}

fn check_room_for_link(edit tx: Tx, caller: Member, report_id: Int) {
  linked = tx.one<Int>("select count(*) from {access.links()} where to_report = {report_id}")
  if row.required(linked) >= max_links_per_report {
    fail error.conflict("no report may have over {max_links_per_report} links", code: "quota")
  }

  if not caller.has_quotas() { return }

  added = tx.one<Int>("select count(*) from {access.links()} where registered_by = {caller.id}")
  if row.required(added) >= max_links_per_account {
    fail error.conflict("you may not register over {max_links_per_account} links", code: "quota")
  }
}

fn add_link(caller: Member, edit tx: Tx, new: NewLink) -> Created<LinkRow> {
  // No link is saved without a look at what it makes live reports depend on.
  claim if succeeds {
    any dependencies.after_new_link(_, from, to) returned _ {
      from == new.from_column and match to {
        :column(id) => new.to_column == some(id) and new.to_report is none
        :report(id) => new.to_report == some(id) and new.to_column is none
      }
    }
  }

  target = new.target()
  report_owner: Int? = match target {
    :column(_) => none
    :report(id) => {
      report = tx.find<Report>(access.reports(), id)
      error.check_field("to_report", report, "isn't a report").owner_id
    }
  }

  links = access.links_to_add(caller, report_owner)
  columns.check_not_retired(edit tx, "from_column", new.from_column)
  match target {
    :column(id) => columns.check_not_retired(edit tx, "to_column", id)
    :report(id) => check_room_for_link(edit tx, caller, id)
  }

  added = tx.execute_one<LinkRow>("""
    insert into {links} (from_column, to_column, to_report, kind, note, registered_by)
    values ({new.from_column}, {new.to_column}, {new.to_report}, {new.kind}, {new.note}, {caller.id})
    on conflict do nothing returning *
    """)
    else fail error.conflict("that link is already registered", code: "link_exists")

  dependencies.after_new_link(edit tx, new.from_column, target)
  Created(added)
}

data Filter is http.Query {
  from_column: Int? = none,
  to_column: Int? = none,
  to_report: Int? = none,
  kind: Kind? = none,
  removed: Bool = false,
}

fn list_links(_: Member, filter: Filter, paging: owned.Wanted<100>) -> Page<LinkRow> {
  var rows = if filter.removed { access.removed_links() } else { access.links() }
  if filter.from_column is some(id) { rows = rows.where("from_column = {id}") }
  if filter.to_column is some(id) { rows = rows.where("to_column = {id}") }
  if filter.to_report is some(id) { rows = rows.where("to_report = {id}") }
  if filter.kind is some(kind) { rows = rows.where("kind = {kind}") }
  db.page<LinkRow>(rows, "id", paging.page())
}

fn show_link(_: Member, edit tx: Tx, id: Int) -> LinkRow { find(edit tx, id) }

fn remove_link(caller: Member, edit tx: Tx, id: Int) {
  // No link that carries labels into a column goes without a look at what the column would lose.
  claim if succeeds {
    any find(_, found_id) returned found {
      found_id == id and match found.to_column {
        some(target_id) if found.carries_labels() =>
          kept_labels.save_for_link(_, _, id, target_id) returned _
        else => true
      }
    }
  }

  link = find(edit tx, id)
  report_owner = link.to_report.map(report_id => reports.find(edit tx, report_id).owner_id)
  links = access.links_to_remove(caller, report_owner)
  if link.to_column is some(target_id) and link.carries_labels() {
    kept_labels.save_for_link(caller, edit tx, id, target_id)
  }

  tx.must_change("update {links} set removed_by = {caller.id}, removed_at = now() where id = {id}")
}

fn approve_mask(steward: Steward, edit tx: Tx, id: Int) -> LinkRow {
  link = find(edit tx, id)
  if link.kind != :masked {
    fail error.conflict("only a mask can be approved", code: "not_a_mask")
  }

  // A steward may own a report, and so register a mask in it.
  if link.registered_by == steward.id { fail error.forbidden("nobody may approve their own mask") }
  if link.approved_by is not none { return link }

  links = access.links_for_steward(steward)
  tx.must_change("update {links} set approved_by = {steward.id} where id = {id}")
  LinkRow { ..link, approved_by: steward.id }
}

fn revoke_approval(steward: Steward, edit tx: Tx, id: Int) {
  tx.must_change(
    "update {access.links_for_steward(steward)} set approved_by = null where id = {id}"
  )
}

// ## Replacing all of the links into some columns

// No two links between columns have the same.
pub data Ends { from_column: Int, to_column: Int, kind: Kind }

// `changed` has the columns that gained or lost a link, in order of id.
pub data Replaced { added_ids: Set<Int>, removed: List<Link>, unchanged: Int, changed: List<Int> }

data NotedLink is Row { stored: StoredLink, note: Text }

// `wanted` has each link's note, or none if any will do. The caller has to pass the result to
// `consequences.follow`, which sees to the labels and the dependencies.
pub fn replace_into(
  caller: Member,
  edit tx: Tx,
  column_ids: [Int],
  wanted: Map<Ends, Note?>,
) -> Replaced {
  present = tx.all<NotedLink>("""
    select id, from_column, to_column, to_report, kind, approved_by, note from {access.links()}
    where to_column = any({column_ids}) order by id
    """)
  var staying = Set<Ends>(), removed = List<Link>(), changed = Set<Int>()
  for NotedLink { stored, note } in present {
    to_column = stored.to_column else panic("only links into columns were loaded")
    ends = Ends { from_column: stored.from_column, to_column, kind: stored.kind }
    if wanted.get(ends) is some(given) and (given is none or given == some(note)) {
      staying.add(ends)
    } else {
      removed.push(stored.link())
      changed.add(to_column)
    }
  }

  tx.execute("""
    update {access.links_to_remove(caller, none)} set removed_by = {caller.id}, removed_at = now()
    where id = any({removed.map(link => link.id)})
    """)

  new = wanted.keys().filter(ends => not staying.has(ends))
  added_ids = tx.execute_all<Int>("""
    insert into {access.links_to_add(caller, none)} (from_column, to_column, kind, note, registered_by)
    select from_column, to_column, kind, note, {caller.id} from unnest(
      {new.map(ends => ends.from_column)}::bigint[],
      {new.map(ends => ends.to_column)}::bigint[],
      {new.map(ends => ends.kind)}::text[],
      {new.map(ends => wanted[ends] else "")}::text[]
    ) given (from_column, to_column, kind, note)
    on conflict do nothing returning id
    """)
  changed.extend(new.map(ends => ends.to_column))

  Replaced {
    added_ids: Set.of(added_ids),
    removed,
    unchanged: staying.size,
    changed: changed.keys().sorted(),
  }
}
