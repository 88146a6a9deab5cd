// Runs generated actions on the server and on a plain model, and compares them. The model is
// written from NOTES.md, and calls none of the server's code.
import keys
import random
import server/scenarios { Reply, TestClient }
import ./lineage { Kind }
import ./scenes { hire, listed, with_server }

with scenarios, keys.Keys, keys.KeyChecks = scenes.server_keys()

// Nodes 0 to 4 are columns and the rest are reports, few enough that links form cycles and
// diamonds.
const column_count = 5
const node_count = 8

data ModelLink { id: Int, from: Int, to: Int, kind: Kind, is_approved: Bool = false }

// `is_signed` has an entry for each report that the removal has affected.
data ModelRemoval { id: Int, column: Int, is_signed: Map<Int, Bool> = Map() }

data Model {
  links: List<ModelLink> = [],
  labeled: Set<Int> = Set(),
  retired: Set<Int> = Set(),
  archived: Set<Int> = Set(),
  owned_by_bo: Set<Int> = Set(),
  removals: List<ModelRemoval> = [],
}

fn ModelLink.copies_values(self) -> Bool { @kind is :copied | :summarized | :masked }

fn ModelLink.keeps_label(self) -> Bool { @copies_values() and not @is_approved }

fn Model.spread(self, from: Int, follows: fn(ModelLink) -> Bool) -> Set<Int> {
  var reached = Set.of([from])
  for _ in 0..node_count {
    for link in @links {
      if reached.has(link.from) and follows(link) { reached.add(link.to) }
    }
  }

  reached
}

fn Model.live_reports(self) -> List<Int> {
  List
    .filled_by(node_count - column_count, at => column_count + at)
    .filter(report => not @archived.has(report))
}

fn Model.dependents(self, column: Int) -> List<Int> {
  @live_reports().filter(report => @spread(column, _ => true).has(report))
}

fn Model.label_sources(self, node: Int) -> List<Int> {
  @labeled.keys().sorted().filter(column => @spread(column, link => link.keeps_label()).has(node))
}

fn Model.uses_retired_column(self) -> Bool {
  @retired.any(column => not @dependents(column).is_empty())
}

fn Model.ask_affected_owners(edit self) {
  for at in 0..@removals.size {
    for report in @dependents(@removals[at].column) {
      _ = @removals[at].is_signed.get_or_insert(report, false)
    }
  }
}

// ## Acting on both

// `ids` has the server's id for each node.
data World { eve: TestClient, sam: TestClient, ann: TestClient, bo: TestClient, ids: List<Int> }

fn World.owner(self, model: Model, report: Int) -> TestClient {
  if model.owned_by_bo.has(report) { @bo } else { @ann }
}

fn toggle(edit nodes: Set<Int>, node: Int) {
  if nodes.has(node) { _ = nodes.swap_remove(node) } else { nodes.add(node) }
}

fn World.add_link(self, edit model: Model, from: Int, kind: Kind, to: Int) {
  reply = if to < column_count {
    scenes.link_columns(@eve, @ids[from], kind, @ids[to])
  } else {
    scenes.link_report(@eve, @ids[from], kind, @ids[to])
  }

  link = ModelLink { id: 0, from, to, kind }
  is_refused = model.retired.has_any(Set.of([from, to]))
    or model.links.any(other => (other.from, other.to, other.kind) == (from, to, kind))
    or Model { ..model, links: model.links + [link] }.uses_retired_column()
  expect reply.status() == if is_refused { 409 } else { 201 }
  if not is_refused {
    model.links.push(ModelLink { ..link, id: reply.int_at("id") })
  }
}

fn World.change_link(self, edit model: Model, at: Int, should_remove: Bool) {
  link = model.links[at]
  if should_remove {
    remover = if link.to < column_count { @eve } else { @owner(model, link.to) }
    expect remover.delete("/links/{link.id}").status() == 204
    model.links.remove(at)
  } else if link.is_approved {
    expect @sam.delete("/links/{link.id}/approval").status() == 204
    model.links[at].is_approved = false
  } else {
    expect scenes.approve(@sam, link.id).status() == if link.kind == :masked { 200 } else { 409 }
    model.links[at].is_approved = link.kind == :masked
  }
}

fn World.switch_status(self, edit model: Model, report: Int) {
  status = if model.archived.has(report) { "live" } else { "archived" }
  reply = scenes.set_status(@owner(model, report), @ids[report], status)
  toggle(edit model.archived, report)
  expect reply.status() == if model.uses_retired_column() { 409 } else { 200 }
  if model.uses_retired_column() { toggle(edit model.archived, report) }
}

fn World.hand_over(self, edit model: Model, report: Int) {
  giver = @owner(model, report)
  toggle(edit model.owned_by_bo, report)
  expect scenes.hand_over(giver, @ids[report], scenes.id_of(@owner(model, report))).status() == 200
  for edit removal in model.removals {
    if removal.is_signed.has(report) { removal.is_signed[report] = false }
  }
}

fn World.propose(self, edit model: Model, column: Int) {
  reply = scenes.propose(@eve, @ids[column])
  is_refused = model.retired.has(column) or model.removals.any(removal => removal.column == column)
  expect reply.status() == if is_refused { 409 } else { 201 }
  if not is_refused {
    model.removals.push(ModelRemoval { id: reply.int_at("id"), column })
  }
}

fn World.sign(self, edit model: Model, at: Int, is_bo: Bool) {
  theirs =
    model.removals[at].is_signed.keys().filter(report => model.owned_by_bo.has(report) == is_bo)
  reply = scenes.sign(if is_bo { @bo } else { @ann }, model.removals[at].id)
  expect reply.status() == if theirs.is_empty() { 403 } else { 204 }
  for report in theirs { model.removals[at].is_signed[report] = true }
}

fn World.complete(self, edit model: Model, at: Int) {
  removal = model.removals[at]
  may_retire = model.dependents(removal.column).is_empty()
    and removal.is_signed.all((_, is_signed) => is_signed)
  expect scenes.complete(@eve, removal.id).status() == if may_retire { 200 } else { 409 }
  if may_retire {
    model.retired.add(removal.column)
    model.removals.remove(at)
  }
}

// Links come most often, so that paths grow long.
fn World.act(self, edit model: Model, edit rng: random.Rng) {
  (column, report) = (rng.below(column_count), column_count + rng.below(node_count - column_count))
  (link_count, removal_count) = (model.links.size, model.removals.size)
  match rng.below(20) {
    0..=3 if link_count > 0 => @change_link(edit model, rng.below(link_count), rng.below(3) == 0)
    4 => {
      toggle(edit model.labeled, column)
      labels: List<Str> = if model.labeled.has(column) { ["pii"] } else { [] }
      expect scenes.set_labels(@sam, @ids[column], labels).status() == 200
    }
    5..=6 => @switch_status(edit model, report)
    7 => @hand_over(edit model, report)
    8 => @propose(edit model, column)
    9..=10 if removal_count > 0 => @sign(edit model, rng.below(removal_count), rng.below(2) == 0)
    11..=12 if removal_count > 0 => @complete(edit model, rng.below(removal_count))
    else => @add_link(edit model, column, Kind.all[rng.below(5)], rng.below(node_count))
  }

  model.ask_affected_owners()
}

// ## Comparing what they say

// Each node's name is its number.
fn nodes_in(page: Reply, field: Str) -> List<Int> {
  listed(page, field).map(name => name.to_int() else panic("a name should be a number"))
}

fn Model.expect_path(
  self,
  page: Reply,
  item: Int,
  from: Int,
  to: Int,
  follows: fn(ModelLink) -> Bool,
) {
  var at = from
  for step in 0..page.int_at("items.{item}.path.size") {
    id = page.int_at("items.{item}.path.{step}.link_id")
    link = @links.first_where(known => known.id == id) else panic("the link isn't registered")
    expect link.from == at and follows(link)
    at = link.to
  }

  expect at == to
}

fn World.compare_impact(self, model: Model, column: Int) {
  page = @eve.get("/columns/{@ids[column]}/impact")
  expect nodes_in(page, "report.name") == model.dependents(column)
  var (broken, exposed) = (0, 0)
  for item, report in model.dependents(column) {
    breaks = model.spread(column, link => link.copies_values()).has(report)
    exposes = model.spread(column, link => link.keeps_label()).has(report)
      and not model.label_sources(column).is_empty()
    expect page.text_at("items.{item}.effect") == if breaks { "breaks" } else { "changes_silently" }
    expect page.json_at("items.{item}.exposes") == if exposes { `["pii"]` } else { "[]" }
    model.expect_path(page, item, column, report, link => {
      (link.copies_values() or not breaks) and (link.keeps_label() or not exposes)
    })

    if breaks { broken += 1 }
    if exposes { exposed += 1 }
  }

  expect page.int_at("totals.breaks") == broken and page.int_at("totals.exposes") == exposed
  expect page.int_at("totals.changes_silently") == model.dependents(column).size - broken
}

fn World.compare(self, model: Model) {
  for column in 0..column_count { @compare_impact(model, column) }

  for node, id in @ids {
    page = @eve.get("/{if node < column_count { "columns" } else { "reports" }}/{id}/sensitivity")
    expect nodes_in(page, "source.name") == model.label_sources(node)
    for item, source in model.label_sources(node) {
      model.expect_path(page, item, source, node, link => link.keeps_label())
    }
  }

  exposures = @eve.get("/exposures")
  exposed = model.live_reports().filter(report => not model.label_sources(report).is_empty())
  expect nodes_in(exposures, "report.name") == exposed
  for item, source in nodes_in(exposures, "source.name") {
    expect model.labeled.has(source)
    model.expect_path(exposures, item, source, exposed[item], link => link.keeps_label())
  }

  for removal in model.removals {
    asked = @eve.get("/removals/{removal.id}/reports")
    expect nodes_in(asked, "name") == removal.is_signed.keys().sorted()
    for item, report in nodes_in(asked, "name") {
      expect asked.json_at("items.{item}").contains("signed_at") == removal.is_signed[report]
    }
  }
}

test "the server agrees with a plain model" (seed: u32) {
  set_time_limit(120s)
  with_server(() => {
    (eve, ann) = (hire("eve", :engineer), hire("ann", :analyst))
    ids = List.filled_by(node_count, node => {
      if node < column_count {
        scenes.add_column(eve, "{node}")
      } else {
        scenes.add_report(ann, "{node}")
      }
    })

    world = World { eve, sam: hire("sam", :steward), ann, bo: hire("bo", :analyst), ids }

    var model = Model {}, rng = random.new(seed)

    // Chance seldom retires a column that others were made from, so half of the runs begin that
    // way.
    if seed % 2 == 0 {
      world.add_link(edit model, 0, :copied, 1)
      world.propose(edit model, 0)
      world.complete(edit model, 0)
    }

    for _ in 0..3 {
      for _ in 0..25 { world.act(edit model, edit rng) }

      world.compare(model)
    }
  })
}
