// Runs generated actions on the server and on a plain model, and compares them. The model is
// written from README.md and NOTES.md, and calls none of the server's code.
import json
import keys
import random
import server/scenarios { Reply, TestClient }
import ./lineage { Kind }
import ./scenes { Field, From, Table, hire, listed, pages, with_server }

with scenarios, keys.Keys, keys.KeyChecks = scenes.server_keys()

// Nodes 0 to 4 are columns and the rest are reports, few enough that links form cycles and
// diamonds.
const column_count = 5
const node_count = 8
const all_labels: List<Text> = ["health", "pay", "pii"]

data ModelLink {
  id: Int,
  from: Int,
  to: Int,
  kind: Kind,
  is_approved: Bool = false,
  note: Text = "",
}

// `is_signed` has an entry for each report that the removal has affected.
data ModelRemoval { id: Int, column: Int, is_signed: Map<Int, Bool> = Map() }

data Model {
  links: List<ModelLink> = [],
  labels: List<List<Text>> = List.filled(column_count, []),
  retired: Set<Int> = Set(),
  archived: Set<Int> = Set(),
  owned_by_bo: Set<Int> = Set(),
  removals: List<ModelRemoval> = [],
  withdrawn: List<ModelRemoval> = [],
}

fn ModelLink.copies_values(self) -> Bool { @kind is :copied | :summarized | :masked }

fn ModelLink.keeps_label(self) -> Bool { @copies_values() and not @is_approved }

fn Model.spread(self, from: Int, follows: fn(ModelLink) -> Bool) -> Set<Int> {
  var reached = Set.of([from])
  for _ in 0..node_count {
    for link in @links {
      if reached.has(link.from) and follows(link) { reached.add(link.to) }
    }
  }

  reached
}

fn Model.live_reports(self) -> List<Int> {
  List
    .filled_by(node_count - column_count, at => column_count + at)
    .filter(report => not @archived.has(report))
}

fn Model.dependents(self, column: Int) -> List<Int> {
  @live_reports().filter(report => @spread(column, _ => true).has(report))
}

fn Model.label_sources(self, node: Int) -> List<Int> {
  List.filled_by(column_count, column => column).filter(column => {
    not @labels[column].is_empty() and @spread(column, link => link.keeps_label()).has(node)
  })
}

fn Model.sources_of(self, label: Str, node: Int) -> List<Int> {
  @label_sources(node).filter(source => label.is_empty() or @labels[source].has(label))
}

fn Model.labels_at(self, node: Int) -> List<Text> {
  all_labels.filter(label => @label_sources(node).any(source => @labels[source].has(label)))
}

// The fewest of those links that lead from any of the sources to the node.
fn Model.distance(self, sources: [Int], node: Int, follows: fn(ModelLink) -> Bool) -> Int {
  var reached = Set.of(sources), steps = 0
  while not reached.has(node) {
    onward = @links.filter(link => reached.has(link.from) and follows(link))
    reached.extend(onward.map(link => link.to))
    steps += 1
  }

  steps
}

// Each label that a column would lose with the link becomes one of its own.
fn Model.remove_link(edit self, at: Int) {
  target = @links[at].to
  had = @labels_at(target)
  @links.remove(at)
  if target >= column_count { return }

  lost = had.filter(label => not @labels_at(target).has(label))
  @labels[target] = (@labels[target] + lost).sorted()
}

// A link in a definition.
data Given { from: Int, to: Int, kind: Kind, note: Text? }

fn Given.is_of(self, link: ModelLink) -> Bool {
  (@from, @to, @kind) == (link.from, link.to, link.kind)
}

// The register once the links into `columns` are those given. A new link's id is 0.
fn Model.defined(self, columns: [Int], given: [Given]) -> Model {
  var links = @links.filter(link => not columns.has(link.to))
  for one in given {
    if links.any(link => one.is_of(link)) { continue }

    same = @links.first_where(link => one.is_of(link) and link.note == (one.note else link.note))
    links.push(same
      else ModelLink { id: 0, from: one.from, to: one.to, kind: one.kind, note: one.note else "" })
  }

  relinked = Model { ..self, links }
  var labels = copy @labels
  for link in @links.filter(link => not relinked.links.has(link) and link.keeps_label()) {
    for label in @labels_at(link.from) {
      if not relinked.labels_at(link.to).has(label) { labels[link.to].push_unique(label) }
    }

    labels[link.to].sort()
  }

  Model { ..relinked, labels }
}

fn Model.uses_retired_column(self) -> Bool {
  @retired.any(column => not @dependents(column).is_empty())
}

fn Model.listed_earlier(self, column: Int) -> List<Int> {
  @live_reports().filter(report => {
    @withdrawn.any(removal => removal.column == column and removal.is_signed.has(report))
  })
}

fn Model.ask_affected_owners(edit self) {
  for at in 0..@removals.size {
    column = @removals[at].column
    for report in @dependents(column) + @listed_earlier(column) {
      _ = @removals[at].is_signed.get_or_insert(report, false)
    }
  }
}

// Whether nothing depends on an unlisted column but archived reports, retired columns and other
// unlisted ones. All of the model's columns are of one table.
fn Model.is_unused(self, column: Int, listed_columns: [Int]) -> Bool {
  @dependents(column).is_empty() and not @spread(column, _ => true).has_any(Set.of(listed_columns))
}

fn Model.lacks_sign_off(self, column: Int) -> Bool {
  open = @removals.first_where(removal => removal.column == column)
    else return not @listed_earlier(column).is_empty()
  open.is_signed.any((_, is_signed) => not is_signed)
}

// Whether the column lacks a sign-off, or one that depends on it does.
fn Model.is_held_back(self, column: Int) -> Bool {
  @spread(column, _ => true).any(node => {
    node < column_count and not @retired.has(node) and @lacks_sign_off(node)
  })
}

fn Model.retire_unlisted(edit self, listed_columns: [Int]) {
  going = List.filled_by(column_count, at => Int(at)).filter(column => {
    @is_unused(column, listed_columns) and not @is_held_back(column)
  })

  @retired.extend(going)
  @removals.retain(removal => not going.has(removal.column))
}

// ## Acting on both

// `ids` has the server's id for each node. Definitions that retire soon leave few columns to link,
// so only some worlds send them.
data World {
  eve: TestClient,
  sam: TestClient,
  ann: TestClient,
  bo: TestClient,
  ids: List<Int>,
  retires_unlisted: Bool,
}

fn World.owner(self, model: Model, report: Int) -> TestClient {
  if model.owned_by_bo.has(report) { @bo } else { @ann }
}

fn toggle(edit nodes: Set<Int>, node: Int) {
  if nodes.has(node) { _ = nodes.swap_remove(node) } else { nodes.add(node) }
}

fn World.add_link(self, edit model: Model, from: Int, kind: Kind, to: Int) {
  reply = if to < column_count {
    scenes.link_columns(@eve, @ids[from], kind, @ids[to])
  } else {
    scenes.link_report(@eve, @ids[from], kind, @ids[to])
  }

  link = ModelLink { id: 0, from, to, kind }
  is_refused = model.retired.has_any(Set.of([from, to]))
    or model.links.any(other => (other.from, other.to, other.kind) == (from, to, kind))
    or Model { ..model, links: model.links + [link] }.uses_retired_column()
  expect reply.status() == if is_refused { 409 } else { 201 }
  if not is_refused {
    model.links.push(ModelLink { ..link, id: reply.int_at("id") })
  }
}

fn World.change_link(self, edit model: Model, at: Int, should_remove: Bool) {
  link = model.links[at]
  if should_remove {
    remover = if link.to < column_count { @eve } else { @owner(model, link.to) }
    expect remover.delete("/links/{link.id}").status() == 204
    model.remove_link(at)
  } else if link.is_approved {
    expect @sam.delete("/links/{link.id}/approval").status() == 204
    model.links[at].is_approved = false
  } else {
    expect scenes.approve(@sam, link.id).status() == if link.kind == :masked { 200 } else { 409 }
    model.links[at].is_approved = link.kind == :masked
  }
}

fn World.relabel(self, edit model: Model, column: Int, edit rng: random.Rng) {
  model.labels[column] = all_labels.filter(_ => rng.below(2) == 0)
  labels = model.labels[column].map(label => label[..])
  expect scenes.set_labels(@sam, @ids[column], labels).status() == 200
}

fn World.switch_status(self, edit model: Model, report: Int) {
  status = if model.archived.has(report) { "live" } else { "archived" }
  reply = scenes.set_status(@owner(model, report), @ids[report], status)
  toggle(edit model.archived, report)
  expect reply.status() == if model.uses_retired_column() { 409 } else { 200 }
  if model.uses_retired_column() { toggle(edit model.archived, report) }
}

fn World.hand_over(self, edit model: Model, report: Int) {
  giver = @owner(model, report)
  toggle(edit model.owned_by_bo, report)
  expect scenes.hand_over(giver, @ids[report], scenes.id_of(@owner(model, report))).status() == 200
  for edit removal in model.removals {
    if removal.is_signed.has(report) { removal.is_signed[report] = false }
  }
}

fn World.propose(self, edit model: Model, column: Int) {
  reply = scenes.propose(@eve, @ids[column])
  is_refused = model.retired.has(column) or model.removals.any(removal => removal.column == column)
  expect reply.status() == if is_refused { 409 } else { 201 }
  if not is_refused {
    model.removals.push(ModelRemoval { id: reply.int_at("id"), column })
  }
}

fn World.set_signed(self, edit model: Model, at: Int, is_bo: Bool, is_signed: Bool) {
  theirs =
    model.removals[at].is_signed.keys().filter(report => model.owned_by_bo.has(report) == is_bo)
  (signer, id) = (if is_bo { @bo } else { @ann }, model.removals[at].id)
  reply = if is_signed { scenes.sign(signer, id) } else { scenes.take_back(signer, id) }
  expect reply.status() == if theirs.is_empty() { 403 } else { 204 }
  for report in theirs { model.removals[at].is_signed[report] = is_signed }
}

fn World.withdraw(self, edit model: Model, at: Int) {
  expect scenes.withdraw(@eve, model.removals[at].id).status() == 200
  model.withdrawn.push(model.removals.remove(at))
}

fn World.complete(self, edit model: Model, at: Int) {
  removal = model.removals[at]
  reply = scenes.complete(@eve, removal.id)
  if not model.dependents(removal.column).is_empty() {
    expect reply.status() == 409 and reply.text_at("code") == "column_in_use"
  } else if removal.is_signed.any((_, is_signed) => not is_signed) {
    expect reply.status() == 409 and reply.text_at("code") == "sign_off_missing"
  } else {
    expect reply.status() == 200
    model.retired.add(removal.column)
    model.removals.remove(at)
  }
}

fn Given.source(self) -> From {
  From { table_name: "sales", name: "{@from}", kind: @kind, note: @note }
}

fn any_note(edit rng: random.Rng) -> Text? {
  if rng.below(3) == 0 { "x".repeat(rng.below(2)) } else { none }
}

// Lists some columns in any order, with most of the links that they have and a few more. It names
// none of those in `dropped`.
fn World.define(self, edit model: Model, edit rng: random.Rng, dropped: [Int] = []) {
  var usable = List
    .filled_by(column_count, at => Int(at))
    .filter(at => { not model.retired.has(at) and not dropped.has(at) })
  if usable.is_empty() { return }

  rng.shuffle(edit usable)
  columns = usable[..1 + rng.below(usable.size)]
  var given = List<Given>(), definition = Table { table_name: "Sales", columns: [] }
  for to in columns {
    var ends = model.links
      .filter(link => link.to == to and usable.has(link.from) and rng.below(3) > 0)
      .map(link => (link.from, link.kind))
    for _ in 0..rng.below(3) {
      ends.push((usable[rng.below(usable.size)], Kind.all[rng.below(5)]))
    }

    own = ends.map(((from, kind)) => Given { from, to, kind, note: any_note(edit rng) })
    definition.columns.push(Field { name: "{to}", sources: own.map(one => one.source()) })
    given.extend(own)
  }

  if rng.below(4) == 0 {
    key = Given {
      from: usable[rng.below(usable.size)],
      to: 0,
      kind: :joins,
      note: any_note(edit rng),
    }

    definition.row_sources.push(key.source())
    given.extend(columns.map(to => Given { ..key, to }))
  }

  var after = model.defined(columns, given)
  if @retires_unlisted and rng.below(2) == 0 {
    definition.retire_unlisted = true
    after.retire_unlisted(columns)
  }

  reply = scenes.define(@eve, definition)
  expect reply.status() == if after.uses_retired_column() { 409 } else { 200 }
  if after.uses_retired_column() { return }

  model.expect_outcome(after, columns, reply)
  expect all_labels.all(label => {
    List.filled_by(node_count, node => node).all(node => {
      after.labels_at(node).has(label) or not model.labels_at(node).has(label)
    })
  })

  model = after
  for edit link in model.links {
    if link.id != 0 { continue }

    query = "from_column={@ids[link.from]}&to_column={@ids[link.to]}&kind={link.kind.name}"
    link.id = @eve.get("/links?{query}").int_at("items.0.id")
  }

  // Sending it again changes nothing.
  model.expect_outcome(model, columns, scenes.deploy(@eve, definition))
}

// Gives definitions a few chances to retire a column whose owners haven't signed, or its source.
fn World.try_to_retire(self, edit model: Model, edit rng: random.Rng) {
  if not @retires_unlisted { return }

  for turn in 0..4 {
    dropped: List<Int> = if turn == 0 { [0, 2] } else { [] }
    @define(edit model, edit rng, dropped)
    model.ask_affected_owners()
  }
}

// Links come most often, so that paths grow long.
fn World.act(self, edit model: Model, edit rng: random.Rng) {
  (column, report) = (rng.below(column_count), column_count + rng.below(node_count - column_count))
  (link_count, removal_count) = (model.links.size, model.removals.size)
  match rng.below(25) {
    0..=3 if link_count > 0 => @change_link(edit model, rng.below(link_count), rng.below(3) == 0)
    4..=5 => @relabel(edit model, column, edit rng)
    6..=7 => @switch_status(edit model, report)
    8 => @hand_over(edit model, report)
    9 => @propose(edit model, column)
    10..=12 if removal_count > 0 =>
      @set_signed(edit model, rng.below(removal_count), rng.below(2) == 0, rng.below(4) > 0)
    13 if removal_count > 1 => @withdraw(edit model, rng.below(removal_count))
    14..=15 if removal_count > 0 => @complete(edit model, rng.below(removal_count))
    16..=17 => @define(edit model, edit rng)
    else => @add_link(edit model, column, Kind.all[rng.below(5)], rng.below(node_count))
  }

  model.ask_affected_owners()
}

// ## Comparing what they say

// One of a list's items, on whichever page it came.
data Item { page: Reply, at: Int, list: Str = "items" }

fn Item.text(self, field: Str) -> Text { @page.text_at("{@list}.{@at}.{field}") }

fn Item.int(self, field: Str) -> Int { @page.int_at("{@list}.{@at}.{field}") }

fn Item.json(self, field: Str) -> Text { @page.json_at("{@list}.{@at}.{field}") }

fn Item.has(self, field: Str) -> Bool { @page.json_at("{@list}.{@at}").contains("\"{field}\":") }

fn items_in(found: [Reply], limit: Int) -> List<Item> {
  expect found.all(page => page.int_at("items.size") <= limit)
  found.flat_map(page => List.filled_by(page.int_at("items.size"), at => Item { page, at }))
}

// Each node's name is its number.
fn nodes_in(items: [Item], field: Str) -> List<Int> {
  items.map(item => item.text(field).to_int() else panic("a name should be a number"))
}

fn full_name(node: Int) -> Text {
  if node < column_count { "sales.{node}" } else { "{node}" }
}

fn Model.owner_name(self, report: Int) -> Str {
  if @owned_by_bo.has(report) { "bo" } else { "ann" }
}

fn Model.expect_path(self, item: Item, from: Int, to: Int, follows: fn(ModelLink) -> Bool) {
  var at = from
  for step in 0..item.int("path.size") {
    id = item.int("path.{step}.link_id")
    link = @links.first_where(known => known.id == id) else panic("the link isn't registered")
    expect link.from == at and follows(link)

    var shown =
      json.object().put("link_id", id).put("from", full_name(link.from)).put("kind", link.kind)
    if link.kind == :masked { shown = shown.put("is_approved", link.is_approved) }
    expect item.json("path.{step}") == shown.put("to", full_name(link.to)).finish()
    at = link.to
  }

  expect at == to
}

// Checks the reply to a definition of `columns`, which made this register into `after`.
fn Model.expect_outcome(self, after: Model, columns: [Int], reply: Reply) {
  added = after.links.filter(link => link.id == 0)
  removed = @links.filter(link => not after.links.has(link))
  expect reply.int_at("links.added") == added.size and reply.int_at("links.removed") == removed.size
  expect reply.int_at("links.unchanged")
    == after.links.count(link => columns.has(link.to)) - added.size

  others = List
    .filled_by(column_count, at => at)
    .filter(at => { not columns.has(at) and not @retired.has(at) })
  for (list, is_retired) in [("retired", true), ("not_listed", false)] {
    named = others.filter(at => after.retired.has(at) == is_retired)
    expect reply.json_at(list) == json.encode(named.map(at => "{at}"))
  }

  keepers = columns.filter(column => after.labels[column] != @labels[column])
  expect reply.int_at("kept_labels.size") == keepers.size
  for at, column in keepers {
    kept = after.labels[column].filter(label => not @labels[column].has(label))
    expect reply.json_at("kept_labels.{at}")
      == json.object().put("name", "{column}").put("labels", kept).finish()
  }

  changed = (added + removed).map(link => link.to)
  affected =
    @live_reports().filter(report => changed.any(column => after.dependents(column).has(report)))
  exposed = affected.filter(report => after.labels_at(report) != @labels_at(report))
  expect reply.int_at("totals.affected") == affected.size
  expect reply.int_at("totals.newly_exposed") == exposed.size

  items =
    List.filled_by(reply.int_at("reports.size"), at => Item { page: reply, at, list: "reports" })
  expect nodes_in(items, "report.name") == exposed + affected.filter(id => not exposed.has(id))
  for at, report in nodes_in(items, "report.name") {
    gained = after.labels_at(report).filter(label => not @labels_at(report).has(label))
    expect items[at].json("newly_exposes") == json.encode(gained)
    expect items[at].int("path.size") == after.distance(changed, report, _ => true)
    start = changed.first_where(column => full_name(column) == items[at].text("path.0.from"))
      else panic("a path should start from a changed column")
    after.expect_path(items[at], start, report, _ => true)
  }
}

fn World.compare_impact(self, model: Model, column: Int, limit: Int) {
  found = pages(@eve, "/columns/{@ids[column]}/impact?limit={limit}")
  items = items_in(found, limit)
  expect nodes_in(items, "report.name") == model.dependents(column)
  var (broken, exposed) = (0, 0)
  for at, report in model.dependents(column) {
    breaks = model.spread(column, link => link.copies_values()).has(report)
    is_unmasked = model.spread(column, link => link.keeps_label()).has(report)
    exposes: List<Text> = if is_unmasked { model.labels_at(column) } else { [] }
    expect items[at].text("report.owner_name") == model.owner_name(report)
    expect items[at].text("effect") == if breaks { "breaks" } else { "changes_silently" }
    expect items[at].json("exposes") == json.encode(exposes)
    model.expect_path(items[at], column, report, link => {
      (link.copies_values() or not breaks) and (link.keeps_label() or not is_unmasked)
    })

    if breaks { broken += 1 }
    if not exposes.is_empty() { exposed += 1 }
  }

  for page in found {
    expect page.int_at("totals.breaks") == broken and page.int_at("totals.exposes") == exposed
    expect page.int_at("totals.changes_silently") == model.dependents(column).size - broken
  }
}

fn World.compare_sensitivity(self, model: Model, node: Int, limit: Int) {
  list = if node < column_count { "columns" } else { "reports" }
  found = pages(@eve, "/{list}/{@ids[node]}/sensitivity?limit={limit}")
  for page in found {
    expect page.json_at("labels") == json.encode(model.labels_at(node))
  }

  items = items_in(found, limit)
  expect nodes_in(items, "source.name") == model.label_sources(node)
  for at, source in model.label_sources(node) {
    expect items[at].json("source.labels") == json.encode(model.labels[source])
    model.expect_path(items[at], source, node, link => link.keeps_label())
  }
}

// An empty `label` asks for all of them.
fn World.compare_exposures(self, model: Model, label: Str, limit: Int) {
  filter = if label.is_empty() { "" } else { "&label={label}" }
  items = items_in(pages(@eve, "/exposures?limit={limit}{filter}"), limit)
  exposed = model.live_reports().filter(report => not model.sources_of(label, report).is_empty())
  expect nodes_in(items, "report.name") == exposed
  for at, source in nodes_in(items, "source.name") {
    sources = model.sources_of(label, exposed[at])
    expect sources.has(source)
    expect items[at].text("report.owner_name") == model.owner_name(exposed[at])
    expect items[at].int("path.size")
      == model.distance(sources, exposed[at], link => link.keeps_label())
    model.expect_path(items[at], source, exposed[at], link => link.keeps_label())
  }
}

// The reports that an owner has been asked to sign for, and whether they have.
fn Model.asked_of(self, removal: ModelRemoval, owner: Str) -> List<Bool> {
  removal.is_signed.filter_map((report, is_signed) => {
    if @owner_name(report) == owner { is_signed } else { none }
  })
}

fn World.compare_removal(self, model: Model, removal: ModelRemoval, limit: Int) {
  items = items_in(pages(@eve, "/removals/{removal.id}/reports?limit={limit}"), limit)
  expect nodes_in(items, "name") == removal.is_signed.keys().sorted()
  for at, report in nodes_in(items, "name") {
    expect items[at].has("signed_at") == removal.is_signed[report]
  }

  shown = @eve.get("/removals/{removal.id}")
  owners = ["ann", "bo"].filter(owner => not model.asked_of(removal, owner).is_empty())
  expect shown.int_at("owners.size") == owners.size
  for at, owner in owners {
    asked = model.asked_of(removal, owner)
    expect shown.text_at("owners.{at}.name") == owner
    expect shown.int_at("owners.{at}.reports") == asked.size
    expect shown.json_at("owners.{at}.has_signed") == "{not asked.has(false)}"
  }
}

fn World.compare_awaiting(self, model: Model, owner: Str, client: TestClient, limit: Int) {
  items = items_in(pages(client, "/removals?awaiting={scenes.id_of(client)}&limit={limit}"), limit)
  awaiting = model.removals.filter(removal => model.asked_of(removal, owner).has(false))
  expect items.map(item => item.int("id")) == awaiting.map(removal => removal.id)
}

// Reads each answer in pages of `limit`.
fn World.compare(self, model: Model, limit: Int) {
  for column in 0..column_count { @compare_impact(model, column, limit) }
  for node in 0..node_count { @compare_sensitivity(model, node, limit) }
  for label in ["", "pay", "pii"] { @compare_exposures(model, label, limit) }
  for removal in model.removals { @compare_removal(model, removal, limit) }

  completed = items_in(pages(@eve, "/removals?status=completed&limit={limit}"), limit)
  expect completed.map(item => item.int("column_id")).sorted()
    == model.retired.keys().sorted().map(column => @ids[column])

  @compare_awaiting(model, "ann", @ann, limit)
  @compare_awaiting(model, "bo", @bo, limit)
}

test "the server agrees with a plain model" (seed: u32) {
  set_time_limit(120s)
  with_server(() => {
    (eve, ann) = (hire("eve", :engineer), hire("ann", :analyst))
    ids = List.filled_by(node_count, node => {
      if node < column_count {
        scenes.add_column(eve, "{node}")
      } else {
        scenes.add_report(ann, "{node}")
      }
    })

    world = World {
      eve,
      sam: hire("sam", :steward),
      ann,
      bo: hire("bo", :analyst),
      ids,
      retires_unlisted: seed % 3 == 0,
    }

    var model = Model {}, rng = random.new(seed)

    // Chance seldom retires a column that others were made from, so half of the runs begin that
    // way.
    if seed % 2 == 0 {
      world.relabel(edit model, 0, edit rng)
      world.add_link(edit model, 0, :copied, 1)
      world.propose(edit model, 0)
      world.complete(edit model, 0)
    }

    // A quarter begin by withdrawing a proposal whose reports have been cut off, which is as rare.
    // Its column is made from two others.
    if seed % 4 == 1 {
      world.add_link(edit model, 3, Kind.all[rng.below(5)], 2)
      world.add_link(edit model, 2, Kind.all[rng.below(5)], 0)
      world.add_link(edit model, 0, :copied, 1)
      for report in model.live_reports() { world.add_link(edit model, 1, :copied, report) }

      world.propose(edit model, 0)
      model.ask_affected_owners()
      world.change_link(edit model, 0, true)
      world.try_to_retire(edit model, edit rng)
      world.withdraw(edit model, 0)
      world.try_to_retire(edit model, edit rng)
    }

    for limit in [100, 1, 2] {
      for _ in 0..33 { world.act(edit model, edit rng) }

      world.compare(model, limit)
    }
  })
}
