// A table's definition, which registers its columns and the links into them in one step, and may
// retire those that it doesn't list.
import bitset { BitSet }
import error
import json { Json }
import server/db { Tx }
import server/http
import server/row_ids
import server/verbs { Verbs }
import ./access { Engineer }
import ./columns { Matches }
import ./consequences { Consequences }
import ./lineage { Kind }
import ./links { Ends, Replaced }
import ./names { ColumnName, Name, Note }
import ./path_views { Directory, ReportView, Step }
import ./removals

const max_columns = 1_000
const max_links = 20_000

pub fn add_routes(edit router: http.Router<Text>) {
  router.with(http.Options { max_body: 2 << 20 }, group => {
    group.change("PUT /lineage", define_table)
  })
}

// ## The request

// Any Name may match an old column. Only a new column needs a ColumnName.
data Source is Json { table_name: Name, name: Name, kind: Kind, note: Note? = none }
data Listed is Json { name: Name, sources: List<Source> = [] }

type Listing = List<Listed> where 1 <= it.size <= max_columns

data Definition is Json {
  table_name: Name,
  dry_run: Bool = false,
  retire_unlisted: Bool = false,
  columns: Listing,
  row_sources: List<Source> = [],
}

// ## Its columns

fn bad_field(field: Str, reason: error.Sentence) -> error.Error {
  error.with_field(error.bad_request(reason), field)
}

fn only_match(field: Str, found: Matches) -> Int? {
  if found.ids.size > 1 { fail bad_field(field, "matches two spellings of a column") }
  found.ids.first()
}

fn new_name(field: Str, name: Name) -> ColumnName {
  error.check_field(
    field,
    ColumnName.of(name),
    "must have no format characters, such as a byte order mark",
  )
}

// Both are in the request's order. `ids` has every listed column.
data Registered { ids: List<Int>, added: List<ColumnName> }

// Finds the listed columns, and registers those that are unknown.
fn register_columns(engineer: Engineer, edit tx: Tx, definition: Definition) -> Registered {
  table_name = definition.table_name
  found = columns.look_up(edit tx, definition.columns.map(column => (table_name, column.name)))
  var keys = Set<Text>(), id_by_name = Map<Text, Int>(), added = List<ColumnName>()
  for at, column in definition.columns {
    (field, matches) = ("columns[{at}].name", found[(table_name, column.name)])
    if not keys.add(matches.key) { fail bad_field(field, "is listed twice") }

    match only_match(field, matches) {
      some(id) => id_by_name[column.name] = id
      none => added.push(new_name(field, column.name))
    }
  }

  if not added.is_empty() {
    for column in columns.add_all(engineer, edit tx, new_name("table_name", table_name), added) {
      id_by_name[column.name] = column.id.value
    }
  }

  Registered { ids: definition.columns.map(column => id_by_name[column.name]), added }
}

// ## Its links

fn Source.full_name(self) -> (Text, Text) { (@table_name, @name) }

fn source_id(field: Str, found: Matches) -> Int {
  only_match(field, found) else fail bad_field(field, "isn't registered or listed, or is retired")
}

fn add_wanted(edit wanted: Map<Ends, Note?>, from_column: Int, source: Source, to_column: Int) {
  _ = wanted.get_or_insert(Ends { from_column, to_column, kind: source.kind }, source.note)
  if wanted.size > max_links {
    fail bad_field("columns", "may have up to {max_links} links")
  }
}

// Each distinct link, with the note that it was first given. The listed columns are `column_ids`.
fn wanted_links(edit tx: Tx, definition: Definition, column_ids: [Int]) -> Map<Ends, Note?> {
  sources = definition.columns.flat_map(column => column.sources) + definition.row_sources
  found = columns.look_up(edit tx, sources.map(source => source.full_name()))
  var wanted = Map<Ends, Note?>()
  for at, column in definition.columns {
    for place, source in column.sources {
      id = source_id("columns[{at}].sources[{place}]", found[source.full_name()])
      add_wanted(edit wanted, id, source, column_ids[at])
    }
  }

  var seen = Set<(Int, Kind)>()
  for place, source in definition.row_sources {
    if source.kind is not :filters | :joins {
      fail bad_field("row_sources[{place}].kind", "must be filters or joins")
    }

    id = source_id("row_sources[{place}]", found[source.full_name()])

    // Repeats don't count toward the limit, so each would otherwise cost a pass over the columns.
    if not seen.add((id, source.kind)) { continue }
    for to_column in column_ids { add_wanted(edit wanted, id, source, to_column) }
  }

  wanted
}

// ## The table's other columns

// Their names, in order of id.
data Others { retired: List<Text>, left: List<Text> }

// Finds the columns that the definition doesn't list, and retires the unused ones if it asks for
// that. Call this once the links are replaced, since that goes by the resulting links.
fn settle_others(
  engineer: Engineer,
  edit tx: Tx,
  definition: Definition,
  listed_ids: [Int],
) -> Others {
  unlisted = columns.others_in(edit tx, definition.table_name, listed_ids)
  var retired = Set<Int>()
  if definition.retire_unlisted {
    retired.extend(removals.retire_unused(engineer, edit tx, unlisted.map(column => column.id)))
  }

  Others {
    retired: unlisted.filter(column => retired.has(column.id)).map(column => column.name),
    left: unlisted.filter(column => not retired.has(column.id)).map(column => column.name),
  }
}

// ## The reply

data LinkCounts is Json { added: Int, removed: Int, unchanged: Int }
data Kept is Json { name: Text, labels: List<Text> }
data AffectedReport is Json { report: ReportView, path: List<Step>, newly_exposes: List<Text> }
data Totals is Json { affected: Int, newly_exposed: Int }

data Outcome is Json {
  added_columns: List<ColumnName>,
  retired: List<Text>,
  not_listed: List<Text>,
  links: LinkCounts,
  kept_labels: List<Kept>,
  reports: List<AffectedReport>,
  totals: Totals,
}

// No column or report is ever deleted, so a repeat may show any name.
Outcome is row_ids.Searchable {
  skip added_columns, retired, not_listed, kept_labels, reports
}

fn show_kept(edit tx: Tx, column_ids: [Int], followed: Consequences) -> List<Kept> {
  keepers = column_ids.filter(id => followed.kept.has(id))
  found = columns.by_id(edit tx, keepers)
  keepers.map(id => Kept {
    name: found[id].name,
    labels: followed.labels.names_of(followed.kept[id]),
  })
}

// A shortest path passes no second changed column, so it has no new link. A dry run thus shows no
// id that the real request wouldn't.
fn show_reports(edit tx: Tx, followed: Consequences) -> List<AffectedReport> {
  directory = Directory.load(edit tx, followed.first_affected.flat_map(item => item.path))
  followed.first_affected.map(item => {
    gained = followed.newly_exposed.get(item.report_id) else BitSet.new()
    AffectedReport {
      report: directory.report(item.report_id),
      path: directory.steps(item.path),
      newly_exposes: followed.labels.names_of(gained),
    }
  })
}

fn show_outcome(
  edit tx: Tx,
  listed: Registered,
  replaced: Replaced,
  take others: Others,
  followed: Consequences,
) -> Outcome {
  Outcome {
    added_columns: listed.added,
    retired: others.retired,
    not_listed: others.left,
    links: LinkCounts {
      added: replaced.added_ids.size,
      removed: replaced.removed.size,
      unchanged: replaced.unchanged,
    },
    kept_labels: show_kept(edit tx, listed.ids, followed),
    reports: show_reports(edit tx, followed),
    totals: Totals {
      affected: followed.affected_count,
      newly_exposed: followed.newly_exposed.size,
    },
  }
}

// ## The route

fn define_table(engineer: Engineer, edit tx: Tx, definition: Definition) -> Outcome {
  claim if succeeds and definition.dry_run { Tx.rollback called }

  // It only retires columns if it's asked to, and only among the table's others.
  claim if not definition.retire_unlisted { removals.retire_unused never called }
  claim before removals.retire_unused(_, _, candidates) {
    links.replace_into(_, _, _, _) returned _
      and any register_columns(_, _, _) returned registered {
        any columns.others_in(_, table_name, ids) returned others {
          table_name == definition.table_name
            and ids == registered.ids
            and candidates == others.map(column => column.id)
        }
      }
  }

  // No links are replaced without following up what that does to labels and reports.
  claim if succeeds {
    any links.replace_into(_, _, _, _) returned made {
      any consequences.follow(_, _, given) returned _ { identical(given, made) }
    }
  }

  // A dry run does all that the real request does, so the two can't come to differ.
  if definition.dry_run { tx.rollback() }

  caller = engineer.as_member()
  listed = register_columns(engineer, edit tx, definition)
  wanted = wanted_links(edit tx, definition, listed.ids)
  replaced = links.replace_into(caller, edit tx, listed.ids, wanted)
  others = settle_others(engineer, edit tx, definition, listed.ids)
  followed = consequences.follow(caller, edit tx, replaced)
  show_outcome(edit tx, listed, replaced, others, followed)
}
