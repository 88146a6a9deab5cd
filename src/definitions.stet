// A table's definition, which registers its columns and the links into them in one step, and may
// retire those that it doesn't list.
import bitset { BitSet }
import error
import json { Json }
import server/db { Tx }
import server/http
import server/row_ids
import server/verbs { Verbs }
import ./access { Engineer }
import ./columns { Matches }
import ./dependencies
import ./impact
import ./kept_labels { NumberedLabels }
import ./lineage { Kind, Link, leads }
import ./links { Ends }
import ./names { ColumnName, Name, Note }
import ./path_views { Directory, ReportView, Step }
import ./removals
import ./rewiring { Rewiring }
import ./trace { Trace }
import ./walks

const max_columns = 1_000
const max_links = 20_000

pub fn add_routes(edit router: http.Router<Text>) {
  router.with(http.Options { max_body: 2 << 20 }, group => {
    group.change("PUT /lineage", define_table)
  })
}

// ## The request

// Any Name may match an old column. Only a new column needs a ColumnName.
data Source is Json { table_name: Name, name: Name, kind: Kind, note: Note? = none }
data Listed is Json { name: Name, sources: List<Source> = [] }

type Listing = List<Listed> where 1 <= it.size <= max_columns

data Definition is Json {
  table_name: Name,
  dry_run: Bool = false,
  retire_unlisted: Bool = false,
  columns: Listing,
  row_sources: List<Source> = [],
}

// ## Its columns

fn bad_field(field: Str, reason: error.Sentence) -> error.Error {
  error.with_field(error.bad_request(reason), field)
}

fn only_match(field: Str, found: Matches) -> Int? {
  if found.ids.size > 1 { fail bad_field(field, "matches two spellings of a column") }
  found.ids.first()
}

fn new_name(field: Str, name: Name) -> ColumnName {
  error.check_field(
    field,
    ColumnName.of(name),
    "must have no format characters, such as a byte order mark",
  )
}

// Both are in the request's order. `ids` has every listed column.
data Registered { ids: List<Int>, added: List<ColumnName> }

// Finds the listed columns, and registers those that are unknown.
fn register_columns(engineer: Engineer, edit tx: Tx, definition: Definition) -> Registered {
  table_name = definition.table_name
  found = columns.look_up(edit tx, definition.columns.map(column => (table_name, column.name)))
  var keys = Set<Text>(), id_by_name = Map<Text, Int>(), added = List<ColumnName>()
  for at, column in definition.columns {
    (field, matches) = ("columns[{at}].name", found[(table_name, column.name)])
    if not keys.add(matches.key) { fail bad_field(field, "is listed twice") }

    match only_match(field, matches) {
      some(id) => id_by_name[column.name] = id
      none => added.push(new_name(field, column.name))
    }
  }

  if not added.is_empty() {
    for column in columns.add_all(engineer, edit tx, new_name("table_name", table_name), added) {
      id_by_name[column.name] = column.id.value
    }
  }

  Registered { ids: definition.columns.map(column => id_by_name[column.name]), added }
}

// ## Its links

fn Source.full_name(self) -> (Text, Text) { (@table_name, @name) }

fn source_id(field: Str, found: Matches) -> Int {
  only_match(field, found) else fail bad_field(field, "isn't registered or listed, or is retired")
}

fn add_wanted(edit wanted: Map<Ends, Note?>, from_column: Int, source: Source, to_column: Int) {
  _ = wanted.get_or_insert(Ends { from_column, to_column, kind: source.kind }, source.note)
  if wanted.size > max_links {
    fail bad_field("columns", "may have up to {max_links} links")
  }
}

// Each distinct link, with the note that it was first given. The listed columns are `column_ids`.
fn wanted_links(edit tx: Tx, definition: Definition, column_ids: [Int]) -> Map<Ends, Note?> {
  sources = definition.columns.flat_map(column => column.sources) + definition.row_sources
  found = columns.look_up(edit tx, sources.map(source => source.full_name()))
  var wanted = Map<Ends, Note?>()
  for at, column in definition.columns {
    for place, source in column.sources {
      id = source_id("columns[{at}].sources[{place}]", found[source.full_name()])
      add_wanted(edit wanted, id, source, column_ids[at])
    }
  }

  var seen = Set<(Int, Kind)>()
  for place, source in definition.row_sources {
    if source.kind is not :filters | :joins {
      fail bad_field("row_sources[{place}].kind", "must be filters or joins")
    }

    id = source_id("row_sources[{place}]", found[source.full_name()])

    // Repeats don't count toward the limit, so each would otherwise cost a pass over the columns.
    if not seen.add((id, source.kind)) { continue }
    for to_column in column_ids { add_wanted(edit wanted, id, source, to_column) }
  }

  wanted
}

// ## The reply

data LinkCounts is Json { added: Int, removed: Int, unchanged: Int }
data Kept is Json { name: Text, labels: List<Text> }
data AffectedReport is Json { report: ReportView, path: List<Step>, newly_exposes: List<Text> }
data Totals is Json { affected: Int, newly_exposed: Int }

data Outcome is Json {
  added_columns: List<ColumnName>,
  retired: List<Text>,
  not_listed: List<Text>,
  links: LinkCounts,
  kept_labels: List<Kept>,
  reports: List<AffectedReport>,
  totals: Totals,
}

// No column or report is ever deleted, so a repeat may show any name.
Outcome is row_ids.Searchable {
  skip added_columns, retired, not_listed, kept_labels, reports
}

fn show_kept(
  edit tx: Tx,
  column_ids: [Int],
  labels: NumberedLabels,
  kept: Map<Int, BitSet>,
) -> List<Kept> {
  keepers = column_ids.filter(id => kept.has(id))
  found = columns.by_id(edit tx, keepers)
  keepers.map(id => Kept { name: found[id].name, labels: labels.names_of(kept[id]) })
}

// A shortest path passes no second changed column, so it has no new link. A dry run thus shows no
// id that the real request wouldn't.
fn show_reports(
  edit tx: Tx,
  onward: Trace,
  labels: NumberedLabels,
  exposed: Map<Int, BitSet>,
) -> List<AffectedReport> {
  page = impact.first_reached(onward, Set.of(exposed.keys()))
  directory = Directory.load(edit tx, page.flat_map(item => item.path))
  page.map(item => AffectedReport {
    report: directory.report(item.report_id),
    path: directory.steps(item.path),
    newly_exposes: labels.names_of(exposed.get(item.report_id) else BitSet.new()),
  })
}

// ## The route

fn define_table(engineer: Engineer, edit tx: Tx, definition: Definition) -> Outcome {
  claim if succeeds and definition.dry_run { Tx.rollback called }

  // It only retires columns if it's asked to, and only among the table's others.
  claim if not definition.retire_unlisted { removals.retire_unused never called }
  claim before removals.retire_unused(_, _, candidates) {
    links.replace_into(_, _, _, _) returned _
      and any register_columns(_, _, _) returned registered {
        any columns.others_in(_, table_name, ids) returned others {
          table_name == definition.table_name
            and ids == registered.ids
            and candidates == others.map(column => column.id)
        }
      }
  }

  // No links are replaced without a look at the labels that their targets have to keep, and at
  // every live report that depends on a changed column.
  claim if succeeds {
    any links.replace_into(_, _, _, _) returned made {
      any kept_labels.save_for_rewiring(_, _, judged, _) returned _ {
        judged.removed == made.removed
      }
        and any walks.downstream(_, starts) returned loaded {
          starts == made.changed and any dependencies.after_rewiring(_, _, checked) returned _ {
            every column_id in starts {
              every report_id: Int {
                every path: List<Link> {
                  if leads(loaded, column_id, :influence, path, :report(report_id)) {
                    checked.has(report_id)
                  }
                }
              }
            }
          }
        }
    }
  }

  // A dry run does all that the real request does, so the two can't come to differ.
  if definition.dry_run { tx.rollback() }

  caller = engineer.as_member()
  listed = register_columns(engineer, edit tx, definition)
  wanted = wanted_links(edit tx, definition, listed.ids)
  replaced = links.replace_into(caller, edit tx, listed.ids, wanted)

  // Whether a column is unused goes by the resulting links.
  unlisted = columns.others_in(edit tx, definition.table_name, listed.ids)
  var retired = Set<Int>()
  if definition.retire_unlisted {
    retired.extend(removals.retire_unused(engineer, edit tx, unlisted.map(column => column.id)))
  }

  ahead = walks.downstream(edit tx, replaced.changed)
  search = impact.from_columns(ahead, replaced.changed)
  onward = search.run()
  report_ids = onward.reports()

  // Starting from the removed links too finds all that led to those reports before.
  loose_ends = replaced.removed.flat_map(link => link.column_ids())
  behind = walks.upstream_of_all(edit tx, loose_ends, report_ids)
  rewiring = Rewiring(behind, replaced.added_ids, replaced.removed)
  labels = NumberedLabels.load(edit tx, rewiring)
  kept = kept_labels.save_for_rewiring(caller, edit tx, rewiring, labels)
  dependencies.after_rewiring(edit tx, rewiring, report_ids)

  exposed = labels.newly_exposed(rewiring, kept, report_ids)
  Outcome {
    added_columns: listed.added,
    retired: unlisted.filter(column => retired.has(column.id)).map(column => column.name),
    not_listed: unlisted.filter(column => not retired.has(column.id)).map(column => column.name),
    links: LinkCounts {
      added: replaced.added_ids.size,
      removed: replaced.removed.size,
      unchanged: replaced.unchanged,
    },
    kept_labels: show_kept(edit tx, listed.ids, labels, kept),
    reports: show_reports(edit tx, onward, labels, exposed),
    totals: Totals { affected: report_ids.size, newly_exposed: exposed.size },
  }
}
