// A table's definition, which registers its columns and the links into them in one step.
import error
import json { Json }
import server/db { Tx }
import server/http
import server/row_ids
import server/verbs { Verbs }
import ./access { Engineer }
import ./columns { Namesakes }
import ./names { ColumnName, Name }

const max_columns = 1_000

pub fn add_routes(edit router: http.Router<Text>) {
  router.with(http.Options { max_body: 2 << 20 }, group => {
    group.change("PUT /lineage", define_table)
  })
}

// ## The request

// Any Name may match an old column. Only a new column needs a ColumnName.
data Listed is Json { name: Name }

type Listing = List<Listed> where 1 <= it.size <= max_columns

data Definition is Json { table_name: Name, dry_run: Bool = false, columns: Listing }

// ## Its columns

fn bad_field(field: Str, reason: error.Sentence) -> error.Error {
  error.with_field(error.bad_request(reason), field)
}

fn only_match(field: Str, found: Namesakes) -> Int? {
  if found.ids.size > 1 { fail bad_field(field, "matches two spellings of a column") }
  found.ids.first()
}

fn new_name(field: Str, name: Name) -> ColumnName {
  error.check_field(
    field,
    ColumnName.of(name),
    "must have no format characters, such as a byte order mark",
  )
}

// Both are in the request's order. `ids` has every listed column.
data Registered { ids: List<Int>, added: List<ColumnName> }

// Finds the listed columns, and registers those that are unknown.
fn register_columns(engineer: Engineer, edit tx: Tx, definition: Definition) -> Registered {
  found =
    columns.look_up(edit tx, definition.columns.map(column => (definition.table_name, column.name)))
  var keys = Set<Text>(), known = List<Int?>(), added = List<ColumnName>()
  for at, column in definition.columns {
    field = "columns[{at}].name"
    if not keys.add(found[at].key) { fail bad_field(field, "is listed twice") }

    id = only_match(field, found[at])
    if id is none { added.push(new_name(field, column.name)) }
    known.push(id)
  }

  var new_ids = List<Int>()
  if not added.is_empty() {
    table_name = new_name("table_name", definition.table_name)
    new_ids = columns.add_all(engineer, edit tx, table_name, added).reversed()
  }

  ids = known.map(id => id else new_ids.pop() else panic("each unknown column was added"))
  Registered { ids, added }
}

// ## The route

data Outcome is Json { added_columns: List<ColumnName>, not_listed: List<Text> }

// No column is ever deleted, so a repeat may show any name.
Outcome is row_ids.Searchable { skip added_columns, not_listed }

fn define_table(engineer: Engineer, edit tx: Tx, definition: Definition) -> Outcome {
  // A dry run does all that the real request does, so the two can't come to differ.
  if definition.dry_run { tx.rollback() }

  listed = register_columns(engineer, edit tx, definition)
  Outcome {
    not_listed: columns.others_in(edit tx, definition.table_name, listed.ids),
    added_columns: listed.added,
  }
}
