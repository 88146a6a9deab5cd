// The warehouse's columns, which engineers register and stewards label.
import error
import json { Json }
import sql { Row }
import server/db { Page, Tx }
import server/http { Created }
import server/owned
import server/row_ids { Id }
import server/verbs { Verbs }
import ./access { Columns, Engineer, Member, Steward }
import ./names { ColumnName, Label, Name }

const max_labels = 20

pub fn add_routes(edit router: http.Router<Text>) {
  router.change("POST /columns", add_column)
  router.read("GET /columns", list_columns)
  router.query("GET /columns/:id", show_column)
  router.change("PUT /columns/:id/labels", set_labels)
}

// `labels` are the column's own, and not those that reach it by links.
pub data Column {
  id: Id<Columns>,
  table_name: Text,
  name: Text,
  labels: List<Text>,
  retired_at: Moment?,
}

pub Column is Json
pub Column is Row

// Fails with 404 if there's no such column.
pub fn find(edit tx: Tx, id: Int) -> Column { error.found(tx.find<Column>(access.columns(), id)) }

// For an id in a request's body. Fails with a 400 that names the field if there's no such column,
// and with 409 if it's retired.
pub fn check_not_retired(edit tx: Tx, field: Str, id: Int) {
  column = error.check_field(field, tx.find<Column>(access.columns(), id), "isn't a column")
  if column.retired_at is not none {
    fail error.conflict("column {id} is retired", code: "column_retired")
  }
}

// The columns that have this label of their own, or any label if it's none.
pub fn labeled(label: Str?) -> sql.Rows<Columns> {
  rows = access.columns().where("cardinality(labels) > 0")
  if label is some(name) { rows.where("{name} = any(labels)") } else { rows }
}

pub fn by_id(edit tx: Tx, ids: [Int]) -> Map<Int, Column> {
  claim if succeeds {
    every id, column in result { column.id.value == id }
  }

  found = tx.all<Column>("select * from {access.columns()} where id = any({ids})")
  Map.of(found, column => (column.id.value, column))
}

// The columns that have these names, however they're spelled. None matches any name.
fn named(table_name: Str?, name: Str?) -> sql.Rows<Columns> {
  var rows = access.columns()
  if table_name is some(text) { rows = rows.where("name_key(table_name) = name_key({text})") }
  if name is some(text) { rows = rows.where("name_key(name) = name_key({text})") }
  rows
}

// The unretired columns that have a name. Two names of one table's columns are the same if their
// `key` is. There's more than one id only if the first release let in two spellings.
pub data Matches is Row { key: Text, ids: List<Int> }

// Looks up each pair of a table's name and a column's name. The keys are spelled as they were
// given.
pub fn look_up(edit tx: Tx, full_names: [(Text, Text)]) -> Map<(Text, Text), Matches> {
  wanted = Set.of(full_names).keys()
  (table_names, names) = (wanted.map(pair => pair.0), wanted.map(pair => pair.1))
  found = tx.all<Matches>("""
    select key, array(
      select id from {access.columns()}
      where name_key(table_name) = wanted.table_key and name_key(name) = wanted.key
        and retired_at is null
    ) as ids
    from (
      select name_key(table_name) as table_key, name_key(name) as key, place
      from unnest({table_names}::text[], {names}::text[]) with ordinality given (table_name, name, place)
      offset 0
    ) wanted
    order by place
    """)
  Map.of_pairs(List.filled_by(wanted.size, at => (wanted[at], found[at])))
}

pub data Unlisted is Row { id: Int, name: Text }

// The table's columns that aren't retired, apart from these.
pub fn others_in(edit tx: Tx, table_name: Str, ids: [Int]) -> List<Unlisted> {
  tx.all<Unlisted>("""
    select id, name from {named(table_name, none)} where retired_at is null and id <> all({ids})
    order by id
    """)
}

pub fn retired_among(edit tx: Tx, ids: [Int]) -> List<Int> {
  tx.all<Int>("select id from {access.columns()} where retired_at is not null and id = any({ids})")
}

// Registers columns of one table, or fails with 409 if a name is taken. Each starts with the labels
// of its namesake, which is the latest retired column of that name.
//
// One lookup finds the column that has taken the name, or else the namesake. `offset 0` keeps
// Postgres from looking for it by going back through every id.
pub fn add_all(
  engineer: Engineer,
  edit tx: Tx,
  table_name: ColumnName,
  names: [ColumnName],
) -> List<Column> {
  added = tx.execute_all<Column>("""
    insert into {access.columns_for_engineer(engineer)} (table_name, name, labels)
    select {table_name}::text, given.name, coalesce(earlier.labels, '\{}')
    from unnest({names}::text[]) with ordinality given (name, place) left join lateral (
      select labels, retired_at is null as has_the_name from (
        select id, labels, retired_at from {named(table_name, none)}
        where name_key(name) = name_key(given.name) offset 0
      ) same_name order by has_the_name desc, id desc limit 1
    ) earlier on true
    where earlier.has_the_name is not true order by place
    on conflict do nothing returning *
    """)

  // The conflict is with the index column_name, which refuses a few names that differ by name_key.
  if added.size < names.size {
    fail error.conflict("that column is already registered", code: "name_taken")
  }

  added
}

data NewColumn is Json { table_name: ColumnName, name: ColumnName }

fn add_column(engineer: Engineer, edit tx: Tx, new: NewColumn) -> Created<Column> {
  Created(add_all(engineer, edit tx, new.table_name, [new.name])[0])
}

data Filter is http.Query { table_name: Name? = none, name: Name? = none }

fn list_columns(_: Member, filter: Filter, paging: owned.Wanted<100>) -> Page<Column> {
  db.page<Column>(named(filter.table_name, filter.name), "id", paging.page())
}

fn show_column(_: Member, edit tx: Tx, id: Int) -> Column { find(edit tx, id) }

type OwnLabels = List<Label> where it.size <= max_labels
data NewLabels is Json { labels: OwnLabels }

fn set_labels(steward: Steward, edit tx: Tx, id: Int, new: NewLabels) -> Column {
  var labels = new.labels.sorted()
  labels.dedup()
  error.found(tx.execute_one<Column>("""
    update {access.columns_for_steward(steward)} set labels = {labels}::text[] where id = {id}
    returning *
    """))
}

// Adds labels that aren't yet among the column's own, even if it's retired.
pub fn keep_labels(caller: Member, edit tx: Tx, id: Int, kept: [Text]) {
  columns = access.columns_to_keep_labels(caller)
  labels = (find(edit tx, id).labels + kept).sorted()
  if labels.size > max_labels {
    fail error.conflict("column {id} would have over {max_labels} labels of its own", code: "quota")
  }

  tx.must_change("update {columns} set labels = {labels}::text[] where id = {id}")
}
