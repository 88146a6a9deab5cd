// Loads the part of the graph that a question is about. These follow links of every kind, and leave
// it to trace.stet to decide what passes along them.
//
// `offset 0` keeps Postgres from turning a lookup into a join, which could scan every link again
// at each level of a deep graph. It also keeps other conditions out of the lookup, so that only one
// index fits it. Postgres's statistics can be far out, and it may then read all of another index.
import sql { Row }
import server/db { Tx }
import ./access
import ./lineage { Kind, Link, Node }

pub data StoredLink is Row {
  id: Int,
  from_column: Int,
  to_column: Int?,
  to_report: Int?,
  kind: Kind,
  approved_by: Int?,
}

pub fn StoredLink.link(self) -> Link {
  to: Node = if @to_column is some(id) {
    :column(id)
  } else {
    :report(@to_report else panic("has_one_target gives each link a target"))
  }

  Link {
    id: @id,
    from_column: @from_column,
    to,
    kind: @kind,
    is_approved: @approved_by is not none,
  }
}

// Without statistics, Postgres takes any walk to be huge, and spends 0.3 s compiling it. This lasts
// until the transaction ends.
fn skip_compiling(edit tx: Tx) { _ = tx.one<Text?>("select set_config('jit', 'off', true)") }

// The links that lead on from these columns, at any depth, apart from those into archived reports.
pub fn downstream(edit tx: Tx, column_ids: [Int]) -> List<Link> {
  skip_compiling(edit tx)
  links = access.links()
  tx.all<StoredLink>("""
    with recursive reached (id) as (
      select unnest({column_ids}::bigint[])
      union
      select onward.to_column from reached, lateral (
        select to_column from {links} where from_column = reached.id offset 0
      ) onward where onward.to_column is not null)
    select onward.* from reached, lateral (
      select id, from_column, to_column, to_report, kind, approved_by
      from {links} where from_column = reached.id offset 0
    ) onward
    where onward.to_report is null
      or (select status from {access.reports()} where report.id = onward.to_report) = 'live'
    order by onward.id
    """)
    .map(stored => stored.link())
}

// The links that lead up to a column or a report, at any depth.
pub fn upstream(edit tx: Tx, node: Node) -> List<Link> {
  match node {
    :column(id) => upstream_of_all(edit tx, [id], [])
    :report(id) => upstream_of_all(edit tx, [], [id])
  }
}

pub fn upstream_of_all(edit tx: Tx, column_ids: [Int], report_ids: [Int]) -> List<Link> {
  skip_compiling(edit tx)
  links = access.links()
  tx.all<StoredLink>("""
    with recursive used (id, from_column, to_column, to_report, kind, approved_by) as (
      select id, from_column, to_column, to_report, kind, approved_by
      from {links} where to_report = any({report_ids})
    ), reached (id) as (
      (select from_column from used union select unnest({column_ids}::bigint[]))
      union
      select back.from_column from reached, lateral (
        select from_column from {links} where to_column = reached.id offset 0
      ) back)
    select * from used
    union all
    select back.* from reached, lateral (
      select id, from_column, to_column, to_report, kind, approved_by
      from {links} where to_column = reached.id offset 0
    ) back
    order by id
    """)
    .map(stored => stored.link())
}

// The columns that the walk upstream from `node` came to, given the links that it returned.
pub fn visited_columns(node: Node, links: [Link]) -> List<Int> {
  var ids = Set.of(links.map(link => link.from_column))
  if node is :column(id) { ids.add(id) }

  ids.keys()
}
