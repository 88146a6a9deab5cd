// The lineage graph: columns and reports, and the links between them.
import json { Json }
import sql { Row }

pub type Node = column(Int) | report(Int)

// What a link's source does for its target: it's copied into it, say, or it filters its rows.
pub type Kind = copied | summarized | masked | filters | joins
pub Kind is Json
pub Kind is Row

pub data Link { id: Int, from_column: Int, to: Node, kind: Kind, is_approved: Bool }

// The columns at its ends.
pub fn Link.column_ids(self) -> List<Int> {
  if @to is :column(id) { [@from_column, id] } else { [@from_column] }
}

// What may pass along a link.
pub type Cargo =
  | influence  // any effect at all, if only on which rows there are
  | values     // the source's values, in any form
  | labels     // the source's sensitive labels

pub table passes(cargo: Cargo, kind: Kind, is_approved: Bool) -> Bool {
  :influence | _                                 | _    => true
  _          | :filters or :joins                | _    => false
  :labels    | :masked                           | true => false
  _          | :copied or :summarized or :masked | _    => true
}

pub fn Link.carries(self, cargo: Cargo) -> Bool {
  // Every link is a dependency.
  claim if cargo == :influence { result }

  // Only a filter or a join passes no values on.
  claim if cargo == :values { result == (@kind != :filters and @kind != :joins) }

  // A label goes wherever values do, and stops only at an approved mask.
  claim if cargo == :labels {
    result == (@kind != :filters and @kind != :joins and not (@kind == :masked and @is_approved))
  }

  passes(cargo, @kind, @is_approved)
}

// Whether `path` is a chain of registered links that takes the cargo from a column to `end`. The
// claims about impacts, labels and retirement are in these terms, which owe nothing to the search.
pub spec fn leads(links: [Link], column_id: Int, cargo: Cargo, path: [Link], end: Node) -> Bool {
  if path.size == 0 { return end == :column(column_id) }

  path[0].from_column == column_id
    and path[path.size - 1].to == end
    and (every link in path { links.has(link) and link.carries(cargo) })
    and (every i in 1..path.size { path[i - 1].to == :column(path[i].from_column) })
}
