// Links and marks, for the tests that need no server.
import bitset { BitSet }
import ./lineage { Kind, Link, Node }

// The ends and the kind are in the same order as in `scenes.link_columns`.
pub fn link(
  from_column: Int,
  kind: Kind,
  to: Node,
  id: Int = 0,
  is_approved: Bool = false,
) -> Link {
  Link { id, from_column, to, kind, is_approved }
}

// Each id with its marks, in a form that a test can write out.
pub fn listed(marks: Map<Int, BitSet>) -> List<(Int, List<Size>)> {
  marks.map((id, numbers) => (id, numbers.list()))
}
