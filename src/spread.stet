// Follows many marks at once, such as every label, to each node that they get to. A search for
// each would take as many passes over the register as there are marks. This keeps no paths.
import bitset { BitSet }
import ./lineage { Cargo, Link, Node }
import ./trace { Search }

// Marks are numbered from 0.
pub type Spread { marks: Map<Node, BitSet> }

// Mark n starts from the columns in `sources[n]`, and goes along the links that carry the cargo.
pub fn Spread.new(links: [Link], cargo: Cargo, sources: [List<Int>]) -> Spread {
  var marks = Map<Node, BitSet>()
  for mark, column_ids in sources {
    for id in column_ids { marks.get_or_insert(:column(id), BitSet.new()).add(mark) }
  }

  if marks.is_empty() { return Spread { marks } }

  search = Search { links, starts: marks.keys(), direction: :downstream, cargo }
  by_entry = search.links_by_entry()
  var queue = Deque<Node>(), waiting = Set<Node>()
  for node in upstream_first(by_entry, search.starts) {
    if waiting.add(node) { queue.push_back(node) }
  }

  while queue.pop_front() is some(node) {
    _ = waiting.swap_remove(node)
    onward = by_entry.get(node) else continue
    here = copy (marks.get(node) else continue)
    for link in onward {
      edit there = marks.get_or_insert(link.to, BitSet.new())
      if not there.has_all(here) {
        there.add_all(here)
        if waiting.add(link.to) { queue.push_back(link.to) }
      }
    }
  }

  Spread { marks }
}

// The nodes that the starts lead to, each before those that it leads to unless they form a cycle.
// In any other order a node's marks would be passed on again each time that it got one more.
fn upstream_first(by_entry: Map<Node, List<Link>>, starts: [Node]) -> List<Node> {
  var seen = Set<Node>(), finished = List<Node>()
  var stack = starts.map(node => (node, false))
  while stack.pop() is some((node, is_finished)) {
    if is_finished {
      finished.push(node)
    } else if seen.add(node) {
      stack.push((node, true))
      for link in by_entry.get(node) else continue { stack.push((link.to, false)) }
    }
  }

  finished.reversed()
}

// The marks that get to the node.
pub fn Spread.at(self, node: Node) -> BitSet { @marks.get(node) else BitSet.new() }

// The marks that get to the node here, and didn't before.
pub fn Spread.gained(self, before: Spread, node: Node) -> BitSet {
  var marks = @at(node)
  marks.remove_all(before.at(node))
  marks
}
