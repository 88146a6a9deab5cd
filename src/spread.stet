// Follows many marks at once, such as every label, to each node that they get to. A search for
// each would take as many passes over the register as there are marks. This keeps no paths.
import bitset { BitSet }
import ./lineage { Cargo, Link, Node, leads }
import ./trace { AnyPath, Search }

// Whether some path takes the cargo from one of these columns to the node.
pub spec fn gets_to(links: [Link], cargo: Cargo, column_ids: [Int], node: Node) -> Bool {
  any id in column_ids {
    any path: AnyPath { leads(links, id, cargo, path.links, node) }
  }
}

// Whether the mark gets to the node, if mark n starts from the columns in `sources[n]`.
pub spec fn is_due(
  links: [Link],
  cargo: Cargo,
  sources: [List<Int>],
  mark: Int,
  node: Node,
) -> Bool {
  0 <= mark < sources.size and gets_to(links, cargo, sources[mark], node)
}

pub spec fn has_mark(marks: Map<Node, BitSet>, node: Node, mark: Int) -> Bool {
  marks.get(node) is some(set) and set.has(mark)
}

spec fn is_passed_on(marks: Map<Node, BitSet>, link: Link) -> Bool {
  every mark: Int {
    if has_mark(marks, :column(link.from_column), mark) { has_mark(marks, link.to, mark) }
  }
}

pub type Spread { marks: Map<Node, BitSet> }

pub spec fn Spread.has(self, node: Node, mark: Int) -> Bool { has_mark(@marks, node, mark) }

pub fn Spread.new(links: [Link], cargo: Cargo, sources: [List<Int>]) -> Spread {
  claim every node: Node {
    every mark: Int {
      result.has(node, mark) == is_due(links, cargo, sources, mark, node)
    }
  }

  var marks = at_sources(sources)
  prove every node: Node {
    every mark: Int {
      if has_mark(marks, node, mark) { is_due(links, cargo, sources, mark, node) }
    }
  } by {
    starts_at(links, cargo, sources[mark], node)
  }

  prove every link in links {
    every mark in 0..sources.size {
      if link.carries(cargo) and gets_to(links, cargo, sources[mark], :column(link.from_column)) {
        gets_to(links, cargo, sources[mark], link.to)
      }
    }
  } by {
    goes_on(links, cargo, sources[mark], link)
  }

  if not marks.is_empty() {
    search = Search { links, starts: marks.keys(), direction: :downstream, cargo }
    by_entry = search.links_by_entry()

    // The nodes whose marks may not have been passed on. Only a cycle calls for a second round.
    // The starts come again so that the answer, unlike the speed, owes nothing to that order.
    var waiting = Set.of(upstream_first(by_entry, search.starts) + search.starts)
    while not waiting.is_empty() {
      invariant is_partway(links, cargo, sources, marks, waiting)

      for node in waiting.keys() {
        invariant is_partway(links, cargo, sources, marks, waiting)

        _ = waiting.swap_remove(node)
        if by_entry.get(node) is some(onward) { pass_on(node, onward, edit marks, edit waiting) }
      }
    }
  }

  prove every node: Node {
    every mark in 0..sources.size {
      every id in sources[mark] {
        every path: AnyPath {
          if leads(links, id, cargo, path.links, node) { has_mark(marks, node, mark) }
        }
      }
    }
  } by {
    marks_end_of(links, cargo, marks, mark, id, path.links, node)
  }

  Spread { marks }
}

// Each source has its mark, no node has one that it shouldn't, and all but the waiting nodes have
// passed theirs on.
spec fn is_partway(
  links: [Link],
  cargo: Cargo,
  sources: [List<Int>],
  marks: Map<Node, BitSet>,
  waiting: Set<Node>,
) -> Bool {
  (every mark in 0..sources.size {
    every id in sources[mark] { has_mark(marks, :column(id), mark) }
  })
    and (every node: Node {
      every mark: Int {
        if has_mark(marks, node, mark) { is_due(links, cargo, sources, mark, node) }
      }
    })
    and (every link in links {
      if link.carries(cargo) {
        waiting.has(:column(link.from_column)) or is_passed_on(marks, link)
      }
    })
}

fn at_sources(sources: [List<Int>]) -> Map<Node, BitSet> {
  claim every node: Node {
    every mark: Int {
      has_mark(result, node, mark)
        == (0 <= mark < sources.size and node is :column(id) and sources[mark].has(id))
    }
  }

  var marks = Map<Node, BitSet>()
  for n, column_ids in sources {
    for at, column_id in column_ids {
      invariant every node: Node {
        every mark: Int {
          has_mark(marks, node, mark)
            == (node is :column(id)
              and (0 <= mark < n and sources[mark].has(id)
                or mark == n and column_ids[..at].has(id)))
        }
      }

      marks.get_or_insert(:column(column_id), BitSet.new()).add(n)
    }
  }

  marks
}

// Gives the node's marks to the links' targets. Each that gains one has to pass it on in turn.
fn pass_on(node: Node, onward: [Link], edit marks: Map<Node, BitSet>, edit waiting: Set<Node>) {
  claim every other: Node {
    every mark: Int {
      has_mark(marks, other, mark)
        == (has_mark(old marks, other, mark)
          or has_mark(old marks, node, mark) and onward.any(link => link.to == other))
    }
  }

  claim every other in old waiting { waiting.has(other) }
  claim every other: Node {
    every mark: Int {
      if has_mark(marks, other, mark) { has_mark(old marks, other, mark) or waiting.has(other) }
    }
  }

  here = copy (marks.get(node) else return)
  for at, link in onward {
    invariant every other: Node {
      every mark: Int {
        has_mark(marks, other, mark)
          == (has_mark(old marks, other, mark)
            or here.has(mark) and onward[..at].any(taken => taken.to == other))
      }
    }

    edit there = marks.get_or_insert(link.to, BitSet.new())
    if not there.has_all(here) {
      there.add_all(here)
      waiting.add(link.to)
    }
  }
}

// A path of no links.
pub proof fn starts_at(links: [Link], cargo: Cargo, column_ids: [Int], node: Node) {
  claim if node is :column(id) and column_ids.has(id) { gets_to(links, cargo, column_ids, node) }
}

// Once every link has passed its marks on, they are at the end of every path.
proof fn marks_end_of(
  links: [Link],
  cargo: Cargo,
  marks: Map<Node, BitSet>,
  mark: Int,
  column_id: Int,
  path: [Link],
  end: Node,
) {
  require has_mark(marks, :column(column_id), mark), leads(links, column_id, cargo, path, end)
  require every link in links {
    if link.carries(cargo) { is_passed_on(marks, link) }
  }

  claim has_mark(marks, end, mark)

  if path.last() is some(last) {
    marks_end_of(
      links,
      cargo,
      marks,
      mark,
      column_id,
      path[..path.size - 1],
      :column(last.from_column),
    )
  }
}

// A path can be made one link longer.
pub proof fn goes_on(links: [Link], cargo: Cargo, column_ids: [Int], link: Link) {
  require links.has(link), link.carries(cargo)
  claim if gets_to(links, cargo, column_ids, :column(link.from_column)) {
    gets_to(links, cargo, column_ids, link.to)
  }

  prove every id in column_ids {
    every path: AnyPath {
      if leads(links, id, cargo, path.links, :column(link.from_column)) {
        gets_to(links, cargo, column_ids, link.to)
      }
    }
  } by {
    spec longer = AnyPath { links: path.links + [link] }
    prove leads(links, id, cargo, longer.links, link.to)
  }
}

// The nodes that the starts lead to, each before those that it leads to unless they form a cycle.
// In any other order a node's marks would be passed on again each time that it got one more.
fn upstream_first(by_entry: Map<Node, List<Link>>, starts: [Node]) -> List<Node> {
  var seen = Set<Node>(), finished = List<Node>()
  var stack = starts.map(node => (node, false))
  while stack.pop() is some((node, is_finished)) {
    if is_finished {
      finished.push(node)
    } else if seen.add(node) {
      stack.push((node, true))
      for link in by_entry.get(node) else continue { stack.push((link.to, false)) }
    }
  }

  finished.reversed()
}

// The marks that get to the node.
pub fn Spread.at(self, node: Node) -> BitSet {
  claim every mark: Int { result.has(mark) == @has(node, mark) }

  @marks.get(node) else BitSet.new()
}

// The marks that get to the node here, and didn't before.
pub fn Spread.gained(self, before: Spread, node: Node) -> BitSet {
  claim every mark: Int {
    result.has(mark) == (@has(node, mark) and not before.has(node, mark))
  }

  var marks = @at(node)
  marks.remove_all(before.at(node))
  marks
}
