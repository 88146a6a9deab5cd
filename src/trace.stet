// Follows links to any depth, through cycles too, and remembers how it came to each node.
import ./lineage { Cargo, Link, Node }
import ./paging { is_ascending }

pub type Direction = downstream | upstream

// The end at which a search in this direction enters a link.
pub fn Direction.entry(self, link: Link) -> Node {
  if self == :downstream { :column(link.from_column) } else { link.to }
}

// The end at which it leaves.
pub fn Direction.exit(self, link: Link) -> Node {
  if self == :downstream { link.to } else { :column(link.from_column) }
}

// A question: where can `cargo` get to from `starts`, along `links`?
pub data Search { links: [Link], starts: List<Node>, direction: Direction, cargo: Cargo }

// Whether `path` is a chain of the search's links that takes its cargo from a start to `end`.
pub spec fn Search.is_path(self, path: [Link], end: Node) -> Bool {
  if path.size == 0 { return @starts.has(end) }

  @starts.has(@direction.entry(path[0]))
    and @direction.exit(path[path.size - 1]) == end
    and (every link in path { @links.has(link) and link.carries(@cargo) })
    and (every i in 1..path.size { @direction.exit(path[i - 1]) == @direction.entry(path[i]) })
}

// For a claim that some path exists, with no limit on its length.
pub spec data AnyPath { links: List<Link> }

// A node's last link, which is none for a start, and how many links lead up to the node.
data Arrival { link: Link?, depth: Size }

spec fn Search.explains(self, arrivals: Map<Node, Arrival>, node: Node, arrival: Arrival) -> Bool {
  link = arrival.link else return @starts.has(node) and arrival.depth == 0

  @links.has(link)
    and link.carries(@cargo)
    and @direction.exit(link) == node
    and arrivals.get(@direction.entry(link)) is some(before)
    and arrival.depth == before.depth + 1
}

// Whether the search has come to `node` by at most that many links.
spec fn is_within(arrivals: Map<Node, Arrival>, node: Node, depth: Int) -> Bool {
  arrivals.get(node) is some(arrival) and arrival.depth <= depth
}

spec fn depth_of(arrivals: Map<Node, Arrival>, node: Node) -> Int {
  if arrivals.get(node) is some(arrival) { arrival.depth } else { 0 }
}

// The answer to a Search.
pub type Trace { pub readonly search: Search, arrivals: Map<Node, Arrival> }
  claim every start in @search.starts { is_within(@arrivals, start, 0) }
  claim every link in @search.links {
    if link.carries(@search.cargo) and @arrivals.get(@search.direction.entry(link)) is some(near) {
      is_within(@arrivals, @search.direction.exit(link), near.depth + 1)
    }
  }
  claim every node, arrival in @arrivals { @search.explains(@arrivals, node, arrival) }

// The links that the search may take, by the node at which it enters them.
pub fn Search.links_by_entry(self) -> Map<Node, List<Link>> {
  claim every link in @links {
    if link.carries(@cargo) {
      result.get(@direction.entry(link)) is some(onward) and onward.has(link)
    }
  }

  claim every node, onward in result {
    every link in onward {
      @links.has(link) and link.carries(@cargo) and @direction.entry(link) == node
    }
  }

  var by_entry = Map<Node, List<Link>>()
  for link in @links {
    if link.carries(@cargo) {
      by_entry.get_or_insert(@direction.entry(link), []).push(link)
    }
  }

  by_entry
}

// Searches breadth first, so that each path is a shortest one.
pub fn Search.run(self) -> Trace {
  claim identical(result.search, self)

  by_entry = @links_by_entry()
  var arrivals = Map<Node, Arrival>(), queue = List<Node>()
  for at, start in @starts {
    invariant every known in @starts[..at] { arrivals.has(known) }
    invariant every known, arrival in arrivals {
      queue.has(known) and @starts.has(known) and arrival.link is none and arrival.depth == 0
    }

    arrivals[start] = Arrival { link: none, depth: 0 }
    queue.push(start)
  }

  var done = 0
  while done < queue.size {
    invariant every start in @starts { is_within(arrivals, start, 0) }
    invariant every known, arrival in arrivals { @explains(arrivals, known, arrival) }
    invariant every known in queue { arrivals.has(known) }
    invariant every known, _ in arrivals { queue.has(known) }
    invariant every i in 0..done { @is_followed_from(arrivals, queue[i]) }

    // The queue is in order of depth, and nothing is over one link deeper than its next node.
    invariant every j in 0..queue.size {
      every i in 0..j { depth_of(arrivals, queue[i]) <= depth_of(arrivals, queue[j]) }
    }

    invariant if done < queue.size {
      every _, arrival in arrivals { arrival.depth <= depth_of(arrivals, queue[done]) + 1 }
    }

    node = queue[done]
    if by_entry.get(node) is some(onward) { @follow(node, onward, edit arrivals, edit queue) }

    done += 1
  }

  Trace { search: self, arrivals }
}

// Whether the search has arrived at the far end of each link that it may take from `node`, and by
// no more links than that way takes.
spec fn Search.is_followed_from(self, arrivals: Map<Node, Arrival>, node: Node) -> Bool {
  every link in @links {
    if link.carries(@cargo) and @direction.entry(link) == node {
      is_within(arrivals, @direction.exit(link), depth_of(arrivals, node) + 1)
    }
  }
}

// Takes the links that lead on from `node`, and queues the nodes that are new.
fn Search.follow(
  self,
  node: Node,
  onward: [Link],
  edit arrivals: Map<Node, Arrival>,
  edit queue: List<Node>,
) {
  proved require arrivals.has(node)
  proved require every link in onward {
    @links.has(link) and link.carries(@cargo) and @direction.entry(link) == node
  }

  proved require every known, arrival in arrivals { @explains(arrivals, known, arrival) }
  proved require every known in queue { arrivals.has(known) }
  proved require every known, _ in arrivals { queue.has(known) }
  claim every known, arrival in arrivals { @explains(arrivals, known, arrival) }
  claim every known in queue { arrivals.has(known) }
  claim every known, _ in arrivals { queue.has(known) }
  claim every known, arrival in old arrivals { arrivals.get(known) == some(arrival) }
  claim every known, arrival in arrivals {
    (old arrivals).has(known) or arrival.depth == depth_of(arrivals, node) + 1
  }

  claim (old queue).is_prefix_of(queue)
  claim every i in (old queue).size..queue.size {
    depth_of(arrivals, queue[i]) == depth_of(arrivals, node) + 1
  }

  claim every link in onward { arrivals.has(@direction.exit(link)) }

  depth = arrivals[node].depth + 1
  for at, link in onward {
    invariant arrivals.get(node) is some(here) and depth == here.depth + 1
    invariant every taken in onward[..at] { arrivals.has(@direction.exit(taken)) }

    next = @direction.exit(link)
    if not arrivals.has(next) {
      arrivals[next] = Arrival { link, depth }
      queue.push(next)
    }
  }
}

pub fn Trace.reaches(self, node: Node) -> Bool {
  // Nothing is missed, however long its path.
  claim every path: List<Link> {
    if @search.is_path(path, node) { result }
  } by {
    reaches_end_of(self, path, node)
  }

  // Nothing is made up.
  claim if result {
    any path: AnyPath { @search.is_path(path.links, node) }
  } by {
    spec found = AnyPath { links: @path_back(node) }
    prove @search.is_path(found.links, node)
  }

  @arrivals.has(node)
}

// A path to the node for proofs, in which a list has no limit on its size.
pub spec fn Trace.path_back(self, node: Node) -> [Link] {
  claim if @arrivals.has(node) { @search.is_path(result, node) }
  decreases depth_of(@arrivals, node)

  arrival = @arrivals.get(node) else return []
  link = arrival.link else return []
  @path_back(@search.direction.entry(link)) + [link]
}

pub proof fn reaches_end_of(trace: Trace, path: [Link], end: Node) {
  require trace.search.is_path(path, end)
  claim is_within(trace.arrivals, end, path.size)

  if path.last() is some(last) {
    reaches_end_of(trace, path[..path.size - 1], trace.search.direction.entry(last))
  }
}

// The ids of the reports that the search reached, each once.
pub fn Trace.reports(self) -> List<Int> {
  claim is_ascending(result)
  claim every id: Int { result.has(id) == @reaches(:report(id)) }

  var ids = List<Int>()
  for node, _ in @arrivals {
    invariant every id: Int {
      ids.has(id) == (@arrivals.has(:report(id)) and not _rest.has(:report(id)))
    }

    invariant every j in 0..ids.size {
      every i in 0..j { ids[i] != ids[j] }
    }

    if node is :report(id) { ids.push(id) }
  }

  ids.sorted()
}

// The ids of the columns that the search reached.
pub fn Trace.columns(self) -> List<Int> {
  claim every id: Int { result.has(id) == @reaches(:column(id)) }

  @arrivals.keys().filter_map(node => if node is :column(id) { id } else { none })
}

pub fn Trace.path_size(self, node: Node) -> Size {
  require @reaches(node)

  @arrivals[node].depth
}

// The links that lead to a node, in the order in which the search took them.
pub fn Trace.path_to(self, node: Node) -> List<Link> {
  require @reaches(node)
  claim @search.is_path(result, node)
  claim result.size == @path_size(node)
  claim terminates

  // No path from any start is shorter.
  claim every other: List<Link> {
    if @search.is_path(other, node) { result.size <= other.size }
  } by {
    reaches_end_of(self, other, node)
  }

  direction = @search.direction
  var path = List<Link>(), at = node
  while @arrivals[at].link is some(link) {
    invariant @arrivals.has(at) and path.size + @arrivals[at].depth == @arrivals[node].depth
    invariant every taken in path { @search.links.has(taken) and taken.carries(@search.cargo) }
    invariant if path.size == 0 {
      at == node
    } else {
      direction.exit(path[0]) == node and direction.entry(path[path.size - 1]) == at
    }

    invariant every i in 1..path.size { direction.exit(path[i]) == direction.entry(path[i - 1]) }
    decreases @arrivals[at].depth

    path.push(link)
    at = direction.entry(link)
  }

  path.reversed()
}
