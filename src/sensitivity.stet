// Where the labels that stewards put on columns get to.
import ./lineage { Link, Node, leads }
import ./paging { Wanted, is_ascending }
import ./trace { AnyPath, Direction, Search, Trace, reaches_end_of }

fn labels_from(links: [Link], take starts: List<Node>, direction: Direction) -> Search {
  Search { links, starts, direction, cargo: :labels }
}

// Whether `path` takes the column's labels to `target`, with no approved mask on the way.
spec fn leaks(links: [Link], source_id: Int, path: [Link], target: Node) -> Bool {
  leads(links, source_id, :labels, path, target)
}

// ## Every report that shows sensitive values

pub data ExposedReport { report_id: Int, source_id: Int, path: List<Link> }
pub data ExposedReports { items: List<ExposedReport>, next: Int? }

// Lists each report that gets a label from any of `labeled`, with a path from the nearest.
pub fn exposed_reports(links: [Link], labeled: Set<Int>, wanted: Wanted) -> ExposedReports {
  // No report that gets a label is left off its page.
  claim every source_id in labeled {
    every report_id: Int {
      every path: List<Link> {
        if leaks(links, source_id, path, :report(report_id))
            and wanted.covers(result.next, report_id) {
          result.items.any(item => item.report_id == report_id)
        }
      }
    }
  }

  // None is listed twice, on one page or on two.
  claim is_ascending(result.items.map(item => item.report_id))
  claim every item in result.items { wanted.covers(result.next, item.report_id) }
  claim if result.next is some(last) { last > wanted.start() }

  // None is accused wrongly.
  claim every item in result.items {
    labeled.has(item.source_id) and leaks(links, item.source_id, item.path, :report(item.report_id))
  }

  // No labeled column has a shorter path to the report than the one that's shown.
  claim every item in result.items {
    every source_id in labeled {
      every other: List<Link> {
        if leaks(links, source_id, other, :report(item.report_id)) { item.path.size <= other.size }
      }
    }
  }

  trace = labels_from(links, labeled.keys().map(id => Node.column(id)), :downstream).run()
  prove every start in trace.search.starts { start is :column(id) and labeled.has(id) }

  window = wanted.window(trace.reports(), id => trace.path_size(:report(id)))
  items = window.ids.map(report_id => {
    path = trace.path_to(:report(report_id))
    prove trace.search.starts.has(:column(path[0].from_column))
    prove labeled.has(path[0].from_column)
    ExposedReport { report_id, source_id: path[0].from_column, path }
  })

  ExposedReports { items, next: window.next }
}

// ## Every label that gets to one column or report

// The path is empty for a column's own labels.
pub data Source { column_id: Int, path: List<Link> }

// `column_ids` has the sources of all pages.
pub data Sources { column_ids: List<Int>, items: List<Source>, next: Int? }

// Lists each of `labeled` whose labels get to `target`.
pub fn sources(links: [Link], labeled: Set<Int>, target: Node, wanted: Wanted) -> Sources {
  // No label is lost on the way, however long that is.
  claim every source_id in labeled {
    every path: List<Link> {
      if leaks(links, source_id, path, target) { result.column_ids.has(source_id) }
    }
  }

  // No label is made up, even on a later page.
  claim every source_id in result.column_ids {
    any path: AnyPath { leaks(links, source_id, path.links, target) }
  }

  // Each source is on just one page, with a path that its labels really take.
  claim every source_id in result.column_ids {
    labeled.has(source_id)
      and (if wanted.covers(result.next, source_id) {
        result.items.any(item => item.column_id == source_id)
      } else {
        true
      })
  }

  claim is_ascending(result.items.map(item => item.column_id))
  claim every item in result.items {
    result.column_ids.has(item.column_id)
      and wanted.covers(result.next, item.column_id)
      and leaks(links, item.column_id, item.path, target)
  }

  claim if result.next is some(last) { last > wanted.start() }

  trace = labels_from(links, [target], :upstream).run()
  column_ids = labeled.keys().filter(id => trace.reaches(:column(id))).sorted()
  window = wanted.window(column_ids, id => trace.path_size(:column(id)))
  items =
    window.ids.map(id => Source { column_id: id, path: trace.path_to(:column(id)).reversed() })
  prove every source_id in labeled {
    every path: List<Link> {
      if leaks(links, source_id, path, target) { trace.reaches(:column(source_id)) }
    }
  } by {
    reads_both_ways(links, source_id, path, target)
  }

  prove every source_id in column_ids {
    any path: AnyPath { leaks(links, source_id, path.links, target) }
  } by {
    spec back = trace.path_back(:column(source_id))
    spec found = AnyPath { links: back.reversed() }
    prove leaks(links, source_id, found.links, target)
  }

  prove every item in items { leaks(links, item.column_id, item.path, target) }

  Sources { column_ids, items, next: window.next }
}

// A path down from the source is the same as a path up from the target.
proof fn reads_both_ways(links: [Link], source_id: Int, path: [Link], target: Node) {
  claim leaks(links, source_id, path, target)
    == labels_from(links, [target], :upstream).is_path(path.reversed(), :column(source_id))
}

// ## The labels that a link's target would lose without it

spec fn flows(links: [Link], source_id: Int, target: Node) -> Bool {
  any path: AnyPath { leaks(links, source_id, path.links, target) }
}

// Whether a label that's on these columns gets to `target`.
spec fn gets_to(links: [Link], source_ids: [Int], target: Node) -> Bool {
  any source_id in source_ids { flows(links, source_id, target) }
}

spec fn without(links: [Link], removed: Link) -> [Link] { links.filter(link => link != removed) }

fn reaches_any(upstream: Trace, links: [Link], source_ids: [Int], target: Node) -> Bool {
  proved require identical(upstream.search, labels_from(links, [target], :upstream))
  claim result == gets_to(links, source_ids, target)

  prove every id in source_ids { upstream.reaches(:column(id)) == flows(links, id, target) } by {
    finds_source(upstream, links, id, target)
  }

  source_ids.any(id => upstream.reaches(:column(id)))
}

proof fn finds_source(upstream: Trace, links: [Link], source_id: Int, target: Node) {
  require identical(upstream.search, labels_from(links, [target], :upstream))
  claim upstream.reaches(:column(source_id)) == flows(links, source_id, target)

  if upstream.reaches(:column(source_id)) {
    found = AnyPath { links: upstream.path_back(:column(source_id)).reversed() }
    reads_both_ways(links, source_id, found.links, target)
    prove leaks(links, source_id, found.links, target)
  }

  prove every path: AnyPath {
    if leaks(links, source_id, path.links, target) { upstream.reaches(:column(source_id)) }
  } by {
    reads_both_ways(links, source_id, path.links, target)
    reaches_end_of(upstream, path.links.reversed(), :column(source_id))
  }
}

// `labels` says which columns have each label of their own.
pub fn lost_labels(links: [Link], removed: Link, labels: Map<Text, List<Int>>) -> List<Text> {
  // They're just the labels that get to the link's target, and have no other way there.
  claim every label in result { labels.has(label) }
  claim every label, source_ids in labels {
    result.has(label)
      == (gets_to(links, source_ids, removed.to)
        and not gets_to(without(links, removed), source_ids, removed.to))
  }

  rest = links.filter(link => link != removed)
  before = labels_from(links, [removed.to], :upstream).run()
  after = labels_from(rest, [removed.to], :upstream).run()
  labels.keys().filter(label => {
    reaches_any(before, links, labels[label], removed.to)
      and not reaches_any(after, rest, labels[label], removed.to)
  })
}

// If the target keeps the lost labels as its own, no column or report loses a label or gains one.
pub proof fn no_labels_change(
  links: [Link],
  removed: Link,
  target_id: Int,
  labels: Map<Text, List<Int>>,
  label: Text,
  node: Node,
) {
  require removed.to == :column(target_id), labels.has(label)

  spec (rest, source_ids) = (without(links, removed), labels[label])
  claim if lost_labels(links, removed, labels) returns lost {
    gets_to(links, source_ids, node)
      == gets_to(rest, if lost.has(label) { source_ids + [target_id] } else { source_ids }, node)
  }

  // None is lost: it goes round the link, or gets to the target and goes on from there.
  prove every id in source_ids {
    every path: AnyPath {
      if leaks(links, id, path.links, node) {
        flows(rest, id, node) or flows(links, id, removed.to) and flows(rest, target_id, node)
      }
    }
  } by {
    splits_at(links, removed, target_id, id, path.links, node)
  }

  prove every id in source_ids {
    if flows(rest, id, removed.to) and flows(rest, target_id, node) { flows(rest, id, node) }
  } by {
    flows_on(rest, rest, id, target_id, node)
  }

  prove every id in source_ids {
    if flows(links, id, removed.to) and flows(rest, target_id, node) { flows(links, id, node) }
  } by {
    flows_on(links, rest, id, target_id, node)  // A kept label only goes where it already went.
  }

  prove every id in source_ids {
    if flows(rest, id, node) { flows(links, id, node) }
  } by {
    flows_on(links, rest, id, id, node)  // A path without the link was one before.
  }
}

// A path either does without the link, or gets to its target and does without it from there.
proof fn splits_at(
  links: [Link],
  removed: Link,
  target_id: Int,
  source_id: Int,
  path: [Link],
  node: Node,
) {
  require removed.to == :column(target_id), leaks(links, source_id, path, node)

  spec rest = without(links, removed)
  claim flows(rest, source_id, node)
    or flows(links, source_id, removed.to) and flows(rest, target_id, node)

  whole = AnyPath { links: path }
  prove leaks(links, source_id, whole.links, node)
  last = path.last() else {
    prove leaks(rest, source_id, whole.links, node)
    return
  }

  if last == removed {
    empty = AnyPath { links: [] }
    prove leaks(rest, target_id, empty.links, node)
  } else {
    splits_at(
      links,
      removed,
      target_id,
      source_id,
      path[..path.size - 1],
      :column(last.from_column),
    )
    step = AnyPath { links: [last] }
    prove leaks(rest, last.from_column, step.links, node)
    flows_on(rest, rest, source_id, last.from_column, node)
    flows_on(rest, rest, target_id, last.from_column, node)
  }
}

// Two paths that meet make one.
proof fn flows_on(links: [Link], some_links: [Link], source_id: Int, via_id: Int, node: Node) {
  require every link in some_links { links.has(link) }
  claim if flows(links, source_id, :column(via_id)) and flows(some_links, via_id, node) {
    flows(links, source_id, node)
  }

  prove every first: AnyPath {
    every second: AnyPath {
      if leaks(links, source_id, first.links, :column(via_id))
          and leaks(some_links, via_id, second.links, node) {
        flows(links, source_id, node)
      }
    }
  } by {
    spec both = AnyPath { links: first.links + second.links }
    prove leaks(links, source_id, both.links, node)
  }
}
