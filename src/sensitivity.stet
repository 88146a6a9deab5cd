// Where the labels that stewards put on columns get to.
import ./lineage { Link, Node, leads }
import ./paging { Wanted, is_ascending }
import ./trace { AnyPath, Direction, Search }

fn labels_from(links: [Link], take starts: List<Node>, direction: Direction) -> Search {
  Search { links, starts, direction, cargo: :labels }
}

// Whether `path` takes the column's labels to `target`, with no approved mask on the way.
spec fn leaks(links: [Link], source_id: Int, path: [Link], target: Node) -> Bool {
  leads(links, source_id, :labels, path, target)
}

// ## Every report that shows sensitive values

pub data ExposedReport { report_id: Int, source_id: Int, path: List<Link> }
pub data ExposedReports { items: List<ExposedReport>, next: Int? }

// Lists each report that gets a label from any of `labeled`, with a path from the nearest.
pub fn exposed_reports(links: [Link], labeled: Set<Int>, wanted: Wanted) -> ExposedReports {
  // No report that gets a label is left off its page.
  claim every source_id in labeled {
    every report_id: Int {
      every path: List<Link> {
        if leaks(links, source_id, path, :report(report_id))
            and wanted.covers(result.next, report_id) {
          result.items.any(item => item.report_id == report_id)
        }
      }
    }
  }

  // None is listed twice, on one page or on two.
  claim is_ascending(result.items.map(item => item.report_id))
  claim every item in result.items { wanted.covers(result.next, item.report_id) }
  claim if result.next is some(last) { last > wanted.start() }

  // None is accused wrongly.
  claim every item in result.items {
    labeled.has(item.source_id) and leaks(links, item.source_id, item.path, :report(item.report_id))
  }

  // No labeled column has a shorter path to the report than the one that's shown.
  claim every item in result.items {
    every source_id in labeled {
      every other: List<Link> {
        if leaks(links, source_id, other, :report(item.report_id)) { item.path.size <= other.size }
      }
    }
  }

  trace = labels_from(links, labeled.keys().map(id => Node.column(id)), :downstream).run()
  prove every start in trace.search.starts { start is :column(id) and labeled.has(id) }

  window = wanted.window(trace.reports(), id => trace.path_size(:report(id)))
  items = window.ids.map(report_id => {
    path = trace.path_to(:report(report_id))
    prove trace.search.starts.has(:column(path[0].from_column))
    prove labeled.has(path[0].from_column)
    ExposedReport { report_id, source_id: path[0].from_column, path }
  })

  ExposedReports { items, next: window.next }
}

// ## Every label that gets to one column or report

// The path is empty for a column's own labels.
pub data Source { column_id: Int, path: List<Link> }

// `column_ids` has the sources of all pages.
pub data Sources { column_ids: List<Int>, items: List<Source>, next: Int? }

// Lists each of `labeled` whose labels get to `target`.
pub fn sources(links: [Link], labeled: Set<Int>, target: Node, wanted: Wanted) -> Sources {
  // No label is lost on the way, however long that is.
  claim every source_id in labeled {
    every path: List<Link> {
      if leaks(links, source_id, path, target) { result.column_ids.has(source_id) }
    }
  }

  // No label is made up, even on a later page.
  claim every source_id in result.column_ids {
    any path: AnyPath { leaks(links, source_id, path.links, target) }
  }

  // Each source is on just one page, with a path that its labels really take.
  claim every source_id in result.column_ids {
    labeled.has(source_id)
      and (if wanted.covers(result.next, source_id) {
        result.items.any(item => item.column_id == source_id)
      } else {
        true
      })
  }

  claim is_ascending(result.items.map(item => item.column_id))
  claim every item in result.items {
    result.column_ids.has(item.column_id)
      and wanted.covers(result.next, item.column_id)
      and leaks(links, item.column_id, item.path, target)
  }

  claim if result.next is some(last) { last > wanted.start() }

  trace = labels_from(links, [target], :upstream).run()
  column_ids = labeled.keys().filter(id => trace.reaches(:column(id))).sorted()
  window = wanted.window(column_ids, id => trace.path_size(:column(id)))
  items =
    window.ids.map(id => Source { column_id: id, path: trace.path_to(:column(id)).reversed() })
  prove every source_id in labeled {
    every path: List<Link> {
      if leaks(links, source_id, path, target) { trace.reaches(:column(source_id)) }
    }
  } by {
    reads_both_ways(links, source_id, path, target)
  }

  prove every source_id in column_ids {
    any path: AnyPath { leaks(links, source_id, path.links, target) }
  } by {
    spec back = trace.path_back(:column(source_id))
    spec found = AnyPath { links: back.reversed() }
    prove leaks(links, source_id, found.links, target)
  }

  prove every item in items { leaks(links, item.column_id, item.path, target) }

  Sources { column_ids, items, next: window.next }
}

// A path down from the source is the same as a path up from the target.
proof fn reads_both_ways(links: [Link], source_id: Int, path: [Link], target: Node) {
  claim leaks(links, source_id, path, target)
    == labels_from(links, [target], :upstream).is_path(path.reversed(), :column(source_id))
}
