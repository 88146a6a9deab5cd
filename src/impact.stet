// What a change to one column would do to the reports that depend on it.
import json { Json }
import ./lineage { Cargo, Link, Node, leads }
import ./paging { Wanted, is_ascending }
import ./trace { AnyPath, Search, Trace }

pub type Effect = breaks | changes_silently
pub Effect is Json

// `is_unmasked` says whether the column's labels, if it has any, get to the report.
pub data Finding { report_id: Int, effect: Effect, is_unmasked: Bool, path: List<Link> }

// The counts are of all pages.
pub data Impact {
  findings: List<Finding>,
  next: Int?,
  affected_count: Size,
  broken_count: Size,
  unmasked_count: Size,
}

fn from_column(links: [Link], column_id: Int, cargo: Cargo) -> Search {
  Search { links, starts: [:column(column_id)], direction: :downstream, cargo }
}

// A finding's own path bears out what it says, and no other path shows anything worse.
spec fn Finding.is_right(self, links: [Link], column_id: Int) -> Bool {
  leads(links, column_id, :influence, @path, :report(@report_id))
    and (if @effect == :breaks {
      leads(links, column_id, :values, @path, :report(@report_id))
    } else {
      every other: List<Link> {
        not leads(links, column_id, :values, other, :report(@report_id))
      }
    })
    and (if @is_unmasked {
      leads(links, column_id, :labels, @path, :report(@report_id))
    } else {
      every other: List<Link> {
        not leads(links, column_id, :labels, other, :report(@report_id))
      }
    })
}

// The ids of the reports that depend on the column in any way.
pub fn dependents(links: [Link], column_id: Int) -> List<Int> {
  claim every report_id: Int {
    every path: List<Link> {
      if leads(links, column_id, :influence, path, :report(report_id)) { result.has(report_id) }
    }
  }

  claim every report_id in result {
    any path: AnyPath {
      leads(links, column_id, :influence, path.links, :report(report_id))
    }
  }

  from_column(links, column_id, :influence).run().reports()
}

// Whether `ids` has each report that the cargo gets to from the column, once, and no other.
spec fn are_reached(links: [Link], column_id: Int, cargo: Cargo, ids: [Int]) -> Bool {
  is_ascending(ids)
    and (every report_id: Int {
      every path: List<Link> {
        if leads(links, column_id, cargo, path, :report(report_id)) { ids.has(report_id) }
      }
    })
    and (every report_id in ids {
      Int.min_value() <= report_id <= Int.max_value() and any path: AnyPath {
        leads(links, column_id, cargo, path.links, :report(report_id))
      }
    })
}

spec data AnyReports { ids: List<Int> }

// Whether the cargo gets to exactly that many reports.
spec fn reaches_exactly(links: [Link], column_id: Int, cargo: Cargo, count: Int) -> Bool {
  any reports: AnyReports {
    are_reached(links, column_id, cargo, reports.ids) and reports.ids.size == count
  }
}

fn count_reports(trace: Trace, links: [Link], column_id: Int, cargo: Cargo) -> Size {
  proved require identical(trace.search, from_column(links, column_id, cargo))
  claim reaches_exactly(links, column_id, cargo, result)

  ids = trace.reports()
  spec found = AnyReports { ids }
  prove are_reached(links, column_id, cargo, found.ids)
  ids.size
}

data Traces { influence: Trace, values: Trace, labels: Trace }

// The trace whose path shows the worst that the report gets from the column.
fn Traces.worst_for(self, report_id: Int) -> read Trace {
  if @labels.reaches(:report(report_id)) { return @labels }
  if @values.reaches(:report(report_id)) { return @values }
  @influence
}

fn Traces.finding(self, links: [Link], column_id: Int, report_id: Int) -> Finding {
  proved require identical(@influence.search, from_column(links, column_id, :influence))
  proved require identical(@values.search, from_column(links, column_id, :values))
  proved require identical(@labels.search, from_column(links, column_id, :labels))
  require @influence.reaches(:report(report_id))
  claim result.report_id == report_id and result.is_right(links, column_id)

  worst = @worst_for(report_id)
  Finding {
    report_id,
    effect: if worst.search.cargo == :influence { :changes_silently } else { :breaks },
    is_unmasked: worst.search.cargo == :labels,
    path: worst.path_to(:report(report_id)),
  }
}

pub fn assess(links: [Link], column_id: Int, wanted: Wanted) -> Impact {
  // No report that depends on the column is left off its page.
  claim every report_id: Int {
    every path: List<Link> {
      if leads(links, column_id, :influence, path, :report(report_id))
          and wanted.covers(result.next, report_id) {
        result.findings.any(finding => finding.report_id == report_id)
      }
    }
  }

  // None is listed twice, on one page or on two.
  claim is_ascending(result.findings.map(finding => finding.report_id))
  claim every finding in result.findings { wanted.covers(result.next, finding.report_id) }
  claim if result.next is some(last) { last > wanted.start() }
  claim every finding in result.findings { finding.is_right(links, column_id) }

  // The totals count each report once, whichever page it's on.
  claim reaches_exactly(links, column_id, :influence, result.affected_count)
  claim reaches_exactly(links, column_id, :values, result.broken_count)
  claim reaches_exactly(links, column_id, :labels, result.unmasked_count)

  traces = Traces {
    influence: from_column(links, column_id, :influence).run(),
    values: from_column(links, column_id, :values).run(),
    labels: from_column(links, column_id, :labels).run(),
  }

  affected = traces.influence.reports()
  window = wanted.window(affected, id => traces.worst_for(id).path_size(:report(id)))
  Impact {
    findings: window.ids.map(id => traces.finding(links, column_id, id)),
    next: window.next,
    affected_count: count_reports(traces.influence, links, column_id, :influence),
    broken_count: count_reports(traces.values, links, column_id, :values),
    unmasked_count: count_reports(traces.labels, links, column_id, :labels),
  }
}
