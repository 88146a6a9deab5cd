// The routes that follow links. Each reads the register as it was at one moment.
import json { Json }
import server/db { Tx }
import server/http
import server/verbs { Verbs }
import ./access { Member }
import ./columns { Column }
import ./impact { Effect }
import ./lineage { Node }
import ./names { Label }
import ./paging { Wanted }
import ./path_views { Directory, ReportView, Step, shows }
import ./reports
import ./sensitivity { Sources }
import ./walks

pub fn add_routes(edit router: http.Router<Text>) {
  router.query("GET /columns/:id/impact", show_impact)
  router.query("GET /columns/:id/sensitivity", show_column_sensitivity)
  router.query("GET /reports/:id/sensitivity", show_report_sensitivity)
  router.query("GET /exposures", list_exposures)
}

// ## A column's impact

// `exposes` has the column's labels, its own or inherited, if the report shows its values unmasked.
data AffectedReport is Json {
  report: ReportView,
  effect: Effect,
  exposes: List<Text>,
  path: List<Step>,
}

data Totals is Json { breaks: Int, changes_silently: Int, exposes: Int }
data ImpactView is Json { column: Column, totals: Totals, items: List<AffectedReport>, next: Int? }

fn show_impact(_: Member, edit tx: Tx, id: Int, wanted: Wanted) -> ImpactView {
  // The reply has the whole of the page that was worked out, and the way to the next.
  claim if succeeds {
    any impact.assess(_, column_id, asked) returned page {
      (column_id, asked) == (id, wanted)
        and result.next == page.next
        and result.totals.breaks == page.broken_count
        and result.totals.changes_silently == page.affected_count - page.broken_count
        and result.items.size == page.findings.size
        and every i, item in result.items {
          item.report.id == page.findings[i].report_id
            and item.effect == page.findings[i].effect
            and shows(item.path, page.findings[i].path)
        }
    }
  }

  column = columns.find(edit tx, id)
  found = impact.assess(walks.downstream(edit tx, [id]), id, wanted)
  labels = labels_of(edit tx, sources_of(edit tx, :column(id), Wanted { limit: 1 }))
  directory = Directory.load(edit tx, found.findings.flat_map(finding => finding.path))
  ImpactView {
    column,
    totals: Totals {
      breaks: found.broken_count,
      changes_silently: found.affected_count - found.broken_count,
      exposes: if labels.is_empty() { 0 } else { found.unmasked_count },
    },
    items: found.findings.map(finding => AffectedReport {
      report: directory.report(finding.report_id),
      effect: finding.effect,
      exposes: if finding.is_unmasked { labels } else { [] },
      path: directory.steps(finding.path),
    }),
    next: found.next,
  }
}

// ## The labels that get to one column or report

fn sources_of(edit tx: Tx, target: Node, wanted: Wanted) -> Sources {
  links = walks.upstream(edit tx, target)
  behind = walks.visited_columns(target, links)
  labeled = tx.all<Int>("select id from {columns.labeled(none)} where id = any({behind})")
  sensitivity.sources(links, Set.of(labeled), target, wanted)
}

fn labels_of(edit tx: Tx, sources: Sources) -> List<Text> {
  tx.all<Text>("""
    select distinct unnest(labels) from {access.columns()} where id = any({sources.column_ids})
    """)
    .sorted()
}

data SourceView is Json { source: Column, path: List<Step> }

// `labels` are those of all pages.
data SensitivityView is Json { labels: List<Text>, items: List<SourceView>, next: Int? }

// Whether the reply has the whole of the page that was worked out, and the way to the next.
spec fn SensitivityView.answers(self, target: Node, wanted: Wanted) -> Bool {
  any sensitivity.sources(_, _, node, asked) returned page {
    (node, asked) == (target, wanted)
      and @next == page.next
      and @items.size == page.items.size
      and every i, item in @items {
        item.source.id.value == page.items[i].column_id and shows(item.path, page.items[i].path)
      }
  }
}

fn sensitivity_of(edit tx: Tx, target: Node, wanted: Wanted) -> SensitivityView {
  found = sources_of(edit tx, target, wanted)
  sources = columns.by_id(edit tx, found.items.map(item => item.column_id))
  directory = Directory.load(edit tx, found.items.flat_map(item => item.path))
  SensitivityView {
    labels: labels_of(edit tx, found),
    items: found.items.map(item => SourceView {
      source: sources[item.column_id],
      path: directory.steps(item.path),
    }),
    next: found.next,
  }
}

fn show_column_sensitivity(_: Member, edit tx: Tx, id: Int, wanted: Wanted) -> SensitivityView {
  claim if succeeds { result.answers(:column(id), wanted) }

  _ = columns.find(edit tx, id)
  sensitivity_of(edit tx, :column(id), wanted)
}

// This answers for an archived report too, so its owner can look before they bring it back.
fn show_report_sensitivity(_: Member, edit tx: Tx, id: Int, wanted: Wanted) -> SensitivityView {
  claim if succeeds { result.answers(:report(id), wanted) }

  _ = reports.find(edit tx, id)
  sensitivity_of(edit tx, :report(id), wanted)
}

// ## Every live report that shows sensitive values

data Filter is http.Query { label: Label? = none }
data Exposure is Json { report: ReportView, source: Column, path: List<Step> }
data Exposures is Json { items: List<Exposure>, next: Int? }

fn list_exposures(_: Member, edit tx: Tx, filter: Filter, wanted: Wanted) -> Exposures {
  // The reply has the whole of the page that was worked out, and the way to the next.
  claim if succeeds {
    any sensitivity.exposed_reports(_, _, asked) returned page {
      asked == wanted
        and result.next == page.next
        and result.items.size == page.items.size
        and every i, item in result.items {
          item.report.id == page.items[i].report_id
            and item.source.id.value == page.items[i].source_id
            and shows(item.path, page.items[i].path)
        }
    }
  }

  labeled = tx.all<Int>("select id from {columns.labeled(filter.label)} order by id")
  found = sensitivity.exposed_reports(walks.downstream(edit tx, labeled), Set.of(labeled), wanted)
  sources = columns.by_id(edit tx, found.items.map(item => item.source_id))
  directory = Directory.load(edit tx, found.items.flat_map(item => item.path))
  Exposures {
    items: found.items.map(item => Exposure {
      report: directory.report(item.report_id),
      source: sources[item.source_id],
      path: directory.steps(item.path),
    }),
    next: found.next,
  }
}
