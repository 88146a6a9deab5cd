// The routes that follow links. Each reads the register as it was at one moment.
import json { Json }
import server/db { Tx }
import server/http
import server/verbs { Verbs }
import ./access { Member }
import ./columns { Column }
import ./impact { Effect }
import ./paging { Wanted }
import ./path_views { Directory, ReportView, Step }
import ./walks

pub fn add_routes(edit router: http.Router<Text>) {
  router.query("GET /columns/:id/impact", show_impact)
}

data AffectedReport is Json { report: ReportView, effect: Effect, path: List<Step> }
data Totals is Json { breaks: Int, changes_silently: Int }
data ImpactView is Json { column: Column, totals: Totals, items: List<AffectedReport>, next: Int? }

fn show_impact(_: Member, edit tx: Tx, id: Int, wanted: Wanted) -> ImpactView {
  column = columns.find(edit tx, id)
  found = impact.assess(walks.downstream(edit tx, [id]), id, wanted)
  directory = Directory.load(edit tx, found.findings.flat_map(finding => finding.path))
  ImpactView {
    column,
    totals: Totals {
      breaks: found.broken_count,
      changes_silently: found.affected_count - found.broken_count,
    },
    items: found.findings.map(finding => AffectedReport {
      report: directory.report(finding.report_id),
      effect: finding.effect,
      path: directory.steps(finding.path),
    }),
    next: found.next,
  }
}
