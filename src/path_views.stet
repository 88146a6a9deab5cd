// Gives the columns and reports on a page's paths their names, for a reply.
import json { Json }
import sql { Row }
import server/db { Tx }
import ./access
import ./lineage { Kind, Link, Node }

// Only a mask has `is_approved`.
pub data Step is Json { link_id: Int, from: Text, kind: Kind, is_approved: Bool?, to: Text }

pub data ReportView is Json, Row { id: Int, name: Text, owner_id: Int, owner_name: Text }

data QualifiedName is Row { id: Int, name: Text }

pub type Directory { column_names: Map<Int, Text>, reports: Map<Int, ReportView> }
  claim every id, report in @reports { report.id == id }

// Looks up both ends of each link.
pub fn Directory.load(edit tx: Tx, links: [Link]) -> Directory {
  var column_ids = Set<Int>(), report_ids = Set<Int>()
  for link in links {
    column_ids.add(link.from_column)
    match link.to {
      :column(id) => column_ids.add(id)
      :report(id) => report_ids.add(id)
    }
  }

  columns = tx.all<QualifiedName>("""
    select id, table_name || '.' || name as name from {access.columns()}
    where id = any({column_ids.keys()})
    """)
  reports = tx.all<ReportView>("""
    select report.id, report.name, report.owner_id, person.name as owner_name
    from {access.reports()} join {access.people()} person on person.id = report.owner_id
    where report.id = any({report_ids.keys()})
    """)
  Directory {
    column_names: Map.of(columns, column => (column.id, column.name)),
    reports: Map.of(reports, report => (report.id, report)),
  }
}

pub fn Directory.report(self, id: Int) -> ReportView {
  claim result.id == id

  @reports[id]
}

fn Directory.name_of(self, node: Node) -> Text {
  match node {
    :column(id) => @column_names[id]
    :report(id) => @reports[id].name
  }
}

// Whether the steps are the path's links, in order.
pub spec fn shows(steps: [Step], path: [Link]) -> Bool {
  steps.size == path.size
    and (every i in 0..path.size {
      steps[i].link_id == path[i].id and steps[i].kind == path[i].kind
    })
}

pub fn Directory.steps(self, path: [Link]) -> List<Step> {
  claim shows(result, path)

  path.map(link => Step {
    link_id: link.id,
    from: @name_of(:column(link.from_column)),
    kind: link.kind,
    is_approved: if link.kind == :masked { link.is_approved } else { none },
    to: @name_of(link.to),
  })
}
