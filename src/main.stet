// The column lineage register: an HTTP API on Postgres. Any number of copies can share the
// database. NOTES.md lists the rules that must always hold, and README.md what keeps each of them.

import cores
import keys
import settings
import system
import server/config
import server/db { Db, Tx }
import server/http
import server/slots { Slots }
import ./access { Role }
import ./accounts
import ./columns
import ./database
import ./definitions
import ./fair_share
import ./inputs
import ./links
import ./questions
import ./removals
import ./reports

// Only these write to the database, so a new route can't until it's listed. If it can make a live
// report depend on more columns, it has to end in dependencies.stet, and claim that as the first
// three do.
claim never uses Db.write except [
  links.add_link,
  reports.set_status,
  definitions.define_table,  // This removes links and retires columns too, as those below do.

  // These retire a column, or decide who has to sign for that.
  removals.complete,
  removals.add_removal,
  reports.set_owner,

  // This ends a label's way to a column, so it has the column keep the label.
  links.remove_link,

  // These add no dependency and no affected owner.
  accounts.add_account,
  accounts.replace_token,
  accounts.revoke_token,
  columns.add_column,
  columns.set_labels,
  links.approve_mask,
  links.revoke_approval,
  removals.set_signed,
  removals.withdraw,
  reports.add_report,
]

fn add_routes(edit router: http.Router<Text>) {
  accounts.add_routes(edit router)
  columns.add_routes(edit router)

  // These may have to follow every link in the register.
  router.with(http.Options { cpu: 5s, memory: 1 << 30 }, group => {
    reports.add_routes(edit group)
    links.add_routes(edit group)
    questions.add_routes(edit group)
    removals.add_routes(edit group)
    definitions.add_routes(edit group)
  })

  router.health("/healthz", () => true)
}

// The library's usual order of a request's steps, with two more before the route runs. The request
// waits for its caller's turn, and is refused if it has anything that the route doesn't take.
data RequestSteps {}

RequestSteps is http.Order<Text> {
  fn answer(self, edit arrived: http.Arrived<Text>, steps: http.OrderSteps<Text>) -> http.Response {
    // No route runs for a known caller until the request has passed that check.
    claim before http.Arrived.run(_, _, running) {
      inputs.check(_, _, running) returned _ or http.Arrived<Text>.caller(_) returned none
    }

    route = arrived.require_route()
    account = arrived.caller() else return arrived.run(steps, route)  // which refuses a stranger
    fair_share.in_turn(account, () => {
      inputs.check(edit arrived, steps, route)
      arrived.run(steps, route)
    })
  }
}

// HOSTS lists the names that the server answers to, and DATABASE_URL names the database.
pub fn main() {
  system.private_file_modes()  // so that this machine's other users can't read what it saves
  host = settings.host("HOST") else "127.0.0.1"
  port = settings.port("PORT") else 8080
  admin_token = Keys.get("ADMIN_TOKEN") else fail config.invalid("ADMIN_TOKEN", "it isn't set")
  if not keys.has_min_size(admin_token, 16) {
    fail config.invalid("ADMIN_TOKEN", "it's under 16 bytes, so it could be guessed")
  }

  http_config = http.Config { max_body: inputs.max_body, staff_role: Int(Role.admin) }

  // Check the settings first, since a migration can't be undone.
  http_config.validate(host)

  // Transactions behave as if they ran one at a time, across all copies of the server. So what a
  // handler has checked is still true when it commits.
  var opened = db.open_from_settings(db.all_serializable())
  opened.migrate<database.Migrations>()

  // Up to four cores serve requests. They share what's created above, and the database's
  // connections. Each has its own copy of anything that's created inside this call
  // (`stet doc SERVICE.cores`).
  with Slots = slots.SlotTable.new() {
    cores.each(config.core_count(port), _ => {
      with Db = opened {
        http.serve(
          host,
          port,
          http_config,
          request => access.sign_in(request, admin_token),
          http.json_errors,
          add_routes,
          order: RequestSteps {},
        )
      }
    })
  }
}
