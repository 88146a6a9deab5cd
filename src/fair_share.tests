import keys
import sql
import tasks
import server/db
import server/scenarios { Reply }
import server/test_db
import ./scenes { add_column, hire, with_rows }

with scenarios, keys.Keys, keys.KeyChecks = scenes.server_keys()

const lock_function: Sql = """
  create function lock_links() returns int language sql as 'lock table link; select 1'
  """

// A statement takes none of a test's time, so a lock stands in for a register that's slow to
// follow.
fn hold_up_links(time: Duration) {
  with db.Pool = db.new_pool(), db.Db = test_db.of_scene() {
    var nothing = ()
    db.long_snapshot(edit nothing, (tx, _) => {
      _ = tx.one<Int>("select lock_links()")
      _ = Timer.sleep(time)
    })
  }
}

// Sends `count` slow requests at once. Meanwhile, someone else has to be served without a wait.
fn flood(count: Size, send: concurrent fn(Int) -> Reply) -> List<Reply> {
  other = hire("other", :engineer)
  (took, _, replies) = tasks.all(
    () => {
      _ = Timer.sleep(500ms)
      began = Clock.now()
      expect other.get("/columns/{add_column(other, "other")}").status() == 200
      Clock.now() - began
    },
    () => hold_up_links(2s),
    () => {
      _ = Timer.sleep(100ms)
      tasks.map_index(count, turn => send(turn))
    },
  )
  expect took < 500ms
  replies
}

test "one account's many slow questions don't hold up another's requests" {
  with_rows([lock_function], () => {
    ann = hire("ann", :analyst)
    expect flood(40, _ => ann.get("/exposures")).all(reply => reply.status() == 200)
  })
}

type Slow = impact | sensitivity | list | link | going_live | proposal

// 600 is more than the server runs at once.
test "no number of slow requests, of any kind, holds up another account" {
  set_time_limit(120s)
  (slow, count) = (each(Slow.all), each(20, 600))
  with_rows([lock_function], () => {
    eve = hire("eve", :engineer)
    (column, report) = (add_column(eve, "price"), scenes.add_report(eve, "Revenue"))
    _ = scenes.set_status(eve, report, "archived")
    replies = flood(count, _ => match slow {
      :impact => eve.get("/columns/{column}/impact")
      :sensitivity => eve.get("/reports/{report}/sensitivity")
      :list => eve.get("/links")
      :link => scenes.link_report(eve, column, :copied, report)
      :going_live => scenes.set_status(eve, report, "live")
      :proposal => scenes.propose(eve, column)
    })

    // The first 100 are served. Only one of them can add the link or the proposal.
    served = replies.map(reply => reply.status()).filter(status => status != 429).sorted()
    expect served.size == min(count, 100)
    for at, status in served {
      expect status == if slow is not :link | :proposal { 200 } else if at == 0 { 201 } else { 409 }
    }

    expect eve.get("/me").status() == 200
  })
}
