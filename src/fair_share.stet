// Keeps one account from taking all of the database's connections, or all of the server's places
// for requests. A request that follows links can hold both for seconds.
import error
import server/http
import server/slots
import ./inputs

const max_running = 4
const max_wait = 20s
const in_flight = slots.Limit { name: "an account's requests", max_per_key: 100 }

// The usual order of a request's steps. But before its route runs, it waits for the caller's turn,
// and is refused if it has anything that the route doesn't take.
pub data InTurn {}

pub InTurn is http.Order<Text> {
  fn answer(self, edit arrived: http.Arrived<Text>, steps: http.OrderSteps<Text>) -> http.Response {
    // No route runs for a known caller until the request has passed that check.
    claim before http.Arrived.run(_, _, running) {
      inputs.check(_, _, running) returned _ or http.Arrived<Text>.caller(_) returned none
    }

    route = arrived.require_route()
    account = arrived.caller() else return arrived.run(steps, route)  // which refuses a stranger
    slots.try_run(in_flight, account, () => {
      slots.run_when_free(account, () => max_running, max_wait, () => {
        inputs.check(edit arrived, steps, route)
        arrived.run(steps, route)
      }) else fail busy()
    }) else fail busy()
  }
}

fn busy() -> error.Error {
  error.with_retry_after(error.new(429, "you have too many requests under way", code: "busy"), 1s)
}
