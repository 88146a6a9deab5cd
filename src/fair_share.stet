// Keeps one account from taking all of the database's connections, or all of the server's places
// for requests. A request that follows links can hold both for seconds.
import error
import server/http
import server/slots

const max_running = 4
const max_wait = 20s
const in_flight = slots.Limit { name: "an account's requests", max_per_key: 100 }

// Answers a request once it's the account's turn. Fails with 429 if it has too many under way.
pub fn in_turn(account: Text, answer: fn() -> http.Response fails error.Error) -> http.Response {
  slots.try_run(in_flight, account, () => {
    slots.run_when_free(account, () => max_running, max_wait, answer) else fail busy()
  }) else fail busy()
}

fn busy() -> error.Error {
  error.with_retry_after(error.new(429, "you have too many requests under way", code: "busy"), 1s)
}
