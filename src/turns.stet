// Lets each account's changes through one at a time. A change that waits for one of the locks in
// access.stet holds a database connection, so otherwise one account could take them all.
import error
import server/http
import server/slots
import ./access { Login }

// The wait counts toward a request's time limit, which is 30 s by default.
const max_wait = 25s

pub data OneWriteEach {}

pub OneWriteEach is http.Order<Login> {
  fn answer(
    self,
    edit arrived: http.Arrived<Login>,
    steps: http.OrderSteps<Login>,
  ) -> http.Response {
    arrived.require_path()
    route = arrived.require_route()
    if not route.writes { return arrived.run(steps, route) }
    login = arrived.caller() else return arrived.run(steps, route)
    slots.run_when_free(
      "writes of {login.account_id}",
      () => 1,
      max_wait,
      () => arrived.run(steps, route),
    ) else fail error.new(429, "Your earlier changes are still being made.", code: "busy")
  }
}
