// A driver who holds 100 pieces asks for more. They could start on any leg of 200 other runs, but
// can't finish on any. The store stops a change after about a second, so this fails if the search
// tries every piece.
import exec
import json
import settings
import web
import ./morning { Point, Run, Timings, Trip }

// Trips of one minute each, with a handover after every second one.
fn run_json(name: Str, stop: Str, starts: Moment, trip_count: Int) -> Text {
  points = List.filled_by(trip_count + 1, i => Point { stop, at: starts + 1m * i })
  json.encode(Run {
    name,
    trips: List.filled_by(trip_count, i => Trip { name, from: points[i], to: points[i + 1] }),
    handovers: List.filled_by(min(trip_count / 2, 48), i => points[2 * i + 2]),
  })
}

fn take_run(edit timings: Timings, meg: web.Client, driver: web.Client, run: Str) {
  _ = timings.call("post a run", meg, "POST", "/runs", run)
  offer = timings.call("ask", driver, "POST", "/shift/ask").at("offer").at("id").text()
  _ = timings.call("accept", driver, "POST", "/offers/{offer}/accept")
}

fn main() {
  url = settings.url("URL") else panic("URL isn't set")
  var server = morning.start(), timings = Timings {}
  meg = timings.log_in(url, "meg")
  _ = timings.call("add a stop", meg, "PUT", "/stops/Far", `{"minutes_from_garage":120}`)
  account = json.object().put("name", "ann").put("password", morning.password).put("role", "driver")
  _ = timings.call("add an account", meg, "POST", "/accounts", account.finish())

  now = Moment.from_ms(Clock.now().ms() / 60_000 * 60_000)
  ann = timings.log_in(url, "ann")
  _ = timings.call(
    "sign in",
    ann,
    "POST",
    "/shift",
    json.object().put("until", now + 750m).finish(),
  )
  for number in 0..100 {
    take_run(
      edit timings,
      meg,
      ann,
      run_json("held {number}", "garage", now + 10m + 1m * number, 1),
    )
  }

  // From these, she couldn't be back by the end of her shift.
  for number in 0..200 {
    run = run_json("{number}", "Far", now + 635m, 100)
    _ = timings.call("post a run", meg, "POST", "/runs", run)
  }

  idle = timings.call("ask in vain", ann, "POST", "/shift/ask")
  if idle.at("standing").text() != "ready" { panic("nothing should fit") }
  for kind, slowest in timings.slowest { Console.print("{kind}: at most {slowest}") }
  if exec.stop(server, :term, 10s) is not :exited(0) { panic("the server didn't stop cleanly") }
}
