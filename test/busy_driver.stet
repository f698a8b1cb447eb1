// A driver who holds 100 pieces asks for more. They could start on any leg of 198 other runs, but
// can't finish on any. The store stops a change after about a second, so this fails if the search
// checks every piece against their whole day.
import exec
import json
import settings
import web
import ./morning { Point, Run, Timings, Trip }

// Trips of one minute each, with a handover after every second one.
pub fn run_json(name: Str, stop: Str, starts: Moment, trip_count: Int) -> Text {
  points = List.filled_by(trip_count + 1, i => Point { stop, at: starts + 1m * i })
  json.encode(Run {
    name,
    trips: List.filled_by(trip_count, i => Trip { name, from: points[i], to: points[i + 1] }),
    handovers: List.filled_by(min(trip_count / 2, 48), i => points[2 * i + 2]),
  })
}

pub fn take_run(edit timings: Timings, meg: web.Client, driver: web.Client, run: Str) {
  _ = timings.call("post a run", meg, "POST", "/runs", run)
  offer = timings.call("ask", driver, "POST", "/shift/ask").at("offer").at("id").text()
  _ = timings.call("accept", driver, "POST", "/offers/{offer}/accept")
}

fn ask_in_vain(edit timings: Timings, meg: web.Client, driver: web.Client, starts: Moment) {
  var run_ids = List<Text>()
  for number in 0..198 {
    run = run_json("{number}", "Far", starts, 100)
    run_ids.push(timings.call("post a run", meg, "POST", "/runs", run).at("id").text())
  }

  idle = timings.call("ask in vain", driver, "POST", "/shift/ask")
  if idle.at("standing").text() != "ready" { panic("nothing should fit") }
  for id in run_ids {
    _ = timings.call("cancel a run", meg, "DELETE", "/runs/{id}")
  }
}

// Adds the stop Far, and signs Ann in. Returns the manager and Ann.
pub fn open_garage(edit timings: Timings, until: Moment) -> (web.Client, web.Client) {
  url = settings.url("URL") else panic("URL isn't set")
  meg = timings.log_in(url, "meg")
  _ = timings.call("add a stop", meg, "PUT", "/stops/Far", `{"minutes_from_garage":120}`)
  account = json.object().put("name", "ann").put("password", morning.password).put("role", "driver")
  _ = timings.call("add an account", meg, "POST", "/accounts", account.finish())

  ann = timings.log_in(url, "ann")
  _ = timings.call("sign in", ann, "POST", "/shift", json.object().put("until", until).finish())
  (meg, ann)
}

fn main() {
  var server = morning.start(), timings = Timings {}
  now = Moment.from_ms(Clock.now().ms() / 60_000 * 60_000)
  (meg, ann) = open_garage(edit timings, now + 750m)
  for number in 0..100 {
    take_run(
      edit timings,
      meg,
      ann,
      run_json("held {number}", "garage", now + 10m + 1m * number, 1),
    )
  }

  // From these runs, she couldn't be back by the end of her shift.
  ask_in_vain(edit timings, meg, ann, now + 635m)

  // From these she could, but not in time for her next piece.
  take_run(edit timings, meg, ann, run_json("next", "garage", now + 600m, 1))
  ask_in_vain(edit timings, meg, ann, now + 485m)

  // From these she'd be in time for it, but would have had no break.
  take_run(edit timings, meg, ann, run_json("long", "garage", now + 601m, 100))
  _ = timings.call(
    "set the limits",
    meg,
    "PUT",
    "/limits",
    morning.limits_json(220, min_break: 120),
  )
  ask_in_vain(edit timings, meg, ann, now + 380m)

  for kind, slowest in timings.slowest { Console.print("{kind}: at most {slowest}") }
  if exec.stop(server, :term, 10s) is not :exited(0) { panic("the server didn't stop cleanly") }
}
