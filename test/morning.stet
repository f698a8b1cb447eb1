// Fills the built server with the largest stops and runs, and takes it through the steps that cost
// the most. Then it kills the server, to see that the board is really on the disk.
//
// This runs in an empty folder, with the program's path in PROGRAM and its address in URL.
// slow/largest.stet does the same with as many runs and drivers as the quotas allow.
import exec
import json
import settings
import web

const stop_count = 500
pub const password = "a long password"

pub fn start() -> exec.Child {
  program = settings.program("PROGRAM") else panic("PROGRAM isn't set")
  options = exec.Start {
    output: :pipe,
    env: [
      exec.Variable { name: "MANAGER_NAME", value: "meg" },
      exec.Variable { name: "MANAGER_PASSWORD", value: password },
    ],
    overrides: exec.any_environment(),
  }

  :started(server) = exec.start(program, options) else panic("the server didn't start")
  if Exec.stream(server, :output)?.next() is none { panic("the server didn't start") }
  server
}

// The longest that each kind of request has taken.
pub data Timings { slowest: Map<Text, Duration> = Map() }

// Fails unless the response is a 2xx.
pub fn Timings.call(
  edit self,
  kind: Str,
  api: web.Client,
  method: Str,
  path: Url,
  body: Str = "",
) -> json.Doc {
  began = Clock.monotonic()
  request = web.Request {
    method,
    body: if body == "" { :empty } else { :bytes("application/json", body) },
    max_body: 64 << 20,
  }

  response = api.request(path, request)
  @slowest[kind] = max(Clock.monotonic() - began, @slowest.get(kind) else 0s)
  json.parse(if response.body.is_empty() { "null".bytes } else { response.body })
}

pub fn Timings.log_in(edit self, url: Url, name: Str) -> web.Client {
  api = web.Client { site: web.site(url) }
  login = json.object().put("name", name).put("password", password).finish()
  token = @call("log in", api, "POST", "/login", login).at("token").text()
  web.Client { ..api, auth: web.bearer_from_secret(copy token, url) }
}

fn stop_name(number: Int) -> Text { "{number % stop_count}".pad_start(60, 'S') }

fn stop_json(number: Int) -> Text {
  var direct = json.object()
  for other in max(number - 50, 0)..number { direct = direct.put(stop_name(other), 5) }
  json.object().put("minutes_from_garage", 10).object("minutes_to", direct).finish()
}

pub data Point is json.Json { stop: Text, at: Moment }
pub data Trip is json.Json { name: Text, from: Point, to: Point }
pub data Run is json.Json { name: Text, trips: List<Trip>, handovers: List<Point> }

// 100 trips of five minutes with no break, which nobody may drive whole, and 48 handovers.
fn run_json(number: Int, starts: Moment) -> Text {
  points = List.filled_by(101, i => Point { stop: stop_name(number + i), at: starts + 5m * i })
  json.encode(Run {
    name: "{number}",
    trips: List.filled_by(100, i => Trip {
      name: stop_name(i),
      from: points[i],
      to: points[i + 1],
    }),
    handovers: List.filled_by(48, i => points[2 * i + 2]),
  })
}

pub fn limits_json(max_without_break: Int, min_break: Int = 1) -> Text {
  json.object()
    .put("max_driving_minutes", 540)
    .put("max_minutes_without_break", max_without_break)
    .put("min_break_minutes", min_break)
    .put("max_shift_minutes", 780)
    .put("min_rest_minutes", 660)
    .finish()
}

pub fn Timings.sign_in_drivers(
  edit self,
  url: Url,
  meg: web.Client,
  count: Int,
) -> List<web.Client> {
  var drivers = List<web.Client>()
  for number in 0..count {
    name = "driver{number}"
    account = json.object().put("name", name).put("password", password).put("role", "driver")
    _ = @call("add an account", meg, "POST", "/accounts", account.finish())
    drivers.push(@log_in(url, name))
    _ = @call("sign in", drivers[number], "POST", "/shift", "\{}")
  }

  drivers
}

// Gives the run's longest first piece to the last driver in the rotation, who has to have one.
pub fn Timings.give_longest(edit self, meg: web.Client, run_id: Str) {
  cover = @call("show the cover", meg, "GET", "/runs/{run_id}/cover")
  last = cover.at("drivers").item(cover.at("drivers").items().count() - 1)
  wanted =
    json.object().put("run_id", run_id).put("to", last.at("longest").at("to").at("at").text())
  _ = @call(
    "assign",
    meg,
    "POST",
    "/drivers/{last.at("driver").at("id").text()}/assign",
    wanted.finish(),
  )
}

// Moves the end of the driver's shift to this time, and then back to the latest.
pub fn Timings.change_until(edit self, driver: web.Client, until: Moment) {
  for body in [json.object().put("until", until).finish(), json.object().finish()] {
    _ = @call("change a shift's end", driver, "PUT", "/shift", body)
  }
}

fn main() { play(run_count: 30, driver_count: 20) }

pub fn play(run_count: Int, driver_count: Int) {
  url = settings.url("URL") else panic("URL isn't set")
  var server = start(), timings = Timings {}
  meg = timings.log_in(url, "meg")
  for number in 0..stop_count {
    _ = timings.call("add a stop", meg, "PUT", "/stops/{stop_name(number)}", stop_json(number))
  }

  drivers = timings.sign_in_drivers(url, meg, driver_count)
  starts = Moment.from_ms(Clock.now().ms() / 60_000 * 60_000) + 1h
  var run_ids = List<Text>()
  for number in 0..run_count {
    run = timings.call("post a run", meg, "POST", "/runs", run_json(number, starts))
    run_ids.push(run.at("id").text())
  }

  // Every piece of every run has to be ruled out.
  _ = timings.call("set the limits", meg, "PUT", "/limits", limits_json(5))
  idle = timings.call("ask in vain", drivers[0], "POST", "/shift/ask")
  if idle.at("standing").text() != "ready" { panic("nothing should fit") }

  // Every driver has to be ruled out for each whole run, and only by its last trip.
  _ = timings.call("set the limits", meg, "PUT", "/limits", limits_json(509))
  var offers = List<Text>()
  for driver in drivers {
    offers.push(timings.call("ask", driver, "POST", "/shift/ask").at("offer").at("id").text())
  }

  timings.change_until(drivers[0], starts + 10h)

  // This cuts a run that was on offer to someone else.
  timings.give_longest(meg, run_ids[driver_count - 2])

  // The first to accept cost the most, as every other offer is checked again.
  for i in 0..10 {
    _ = timings.call("accept", drivers[i], "POST", "/offers/{offers[i]}/accept")
  }

  _ = timings.call("set the limits", meg, "PUT", "/limits", limits_json(508))
  _ = timings.call("sign off", drivers[0], "POST", "/shift/sign-off")

  _ = exec.stop(server, :kill, 0s)
  server = start()
  board = timings.call("show the board", meg, "GET", "/board")

  // Eleven drivers each got 96 of a run's 100 trips, and one has given them back.
  unserved = board.at("unserved_trips").items().count()
  if unserved != 100 * run_count - 10 * 96 { panic("{unserved} trips are unserved") }
  for kind, slowest in timings.slowest { Console.print("{kind}: at most {slowest}") }
  if exec.stop(server, :term, 10s) is not :exited(0) { panic("the server didn't stop cleanly") }
}
