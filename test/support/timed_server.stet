// Runs the built server for a timing script, and notes how long its requests take.
//
// A script runs in an empty folder, with the program's path in PROGRAM and its address in URL.
import exec
import json
import settings
import web
import ./sample_runs { Run }

const password = "a long password"

pub type TimedServer {
  process: exec.Child,
  url: Url,
  manager: web.Client,
  slowest: Map<Text, Duration> = Map(),  // for each kind of request
}

// ## Starting and stopping

pub fn TimedServer.start() -> TimedServer {
  url = settings.url("URL") else panic("URL isn't set")
  var server = TimedServer {
    process: start_process(),
    url,
    manager: web.Client { site: web.site(url) },
  }

  server.manager = server.log_in("meg")
  server
}

fn start_process() -> exec.Child {
  program = settings.program("PROGRAM") else panic("PROGRAM isn't set")
  options = exec.Start {
    output: :pipe,
    env: [
      exec.Variable { name: "MANAGER_NAME", value: "meg" },
      exec.Variable { name: "MANAGER_PASSWORD", value: password },
    ],
    overrides: exec.any_environment(),
  }

  :started(process) = exec.start(program, options) else panic("the server didn't start")
  if Exec.stream(process, :output)?.next() is none { panic("the server didn't start") }
  process
}

pub fn TimedServer.kill_and_restart(edit self) {
  _ = exec.stop(@process, :kill, 0s)
  @process = start_process()
}

// Prints the times, and stops the server.
pub fn TimedServer.finish(edit self) {
  for kind, slowest in @slowest { Console.print("{kind}: at most {slowest}") }
  if exec.stop(@process, :term, 10s) is not :exited(0) { panic("the server didn't stop cleanly") }
}

// ## Any request

// Fails unless the response is a 2xx.
pub fn TimedServer.call(
  edit self,
  kind: Str,
  caller: web.Client,
  method: Str,
  path: Url,
  body: Str = "",
) -> json.Doc {
  began = Clock.monotonic()
  request = web.Request {
    method,
    body: if body == "" { :empty } else { :bytes("application/json", body) },
    max_body: 64 << 20,
  }

  response = caller.request(path, request)
  @slowest[kind] = max(Clock.monotonic() - began, @slowest.get(kind) else 0s)
  json.parse(if response.body.is_empty() { "null".bytes } else { response.body })
}

pub fn TimedServer.as_manager(
  edit self,
  kind: Str,
  method: Str,
  path: Url,
  body: Str = "",
) -> json.Doc {
  @call(kind, copy @manager, method, path, body)
}

fn TimedServer.log_in(edit self, name: Str) -> web.Client {
  stranger = web.Client { site: web.site(@url) }
  login = json.object().put("name", name).put("password", password).finish()
  token = @call("log in", stranger, "POST", "/login", login).at("token").text()
  web.Client { ..stranger, auth: web.bearer_from_secret(copy token, @url) }
}

// ## What the manager does

pub fn TimedServer.add_stop(
  edit self,
  name: Str,
  minutes_from_garage: Int,
  minutes_to: Map<Text, Int> = Map(),
) {
  stop = json.object().put("minutes_from_garage", minutes_from_garage).put("minutes_to", minutes_to)
  _ = @as_manager("add a stop", "PUT", "/stops/{name}", stop.finish())
}

pub fn TimedServer.set_limits(edit self, max_without_break: Int, min_break: Int = 1) {
  limits = json.object()
    .put("max_driving_minutes", 540)
    .put("max_minutes_without_break", max_without_break)
    .put("min_break_minutes", min_break)
    .put("max_shift_minutes", 780)
    .put("min_rest_minutes", 660)
  _ = @as_manager("set the limits", "PUT", "/limits", limits.finish())
}

// Returns the run's id.
pub fn TimedServer.post_run(edit self, run: Run) -> Text {
  @as_manager("post a run", "POST", "/runs", json.encode(run)).at("id").text()
}

// Adds a driver's account, and signs them in. Without `until`, that's for the longest shift.
pub fn TimedServer.add_driver(edit self, name: Str, until: Moment? = none) -> web.Client {
  account = json.object().put("name", name).put("password", password).put("role", "driver")
  _ = @as_manager("add an account", "POST", "/accounts", account.finish())
  driver = @log_in(name)
  _ = @call("sign in", driver, "POST", "/shift", json.object().put("until", until).finish())
  driver
}

pub fn TimedServer.assign(edit self, driver_id: Str, run_id: Str, from: Moment?, to: Moment) {
  wanted = json.object().put("run_id", run_id).put("from", from).put("to", to)
  _ = @as_manager("assign", "POST", "/drivers/{driver_id}/assign", wanted.finish())
}

// Gives the run's longest first piece to the last driver in the rotation, who has to have one.
pub fn TimedServer.give_longest(edit self, run_id: Str) {
  cover = @as_manager("show the cover", "GET", "/runs/{run_id}/cover")
  last = cover.at("drivers").item(cover.at("drivers").items().count() - 1)
  to = last.at("longest").at("to").at("at").decode<Moment>()
  @assign(last.at("driver").at("id").text(), run_id, none, to)
}

// ## What a driver does

// Returns the driver's day.
pub fn TimedServer.ask(edit self, driver: web.Client) -> json.Doc {
  @call("ask", driver, "POST", "/shift/ask")
}

pub fn TimedServer.ask_in_vain(edit self, driver: web.Client) {
  day = @call("ask in vain", driver, "POST", "/shift/ask")
  if day.at("standing").text() != "ready" { panic("nothing should fit") }
}

// Accepts the offer that's in this day.
pub fn TimedServer.accept(edit self, driver: web.Client, day: json.Doc) {
  _ = @call("accept", driver, "POST", "/offers/{day.at("offer").at("id").text()}/accept")
}

// Posts a run, which the driver asks for and accepts.
pub fn TimedServer.take_run(edit self, driver: web.Client, run: Run) {
  _ = @post_run(run)
  day = @ask(driver)
  @accept(driver, day)
}

// Moves the end of the driver's shift to this time, and then back to the latest.
pub fn TimedServer.change_until(edit self, driver: web.Client, until: Moment) {
  for body in [json.object().put("until", until).finish(), json.object().finish()] {
    _ = @call("change a shift's end", driver, "PUT", "/shift", body)
  }
}
