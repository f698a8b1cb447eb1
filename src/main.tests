// A scene runs the real server on a simulated network, disk and clock. The two here try every
// route. The rest are in scenes/, by subject, and the helpers that they share are in
// scenes/helpers/.
import json
import server/access_test { Customer }
import server/request_search
import server/scenarios { TestClient, as_user, wait }
import ./scenes/helpers/mornings { open_garage }
import ./scenes/helpers/requests {
  add_account, answer, ask, assign, change_until, hire, log_in, on_standby, release, set_limits,
  take_work,
}
import ./scenes/helpers/runs { Point, Run, calling_at, hourly_loop, post_run }
import ./scenes/helpers/times { at }

pub fn with_server(scene: fn()) {
  scenarios.run(main, settings: ["MANAGER_NAME=meg", "MANAGER_PASSWORD=meg password"], scene)
}

// Takes a dispatcher and some drivers through every route, for the next test to vary.
fn set_up_staff(name: Str) -> Customer {
  meg = open_garage()
  dispatcher = hire(meg, "{name}_dispatcher", "dispatcher")
  (driver, leaver) = (on_standby(meg, "{name}_driver"), on_standby(meg, "{name}_leaver"))
  expect set_limits(dispatcher).status() == 200
  for number in 1..=3 {
    _ = post_run(dispatcher, hourly_loop("{name} {number}", 10, 8))
  }

  leaver_id = answer(leaver, ask(leaver), "decline").text_at("driver.id")
  day = answer(driver, ask(driver), "accept")
  expect release(dispatcher, day.text_at("driver.id"), day.text_at("work.0.run_id")).status() == 200
  take_work(driver)
  _ = ask(driver)
  expect change_until(driver, "21:55").status() == 200
  late_id = post_run(dispatcher, hourly_loop("{name} late", 19, 1))
  expect dispatcher.get("/runs/{late_id}/cover?from={at("19:00")}&to={at("19:50")}").status() == 200
  expect assign(dispatcher, leaver_id, late_id).status() == 200
  expect dispatcher.post("/accounts/{leaver_id}/disable", "").status() == 204

  harbor = `{"minutes_from_garage":20,"minutes_to":{"Central":15}}`
  expect dispatcher.put("/stops/Harbor", harbor).status() == 200
  newcomer_id = add_account(dispatcher, "{name}_new", "driver").text_at("id")
  password = json.object().put("password", "{name}_new password").finish()
  expect dispatcher.put("/accounts/{newcomer_id}/password", password).status() == 204

  Customer {
    people: [dispatcher, driver, log_in("{name}_new")],
    staff: [meg],
    refused: [
      (driver, "POST PUT PATCH DELETE /* except /login /logout /password /shift/* /offers/*"),
      (driver, "GET /accounts /runs/:id/cover"),
      (dispatcher, "POST PUT /shift/* /offers/*"),
      (leaver, "/* except /login /healthz"),
    ],
  }
}

test "each route is open only to its roles" with scenarios {
  set_time_limit(5m)

  // These two work only once, and only on the caller's own offer or account. Scenes above test
  // them.
  access_test.run(with_server, set_up_staff, [
    :shared("/*"),
    :untested("POST /offers/:id/decline"),
    :untested("POST /password"),
  ])
}

// Each call is a stop, and how many minutes from now the bus is there.
fn from_now(name: Str, calls: [(Str, Int)]) -> Run {
  this_minute = Moment.from_ms(Clock.now().ms() / 60_000 * 60_000)
  calling_at(name, calls.map(((stop, minutes)) => Point {
    stop,
    at: "{this_minute + 1m * minutes}",
  }))
}

// Signs the driver off, and then uses each route for their account.
fn see_off(dispatcher: TestClient, leaver: TestClient, name: Str) {
  id = leaver.get("/shift").text_at("driver.id")
  expect dispatcher.post("/drivers/{id}/sign-off", "").status() == 200
  change = json.object().put("old_password", "{name} password").put("new_password", "for one day")
  expect as_user(name)
      .with_login(leaver.post("/password", change.finish()))
      .post("/logout", "")
      .status()
    == 204
  expect dispatcher.post("/accounts/{id}/disable", "").status() == 204
  expect dispatcher.post("/accounts/{id}/enable", "").status() == 204
  password = json.object().put("password", "{name} password").finish()
  expect dispatcher.put("/accounts/{id}/password", password).status() == 204
}

// The search's clock mostly jumps by hours or days, so it would seldom find anyone at work. This
// leaves Ann on a bus, and Bo on the way to his ride to a second run. Both have offers.
//
// Have it use every route that writes. Otherwise each seed first hunts for a request that works,
// which takes ten times as long as the search.
fn set_up_morning(name: Str) -> Customer {
  dispatcher = hire(open_garage(), "{name}_dispatcher", "dispatcher")
  moor = `{"minutes_from_garage":180,"minutes_to":{"Central":175}}`
  expect dispatcher.put("/stops/Moor", moor).status() == 200
  expect set_limits(dispatcher).status() == 200

  ann = on_standby(dispatcher, "{name}_ann", "18:00")
  expect change_until(ann, "22:00").status() == 200
  _ = post_run(dispatcher, from_now("{name} round", [
    ("garage", 0),
    ("Central", 30),
    ("Moor", 70),
    ("Central", 110),
  ]))
  expect answer(ann, ask(ann), "accept").text_at("work.0.run_name") == "{name} round"

  bo = on_standby(dispatcher, "{name}_bo", "13:00")
  _ = post_run(dispatcher, from_now("{name} out", [("Central", 10), ("Moor", 20)]))
  take_work(bo)
  _ = post_run(dispatcher, from_now("{name} back", [("Moor", 80), ("garage", 200)]))
  expect answer(bo, ask(bo), "accept").text_at("work.1.run_name") == "{name} back"

  (cy, di) = (on_standby(dispatcher, "{name}_cy"), on_standby(dispatcher, "{name}_di"))
  run_id = post_run(dispatcher, hourly_loop("{name} spare", 10, 6))
  expect answer(di, ask(di), "decline").status() == 200
  cy_id = answer(cy, ask(cy), "accept").text_at("driver.id")
  expect release(dispatcher, cy_id, run_id).status() == 200
  expect cy.post("/shift/sign-off", "").status() == 200
  expect dispatcher.delete("/runs/{run_id}").status() == 204
  see_off(dispatcher, di, "{name}_di")

  _ = post_run(dispatcher, hourly_loop("{name} long", 10, 6))
  expect ask(ann).json_at("offer.work.is_whole_run") == "false"
  _ = post_run(dispatcher, from_now("{name} short", [("Moor", 30), ("Moor", 40)]))
  expect ask(bo).json_at("offer.work.is_whole_run") == "true"

  ed_id = on_standby(dispatcher, "{name}_ed", "12:00").get("/shift").text_at("driver.id")
  by_name = post_run(dispatcher, hourly_loop("{name} by name", 10, 1))
  expect assign(dispatcher, ed_id, by_name).status() == 200
  wait(1m)
  Customer { people: [dispatcher, ann, bo, hire(dispatcher, "{name}_new")] }
}

// This sends thousands of generated requests, moves the clock and restarts the server.
test "no sequence of requests breaks a rule, panics or gets a 500" (seed: request_search.Seed)
    with scenarios {
  set_time_limit(5m)
  request_search.run(with_server, seed, set_up_morning)
}
