// These tests run the real server on a simulated network, disk and clock.
import json
import random
import server/access_test { Customer }
import server/request_search
import server/scenarios { Reply, TestClient, as_user, move_clock, wait }
import ./scenes/helpers/mornings { Morning, at_dawn, open_garage, send_to_airport }
import ./scenes/helpers/requests {
  add_account, answer, ask, assign, cancel_at, change_until, hire, log_in, maybe_restart, move_stop,
  on_standby, release, set_limits, sign_in_until, take_work,
}
import ./scenes/helpers/runs { Point, Run, calling_at, hourly_loop, one_trip, post_run }
import ./scenes/helpers/times { at, set_clock, wait_until }

pub fn with_server(scene: fn()) {
  scenarios.run(main, settings: ["MANAGER_NAME=meg", "MANAGER_PASSWORD=meg password"], scene)
}

test "a lapsed offer of a canceled run stays gone if the clock is set back" with scenarios {
  with_server(() => {
    meg = open_garage()
    ann = on_standby(meg, "ann")
    run_id = post_run(meg, hourly_loop("41", 10, 3))
    expect ask(ann).text_at("offer.answer_by") == at("09:05")
    cancel_at(meg, run_id, "09:06")

    move_clock(each(-2s, -16m))
    expect meg.get("/board").text_at("drivers.0.standing") == "away"
    expect ann.get("/shift").json_at("offer") == "null"
    cover = meg.get("/runs/{post_run(meg, hourly_loop("42", 10, 3))}/cover")
    expect cover.text_at("drivers.0.standing") == "away"
  })
}

// ## Giving work by name

// ## Changing when a shift ends

// ## Layovers at the ends of a piece

// ## Work that's done

// ## Setting the clock back

test "while the clock is a little behind the last change, requests go by that change's minute"
    with scenarios {
  with_server(() => {
    (meg, ann) = at_dawn()
    bo = hire(meg, "bo")
    _ = send_to_airport(meg, ann)
    wait_until("05:44")
    expect ann.post("/shift/sign-off", "").text_at("until") == at("06:25")
    wait_until("06:26")
    expect move_stop(meg, "Airport", 50).status() == 200

    set_clock("06:20")
    maybe_restart()
    expect meg.get("/board").text_at("from") == at("06:26")
    expect move_stop(meg, "Zoo", 5).status() == 200
    expect sign_in_until(bo, "18:00").text_at("from") == at("06:26")
    wait_until("06:27")
    expect meg.get("/board").text_at("from") == at("06:27")
  })
}

// What the cover list says of each driver, and then what giving the run to the first of them does.
fn cover_and_assign(meg: TestClient, run_id: Str) -> (List<Text>, Text) {
  cover = meg.get("/runs/{run_id}/cover")
  listed = List.filled_by(cover.int_at("drivers.size"), i => {
    cover.json_at("drivers.{i}.refusal").replace("\"", "")
  })

  reply = assign(meg, cover.text_at("drivers.0.driver.id"), run_id)
  (listed, if reply.status() == 200 { "null" } else { reply.text_at("error") })
}

test "the cover list and assigning go by the last change for 15 minutes, and then by the clock"
    with scenarios {
  with_server(() => {
    (meg, _) = at_dawn()
    run_id = post_run(meg, one_trip("Central", "06:00", "Central", "07:00"))
    wait_until("05:51")
    expect move_stop(meg, "Zoo", 5).status() == 200

    (time, code) = each(("05:50", "cannot_reach"), ("05:36", "cannot_reach"), ("05:35", "null"))
    set_clock(time, and_then: each(1s, 30s, 59s))
    maybe_restart()
    expect cover_and_assign(meg, run_id) == ([code], code)
  })
}

test "a request that leaves the board as it was doesn't hold back its clock" with scenarios {
  with_server(() => {
    (meg, ann) = at_dawn()
    run_id = post_run(meg, one_trip("Central", "06:00", "Central", "07:00"))
    wait_until("05:51")
    match each("logs in", "adds an account", "asks in vain", "is refused") {
      "logs in" => _ = log_in("ann")
      "adds an account" => expect add_account(meg, "bo", "driver").status() == 201
      "asks in vain" => expect ask(ann).json_at("offer") == "null"
      else => expect change_until(ann, "05:00").status() == 400
    }

    set_clock("05:50", and_then: 30s)
    expect cover_and_assign(meg, run_id) == (["null"], "null")
  })
}

test "a clock that was far ahead can be corrected, and then a driver is listed once"
    with scenarios {
  with_server(() => {
    (meg, ann) = at_dawn()
    run_id = post_run(meg, one_trip("Central", "06:00", "Central", "07:00"))
    move_clock(24h + 1m)
    expect ann.post("/shift", "\{}").status() == 201

    set_clock("05:10")
    expect cover_and_assign(meg, run_id) == (["cannot_reach"], "cannot_reach")
    expect on_standby(meg, "bo", "18:00").get("/shift").text_at("from") == at("05:10")

    // That was a change, so the board now keeps to its minute.
    set_clock("05:00")
    expect meg.get("/board").text_at("from") == at("05:10")
  })
}

// What the reads that depend on the time show.
fn Morning.reads(self) -> List<Text> {
  replies = [@dee.get("/board"), @ann.get("/shift"), @bo.get("/shift"), @get_cover(@long)]
  replies.map(reply => reply.body)
}

// Sends one of the requests that can change the board.
fn Morning.any_write(self, edit rng: random.Rng) -> Reply {
  (name, driver) = if rng.below(2) == 0 { ("ann", @ann) } else { ("bo", @bo) }
  (id, run_id) = (@id_of(name), if rng.below(2) == 0 { @short } else { @long })
  day = driver.get("/shift")
  offer = "/offers/{if day.json_at("offer") == "null" { "none" } else { day.text_at("offer.id") }}"
  match rng.below(16) {
    0 => driver.post("/shift", "\{}")
    1 => change_until(driver, "{(7 + rng.below(6)).zero_pad(2)}:00")
    2 => driver.post("{offer}/decline", "")
    3 => driver.post("/shift/sign-off", "")
    4 => @dee.post("/drivers/{id}/sign-off", "")
    5 => release(@dee, id, run_id)
    6 => @dee.delete("/runs/{@short}")
    7 => @dee.post("/runs", json.encode(hourly_loop("{rng.below(9)}", 6 + rng.below(3), 2)))
    8 => set_limits(@dee, max_driving: 100 + rng.below(400))
    9 => move_stop(@dee, "Central", rng.below(30))
    10 => @assign(name, run_id)
    11..=13 => driver.post("{offer}/accept", "")
    else => ask(driver)
  }
}

test "no request notices a clock that's up to 15 minutes behind the last change" with scenarios {
  set_time_limit(2m)
  with_server(() => {
    var rng = random.new(u64(each(0..20)))
    morning = Morning()
    for round in 0..12 {
      wait(1m * rng.below(10))
      expect move_stop(morning.dee, "stop{round}", 5).status() == 200
      (shown, back) = (morning.reads(), 1m * (1 + rng.below(15)))
      move_clock(-back)
      expect morning.reads() == shown

      // A write that went by an earlier minute would take the board back with it.
      minute = morning.dee.get("/board").text_at("from")
      for _ in 0..3 { expect morning.any_write(edit rng).status() < 500 }
      expect morning.dee.get("/board").text_at("from") == minute
      move_clock(back)
    }
  })
}

// Takes a dispatcher and some drivers through every route, for the next test to vary.
fn set_up_staff(name: Str) -> Customer {
  meg = open_garage()
  dispatcher = hire(meg, "{name}_dispatcher", "dispatcher")
  (driver, leaver) = (on_standby(meg, "{name}_driver"), on_standby(meg, "{name}_leaver"))
  expect set_limits(dispatcher).status() == 200
  for number in 1..=3 {
    _ = post_run(dispatcher, hourly_loop("{name} {number}", 10, 8))
  }

  leaver_id = answer(leaver, ask(leaver), "decline").text_at("driver.id")
  day = answer(driver, ask(driver), "accept")
  expect release(dispatcher, day.text_at("driver.id"), day.text_at("work.0.run_id")).status() == 200
  take_work(driver)
  _ = ask(driver)
  expect change_until(driver, "21:55").status() == 200
  late_id = post_run(dispatcher, hourly_loop("{name} late", 19, 1))
  expect dispatcher.get("/runs/{late_id}/cover?from={at("19:00")}&to={at("19:50")}").status() == 200
  expect assign(dispatcher, leaver_id, late_id).status() == 200
  expect dispatcher.post("/accounts/{leaver_id}/disable", "").status() == 204

  harbor = `{"minutes_from_garage":20,"minutes_to":{"Central":15}}`
  expect dispatcher.put("/stops/Harbor", harbor).status() == 200
  newcomer_id = add_account(dispatcher, "{name}_new", "driver").text_at("id")
  password = json.object().put("password", "{name}_new password").finish()
  expect dispatcher.put("/accounts/{newcomer_id}/password", password).status() == 204

  Customer {
    people: [dispatcher, driver, log_in("{name}_new")],
    staff: [meg],
    refused: [
      (driver, "POST PUT PATCH DELETE /* except /login /logout /password /shift/* /offers/*"),
      (driver, "GET /accounts /runs/:id/cover"),
      (dispatcher, "POST PUT /shift/* /offers/*"),
      (leaver, "/* except /login /healthz"),
    ],
  }
}

test "each route is open only to its roles" with scenarios {
  set_time_limit(5m)

  // These two work only once, and only on the caller's own offer or account. Scenes above test
  // them.
  access_test.run(with_server, set_up_staff, [
    :shared("/*"),
    :untested("POST /offers/:id/decline"),
    :untested("POST /password"),
  ])
}

// Each call is a stop, and how many minutes from now the bus is there.
fn from_now(name: Str, calls: [(Str, Int)]) -> Run {
  this_minute = Moment.from_ms(Clock.now().ms() / 60_000 * 60_000)
  calling_at(name, calls.map(((stop, minutes)) => Point {
    stop,
    at: "{this_minute + 1m * minutes}",
  }))
}

// Signs the driver off, and then uses each route for their account.
fn see_off(dispatcher: TestClient, leaver: TestClient, name: Str) {
  id = leaver.get("/shift").text_at("driver.id")
  expect dispatcher.post("/drivers/{id}/sign-off", "").status() == 200
  change = json.object().put("old_password", "{name} password").put("new_password", "for one day")
  expect as_user(name)
      .with_login(leaver.post("/password", change.finish()))
      .post("/logout", "")
      .status()
    == 204
  expect dispatcher.post("/accounts/{id}/disable", "").status() == 204
  expect dispatcher.post("/accounts/{id}/enable", "").status() == 204
  password = json.object().put("password", "{name} password").finish()
  expect dispatcher.put("/accounts/{id}/password", password).status() == 204
}

// The search's clock mostly jumps by hours or days, so it would seldom find anyone at work. This
// leaves Ann on a bus, and Bo on the way to his ride to a second run. Both have offers.
//
// Have it use every route that writes. Otherwise each seed first hunts for a request that works,
// which takes ten times as long as the search.
fn set_up_morning(name: Str) -> Customer {
  dispatcher = hire(open_garage(), "{name}_dispatcher", "dispatcher")
  moor = `{"minutes_from_garage":180,"minutes_to":{"Central":175}}`
  expect dispatcher.put("/stops/Moor", moor).status() == 200
  expect set_limits(dispatcher).status() == 200

  ann = on_standby(dispatcher, "{name}_ann", "18:00")
  expect change_until(ann, "22:00").status() == 200
  _ = post_run(dispatcher, from_now("{name} round", [
    ("garage", 0),
    ("Central", 30),
    ("Moor", 70),
    ("Central", 110),
  ]))
  expect answer(ann, ask(ann), "accept").text_at("work.0.run_name") == "{name} round"

  bo = on_standby(dispatcher, "{name}_bo", "13:00")
  _ = post_run(dispatcher, from_now("{name} out", [("Central", 10), ("Moor", 20)]))
  take_work(bo)
  _ = post_run(dispatcher, from_now("{name} back", [("Moor", 80), ("garage", 200)]))
  expect answer(bo, ask(bo), "accept").text_at("work.1.run_name") == "{name} back"

  (cy, di) = (on_standby(dispatcher, "{name}_cy"), on_standby(dispatcher, "{name}_di"))
  run_id = post_run(dispatcher, hourly_loop("{name} spare", 10, 6))
  expect answer(di, ask(di), "decline").status() == 200
  cy_id = answer(cy, ask(cy), "accept").text_at("driver.id")
  expect release(dispatcher, cy_id, run_id).status() == 200
  expect cy.post("/shift/sign-off", "").status() == 200
  expect dispatcher.delete("/runs/{run_id}").status() == 204
  see_off(dispatcher, di, "{name}_di")

  _ = post_run(dispatcher, hourly_loop("{name} long", 10, 6))
  expect ask(ann).json_at("offer.work.is_whole_run") == "false"
  _ = post_run(dispatcher, from_now("{name} short", [("Moor", 30), ("Moor", 40)]))
  expect ask(bo).json_at("offer.work.is_whole_run") == "true"

  ed_id = on_standby(dispatcher, "{name}_ed", "12:00").get("/shift").text_at("driver.id")
  by_name = post_run(dispatcher, hourly_loop("{name} by name", 10, 1))
  expect assign(dispatcher, ed_id, by_name).status() == 200
  wait(1m)
  Customer { people: [dispatcher, ann, bo, hire(dispatcher, "{name}_new")] }
}

// This sends thousands of generated requests, moves the clock and restarts the server.
test "no sequence of requests breaks a rule, panics or gets a 500" (seed: request_search.Seed)
    with scenarios {
  set_time_limit(5m)
  request_search.run(with_server, seed, set_up_morning)
}
