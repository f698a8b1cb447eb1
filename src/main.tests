// These tests run the real server on a simulated network, disk and clock.
import json
import random
import tasks
import server/access_test { Customer }
import server/request_search
import server/scenarios { Reply, TestClient, as_user, move_clock, wait }
import ./scenes/helpers/mornings {
  Morning, at_dawn, open_garage, ride_home, send_to_airport, with_ann_at_airport,
}
import ./scenes/helpers/replies { offered_work, refusal }
import ./scenes/helpers/requests {
  add_account, answer, ask, assign, cancel_at, change_until, expect_rested_at, hire, log_in,
  maybe_restart, move_stop, offered_leave_by, on_standby, release, restart, set_limits,
  sign_in_until, take_work,
}
import ./scenes/helpers/runs { Point, Run, at_central, calling_at, hourly_loop, one_trip, post_run }
import ./scenes/helpers/times { at, set_clock, wait_until }

pub fn with_server(scene: fn()) {
  scenarios.run(main, settings: ["MANAGER_NAME=meg", "MANAGER_PASSWORD=meg password"], scene)
}

test "a lapsed offer of a canceled run stays gone if the clock is set back" with scenarios {
  with_server(() => {
    meg = open_garage()
    ann = on_standby(meg, "ann")
    run_id = post_run(meg, hourly_loop("41", 10, 3))
    expect ask(ann).text_at("offer.answer_by") == at("09:05")
    cancel_at(meg, run_id, "09:06")

    move_clock(each(-2s, -16m))
    expect meg.get("/board").text_at("drivers.0.standing") == "away"
    expect ann.get("/shift").json_at("offer") == "null"
    cover = meg.get("/runs/{post_run(meg, hourly_loop("42", 10, 3))}/cover")
    expect cover.text_at("drivers.0.standing") == "away"
  })
}

// ## Giving work by name

// ## Changing when a shift ends

fn Morning.with_short_shifts() -> Morning { Morning(ann_until: "08:20", bo_until: "08:00") }

test "a driver who stays for long enough can be given a run, and keeps their place" with scenarios {
  with_server(() => {
    morning = Morning.with_short_shifts()
    neither: List<Text> = ["ann over_limits 06:10-08:10", "bo over_limits null"]
    expect morning.cover(morning.long) == neither
    expect change_until(morning.ann, "10:09").status() == 200
    expect morning.cover(morning.long) == neither

    day = change_until(morning.ann, "10:10")
    expect day.status() == 200 and day.body == morning.ann.get("/shift").body
    expect day.text_at("from") == at("05:00") and day.text_at("until") == at("10:10")
    expect day.json_at("offer") == "null" and morning.rotation() == ["ann ready", "bo ready"]
    expect morning.cover(morning.long) == ["ann null 06:10-10:00", "bo over_limits null"]
    expect morning.assign("ann", morning.long).status() == 200
  })
}

test "a driver on the bus who stays on keeps their work, and can be given more" with scenarios {
  with_server(() => {
    morning = Morning.with_short_shifts()
    take_work(morning.ann)
    wait_until("07:00")
    expect refusal(morning.assign("ann", morning.long, from: "08:10")) == "409 over_limits"

    day = change_until(morning.ann, "10:10")
    expect day.text_at("work.0.run_name") == "S" and day.text_at("work.0.leave_by") == at("05:50")
    expect morning.assign("ann", morning.long, from: "08:10").status() == 200
  })
}

test "a driver who goes home early is off duty, and rests, from then" with scenarios {
  with_server(() => {
    morning = Morning.with_short_shifts()
    expect change_until(morning.ann, "07:00").status() == 200
    expect morning.cover(morning.short) == ["ann over_limits null", "bo null 06:00-07:50"]
    wait_until("07:00")
    expect refusal(change_until(morning.ann, "09:00")) == "409 not_signed_in"
    expect_rested_at(morning.ann, "18:00")
  })
}

test "the longest shift counts from when the driver signed in" with scenarios {
  with_server(() => {
    ann = Morning.with_short_shifts().ann
    wait_until("06:00")
    expect ann.put("/shift", "\{}").text_at("until") == at("18:00")
    for time in ["18:01", "06:00"] {
      expect refusal(change_until(ann, time)) == "400 bad_shift_end"
    }

    expect ann.get("/shift").text_at("until") == at("18:00")
    expect change_until(ann, "18:00").status() == 200
  })
}

test "a later end outlasts a restart, and puts off the driver's rest" with scenarios {
  with_server(() => {
    ann = Morning.with_short_shifts().ann
    expect change_until(ann, "10:10").status() == 200
    restart()
    wait_until("10:09")
    expect ann.get("/shift").text_at("standing") == "ready"
    expect_rested_at(ann, "21:10")
  })
}

test "a driver who stays on keeps their offer, or stays away" with scenarios {
  with_server(() => {
    morning = Morning.with_short_shifts()
    offered = ask(morning.ann)
    expect offered.text_at("offer.work.run_name") == "S"
    time = each("05:02", "05:06")
    wait_until(time)
    day = change_until(morning.ann, "12:00")
    if time == "05:02" {
      expect day.json_at("offer") == offered.json_at("offer")
      expect day.text_at("offer.answer_by") == at("05:05")
      expect answer(morning.ann, offered, "accept").status() == 200
    } else {
      expect day.text_at("standing") == "away" and morning.rotation() == ["ann away", "bo ready"]
    }
  })
}

test "a driver who stays on isn't offered a run that they declined" with scenarios {
  with_server(() => {
    ann = Morning.with_short_shifts().ann
    offered = ask(ann)
    expect offered.text_at("offer.work.run_name") == "S"
    expect answer(ann, offered, "decline").status() == 200
    expect change_until(ann, "12:00").status() == 200

    day = ask(ann)
    expect day.text_at("offer.work.run_name") == "L"
    expect day.json_at("offer.work.is_whole_run") == "true"
  })
}

test "only a driver who is on duty can change when their shift ends" with scenarios {
  with_server(() => {
    morning = Morning.with_short_shifts()
    expect refusal(change_until(log_in("cy"), "04:00")) == "409 not_signed_in"
    expect morning.bo.post("/shift/sign-off", "").status() == 200
    expect refusal(change_until(morning.bo, "09:00")) == "409 not_signed_in"
    expect change_until(morning.dee, "09:00").status() == 403
  })
}

test "a new end is read as it is for signing in" with scenarios {
  with_server(() => {
    (ann, cy) = (Morning.with_short_shifts().ann, log_in("cy"))
    for body in [`{"until":"2027-03-01T10:10:30Z"}`, `{"until":"soon"}`, `{"from":null}`, ""] {
      reply = ann.put("/shift", body)
      expect reply.status() == 400 and reply.body == cy.post("/shift", body).body
    }

    expect ann.put("/shift", `{"until":"2027-03-01T11:10:00+01:00"}`).text_at("until")
      == at("10:10")
    expect ann.put("/shift", `{"until":null}`).text_at("until") == at("18:00")
  })
}

test "a shift can't end before its driver could be back from their work" with scenarios {
  with_server(() => {
    morning = Morning.with_short_shifts()
    take_work(morning.ann)
    before = morning.dee.get("/board").body
    expect refusal(change_until(morning.ann, each("05:30", "07:59"))) == "409 work_would_not_fit"
    expect morning.dee.get("/board").body == before
    expect change_until(morning.ann, "08:00").text_at("work.0.run_name") == "S"
  })
}

test "a shift can't end before a driver who is waiting at a stop could be back" with scenarios {
  with_server(() => {
    (_, ann) = with_ann_at_airport(until: "18:00")
    wait_until("08:00")
    expect refusal(change_until(ann, "08:39")) == "409 cannot_get_back"
    expect change_until(ann, "08:40").status() == 200
    expect_rested_at(ann, "19:40")
  })
}

test "a driver can stay on until they've had to leave for the garage" with scenarios {
  with_server(() => {
    (meg, ann) = with_ann_at_airport(until: "08:00")
    _ = post_run(meg, ride_home())
    if each(true, false) {
      wait_until("07:20")
      expect change_until(ann, "12:00").status() == 200
      wait_until("07:30")
      expect offered_leave_by(ann) == at("07:35")
    } else {
      wait_until("07:21")
      expect refusal(change_until(ann, "12:00")) == "409 already_left"
      expect refusal(change_until(ann, "07:59")) == "409 cannot_get_back"
      expect change_until(ann, "08:00").status() == 200
      expect offered_leave_by(ann) is none
      expect_rested_at(ann, "19:00")
    }
  })
}

test "a driver who lost their ride back rests from when they're back, or from a later end"
    with scenarios {
  with_server(() => {
    (meg, ann) = at_dawn(until: "06:20")
    cancel_at(meg, send_to_airport(meg, ann), "05:44")
    expect refusal(change_until(ann, "06:19")) == "409 cannot_get_back"
    (until, rested) = each(("06:20", "17:25"), ("06:22", "17:25"), ("07:00", "18:00"))
    expect change_until(ann, until).text_at("until") == at(until)
    expect_rested_at(ann, rested)
  })
}

test "the longest shift goes by the current limits" with scenarios {
  with_server(() => {
    (meg, ann) = at_dawn()
    expect set_limits(meg, max_shift: 120).status() == 200
    expect refusal(change_until(ann, "17:00")) == "400 bad_shift_end"
    time = each("06:59", "07:00")
    wait_until(time)
    reply = ann.put("/shift", "\{}")
    if time == "06:59" {
      expect reply.text_at("until") == at("07:00")
    } else {
      expect refusal(reply) == "400 bad_shift_end"
    }
  })
}

test "an earlier end is refused if it would cost the driver their live offer" with scenarios {
  with_server(() => {
    (meg, ann) = at_dawn()
    bo = on_standby(meg, "bo", "18:00")
    _ = post_run(meg, one_trip("Central", "05:30", "Central", "07:50"))
    offered = ask(ann)
    wait_until("05:04")
    before = meg.get("/board").body
    expect refusal(change_until(ann, "07:59")) == "409 offer_pending"
    day = ann.get("/shift")
    expect day.text_at("until") == at("18:00") and day.text_at("offer.answer_by") == at("05:05")
    expect meg.get("/board").body == before

    match each("still fits", "declines", "waits") {
      "still fits" => {
        expect change_until(ann, "08:00").json_at("offer") == offered.json_at("offer")
        expect answer(ann, offered, "accept").status() == 200
      }
      "declines" => {
        expect answer(ann, offered, "decline").status() == 200
        expect change_until(ann, "06:00").text_at("until") == at("06:00")
        expect offered_work(ask(bo)) == "Central 05:30 05:30-07:50"
      }
      else => {
        wait_until("05:06")
        shortened = change_until(ann, "06:00")
        expect shortened.text_at("until") == at("06:00") and shortened.text_at("standing") == "away"
      }
    }
  })
}

test "an offer of a piece holds back an earlier end, but not a later one" with scenarios {
  with_server(() => {
    (meg, ann) = at_dawn(until: "07:10")
    _ = post_run(meg, at_central("R", [("06:00", "07:00"), ("07:00", "10:00")], ["07:00"]))
    expect offered_work(ask(ann)) == "R 06:00-07:00"
    expect refusal(change_until(ann, "07:09")) == "409 offer_pending"
    expect change_until(ann, "18:00").json_at("offer") == "null"
    expect offered_work(ask(ann)) == "R 06:00-10:00"
  })
}

test "a live offer is the last reason for refusing an earlier end" with scenarios {
  with_server(() => {
    (meg, ann) = with_ann_at_airport(until: "18:00")
    _ = post_run(meg, one_trip("Airport", "09:00", "garage", "10:00"))
    wait_until("08:00")
    expect ask(ann).text_at("standing") == "deciding"
    expect refusal(change_until(ann, "08:00")) == "400 bad_shift_end"
    expect refusal(change_until(ann, "08:39")) == "409 cannot_get_back"
    expect refusal(change_until(ann, "08:40")) == "409 offer_pending"

    take_work(ann)
    _ = post_run(meg, one_trip("garage", "11:00", "garage", "12:00"))
    expect ask(ann).text_at("standing") == "deciding"
    expect refusal(change_until(ann, "09:59")) == "409 work_would_not_fit"
  })
}

test "an earlier end brings an offer's deadline forward, and a later one doesn't put it off"
    with scenarios {
  with_server(() => {
    (meg, ann) = with_ann_at_airport(until: "18:00")
    _ = post_run(meg, ride_home())
    wait_until("07:18")
    expect ask(ann).text_at("offer.answer_by") == at("07:23")
    expect change_until(ann, "08:00").text_at("offer.answer_by") == at("07:20")
    expect change_until(ann, "18:00").text_at("offer.answer_by") == at("07:20")
  })
}

// Ann is offered L up to 08:10, since nobody can take all of it.
fn Morning.offer_piece_to_ann(self) -> Reply {
  expect @dee.delete("/runs/{@short}").status() == 204
  offered = ask(@ann)
  expect offered.text_at("offer.work.to.at") == at("08:10")
  offered
}

test "a piece is withdrawn when any driver stays on for long enough to take the whole run"
    with scenarios {
  with_server(() => {
    morning = Morning.with_short_shifts()
    _ = morning.offer_piece_to_ann()
    stayer = each(morning.ann, morning.bo)
    expect change_until(stayer, "10:09").status() == 200
    expect morning.rotation() == ["ann deciding", "bo ready"]
    expect change_until(stayer, "10:10").status() == 200
    expect morning.rotation() == ["ann ready", "bo ready"]
  })
}

test "if a piece is accepted as another driver stays on for the whole run, it's cut only if first"
    with scenarios {
  with_server(() => {
    morning = Morning.with_short_shifts()
    offered = morning.offer_piece_to_ann()
    replies = simulate(only: [], () => tasks.map_index(2, i => {
      if i == 0 {
        answer(morning.ann, offered, "accept")
      } else {
        change_until(morning.bo, "10:10")
      }
    }))

    from = ask(morning.bo).text_at("offer.work.from.at")
    expect (replies[0].status(), from) == (200, at("08:10"))
      or (replies[0].status(), from) == (409, at("06:10"))
  })
}

test "if a driver is given work as they end their shift before it, just one request wins"
    with scenarios {
  with_server(() => {
    morning = Morning.with_short_shifts()
    ann_id = morning.id_of("ann")
    replies = simulate(only: [], () => tasks.map_index(2, i => {
      if i == 0 {
        assign(morning.dee, ann_id, morning.short)
      } else {
        change_until(morning.ann, "07:00")
      }
    }))

    day = morning.ann.get("/shift")
    if replies[0].status() == 200 {
      expect refusal(replies[1]) == "409 work_would_not_fit"
      expect day.int_at("work.size") == 1 and day.text_at("until") == at("08:20")
    } else {
      expect refusal(replies[0]) == "409 over_limits" and replies[1].status() == 200
      expect day.int_at("work.size") == 0 and day.text_at("until") == at("07:00")
    }
  })
}

// ## Layovers at the ends of a piece

// ## Work that's done

// ## Setting the clock back

test "while the clock is a little behind the last change, requests go by that change's minute"
    with scenarios {
  with_server(() => {
    (meg, ann) = at_dawn()
    bo = hire(meg, "bo")
    _ = send_to_airport(meg, ann)
    wait_until("05:44")
    expect ann.post("/shift/sign-off", "").text_at("until") == at("06:25")
    wait_until("06:26")
    expect move_stop(meg, "Airport", 50).status() == 200

    set_clock("06:20")
    maybe_restart()
    expect meg.get("/board").text_at("from") == at("06:26")
    expect move_stop(meg, "Zoo", 5).status() == 200
    expect sign_in_until(bo, "18:00").text_at("from") == at("06:26")
    wait_until("06:27")
    expect meg.get("/board").text_at("from") == at("06:27")
  })
}

// What the cover list says of each driver, and then what giving the run to the first of them does.
fn cover_and_assign(meg: TestClient, run_id: Str) -> (List<Text>, Text) {
  cover = meg.get("/runs/{run_id}/cover")
  listed = List.filled_by(cover.int_at("drivers.size"), i => {
    cover.json_at("drivers.{i}.refusal").replace("\"", "")
  })

  reply = assign(meg, cover.text_at("drivers.0.driver.id"), run_id)
  (listed, if reply.status() == 200 { "null" } else { reply.text_at("error") })
}

test "the cover list and assigning go by the last change for 15 minutes, and then by the clock"
    with scenarios {
  with_server(() => {
    (meg, _) = at_dawn()
    run_id = post_run(meg, one_trip("Central", "06:00", "Central", "07:00"))
    wait_until("05:51")
    expect move_stop(meg, "Zoo", 5).status() == 200

    (time, code) = each(("05:50", "cannot_reach"), ("05:36", "cannot_reach"), ("05:35", "null"))
    set_clock(time, and_then: each(1s, 30s, 59s))
    maybe_restart()
    expect cover_and_assign(meg, run_id) == ([code], code)
  })
}

test "a request that leaves the board as it was doesn't hold back its clock" with scenarios {
  with_server(() => {
    (meg, ann) = at_dawn()
    run_id = post_run(meg, one_trip("Central", "06:00", "Central", "07:00"))
    wait_until("05:51")
    match each("logs in", "adds an account", "asks in vain", "is refused") {
      "logs in" => _ = log_in("ann")
      "adds an account" => expect add_account(meg, "bo", "driver").status() == 201
      "asks in vain" => expect ask(ann).json_at("offer") == "null"
      else => expect change_until(ann, "05:00").status() == 400
    }

    set_clock("05:50", and_then: 30s)
    expect cover_and_assign(meg, run_id) == (["null"], "null")
  })
}

test "a clock that was far ahead can be corrected, and then a driver is listed once"
    with scenarios {
  with_server(() => {
    (meg, ann) = at_dawn()
    run_id = post_run(meg, one_trip("Central", "06:00", "Central", "07:00"))
    move_clock(24h + 1m)
    expect ann.post("/shift", "\{}").status() == 201

    set_clock("05:10")
    expect cover_and_assign(meg, run_id) == (["cannot_reach"], "cannot_reach")
    expect on_standby(meg, "bo", "18:00").get("/shift").text_at("from") == at("05:10")

    // That was a change, so the board now keeps to its minute.
    set_clock("05:00")
    expect meg.get("/board").text_at("from") == at("05:10")
  })
}

// What the reads that depend on the time show.
fn Morning.reads(self) -> List<Text> {
  replies = [@dee.get("/board"), @ann.get("/shift"), @bo.get("/shift"), @get_cover(@long)]
  replies.map(reply => reply.body)
}

// Sends one of the requests that can change the board.
fn Morning.any_write(self, edit rng: random.Rng) -> Reply {
  (name, driver) = if rng.below(2) == 0 { ("ann", @ann) } else { ("bo", @bo) }
  (id, run_id) = (@id_of(name), if rng.below(2) == 0 { @short } else { @long })
  day = driver.get("/shift")
  offer = "/offers/{if day.json_at("offer") == "null" { "none" } else { day.text_at("offer.id") }}"
  match rng.below(16) {
    0 => driver.post("/shift", "\{}")
    1 => change_until(driver, "{(7 + rng.below(6)).zero_pad(2)}:00")
    2 => driver.post("{offer}/decline", "")
    3 => driver.post("/shift/sign-off", "")
    4 => @dee.post("/drivers/{id}/sign-off", "")
    5 => release(@dee, id, run_id)
    6 => @dee.delete("/runs/{@short}")
    7 => @dee.post("/runs", json.encode(hourly_loop("{rng.below(9)}", 6 + rng.below(3), 2)))
    8 => set_limits(@dee, max_driving: 100 + rng.below(400))
    9 => move_stop(@dee, "Central", rng.below(30))
    10 => @assign(name, run_id)
    11..=13 => driver.post("{offer}/accept", "")
    else => ask(driver)
  }
}

test "no request notices a clock that's up to 15 minutes behind the last change" with scenarios {
  set_time_limit(2m)
  with_server(() => {
    var rng = random.new(u64(each(0..20)))
    morning = Morning()
    for round in 0..12 {
      wait(1m * rng.below(10))
      expect move_stop(morning.dee, "stop{round}", 5).status() == 200
      (shown, back) = (morning.reads(), 1m * (1 + rng.below(15)))
      move_clock(-back)
      expect morning.reads() == shown

      // A write that went by an earlier minute would take the board back with it.
      minute = morning.dee.get("/board").text_at("from")
      for _ in 0..3 { expect morning.any_write(edit rng).status() < 500 }
      expect morning.dee.get("/board").text_at("from") == minute
      move_clock(back)
    }
  })
}

// Takes a dispatcher and some drivers through every route, for the next test to vary.
fn set_up_staff(name: Str) -> Customer {
  meg = open_garage()
  dispatcher = hire(meg, "{name}_dispatcher", "dispatcher")
  (driver, leaver) = (on_standby(meg, "{name}_driver"), on_standby(meg, "{name}_leaver"))
  expect set_limits(dispatcher).status() == 200
  for number in 1..=3 {
    _ = post_run(dispatcher, hourly_loop("{name} {number}", 10, 8))
  }

  leaver_id = answer(leaver, ask(leaver), "decline").text_at("driver.id")
  day = answer(driver, ask(driver), "accept")
  expect release(dispatcher, day.text_at("driver.id"), day.text_at("work.0.run_id")).status() == 200
  take_work(driver)
  _ = ask(driver)
  expect change_until(driver, "21:55").status() == 200
  late_id = post_run(dispatcher, hourly_loop("{name} late", 19, 1))
  expect dispatcher.get("/runs/{late_id}/cover?from={at("19:00")}&to={at("19:50")}").status() == 200
  expect assign(dispatcher, leaver_id, late_id).status() == 200
  expect dispatcher.post("/accounts/{leaver_id}/disable", "").status() == 204

  harbor = `{"minutes_from_garage":20,"minutes_to":{"Central":15}}`
  expect dispatcher.put("/stops/Harbor", harbor).status() == 200
  newcomer_id = add_account(dispatcher, "{name}_new", "driver").text_at("id")
  password = json.object().put("password", "{name}_new password").finish()
  expect dispatcher.put("/accounts/{newcomer_id}/password", password).status() == 204

  Customer {
    people: [dispatcher, driver, log_in("{name}_new")],
    staff: [meg],
    refused: [
      (driver, "POST PUT PATCH DELETE /* except /login /logout /password /shift/* /offers/*"),
      (driver, "GET /accounts /runs/:id/cover"),
      (dispatcher, "POST PUT /shift/* /offers/*"),
      (leaver, "/* except /login /healthz"),
    ],
  }
}

test "each route is open only to its roles" with scenarios {
  set_time_limit(5m)

  // These two work only once, and only on the caller's own offer or account. Scenes above test
  // them.
  access_test.run(with_server, set_up_staff, [
    :shared("/*"),
    :untested("POST /offers/:id/decline"),
    :untested("POST /password"),
  ])
}

// Each call is a stop, and how many minutes from now the bus is there.
fn from_now(name: Str, calls: [(Str, Int)]) -> Run {
  this_minute = Moment.from_ms(Clock.now().ms() / 60_000 * 60_000)
  calling_at(name, calls.map(((stop, minutes)) => Point {
    stop,
    at: "{this_minute + 1m * minutes}",
  }))
}

// Signs the driver off, and then uses each route for their account.
fn see_off(dispatcher: TestClient, leaver: TestClient, name: Str) {
  id = leaver.get("/shift").text_at("driver.id")
  expect dispatcher.post("/drivers/{id}/sign-off", "").status() == 200
  change = json.object().put("old_password", "{name} password").put("new_password", "for one day")
  expect as_user(name)
      .with_login(leaver.post("/password", change.finish()))
      .post("/logout", "")
      .status()
    == 204
  expect dispatcher.post("/accounts/{id}/disable", "").status() == 204
  expect dispatcher.post("/accounts/{id}/enable", "").status() == 204
  password = json.object().put("password", "{name} password").finish()
  expect dispatcher.put("/accounts/{id}/password", password).status() == 204
}

// The search's clock mostly jumps by hours or days, so it would seldom find anyone at work. This
// leaves Ann on a bus, and Bo on the way to his ride to a second run. Both have offers.
//
// Have it use every route that writes. Otherwise each seed first hunts for a request that works,
// which takes ten times as long as the search.
fn set_up_morning(name: Str) -> Customer {
  dispatcher = hire(open_garage(), "{name}_dispatcher", "dispatcher")
  moor = `{"minutes_from_garage":180,"minutes_to":{"Central":175}}`
  expect dispatcher.put("/stops/Moor", moor).status() == 200
  expect set_limits(dispatcher).status() == 200

  ann = on_standby(dispatcher, "{name}_ann", "18:00")
  expect change_until(ann, "22:00").status() == 200
  _ = post_run(dispatcher, from_now("{name} round", [
    ("garage", 0),
    ("Central", 30),
    ("Moor", 70),
    ("Central", 110),
  ]))
  expect answer(ann, ask(ann), "accept").text_at("work.0.run_name") == "{name} round"

  bo = on_standby(dispatcher, "{name}_bo", "13:00")
  _ = post_run(dispatcher, from_now("{name} out", [("Central", 10), ("Moor", 20)]))
  take_work(bo)
  _ = post_run(dispatcher, from_now("{name} back", [("Moor", 80), ("garage", 200)]))
  expect answer(bo, ask(bo), "accept").text_at("work.1.run_name") == "{name} back"

  (cy, di) = (on_standby(dispatcher, "{name}_cy"), on_standby(dispatcher, "{name}_di"))
  run_id = post_run(dispatcher, hourly_loop("{name} spare", 10, 6))
  expect answer(di, ask(di), "decline").status() == 200
  cy_id = answer(cy, ask(cy), "accept").text_at("driver.id")
  expect release(dispatcher, cy_id, run_id).status() == 200
  expect cy.post("/shift/sign-off", "").status() == 200
  expect dispatcher.delete("/runs/{run_id}").status() == 204
  see_off(dispatcher, di, "{name}_di")

  _ = post_run(dispatcher, hourly_loop("{name} long", 10, 6))
  expect ask(ann).json_at("offer.work.is_whole_run") == "false"
  _ = post_run(dispatcher, from_now("{name} short", [("Moor", 30), ("Moor", 40)]))
  expect ask(bo).json_at("offer.work.is_whole_run") == "true"

  ed_id = on_standby(dispatcher, "{name}_ed", "12:00").get("/shift").text_at("driver.id")
  by_name = post_run(dispatcher, hourly_loop("{name} by name", 10, 1))
  expect assign(dispatcher, ed_id, by_name).status() == 200
  wait(1m)
  Customer { people: [dispatcher, ann, bo, hire(dispatcher, "{name}_new")] }
}

// This sends thousands of generated requests, moves the clock and restarts the server.
test "no sequence of requests breaks a rule, panics or gets a 500" (seed: request_search.Seed)
    with scenarios {
  set_time_limit(5m)
  request_search.run(with_server, seed, set_up_morning)
}
