// Setting the machine's clock back.
import json
import random
import server/scenarios { Reply, TestClient, move_clock, wait }
import ../main { with_server }
import ./helpers/mornings { Morning, at_dawn, open_garage, send_to_airport }
import ./helpers/requests {
  add_account, ask, assign, cancel_at, change_until, hire, log_in, maybe_restart, move_stop,
  on_standby, release, set_limits, sign_in_until,
}
import ./helpers/runs { hourly_loop, one_trip, post_run }
import ./helpers/times { at, set_clock, wait_until }

test "while the clock is a little behind the last change, requests go by that change's minute"
    with scenarios {
  with_server(() => {
    (meg, ann) = at_dawn()
    bo = hire(meg, "bo")
    _ = send_to_airport(meg, ann)
    wait_until("05:44")
    expect ann.post("/shift/sign-off", "").text_at("until") == at("06:25")
    wait_until("06:26")
    expect move_stop(meg, "Airport", 50).status() == 200

    set_clock("06:20")
    maybe_restart()
    expect meg.get("/board").text_at("from") == at("06:26")
    expect move_stop(meg, "Zoo", 5).status() == 200
    expect sign_in_until(bo, "18:00").text_at("from") == at("06:26")
    wait_until("06:27")
    expect meg.get("/board").text_at("from") == at("06:27")
  })
}

test "a lapsed offer of a canceled run stays gone if the clock is set back" with scenarios {
  with_server(() => {
    meg = open_garage()
    ann = on_standby(meg, "ann")
    run_id = post_run(meg, hourly_loop("41", 10, 3))
    expect ask(ann).text_at("offer.answer_by") == at("09:05")
    cancel_at(meg, run_id, "09:06")

    move_clock(each(-2s, -16m))
    expect meg.get("/board").text_at("drivers.0.standing") == "away"
    expect ann.get("/shift").json_at("offer") == "null"
    cover = meg.get("/runs/{post_run(meg, hourly_loop("42", 10, 3))}/cover")
    expect cover.text_at("drivers.0.standing") == "away"
  })
}

// What the cover list says of each driver, and then what giving the run to the first of them does.
fn cover_and_assign(meg: TestClient, run_id: Str) -> (List<Text>, Text) {
  cover = meg.get("/runs/{run_id}/cover")
  listed = List.filled_by(cover.int_at("drivers.size"), i => {
    cover.json_at("drivers.{i}.refusal").replace("\"", "")
  })

  reply = assign(meg, cover.text_at("drivers.0.driver.id"), run_id)
  (listed, if reply.status() == 200 { "null" } else { reply.text_at("error") })
}

test "the cover list and assigning go by the last change for 15 minutes, and then by the clock"
    with scenarios {
  with_server(() => {
    (meg, _) = at_dawn()
    run_id = post_run(meg, one_trip("Central", "06:00", "Central", "07:00"))
    wait_until("05:51")
    expect move_stop(meg, "Zoo", 5).status() == 200

    (time, code) = each(("05:50", "cannot_reach"), ("05:36", "cannot_reach"), ("05:35", "null"))
    set_clock(time, and_then: each(1s, 30s, 59s))
    maybe_restart()
    expect cover_and_assign(meg, run_id) == ([code], code)
  })
}

test "a request that leaves the board as it was doesn't hold back its clock" with scenarios {
  with_server(() => {
    (meg, ann) = at_dawn()
    run_id = post_run(meg, one_trip("Central", "06:00", "Central", "07:00"))
    wait_until("05:51")
    match each("logs in", "adds an account", "asks in vain", "is refused") {
      "logs in" => _ = log_in("ann")
      "adds an account" => expect add_account(meg, "bo", "driver").status() == 201
      "asks in vain" => expect ask(ann).json_at("offer") == "null"
      else => expect change_until(ann, "05:00").status() == 400
    }

    set_clock("05:50", and_then: 30s)
    expect cover_and_assign(meg, run_id) == (["null"], "null")
  })
}

test "a clock that was far ahead can be corrected, and then a driver is listed once"
    with scenarios {
  with_server(() => {
    (meg, ann) = at_dawn()
    run_id = post_run(meg, one_trip("Central", "06:00", "Central", "07:00"))
    move_clock(24h + 1m)
    expect ann.post("/shift", "\{}").status() == 201

    set_clock("05:10")
    expect cover_and_assign(meg, run_id) == (["cannot_reach"], "cannot_reach")
    expect on_standby(meg, "bo", "18:00").get("/shift").text_at("from") == at("05:10")

    // That was a change, so the board now keeps to its minute.
    set_clock("05:00")
    expect meg.get("/board").text_at("from") == at("05:10")
  })
}

// What the reads that depend on the time show.
fn Morning.reads(self) -> List<Text> {
  replies = [@dee.get("/board"), @ann.get("/shift"), @bo.get("/shift"), @get_cover(@long)]
  replies.map(reply => reply.body)
}

// Sends one of the requests that can change the board.
fn Morning.any_write(self, edit rng: random.Rng) -> Reply {
  (name, driver) = if rng.below(2) == 0 { ("ann", @ann) } else { ("bo", @bo) }
  (id, run_id) = (@id_of(name), if rng.below(2) == 0 { @short } else { @long })
  day = driver.get("/shift")
  offer = "/offers/{if day.json_at("offer") == "null" { "none" } else { day.text_at("offer.id") }}"
  match rng.below(16) {
    0 => driver.post("/shift", "\{}")
    1 => change_until(driver, "{(7 + rng.below(6)).zero_pad(2)}:00")
    2 => driver.post("{offer}/decline", "")
    3 => driver.post("/shift/sign-off", "")
    4 => @dee.post("/drivers/{id}/sign-off", "")
    5 => release(@dee, id, run_id)
    6 => @dee.delete("/runs/{@short}")
    7 => @dee.post("/runs", json.encode(hourly_loop("{rng.below(9)}", 6 + rng.below(3), 2)))
    8 => set_limits(@dee, max_driving: 100 + rng.below(400))
    9 => move_stop(@dee, "Central", rng.below(30))
    10 => @assign(name, run_id)
    11..=13 => driver.post("{offer}/accept", "")
    else => ask(driver)
  }
}

test "no request notices a clock that's up to 15 minutes behind the last change" with scenarios {
  set_time_limit(2m)
  with_server(() => {
    var rng = random.new(u64(each(0..20)))
    morning = Morning()
    for round in 0..12 {
      wait(1m * rng.below(10))
      expect move_stop(morning.dee, "stop{round}", 5).status() == 200
      (shown, back) = (morning.reads(), 1m * (1 + rng.below(15)))
      move_clock(-back)
      expect morning.reads() == shown

      // A write that went by an earlier minute would take the board back with it.
      minute = morning.dee.get("/board").text_at("from")
      for _ in 0..3 { expect morning.any_write(edit rng).status() < 500 }
      expect morning.dee.get("/board").text_at("from") == minute
      move_clock(back)
    }
  })
}
