// Releasing a driver or canceling their run, and where that leaves them.
import server/scenarios
import ../main { with_server }
import ./helpers/mornings { at_dawn, open_garage, send_to_airport }
import ./helpers/replies { refusal, unserved }
import ./helpers/requests {
  answer, ask, cancel_at, expect_rested_at, hire, maybe_restart, offered_leave_by, on_standby,
  release, restart, set_limits, take_work,
}
import ./helpers/runs { hourly_loop, one_trip, post_run }
import ./helpers/times { at, wait_until }

test "however a driver loses a run, the next one is offered it" with scenarios {
  with_server(() => {
    meg = open_garage()
    (ann, bo) = (on_standby(meg, "ann"), on_standby(meg, "bo"))
    run_id = post_run(meg, hourly_loop("41", 10, 3))
    ann_id = answer(ann, ask(ann), "accept").text_at("driver.id")
    expect bo.post("/drivers/{ann_id}/sign-off", "").status() == 403

    day = match each("signs off", "is signed off", "is released") {
      "signs off" => ann.post("/shift/sign-off", "")
      "is signed off" => meg.post("/drivers/{ann_id}/sign-off", "")
      else => release(meg, ann_id, run_id)
    }

    expect day.int_at("work.size") == 0
    expect answer(bo, ask(bo), "accept").text_at("work.0.run_id") == run_id
  })
}

test "disabling a driver uncovers their run, and canceling a run frees its driver" with scenarios {
  with_server(() => {
    meg = open_garage()
    (ann, bo) = (on_standby(meg, "ann"), on_standby(meg, "bo"))
    run = "/runs/{post_run(meg, hourly_loop("41", 10, 3))}"
    ann_id = answer(ann, ask(ann), "accept").text_at("driver.id")
    expect meg.post("/accounts/{ann_id}/disable", "").status() == 204
    expect meg.get(run).json_at("pieces.0.driver") == "null"

    expect answer(bo, ask(bo), "accept").int_at("work.size") == 1
    expect bo.delete(run).status() == 403
    expect meg.delete(run).status() == 204
    expect meg.delete(run).status() == 404
    expect bo.get("/shift").int_at("work.size") == 0
  })
}

test "a run with no handovers stays its driver's once it has begun" with scenarios {
  with_server(() => {
    (meg, ann) = at_dawn()
    dee = hire(meg, "dee", "dispatcher")
    run_id = post_run(dee, one_trip("Central", "06:00", "Central", "10:00"))
    ann_id = answer(ann, ask(ann), "accept").text_at("driver.id")
    wait_until("06:01")
    expect refusal(release(dee, ann_id, run_id)) == "409 nothing_to_release"
    expect refusal(dee.delete("/runs/{run_id}")) == "409 run_under_way"

    day = dee.post("/drivers/{ann_id}/sign-off", "")
    expect day.text_at("standing") == "off_duty" and day.text_at("until") == at("10:10")
    expect day.int_at("driving_minutes") == 240 and unserved(dee.get("/board")) == []
  })
}

test "a driver who has set out for a canceled run isn't at the garage" with scenarios {
  with_server(() => {
    (meg, ann) = at_dawn()
    (time, leave_by) = each(("05:44", none), ("05:06", none), ("05:05", some("05:45")))
    cancel_at(meg, send_to_airport(meg, ann), time)
    maybe_restart()
    _ = post_run(meg, one_trip("garage", "05:45", "Central", "06:45"))
    expect offered_leave_by(ann) == leave_by.map(at)
    expect unserved(meg.get("/board")) == ["garage 05:45 garage 05:45"]
  })
}

test "a driver who has set out for a canceled run is offered work from its first stop"
    with scenarios {
  with_server(() => {
    (meg, ann) = at_dawn()
    cancel_at(meg, send_to_airport(meg, ann), "05:44")
    (from, departs, arrives, leave_by) = each(
      ("Airport", "05:50", "06:40", some("05:50")),
      ("garage", "06:25", "07:00", some("05:45")),
      ("garage", "06:24", "07:00", none),
    )

    _ = post_run(meg, one_trip(from, departs, "Central", arrives))
    expect offered_leave_by(ann) == leave_by.map(at)
  })
}

test "the journey to a canceled run counts toward a break, but isn't driving" with scenarios {
  with_server(() => {
    (meg, ann) = at_dawn()
    cancel_at(meg, send_to_airport(meg, ann), "05:44")
    (arrives, driving) = each(("10:35", 290), ("10:36", 0))
    _ = post_run(meg, one_trip("Airport", "05:45", "Central", arrives))
    take_work(ann)
    expect ann.get("/shift").int_at("driving_minutes") == driving
  })
}

test "a driver who is released on the way keeps the later work that they can reach" with scenarios {
  with_server(() => {
    (meg, ann) = at_dawn()
    first = send_to_airport(meg, ann)
    departs = each("06:30", "06:35")
    second = post_run(meg, one_trip("Central", departs, "Central", "07:30"))
    ann_id = answer(ann, ask(ann), "accept").text_at("driver.id")

    wait_until("05:44")
    day = release(meg, ann_id, first)
    expect meg.get("/runs/{first}").json_at("pieces.0.driver") == "null"
    if departs == "06:30" {
      expect day.int_at("work.size") == 0
      expect meg.get("/runs/{second}").json_at("pieces.0.driver") == "null"
    } else {
      expect day.int_at("work.size") == 1 and day.text_at("work.0.run_id") == second
      expect day.text_at("work.0.leave_by") == at("05:45")
    }
  })
}

test "a driver who can't be back by the end of their shift rests from when they can"
    with scenarios {
  with_server(() => {
    (meg, ann) = at_dawn(until: "06:20")
    cancel_at(meg, send_to_airport(meg, ann), "05:44")
    expect set_limits(meg).status() == 200
    if each(false, true) { expect ann.post("/shift/sign-off", "").status() == 200 }
    restart()
    expect ann.get("/shift").text_at("until") == at("06:20")
    expect_rested_at(ann, "17:25")
  })
}
