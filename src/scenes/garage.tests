// The stops and the limits, and changing them while drivers have work.
import server/scenarios { anonymous, wait }
import ../main { with_server }
import ./helpers/mornings { at_dawn, open_garage, with_ann_at_airport }
import ./helpers/replies { refusal }
import ./helpers/requests {
  answer, ask, change_until, expect_rested_at, hire, log_in, move_stop, offered_leave_by,
  on_standby, restart, set_limits, take_work,
}
import ./helpers/runs { hourly_loop, one_trip, post_run }
import ./helpers/times { at, wait_until }

test "a stop survives a crash, and a direct time has to name another stop" with scenarios {
  with_server(() => {
    meg = log_in("meg")
    harbor = `{"minutes_from_garage":20,"minutes_to":{"Central":15}}`
    expect meg.put("/stops/Harbor", harbor).status() == 400
    expect move_stop(meg, "Central", 10).status() == 200

    restart()
    expect meg.put("/stops/Harbor", harbor).int_at("minutes_to.Central") == 15
    expect meg.put("/stops/Central", harbor).status() == 400
    expect meg.put("/stops/garage", harbor).status() == 400
    expect move_stop(meg, "Zoo", -1).status() == 400
    expect anonymous().put("/stops/Zoo", harbor).status() == 401
  })
}

test "a stop's name can have a slash, but can't be blank" with scenarios {
  with_server(() => {
    meg = log_in("meg")
    expect move_stop(meg, "Main%20%2F%205th", 10).status() == 200
    expect meg.get("/garage").int_at("stops.Main / 5th.minutes_from_garage") == 10
    expect move_stop(meg, "%20", 10).status() == 400
  })
}

test "a dispatcher sets the limits, and everyone can read them" with scenarios {
  with_server(() => {
    meg = open_garage()
    ann = hire(meg, "ann")
    expect ann.get("/garage").int_at("limits.max_driving_minutes") == 540
    expect set_limits(ann, max_driving: 600).status() == 403
    expect set_limits(meg, max_driving: 0).status() == 400
    expect set_limits(meg, max_driving: 480).status() == 200
    expect ann.get("/garage").int_at("limits.max_driving_minutes") == 480
    expect ann.get("/garage").int_at("stops.Central.minutes_from_garage") == 10
  })
}

test "limits and travel times can't change under work that has been given out" with scenarios {
  with_server(() => {
    meg = open_garage()
    ann = on_standby(meg, "ann", "14:00")
    _ = post_run(meg, hourly_loop("41", 10, 3))
    expect answer(ann, ask(ann), "accept").status() == 200

    expect refusal(set_limits(meg, max_driving: 149)) == "409 work_would_not_fit"
    expect move_stop(meg, "Central", 61).status() == 409
    expect meg.get("/garage").int_at("limits.max_driving_minutes") == 540
    expect set_limits(meg, max_driving: 150).status() == 200
    wait(5h)
    expect set_limits(meg, max_driving: 149).status() == 200
  })
}

test "a travel time can grow once a driver has reached their piece, and their journey stays"
    with scenarios {
  with_server(() => {
    (meg, ann) = at_dawn()
    _ = post_run(meg, one_trip("Central", "05:10", "Central", "06:00"))
    take_work(ann)
    wait_until(each("05:05", "05:09"))
    expect refusal(move_stop(meg, "Central", 25)) == "409 work_would_not_fit"

    wait_until(each("05:10", "12:00"))
    expect move_stop(meg, "Central", 25).status() == 200
    restart()
    expect ann.get("/shift").text_at("work.0.leave_by") == at("05:00")

    wait_until("12:01")
    bo = on_standby(meg, "bo", "18:00")
    run_id = post_run(meg, one_trip("Central", "13:00", "Central", "14:00"))
    expect meg.get("/runs/{run_id}/cover").text_at("drivers.1.longest.leave_by") == at("12:35")
    expect answer(ann, ask(ann), "decline").status() == 200
    expect offered_leave_by(bo) == at("12:35")
  })
}

test "a journey that has been made counts toward a break as it did then" with scenarios {
  with_server(() => {
    (meg, ann) = at_dawn()
    _ = post_run(meg, one_trip("Central", "05:30", "Central", "06:00"))
    take_work(ann)
    wait_until("05:45")
    expect move_stop(meg, "Central", each(0, 25)).status() == 200

    // Ann has worked since 05:20.
    (arrives, leave_by) = each(("10:50", some("06:00")), ("10:51", none))
    _ = post_run(meg, one_trip("Central", "06:00", "Central", arrives))
    expect offered_leave_by(ann) == leave_by.map(at)
  })
}

test "the way back from a piece counts only until a later one has begun" with scenarios {
  with_server(() => {
    (meg, ann) = with_ann_at_airport(until: "18:00")
    _ = post_run(meg, one_trip("Airport", "06:20", "garage", "06:45"))
    take_work(ann)

    // At 06:20 the second run could still be canceled.
    wait_until(each("06:10", "06:20"))
    expect refusal(change_until(ann, "06:55")) == "409 work_would_not_fit"
    expect refusal(move_stop(meg, "Airport", 800)) == "409 work_would_not_fit"

    wait_until(each("06:21", "06:46"))
    expect change_until(ann, "06:55").text_at("until") == at("06:55")
    expect move_stop(meg, "Airport", 800).status() == 200
    expect set_limits(meg, max_shift: 105).status() == 200
    expect_rested_at(ann, "17:55")
  })
}
