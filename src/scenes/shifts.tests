// Signing in, signing off and the rest between shifts.
import server/scenarios { wait }
import ../main { with_server }
import ./helpers/mornings { at_dawn, open_garage, send_to_airport, with_ann_at_airport }
import ./helpers/replies { refusal }
import ./helpers/requests { expect_rested_at, hire, sign_in_until, take_work }
import ./helpers/runs { one_trip, post_run }
import ./helpers/times { at, wait_until }

test "a driver signs in once, for no longer than the limits allow" with scenarios {
  with_server(() => {
    meg = open_garage()
    ann = hire(meg, "ann")
    expect ann.get("/shift").status() == 404
    expect meg.post("/shift", "\{}").status() == 403
    expect refusal(sign_in_until(ann, "09:00")) == "400 bad_shift_end"
    expect refusal(sign_in_until(ann, "22:01")) == "400 bad_shift_end"

    expect ann.post("/shift", "\{}").text_at("until") == at("22:00")
    expect refusal(sign_in_until(ann, "12:00")) == "409 already_signed_in"
    expect ann.get("/shift").text_at("from") == at("09:00")
  })
}

test "a driver rests between shifts" with scenarios {
  with_server(() => {
    ann = hire(open_garage(), "ann")
    expect sign_in_until(ann, "10:00").status() == 201
    wait(11h + 59m)
    expect refusal(ann.post("/shift", "\{}")) == "409 not_rested"
    wait(1m)
    expect ann.post("/shift", "\{}").text_at("from") == at("21:00")
  })
}

test "a driver who signs off on the way gets there, and rests once they're back" with scenarios {
  with_server(() => {
    (meg, ann) = at_dawn()
    run_id = send_to_airport(meg, ann)
    ann_id = ann.get("/shift").text_at("driver.id")
    wait_until("05:44")
    (by, path) = each((ann, "/shift/sign-off"), (meg, "/drivers/{ann_id}/sign-off"))
    day = by.post(path, "")
    expect day.int_at("driving_minutes") == 0 and day.text_at("until") == at("06:25")
    expect meg.get("/runs/{run_id}").json_at("pieces.0.driver") == "null"
    expect_rested_at(ann, "17:25")
  })
}

test "a driver who signs off at a stop travels back, or would have left in time" with scenarios {
  with_server(() => {
    (meg, ann) = at_dawn()
    _ = post_run(meg, one_trip("Central", "05:30", "Airport", "06:20"))
    take_work(ann)
    (time, until) = each(("08:20", "09:00"), ("17:50", "18:00"))
    wait_until(time)
    expect ann.post("/shift/sign-off", "").text_at("until") == at(until)
    if time == "08:20" { expect_rested_at(ann, "20:00") }
  })
}

test "a sign-off goes only by where the board last sent the driver" with scenarios {
  with_server(() => {
    (meg, ann) = with_ann_at_airport(until: "18:00")
    (last_stop, time, until, rested) = each(
      ("garage", "06:30", "06:45", "17:45"),
      ("garage", "06:50", "06:50", "17:50"),
      ("Central", "06:30", "06:55", "17:55"),
    )

    _ = post_run(meg, one_trip("Airport", "06:20", last_stop, "06:45"))
    take_work(ann)
    ann_id = ann.get("/shift").text_at("driver.id")
    wait_until(time)
    (by, path) = each((ann, "/shift/sign-off"), (meg, "/drivers/{ann_id}/sign-off"))
    expect by.post(path, "").text_at("until") == at(until)
    expect_rested_at(ann, rested)
  })
}
