// The most runs, stops and drivers that the board holds.
import json
import server/scenarios
import ../main { with_server }
import ./helpers/mornings { at_dawn }
import ./helpers/replies { refusal }
import ./helpers/requests { hire, move_stop, on_standby, sign_in_until }
import ./helpers/runs { at_central, post_run }
import ./helpers/times { wait_until }

test "there can be 300 runs that haven't ended" with scenarios {
  set_time_limit(2m)
  with_server(() => {
    (meg, _) = at_dawn()
    _ = post_run(meg, at_central("early", [("05:10", "06:00")]))
    ids = List.filled_by(299, i => post_run(meg, at_central("{i}", [("07:00", "08:00")])))
    one_more = json.encode(at_central("one more", [("07:00", "08:00")]))
    expect refusal(meg.post("/runs", one_more)) == "409 too_many_runs"
    wait_until("05:59")
    expect refusal(meg.post("/runs", one_more)) == "409 too_many_runs"

    wait_until("06:00")
    expect meg.post("/runs", one_more).status() == 201
    next = one_more.replace("one more", "next")
    expect refusal(meg.post("/runs", next)) == "409 too_many_runs"
    expect meg.delete("/runs/{ids[0]}").status() == 204
    expect meg.post("/runs", next).status() == 201
  })
}

test "there can be 500 stops besides the garage" with scenarios {
  set_time_limit(2m)
  with_server(() => {
    (meg, _) = at_dawn()
    for number in 3..=500 { expect move_stop(meg, "stop{number}", 5).status() == 200 }
    expect refusal(move_stop(meg, "Zoo", 5)) == "409 too_many_stops"
    expect move_stop(meg, "Central", 15).status() == 200
  })
}

test "there can be 300 drivers on duty, and one who signs off with no work makes room at once"
    with scenarios {
  set_time_limit(2m)
  with_server(() => {
    (meg, ann) = at_dawn()
    for number in 2..=300 { _ = on_standby(meg, "driver{number}", "18:00") }
    bo = hire(meg, "bo")
    expect refusal(sign_in_until(bo, "18:00")) == "409 too_many_drivers"

    signed_off_at = ann.post("/shift/sign-off", "").text_at("until")
    expect sign_in_until(bo, "18:00").text_at("from") == signed_off_at
  })
}
