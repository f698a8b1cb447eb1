// A driver with no work left has to leave their last stop in time for their rest.
import server/scenarios
import ../main { with_server }
import ./helpers/mornings { ride_home, with_ann_at_airport }
import ./helpers/replies { refusal }
import ./helpers/requests { answer, ask, expect_rested_at, on_standby, take_work }
import ./helpers/runs { point_json, post_run }
import ./helpers/times { at, wait_until }

test "an offer lapses by the minute when its driver has to leave for the garage" with scenarios {
  with_server(() => {
    (meg, ann) = with_ann_at_airport(until: "08:00")
    _ = post_run(meg, ride_home())
    (time, answer_by) = each(("07:10", "07:15"), ("07:18", "07:20"), ("07:20", "07:20"))
    wait_until(time)
    day = ask(ann)
    expect day.json_at("offer.work.is_whole_run") == "true"
    expect day.text_at("offer.answer_by") == at(answer_by)

    wait_until("07:21")
    expect refusal(answer(ann, day, "accept")) == "409 offer_gone"
  })
}

test "a driver who has left for the garage is offered nothing, and rests when they would have"
    with scenarios {
  with_server(() => {
    (meg, ann) = with_ann_at_airport(until: "08:00")
    if each(true, false) { _ = post_run(meg, ride_home()) }
    wait_until(each("07:21", "07:30"))
    day = ask(ann)
    expect day.json_at("offer") == "null"
    expect day.text_at("standing") == "ready" and day.text_at("until") == at("08:00")
    expect_rested_at(ann, "19:00")
  })
}

test "a driver who has left for the garage doesn't hold back a cut" with scenarios {
  with_server(() => {
    (meg, _) = with_ann_at_airport(until: "08:00")
    time = each("07:20", "07:21")
    wait_until(time)
    _ = post_run(meg, ride_home())
    bo = on_standby(meg, "bo", "18:00")
    day = ask(bo)
    if time == "07:20" {
      expect day.json_at("offer") == "null"
    } else {
      expect day.json_at("offer.work.from") == point_json("Central", "07:50")
      expect day.json_at("offer.work.to") == point_json("garage", "08:00")
      expect answer(bo, day, "accept").status() == 200
    }
  })
}

test "a driver waits for work that they've accepted, and leaves at once if it's taken back"
    with scenarios {
  with_server(() => {
    (meg, ann) = with_ann_at_airport(until: "08:00")
    run_id = post_run(meg, ride_home())
    wait_until("07:10")
    take_work(ann)
    wait_until("07:30")
    expect ann.get("/shift").text_at("work.1.run_id") == run_id
    expect meg.delete("/runs/{run_id}").status() == 204

    _ = post_run(meg, ride_home())
    if each(true, false) { expect ask(ann).text_at("offer.answer_by") == at("07:30") }

    wait_until("07:31")
    expect ask(ann).json_at("offer") == "null"
    expect_rested_at(ann, "19:10")
  })
}
