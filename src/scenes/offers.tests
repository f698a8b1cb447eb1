// Asking for work, and answering an offer.
import json
import server/scenarios
import ../main { with_server }
import ./helpers/mornings { open_garage }
import ./helpers/replies { refusal }
import ./helpers/requests { answer, ask, hire, on_standby }
import ./helpers/runs { hourly_loop, post_run }
import ./helpers/times { at }

test "a driver who asks for work is told what it is, and when to set out" with scenarios {
  with_server(() => {
    meg = open_garage()
    expect refusal(ask(hire(meg, "bo"))) == "409 not_signed_in"
    ann = on_standby(meg, "ann")
    expect ask(ann).json_at("offer") == "null"

    run_id = post_run(meg, hourly_loop("41", 10, 3))
    day = ask(ann)
    expect day.text_at("standing") == "deciding" and day.text_at("offer.answer_by") == at("09:05")
    expect day.text_at("offer.work.run_id") == run_id
    expect day.json_at("offer.work.is_whole_run") == "true"
    expect day.text_at("offer.work.leave_by") == at("09:50")
    expect day.int_at("offer.work.driving_minutes") == 150
  })
}

test "a run at the end of the calendar doesn't stop drivers from getting other work"
    with scenarios {
  with_server(() => {
    meg = open_garage()
    ann = on_standby(meg, "ann")
    last_run = json.encode(hourly_loop("99", 23, 1)).replace("2027-03-01", "9999-12-31")
    expect meg.post("/runs", last_run).status() == 201
    _ = post_run(meg, hourly_loop("41", 10, 8))
    expect ask(ann).text_at("offer.work.run_name") == "41"
  })
}

test "an accepted run is in its driver's day, and a declined one goes to the next" with scenarios {
  with_server(() => {
    meg = open_garage()
    (ann, bo) = (on_standby(meg, "ann"), on_standby(meg, "bo"))
    run_id = post_run(meg, hourly_loop("41", 10, 3))
    offered = ask(ann)
    expect refusal(answer(bo, offered, "accept")) == "409 offer_gone"
    expect refusal(answer(bo, offered, "decline")) == "409 offer_gone"
    expect answer(meg, offered, "decline").status() == 403
    expect answer(ann, offered, "decline").text_at("standing") == "ready"

    day = answer(bo, ask(bo), "accept")
    expect day.text_at("work.0.run_name") == "41" and day.int_at("driving_minutes") == 150
    expect meg.get("/runs/{run_id}").text_at("pieces.0.driver.name") == "bo"
  })
}

test "whatever fails, accepted work is kept, and a retry is safe" with scenarios {
  with_server(() => {
    meg = open_garage()
    ann = on_standby(meg, "ann")
    run_id = post_run(meg, hourly_loop("41", 10, 3))
    (offered, retrying) = (ask(ann), ann.with_header("idempotency-key", "k"))
    reply = simulate(() => answer(retrying, offered, "accept"))

    is_covered = meg.get("/runs/{run_id}").json_at("pieces.0.driver") != "null"
    expect ann.get("/shift").int_at("work.size") == if is_covered { 1 } else { 0 }
    if reply.end is :status(200) { expect is_covered }

    expect answer(retrying, offered, "accept").int_at("work.size") == 1
    expect meg.get("/board").int_at("unserved_trips.size") == 0
  })
}
