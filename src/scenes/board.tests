// What the board shows.
import json
import server/scenarios { anonymous, wait }
import ../main { with_server }
import ./helpers/mornings { at_dawn, open_garage }
import ./helpers/replies { held_work, unserved }
import ./helpers/requests { answer, ask, on_standby }
import ./helpers/runs { hourly_loop, point_json, post_run, shuttle }
import ./helpers/times { at }

test "the board shows each driver's day, and the trips that will go unserved" with scenarios {
  with_server(() => {
    meg = open_garage()
    (ann, bo) = (on_standby(meg, "ann", "12:30"), on_standby(meg, "bo", "13:30"))
    _ = post_run(meg, hourly_loop("41", 10, 5))
    expect answer(ann, ask(ann), "accept").json_at("work.0.is_whole_run") == "false"
    _ = ask(bo)
    _ = post_run(meg, hourly_loop("42", 13, 1))
    _ = meg.post("/runs", json.encode(hourly_loop("43", 10, 1)).replace("03-01", "03-02"))

    board = ann.get("/board")
    expect board.int_at("drivers.size") == 2 and board.int_at("runs.size") == 2
    expect board.text_at("drivers.0.driver.name") == "bo"
    expect board.text_at("drivers.0.offer.work.from.at") == at("12:00")
    expect board.json_at("drivers.1.work.0.to") == point_json("Central", "12:00")
    expect board.text_at("runs.0.pieces.0.driver.name") == "ann"
    expect board.json_at("runs.0.pieces.1.driver") == "null"
    expect unserved(board) == ["41 loop 12", "41 loop 13", "42 loop 13", "41 loop 14"]
    expect board.text_at("unserved_trips.0.gaps.0.until") == at("12:50")

    wait(4h + 50m)
    expect unserved(ann.get("/board")) == ["41 loop 14", "43 loop 10"]
    expect ann.get("/board").int_at("drivers.size") == 0

    morning = ann.get("/board?from={at("09:00")}")
    expect unserved(morning) == unserved(board) and morning.int_at("drivers.size") == 2
    expect ann.get("/board?from=9999-12-31T23:59:00Z").int_at("runs.size") == 0
    expect anonymous().get("/board").status() == 401
  })
}

test "a trip that's cut partway is unserved for the minutes that have no driver" with scenarios {
  with_server(() => {
    (meg, ann) = at_dawn(until: "08:00")
    _ = post_run(meg, shuttle("R", "Airport", [("06:00", "09:00")], ["07:30"]))
    expect held_work(answer(ann, ask(ann), "accept")) == ["R 06:00-07:30"]

    board = meg.get("/board")
    gap = json.object().put("from", at("07:30")).put("until", at("09:00")).finish()
    expect unserved(board) == ["R trip 0"] and board.json_at("unserved_trips.0.gaps") == "[{gap}]"
  })
}
