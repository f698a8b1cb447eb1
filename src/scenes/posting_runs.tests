// Which runs can be posted.
import json
import server/scenarios
import ../main { with_server }
import ./helpers/mornings { open_garage }
import ./helpers/replies { refusal }
import ./helpers/requests { hire }
import ./helpers/runs { hourly_loop, point_json }

test "a run is posted as one piece, and its times may have any offset" with scenarios {
  with_server(() => {
    meg = open_garage()
    posted = meg.post(
      "/runs",
      json.encode(hourly_loop("41", 10, 3)).replace("T10:00:00Z", "T05:00:00-05:00"),
    )
    expect posted.status() == 201

    run = hire(meg, "ann").get("/runs/{posted.text_at("id")}")
    expect run.int_at("trips.size") == 3 and run.int_at("handovers.size") == 2
    expect run.int_at("pieces.size") == 1
    expect run.json_at("pieces.0.from") == point_json("Central", "10:00")
    expect run.json_at("pieces.0.to") == point_json("Central", "12:50")
  })
}

test "a run that can't be right is refused" with scenarios {
  with_server(() => {
    meg = open_garage()
    run = json.encode(hourly_loop("41", 10, 3))
    expect refusal(meg.post("/runs", run.replace("Central", "Zoo"))) == "400 unknown_stop"
    expect refusal(meg.post("/runs", run.replace("10:50", "11:10"))) == "400 trips_overlap"
    expect meg.post("/runs", run.replace("10:50:00", "10:50:30")).status() == 400
    expect refusal(meg.post("/runs", json.encode(hourly_loop("41", 6, 3)))) == "400 run_is_over"

    expect meg.post("/runs", run).status() == 201
    expect refusal(meg.post("/runs", json.encode(hourly_loop("41", 12, 3)))) == "409 already_posted"
    expect meg.post("/runs", run.replace("03-01", "03-02")).status() == 201
  })
}
