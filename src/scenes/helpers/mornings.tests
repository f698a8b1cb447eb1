// The garages that scenes start from.
import server/scenarios { Reply, TestClient, move_clock }
import ./replies { time_at }
import ./requests { answer, ask, assign, hire, log_in, move_stop, on_standby, release, take_work }
import ./runs { Run, calling_at, one_trip, point, post_run, shuttle }
import ./times { at, wait_until }

// Adds Central, ten minutes from the garage, and returns the manager.
pub fn open_garage() -> TestClient {
  meg = log_in("meg")
  expect move_stop(meg, "Central", 10).status() == 200
  meg
}

// The garage opens at 05:00, and Ann is the first to sign in. Airport is 40 minutes from the
// garage, and so 50 from Central. Returns the manager and Ann.
pub fn at_dawn(signs_in: Str = "05:00", until: Str = "18:00") -> (TestClient, TestClient) {
  move_clock(-4h)
  meg = open_garage()
  expect move_stop(meg, "Airport", 40).status() == 200
  wait_until(signs_in)
  (meg, on_standby(meg, "ann", until))
}

// Ann accepts a run that she has to leave for at 05:05. Returns its id.
pub fn send_to_airport(meg: TestClient, ann: TestClient) -> Text {
  run_id = post_run(meg, one_trip("Airport", "05:45", "Central", "06:10"))
  expect answer(ann, ask(ann), "accept").text_at("work.0.leave_by") == at("05:05")
  run_id
}

// Ann takes a bus to Airport, and is there at 06:20. Returns the manager and Ann.
pub fn with_ann_at_airport(until: Str) -> (TestClient, TestClient) {
  (meg, ann) = at_dawn(until: until)
  _ = post_run(meg, one_trip("Central", "05:30", "Airport", "06:20"))
  take_work(ann)
  (meg, ann)
}

// A run that would bring Ann back from there.
pub fn ride_home() -> Run {
  calling_at("home", [
    point("Airport", "07:35"),
    point("Central", "07:50"),
    point("garage", "08:00"),
  ])
}

// ## Two drivers and two runs

// `short` and `long` are the ids of the runs S and L.
pub data Morning { dee: TestClient, ann: TestClient, bo: TestClient, short: Text, long: Text }

// At 05:00 Ann signs in, and then Bo. Cy hasn't signed in. S is from 06:00 to 07:50, and L is from
// 06:10 to 10:00, with handovers at 08:00 and 08:10.
pub fn Morning.new(ann_until: Str = "18:00", bo_until: Str = "08:20") -> Morning {
  (meg, ann) = at_dawn(until: ann_until)
  (dee, bo) = (hire(meg, "dee", "dispatcher"), on_standby(meg, "bo", bo_until))
  _ = hire(meg, "cy")
  short = post_run(dee, shuttle("S", "Airport", [("06:00", "06:50"), ("07:00", "07:50")], []))
  times = [("06:10", "07:00"), ("07:10", "08:00"), ("08:10", "09:00"), ("09:10", "10:00")]
  Morning {
    dee,
    ann,
    bo,
    short,
    long: post_run(dee, shuttle("L", "Airport", times, ["08:00", "08:10"])),
  }
}

pub fn Morning.id_of(self, name: Str) -> Text {
  accounts = @dee.get("/accounts")
  for i in 0..accounts.int_at("accounts.size") {
    if accounts.text_at("accounts.{i}.name") == name { return accounts.text_at("accounts.{i}.id") }
  }

  panic("no such account")
}

pub fn Morning.assign(self, name: Str, run_id: Str, from: Str? = none, to: Str? = none) -> Reply {
  assign(@dee, @id_of(name), run_id, from, to)
}

pub fn Morning.release(self, name: Str, run_id: Str) {
  expect release(@dee, @id_of(name), run_id).status() == 200
}

pub fn Morning.rotation(self) -> List<Text> {
  board = @dee.get("/board")
  List.filled_by(board.int_at("drivers.size"), i => {
    "{board.text_at("drivers.{i}.driver.name")} {board.text_at("drivers.{i}.standing")}"
  })
}

pub fn Morning.get_cover(self, run_id: Str, from: Str? = none, to: Str? = none) -> Reply {
  var query = List<Text>()
  if from is some(time) { query.push("from={at(time)}") }
  if to is some(time) { query.push("to={at(time)}") }
  @dee.get("/runs/{run_id}/cover?{query.join("&")}")
}

// Each driver with their refusal, and the times of their longest piece.
pub fn Morning.cover(self, run_id: Str, from: Str? = none, to: Str? = none) -> List<Text> {
  cover = @get_cover(run_id, from, to)
  List.filled_by(cover.int_at("drivers.size"), i => {
    row = "drivers.{i}"
    longest = if cover.json_at("{row}.longest") == "null" {
      "null"
    } else {
      "{time_at(cover, "{row}.longest.from.at")}-{time_at(cover, "{row}.longest.to.at")}"
    }

    code = cover.json_at("{row}.refusal").replace("\"", "")
    "{cover.text_at("{row}.driver.name")} {code} {longest}"
  })
}
