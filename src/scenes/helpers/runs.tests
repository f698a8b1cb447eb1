// The runs that scenes post. Each function up to `post_run` only builds one.
import json { Json }
import server/scenarios { TestClient }
import ./times { at }

pub data Point is Json { stop: Text, at: Text }
pub data Trip is Json { name: Text, from: Point, to: Point }
pub data Run is Json { name: Text, trips: List<Trip>, handovers: List<Point> = [] }

pub fn point(stop: Str, time: Str) -> Point { Point { stop, at: at(time) } }

pub fn point_json(stop: Str, time: Str) -> Text { json.encode(point(stop, time)) }

// The run and its trip are both named for where and when it starts, such as "Central 06:00".
pub fn one_trip(from: Str, departs: Str, to: Str, arrives: Str) -> Run {
  name = "{from} {departs}"
  Run { name, trips: [Trip { name, from: point(from, departs), to: point(to, arrives) }] }
}

// A bus that leaves Central on each hour and is back after 50 minutes. Drivers can change over as
// it leaves.
pub fn hourly_loop(name: Str, first_hour: Int, hours: Int) -> Run {
  trips = List.filled_by(hours, i => {
    hour = (first_hour + i).zero_pad(2)
    Trip {
      name: "loop {first_hour + i}",
      from: point("Central", "{hour}:00"),
      to: point("Central", "{hour}:50"),
    }
  })

  Run { name, trips, handovers: trips[1..].map(trip => trip.from) }
}

// Its trips go to and fro between Central and the far end, and its handovers are at Central.
pub fn shuttle(name: Str, far_end: Str, times: [(Str, Str)], handovers: [Str]) -> Run {
  ends: [Str; 2] = ["Central", far_end]
  trips = List.filled_by(times.size, i => Trip {
    name: "trip {i}",
    from: point(ends[i % 2], times[i].0),
    to: point(ends[1 - i % 2], times[i].1),
  })

  Run { name, trips, handovers: handovers.map(time => point("Central", time)) }
}

pub fn at_central(name: Str, times: [(Str, Str)], handovers: [Str] = []) -> Run {
  shuttle(name, "Central", times, handovers)
}

// It has a trip from each point to the next, and a handover between each two trips.
pub fn calling_at(name: Str, points: [Point]) -> Run {
  trips = List.filled_by(points.size - 1, i => Trip {
    name: "trip {i}",
    from: points[i],
    to: points[i + 1],
  })

  Run { name, trips, handovers: trips[1..].map(trip => trip.from) }
}

// Returns the run's id.
pub fn post_run(by: TestClient, run: Run) -> Text {
  reply = by.post("/runs", json.encode(run))
  expect reply.status() == 201
  reply.text_at("id")
}
