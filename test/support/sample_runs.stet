// The runs that the timing scripts post.
import json { Json }

pub data Point is Json { stop: Text, at: Moment }
pub data Trip is Json { name: Text, from: Point, to: Point }
pub data Run is Json { name: Text, trips: List<Trip>, handovers: List<Point> }

pub fn this_minute() -> Moment { Moment.from_ms(Clock.now().ms() / 60_000 * 60_000) }

// It has a trip from each point to the next, and a handover after every second one, up to the 48
// that are allowed. Each trip's name is as long as a name can be.
pub fn calling_at(name: Str, points: [Point]) -> Run {
  trips = List.filled_by(points.size - 1, i => Trip {
    name: "{i}".pad_start(60, 'T'),
    from: points[i],
    to: points[i + 1],
  })

  Run { name, trips, handovers: List.filled_by(min(trips.size / 2, 48), i => points[2 * i + 2]) }
}

// Its trips take a minute each, and all start and end at one stop.
pub fn short_loops(name: Str, stop: Str, starts: Moment, trip_count: Int) -> Run {
  calling_at(name, List.filled_by(trip_count + 1, i => Point { stop, at: starts + 1m * i }))
}
