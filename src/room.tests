// These days are crowded and their times are small, so that a piece often just meets or just misses
// each limit.
import random { Rng }
import ./day { Journey }
import ./limits { Hours, Limits }
import ./samples { point, trip }
import ./stops { Stop }
import ./timetable { Point, Trip }

const stop_names = ["garage", "A", "B", "C"]

fn any_stop(edit rng: Rng) -> Str { stop_names[rng.below(stop_names.size)] }

fn any_garage(edit rng: Rng) -> Garage {
  limits = Limits {
    max_driving_minutes: 5 + rng.below(50),
    max_minutes_without_break: 4 + rng.below(25),
    min_break_minutes: 1 + rng.below(8),
    max_shift_minutes: 70 + rng.below(60),
    min_rest_minutes: 10,
  }

  stops = Map.of(stop_names[1..], name => (copy name, Stop { minutes_from_garage: rng.below(8) }))
  var garage = Garage { limits, stops }
  garage.stops["A"].minutes_to = Map.of_pairs([("B", rng.below(12))])
  garage
}

// Handovers may be during a trip, and at either end of a layover or within it.
fn any_timetable(edit rng: Rng, trip_count: Int) -> Timetable {
  var trips = List<Trip>(), handovers = List<Point>()
  var from = point(any_stop(edit rng), rng.below(90))
  for number in 1..=trip_count {
    to = point(any_stop(edit rng), from.at + 1 + rng.below(5))
    trips.push(trip(from.stop, from.at, to.stop, to.at))
    if to.at - from.at > 2 { handovers.push(point(any_stop(edit rng), from.at + 1)) }
    if number == trip_count { break }
    from = point(to.stop, to.at + rng.below(2) * rng.below(10))
    if to.at < from.at and rng.below(2) == 0 { handovers.push(to) }
    if to.at + 1 < from.at and rng.below(3) == 0 { handovers.push(point(to.stop, to.at + 1)) }
    if rng.below(4) > 0 { handovers.push(from) }
  }

  Timetable(trips, handovers)
}

fn any_day(edit rng: Rng, garage: Garage) -> Day {
  var day = Day {
    as_of: 0,
    hours: Hours { start: 0, end: 100, last_end: -9 - rng.below(20) },
    duties: [],
  }

  if rng.below(3) == 0 {
    leaves = rng.below(20)
    day.journeys.push(Journey { leaves, to: point(any_stop(edit rng), leaves + 1 + rng.below(4)) })
  }

  for _ in 0..rng.below(12) {
    timetable = any_timetable(edit rng, 1 + rng.below(2))

    // Some begin with a layover, or are nothing else.
    from = rng.below(timetable.whole().to)
    duty =
      Duty("held", timetable, Legs { from, to: from + 1 + rng.below(timetable.whole().to - from) })
    if day.has_room_for(garage, 0, duty) { day = day.plus(duty) }
  }

  day
}

// The soonest first, and then the longest.
fn pieces_that_fit(
  day: Day,
  garage: Garage,
  now: Int,
  run: Timetable,
  is_free: [Bool],
) -> List<Duty> {
  var pieces = List<Duty>()
  for from in 0..is_free.size {
    for to in reverse from + 1..=is_free.size {
      duty = Duty("run", run, Legs { from, to })
      if not is_free[from..to].has(false)
          and not duty.driving.is_empty()
          and day.has_room_for(garage, now, duty) {
        pieces.push(duty)
      }
    }
  }

  pieces
}

// The longest that the driver would sit on a parked bus at one end of the piece, though a handover
// could have spared them that.
fn needless_wait(piece: Duty, run: Timetable) -> Int {
  var longest = 0
  for handover in run.points[piece.legs.from..piece.legs.to] {
    if piece.driving.all(span => handover.at <= span.start) {
      longest = max(longest, handover.at - piece.from.at)
    }

    if piece.driving.all(span => span.end <= handover.at) {
      longest = max(longest, piece.to.at - handover.at)
    }
  }

  longest
}

test "the search finds the same piece as trying each against the whole day" (seed: u32) {
  set_time_limit(2m)
  var rng = random.new(u64(seed)), found = 0
  for _ in 0..100 {
    garage = any_garage(edit rng)
    (day, now) = (any_day(edit rng, garage), rng.below(30))
    run = any_timetable(edit rng, 1 + rng.below(8))
    is_free = List.filled_by(run.whole().to, _ => rng.below(8) > 0)
    piece = Room(day, garage, now).first_piece("run", run, is_free)
    expect piece
      == pieces_that_fit(day, garage, now, run, is_free)
        .first_where(each => needless_wait(each, run) < garage.limits.min_break_minutes)?.legs
    if piece is not none { found += 1 }
  }

  expect 10 < found < 90
}

test "the longest piece from a point is the same as by trying each" (seed: u32) {
  set_time_limit(2m)
  var rng = random.new(u64(seed)), found = 0
  for _ in 0..100 {
    garage = any_garage(edit rng)
    (day, now) = (any_day(edit rng, garage), rng.below(30))
    run = any_timetable(edit rng, 1 + rng.below(8))
    from = rng.below(run.whole().to)
    within = Legs { from, to: from + 1 + rng.below(run.whole().to - from) }
    is_free = List.filled_by(within.to, leg => from <= leg)
    first = pieces_that_fit(day, garage, now, run, is_free).first()?.legs
    piece = Room(day, garage, now).longest_piece("run", run, within)
    expect piece == if first?.from == from { first } else { none }
    if piece is not none { found += 1 }
  }

  expect 0 < found < 90
}
