import ./limits { usual_limits }
import ./samples { hour, trip }
import ./stops { Stop }

fn garage() -> Garage {
  stops: Stops = Map.of_pairs([
    ("Central", Stop { minutes_from_garage: 10 }),
    ("Airport", Stop { minutes_from_garage: 40, minutes_to: Map.of_pairs([("Central", 25)]) }),
  ])

  Garage { limits: usual_limits, stops }
}

fn duty(from: Str, departs: Int, to: Str, arrives: Int) -> Duty {
  Duty("run", Timetable([trip(from, departs, to, arrives)], []), Legs { from: 0, to: 1 })
}

// From 06:00 to 14:00, with a trip to the airport from 09:00 to 10:00.
fn day() -> Day {
  Day {
    as_of: hour(6),
    hours: Hours { start: hour(6), end: hour(14), last_end: none },
    duties: [duty("Central", hour(9), "Airport", hour(10))],
  }
}

fn has_room(now: Int, added: Duty) -> Bool { day().has_room_for(garage(), now, added) }

test "a driver travels from where their last piece ended" {
  expect has_room(hour(6), duty("Central", hour(10, 25), "Central", hour(11)))
  expect not has_room(hour(6), duty("Central", hour(10, 24), "Central", hour(11)))
  expect has_room(hour(6), duty("Airport", hour(10), "Central", hour(11)))
}

test "a piece fits before another only if the driver can still get to that one" {
  expect has_room(hour(6), duty("Central", hour(7), "Airport", hour(8, 35)))
  expect not has_room(hour(6), duty("Central", hour(7), "Airport", hour(8, 36)))
  expect not has_room(hour(6), duty("Central", hour(9), "Central", hour(9, 30)))
}

test "a driver can't set out in the past" {
  early = duty("Airport", hour(8), "Central", hour(8, 30))
  expect has_room(hour(7, 20), early) and not has_room(hour(7, 21), early)
}

test "a driver has to be back at the garage by the end of the shift" {
  expect has_room(hour(6), duty("Airport", hour(12), "Airport", hour(13, 20)))
  expect not has_room(hour(6), duty("Airport", hour(12), "Airport", hour(13, 21)))
}
