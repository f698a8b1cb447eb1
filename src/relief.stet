// What's left of a driver's day when work is taken back. Nothing here changes anything.
import ./day { Day, Duty, Garage, later_work_changes_no_travel }
import ./timetable { Legs, Timetable }

// For one of the day's duties, its run's timetable and whether it's to be taken back.
pub data Choice { timetable: Timetable, is_chosen: Bool }

// `points` has the point of its run at which the driver leaves each duty. The legs after it are
// opened.
pub data Relief { kept: Day, points: List<Size> }

spec fn has_part(kept: [Duty], duty: Duty, point: Int) -> Bool {
  point == duty.legs.from or any held in kept {
    held.run_id == duty.run_id and held.legs.from == duty.legs.from and held.legs.to == point
  }
}

// The driver is in time for each duty that starts after this minute, and if there's one, their day
// keeps to the limits.
spec fn can_go_on(day: Day, garage: Garage, now: Int, after: Int) -> Bool {
  every i, duty in day.duties {
    if after < duty.from.at {
      now <= day.last_minute_to_leave(garage.stops, i, duty.from) and day.keeps_to(garage)
    }
  }
}

// Takes back what's left of the chosen duties, and any later ones that the driver could only do
// because of them, as when one was their ride to the next.
pub fn plan(day: Day, garage: Garage, choices: [Choice]) -> Relief {
  spec now = day.as_of
  spec stops = garage.stops
  spec is_sound = day.has_no_clash(stops, day.journeys) and every i, duty in day.duties {
    choices.get(i) is some(choice) and duty.follows(choice.timetable)
  }

  require choices.size == day.duties.size
  claim result.points.size == day.duties.size

  // The legs that aren't opened are in the day that's kept.
  claim every i, duty in day.duties { has_part(result.kept.duties, duty, result.points[i]) }

  // Whatever they keep after a piece that's opened, they can still reach, and do within the limits.
  claim if is_sound {
    every i, duty in day.duties {
      if result.points[i] < duty.legs.to { can_go_on(result.kept, garage, now, duty.from.at) }
    }
  }

  // A journey that has begun stands, whether its piece was taken back earlier, or is now.
  claim every journey in day.journeys { result.kept.journeys.has(journey) }
  claim every i, duty in day.duties {
    if result.points[i] <= duty.legs.from and day.sets_out(stops, i) < now {
      any journey in result.kept.journeys {
        journey.to == duty.from and journey.leaves == day.left_at(stops, i)
      }
    }
  }

  // The driver isn't put anywhere that they didn't set out for.
  claim every journey in result.kept.journeys {
    day.journeys.has(journey)
      or any i, duty in day.duties { journey.to == duty.from and day.sets_out(stops, i) < now }
  }

  var kept = Day { ..day, duties: [] }, points = List<Size>(), has_opened = false
  for position, duty in day.duties {
    invariant points.size == position and kept.as_of == now
    invariant every i in 0..position { has_part(kept.duties, day.duties[i], points[i]) }
    invariant every i in 0..position {
      if points[i] <= day.duties[i].legs.from and day.sets_out(stops, i) < now {
        any journey in kept.journeys {
          journey.to == day.duties[i].from and journey.leaves == day.left_at(stops, i)
        }
      }
    }

    invariant has_opened == any i in 0..position { points[i] < day.duties[i].legs.to }
    invariant if is_sound and has_opened { now < day.duties[position - 1].to.at }
    invariant if is_sound {
      every held in kept.duties {
        position > 0 and held.from.at <= day.duties[position - 1].from.at
      }
    }

    invariant if is_sound {
      every i in 0..position {
        if points[i] < day.duties[i].legs.to { can_go_on(kept, garage, now, day.duties[i].from.at) }
      }
    }

    spec before = kept
    prove if is_sound and position > 0 {
      day.duties[position - 1].to.at <= day.sets_out(stops, position) <= duty.from.at
    }

    point = relief_point(kept, garage, duty, choices[position], has_opened)
    if point == duty.legs.to {
      prove if is_sound {
        kept.duties.count(held => held.from.at <= duty.from.at) == kept.duties.size
      }

      kept = kept.plus(duty)
      proof if is_sound { later_work_changes_no_travel(before, kept, stops) }
    } else if duty.legs.from < point {
      kept.duties.push(Duty(duty.run_id, choices[position].timetable, Legs {
        from: duty.legs.from,
        to: point,
      }))
    } else if day.has_set_out_for(garage.stops, position) {
      kept.journeys.push(day.journey_to(garage.stops, position))
    }

    points.push(point)
    if point < duty.legs.to { has_opened = true }
  }

  Relief { kept, points }
}

// Where the driver leaves a duty that comes after all that's `kept`.
fn relief_point(kept: Day, garage: Garage, duty: Duty, choice: Choice, has_opened: Bool) -> Size {
  claim duty.legs.from <= result <= duty.legs.to

  // Once they've lost something, they keep a later duty exactly if they can still reach it and do
  // it.
  claim if has_opened and not choice.is_chosen {
    result
      == if kept.can_reach(garage.stops, kept.as_of, duty) and kept.plus(duty).keeps_to(garage) {
        duty.legs.to
      } else {
        duty.legs.from
      }
  }

  if choice.is_chosen { return kept.first_relief(garage, duty, choice.timetable) }

  if has_opened and not kept.has_room_for(garage, kept.as_of, duty) {
    duty.legs.from
  } else {
    duty.legs.to
  }
}
