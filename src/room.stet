// The search for a piece that fits into a driver's day. `Day.has_room_for` has the last word, but
// goes through the whole day each time. This has to agree with it, in a few steps for each piece.
import ./day { Day, Duty, Garage }
import ./limits { spells_of_work }
import ./minutes { Minute, Span }
import ./stops { garage_stop, travel_minutes }
import ./stretch { Stretch }
import ./timetable { Legs, Timetable }

// What a day leaves for one more piece. `spells` is its work, in order.
pub type Room {
  day: read Day,
  garage: read Garage,
  now: Minute,
  spells: List<Span>,
  driving_left: Int,
}

pub fn Room.new(day: Day, garage: Garage, now: Minute) -> Room {
  stints = day.stints(garage.stops)
  driving_left = garage.limits.max_driving_minutes - stints.sum(stint => stint.driving_minutes())
  Room { day, garage, now, spells: spells_of_work(stints), driving_left }
}

// The piece of one run that starts at the first point where the driver can take over, and goes as
// far as they can, without a long layover at either end. `is_free` says which legs it may have.
pub fn Room.first_piece(self, run_id: Str, timetable: Timetable, is_free: [Bool]) -> Legs? {
  legs = each_leg(run_id, timetable, 0, is_free.size)
  for from in 0..legs.size {
    count = is_free[from..].find(false) else (legs.size - from)
    to = @furthest_end(legs[from..from + count], allows_long_layover: false) else continue
    return Legs { from, to }
  }

  none
}

// The longest piece that starts with the first of these legs, and has no others.
pub fn Room.longest_piece(self, run_id: Str, timetable: Timetable, within: Legs) -> Legs? {
  claim if result is some(piece) { piece.from == within.from and piece.to <= within.to }

  legs = each_leg(run_id, timetable, within.from, within.to)
  to = try @furthest_end(legs, allows_long_layover: true)
  Legs { from: within.from, to }
}

fn each_leg(run_id: Str, timetable: Timetable, from: Size, to: Size) -> List<Duty> {
  List.filled_by(to - from, i => Duty(run_id, timetable, Legs { from: from + i, to: from + i + 1 }))
}

// The last point at which the driver could leave these legs, having started with the first. A
// longer piece may fit where a shorter one doesn't, by ending nearer the garage. A long layover is
// whole legs without driving, at either end of the piece, that together last as long as a break.
fn Room.furthest_end(self, legs: [Duty], allows_long_layover: Bool) -> Size? {
  (limits, stops, hours) = (@garage.limits, @garage.stops, @day.hours)
  if not limits.is_rested(hours) { return none }
  first = try legs.first()
  (leaves, free_from) = (@day.departure_for_new(stops, first), @free_from(first))
  if @day.last_chance(stops, first) < @now or leaves < free_from { return none }

  var stretch = Stretch {}
  for spell in @spells {
    if spell.end <= free_from { stretch.add(limits, spell.start, spell.end) }
  }

  stretch.add(limits, leaves, first.from.at)
  next = @day.duties.first_where(held => first.from.at < held.from.at)
  to_come = if next is some(duty) { @first_stretch_from(duty.from.at) } else { Stretch {} }
  back_by = limits.latest_return(hours)

  var furthest: Size? = none, driving = 0, layover = 0
  for leg in legs {
    for span in leg.driving {
      stretch.add(limits, span.start, span.end)
      driving += span.length()
    }

    if stretch.is_too_long or driving > @driving_left { break }
    layover = if leg.driving.is_empty() { layover + leg.to.at - leg.from.at } else { 0 }
    if layover >= limits.min_break_minutes and not allows_long_layover {
      if driving == 0 { break }  // Every piece from here would begin with it.
      continue
    }

    if driving == 0 { continue }
    if leg.to.at + travel_minutes(stops, leg.to.stop, garage_stop) > back_by { continue }
    if next is some(duty) {
      moves_on = duty.from.at - travel_minutes(stops, leg.to.stop, duty.from.stop)
      var onward = copy stretch
      onward.add(limits, moves_on, duty.from.at)
      onward.add(limits, to_come.start, to_come.end)
      if moves_on < leg.to.at or onward.is_too_long { continue }
    }

    furthest = leg.legs.to
  }

  furthest
}

// When the driver is done with all that has to come before this duty.
fn Room.free_from(self, duty: Duty) -> Minute {
  previous = @day.duties.last_where(held => held.from.at <= duty.from.at)
  arrives = @day.journeys.max_by(journey => journey.to.at)?.to.at else @day.hours.start
  max(arrives, previous?.to.at else @day.hours.start)
}

// The day's work from this minute up to its next break. A piece can't bear on any after that.
fn Room.first_stretch_from(self, minute: Minute) -> Stretch {
  var stretch = Stretch {}
  for spell in @spells {
    if spell.start < minute { continue }
    if not stretch.is_empty() and stretch.has_break_before(@garage.limits, spell.start) { break }
    stretch.add(@garage.limits, spell.start, spell.end)
  }

  stretch
}
