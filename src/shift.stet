// One driver's time on standby, from signing in until they're off duty.
import ./assignment { Person }
import ./day { Day, Departures, Garage, Journey, later_work_changes_no_travel }
import ./limits { Hours }
import ./minutes { Minute }
import ./refusal { Refusal }
import ./run { RunId }
import ./stops { Stops, garage_stop, travel_minutes, travel_time }
import ./timetable { Legs }

// Work that's kept for a driver through the minute `answer_by`. The run doesn't change unless they
// accept it.
pub data Offer { id: Text, run_id: RunId, legs: Legs, answer_by: Minute }

// Of two drivers, the one whose `turn` is lower is ahead in the rotation.
pub data Shift {
  driver_id: Text,
  driver_name: Text,
  hours: Hours,
  turn: Int,
  offer: Offer? = none,
  declined: Set<RunId> = Set(),
  is_signed_off: Bool = false,  // They may still be driving to a handover, until `hours.end`.
  journeys: List<Journey> = [],
  departures: Departures = Map(),
  late_return: Minute? = none,  // when they could be at the garage, if that's after `hours.end`
}

// Whether the two differ only in matters of the rotation, or in when rest starts.
pub fn Shift.has_same_day(self, other: Shift) -> Bool {
  Shift {
    ..self,
    turn: other.turn,
    offer: other.offer,
    declined: other.declined,
    late_return: other.late_return,
  } == other
}

pub fn Shift.driver(self) -> Person { Person { id: @driver_id, name: @driver_name } }

pub fn Shift.rest_start(self) -> Minute { @late_return else @hours.end }

// The driver's rest counts on their having left their last stop before this minute.
pub spec fn Shift.has_left(self, day: Day, stops: Stops, minute: Int) -> Bool {
  @rest_start() < minute + travel_time(stops, day.last_place().stop, garage_stop)
}

// The last minute that gets the driver from their last stop to the garage when their rest starts.
// If they have work left, that's after it.
pub fn Shift.leaves_for_garage_at(self, day: Day, stops: Stops) -> Minute {
  claim every minute: Int { @has_left(day, stops, minute) == (result < minute) }

  @rest_start() - travel_minutes(stops, day.last_place().stop, garage_stop)
}

pub fn Shift.has_left_for_garage(self, day: Day, stops: Stops, now: Minute) -> Bool {
  claim result == @has_left(day, stops, now)

  @leaves_for_garage_at(day, stops) < now
}

pub fn Shift.expect_back(edit self, minute: Minute) {
  claim @rest_start() == max(minute, old @hours.end)

  @late_return = if minute > @hours.end { minute } else { none }
}

// `kept` is what's left of the driver's day. They were counting on the rest, so they haven't left
// for the garage yet.
pub fn Shift.lose_work(edit self, kept: Day, stops: Stops, now: Minute) {
  claim @journeys == kept.journeys and @hours == old @hours
  claim @rest_start() == max(@hours.end, kept.back_at(stops, now))

  @journeys = kept.journeys
  @expect_back(kept.way_back(stops, now).end)
}

// The shift ends once the driver could be back at the garage, but no later than it would have,
// since they'd have left in time for that.
pub fn Shift.sign_off(edit self, day: Day, stops: Stops, now: Minute) {
  // However long they've waited at a stop, rest comes sooner only if they could be back by leaving
  // now.
  claim @rest_start() == (old self).rest_start() or day.back_at(stops, now) <= @rest_start()

  // Nor is the shift kept going for any longer than that.
  claim @hours.end == min(old @hours.end, day.back_at(stops, now))
  claim @journeys == old @journeys and not @is_available(now)

  @hours.end = min(@hours.end, day.way_back(stops, now).end)
  @is_signed_off = true
  @offer = none
}

// Makes the shift end at this minute, or else returns the first reason that it can't.
pub fn Shift.move_end(edit self, day: Day, garage: Garage, now: Minute, end: Minute) -> Refusal? {
  spec was = old self
  spec stops = garage.stops
  spec had_left = was.has_left(day, stops, now)
  spec is_sooner = end < was.hours.end
  claim if not Day { ..day, hours: Hours { ..was.hours, end } }.keeps_to(garage) {
    result == :work_would_not_fit
  } else if is_sooner and (had_left or end < day.back_at(stops, now)) {
    result == :cannot_get_back
  } else if had_left and was.rest_start() < end {
    result == :already_left
  } else {
    result is none
  }

  claim if result is none {
    identical(self, Shift { ..was, hours: Hours { ..was.hours, end }, late_return: @late_return })
  } else {
    identical(self, was)
  }

  // A driver who has left isn't brought back. Any other can still be at the garage for their rest.
  claim if had_left {
    @has_left(day, stops, now) and @rest_start() == was.rest_start()
  } else if result is none {
    @rest_start() == max(end, day.back_at(stops, now))
  }

  hours = Hours { ..@hours, end }
  if not Day { ..day, hours }.is_within_limits(garage) { return :work_would_not_fit }

  has_left = @has_left_for_garage(day, garage.stops, now)
  back = if has_left { @rest_start() } else { day.way_back(garage.stops, now).end }
  if end < @hours.end and (has_left or end < back) { return :cannot_get_back }

  // The minute to leave follows from when rest starts, so this would put them back at their stop.
  if has_left and back < end { return :already_left }

  @hours = hours
  @expect_back(back)
  none
}

// A driver who has left for the garage did so by the old travel times.
pub fn Shift.follow_new_way_back(
  edit self,
  day: Day,
  old_stops: Stops,
  new_stops: Stops,
  now: Minute,
) {
  spec was_to_leave =
    (old self).rest_start() - travel_time(old_stops, day.last_place().stop, garage_stop)
  claim if day.last_place().at <= was_to_leave {
    day.back_at(new_stops, min(now, was_to_leave)) <= @rest_start()
  }

  (old_way, new_way) = (day.way_back(old_stops, now), day.way_back(new_stops, now))
  if old_way == new_way { return }
  leaves = min(old_way.start, @leaves_for_garage_at(day, old_stops))
  @expect_back(leaves + new_way.length())
}

// Records when the driver set out for each piece, where the new travel times would say otherwise.
pub fn Shift.keep_departures(edit self, day: Day, old_stops: Stops, new_stops: Stops, now: Minute) {
  spec is_sound =
    identical(day.departures, old @departures) and day.has_no_clash(old_stops, day.journeys)
  claim if is_sound {
    every i in 0..day.duties.size {
      if day.sets_out(old_stops, i) < now {
        Day { ..day, departures: @departures }.left_at(new_stops, i) == day.left_at(old_stops, i)
      }
    }
  }

  // A journey to a piece that the driver has reached counts just as it did.
  claim if is_sound {
    every i, duty in day.duties {
      if day.sets_out(old_stops, i) < now and duty.from.at <= day.as_of {
        Day { ..day, departures: @departures }.sets_out(new_stops, i) == day.sets_out(old_stops, i)
      }
    }
  }

  for position, duty in day.duties {
    invariant if is_sound {
      every i, held in day.duties {
        key = (held.run_id, held.from.at)
        left = day.sets_out(old_stops, i)
        if i < position
            and left < now
            and left != day.sets_out(new_stops, i)
            and not day.departures.has(key) {
          @departures.get(key) is some(recorded) and recorded == left
        } else {
          @departures.get(key) == day.departures.get(key)
        }
      }
    }

    left_at = day.departure_for_held(old_stops, position)
    if left_at < now and left_at != day.departure_for_held(new_stops, position) {
      _ = @departures.get_or_insert((duty.run_id, duty.from.at), left_at)
    }
  }

  proof later_work_changes_no_travel(day, Day { ..day, departures: @departures }, new_stops)
}

// A driver who lets an offer lapse is `away` until they next ask for work.
pub type Standing = ready | deciding | away | off_duty

// The driver is on duty, and hasn't let an offer lapse.
pub spec fn Shift.is_available(self, now: Int) -> Bool {
  not @is_signed_off and now < @hours.end and if @offer is some(offer) { now <= offer.answer_by }
}

// This goes by the clock alone. Callers are shown `State.standing`, which also knows the runs.
pub fn Shift.standing(self, now: Minute) -> Standing {
  claim (result is :ready | :deciding) == @is_available(now)

  if @is_signed_off or now >= @hours.end { return :off_duty }
  offer = @offer else return :ready
  if now <= offer.answer_by { :deciding } else { :away }
}

pub fn Shift.is_on_duty(self, now: Minute) -> Bool { @standing(now) is not :off_duty }

// This goes by the clock alone, so the offer's run may be gone. To show an offer or read its run,
// call `State.live_offer`.
pub fn Shift.unlapsed_offer(self, now: Minute) -> Offer? {
  if @standing(now) is :deciding { @offer } else { none }
}
