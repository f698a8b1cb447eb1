// The terms that the claims about a day use. They follow README.md and NOTES.md, and call none of
// the code that they judge.
part of day

// The duty starts and ends with its legs, and its driving is their minutes that are on a trip.
pub spec fn Duty.follows(self, timetable: Timetable) -> Bool {
  opaque

  @legs.to < timetable.points.size
    and @from == timetable.points[@legs.from]
    and @to == timetable.points[@legs.to]
    and every minute: Int {
      (any span in @driving { span.has(minute) })
        == (@from.at <= minute < @to.at
          and any trip in timetable.trips { trip.from.at <= minute < trip.to.at })
    }
}

pub spec fn Day.is_in_order(self) -> Bool {
  every j in 0..@duties.size {
    every i in 0..j { @duties[i].from.at <= @duties[j].from.at }
  }
}

// ## Where the driver is

// Where the board last sent the driver, once they've done this many duties and it's this minute.
spec fn Day.stop_after(self, done: Int, minute: Int) -> Str {
  previous = @duties.get(done - 1)
  @stop_since(previous?.to.stop else garage_stop, previous?.to.at else @hours.start, minute)
}

// The same for a driver who was at this stop when they were last free.
spec fn Day.stop_since(self, stop: Str, free_from: Int, minute: Int) -> Str {
  latest = @journeys.find_where(journey => {
    free_from < journey.to.at <= minute
      and every other in @journeys { not (journey.to.at < other.to.at <= minute) }
  })

  if latest is some(at) { @journeys[at].to.stop } else { stop }
}

pub spec fn Day.last_minute_to_leave(self, stops: Stops, done: Int, to: Point) -> Int {
  opaque

  claim result <= to.at

  to.at - travel_time(stops, @stop_after(done, to.at), to.stop)
}

// A new travel time can't make a journey that has begun start later, and doesn't change one that's
// over.
pub spec fn Day.sets_out(self, stops: Stops, position: Int) -> Int {
  opaque

  claim if 0 <= position < @duties.size { result <= @duties[position].from.at }

  duty = @duties.get(position) else return @hours.end
  last_minute = @last_minute_to_leave(stops, position, duty.from)
  left_at = @departures.get((duty.run_id, duty.from.at)) else return last_minute
  if @as_of < duty.from.at { min(left_at, last_minute) } else { min(left_at, duty.from.at) }
}

// When the driver set out, or will. Unlike `sets_out`, a longer travel time doesn't move it while
// they're on the way.
pub spec fn Day.left_at(self, stops: Stops, position: Int) -> Int {
  opaque

  duty = @duties.get(position) else return @hours.end
  left_at = @departures.get((duty.run_id, duty.from.at)) else return @sets_out(stops, position)
  left_at
}

// A driver who leaves at this minute is there when the duty at this position starts.
spec fn Day.is_in_time_for(self, stops: Stops, position: Int, leaves: Int) -> Bool {
  @duties.get(position) is some(duty)
    and leaves <= @last_minute_to_leave(stops, position, duty.from)
}

// The board sent the driver here, and nowhere after it.
spec fn Day.ends_at(self, place: Point) -> Bool {
  if @duties.is_empty() and @journeys.is_empty() {
    return place.stop == garage_stop and place.at == @hours.start
  }

  ((any duty in @duties { duty.to == place }) or any journey in @journeys { journey.to == place })
    and (every duty in @duties { duty.to.at <= place.at })
    and every journey in @journeys { journey.to.at <= place.at }
}

// ## What the limits ask of a day

// When the driver could be back from a duty. That isn't asked once they've begun the next, and
// after a sign-off it's only asked of their last.
spec fn Day.is_done_by(self, stops: Stops, position: Int) -> Int {
  opaque

  duty = @duties.get(position) else return @hours.start
  has_more = position + 1 < @duties.size
    or any journey in @journeys { duty.from.at < journey.to.at }
  has_moved_on = @duties.get(position + 1) is some(next) and next.from.at < @as_of
  if has_moved_on or (@is_signed_off and has_more) { return duty.to.at }
  duty.to.at + travel_time(stops, duty.to.stop, garage_stop)
}

spec fn Day.driving_minutes(self) -> Int {
  @duties.sum(duty => duty.driving.sum(span => span.end - span.start))
}

// Whether this is wholly before or after work that the driver `leaves` for, `starts` and `ends`.
spec fn Journey.is_clear_of(self, leaves: Int, starts: Int, ends: Int) -> Bool {
  if starts < @to.at { ends <= @leaves } else { @to.at <= leaves }
}

// With these journeys, the driver never has two things to do at once.
pub spec fn Day.has_no_clash(self, stops: Stops, journeys: [Journey]) -> Bool {
  (every j in 0..@duties.size {
    every i in 0..j { @duties[i].to.at <= @sets_out(stops, j) }
  })
    and every j, journey in journeys {
      (every i, duty in @duties {
        journey.is_clear_of(@sets_out(stops, i), duty.from.at, duty.to.at)
      })
        and every i in 0..j {
          journey.is_clear_of(journeys[i].leaves, journeys[i].to.at, journeys[i].to.at)
        }
    }
}

// Whatever the limits, one driver could do it all, without setting out before their shift.
pub spec fn Day.is_possible(self, stops: Stops) -> Bool {
  @has_no_clash(stops, @journeys)
    and (every i in 0..@duties.size { @hours.start <= @sets_out(stops, i) })
    and every journey in @journeys { @hours.start <= journey.leaves }
}

// The driver is driving, or is on their way to a piece, even one that was taken back.
pub spec fn Day.is_working(self, stops: Stops, minute: Int) -> Bool {
  (any i, duty in @duties {
    @sets_out(stops, i) <= minute < duty.from.at or any span in duty.driving { span.has(minute) }
  }) or any journey in @journeys { journey.leaves <= minute < journey.to.at }
}

pub spec fn Day.keeps_to(self, garage: Garage) -> Bool {
  opaque

  if @duties.is_empty() and @journeys.is_empty() { return true }
  (allowed, stops) = (garage.limits, garage.stops)
  end = min(@hours.end, @hours.start + allowed.max_shift_minutes)
  (if @hours.last_end is some(last_end) { @hours.start - last_end >= allowed.min_rest_minutes })
    and (every i in 0..@duties.size {
      @hours.start <= @sets_out(stops, i) and @is_done_by(stops, i) <= end
    })
    and (every journey in @journeys { @hours.start <= journey.leaves and journey.to.at <= end })
    and @has_no_clash(stops, @journeys)
    and @driving_minutes() <= allowed.max_driving_minutes
    and allowed.has_breaks(minute => @is_working(stops, minute))
}

// The driver needn't have left for this duty yet, and hasn't set out for anything that comes after
// it.
pub spec fn Day.can_reach(self, stops: Stops, now: Int, duty: Duty) -> Bool {
  done = @duties.count(held => held.from.at <= duty.from.at)
  now <= @last_minute_to_leave(stops, done, duty.from)
    and (done == @duties.size or now <= @sets_out(stops, done))
    and every journey in @journeys { journey.to.at <= duty.from.at }
}

// ## A day as stints

spec fn Day.counts_duty_as(self, stops: Stops, position: Int, stint: Stint) -> Bool {
  0 <= position < @duties.size
    and stint.leaves == @sets_out(stops, position)
    and stint.on_bus.start == @duties[position].from.at
    and stint.on_bus.end == @duties[position].to.at
    and stint.driving == @duties[position].driving
    and stint.back_by == @is_done_by(stops, position)
}

spec fn Journey.is_counted_as(self, stint: Stint) -> Bool {
  stint.leaves == @leaves
    and stint.on_bus.start == @to.at
    and stint.on_bus.end == @to.at
    and stint.driving.is_empty()
    and stint.back_by == @to.at
}

// Each duty and each of these journeys has a stint, and there are no others.
spec fn Day.is_counted_as(self, stops: Stops, journeys: [Journey], stints: [Stint]) -> Bool {
  stints.size == @duties.size + journeys.size
    and (every i in 0..@duties.size {
      any stint in stints { @counts_duty_as(stops, i, stint) }
    })
    and (every journey in journeys {
      any stint in stints { journey.is_counted_as(stint) }
    })
    and every stint in stints {
      (any i in 0..@duties.size { @counts_duty_as(stops, i, stint) })
        or any journey in journeys { journey.is_counted_as(stint) }
    }
}
