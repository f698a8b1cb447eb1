// A driver's day: the pieces that they hold, and the travel between them. A *departure* is the
// minute when a driver sets out for a piece, which callers see as `leave_by`. When they leave for
// the garage depends on their rest, so that's in shift.stet.
import ./limits {
  Hours, Limits, Stint, are_apart, follow_one_another, is_worked, same_work_same_breaks,
}
import ./minutes { Minute, Span, are_in_order }
import ./run { RunId }
import ./stops { Stops, garage_stop, travel_minutes, travel_time }
import ./stretch { Stretch }
import ./timetable { Legs, Point, Timetable }

part day_glance, day_terms, proofs/day

pub data Garage { limits: Limits, stops: Stops }

// Some legs of a run, as one driver would work them.
pub type Duty {
  pub readonly run_id: RunId,
  pub readonly legs: Legs,
  pub readonly from: Point,
  pub readonly to: Point,
  pub readonly driving: List<Span>,
}
  claim @from.at < @to.at and are_in_order(@driving)
  claim every span in @driving { @from.at <= span.start and span.end <= @to.at }

pub fn Duty.new(run_id: Str, timetable: Timetable, legs: Legs) -> Duty {
  require legs.to < timetable.points.size
  claim result.run_id == run_id and result.legs == legs and result.follows(timetable)

  Duty {
    run_id,
    legs,
    from: timetable.points[legs.from],
    to: timetable.points[legs.to],
    driving: timetable.driving(legs),
  }
}

// The travel to a piece's first stop.
pub data Journey { leaves: Minute, to: Point }

// For a piece that was taken back. Nobody chose to end up there, so the limits don't ask for a way
// back within the shift.
fn Journey.stint(self) -> Stint {
  claim @is_counted_as(result)

  Stint {
    leaves: @leaves,
    on_bus: Span { start: @to.at, end: @to.at },
    driving: [],
    back_by: @to.at,
  }
}

// When a driver set out for a piece whose travel time has since changed, by its run and its start.
pub type Departures = Map<(RunId, Minute), Minute>

// The duties are in order of their starts. The journeys are to pieces that were taken back after
// the driver had set out. A driver waits at the garage until the first duty or journey, and after
// that wherever the last one ended.
//
// `as_of` is the request's minute, and what the driver has set out for, reached or begun goes by
// that. A method only takes another minute to ask what would happen if the driver acted then, as
// when a rule checks that an offer could still be accepted at its deadline.
pub data Day {
  as_of: Minute,
  hours: Hours,
  duties: List<Duty>,
  journeys: List<Journey> = [],
  departures: Departures = Map(),
  is_signed_off: Bool = false,
}

// The duties and the journeys, in order.
pub fn Day.stints(self, stops: Stops) -> List<Stint> {
  claim @is_counted_as(stops, @journeys, result)
  claim result.sum(stint => stint.driving.sum(span => span.end - span.start)) == @driving_minutes()
  claim are_apart(result) == @has_no_clash(stops, @journeys)

  var stints = List.filled_by(@duties.size, i => @stint(stops, i))
  for done, journey in @journeys {
    invariant @is_counted_as(stops, @journeys[..done], stints)
    invariant are_apart(stints) == @has_no_clash(stops, @journeys[..done])

    insert_in_order(edit stints, journey.stint())
  }

  stints
}

fn Day.stint(self, stops: Stops, position: Size) -> Stint {
  require position < @duties.size
  claim @counts_duty_as(stops, position, result)

  duty = @duties[position]
  Stint {
    leaves: @departure_for_held(stops, position),
    on_bus: Span { start: duty.from.at, end: duty.to.at },
    driving: duty.driving,
    back_by: @back_by(stops, duty, position + 1),
  }
}

// The driver may have to go back from a duty for as long as what follows it can be taken back. That
// ends once they begin the duty at the position `next`, or sign off.
fn Day.back_by(self, stops: Stops, duty: Duty, next: Size) -> Int {
  needs_way_back = if @duties.get(next) is some(later) {
    not @is_signed_off and @as_of <= later.from.at
  } else {
    not @is_signed_off or @journeys.all(journey => journey.to.at <= duty.from.at)
  }

  duty.to.at + if needs_way_back { travel_minutes(stops, duty.to.stop, garage_stop) } else { 0 }
}

fn insert_in_order(edit stints: List<Stint>, take added: Stint) {
  claim is_permutation(stints, old stints + [old added])
  claim are_apart(stints)
    == (are_apart(old stints) and every stint in old stints {
      if stint.on_bus.start < (old added).on_bus.start {
        stint.on_bus.end <= (old added).leaves
      } else {
        (old added).on_bus.end <= stint.leaves
      }
    })

  position = stints.find_where(stint => added.on_bus.start <= stint.on_bus.start) else stints.size
  stints.insert(position, added)
}

// When the driver has to set out for the duty at this position, or did if that was earlier or
// they've reached it.
pub fn Day.departure_for_held(self, stops: Stops, position: Size) -> Minute {
  require position < @duties.size
  claim result == @sets_out(stops, position)

  duty = @duties[position]
  @correct_by_record(duty, @latest_departure(stops, position, duty))
}

// The last minute at which the driver could set out for a duty that they don't yet hold.
pub fn Day.departure_for_new(self, stops: Stops, duty: Duty) -> Minute {
  @latest_departure(stops, @position_for(duty), duty)
}

// `last_minute` goes by the current travel times, but the driver may have set out by earlier ones.
fn Day.correct_by_record(self, duty: Duty, last_minute: Minute) -> Minute {
  if @departures.is_empty() { return last_minute }  // This only saves building the key.
  left_at = @departures.get((duty.run_id, duty.from.at)) else return last_minute
  has_reached = duty.from.at <= @as_of
  min(left_at, if has_reached { duty.from.at } else { last_minute })
}

// The travel to the duty at this position, from when the driver sets out.
pub fn Day.journey_to(self, stops: Stops, position: Size) -> Journey {
  require position < @duties.size
  claim result.leaves == @left_at(stops, position) and result.to == @duties[position].from

  duty = @duties[position]
  leaves = @departures.get((duty.run_id, duty.from.at)) else @departure_for_held(stops, position)
  Journey { leaves, to: duty.from }
}

// All the travel that the driver has set out on, whether or not they still hold its piece.
pub fn Day.journeys_begun(self, stops: Stops) -> List<Journey> {
  claim every journey in @journeys {
    if journey.leaves < min(@as_of, journey.to.at) { result.has(journey) }
  }

  claim every i, duty in @duties {
    if @left_at(stops, i) < min(@as_of, duty.from.at) {
      any journey in result {
        journey.leaves == @left_at(stops, i) and journey.to == duty.from
      }
    }
  }

  journeys = @journeys + List.filled_by(@duties.size, i => @journey_to(stops, i))
  journeys.filter(journey => journey.leaves < min(@as_of, journey.to.at))
}

// The last minute to set out for a duty at this position, by the current travel times alone.
fn Day.latest_departure(self, stops: Stops, position: Size, duty: Duty) -> Minute {
  require position <= @duties.size
  claim result == @last_minute_to_leave(stops, position, duty.from)

  if position == 0 {
    return duty.from.at - @travel_to(stops, garage_stop, @hours.start, duty)
  }

  previous = @duties[position - 1].to
  duty.from.at - @travel_to(stops, previous.stop, previous.at, duty)
}

// The minutes that it takes to get to a duty, from a stop or from wherever a later journey ended.
fn Day.travel_to(self, stops: Stops, first_stop: Str, free_from: Minute, duty: Duty) -> Size {
  claim result
    == travel_time(stops, @stop_since(first_stop, free_from, duty.from.at), duty.from.stop)

  var stop = first_stop, since = free_from
  spec var latest: Int? = none
  for at, journey in @journeys {
    invariant every i in 0..at { not (since < @journeys[i].to.at <= duty.from.at) }
    invariant match latest {
      none => stop == first_stop and since == free_from
      some(found) => 0 <= found < at
        and stop == @journeys[found].to.stop
        and since == @journeys[found].to.at
        and free_from < since <= duty.from.at
        and every i in 0..found { @journeys[i].to.at != since }
    }

    spec latest = if since < journey.to.at <= duty.from.at { at } else { latest }
    if since < journey.to.at <= duty.from.at { (stop, since) = (journey.to.stop, journey.to.at) }
  }

  travel_minutes(stops, stop, duty.from.stop)
}

// Where the board last sent the driver, and when they get there.
pub fn Day.last_place(self) -> Point {
  claim @ends_at(result)

  ends = @duties.map(duty => duty.to) + @journeys.map(journey => journey.to)
  ends.max_by(end => end.at) else Point { stop: garage_stop, at: @hours.start }
}

// The soonest that the driver could be at the garage, if they don't leave before this minute.
pub spec fn Day.back_at(self, stops: Stops, leaves: Int) -> Int {
  max(leaves, @last_place().at) + travel_time(stops, @last_place().stop, garage_stop)
}

// The driver's travel to the garage, if they leave as soon as they can from this minute on.
pub fn Day.way_back(self, stops: Stops, not_before: Minute) -> Span {
  claim result.start == max(not_before, @last_place().at)
    and result.end == @back_at(stops, not_before)

  place = @last_place()
  start = max(not_before, place.at)
  Span { start, end: start + travel_minutes(stops, place.stop, garage_stop) }
}

pub fn Day.is_within_limits(self, garage: Garage) -> Bool {
  claim result == @keeps_to(garage)

  stints = @stints(garage.stops)
  proof stints_stand_for_day(self, garage, stints)
  garage.limits.allow(@hours, stints)
}

// Whether the driver would have two things to do at once, or one before their shift.
pub fn Day.has_clash(self, stops: Stops) -> Bool {
  claim result == not @is_possible(stops)

  not follow_one_another(@stints(stops), @hours.start)
}

fn Day.position_for(self, duty: Duty) -> Size {
  @duties.count(held => held.from.at <= duty.from.at)
}

pub fn Day.plus(self, take duty: Duty) -> Day {
  spec earlier = @duties.count(held => held.from.at <= (old duty).from.at)
  claim result.duties == @duties[..earlier] + [old duty] + @duties[earlier..]
  claim identical(result, Day { ..self, duties: result.duties })
  claim if @is_in_order() { result.is_in_order() }

  var day = copy self
  day.duties.insert(@position_for(duty), duty)
  day
}

// A driver may be given a duty by name that they set out for before, and lost. That travel is now
// one of their journeys, so the record of when they left no longer goes with the duty.
pub fn Day.plus_afresh(self, duty: Duty) -> Day {
  spec key = (duty.run_id, duty.from.at)
  claim identical(result, Day { ..@plus(duty), departures: result.departures })
  claim every other: (RunId, Minute) {
    result.departures.get(other) == if other == key { none } else { @departures.get(other) }
  }

  claim if not @departures.has(key) { identical(result, @plus(duty)) }

  var day = @plus(duty)
  _ = day.departures.swap_remove((duty.run_id, duty.from.at))
  day
}

// Whether the driver is already on their way to the duty at this position.
pub fn Day.has_set_out_for(self, stops: Stops, position: Size) -> Bool {
  claim result == (@sets_out(stops, position) < @as_of)

  @departure_for_held(stops, position) < @as_of
}

// Whether new travel times would make the driver late for a duty that they haven't yet reached.
pub fn Day.is_made_late(self, old_stops: Stops, new_stops: Stops) -> Bool {
  claim if not result {
    every i, duty in @duties {
      if @as_of < duty.from.at
          and @is_in_time_for(old_stops, i, min(@as_of, @left_at(old_stops, i))) {
        @is_in_time_for(new_stops, i, min(@as_of, @left_at(old_stops, i)))
      }
    }
  }

  // A driver who has arrived, or who would still be in time, never counts as late.
  claim if result {
    any i, duty in @duties {
      (@as_of < duty.from.at or @as_of <= @left_at(old_stops, i))
        and not @is_in_time_for(new_stops, i, min(@as_of, @left_at(old_stops, i)))
    }
  }

  for position, duty in @duties {
    leaves = @journey_to(old_stops, position).leaves
    has_arrived = leaves < @as_of and duty.from.at <= @as_of
    last_minute = @latest_departure(new_stops, position, duty)
    is_longer = last_minute < @latest_departure(old_stops, position, duty)
    if is_longer and not has_arrived and last_minute < min(leaves, @as_of) { return true }
  }

  false
}

// The last minute at which the driver could take on a duty. After that they're too late for it, or
// on their way to the one that would follow it.
pub fn Day.last_chance(self, stops: Stops, duty: Duty) -> Minute {
  claim every minute: Int {
    @can_reach(stops, minute, duty)
      == (minute <= result and every journey in @journeys { journey.to.at <= duty.from.at })
  }

  (position, leaves) = (@position_for(duty), @departure_for_new(stops, duty))
  if position < @duties.size { min(leaves, @departure_for_held(stops, position)) } else { leaves }
}

pub fn Day.is_in_reach(self, stops: Stops, taken_at: Minute, duty: Duty) -> Bool {
  claim result == @can_reach(stops, taken_at, duty)

  taken_at <= @last_chance(stops, duty) and @journeys.all(journey => journey.to.at <= duty.from.at)
}

// Whether the driver could reach a duty that they took on at this minute, and keep to the limits.
pub fn Day.has_room_for(self, garage: Garage, taken_at: Minute, duty: Duty) -> Bool {
  claim if result {
    @can_reach(garage.stops, taken_at, duty) and @plus(duty).keeps_to(garage)
  }

  // Nobody is turned away for any other reason.
  claim if @can_reach(garage.stops, taken_at, duty) and @plus(duty).keeps_to(garage) { result }

  // The first two only save time.
  taken_at <= duty.from.at
    and not @rules_out_at_a_glance(garage, duty)
    and @is_in_reach(garage.stops, taken_at, duty)
    and @plus(duty).is_within_limits(garage)
}

// The first point at which the driver can stop doing a duty that follows this day's others. If
// they're on the bus, that's the next handover that they can get back from in time.
pub fn Day.first_relief(self, garage: Garage, duty: Duty, timetable: Timetable) -> Size {
  claim duty.legs.from <= result <= duty.legs.to
  claim (result == duty.legs.from) == (@as_of <= duty.from.at)
  claim if duty.legs.from < result < duty.legs.to {
    @as_of <= timetable.points[result].at
      and @plus(Duty(duty.run_id, timetable, Legs { from: duty.legs.from, to: result }))
        .keeps_to(garage)
  }

  if @as_of <= duty.from.at { return duty.legs.from }
  for to in duty.legs.from + 1..duty.legs.to {
    driven = Duty(duty.run_id, timetable, Legs { from: duty.legs.from, to })
    if @as_of <= driven.to.at and @plus(driven).is_within_limits(garage) { return to }
  }

  duty.legs.to
}
