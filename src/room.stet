// The search for a piece that fits into a driver's day. `Day.has_room_for` has the last word, but
// goes through the whole day each time. This has to agree with it, in a few steps for each piece.
import ./day { Day, Duty, Garage }
import ./limits { Limits, spells_of_work }
import ./minutes { Minute, Span }
import ./stops { garage_stop, travel_minutes }
import ./stretch { Stretch }
import ./timetable { Legs, Point, Timetable }

// What a day leaves for one more piece. `spells` is its work, in order.
pub type Room {
  day: read Day,
  garage: read Garage,
  now: Minute,
  spells: List<Span>,
  driving_left: Int,
}

pub fn Room.new(day: Day, garage: Garage, now: Minute) -> Room {
  stints = day.stints(garage.stops)
  driving_left = garage.limits.max_driving_minutes - stints.sum(stint => stint.driving_minutes())
  Room { day, garage, now, spells: spells_of_work(stints), driving_left }
}

// The piece of one run that starts at the first point where the driver can take over, and goes as
// far as they can, without a long layover at either end. `is_free` says which legs it may have.
pub fn Room.first_piece(self, run_id: Str, timetable: Timetable, is_free: [Bool]) -> Legs? {
  legs = each_leg(run_id, timetable, 0, is_free.size)
  for from in 0..legs.size {
    count = is_free[from..].find(false) else (legs.size - from)
    to = @furthest_end(legs[from..from + count], allows_long_layover: false) else continue
    return Legs { from, to }
  }

  none
}

// The longest piece that starts with the first of these legs, and has no others.
pub fn Room.longest_piece(self, run_id: Str, timetable: Timetable, within: Legs) -> Legs? {
  claim if result is some(piece) { piece.from == within.from and piece.to <= within.to }

  legs = each_leg(run_id, timetable, within.from, within.to)
  to = try @furthest_end(legs, allows_long_layover: true)
  Legs { from: within.from, to }
}

fn each_leg(run_id: Str, timetable: Timetable, from: Size, to: Size) -> List<Duty> {
  List.filled_by(to - from, i => Duty(run_id, timetable, Legs { from: from + i, to: from + i + 1 }))
}

// A piece, as its legs are added. `stretch` takes in the day's earlier work, and `layover` is the
// minutes of the legs at its end that have no driving.
type Draft { stretch: Stretch, driving: Int = 0, layover: Int = 0 }

fn Draft.add(edit self, limits: Limits, leg: Duty) {
  for span in leg.driving {
    @stretch.add(limits, span.start, span.end)
    @driving += span.length()
  }

  @layover = if leg.driving.is_empty() { @layover + leg.to.at - leg.from.at } else { 0 }
}

fn Draft.is_all_layover(self) -> Bool { @driving == 0 }

// A layover is long if it lasts as long as a break.
fn Draft.ends_in_long_layover(self, limits: Limits) -> Bool { @layover >= limits.min_break_minutes }

// The last point at which the driver could leave these legs, having started with the first. A
// longer piece may fit where a shorter one doesn't, by ending nearer the garage.
fn Room.furthest_end(self, legs: [Duty], allows_long_layover: Bool) -> Size? {
  first = try legs.first()
  var draft = Draft { stretch: try @stretch_on_reaching(first) }, furthest: Size? = none
  next = @next_after(first)
  for leg in legs {
    draft.add(@garage.limits, leg)
    if @is_too_much_work(draft) { break }
    if not allows_long_layover and draft.ends_in_long_layover(@garage.limits) {
      if draft.is_all_layover() { break }  // Every piece from here would begin with it.
      continue
    }

    if draft.is_all_layover() or not @can_get_back_from(leg.to) { continue }
    if next is some(later) and not @can_go_on_to(later, leg.to, draft.stretch) { continue }
    furthest = leg.legs.to
  }

  furthest
}

// The driver's work since their last break when they reach this leg, or none if they can't start
// it.
fn Room.stretch_on_reaching(self, first: Duty) -> Stretch? {
  (limits, stops) = (@garage.limits, @garage.stops)
  if not limits.is_rested(@day.hours) { return none }
  (leaves, free_from) = (@day.departure_for_new(stops, first), @free_from(first))
  if @day.last_chance(stops, first) < @now or leaves < free_from { return none }

  var stretch = Stretch {}
  for spell in @spells {
    if spell.end <= free_from { stretch.add(limits, spell.start, spell.end) }
  }

  stretch.add(limits, leaves, first.from.at)
  stretch
}

// No more legs can mend this.
fn Room.is_too_much_work(self, draft: Draft) -> Bool {
  draft.stretch.is_too_long or draft.driving > @driving_left
}

fn Room.can_get_back_from(self, end: Point) -> Bool {
  end.at + travel_minutes(@garage.stops, end.stop, garage_stop)
    <= @garage.limits.latest_return(@day.hours)
}

// Where the driver's next duty starts, and their work from there up to a break.
type NextWork { start: read Point, stretch: Stretch }

fn Room.next_after(self, first: Duty) -> NextWork? {
  from self

  next = try @day.duties.first_where(held => first.from.at < held.from.at)
  NextWork { start: next.from, stretch: @first_stretch_from(next.from.at) }
}

// Whether a driver who ends a piece here is in time for their next duty, and still gets a break.
fn Room.can_go_on_to(self, next: NextWork, end: Point, stretch: Stretch) -> Bool {
  moves_on = next.start.at - travel_minutes(@garage.stops, end.stop, next.start.stop)
  var onward = copy stretch
  onward.add(@garage.limits, moves_on, next.start.at)
  onward.add(@garage.limits, next.stretch.start, next.stretch.end)
  end.at <= moves_on and not onward.is_too_long
}

// When the driver is done with all that has to come before this duty.
fn Room.free_from(self, duty: Duty) -> Minute {
  previous = @day.duties.last_where(held => held.from.at <= duty.from.at)
  arrives = @day.journeys.max_by(journey => journey.to.at)?.to.at else @day.hours.start
  max(arrives, previous?.to.at else @day.hours.start)
}

// The day's work from this minute up to its next break. A piece can't bear on any after that.
fn Room.first_stretch_from(self, minute: Minute) -> Stretch {
  var stretch = Stretch {}
  for spell in @spells {
    if spell.start < minute { continue }
    if not stretch.is_empty() and stretch.has_break_before(@garage.limits, spell.start) { break }
    stretch.add(@garage.limits, spell.start, spell.end)
  }

  stretch
}
