// What a run's bus does, and where its drivers can change over.
import error
import time { Timestamp }
import server/store
import ./minutes { Minute, Span, are_in_order }
import ./stops { Name }

const max_run_minutes = 24 * 60
const max_trips = 100
const max_handovers = 48

// A stop, at a time when the bus is there.
pub data Point { stop: Name, at: Minute }

pub data Trip { name: Name, from: Point, to: Point }

// `points` is the run's start, each handover, and its end. The part of a run from one point to the
// next is a *leg*, which is the least that a driver can be given.
pub type Timetable { pub readonly trips: List<Trip>, pub readonly points: List<Point> }
  claim @points.size >= 2
  // allow(slow-guard): a run has at most `max_handovers` handovers.
  claim every j in 0..@points.size {
    every i in 0..j { @points[i].at < @points[j].at }
  }

  claim every trip in @trips { trip.from.at < trip.to.at }
  claim every i in 1..@trips.size { @trips[i - 1].to.at <= @trips[i].from.at }

  // So every minute of a trip is in some leg.
  claim every trip in @trips {
    @points[0].at <= trip.from.at and trip.to.at <= @points[@points.size - 1].at
  }

pub Timetable is store.Row

// The legs between two of a timetable's points, which are given by their positions.
pub data Legs { from: Size, to: Size } where from < to

pub fn Legs.overlaps(self, other: Legs) -> Bool { @from < other.to and other.from < @to }

pub table Fault          | message: error.Sentence {
  no_trips               | "A run needs at least one trip."
  too_large              | "A run can have at most 100 trips and 48 handovers."
  trip_ends_too_soon     | "Each trip has to arrive after it departs."
  trips_overlap          | "Each trip has to depart once the one before it has arrived."
  trips_not_joined       | "Each trip has to depart from the stop where the one before it arrived."
  run_too_long           | "A run can't last more than 24 hours."
  handovers_out_of_order | "Handovers have to be in order, after the run's start and before its end."
  handover_misses_bus    | "A handover between trips has to be at the stop where the bus waits."
}

pub fn Timetable.new(take trips: List<Trip>, handovers: [Point]) -> Timetable {
  claim if succeeds {
    result.trips == old trips
      and result.points
        == [result.trips[0].from] + handovers + [result.trips[result.trips.size - 1].to]
  }

  if trips.is_empty() { fail Fault.no_trips }
  if trips.size > max_trips or handovers.size > max_handovers { fail Fault.too_large }
  check_trips(trips)
  proof trips_never_overlap(trips)
  var points: List<Point> = [trips[0].from]
  points.extend(handovers)
  points.push(trips[trips.size - 1].to)

  if not is_in_order(points) { fail Fault.handovers_out_of_order }
  if points[points.size - 1].at - points[0].at > max_run_minutes { fail Fault.run_too_long }
  if handovers.any(handover => misses_bus(handover, trips)) { fail Fault.handover_misses_bus }
  Timetable { trips, points }
}

spec fn follow_one_another(trips: [Trip]) -> Bool {
  (every trip in trips { trip.from.at < trip.to.at })
    and every i in 1..trips.size { trips[i - 1].to.at <= trips[i].from.at }
}

proof fn trips_never_overlap(trips: [Trip]) {
  require follow_one_another(trips)
  claim every j in 0..trips.size {
    every i in 0..j { trips[i].to.at <= trips[j].from.at }
  }

  if trips.size > 1 { trips_never_overlap(trips[..trips.size - 1]) }
}

fn check_trips(trips: [Trip]) {
  claim if succeeds { follow_one_another(trips) }

  for i, trip in trips {
    if trip.to.at <= trip.from.at { fail Fault.trip_ends_too_soon }
    if i == 0 { continue }
    if trip.from.at < trips[i - 1].to.at { fail Fault.trips_overlap }
    if trip.from.stop != trips[i - 1].to.stop { fail Fault.trips_not_joined }
  }
}

fn is_in_order(points: [Point]) -> Bool {
  every j in 0..points.size {
    every i in 0..j { points[i].at < points[j].at }
  }
}

// Trips don't list the stops on their way, so a handover during one is taken on trust.
fn misses_bus(handover: Point, trips: [Trip]) -> Bool {
  next = trips.first_where(trip => handover.at < trip.to.at) else return true
  is_waiting = handover.at <= next.from.at
  is_waiting and handover.stop != next.from.stop
}

pub fn Timetable.whole(self) -> Legs {
  claim result.to < @points.size
    and every point in @points { @points[result.from].at <= point.at <= @points[result.to].at }

  Legs { from: 0, to: @points.size - 1 }
}

// The legs between two times, which are the run's start and end by default. There are none unless
// both are times of its points, and the bus is on a trip at some time between them.
pub fn Timetable.piece(self, from: Timestamp?, to: Timestamp?) -> Legs? {
  first = if from is some(time) { try @point_at(time) } else { @whole().from }
  last = if to is some(time) { try @point_at(time) } else { @whole().to }
  if last <= first { return none }
  legs = Legs { from: first, to: last }
  if @driving(legs).is_empty() { none } else { legs }
}

fn Timetable.point_at(self, time: Timestamp) -> Size? {
  @points.find_where(point => minutes.timestamp(point.at) == time)
}

pub fn Timetable.span_of(self, legs: Legs) -> Span {
  Span { start: @points[legs.from].at, end: @points[legs.to].at }
}

pub fn Timetable.span(self) -> Span { @span_of(@whole()) }

pub fn Trip.span(self) -> Span { Span { start: @from.at, end: @to.at } }

// When the bus is on a trip during these legs. The rest of their time is layover.
pub fn Timetable.driving(self, legs: Legs) -> List<Span> {
  require legs.to < @points.size
  claim every minute: Int {
    (any span in result { span.has(minute) })
      == (@points[legs.from].at <= minute < @points[legs.to].at
        and any trip in @trips { trip.from.at <= minute < trip.to.at })
  }

  // No minute is counted twice.
  claim are_in_order(result)
  claim every span in result {
    @points[legs.from].at <= span.start and span.end <= @points[legs.to].at
  }

  on_bus = @span_of(legs)
  var driving = List<Span>()
  for at, trip in @trips {
    invariant every span in driving { at > 0 and span.end <= @trips[at - 1].to.at }

    if trip.span().overlap(on_bus) is some(part) { driving.push(part) }
  }

  driving
}
