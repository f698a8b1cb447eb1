// What callers are shown.
import json { Json }
import time { Timestamp }
import ./assignment { Assignment, Person }
import ./day { Day, Duty }
import ./minutes { Minute }
import ./run { Piece, Run, RunId, ShiftId }
import ./shift { Offer, Shift, Standing }
import ./state { State }
import ./stops { Stops }
import ./timetable { Point, Trip }

pub data PointView is Json { stop: Text, at: Timestamp }

fn point_view(point: Point) -> PointView {
  PointView { stop: point.stop, at: minutes.timestamp(point.at) }
}

pub data TripView is Json { name: Text, from: PointView, to: PointView }

pub fn trip_view(trip: Trip) -> TripView {
  TripView { name: trip.name, from: point_view(trip.from), to: point_view(trip.to) }
}

pub data PersonView is Json { id: Text, name: Text }

fn person_view(person: Person) -> PersonView { PersonView { id: person.id, name: person.name } }

pub fn driver_view(shift: Shift) -> PersonView { person_view(shift.driver()) }

pub data PieceView { from: PointView, to: PointView, driver: PersonView? }
pub PieceView is Json { writes_null = true }

fn piece_view(state: State, piece: Piece) -> PieceView {
  PieceView {
    from: point_view(piece.from),
    to: point_view(piece.to),
    driver: piece.holder.map(id => driver_view(state.shift(id))),
  }
}

pub data RunView is Json {
  id: RunId,
  name: Text,
  trips: List<TripView>,
  handovers: List<PointView>,
  pieces: List<PieceView>,
}

pub fn run_view(state: State, id: RunId, run: Run) -> RunView {
  points = run.timetable.points
  RunView {
    id,
    name: run.name,
    trips: run.timetable.trips.map(trip_view),
    handovers: points[1..points.size - 1].map(point_view),
    pieces: run.pieces().map(piece => piece_view(state, piece)),
  }
}

// A piece, as its driver sees it.
pub data WorkView is Json {
  run_id: RunId,
  run_name: Text,
  is_whole_run: Bool,
  leave_by: Timestamp,
  from: PointView,
  to: PointView,
  driving_minutes: Int,
}

pub fn work_view(state: State, duty: Duty, leaves: Minute) -> WorkView {
  run = state.run(duty.run_id)
  WorkView {
    run_id: duty.run_id,
    run_name: run.name,
    is_whole_run: duty.legs == run.timetable.whole(),
    leave_by: minutes.timestamp(leaves),
    from: point_view(duty.from),
    to: point_view(duty.to),
    driving_minutes: duty.driving.sum(span => span.length()),
  }
}

pub data OfferView is Json { id: Text, answer_by: Timestamp, work: WorkView }

fn offer_view(state: State, stops: Stops, day: Day, offer: Offer) -> OfferView {
  duty = Duty(offer.run_id, state.run(offer.run_id).timetable, offer.legs)
  OfferView {
    id: offer.id,
    answer_by: minutes.timestamp(offer.answer_by),
    work: work_view(state, duty, day.departure_for_new(stops, duty)),
  }
}

pub data DayView {
  driver: PersonView,
  standing: Standing,
  from: Timestamp,
  until: Timestamp,
  driving_minutes: Int,
  work: List<WorkView>,
  offer: OfferView?,
}

pub DayView is Json { writes_null = true }

pub fn day_view(state: State, now: Minute, id: ShiftId) -> DayView {
  day_view_with(state, state.garage().stops, now, id)
}

pub fn day_view_with(state: State, stops: Stops, now: Minute, id: ShiftId) -> DayView {
  (shift, day) = (state.shift(id), state.day(now, id))
  work = List.filled_by(
    day.duties.size,
    i => work_view(state, day.duties[i], day.departure_for_held(stops, i)),
  )
  offer = state.live_offer(now, shift).map(open => offer_view(state, stops, day, open))
  DayView {
    driver: driver_view(shift),
    standing: state.standing(now, shift),
    from: minutes.timestamp(shift.hours.start),
    until: minutes.timestamp(shift.hours.end),
    driving_minutes: work.sum(piece => piece.driving_minutes),
    work,
    offer,
  }
}

pub data AssignmentView {
  at: Timestamp,
  by: PersonView,
  driver: PersonView,
  run_id: RunId,
  run_name: Text,
  from: PointView,
  to: PointView,
  passed_over: PersonView?,
}

pub AssignmentView is Json { writes_null = true }

pub fn assignment_view(entry: Assignment) -> AssignmentView {
  AssignmentView {
    at: minutes.timestamp(entry.at),
    by: person_view(entry.by),
    driver: person_view(entry.driver),
    run_id: entry.run_id,
    run_name: entry.run_name,
    from: point_view(entry.from),
    to: point_view(entry.to),
    passed_over: entry.passed_over.map(person_view),
  }
}
