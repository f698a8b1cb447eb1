// What callers are shown.
import json { Json }
import time { Timestamp }
import ./minutes { Minute }
import ./run { Piece, Run, RunId, ShiftId }
import ./state { State }
import ./timetable { Point, Trip }

pub data PointView is Json { stop: Text, at: Timestamp }

fn point_view(point: Point) -> PointView {
  PointView { stop: point.stop, at: minutes.timestamp(point.at) }
}

pub data TripView is Json { name: Text, from: PointView, to: PointView }

fn trip_view(trip: Trip) -> TripView {
  TripView { name: trip.name, from: point_view(trip.from), to: point_view(trip.to) }
}

pub data PieceView is Json { from: PointView, to: PointView }

fn piece_view(piece: Piece) -> PieceView {
  PieceView { from: point_view(piece.from), to: point_view(piece.to) }
}

pub data RunView is Json {
  id: RunId,
  name: Text,
  trips: List<TripView>,
  handovers: List<PointView>,
  pieces: List<PieceView>,
}

pub fn run_view(id: RunId, run: Run) -> RunView {
  points = run.timetable.points
  RunView {
    id,
    name: run.name,
    trips: run.timetable.trips.map(trip_view),
    handovers: points[1..points.size - 1].map(point_view),
    pieces: run.pieces().map(piece_view),
  }
}

pub data DriverView is Json { id: Text, name: Text }

pub data DayView { driver: DriverView, is_on_duty: Bool, from: Timestamp, until: Timestamp }
pub DayView is Json { writes_null = true }

pub fn day_view(state: State, now: Minute, id: ShiftId) -> DayView {
  shift = state.shift(id)
  DayView {
    driver: DriverView { id: shift.driver_id, name: shift.driver_name },
    is_on_duty: shift.is_on_duty(now),
    from: minutes.timestamp(shift.hours.start),
    until: minutes.timestamp(shift.hours.end),
  }
}
