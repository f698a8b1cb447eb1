// The board, which shows 24 hours of runs, drivers' days, trips that have no driver, and work that
// was given by name.
import json { Json }
import time { Timestamp }
import server/http { Request, SignedIn }
import server/verbs { Verbs }
import ./minutes { Minute, Span, WholeMinute }
import ./run { Run, RunId, gaps_in }
import ./state { database, State }
import ./views { AssignmentView, DayView, RunView, TripView }

const shown_minutes = 24 * 60

pub fn add_routes(edit router: http.Router<Text>) { router.read("GET /board", show) }

data Wanted is http.Query { from: WholeMinute? }

pub data GapView is Json { from: Timestamp, until: Timestamp }
pub data UnservedView is Json { run_id: RunId, run_name: Text, trip: TripView, gaps: List<GapView> }

pub data BoardView is Json {
  from: Timestamp,
  drivers: List<DayView>,
  runs: List<RunView>,
  unserved_trips: List<UnservedView>,
  assignments: List<AssignmentView>,
}

fn show(_: SignedIn<Text>, request: Request, wanted: Wanted) -> BoardView {
  clock = Clock.now()
  database.read(request, state => {
    now = state.minute_at(clock)
    board_view(state, now, wanted.from.map(minutes.of) else now)
  })
}

pub fn board_view(state: State, now: Minute, from: Minute) -> BoardView {
  runs = runs_shown(state, from)
  BoardView {
    from: minutes.timestamp(from),
    drivers: days_shown(state, now, from),
    runs: runs.map(((id, run)) => views.run_view(state, id, run)),
    unserved_trips: unserved_trips(runs, from),
    assignments: assignments_shown(state, from),
  }
}

fn runs_shown(state: State, from: Minute) -> List<(RunId, Run)> {
  var runs = List<(RunId, Run)>()
  for row in state.runs.all_by(it => it.end).after(from) {
    run = row.value()
    if run.timetable.span().start < from + shown_minutes { runs.push((row.key(), run)) }
  }

  runs.sort_by(((id, run)) => (run.timetable.span().start, id[..]))
  runs
}

// Drivers who are on duty come first, in the order of the rotation.
fn days_shown(state: State, now: Minute, from: Minute) -> List<DayView> {
  var shifts = state.unfinished_shifts(from).map(id => (id, state.shift(id)))
  shifts.retain(((_, shift)) => shift.hours.start < from + shown_minutes)
  shifts.sort_by(((_, shift)) => (not shift.is_on_duty(now), shift.turn))
  stops = state.garage().stops
  shifts.map(((id, _)) => views.day_view_with(state, stops, now, id))
}

// In order of departure. An offer doesn't count as cover until it's accepted.
fn unserved_trips(runs: [(RunId, Run)], from: Minute) -> List<UnservedView> {
  var unserved = List<UnservedView>()
  for (run_id, run) in runs {
    pieces = run.pieces()
    for trip in run.timetable.trips {
      gaps = gaps_in(trip, pieces)
      if not gaps.any(gap => from < gap.end) { continue }
      unserved.push(UnservedView {
        run_id,
        run_name: run.name,
        trip: views.trip_view(trip),
        gaps: gaps.map(gap_view),
      })
    }
  }

  unserved.sort_by(each => each.trip.from.at.moment())
  unserved
}

fn gap_view(gap: Span) -> GapView {
  GapView { from: minutes.timestamp(gap.start), until: minutes.timestamp(gap.end) }
}

// In the order that they were made.
fn assignments_shown(state: State, from: Minute) -> List<AssignmentView> {
  var entries = state.assignments.all_by(it => it.end).after(from).to_list()
  entries.retain(((_, entry)) => entry.from.at < from + shown_minutes)
  entries.sort_by(((number, _)) => number)
  entries.map(((_, entry)) => views.assignment_view(entry))
}
