// Each thing that a dispatcher or a driver can do, as a change to the State. A refusal may come
// after an edit, so these have to run in a transaction.
import ./minutes { Minute }
import ./refusal { refuse }
import ./run { Run, RunId }
import ./state { State }
import ./stops

const max_unfinished_runs = 300

pub fn post_run(edit state: State, now: Minute, id: RunId, take run: Run) {
  span = run.timetable.span()
  if span.end <= now { refuse(:run_is_over) }
  for point in run.timetable.points {
    if point.stop != stops.garage and not state.stops.has(point.stop) { refuse(:unknown_stop) }
  }

  for row in state.runs.all_by(it => it.end).after(span.start) {
    other = row.value()
    if other.name == run.name and other.timetable.span().start < span.end {
      refuse(:already_posted)
    }
  }

  if state.runs.all_by(it => it.end).after(now).count() >= max_unfinished_runs {
    refuse(:too_many_runs)
  }

  state.runs.insert(id, run)
}
