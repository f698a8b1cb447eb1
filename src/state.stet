// The stored data, and the rules that every change to it has to follow.
import server/saved_state { Tx }
import server/store
import ./access
import ./limits { Limits, usual_limits }
import ./run { Run, RunId }
import ./stops { Stop }

pub data RunIndexes { end: store.Index<Int> }

pub RunIndexes is store.Indexes<RunId, Run> {
  fn add_keys(edit self, _id: RunId, run: Run) { @end.add(run.timetable.span().end) }
}

pub type State {
  pub limits: Limits = usual_limits,
  pub stops: store.Table<Text, Stop> = store.Table(),
  pub runs: store.Table<RunId, Run, store.InMemory, RunIndexes> = store.Table(),
}

pub State is store.Tables

pub const database = saved_state.Database<State>.new()

pub State is saved_state.Stored {
  keeps_members = true

  // This runs after every change, whichever route made it. If a rule is broken, nothing is saved.
  fn rules(before: State, after: State, edit tx: Tx) {
    // A new table won't compile until it's listed here.
    State { limits: _, stops: _, runs: _ } = after

    tx.guard_rule(
      "only a dispatcher sets up the garage",
      access.may_dispatch(tx.role) or has_same_setup(before, after),
    )

    tx.guard_rule(
      "a stop is never removed",
      after.stops.all_changes(before.stops, (_, _, stop) => stop is not none),
    )

    tx.guard_rule(
      "only a dispatcher posts or cancels a run, and its timetable never changes",
      after.runs.all_changes(before.runs, (_, old_run, new_run) => match (old_run, new_run) {
        (some(was), some(run)) => run.timetable == was.timetable
        else => access.may_dispatch(tx.role)
      }),
    )
  }
}

fn has_same_setup(before: State, after: State) -> Bool {
  after.limits == before.limits and after.stops.all_changes(before.stops, (_, _, _) => false)
}
