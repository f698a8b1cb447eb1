// The stored data, and the rules that every change to it has to follow.
import server/saved_state { Tx }
import server/store
import ./access
import ./stops { Stop }

pub type State { pub stops: store.Table<Text, Stop> = store.Table() }
pub State is store.Tables

pub const database = saved_state.Database<State>.new()

pub State is saved_state.Stored {
  keeps_members = true

  // This runs after every change, whichever route made it. If a rule is broken, nothing is saved.
  fn rules(before: State, after: State, edit tx: Tx) {
    // A new table won't compile until it's listed here.
    State { stops: _ } = after

    tx.guard_rule(
      "only a dispatcher sets up the garage",
      access.may_dispatch(tx.role) or has_same_setup(before, after),
    )

    tx.guard_rule(
      "a stop is never removed",
      after.stops.all_changes(before.stops, (_, _, stop) => stop is not none),
    )
  }
}

fn has_same_setup(before: State, after: State) -> Bool {
  after.stops.all_changes(before.stops, (_, _, _) => false)
}
