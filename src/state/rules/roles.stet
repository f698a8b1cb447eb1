// The rules on who may change the garage, the runs and the accounts, and on what nobody may.
part of state

inline fn keeps_setup(before: State, after: State, role: Int) -> Bool {
  access.may_dispatch(role) or has_same_setup(before, after)
}

inline fn keeps_stops(before: State, after: State) -> Bool {
  after.stops.all_changes(before.stops, (_, _, stop) => stop is not none)
}

inline fn keeps_timetables(before: State, after: State, role: Int) -> Bool {
  after.runs.all_changes(before.runs, (_, old_run, new_run) => match (old_run, new_run) {
    (some(was), some(run)) => run.timetable == was.timetable
    else => access.may_dispatch(role)
  })
}

fn check_roles(edit tx: Tx) {
  tx.guard_rule(
    "only the manager adds a dispatcher",
    tx.members.new_roles().all(given => access.may_give_role(tx.role, given.role)),
  )
}
