// The rules on the record of work that was given by name.
part of state

inline fn keeps_record(before: State, after: State) -> Bool {
  after.assignments.all_old_rows(before.assignments, _ => false)
}

fn check_record(before: State, after: State, edit tx: Tx, now: Minute) {
  // Drivers accept work for themselves, and that isn't recorded.
  by_name = if access.may_dispatch(tx.role) { legs_given(before, after) } else { [] }
  entries = new_entries(before, after)
  tx.guard_rule(
    "work that's given by name is on the record once, and nothing else is",
    entries.flat_map(entry => legs_recorded(after, entry)).sorted() == by_name.sorted()
      and entries.all(
        entry => entry.at == now and entry.by.id == tx.user_id and after.runs.has(entry.run_id)
      ),
  )
}

// A leg's run and start, and the account of the driver who gets it.
type GivenLeg = (RunId, Minute, Text)

fn legs_given(before: State, after: State) -> List<GivenLeg> {
  var given = List<GivenLeg>()
  _ = after.runs.all_changes(before.runs, (id, old_run, new_run) => {
    run = new_run else return true
    for leg, holder in run.holders {
      if holder is some(shift_id) and holder != (old_run?.holders.get(leg) else none) {
        given.push((id, run.timetable.points[leg].at, after.shift(shift_id).driver_id))
      }
    }

    true
  })

  given
}

fn new_entries(before: State, after: State) -> List<Assignment> {
  var entries = List<Assignment>()
  _ = after.assignments.all_changes(before.assignments, (_, _, new_entry) => {
    if new_entry is some(entry) { entries.push(entry) }
    true
  })

  entries
}

fn legs_recorded(state: State, entry: Assignment) -> List<GivenLeg> {
  run = state.runs.get(entry.run_id) else return []
  starts = run.timetable.points.filter(point => entry.from.at <= point.at < entry.to.at)
  starts.map(point => (entry.run_id, point.at, entry.driver.id))
}
