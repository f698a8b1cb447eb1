// Finds what a change bears on, so that the rules only have to look at that.
part of state

fn has_same_setup(before: State, after: State) -> Bool {
  after.limits == before.limits and after.stops.all_changes(before.stops, (_, _, _) => false)
}

fn has_same_board(before: State, after: State) -> Bool {
  has_same_setup(before, after)
    and after.runs.all_changes(before.runs, (_, _, _) => false)
    and after.shifts.all_changes(before.shifts, (_, _, _) => false)
    and after.assignments.all_changes(before.assignments, (_, _, _) => false)
}

// The days that a change bears on, and the garage, as they are after it. Several rules need these,
// and they're slow to build.
type ChangedDays { garage: Garage, ids: List<ShiftId>, days: List<(ShiftId, Day)> }

fn ChangedDays.new(before: State, after: State, now: Minute) -> ChangedDays {
  ids = changed_days(before, after, now)
  days = ids.map(id => (id, after.day(now, id)))
  ChangedDays { garage: after.garage(), ids, days }
}

// The shifts whose days a change bears on. For new limits or travel times, that's every one that
// hasn't ended.
fn changed_days(before: State, after: State, now: Minute) -> List<ShiftId> {
  var changed = Set<ShiftId>()
  if not has_same_setup(before, after) { changed.extend(after.unfinished_shifts(now)) }
  _ = after.shifts.all_changes(before.shifts, (id, old_shift, new_shift) => {
    if new_shift is some(shift) and not (old_shift is some(was) and shift.has_same_day(was)) {
      changed.add(id)
    }

    true
  })

  _ = after.runs.all_changes(before.runs, (_, old_run, new_run) => {
    changed.add_all(changed_holders(old_run, new_run))
    true
  })

  changed.keys()
}

// The shifts whose rest a change moves, or should move if their way back has changed.
fn changed_rests(before: State, after: State, now: Minute) -> List<ShiftId> {
  var changed = if has_same_setup(before, after) { [] } else { before.shifts_before_rest(now) }
  _ = after.shifts.all_changes(before.shifts, (id, old_shift, new_shift) => {
    if new_shift is some(shift) and old_shift?.rest_start() != shift.rest_start() {
      changed.push_unique(id)
    }

    true
  })

  changed
}

// Those who gained or lost a leg. Losing one can break a limit too, as when it was the driver's
// ride to their next piece.
fn changed_holders(old_run: Run?, new_run: Run?) -> Set<ShiftId> {
  (were, are) = (old_run?.holders else [], new_run?.holders else [])
  var changed = Set<ShiftId>()
  for leg in 0..max(were.size, are.size) {
    (old_holder, new_holder) = (were.get(leg) else none, are.get(leg) else none)
    if old_holder != new_holder {
      changed.extend([old_holder, new_holder].filter_map(id => id))
    }
  }

  changed
}
