// The rules that every change to the tables has to follow. Each subject has a file in rules/.
part of state

pub State is saved_state.Stored {
  keeps_members = true

  // A request that leaves the board as it was isn't its last change.
  fn add_to_change(before: State, edit after: State, edit _tx: Tx) {
    if not has_same_board(before, after) { after.changed_at = after.request_minute }
  }

  // This runs after every change, whichever route made it. If a rule is broken, nothing is saved.
  fn rules(before: State, after: State, edit tx: Tx) {
    // A new table won't compile until it's listed here.
    State {
      limits: _,
      stops: _,
      runs: _,
      shifts: _,
      assignments: _,
      changed_at: _,
      request_minute: now,
    } = after

    // These are proved of every route. For that, each `proved require` has to be in this function,
    // and each `keeps_` function has to be `inline`.
    kept_setup =
      tx.keeps_rule("only a dispatcher sets up the garage", keeps_setup(before, after, tx.role))
    proved require kept_setup

    kept_stops = tx.keeps_rule("a stop is never removed", keeps_stops(before, after))
    proved require kept_stops

    kept_timetables = tx.keeps_rule(
      "only a dispatcher posts or cancels a run, and its timetable never changes",
      keeps_timetables(before, after, tx.role),
    )
    proved require kept_timetables

    kept_shifts = tx.keeps_rule(
      "a shift is never removed, moved or given to another driver",
      keeps_shifts(before, after),
    )
    proved require kept_shifts

    kept_ends = tx.keeps_rule(
      "only its driver extends a shift, while on duty and up to the longest shift",
      keeps_ends(before, after, now, tx.user_id),
    )
    proved require kept_ends

    kept_rotation = tx.keeps_rule(
      "the rotation stays as it is when a shift's end moves",
      keeps_rotation(before, after),
    )
    proved require kept_rotation

    kept_record = tx.keeps_rule(
      "an entry on the record is never changed or removed",
      keeps_record(before, after),
    )
    proved require kept_record

    // The rest are only checked.
    check_clock(before, after, edit tx, now)
    check_roles(edit tx)
    check_shifts(before, after, edit tx, now)
    changed = ChangedDays(before, after, now)
    check_work(before, after, edit tx, now, changed)
    check_travel(before, after, edit tx, now, changed)
    check_record(before, after, edit tx, now)
  }
}
