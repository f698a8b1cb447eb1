// The rules that every change to the tables has to follow.
part of state

pub State is saved_state.Stored {
  keeps_members = true

  // A request that leaves the board as it was isn't its last change.
  fn add_to_change(before: State, edit after: State, edit _tx: Tx) {
    if not has_same_board(before, after) { after.changed_at = after.writing_at }
  }

  // This runs after every change, whichever route made it. If a rule is broken, nothing is saved.
  fn rules(before: State, after: State, edit tx: Tx) {
    // A new table won't compile until it's listed here.
    State {
      limits: _,
      stops: _,
      runs: _,
      shifts: _,
      assignments: _,
      changed_at: _,
      writing_at: now,
    } = after

    // `tx.now` may be up to a minute from what the clock showed.
    tx.guard_rule(
      "a change to the board goes by the clock, unless that's just behind the last change",
      has_same_board(before, after)
        or [-1m, 0m, 1m].any(off => now == before.minute_at(tx.now + off)),
    )

    kept_setup = tx.keeps_rule(
      "only a dispatcher sets up the garage",
      access.may_dispatch(tx.role) or has_same_setup(before, after),
    )

    proved require kept_setup

    tx.guard_rule(
      "only the manager adds a dispatcher",
      tx.members.new_roles().all(given => access.may_give_role(tx.role, given.role)),
    )

    kept_stops = tx.keeps_rule(
      "a stop is never removed",
      after.stops.all_changes(before.stops, (_, _, stop) => stop is not none),
    )

    proved require kept_stops

    kept_timetables = tx.keeps_rule(
      "only a dispatcher posts or cancels a run, and its timetable never changes",
      after.runs.all_changes(before.runs, (_, old_run, new_run) => match (old_run, new_run) {
        (some(was), some(run)) => run.timetable == was.timetable
        else => access.may_dispatch(tx.role)
      }),
    )

    proved require kept_timetables

    tx.guard_rule(
      "a driver signs in only for themselves, and only after their rest",
      after.shifts.all_changes(before.shifts, (_, old_shift, new_shift) => {
        (none, some(shift)) = (old_shift, new_shift) else return true
        shift.driver_id == tx.user_id and follows_rest(before, shift)
      }),
    )

    kept_shifts = tx.keeps_rule(
      "a shift is never removed, moved or given to another driver",
      after.shifts.all_changes(before.shifts, (_, old_shift, new_shift) => {
        was = old_shift else return true
        shift = new_shift else return false
        shift.driver_id == was.driver_id
          and Hours { ..shift.hours, end: was.hours.end } == was.hours
      }),
    )

    proved require kept_shifts

    kept_ends = tx.keeps_rule(
      "only its driver extends a shift, while on duty and up to the longest shift",
      after.shifts.all_changes(before.shifts, (_, old_shift, new_shift) => {
        (some(was), some(shift)) = (old_shift, new_shift) else return true
        shift.hours.end <= was.hours.end
          or (was.driver_id == tx.user_id
            and was.is_on_duty(now)
            and shift.hours.end - was.hours.start <= before.limits.max_shift_minutes)
      }),
    )

    proved require kept_ends

    kept_rotation = tx.keeps_rule(
      "the rotation stays as it is when a shift's end moves",
      after.shifts.all_changes(before.shifts, (_, was, shift) => {
        was is none or was?.hours.end == shift?.hours.end
      }) or after.shifts.all_changes(before.shifts, (_, was, shift) => was?.turn == shift?.turn),
    )

    proved require kept_rotation

    tx.guard_rule(
      "an earlier end never takes away a live offer, unless its driver signs off",
      after.shifts.all_changes(before.shifts, (_, old_shift, new_shift) => {
        (some(was), some(shift)) = (old_shift, new_shift) else return true
        offer = before.pending_offer(now, was) else return true
        was.hours.end <= shift.hours.end
          or shift.is_signed_off
          or (shift.live_offer(now) is some(kept)
            and Offer { ..kept, answer_by: offer.answer_by } == offer)
      }),
    )

    kept_record = tx.keeps_rule(
      "an entry on the record is never changed or removed",
      after.assignments.all_old_rows(before.assignments, _ => false),
    )

    proved require kept_record

    garage = after.garage()
    changed_ids = changed_days(before, after, now)
    changed = changed_ids.map(id => (id, after.day(now, id)))
    tx.guard_rule(
      "nobody is assigned beyond the limits",
      changed.all(((_, day)) => day.is_within_limits(garage)),
    )

    tx.guard_rule(
      "a run is cut only when no available driver can take it whole",
      after.runs.all_changes(before.runs, (id, old_run, new_run) => {
        (some(was), some(run)) = (old_run, new_run) else return true
        is_first_cut = was.pieces().size == 1 and run.pieces().size > 1
        not is_first_cut or not before.board(now).has_driver_for_whole(Posted { id, run: was })
      }),
    )

    tx.guard_rule(
      "who drove a leg that has begun never changes",
      after.runs.all_changes(before.runs, (_, old_run, new_run) => {
        was = old_run else return true
        every leg, holder in was.holders {
          now <= was.timetable.points[leg].at or holder == (new_run?.holders.get(leg) else none)
        }
      }),
    )

    tx.guard_rule(
      "work is never given to a second driver",
      after.runs.all_changes(before.runs, (_, old_run, new_run) => {
        (some(was), some(run)) = (old_run, new_run) else return true
        every leg, holder in was.holders {
          holder is none or run.holders[leg] is none or run.holders[leg] == holder
        }
      }),
    )

    old_stops = before.garage().stops
    tx.guard_rule("a journey that has begun always stands", changed.all(((id, day)) => {
      if not before.shifts.has(id) { return true }
      stints = day.stints(garage.stops)
      before.day(now, id)
        .journeys_begun(old_stops, now)
        .all(journey => counts_journey(stints, journey))
    }))

    tx.guard_rule(
      "rest never starts before a driver could get back from their last stop",
      (changed_ids + changed_rests(before, after, now)).all(id => {
        leaves = soonest_start_back(before, old_stops, now, id)
        after.day(now, id).way_back(garage.stops, leaves).end <= after.shift(id).rest_start()
      }),
    )

    tx.guard_rule(
      "a later end doesn't bring back a driver who has left for the garage",
      after.shifts.all_changes(before.shifts, (id, old_shift, new_shift) => {
        (some(was), some(shift)) = (old_shift, new_shift) else return true
        shift.hours.end <= was.hours.end
          or shift.rest_start() <= was.rest_start()
          or soonest_start_back(before, old_stops, now, id) == now
      }),
    )

    tx.guard_rule(
      "nobody gets or keeps work that they should already have left for",
      changed.all(((id, day)) => {
        begun = if before.shifts.has(id) {
          duties_begun(before.day(now, id), old_stops, now)
        } else {
          []
        }

        duties_begun(day, garage.stops, now).all(duty => begun.has(duty))
      }),
    )

    tx.guard_rule(
      "an offer lasts only while its driver can reach it and do it",
      changed.all(((id, _)) => has_room_for_offer(after, garage, now, id))
        and after.shifts.all_changes(
          before.shifts,
          (id, _, _) => has_room_for_offer(after, garage, now, id),
        ),
    )

    // Drivers accept work for themselves, and that isn't recorded.
    by_name = if access.may_dispatch(tx.role) { legs_given(before, after) } else { [] }
    entries = new_entries(before, after)
    tx.guard_rule(
      "work that's given by name is on the record once, and nothing else is",
      entries.flat_map(entry => legs_recorded(after, entry)).sorted() == by_name.sorted()
        and entries.all(
          entry => entry.at == now and entry.by.id == tx.user_id and after.runs.has(entry.run_id)
        ),
    )
  }
}

// A leg's run and start, and the account of the driver who gets it.
type GivenLeg = (RunId, Minute, Text)

fn legs_given(before: State, after: State) -> List<GivenLeg> {
  var given = List<GivenLeg>()
  _ = after.runs.all_changes(before.runs, (id, old_run, new_run) => {
    run = new_run else return true
    for leg, holder in run.holders {
      if holder is some(shift_id) and holder != (old_run?.holders.get(leg) else none) {
        given.push((id, run.timetable.points[leg].at, after.shift(shift_id).driver_id))
      }
    }

    true
  })

  given
}

fn new_entries(before: State, after: State) -> List<Assignment> {
  var entries = List<Assignment>()
  _ = after.assignments.all_changes(before.assignments, (_, _, new_entry) => {
    if new_entry is some(entry) { entries.push(entry) }
    true
  })

  entries
}

fn legs_recorded(state: State, entry: Assignment) -> List<GivenLeg> {
  run = state.runs.get(entry.run_id) else return []
  starts = run.timetable.points.filter(point => entry.from.at <= point.at < entry.to.at)
  starts.map(point => (entry.run_id, point.at, entry.driver.id))
}

// The run and the start of each duty that the driver has set out for.
fn duties_begun(day: Day, stops: Stops, now: Minute) -> List<(RunId, Minute)> {
  var begun = List<(RunId, Minute)>()
  for position, duty in day.duties {
    if day.has_set_out_for(stops, now, position) { begun.push((duty.run_id, duty.from.at)) }
  }

  begun
}

fn has_room_for_offer(state: State, garage: Garage, now: Minute, shift_id: Str) -> Bool {
  shift = state.shifts.get(shift_id) else return true
  offer = shift.live_offer(now) else return true
  run = state.runs.get(offer.run_id) else return false
  day = state.day(now, shift_id)
  day.has_room_for(garage, offer.answer_by, Duty(offer.run_id, run.timetable, offer.legs))
    and day.way_back(garage.stops, offer.answer_by).end <= shift.rest_start()
}

// A driver hasn't yet left for the garage, unless they had to so as to be there when expected.
fn soonest_start_back(before: State, stops: Stops, now: Minute, shift_id: Str) -> Minute {
  shift = before.shifts.get(shift_id) else return now
  min(now, shift.rest_start() - before.day(now, shift_id).way_back(stops, now).length())
}

fn has_same_setup(before: State, after: State) -> Bool {
  after.limits == before.limits and after.stops.all_changes(before.stops, (_, _, _) => false)
}

fn has_same_board(before: State, after: State) -> Bool {
  has_same_setup(before, after)
    and after.runs.all_changes(before.runs, (_, _, _) => false)
    and after.shifts.all_changes(before.shifts, (_, _, _) => false)
    and after.assignments.all_changes(before.assignments, (_, _, _) => false)
}

fn follows_rest(before: State, shift: Shift) -> Bool {
  last_end = before.latest_shift(shift.driver_id).map(id => before.shift(id).rest_start())
  shift.hours.last_end == last_end and before.limits.is_rested(shift.hours)
}

fn counts_journey(stints: [Stint], journey: Journey) -> Bool {
  stints.any(stint => stint.leaves <= journey.leaves and stint.on_bus.start == journey.to.at)
}

// The shifts whose days a change bears on. For new limits or travel times, that's every one that
// hasn't ended.
fn changed_days(before: State, after: State, now: Minute) -> List<ShiftId> {
  var changed = Set<ShiftId>()
  if not has_same_setup(before, after) { changed.extend(after.unfinished_shifts(now)) }
  _ = after.shifts.all_changes(before.shifts, (id, old_shift, new_shift) => {
    if new_shift is some(shift) and not (old_shift is some(was) and shift.has_same_day(was)) {
      changed.add(id)
    }

    true
  })

  _ = after.runs.all_changes(before.runs, (_, old_run, new_run) => {
    changed.add_all(changed_holders(old_run, new_run))
    true
  })

  changed.keys()
}

// The shifts whose rest a change moves, or should move if their way back has changed.
fn changed_rests(before: State, after: State, now: Minute) -> List<ShiftId> {
  var changed = if has_same_setup(before, after) { [] } else { before.shifts_before_rest(now) }
  _ = after.shifts.all_changes(before.shifts, (id, old_shift, new_shift) => {
    if new_shift is some(shift) and old_shift?.rest_start() != shift.rest_start() {
      changed.push_unique(id)
    }

    true
  })

  changed
}

// Those who gained or lost a leg. Losing one can break a limit too, as when it was the driver's
// ride to their next piece.
fn changed_holders(old_run: Run?, new_run: Run?) -> Set<ShiftId> {
  (were, are) = (old_run?.holders else [], new_run?.holders else [])
  var changed = Set<ShiftId>()
  for leg in 0..max(were.size, are.size) {
    (old_holder, new_holder) = (were.get(leg) else none, are.get(leg) else none)
    if old_holder != new_holder {
      changed.extend([old_holder, new_holder].filter_map(id => id))
    }
  }

  changed
}
