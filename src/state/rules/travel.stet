// The rules on getting a driver to their work, and back to the garage.
part of state

fn check_travel(before: State, after: State, edit tx: Tx, now: Minute, changed: ChangedDays) {
  (garage, old_stops) = (changed.garage, before.garage().stops)
  tx.guard_rule("a journey that has begun always stands", changed.days.all(((id, day)) => {
    if not before.shifts.has(id) { return true }
    stints = day.stints(garage.stops)
    before.day(now, id).journeys_begun(old_stops).all(journey => counts_journey(stints, journey))
  }))

  tx.guard_rule(
    "rest never starts before a driver could get back from their last stop",
    (changed.ids + changed_rests(before, after, now)).all(id => {
      leaves = soonest_start_back(before, old_stops, now, id)
      after.day(now, id).way_back(garage.stops, leaves).end <= after.shift(id).rest_start()
    }),
  )

  tx.guard_rule(
    "a later end doesn't bring back a driver who has left for the garage",
    after.shifts.all_changes(before.shifts, (id, old_shift, new_shift) => {
      (some(was), some(shift)) = (old_shift, new_shift) else return true
      shift.hours.end <= was.hours.end
        or shift.rest_start() <= was.rest_start()
        or soonest_start_back(before, old_stops, now, id) == now
    }),
  )

  tx.guard_rule(
    "nobody gets or keeps work that they should already have left for",
    changed.days.all(((id, day)) => {
      begun = if before.shifts.has(id) { duties_begun(before.day(now, id), old_stops) } else { [] }

      duties_begun(day, garage.stops).all(duty => begun.has(duty))
    }),
  )

  tx.guard_rule(
    "an offer lasts only while its driver can reach it and do it",
    changed.days.all(((id, _)) => has_room_for_offer(after, garage, now, id))
      and after.shifts.all_changes(
        before.shifts,
        (id, _, _) => has_room_for_offer(after, garage, now, id),
      ),
  )
}

fn counts_journey(stints: [Stint], journey: Journey) -> Bool {
  stints.any(stint => stint.leaves <= journey.leaves and stint.on_bus.start == journey.to.at)
}

// A driver hasn't yet left for the garage, unless they had to so as to be there when expected.
fn soonest_start_back(before: State, stops: Stops, now: Minute, shift_id: Str) -> Minute {
  shift = before.shifts.get(shift_id) else return now
  min(now, shift.rest_start() - before.day(now, shift_id).way_back(stops, now).length())
}

// The run and the start of each duty that the driver has set out for.
fn duties_begun(day: Day, stops: Stops) -> List<(RunId, Minute)> {
  var begun = List<(RunId, Minute)>()
  for position, duty in day.duties {
    if day.has_set_out_for(stops, position) { begun.push((duty.run_id, duty.from.at)) }
  }

  begun
}

fn has_room_for_offer(state: State, garage: Garage, now: Minute, shift_id: Str) -> Bool {
  shift = state.shifts.get(shift_id) else return true
  offer = shift.unlapsed_offer(now) else return true
  run = state.runs.get(offer.run_id) else return false
  day = state.day(now, shift_id)
  day.has_room_for(garage, offer.answer_by, Duty(offer.run_id, run.timetable, offer.legs))
    and day.way_back(garage.stops, offer.answer_by).end <= shift.rest_start()
}
