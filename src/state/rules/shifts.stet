// The rules on when a shift starts and ends.
part of state

inline fn keeps_shifts(before: State, after: State) -> Bool {
  after.shifts.all_changes(before.shifts, (_, old_shift, new_shift) => {
    was = old_shift else return true
    shift = new_shift else return false
    shift.driver_id == was.driver_id and Hours { ..shift.hours, end: was.hours.end } == was.hours
  })
}

inline fn keeps_ends(before: State, after: State, now: Minute, user_id: Str) -> Bool {
  after.shifts.all_changes(before.shifts, (_, old_shift, new_shift) => {
    (some(was), some(shift)) = (old_shift, new_shift) else return true
    shift.hours.end <= was.hours.end
      or (was.driver_id == user_id
        and was.is_on_duty(now)
        and shift.hours.end - was.hours.start <= before.limits.max_shift_minutes)
  })
}

inline fn keeps_rotation(before: State, after: State) -> Bool {
  after.shifts.all_changes(before.shifts, (_, was, shift) => {
    was is none or was?.hours.end == shift?.hours.end
  }) or after.shifts.all_changes(before.shifts, (_, was, shift) => was?.turn == shift?.turn)
}

fn check_shifts(before: State, after: State, edit tx: Tx, now: Minute) {
  tx.guard_rule(
    "a driver signs in only for themselves, and only after their rest",
    after.shifts.all_changes(before.shifts, (_, old_shift, new_shift) => {
      (none, some(shift)) = (old_shift, new_shift) else return true
      shift.driver_id == tx.user_id and follows_rest(before, shift)
    }),
  )

  tx.guard_rule(
    "an earlier end never takes away a live offer, unless its driver signs off",
    after.shifts.all_changes(before.shifts, (_, old_shift, new_shift) => {
      (some(was), some(shift)) = (old_shift, new_shift) else return true
      offer = before.live_offer(now, was) else return true
      was.hours.end <= shift.hours.end
        or shift.is_signed_off
        or (shift.unlapsed_offer(now) is some(kept)
          and Offer { ..kept, answer_by: offer.answer_by } == offer)
    }),
  )
}

fn follows_rest(before: State, shift: Shift) -> Bool {
  last_end = before.latest_shift(shift.driver_id).map(id => before.shift(id).rest_start())
  shift.hours.last_end == last_end and before.limits.is_rested(shift.hours)
}
