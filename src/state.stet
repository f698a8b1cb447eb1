// The stored tables, and how to look up and edit their rows.
import server/saved_state { Tx }
import server/store
import ./access
import ./assignment { Assignment, AssignmentIndexes }
import ./board { Board, Posted, Standby }
import ./day { Day, Duty, Garage, Journey }
import ./limits { Hours, Limits, Stint, usual_limits }
import ./minutes { Minute }
import ./run { Run, RunId, ShiftId }
import ./shift { Offer, Shift, Standing }
import ./stops { Stop, Stops }
import ./timetable { Legs }

part state/clock, state/days, state/rules
part state/rules/changes, state/rules/clock, state/rules/record, state/rules/roles
part state/rules/shifts, state/rules/travel, state/rules/work

pub data RunIndexes { end: store.Index<Int>, holder: store.Index<ShiftId> }

pub RunIndexes is store.Indexes<RunId, Run> {
  fn add_keys(edit self, _id: RunId, run: Run) {
    claim every end: Int {
      @end.has(end) == ((old @end).has(end) or end == run.timetable.span().end)
    }

    claim every id: ShiftId {
      @holder.has(id) == ((old @holder).has(id) or run.holders.has(id))
    }

    @end.add(run.timetable.span().end)
    shift_ids = run.shift_ids()
    for done, shift_id in shift_ids {
      invariant every id: ShiftId {
        @holder.has(id) == ((old @holder).has(id) or shift_ids[..done].has(id))
      }

      @holder.add(shift_id)
    }
  }
}

pub data ShiftIndexes {
  end: store.Index<Int>,
  rest_start: store.Index<Int>,
  driver_and_start: store.Index<(Text, Int)>,
}

pub ShiftIndexes is store.Indexes<ShiftId, Shift> {
  fn add_keys(edit self, _id: ShiftId, shift: Shift) {
    @end.add(shift.hours.end)
    @rest_start.add(shift.rest_start())
    @driver_and_start.add_unique((shift.driver_id, shift.hours.start))
  }
}

pub type State {
  pub limits: Limits = usual_limits,
  pub stops: store.Table<Text, Stop> = store.Table(),
  pub runs: store.Table<RunId, Run, store.InMemory, RunIndexes> = store.Table(),
  pub shifts: store.Table<ShiftId, Shift, store.InMemory, ShiftIndexes> = store.Table(),

  // These are numbered from 0, in the order that they were made.
  pub assignments: store.Table<Int, Assignment, store.InMemory, AssignmentIndexes> = store.Table(),

  pub changed_at: Minute = 0,  // the minute of the last change to any of the above

  // This isn't part of the board. The store hands `State.rules` only the state and its own time, so
  // `begin_change` leaves the request's minute here for them. It's saved because every field is,
  // but means nothing once that request is over.
  pub request_minute: Minute = 0,
}

pub State is store.Tables { request_minute as "writing_at" }

pub const database = saved_state.Database<State>.new()

pub fn State.shift(self, id: Str) -> Shift {
  @shifts.get(id) else panic("no shift is ever removed")
}

pub fn State.edit_shift(edit self, id: Str, change: fn(edit Shift)) {
  if not @shifts.update(id, change) { panic("no shift is ever removed") }
}

pub fn State.run(self, id: Str) -> Run { @runs.get(id) else panic("a run that's in use is stored") }

pub fn State.set_holder(edit self, run_id: Str, legs: Legs, holder: ShiftId?) {
  if not @runs.update(run_id, run => run.set_holder(legs, holder)) {
    panic("a run that's in use is stored")
  }
}

pub fn State.latest_shift(self, driver_id: Str) -> ShiftId? {
  claim if result is some(id) {
    @shifts.row(id) is some(shift) and shift.driver_id == driver_id
  }

  @shifts.all_by(it => it.driver_and_start).under(driver_id).reversed().limit(1).keys().first()
}

pub fn State.current_shift(self, now: Minute, driver_id: Str) -> ShiftId? {
  id = try @latest_shift(driver_id)
  if @shift(id).is_on_duty(now) { id } else { none }
}

// A lapsed offer is kept even if its run is canceled, and the clock may then be set back to before
// it lapsed. Its driver is still `away`.
pub fn State.standing(self, now: Minute, shift: Shift) -> Standing {
  if shift.unlapsed_offer(now) is some(offer) and not @runs.has(offer.run_id) { return :away }
  shift.standing(now)
}

// The offer that a driver is deciding about, whose run is sure to be stored.
pub fn State.live_offer(self, now: Minute, shift: Shift) -> Offer? {
  if @standing(now, shift) is :deciding { shift.offer } else { none }
}

pub fn State.unfinished_shifts(self, now: Minute) -> List<ShiftId> {
  claim every id: ShiftId {
    result.has(id) == (@shifts.row(id) is some(shift) and now < shift.hours.end)
  }

  @shifts.all_by(it => it.end).after(now).keys()
}

// Those that haven't ended, and those whose driver is still on the way back.
pub fn State.shifts_before_rest(self, now: Minute) -> List<ShiftId> {
  claim every id: ShiftId {
    result.has(id) == (@shifts.row(id) is some(shift) and now < shift.rest_start())
  }

  @shifts.all_by(it => it.rest_start).after(now).keys()
}
