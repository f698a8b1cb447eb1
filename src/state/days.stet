// Builds the garage, a driver's day and the board from the tables.
part of state

pub fn State.garage(self) -> Garage {
  claim result.limits == @limits and every name: Text { result.stops.get(name) == @stops.row(name) }

  Garage { limits: @limits, stops: @stops.all().to_map() }
}

// A driver's duties aren't stored, so they can't disagree with the runs.
fn State.duties(self, shift_id: Str) -> List<Duty> {
  claim every id: RunId {
    if @runs.row(id) is some(run) { has_every_leg(result, id, run, shift_id) }
  }

  claim every duty in result {
    @runs.row(duty.run_id) is some(run) and holds(run, shift_id, duty)
  }

  var duties = List<Duty>()
  run_ids = @runs.all_with_key(it => it.holder, shift_id).keys()
  for done, run_id in run_ids {
    invariant every i in 0..done {
      @runs.row(run_ids[i]) is some(run) and has_every_leg(duties, run_ids[i], run, shift_id)
    }

    // Reading the run in place takes half the time of copying it.
    held = @runs.read(run_id, run => duties_on(run_id, run, shift_id))
    duties.append(held else panic("a run that's in use is stored"))
  }

  duties
}

spec fn has_every_leg(duties: [Duty], run_id: Str, run: Run, shift_id: Str) -> Bool {
  every leg, holder in run.holders {
    if holder == shift_id {
      any duty in duties {
        duty.run_id == run_id and duty.legs.from <= leg < duty.legs.to
      }
    }
  }
}

spec fn holds(run: Run, shift_id: Str, duty: Duty) -> Bool {
  duty.follows(run.timetable) and every leg in duty.legs.from..duty.legs.to {
    run.holders.get(leg) is some(holder) and holder == shift_id
  }
}

fn duties_on(run_id: Str, run: Run, shift_id: Str) -> List<Duty> {
  claim has_every_leg(result, run_id, run, shift_id)
  claim every duty in result { duty.run_id == run_id and holds(run, shift_id, duty) }

  var duties = List<Duty>()
  pieces = run.pieces()
  for done, piece in pieces {
    invariant every i in 0..done {
      if pieces[i].holder == shift_id {
        any duty in duties { duty.run_id == run_id and duty.legs == pieces[i].legs }
      }
    }

    if piece.holder == shift_id { duties.push(Duty(run_id, run.timetable, piece.legs)) }
  }

  duties
}

// The day has the shift's hours and journeys, every leg that it holds, and no other work.
pub spec fn State.has_day(self, now: Int, shift_id: Str, day: Day) -> Bool {
  opaque

  shift = @shifts.row(shift_id) else return false
  day.as_of == now
    and day.hours == shift.hours
    and day.journeys == shift.journeys
    and identical(day.departures, shift.departures)
    and day.is_signed_off == shift.is_signed_off
    and day.is_in_order()
    and (every id: RunId {
      if @runs.row(id) is some(run) { has_every_leg(day.duties, id, run, shift_id) }
    })
    and every duty in day.duties {
      @runs.row(duty.run_id) is some(run) and holds(run, shift_id, duty)
    }
}

pub fn State.day(self, now: Minute, shift_id: Str) -> Day {
  claim @has_day(now, shift_id, result)

  var duties = @duties(shift_id)
  duties.sort_by(duty => duty.from.at)
  shift = @shift(shift_id)
  Day {
    as_of: now,
    hours: shift.hours,
    duties,
    journeys: shift.journeys,
    departures: shift.departures,
    is_signed_off: shift.is_signed_off,
  }
}

pub fn State.is_everyone_within_limits(self, now: Minute) -> Bool {
  garage = @garage()
  @unfinished_shifts(now).all(id => @day(now, id).is_within_limits(garage))
}

// Nobody who is on duty is overlooked, and each has their own day.
spec fn State.are_on_duty(self, now: Int, drivers: [Standby]) -> Bool {
  (every id: ShiftId {
    if @shifts.row(id) is some(shift) and not shift.is_signed_off and now < shift.hours.end {
      any driver in drivers { driver.id == id }
    }
  }) and every driver in drivers { @has_driver(now, driver) }
}

spec fn State.has_driver(self, now: Int, driver: Standby) -> Bool {
  opaque

  @shifts.row(driver.id) is some(shift)
    and identical(driver.shift, shift)
    and @has_day(now, driver.id, driver.day)
}

fn State.drivers_on_duty(self, now: Minute) -> List<Standby> {
  claim @are_on_duty(now, result)

  var drivers = List<Standby>()
  ids = @unfinished_shifts(now)
  for done, id in ids {
    invariant every driver in drivers { @has_driver(now, driver) }
    invariant every i in 0..done {
      if @shifts.row(ids[i]) is some(row) and not row.is_signed_off and now < row.hours.end {
        any driver in drivers { driver.id == ids[i] }
      }
    }

    shift = @shift(id)
    if shift.is_on_duty(now) { drivers.push(Standby { id, shift, day: @day(now, id) }) }
  }

  drivers
}

pub fn State.board(self, now: Minute) -> Board {
  claim result.now == now and result.garage == @garage() and @are_on_duty(now, result.drivers)
  claim every i in 1..result.drivers.size {
    result.drivers[i - 1].shift.turn <= result.drivers[i].shift.turn
  }

  var drivers = @drivers_on_duty(now)
  drivers.sort_by(driver => driver.shift.turn)
  Board { now, garage: @garage(), drivers, runs: @unfinished_runs(now) }
}

// The board, if all that has happened since is that the driver at this position was given work and
// went to the back of the rotation. This saves building everyone else's day again.
pub fn State.board_after_work(self, take board: Board, position: Size) -> Board {
  id = board.drivers.remove(position).id
  board.drivers.push(Standby { id, shift: @shift(id), day: @day(board.now, id) })
  board.runs = @unfinished_runs(board.now)
  board
}

fn State.unfinished_runs(self, now: Minute) -> List<Posted> {
  var runs =
    @runs.all_by(it => it.end).after(now).map(row => Posted { id: row.key(), run: row.value() })
  runs.sort_by(posted => (posted.run.timetable.span().start, posted.id[..]))
  runs
}
