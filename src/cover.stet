// Who could be given a run's work by name, and why not. Nothing here changes anything.
import ./board { Board, Posted, Standby }
import ./refusal { Refusal }
import ./room { Room }
import ./timetable { Legs }

// One run on the board. Whether it has to stay whole depends on every driver, so that's only worked
// out once.
pub type Cover { board: read Board, posted: read Posted, must_stay_whole: Bool }
  claim @must_stay_whole == @board.could_go_whole(@posted)

pub fn Cover.new(board: Board, posted: Posted) -> Cover {
  Cover { board, posted, must_stay_whole: board.has_driver_for_whole(posted) }
}

// The first reason that the driver can't be given these legs, if there is one.
pub fn Cover.refusal(self, driver: Standby, legs: Legs) -> Refusal? {
  spec holders = @posted.run.holders
  spec stops = @board.garage.stops
  spec is_open = legs.to <= holders.size
    and every leg in legs.from..legs.to { holders[leg] is none }
  claim if not is_open {
    result == :work_taken
  } else if driver.shift.has_left(driver.day, stops, @board.now)
      or not driver.day.can_reach(stops, @board.now, @posted.duty(legs))
      or not driver.day.plus_afresh(@posted.duty(legs)).is_possible(stops) {
    result == :cannot_reach
  } else if not driver.day.plus_afresh(@posted.duty(legs)).keeps_to(@board.garage) {
    result == :over_limits
  } else if legs != @posted.whole() and @board.could_go_whole(@posted) {
    result == :can_go_whole
  } else {
    result is none
  }

  // Unless the driver turned the run down or set out for these legs before, they can be given just
  // what they could accept.
  claim if is_open
      and not driver.shift.declined.has(@posted.id)
      and not driver.day.departures.has((@posted.id, @posted.duty(legs).from.at)) {
    (result is none) == @board.is_fair_to_give(driver, @posted, legs)
  }

  (now, garage) = (@board.now, @board.garage)
  if not @posted.run.is_open(legs) { return :work_taken }

  duty = @posted.duty(legs)
  day = driver.day.plus_afresh(duty)
  if @board.has_left_for_garage(driver)
      or not driver.day.is_in_reach(garage.stops, now, duty)
      or day.has_clash(garage.stops) {
    return :cannot_reach
  }

  if not day.is_within_limits(garage) { return :over_limits }
  if @must_stay_whole and legs != @posted.whole() { :can_go_whole } else { none }
}

// The longest piece that the driver can be given, of those that start with these legs and go no
// further.
pub fn Cover.longest(self, driver: Standby, within: Legs) -> Legs? {
  claim if result is some(piece) {
    piece.from == within.from and piece.to <= within.to and @refusal(driver, piece) is none
  }

  legs = if @must_stay_whole { within } else { try @longest_that_fits(driver, within) }
  if @refusal(driver, legs) is none { legs } else { none }
}

fn Cover.longest_that_fits(self, driver: Standby, within: Legs) -> Legs? {
  (run, from) = (@posted.run, within.from)
  count =
    run.holders[from..within.to].find_where(holder => holder is not none) else (within.to - from)
  if count == 0 { return none }
  room = Room(driver.day, @board.garage, @board.now)
  room.longest_piece(@posted.id, run.timetable, Legs { from, to: from + count })
}

// The position of whoever loses out if the driver at this position is given these legs.
pub fn Cover.passed_over(self, position: Size, legs: Legs) -> Size? {
  (now, drivers) = (@board.now, @board.drivers)
  for other, driver in drivers {
    offer = driver.shift.unlapsed_offer(now) else continue
    if other != position and offer.run_id == @posted.id and offer.legs.overlaps(legs) {
      return other
    }
  }

  drivers[..position].find_where(ahead => {
    ahead.shift.standing(now) is :ready and @board.can_take(ahead, @posted, legs)
  })
}
