// The garage at one minute, and who should be offered what. Nothing here changes anything.
import ./day { Day, Duty, Garage }
import ./minutes { Minute, Span, fit_between }
import ./room { Room }
import ./run { Run, RunId, ShiftId }
import ./shift { Offer, Shift }
import ./stops { Stops, garage_stop, travel_time }
import ./timetable { Legs }

const offer_minutes = 5

// Time for one offer to lapse, and for the next driver to ask again.
const urgent_minutes = 2 * offer_minutes

pub data Standby { id: ShiftId, shift: Shift, day: Day }
pub data Posted { id: RunId, run: Run }

// `drivers` are those on duty, in the order of the rotation. `runs` are those that haven't ended,
// in the order of their starts.
pub data Board { now: Minute, garage: Garage, drivers: List<Standby>, runs: List<Posted> }

// `driver` and `run` are positions in the board's lists.
pub data Proposal { driver: Size, run: Size, legs: Legs }

pub fn Posted.whole(self) -> Legs { @run.timetable.whole() }
pub fn Posted.duty(self, legs: Legs) -> Duty { Duty(@id, @run.timetable, legs) }

// The legs are open and weren't turned down. The driver hasn't left for the garage, and can reach
// them and keep to the limits.
pub spec fn Board.could_work(self, driver: Standby, posted: Posted, legs: Legs) -> Bool {
  opaque

  legs.to <= posted.run.holders.size
    and (every leg in legs.from..legs.to { posted.run.holders[leg] is none })
    and not driver.shift.declined.has(posted.id)
    and not driver.shift.has_left(driver.day, @garage.stops, @now)
    and driver.day.can_reach(@garage.stops, @now, posted.duty(legs))
    and driver.day.plus(posted.duty(legs)).keeps_to(@garage)
}

pub spec fn Board.could_go_whole(self, posted: Posted) -> Bool {
  any driver in @drivers {
    driver.shift.is_available(@now) and @could_work(driver, posted, posted.whole())
  }
}

// The same, of just these drivers.
spec fn Board.could_go_whole_to(self, takers: [Standby], posted: Posted) -> Bool {
  any driver in takers {
    driver.shift.is_available(@now) and @could_work(driver, posted, posted.whole())
  }
}

pub fn Board.can_take(self, driver: Standby, posted: Posted, legs: Legs) -> Bool {
  claim result == @could_work(driver, posted, legs)

  posted.run.is_open(legs) and @can_do(driver, posted.duty(legs))
}

// The same for legs that are open. A loop over the drivers only has to work out their duty once.
fn Board.can_do(self, driver: Standby, duty: Duty) -> Bool {
  not driver.shift.declined.has(duty.run_id)
    and driver.day.has_room_for(@garage, @now, duty)
    and not @has_left_for_garage(driver)
}

pub fn Board.has_left_for_garage(self, driver: Standby) -> Bool {
  driver.shift.has_left_for_garage(driver.day, @garage.stops, @now)
}

pub fn Board.has_driver_for_whole(self, posted: Posted) -> Bool {
  claim result == @could_go_whole(posted)

  @can_go_whole_to(@drivers, posted)
}

// A driver who is deciding about other work still counts, since they may turn that down.
fn Board.can_go_whole_to(self, takers: [Standby], posted: Posted) -> Bool {
  claim result == @could_go_whole_to(takers, posted)

  if not posted.run.is_open(posted.whole()) { return false }
  duty = posted.duty(posted.whole())
  takers.any(driver => driver.shift.standing(@now) is :ready | :deciding and @can_do(driver, duty))
}

// However the limits are worded, a short run is never cut while an idle driver has time for it.
pub proof fn idle_driver_keeps_run_whole(board: Board, driver: Standby, posted: Posted) {
  spec points = posted.run.timetable.points
  spec (first, last) = (points[0], points[points.size - 1])
  spec (hours, limits) = (driver.day.hours, board.garage.limits)
  spec leaves = first.at - travel_time(board.garage.stops, garage_stop, first.stop)
  spec back_by = last.at + travel_time(board.garage.stops, last.stop, garage_stop)

  require any other in board.drivers { identical(other, driver) }
  require driver.shift.is_available(board.now), not driver.shift.declined.has(posted.id)
  require driver.shift.late_return is none
  require driver.day.duties.is_empty(),
    driver.day.journeys.is_empty(),
    driver.day.departures.is_empty()
  require if hours.last_end is some(last_end) { hours.start - last_end >= limits.min_rest_minutes }
  require every holder in posted.run.holders { holder is none }
  require hours.start <= board.now <= leaves,
    back_by <= hours.end <= hours.start + limits.max_shift_minutes
  require last.at - leaves <= min(limits.max_minutes_without_break, limits.max_driving_minutes)

  claim if driver.day.plus(posted.duty(posted.whole())) returns _
      and driver.day.last_place() returns _ {
    board.could_go_whole(posted)
  }

  if posted.duty(posted.whole()) returns duty {
    fit_between(duty.driving, first.at, last.at)
    if driver.day.plus(duty) returns day and driver.day.last_place() returns _ {
      prove day.duties.size == 1 and day.duties[0] == duty
      prove day.sets_out(board.garage.stops, 0) == leaves

      prove board.could_work(driver, posted, posted.whole())
    }
  }
}

// The legs keep the driver within the limits, and are either the whole run or part of one that no
// available driver can take whole.
pub spec fn Board.is_fair_to_give(self, driver: Standby, posted: Posted, legs: Legs) -> Bool {
  @could_work(driver, posted, legs) and (legs == posted.whole() or not @could_go_whole(posted))
}

spec fn Board.is_fair(self, proposal: Proposal) -> Bool {
  0 <= proposal.driver < @drivers.size
    and 0 <= proposal.run < @runs.size
    and @is_fair_to_give(@drivers[proposal.driver], @runs[proposal.run], proposal.legs)
}

// The driver is available, had no offer, and gets none of these.
spec fn Board.is_free_after(self, proposals: [Proposal], position: Int) -> Bool {
  @drivers.get(position) is some(driver)
    and driver.shift.is_available(@now)
    and driver.shift.offer is none
    and every proposal in proposals { proposal.driver != position }
}

// The driver would have to set out for the run within ten minutes.
spec fn Board.is_urgent(self, driver: Standby, posted: Posted) -> Bool {
  opaque

  start = posted.run.timetable.points[0]
  done = driver.day.duties.count(held => held.from.at <= start.at)
  driver.day.last_minute_to_leave(@garage.stops, done, start) <= @now + 10
}

// Work goes to a free driver. A whole run passes over nobody who is free and could take it, unless
// it's urgent for the asker.
spec fn Board.is_in_turn(self, asker: Int, earlier: [Proposal], proposal: Proposal) -> Bool {
  opaque

  posted = @runs.get(proposal.run) else return false
  driver = @drivers.get(proposal.driver) else return false
  if not @is_free_after(earlier, proposal.driver) { return false }
  if proposal.driver == asker and (proposal.legs != posted.whole() or @is_urgent(driver, posted)) {
    return true
  }

  every ahead in 0..proposal.driver {
    not (@is_free_after(earlier, ahead) and @could_work(@drivers[ahead], posted, posted.whole()))
  }
}

spec fn Board.is_on_offer(self, posted: Posted, legs: Legs) -> Bool {
  any driver in @drivers {
    driver.shift.is_available(@now)
      and driver.shift.offer is some(offer)
      and offer.run_id == posted.id
      and offer.legs == legs
  }
}

// Of the first `count` runs, each that the asker could take whole is offered to someone.
spec fn Board.leaves_no_run_for(self, asker: Int, proposals: [Proposal], count: Int) -> Bool {
  driver = @drivers.get(asker) else return false
  every run, posted in @runs {
    if run < count and @could_work(driver, posted, posted.whole()) {
      @is_on_offer(posted, posted.whole()) or any proposal in proposals { proposal.run == run }
    }
  }
}

// The legs of a run that drivers are deciding about. An offer in older data may still look open
// after its driver has left for the garage.
fn Board.offered_legs(self, posted: Posted) -> List<Legs> {
  claim every legs in result { @is_on_offer(posted, legs) }

  @drivers.filter_map(driver => {
    offer = try driver.shift.unlapsed_offer(@now)
    if offer.run_id == posted.id and not @has_left_for_garage(driver) { offer.legs } else { none }
  })
}

// What to offer when the driver at position `asker` asks for work. Each run goes to whoever's turn
// it is, so drivers who are ahead of the asker may get offers too, and the asker may get none. Only
// the asker is offered a piece, and only if there's no whole run for them.
pub fn Board.proposals(self, asker: Size) -> List<Proposal> {
  claim every proposal in result { @is_fair(proposal) }
  claim every i, proposal in result { @is_in_turn(asker, result[..i], proposal) }

  // The asker isn't left idle while a whole run that they could take is offered to nobody.
  claim if @is_free_after(result, asker) { @leaves_no_run_for(asker, result, @runs.size) }

  var proposals = List<Proposal>()
  var is_free = @drivers.map(driver => driver.shift.standing(@now) is :ready)
  for run, posted in @runs {
    // Each claim holds of the runs so far.
    invariant every proposal in proposals { @is_fair(proposal) }
    invariant every i, proposal in proposals { @is_in_turn(asker, proposals[..i], proposal) }
    invariant if @is_free_after(proposals, asker) { @leaves_no_run_for(asker, proposals, run) }
    invariant is_free.size == @drivers.size
    invariant every i in 0..@drivers.size { is_free[i] == @is_free_after(proposals, i) }

    if not is_free[asker] { break }
    if @offered_legs(posted).has(posted.whole()) { continue }
    driver = if @cannot_wait(@drivers[asker], posted) {
      asker
    } else {
      @next_in_rotation(posted, is_free) else continue
    }

    proposals.push(Proposal { driver, run, legs: posted.whole() })
    is_free[driver] = false
  }

  if is_free[asker] and @best_piece(asker) is some(piece) { proposals.push(piece) }
  proposals
}

// Keeping a run for someone who may never answer mustn't make it too late for the driver who is
// asking, or its first trip would be missed.
fn Board.cannot_wait(self, asker: Standby, posted: Posted) -> Bool {
  claim result == (@could_work(asker, posted, posted.whole()) and @is_urgent(asker, posted))

  @can_take(asker, posted, posted.whole())
    and asker.day.departure_for_new(@garage.stops, posted.duty(posted.whole()))
      <= @now + urgent_minutes
}

fn Board.next_in_rotation(self, posted: Posted, is_free: [Bool]) -> Size? {
  require is_free.size == @drivers.size

  // The driver can take the whole run, and no free driver who could is passed over.
  claim if result is some(next) {
    next < @drivers.size and is_free[next] and @could_work(@drivers[next], posted, posted.whole())
  }

  claim every ahead in 0..(result else @drivers.size) {
    not (is_free[ahead] and @could_work(@drivers[ahead], posted, posted.whole()))
  }

  if not posted.run.is_open(posted.whole()) { return none }
  duty = posted.duty(posted.whole())
  for position, driver in @drivers {
    if is_free[position] and @can_do(driver, duty) { return position }
  }

  none
}

// The piece that starts soonest, since its trips are the next to be missed, or of two that start
// together, the longer.
fn Board.best_piece(self, driver: Size) -> Proposal? {
  claim if result is some(proposal) {
    @is_fair(proposal) and proposal.driver == driver and not @could_go_whole(@runs[proposal.run])
  }

  room = Room(@drivers[driver].day, @garage, @now)
  var best: (Proposal, Span)? = none
  for run, posted in @runs {
    legs = @first_piece(@drivers[driver], room, posted) else continue
    span = posted.run.timetable.span_of(legs)
    if best is some((_, to_beat)) and (to_beat.start, -to_beat.end) <= (span.start, -span.end) {
      continue
    }

    if not @has_driver_for_whole(posted) { best = (Proposal { driver, run, legs }, span) }
  }

  best?.0
}

// The first piece of one run that the driver can take, and that nobody else is deciding about.
fn Board.first_piece(self, driver: Standby, room: Room, posted: Posted) -> Legs? {
  claim if result is some(legs) { @could_work(driver, posted, legs) }

  // A run has up to 1,225 pieces, and only the one that's chosen is checked against the whole day.
  claim Day.stints.calls.size <= 1

  offered = @offered_legs(posted)
  is_free = List.filled_by(posted.whole().to, leg => {
    posted.run.holders[leg] is none and not offered.any(other => other.from <= leg < other.to)
  })

  legs = try room.first_piece(posted.id, posted.run.timetable, is_free)
  if @can_take(driver, posted, legs) { legs } else { none }
}

// An offer doesn't outlast the minute at which its driver would have to set out for it, for a later
// piece or for the garage.
pub fn Standby.last_chance(self, stops: Stops, duty: Duty) -> Minute {
  claim not @shift.has_left(@day, stops, result)

  min(@day.last_chance(stops, duty), @shift.leaves_for_garage_at(@day, stops))
}

pub fn Board.answer_by(self, proposal: Proposal) -> Minute {
  claim @drivers.get(proposal.driver) is some(driver)
    and not driver.shift.has_left(driver.day, @garage.stops, result)

  duty = @runs[proposal.run].duty(proposal.legs)
  min(@now + offer_minutes, @drivers[proposal.driver].last_chance(@garage.stops, duty))
}

// Whether an offer that was made earlier could still be made now.
pub fn Board.stands_by(self, driver: Standby, offer: Offer) -> Bool {
  claim if result {
    any posted in @runs {
      posted.id == offer.run_id and @is_fair_to_give(driver, posted, offer.legs)
    }
  }

  // An offer that's still fair is never withdrawn.
  claim if @runs.first_where(each => each.id == offer.run_id) is some(found) {
    result == @is_fair_to_give(driver, found, offer.legs)
  }

  @stands_by_among(@drivers, driver, offer)
}

// The same, where only `takers` are tried for the whole run.
pub fn Board.stands_by_among(self, takers: [Standby], driver: Standby, offer: Offer) -> Bool {
  claim result
    == (@runs.first_where(each => each.id == offer.run_id) is some(found)
      and @could_work(driver, found, offer.legs)
      and (offer.legs == found.whole() or not @could_go_whole_to(takers, found)))

  posted = @runs.first_where(each => each.id == offer.run_id) else return false
  @can_take(driver, posted, offer.legs)
    and (offer.legs == posted.whole() or not @can_go_whole_to(takers, posted))
}

pub fn Board.position_of(self, shift_id: Str) -> Size {
  @drivers.find_where(driver => driver.id == shift_id) else panic("the driver is on duty")
}
