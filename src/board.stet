// The garage at one minute, and who should be offered what. Nothing here changes anything.
import ./day { Day, Duty, Garage }
import ./minutes { Minute }
import ./run { Run, RunId, ShiftId }
import ./shift { Offer, Shift }
import ./timetable { Legs }

const offer_minutes = 5

pub data Standby { id: ShiftId, shift: Shift, day: Day }
pub data Posted { id: RunId, run: Run }

// `drivers` are those on duty, in the order of the rotation. `runs` are those that haven't ended,
// in the order of their starts.
pub data Board { now: Minute, garage: Garage, drivers: List<Standby>, runs: List<Posted> }

// `driver` and `run` are positions in the board's lists.
pub data Proposal { driver: Size, run: Size, legs: Legs }

pub fn Posted.whole(self) -> Legs { @run.timetable.whole() }
pub fn Posted.duty(self, legs: Legs) -> Duty { Duty(@id, @run.timetable, legs) }

fn Board.can_take(self, driver: Standby, posted: Posted, legs: Legs) -> Bool {
  not driver.shift.declined.has(posted.id)
    and posted.run.is_open(legs)
    and driver.day.has_room_for(@garage, @now, posted.duty(legs))
}

// The legs of a run that drivers are deciding about.
fn Board.offered_legs(self, posted: Posted) -> List<Legs> {
  @drivers.filter_map(driver => {
    offer = try driver.shift.live_offer(@now)
    if offer.run_id == posted.id { offer.legs } else { none }
  })
}

// What to offer when the driver at position `asker` asks for work. Each run goes to whoever's turn
// it is, so drivers who are ahead of the asker may get offers too, and the asker may get none.
pub fn Board.proposals(self, asker: Size) -> List<Proposal> {
  var proposals = List<Proposal>()
  var is_free = @drivers.map(driver => driver.shift.standing(@now) is :ready)
  for run, posted in @runs {
    if not is_free[asker] { break }
    if @offered_legs(posted).has(posted.whole()) { continue }
    driver = @next_in_rotation(posted, is_free) else continue
    proposals.push(Proposal { driver, run, legs: posted.whole() })
    is_free[driver] = false
  }

  proposals
}

fn Board.next_in_rotation(self, posted: Posted, is_free: [Bool]) -> Size? {
  require is_free.size == @drivers.size

  // The driver can take the whole run, and no free driver who could is passed over.
  claim if result is some(next) {
    next < @drivers.size and is_free[next] and @can_take(@drivers[next], posted, posted.whole())
  }

  claim every ahead in 0..(result else @drivers.size) {
    not (is_free[ahead] and @can_take(@drivers[ahead], posted, posted.whole()))
  }

  for position, driver in @drivers {
    if is_free[position] and @can_take(driver, posted, posted.whole()) { return position }
  }

  none
}

// An offer doesn't outlast the minute at which its driver would have to set out.
pub fn Board.answer_by(self, proposal: Proposal) -> Minute {
  duty = @runs[proposal.run].duty(proposal.legs)
  min(@now + offer_minutes, @drivers[proposal.driver].day.leave_time(@garage.stops, duty))
}

// Whether an offer that was made earlier could still be made now.
pub fn Board.stands_by(self, driver: Standby, offer: Offer) -> Bool {
  posted = @runs.first_where(each => each.id == offer.run_id) else return false
  @can_take(driver, posted, offer.legs)
}

pub fn Board.position_of(self, shift_id: Str) -> Size {
  @drivers.find_where(driver => driver.id == shift_id) else panic("the driver is on duty")
}
