// One driver's time on standby, from signing in until they're off duty.
import ./day { Departures, Journey }
import ./limits { Hours }
import ./minutes { Minute }
import ./run { RunId }
import ./timetable { Legs }

// Work that's kept for a driver through the minute `answer_by`. The run doesn't change unless they
// accept it.
pub data Offer { id: Text, run_id: RunId, legs: Legs, answer_by: Minute }

// Of two drivers, the one whose `turn` is lower is ahead in the rotation.
pub data Shift {
  driver_id: Text,
  driver_name: Text,
  hours: Hours,
  turn: Int,
  offer: Offer? = none,
  declined: Set<RunId> = Set(),
  is_signed_off: Bool = false,  // They may still be driving to a handover, until `hours.end`.
  journeys: List<Journey> = [],
  departures: Departures = Map(),
  late_return: Minute? = none,  // when they could be at the garage, if that's after `hours.end`
}

// Whether the two differ only in matters of the rotation.
pub fn Shift.has_same_day(self, other: Shift) -> Bool {
  Shift { ..self, turn: other.turn, offer: other.offer, declined: other.declined } == other
}

pub fn Shift.rest_start(self) -> Minute { @late_return else @hours.end }

pub fn Shift.expect_back(edit self, minute: Minute) {
  claim @rest_start() == max(minute, old @hours.end)

  @late_return = if minute > @hours.end { minute } else { none }
}

// A driver who lets an offer lapse is `away` until they next ask for work.
pub type Standing = ready | deciding | away | off_duty

// The driver is on duty, and hasn't let an offer lapse.
pub spec fn Shift.is_available(self, now: Int) -> Bool {
  not @is_signed_off and now < @hours.end and if @offer is some(offer) { now <= offer.answer_by }
}

pub fn Shift.standing(self, now: Minute) -> Standing {
  claim (result is :ready | :deciding) == @is_available(now)

  if @is_signed_off or now >= @hours.end { return :off_duty }
  offer = @offer else return :ready
  if now <= offer.answer_by { :deciding } else { :away }
}

pub fn Shift.is_on_duty(self, now: Minute) -> Bool { @standing(now) is not :off_duty }

pub fn Shift.live_offer(self, now: Minute) -> Offer? {
  if @standing(now) is :deciding { @offer } else { none }
}
