// Each thing that a dispatcher or a driver can do, as a change to the State. A refusal may come
// after an edit, so these have to run in a transaction.
import error
import json { Json }
import time { Timestamp }
import ./assignment { Assignment, Person }
import ./board { Board, Posted }
import ./cover { Cover }
import ./day { Duty }
import ./limits { Hours, Limits }
import ./minutes { Minute }
import ./refusal { refuse }
import ./relief { Choice }
import ./run { Run, RunId, ShiftId }
import ./shift { Offer, Shift }
import ./state { State }
import ./stops { Stop, Stops }
import ./timetable { Legs }

const max_unfinished_runs = 300
const max_drivers = 300  // on duty at once

pub fn set_limits(edit state: State, now: Minute, limits: Limits) {
  state.limits = limits
  apply_new_setup(edit state, now)
}

pub fn put_stop(edit state: State, now: Minute, name: Str, stop: Stop) {
  if name == stops.garage_stop { refuse(:garage_is_fixed) }
  if not stop.minutes_to.all((other, _) => other != name and state.stops.has(other)) {
    refuse(:bad_direct_time)
  }

  if not state.stops.has(name) and state.stops.size() >= stops.max_stops { refuse(:too_many_stops) }
  old_stops = state.garage().stops
  state.stops.put(name, stop)
  if makes_someone_late(state, now, old_stops) { refuse(:work_would_not_fit) }
  follow_new_travel_times(edit state, now, old_stops)
  apply_new_setup(edit state, now)
}

fn makes_someone_late(state: State, now: Minute, old_stops: Stops) -> Bool {
  new_stops = state.garage().stops
  state.unfinished_shifts(now).any(id => state.day(now, id).is_made_late(old_stops, new_stops))
}

// A driver who has left, for a piece or for the garage, did so by the old travel times.
fn follow_new_travel_times(edit state: State, now: Minute, old_stops: Stops) {
  new_stops = state.garage().stops
  for id in state.shifts_before_rest(now) {
    (day, was) = (state.day(now, id), state.shift(id))
    var shift = copy was
    if now < shift.hours.end { shift.keep_departures(day, old_stops, new_stops, now) }
    shift.follow_new_way_back(day, old_stops, new_stops, now)
    if shift != was { state.shifts.put(id, shift) }
  }
}

fn apply_new_setup(edit state: State, now: Minute) {
  if not state.is_everyone_within_limits(now) { refuse(:work_would_not_fit) }
  review_offers(edit state, state.board(now))
}

pub fn post_run(edit state: State, now: Minute, id: RunId, take run: Run) {
  span = run.timetable.span()
  if span.end <= now { refuse(:run_is_over) }
  for point in run.timetable.points {
    if point.stop != stops.garage_stop and not state.stops.has(point.stop) { refuse(:unknown_stop) }
  }

  for row in state.runs.all_by(it => it.end).after(span.start) {
    other = row.value()
    if other.name == run.name and other.timetable.span().start < span.end {
      refuse(:already_posted)
    }
  }

  if state.runs.all_by(it => it.end).after(now).count() >= max_unfinished_runs {
    refuse(:too_many_runs)
  }

  state.runs.insert(id, run)
}

pub fn sign_in(
  edit state: State,
  now: Minute,
  id: ShiftId,
  driver_id: Str,
  driver_name: Str,
  until: Minute?,
) {
  last = state.latest_shift(driver_id).map(last_id => state.shift(last_id))
  if last is some(shift) and shift.is_on_duty(now) { refuse(:already_signed_in) }

  end = shift_end(state.limits, now, now, until)
  hours = Hours { start: now, end, last_end: last.map(shift => shift.rest_start()) }
  if not state.limits.is_rested(hours) { refuse(:not_rested) }
  if state.shifts.all_by(it => it.end).after(now).count() >= max_drivers {
    refuse(:too_many_drivers)
  }

  state.shifts.insert(id, Shift { driver_id, driver_name, hours, turn: last_turn(state, now) + 1 })
  review_offers(edit state, state.board(now))
}

// Without `until`, the driver stays for as long as the limits allow.
fn shift_end(limits: Limits, now: Minute, start: Minute, until: Minute?) -> Minute {
  claim if succeeds { now < result <= start + limits.max_shift_minutes }

  latest_end = start + limits.max_shift_minutes
  end = until else latest_end
  if not (now < end <= latest_end) { refuse(:bad_shift_end) }
  end
}

pub fn change_until(edit state: State, now: Minute, shift_id: Str, until: Minute?) {
  var shift = state.shift(shift_id)
  end = shift_end(state.limits, now, shift.hours.start, until)
  must_keep_offer = end < shift.hours.end and state.live_offer(now, shift) is not none
  if shift.move_end(state.day(now, shift_id), state.garage(), now, end) is some(reason) {
    refuse(reason)
  }

  state.shifts.put(shift_id, shift)
  review_offers(edit state, state.board(now), :moved_end(shift_id))

  // Otherwise they could get rid of an offer without declining it, and keep their turn.
  if must_keep_offer and state.live_offer(now, state.shift(shift_id)) is none {
    refuse(:offer_pending)
  }
}

// The turn of whoever is at the back of the rotation.
fn last_turn(state: State, now: Minute) -> Int {
  state.shifts.all_by(it => it.end).after(now).map(row => row.value().turn).max() else 0
}

pub fn shift_on_duty(state: State, now: Minute, driver_id: Str) -> ShiftId {
  state.current_shift(now, driver_id) else refuse(:not_signed_in)
}

// A driver only ever answers their own offer, so all that are made here can share `offer_id`.
pub fn ask(edit state: State, now: Minute, shift_id: Str, offer_id: Str) {
  if state.shift(shift_id).standing(now) is :away { end_turn(edit state, now, shift_id) }

  board = state.board(now)
  for proposal in board.proposals(board.position_of(shift_id)) {
    offer = Offer {
      id: offer_id,
      run_id: board.runs[proposal.run].id,
      legs: proposal.legs,
      answer_by: board.answer_by(proposal),
    }

    state.edit_shift(board.drivers[proposal.driver].id, shift => shift.offer = offer)
  }

  review_offers(edit state, state.board(now))
}

pub fn accept(edit state: State, now: Minute, shift_id: Str, offer_id: Str) {
  offer = find_offer(state, now, shift_id, offer_id)
  board = state.board(now)
  if not board.stands_by(board.drivers[board.position_of(shift_id)], offer) { refuse(:offer_gone) }
  give_work(edit state, now, shift_id, offer.run_id, offer.legs)
  review_offers(edit state, state.board(now))
}

// The work that a dispatcher asks for. Without times, it's the whole run.
pub data Wanted is Json { run_id: Text, from: Timestamp? = none, to: Timestamp? = none }

pub fn find_work(state: State, wanted: Wanted) -> (Posted, Legs) {
  run = error.found(state.runs.get(wanted.run_id))
  legs = run.timetable.piece(wanted.from, wanted.to) else refuse(:bad_piece)
  (Posted { id: wanted.run_id, run }, legs)
}

// Gives work to a driver by name, and returns their shift.
pub fn assign(
  edit state: State,
  now: Minute,
  by: Person,
  driver_id: Str,
  wanted: Wanted,
) -> ShiftId {
  (posted, legs) = find_work(state, wanted)
  shift_id = shift_on_duty(state, now, driver_id)
  board = state.board(now)
  position = board.position_of(shift_id)
  (cover, driver, duty) = (Cover(board, posted), board.drivers[position], posted.duty(legs))
  if cover.refusal(driver, legs) is some(reason) { refuse(reason) }

  state.assignments.insert(state.assignments.size(), Assignment {
    at: now,
    by,
    driver: driver.shift.driver(),
    run_id: posted.id,
    run_name: posted.run.name,
    from: duty.from,
    to: duty.to,
    passed_over: cover.passed_over(position, legs)
      .map(other => board.drivers[other].shift.driver()),
  })

  departures = driver.day.plus_afresh(duty).departures
  state.edit_shift(shift_id, shift => shift.departures = departures)
  give_work(edit state, now, shift_id, posted.id, legs)
  review_offers(edit state, state.board_after_work(board, position), :gave_work(shift_id))
  shift_id
}

fn give_work(edit state: State, now: Minute, shift_id: Str, run_id: Str, legs: Legs) {
  state.set_holder(run_id, legs, shift_id)

  // Their day now ends with a piece, and every piece leaves time to get back.
  state.edit_shift(shift_id, shift => shift.late_return = none)
  end_turn(edit state, now, shift_id)
}

pub fn decline(edit state: State, now: Minute, shift_id: Str, offer_id: Str) {
  offer = find_offer(state, now, shift_id, offer_id)
  state.edit_shift(shift_id, shift => shift.declined.add(offer.run_id))
  end_turn(edit state, now, shift_id)
}

fn find_offer(state: State, now: Minute, shift_id: Str, offer_id: Str) -> Offer {
  offer = state.shift(shift_id).unlapsed_offer(now) else refuse(:offer_gone)
  if offer.id != offer_id { refuse(:offer_gone) }
  offer
}

// What has changed since the offers were last reviewed. Trying every driver for each offer is slow,
// and a change to one driver's day can't have made anyone else able to take a run whole.
type Change = anything | moved_end(ShiftId) | gave_work(ShiftId)

// Withdraws each offer that no longer fits, or that's of a piece of a run that someone can now take
// whole. Its driver keeps their place in the rotation. One that still fits may have to lapse
// sooner.
fn review_offers(edit state: State, board: Board, change: Change = :anything) {
  takers = match change {
    :anything => board.drivers[..]
    :moved_end(shift_id) | :gave_work(shift_id) => board.drivers[board.position_of(shift_id)..][..1]
  }

  for driver in board.drivers {
    offer = driver.shift.unlapsed_offer(board.now) else continue
    if not board.stands_by_among(takers, driver, offer) {
      state.edit_shift(driver.id, shift => shift.offer = none)
      continue
    }

    // Whoever was given work has no offer left, and nobody else has to set out any sooner.
    if change is :gave_work(_) { continue }

    duty = Duty(offer.run_id, state.run(offer.run_id).timetable, offer.legs)
    answer_by = driver.last_chance(board.garage.stops, duty)
    if answer_by < offer.answer_by {
      state.edit_shift(driver.id, shift => shift.offer = Offer { ..offer, answer_by })
    }
  }
}

// Clears a driver's offer, and sends them to the back of the rotation.
fn end_turn(edit state: State, now: Minute, shift_id: Str) {
  turn = last_turn(state, now) + 1
  state.edit_shift(shift_id, shift => {
    shift.offer = none
    shift.turn = turn
  })
}

// Takes a driver off a run, which they won't be offered again in this shift.
pub fn release(edit state: State, now: Minute, shift_id: Str, run_id: Str) {
  if not give_up(edit state, now, shift_id, duty => duty.run_id == run_id) {
    refuse(:nothing_to_release)
  }

  state.edit_shift(shift_id, shift => shift.declined.add(run_id))
  review_offers(edit state, state.board(now))
}

pub fn sign_off(edit state: State, now: Minute, shift_id: Str) {
  _ = give_up(edit state, now, shift_id, _ => true)
  (garage, day) = (state.garage(), state.day(now, shift_id))
  state.edit_shift(shift_id, shift => shift.sign_off(day, garage.stops, now))
  review_offers(edit state, state.board(now))
}

// Once a driver has started on a run it has to stay, because it counts toward their limits.
pub fn cancel_run(edit state: State, now: Minute, run_id: Str) {
  run = error.found(state.runs.get(run_id))
  if run.pieces().any(piece => piece.holder is not none and piece.from.at < now) {
    refuse(:run_under_way)
  }

  for shift_id in run.shift_ids() {
    _ = give_up(edit state, now, shift_id, duty => duty.run_id == run_id)
  }

  state.runs.remove(run_id)
  review_offers(edit state, state.board(now))
}

// Opens what the driver can give up of the chosen duties, and whatever they lose with them. Returns
// whether anything was opened.
fn give_up(edit state: State, now: Minute, shift_id: Str, is_chosen: fn(Duty) -> Bool) -> Bool {
  (garage, day) = (state.garage(), state.day(now, shift_id))
  choices = day.duties.map(duty => Choice {
    timetable: state.run(duty.run_id).timetable,
    is_chosen: is_chosen(duty),
  })

  relief.Relief { kept, points } = relief.plan(day, garage, choices)
  var has_opened = false
  for i, duty in day.duties {
    if points[i] < duty.legs.to {
      state.set_holder(duty.run_id, Legs { from: points[i], to: duty.legs.to }, none)
      has_opened = true
    }
  }

  if has_opened {
    state.edit_shift(shift_id, shift => shift.lose_work(kept, garage.stops, now))
  }

  has_opened
}
