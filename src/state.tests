// These tests break each rule in `State.rules` on purpose. The routes never do, so nothing else
// would notice if a rule were weakened or removed.

import server/members
import ./assignment { Person }
import ./limits { Hours }
import ./samples { hour, hourly_loop, point, trip }
import ./timetable { Timetable }

const driver = 0
const dispatcher = 1
const manager = 2

fn shift_of(driver_id: Str, start: Int, end: Int, last_end: Int? = none) -> Shift {
  Shift { driver_id, driver_name: driver_id, hours: Hours { start, end, last_end }, turn: 0 }
}

fn hold(edit state: State, run_id: Str, from: Int, to: Int, holder: ShiftId?) {
  state.set_holder(run_id, Legs { from, to }, holder)
}

// Ann is on duty from 05:00 to 18:00, and holds the first two hours of a run from 06:00 to 13:50.
fn starting_state() -> State {
  var state = State {}
  state.stops.put("Central", Stop { minutes_from_garage: 10 })
  state.stops.put("Harbor", Stop { minutes_from_garage: 20 })
  state.runs.put("41", Run("41", hourly_loop(6, 8)))
  state.shifts.put("ann", shift_of("ann", hour(5), hour(18)))
  hold(edit state, "41", 0, 2, "ann")
  state
}

// Returns the name of the rule that stops Ann, in this role, from making the edit, or else "".
fn broken_rule(role: Int, make_edit: fn(edit State)) -> Text {
  broken_rule_from(starting_state(), role, make_edit)
}

fn broken_rule_from(before: State, role: Int, make_edit: fn(edit State)) -> Text {
  var after = copy before, tx = saved_state.fake_tx("ann", Moment.epoch() + 5h, role)
  after.request_minute = hour(5)
  make_edit(edit after)
  saved_state.run_rules(before, after, edit tx)
  tx.broken_rule.map(rule => "{rule.text()}") else ""
}

test "a change to the board goes by the clock, unless that's just behind the last change" {
  rule = "a change to the board goes by the clock, unless that's just behind the last change"
  (last_change, now, broken) = each(
    (hour(4), hour(5), ""),
    (hour(4), hour(4), rule),
    (hour(4), hour(5, 2), rule),
    (hour(5, 10), hour(5, 10), ""),
    (hour(5, 10), hour(5), rule),
    (hour(5, 20), hour(5), ""),
    (hour(5, 20), hour(5, 20), rule),
  )

  before = State { ..starting_state(), changed_at: last_change }
  expect broken_rule_from(before, dispatcher, state => {
    state.request_minute = now
    match each("limits", "stops", "runs", "shifts") {
      "limits" => state.limits.max_driving_minutes += 1
      "stops" => state.stops.put("Zoo", Stop { minutes_from_garage: 5 })
      "runs" => state.runs.put("42", Run("42", hourly_loop(7, 8)))
      else => state.edit_shift("ann", shift => shift.turn += 1)
    }
  }) == broken
}

test "only a dispatcher sets up the garage" {
  zoo = Stop { minutes_from_garage: 5 }
  expect broken_rule(dispatcher, state => state.stops.put("Zoo", zoo)) == ""
  expect broken_rule(driver, state => state.stops.put("Zoo", zoo))
    == "only a dispatcher sets up the garage"
  expect broken_rule(driver, state => state.limits.max_driving_minutes = 1000)
    == "only a dispatcher sets up the garage"
}

test "only the manager adds a dispatcher" {
  rule = "only the manager adds a dispatcher"
  (role, given, broken) = each(
    (dispatcher, driver, ""),
    (dispatcher, dispatcher, rule),
    (driver, dispatcher, rule),
    (manager, dispatcher, ""),
  )

  var tx = saved_state.fake_tx("ann", Moment.epoch() + 5h, role)
  id = members.add_account(edit tx, "eve", members.no_password(), database).id
  members.set_role(edit tx, id, given, members.allowed_by_app(), database)
  saved_state.run_rules(State {}, State {}, edit tx)
  expect (tx.broken_rule.map(found => "{found.text()}") else "") == broken
}

expect broken_rule(dispatcher, state => state.stops.remove("Harbor")) == "a stop is never removed"

test "only a dispatcher posts or cancels a run, and its timetable never changes" {
  rule = "only a dispatcher posts or cancels a run, and its timetable never changes"
  other = Run("42", hourly_loop(7, 8))
  expect broken_rule(dispatcher, state => state.runs.put("42", other)) == ""
  expect broken_rule(driver, state => state.runs.put("42", other)) == rule
  expect broken_rule(driver, state => state.runs.remove("41")) == rule
  expect broken_rule(dispatcher, state => state.runs.put("41", other)) == rule
}

test "a driver signs in only for themselves, and only after their rest" {
  rule = "a driver signs in only for themselves, and only after their rest"
  rested = shift_of("ann", hour(29), hour(35), hour(18))
  expect broken_rule(driver, state => state.shifts.put("next", rested)) == ""

  shift = each(
    shift_of("ann", hour(28, 59), hour(35), hour(18)),
    shift_of("ann", hour(20), hour(25)),
    shift_of("bo", hour(20), hour(25)),
  )
  expect broken_rule(driver, state => state.shifts.put("next", shift)) == rule
}

test "a shift is never removed, moved or given to another driver" {
  rule = "a shift is never removed, moved or given to another driver"
  expect broken_rule(dispatcher, state => state.shifts.remove("ann")) == rule

  shift = each(
    shift_of("bo", hour(5), hour(18)),
    shift_of("ann", hour(6), hour(18)),
    shift_of("ann", hour(4), hour(18)),
  )
  expect broken_rule(dispatcher, state => state.shifts.put("ann", shift)) == rule
}

fn end_at(edit state: State, shift_id: Str, end: Int) {
  state.edit_shift(shift_id, shift => shift.hours.end = end)
}

test "only its driver extends a shift, while on duty and up to the longest shift" {
  rule = "only its driver extends a shift, while on duty and up to the longest shift"
  expect broken_rule(dispatcher, state => end_at(edit state, "ann", hour(19))) == rule

  on_duty = shift_of("ann", hour(4), hour(5, 1))
  (shift, end, broken) = each(
    (on_duty, hour(17), ""),
    (on_duty, hour(17, 1), rule),
    (Shift { ..on_duty, driver_id: "bo" }, hour(6), rule),
    (Shift { ..on_duty, is_signed_off: true }, hour(6), rule),
    (shift_of("ann", hour(4), hour(5)), hour(6), rule),
  )

  var before = State {}
  before.shifts.put("shift", shift)
  for role in [driver, manager] {
    expect broken_rule_from(before, role, state => end_at(edit state, "shift", end)) == broken
  }
}

test "the rotation stays as it is when a shift's end moves" {
  var before = starting_state()
  before.shifts.put("bo", shift_of("bo", hour(5), hour(18)))
  (end, broken) =
    each((hour(18), ""), (hour(17), "the rotation stays as it is when a shift's end moves"))
  expect broken_rule_from(before, driver, state => {
    end_at(edit state, "ann", end)
    state.edit_shift(each("ann", "bo"), shift => shift.turn = 1)
  }) == broken
}

test "an earlier end never takes away a live offer, unless its driver signs off" {
  rule = "an earlier end never takes away a live offer, unless its driver signs off"
  offer = Offer { id: "offer", run_id: "41", legs: Legs { from: 2, to: 4 }, answer_by: hour(5, 5) }
  (had, end, has, signs_off, broken): (Offer, Int, Offer?, Bool, Str) = each(
    (offer, hour(17), some(offer), false, ""),
    (offer, hour(17), some(Offer { ..offer, answer_by: hour(5) }), false, ""),
    (offer, hour(17), some(Offer { ..offer, answer_by: hour(4, 59) }), false, rule),
    (offer, hour(17), some(Offer { ..offer, legs: Legs { from: 2, to: 3 } }), false, rule),
    (offer, hour(17), none, false, rule),
    (offer, hour(17), none, true, ""),
    (offer, hour(18), none, false, ""),
    (Offer { ..offer, answer_by: hour(4, 59) }, hour(17), none, false, ""),
  )

  var before = starting_state()
  before.edit_shift("ann", shift => shift.offer = had)
  expect broken_rule_from(before, driver, state => state.edit_shift("ann", shift => {
    shift.hours.end = end
    shift.offer = has
    shift.is_signed_off = signs_off
  })) == broken
}

test "nobody is assigned beyond the limits" {
  rule = "nobody is assigned beyond the limits"
  expect broken_rule(driver, state => hold(edit state, "41", 2, 5, "ann")) == ""
  expect broken_rule(driver, state => hold(edit state, "41", 2, 6, "ann")) == rule
  expect broken_rule(dispatcher, state => state.limits.max_driving_minutes = 100) == ""
  expect broken_rule(dispatcher, state => state.limits.max_driving_minutes = 99) == rule

  far = Stop { minutes_from_garage: 61 }
  expect broken_rule(dispatcher, state => state.stops.put("Central", far)) == rule
  expect broken_rule(dispatcher, state => {
    state.runs.put("42", Run("42", hourly_loop(7, 1)))
    hold(edit state, "42", 0, 1, "ann")
  }) == rule
}

test "a run is cut only when no available driver can take it whole" {
  var before = starting_state()
  before.runs.put("42", Run("42", hourly_loop(14, 2)))
  expect broken_rule_from(before, driver, state => hold(edit state, "42", 0, 2, "ann")) == ""
  expect broken_rule_from(before, driver, state => hold(edit state, "42", 0, 1, "ann"))
    == "a run is cut only when no available driver can take it whole"

  before.runs.put("42", Run("42", hourly_loop(14, 5)))
  expect broken_rule_from(before, driver, state => hold(edit state, "42", 0, 1, "ann")) == ""
}

test "work is never given to a second driver" {
  var before = starting_state()
  before.shifts.put("bo", shift_of("bo", hour(5), hour(18)))
  expect broken_rule_from(before, driver, state => hold(edit state, "41", 2, 4, "bo")) == ""
  expect broken_rule_from(before, driver, state => hold(edit state, "41", 1, 4, "bo"))
    == "work is never given to a second driver"
}

test "who drove a leg that has begun never changes" {
  rule = "who drove a leg that has begun never changes"
  var before = starting_state()
  before.shifts.put("bo", shift_of("bo", hour(3), hour(12)))
  before.runs.put("early", Run("early", hourly_loop(4, 3)))
  expect broken_rule_from(before, driver, state => hold(edit state, "early", 0, 3, "bo")) == rule

  hold(edit before, "early", 0, 3, "bo")
  expect broken_rule_from(before, driver, state => hold(edit state, "early", 1, 3, none)) == ""
  expect broken_rule_from(before, driver, state => hold(edit state, "early", 0, 3, none)) == rule
  expect broken_rule_from(before, dispatcher, state => state.runs.remove("early")) == rule
}

// Bo left the garage at 04:50 for a run from Harbor at 05:10.
fn with_bo_on_the_way() -> State {
  var state = starting_state()
  state.shifts.put("bo", shift_of("bo", hour(4), hour(5, 25)))
  state.runs.put("7", Run("7", Timetable([trip("Harbor", hour(5, 10), "garage", hour(5, 20))], [])))
  hold(edit state, "7", 0, 1, "bo")
  state
}

fn strand_bo(edit state: State, left_at: Int, back_at: Int) {
  hold(edit state, "7", 0, 1, none)
  state.edit_shift("bo", shift => {
    shift.journeys = [Journey { leaves: left_at, to: point("Harbor", hour(5, 10)) }]
    shift.expect_back(back_at)
  })
}

test "a journey that has begun always stands" {
  (rule, before) = ("a journey that has begun always stands", with_bo_on_the_way())
  back_at = hour(5, 30)
  expect broken_rule_from(before, driver, state => strand_bo(edit state, hour(4, 50), back_at))
    == ""
  expect broken_rule_from(before, driver, state => strand_bo(edit state, hour(4, 51), back_at))
    == rule
  expect broken_rule_from(before, driver, state => hold(edit state, "7", 0, 1, none)) == rule

  near = Stop { minutes_from_garage: 19 }
  expect broken_rule_from(before, dispatcher, state => state.stops.put("Harbor", near)) == rule
}

test "rest never starts before a driver could get back from their last stop" {
  rule = "rest never starts before a driver could get back from their last stop"
  var before = with_bo_on_the_way()
  expect broken_rule_from(before, driver, state => strand_bo(edit state, hour(4, 50), hour(5, 29)))
    == rule

  strand_bo(edit before, hour(4, 50), hour(5, 30))
  expect broken_rule_from(before, driver, state => {
    state.edit_shift("bo", shift => shift.late_return = none)
  }) == rule
}

// Bo has waited at Harbor since 03:00.
fn with_bo_at_harbor(until: Int) -> State {
  var state = starting_state()
  state.shifts.put("bo", shift_of("bo", hour(2), until))
  state.runs.put("7", Run("7", Timetable([trip("garage", hour(2), "Harbor", hour(3))], [])))
  hold(edit state, "7", 0, 1, "bo")
  state
}

test "time spent waiting at a stop doesn't count as the way back" {
  rule = "rest never starts before a driver could get back from their last stop"
  (until, broken) = each((hour(5), rule), (hour(5, 19), rule), (hour(5, 20), ""))
  expect broken_rule_from(with_bo_at_harbor(hour(12)), driver, state => {
    state.edit_shift("bo", shift => {
      shift.hours.end = until
      shift.is_signed_off = true
    })
  }) == broken
}

test "a later end doesn't bring back a driver who has left for the garage" {
  rule = "a later end doesn't bring back a driver who has left for the garage"
  (until, broken) = each((hour(5, 19), rule), (hour(5, 20), ""))
  var before = with_bo_at_harbor(until)
  before.edit_shift("bo", shift => shift.driver_id = "ann")  // She makes each change here.
  expect broken_rule_from(before, driver, state => end_at(edit state, "bo", hour(12))) == broken
}

test "a longer way back counts from when the driver had to leave" {
  rule = "rest never starts before a driver could get back from their last stop"
  (back_at, broken) = each((hour(5, 19), rule), (hour(5, 20), ""))
  expect broken_rule_from(with_bo_at_harbor(hour(5, 10)), dispatcher, state => {
    state.stops.put("Harbor", Stop { minutes_from_garage: 30 })
    state.edit_shift("bo", shift => shift.expect_back(back_at))
  }) == broken
}

test "a longer way back counts after the shift has ended, though its limits no longer do" {
  rule = "rest never starts before a driver could get back from their last stop"
  var before = with_bo_at_harbor(hour(4, 55))
  before.edit_shift("bo", shift => shift.expect_back(hour(5, 10)))
  (back_at, broken) = each((hour(5, 10), rule), (hour(6, 49), rule), (hour(6, 50), ""))
  expect broken_rule_from(before, dispatcher, state => {
    state.stops.put("Harbor", Stop { minutes_from_garage: 120 })
    state.edit_shift("bo", shift => shift.expect_back(back_at))
  }) == broken
}

test "nobody gets work that they should already have left for" {
  rule = "nobody gets or keeps work that they should already have left for"
  var before = with_bo_at_harbor(hour(12))
  (departs, broken) = each((hour(5, 29), rule), (hour(5, 30), ""))
  before.runs.put("8", Run("8", Timetable([trip("Central", departs, "Central", hour(6))], [])))
  expect broken_rule_from(before, driver, state => hold(edit state, "8", 0, 1, "bo")) == broken
}

// Bo's bus from Harbor at 05:05 gets him to Central in time for run 9, which he doesn't hold yet.
fn with_a_ride_for_bo(next_departs: Int) -> State {
  var state = with_bo_at_harbor(hour(12))
  state.runs.put("8", Run("8", Timetable([trip("Harbor", hour(5, 5), "Central", hour(5, 15))], [])))
  state.runs.put("9", Run("9", Timetable([trip("Central", next_departs, "Central", hour(7))], [])))
  hold(edit state, "8", 0, 1, "bo")
  state
}

test "nobody keeps work that they can't reach without a ride that they lost" {
  rule = "nobody gets or keeps work that they should already have left for"
  (departs, broken) = each((hour(5, 29), rule), (hour(5, 30), ""))
  var before = with_a_ride_for_bo(departs)
  hold(edit before, "9", 0, 1, "bo")
  expect broken_rule_from(before, driver, state => hold(edit state, "8", 0, 1, none)) == broken
}

fn offer_to_bo(edit state: State, answer_by: Int) {
  offer = Offer { id: "offer", run_id: "9", legs: Legs { from: 0, to: 1 }, answer_by }
  state.edit_shift("bo", shift => shift.offer = offer)
}

test "an offer lasts only while its driver can reach it and do it" {
  rule = "an offer lasts only while its driver can reach it and do it"
  var before = with_a_ride_for_bo(hour(5, 32))
  expect broken_rule_from(before, driver, state => offer_to_bo(edit state, hour(5, 32))) == ""
  expect broken_rule_from(before, driver, state => offer_to_bo(edit state, hour(5, 33))) == rule

  (answer_by, broken) = each((hour(5, 3), rule), (hour(5, 2), ""))
  offer_to_bo(edit before, answer_by)
  expect broken_rule_from(before, driver, state => hold(edit state, "8", 0, 1, none)) == broken
  expect broken_rule_from(before, dispatcher, state => state.limits.max_driving_minutes = 158) == ""
  expect broken_rule_from(before, dispatcher, state => state.limits.max_driving_minutes = 157)
    == rule
}

test "an offer doesn't outlast the minute when its driver has to leave for the garage" {
  rule = "an offer lasts only while its driver can reach it and do it"
  var before = with_bo_at_harbor(hour(5, 22))
  before.runs.put(
    "9",
    Run("9", Timetable([trip("Harbor", hour(5, 10), "garage", hour(5, 20))], [])),
  )
  expect broken_rule_from(before, driver, state => offer_to_bo(edit state, hour(5, 2))) == ""
  expect broken_rule_from(before, driver, state => offer_to_bo(edit state, hour(5, 3))) == rule
}

// Ann, as a dispatcher, gives Bo the hours from 08:00 to 10:00 of run 41.
fn entry_for_bo() -> Assignment {
  Assignment {
    at: hour(5),
    by: Person { id: "ann", name: "ann" },
    driver: Person { id: "bo", name: "bo" },
    run_id: "41",
    run_name: "41",
    from: point("Central", hour(8)),
    to: point("Central", hour(10)),
    passed_over: none,
  }
}

test "an entry on the record is never changed or removed" {
  rule = "an entry on the record is never changed or removed"
  var before = starting_state()
  before.assignments.put(0, entry_for_bo())
  changed = Assignment { ..entry_for_bo(), passed_over: Person { id: "cy", name: "cy" } }
  expect broken_rule_from(before, manager, state => state.assignments.put(0, changed)) == rule
  expect broken_rule_from(before, manager, state => state.assignments.remove(0)) == rule
  expect broken_rule_from(before, manager, state => state.runs.remove("41")) == ""
}

// The rule that's broken by adding these entries, and giving Bo the legs of run 41 from 08:00 up to
// the point `to`.
fn broken_by_record(role: Int, to: Int, entries: [Assignment]) -> Text {
  var before = starting_state()
  before.shifts.put("bo", shift_of("bo", hour(5), hour(18)))
  broken_rule_from(before, role, state => {
    if to > 2 { hold(edit state, "41", 2, to, "bo") }
    for number, entry in entries { state.assignments.put(number, entry) }
  })
}

test "work that's given by name is on the record once, and nothing else is" {
  (rule, entry) =
    ("work that's given by name is on the record once, and nothing else is", entry_for_bo())
  expect broken_by_record(dispatcher, 4, [entry]) == "" and broken_by_record(driver, 4, []) == ""
  expect broken_by_record(dispatcher, 4, []) == rule
  expect broken_by_record(dispatcher, 4, [entry, entry]) == rule
  expect broken_by_record(driver, 4, [entry]) == rule
  for to in [2, 3, 5] { expect broken_by_record(dispatcher, to, [entry]) == rule }

  cy = Person { id: "cy", name: "cy" }
  for wrong in [
    Assignment { ..entry, at: hour(4) },
    Assignment { ..entry, by: cy },
    Assignment { ..entry, driver: cy },
  ] {
    expect broken_by_record(dispatcher, 4, [wrong]) == rule
  }

  expect broken_by_record(dispatcher, 4, [entry, Assignment { ..entry, run_id: "42" }]) == rule
}
