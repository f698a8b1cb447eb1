// Plays random days at a garage, and judges each step by a slow model that goes through a driver's
// shift a minute at a time. The model uses none of the code that decides what fits, and it follows
// each driver as the clock moves, so it knows where they went whatever the board has kept.
import error
import random { Rng }
import server/saved_state
import ./dispatch
import ./limits { Limits }
import ./minutes { Span }
import ./run { Run }
import ./samples { hour, point, trip }
import ./state { State }
import ./stops { Stop }
import ./timetable { Legs, Point, Timetable, Trip }

// ## The model

// `left_at` is when the driver set out, if they have.
data Work { run_name: Text, trips: List<Trip>, from: Point, to: Point, left_at: Int? = none }

fn work_on(run: Run, legs: Legs) -> Work {
  (trips, points) = (run.timetable.trips, run.timetable.points)
  Work { run_name: run.name, trips, from: points[legs.from], to: points[legs.to] }
}

fn Work.starts_as(self, other: Work) -> Bool { @run_name == other.run_name and @from == other.from }

// A driver was seen to set out for some work.
data Departure { shift_id: Text, work: Work }

type World {
  state: State,
  now: Int,
  rng: Rng,
  changes_travel: Bool,
  departures: List<Departure> = [],
  left_for_garage: Map<Text, Int> = Map(),  // by shift
  made: Int = 0,
  accepted: List<Bool> = [],  // whether each offer that was accepted was of a whole run
}

fn Work.is_driving(self, minute: Int) -> Bool {
  @from.at <= minute < @to.at and @trips.any(each => each.from.at <= minute < each.to.at)
}

fn held_by(state: State, shift_id: Str) -> List<Work> {
  state.runs.all().values().flat_map(run => {
    run.pieces().filter(piece => piece.holder == shift_id).map(piece => work_on(run, piece.legs))
  })
}

// A driver who set out for work that they no longer hold only goes as far as its start.
fn World.journeys_in_vain(self, shift_id: Str) -> List<Work> {
  held = held_by(@state, shift_id)
  @departures
    .filter(seen => seen.shift_id == shift_id and not held.any(work => work.starts_as(seen.work)))
    .map(seen => Work { ..seen.work, to: seen.work.from })
}

fn World.day_of(self, shift_id: Str) -> List<Work> {
  held_by(@state, shift_id).map(work => Work { ..work, left_at: @left_at(shift_id, work) })
    + @journeys_in_vain(shift_id)
}

fn World.left_at(self, shift_id: Str, work: Work) -> Int? {
  @departures.first_where(
    seen => seen.shift_id == shift_id and seen.work.starts_as(work)
  )?.work.left_at
}

fn World.has_set_out(self, shift_id: Str, work: Work) -> Bool {
  @left_at(shift_id, work) is not none
}

const stop_names = ["garage", "A", "B", "C"]

// Only A and B have a direct time.
fn travel(state: State, from: Str, to: Str) -> Int {
  if from == to { return 0 }
  if (from, to) is ("A", "B") | ("B", "A") { return 20 }
  [from, to].filter_map(name => state.stops.get(name)).sum(stop => stop.minutes_from_garage)
}

// When the travel to some work starts. A new travel time never shortens a journey that has begun,
// and doesn't change one in vain.
fn Work.leaves(self, state: State, coming_from: Str) -> Int {
  last_minute = @from.at - travel(state, coming_from, @from.stop)
  left_at = @left_at else return last_minute
  if @from == @to { left_at } else { min(left_at, last_minute) }
}

type Activity = free | traveling | on_layover | driving

fn is_legal(state: State, shift_id: Str, work: [Work]) -> Bool {
  (hours, limits) = (state.shift(shift_id).hours, state.limits)
  end = min(hours.end, hours.start + limits.max_shift_minutes)
  var day = List.filled(end - hours.start, Activity.free), stop = "garage"
  for piece in work.sorted_by(each => (each.from.at, each.to.at)) {
    leaves = piece.leaves(state, stop)

    // A journey in vain may leave a driver too far out. One who has signed off only goes back from
    // where they finish.
    is_excused = piece.from == piece.to
      or (state.shift(shift_id).is_signed_off and work.any(other => piece.to.at < other.to.at))
    way_back = if is_excused { 0 } else { travel(state, piece.to.stop, "garage") }
    if leaves < hours.start or piece.to.at + way_back > end { return false }
    if hours.last_end is some(last) and hours.start - last < limits.min_rest_minutes {
      return false
    }

    for minute in leaves..piece.to.at {
      if day[minute - hours.start] is not :free { return false }
      day[minute - hours.start] = if minute < piece.from.at {
        :traveling
      } else if piece.is_driving(minute) {
        :driving
      } else {
        :on_layover
      }
    }

    stop = piece.to.stop
  }

  var paused: Int = limits.min_break_minutes, since_break = 0
  for activity in day {
    since_break += 1
    if activity is :free | :on_layover {
      paused += 1
      continue
    }

    if paused >= limits.min_break_minutes { since_break = 1 }
    paused = 0
    if since_break > limits.max_minutes_without_break { return false }
  }

  day.count(activity => activity is :driving) <= limits.max_driving_minutes
}

// ## A random day

fn World.leave_time(self, shift_id: Str, work: Work) -> Int {
  earlier = @day_of(shift_id).filter(each => each.to.at <= work.from.at)
  coming_from = earlier.max_by(each => each.to.at)?.to.stop else "garage"
  Work { ..work, left_at: @left_at(shift_id, work) }.leaves(@state, coming_from)
}

// Drivers do as the board tells them.
fn World.pass(edit self, minutes: Int) {
  later = @now + minutes
  for shift_id in @state.shifts.all().keys() {
    end = @state.shift(shift_id).hours.end
    if end < @now { continue }
    for work in held_by(@state, shift_id) {
      left_at = @leave_time(shift_id, work)
      if left_at < later and not @has_set_out(shift_id, work) {
        @departures.push(Departure { shift_id, work: Work { ..work, left_at } })
      }
    }

    way_back = @way_back(shift_id)
    if way_back.start < later { @left_for_garage[shift_id] = way_back.start }
    if end < later { @check_rest(shift_id, max(end, way_back.end)) }
  }

  @now = later
}

fn World.last_place(self, shift_id: Str) -> Point {
  @day_of(shift_id).max_by(work => work.to.at)?.to else point("garage", @now)
}

// Once their work is over, a driver leaves if they have signed off, or have to so as to be in time.
fn World.way_back(self, shift_id: Str) -> Span {
  (shift, place) = (@state.shift(shift_id), @last_place(shift_id))
  minutes = travel(@state, place.stop, "garage")
  can_leave = max(@now, place.at)
  start = @left_for_garage.get(shift_id)
    else (if shift.is_signed_off { can_leave } else { max(can_leave, shift.hours.end - minutes) })
  Span { start, end: start + minutes }
}

fn World.could_sign_in(self, driver: Str, minute: Int) -> Bool {
  var state = copy @state
  dispatch.sign_in(edit state, minute, "next", driver, driver, none) catch error.Error(_) {
    return false
  }

  true
}

fn World.check_rest(self, shift_id: Str, rests_from: Int) {
  (driver, rested) = (@state.shift(shift_id).driver_id, rests_from + @state.limits.min_rest_minutes)
  expect not @could_sign_in(driver, rested - 1)

  // After a change of travel times, the board may think that a driver left later than they did.
  expect @changes_travel or @could_sign_in(driver, rested)
}

// A driver who has just signed off is on duty until they're back, and never for longer than before.
fn World.check_sign_off(self, before: State, shift_id: Str) {
  (was, until) = (before.shift(shift_id).hours.end, @state.shift(shift_id).hours.end)
  back = min(was, @way_back(shift_id).end)
  is_on_bus = held_by(@state, shift_id).any(work => @now < work.to.at)
  if is_on_bus or @changes_travel or @last_place(shift_id).stop == "garage" {
    expect back <= until <= was
  } else {
    expect until == back
  }
}

fn World.could_take(self, shift_id: Str, run_id: Str, legs: Legs) -> Bool {
  run = @state.run(run_id)
  work = work_on(run, legs)
  run.holders[legs.from..legs.to].all(holder => holder is none)
    and not @state.shift(shift_id).declined.has(run_id)
    and @now <= @leave_time(shift_id, work)
    and @day_of(shift_id)
      .all(other => other.to.at <= work.from.at or not @has_set_out(shift_id, other))
    and is_legal(@state, shift_id, @day_of(shift_id) + [work])
}

// The same, if nothing happens until this minute.
fn World.could_take_at(self, minute: Int, shift_id: Str, run_id: Str, legs: Legs) -> Bool {
  var world = copy self
  world.pass(minute - @now)
  world.could_take(shift_id, run_id, legs)
}

fn World.whole(self, run_id: Str) -> Legs { Legs { from: 0, to: @state.run(run_id).holders.size } }

fn World.could_go_whole(self, run_id: Str) -> Bool {
  @state.shifts.all().to_list().any(((id, shift)) => {
    shift.standing(@now) is :ready | :deciding and @could_take(id, run_id, @whole(run_id))
  })
}

fn World.offered(self, run_id: Str) -> List<Legs> {
  offers = @state.shifts.all().values().filter_map(shift => shift.live_offer(@now))
  offers.filter(offer => offer.run_id == run_id).map(offer => offer.legs)
}

fn overlap(a: Legs, b: Legs) -> Bool { a.from < b.to and b.from < a.to }

// What has to be true between any two steps.
fn World.check(self) {
  for (id, shift) in @state.shifts.all().to_list() {
    if @now < shift.hours.end { expect is_legal(@state, id, @day_of(id)) }
    for work in held_by(@state, id) {
      expect @has_set_out(id, work) or @now <= @leave_time(id, work)
    }

    offer = shift.live_offer(@now) else continue
    expect @could_take(id, offer.run_id, offer.legs)
    expect @could_take_at(offer.answer_by, id, offer.run_id, offer.legs)
    expect offer.legs == @whole(offer.run_id) or not @could_go_whole(offer.run_id)
    expect @offered(offer.run_id).count(other => overlap(other, offer.legs)) == 1
  }
}

// After `asker` has asked, nobody was passed over, and the asker wasn't left idle without a reason.
fn World.check_round(self, before: State, asker: Str) {
  shifts = @state.shifts.all().to_list()
  for (id, shift) in shifts {
    offer = shift.live_offer(@now) else continue
    if before.shift(id).offer == offer or offer.legs != @whole(offer.run_id) { continue }
    work = work_on(@state.run(offer.run_id), offer.legs)
    if id == asker and @leave_time(id, work) <= @now + 10 { continue }
    for (other_id, other) in shifts {
      was_passed = other.turn < shift.turn
        and other.standing(@now) is :ready
        and before.shift(other_id).standing(@now) is not :deciding
      expect not (was_passed and @could_take(other_id, offer.run_id, offer.legs))
    }
  }

  if @state.shift(asker).standing(@now) is :deciding { return }
  for (run_id, run) in @state.runs.all().to_list() {
    (offered, is_kept_whole) = (@offered(run_id), @could_go_whole(run_id))
    for to in 1..=run.holders.size {
      for from in 0..to {
        legs = Legs { from, to }
        if offered.any(other => overlap(other, legs)) { continue }
        if is_kept_whole and legs != @whole(run_id) { continue }
        work = work_on(run, legs)
        has_driving =
          work.trips.any(each => each.from.at < work.to.at and work.from.at < each.to.at)
        expect not (has_driving and @could_take(asker, run_id, legs))
      }
    }
  }
}

// After one run was taken back, nobody lost another piece that they could still have done.
fn World.check_losses(self, before: State, taken_back: Str) {
  for (run_id, run) in before.runs.all().to_list() {
    if run_id == taken_back { continue }
    for piece in run.pieces() {
      if piece.holder is some(holder) { expect not @could_take(holder, run_id, piece.legs) }
    }
  }
}

// Times are in steps of five minutes, so that they often land exactly on a limit.
fn World.minutes_below(edit self, limit: Int) -> Int { @rng.below(limit / 5) * 5 }

fn World.any_stop(edit self) -> Text { stop_names[@rng.below(stop_names.size)] }

fn World.any_timetable(edit self) -> Timetable {
  var trips = List<Trip>(), handovers = List<Point>()
  var stop = @any_stop(), at = @now + @minutes_below(240)
  last = @rng.below(5)
  for i in 0..=last {
    (to, arrives) = (@any_stop(), at + 20 + @minutes_below(60))
    if i > 0 and @rng.below(3) > 0 { handovers.push(point(stop, at)) }
    if @rng.below(3) == 0 { handovers.push(point(@any_stop(), at + 10)) }
    trips.push(trip(stop, at, to, arrives))
    stop = to
    at = arrives + @minutes_below(45)
    if i < last and arrives < at and @rng.below(4) == 0 { handovers.push(point(stop, arrives)) }
  }

  Timetable(trips, handovers)
}

fn World.any_limits(edit self) -> Limits {
  Limits {
    max_driving_minutes: 100 + @minutes_below(200),
    max_minutes_without_break: 60 + @minutes_below(150),
    min_break_minutes: 10 + @minutes_below(30),
    max_shift_minutes: 400 + @minutes_below(200),
    min_rest_minutes: 30 + @minutes_below(90),
  }
}

fn World.change_travel(edit self) {
  name = if @rng.below(2) == 0 { "A" } else { "C" }
  dispatch.put_stop(edit @state, @now, name, Stop { minutes_from_garage: @minutes_below(100) })
}

fn World.act(edit self, driver: Str) {
  @made += 1
  id = "{@made}"
  run_id = @rng.choice(@state.runs.all().keys()) else "none"
  (action, before) = (@rng.below(40), copy @state)
  match action {
    0..=4 => return dispatch.post_run(edit @state, @now, id, Run(id, @any_timetable()))
    5 => {
      dispatch.cancel_run(edit @state, @now, run_id)
      return @check_losses(before, run_id)
    }
    6 => return dispatch.set_limits(edit @state, @now, @any_limits())
    35..=39 if @changes_travel => return @change_travel()
    else => {}
  }

  shift_id = @state.current_shift(@now, driver) else return dispatch.sign_in(
    edit @state,
    @now,
    id,
    driver,
    driver,
    @now + 100 + @minutes_below(300),
  )

  offer = @state.shift(shift_id).live_offer(@now)
  if action == 7 {
    dispatch.sign_off(edit @state, @now, shift_id)
    @check_sign_off(before, shift_id)
  } else if action <= 11 {
    held = @state.day(shift_id).duties.first()?.run_id else run_id
    dispatch.release(edit @state, @now, shift_id, held)
    @check_losses(before, held)
  } else if offer is some(open) and action <= 14 {
    dispatch.decline(edit @state, @now, shift_id, open.id)
  } else if offer is some(open) {
    dispatch.accept(edit @state, @now, shift_id, open.id) catch _ {
      panic("an open offer was refused")
    }

    _ = @left_for_garage.swap_remove(shift_id)
    @accepted.push(open.legs == @whole(open.run_id))
  } else {
    dispatch.ask(edit @state, @now, shift_id, id)
    @check_round(before, shift_id)
  }
}

fn World.new(seed: Int, changes_travel: Bool = false) -> World {
  var world = World { state: State {}, now: hour(5), rng: random.new(u64(seed)), changes_travel }
  world.state.stops.put("A", Stop { minutes_from_garage: 10 })
  world.state.stops.put("B", Stop {
    minutes_from_garage: 25,
    minutes_to: Map.of_pairs([("A", 20)]),
  })

  world.state.stops.put("C", Stop { minutes_from_garage: 70 })
  world.state.limits = world.any_limits()
  world
}

fn World.step(edit self, driver: Str) {
  before = copy @state
  @act(driver) catch error.Error(_) { @state = copy before }

  var tx = saved_state.fake_tx(driver, Moment.epoch() + 1m * @now, role: 1)
  saved_state.run_rules(before, @state, edit tx)
  expect tx.broken_rule is none
  @check()
}

fn World.count_journeys_in_vain(self) -> Int {
  @state.shifts.all().keys().sum(id => @journeys_in_vain(id).size)
}

fn World.play_day(edit self) {
  for _ in 0..100 {
    if @rng.below(5) == 0 { @pass(@minutes_below(40)) }
    driver = "driver {@rng.below(4)}"
    @step(driver)
  }
}

// These buses are faster than any other travel, so one run is often the ride to the next, and the
// clock stops on any minute.
fn World.play_short_runs(edit self) {
  for number in 0..60 {
    @pass(@rng.below(6))
    if number % 2 == 0 {
      (name, departs) = ("short {number}", @now + @rng.below(100))
      timetable = Timetable([trip(@any_stop(), departs, @any_stop(), departs + 5)], [])
      dispatch.post_run(edit @state, @now, name, Run(name, timetable))
    }

    @step("driver")
  }
}

test "a random day agrees with the model, and gives out both whole runs and pieces" {
  set_time_limit(5m)
  var accepted = List<Bool>(), journeys_in_vain = 0
  for seed in 0..150 {
    var world = World(seed)
    world.play_day()
    accepted.extend(world.accepted)
    journeys_in_vain += world.count_journeys_in_vain()
  }

  expect journeys_in_vain > 30
  expect accepted.count(is_whole => is_whole) > 150
    and accepted.count(is_whole => not is_whole) > 150
}

test "one driver's day of short runs agrees with the model" {
  set_time_limit(5m)
  var journeys_in_vain = 0
  for seed in 0..150 {
    var world = World(seed)
    world.play_short_runs()
    journeys_in_vain += world.count_journeys_in_vain()
  }

  expect journeys_in_vain > 40
}

test "days agree with the model when their travel times change" {
  set_time_limit(5m)
  for seed in 0..150 {
    var world = World(seed, changes_travel: true)
    if seed % 2 == 0 { world.play_day() } else { world.play_short_runs() }
  }
}
