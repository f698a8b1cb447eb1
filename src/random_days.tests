// Plays random days on both the program and the plain board. They have to refuse the same steps
// for the same reasons, and show the same things.
import error
import random { Rng }
import server/saved_state
import ./assignment { Person }
import ./board_routes { GapView, UnservedView, board_view }
import ./cover_routes { cover_view }
import ./dispatch { Wanted }
import ./harms
import ./limits { Limits, usual_limits }
import ./minutes { timestamp }
import ./plain_board { Entry, PlainBoard, PlainRun, PlainShift, Request, Step, Work }
import ./run { Run }
import ./samples { hour, point, trip }
import ./state { State }
import ./stops { Stop }
import ./timetable { Point, Timetable, Trip }
import ./views {
  AssignmentView, DayView, OfferView, PersonView, PieceView, PointView, RunView, TripView, WorkView,
}

type World {
  state: State,
  plain: PlainBoard,
  rng: Rng,
  made: Int = 0,
  changes_travel: Bool = false,
  gives_by_name: Bool = false,
  changes_until: Bool = false,
  sets_clock_back: Bool = false,
}

fn World.new(seed: Int) -> World {
  minutes_from_garage: Map<Text, Int> = Map.of_pairs([("A", 10), ("B", 25), ("C", 70)])
  plain = PlainBoard { now: hour(5), limits: usual_limits, minutes_from_garage }
  var world = World { state: State {}, plain, rng: random.new(u64(seed)) }
  world.state.stops.put("A", Stop { minutes_from_garage: 10 })
  world.state.stops.put("B", Stop {
    minutes_from_garage: 25,
    minutes_to: Map.of_pairs([("A", 20)]),
  })

  world.state.stops.put("C", Stop { minutes_from_garage: 70 })
  world.plain.limits = world.any_limits()
  world.state.limits = world.plain.limits
  world
}

// ## Taking a step on both

// As the routes do it.
fn perform(edit state: State, now: Int, step: Step) {
  (state.changed_at, state.request_minute) = (now, now)
  match step {
    :post(run) => {
      timetable = Timetable(run.trips, run.points[1..run.holders.size]) catch _ {
        panic("a bad timetable was drawn")
      }

      dispatch.post_run(edit state, now, run.id, Run(run.name, timetable))
    }
    :set_limits(limits) => dispatch.set_limits(edit state, now, limits)
    :move_stop(name, minutes_from_garage) =>
      dispatch.put_stop(edit state, now, name, Stop { minutes_from_garage })
    :cancel(run_id) => dispatch.cancel_run(edit state, now, run_id)
    :sign_in(driver, id, until) => dispatch.sign_in(edit state, now, id, driver, driver, until)
    :change_until(driver, until) =>
      dispatch.change_until(edit state, now, dispatch.shift_on_duty(state, now, driver), until)
    :ask(driver, id) =>
      dispatch.ask(edit state, now, dispatch.shift_on_duty(state, now, driver), id)
    :accept(driver, id) =>
      dispatch.accept(edit state, now, dispatch.shift_on_duty(state, now, driver), id)
    :decline(driver, id) =>
      dispatch.decline(edit state, now, dispatch.shift_on_duty(state, now, driver), id)
    :assign(driver, request) => _ = dispatch.assign(
      edit state,
      now,
      Person { id: "dee", name: "dee" },
      driver,
      wanted_by(request),
    )
    :release(driver, run_id) =>
      dispatch.release(edit state, now, dispatch.shift_on_duty(state, now, driver), run_id)
    :sign_off(driver) =>
      dispatch.sign_off(edit state, now, dispatch.shift_on_duty(state, now, driver))
  }
}

fn wanted_by(request: Request) -> Wanted {
  Wanted {
    run_id: request.run_id,
    from: request.from.map(at => timestamp(at)),
    to: request.to.map(at => timestamp(at)),
  }
}

fn request_for(work: Work) -> Request {
  Request { run_id: work.run_id, from: work.from.at, to: work.to.at }
}

fn code_of(failure: error.Error) -> Text {
  if failure.code == "" { "{failure.status}" } else { failure.code }
}

fn expect_rules_kept(before: State, after: State, now: Int, caller: Str, role: Int) {
  var tx = saved_state.fake_tx(caller, Moment.epoch() + 1m * now, role)
  saved_state.run_rules(before, after, edit tx)
  expect tx.broken_rule is none
}

fn World.apply(edit self, driver: Str, step: Step) {
  (before, plain_before) = (copy @state, copy @plain)
  var refusal = "", expected = ""
  perform(edit @state, @plain.now, step) catch error.Error(failure) { refusal = code_of(failure) }

  @plain.apply(step) catch refused { expected = refused.code }
  harms.check_refusal(plain_before, step, refusal)
  expect refusal == expected
  if refusal != "" {
    (@state, @plain) = (before, plain_before)
    @plain.seen.increment(refusal)
    return @compare()
  }

  (caller, role): (Str, Int) = match step {
    :accept(_, _) | :change_until(_, _) => (driver, 0)
    :assign(_, _) => ("dee", 1)
    else => (driver, 1)
  }

  expect_rules_kept(before, @state, @plain.now, caller, role)
  @compare()
  harms.check_step(plain_before, step, @plain)
  for was in plain_before.shifts {
    shift = @plain.shift(was.id)
    if shift.until <= @plain.now < was.rests_from { @check_rest(shift) }
  }
}

fn World.pass(edit self, minutes: Int) {
  for shift in @plain.shifts {
    if @plain.now < shift.until <= @plain.now + minutes { @check_rest(shift) }
  }

  @plain.pass(minutes)
}

// Call this from when the shift ends until rest starts. No later travel time applies to it.
fn World.check_rest(self, shift: PlainShift) {
  rested = shift.rests_from + @plain.limits.min_rest_minutes
  expect not @could_sign_in(shift.driver, rested - 1) and @could_sign_in(shift.driver, rested)

  // After a change of travel times, the board may think that a driver left later than they did.
  was_back = max(shift.until, @plain.way_back(shift).end)
  expect if @changes_travel { was_back <= shift.rests_from } else { was_back == shift.rests_from }
}

fn World.could_sign_in(self, driver: Str, minute: Int) -> Bool {
  var state = copy @state
  dispatch.sign_in(edit state, minute, "next", driver, driver, none) catch error.Error(_) {
    return false
  }

  true
}

fn World.compare(self) {
  expect @state.runs.size() == @plain.runs.size and @state.shifts.size() == @plain.shifts.size
  expect @state.assignments.all().values().map(views.assignment_view)
    == @plain.record.map(expected_entry)
  for run in @plain.runs { expect @state.run(run.id).holders == run.holders }
  for shift in @plain.shifts {
    if shift.until < @plain.now { continue }
    shown = views.day_view(@state, @plain.now, shift.id)
    expect @lasting_part(shown) == @lasting_part(expected_day(@plain, shift))
  }

  harms.check(@plain)
  if not @changes_travel { harms.check_leavers(@plain) }
}

// The board from now, from a little earlier or later, or for the 24 hours that end about now.
fn World.compare_board(edit self) {
  around_now = @plain.now - 200 + @minutes_below(400)
  from = [@plain.now, around_now, around_now - hour(24)][@rng.below(3)]
  shown = board_view(@state, @plain.now, from)
  for minutes_back in [1, 10, 60] { @check_board_at(@plain.now - minutes_back) }

  shifts = @plain.shifts.filter(shift => from < shift.until and shift.start < from + hour(24))
  days = shifts.map(shift => expected_day(@plain, shift))
  on_duty = days.filter(day => day.standing is not :off_duty)
  expect shown.drivers.first_items(on_duty.size) == on_duty
  expect shown.drivers.size == days.size
  expect days.all(day => shown.drivers.any(other => @lasting_part(other) == @lasting_part(day)))

  runs = @plain.runs
    .filter(run => from < run.whole().to.at and run.points[0].at < from + hour(24))
    .sorted_by(run => (run.points[0].at, run.id[..]))
  expect shown.runs == runs.map(run => expected_run(@plain, run))
  unserved = runs.flat_map(run => run.trips.filter_map(each => expected_unserved(run, each, from)))
  expect shown.unserved_trips == unserved.sorted_by(each => each.trip.from.at.moment())
  if unserved.any(each => each.gaps[0].from != each.trip.from.at) {
    @plain.seen.increment("partly served")
  }

  entries =
    @plain.record.filter(each => from < each.work.to.at and each.work.from.at < from + hour(24))
  expect shown.assignments == entries.map(expected_entry)
}

// The cover list has to agree with the plain board, and with really giving each driver the work.
fn World.compare_cover(edit self, request: Request) {
  work = @plain.requested(request) catch refused {
    _ = cover_view(@state, @plain.now, wanted_by(request)) catch failure {
      expect code_of(failure) == refused.code
      return
    }

    panic("the cover list should have been refused")
  }

  shown = cover_view(@state, @plain.now, wanted_by(request)) catch _ { panic("it was refused") }
  on_duty = @plain.shifts.filter(shift => @plain.is_on_duty(shift))
  expect shown.drivers.size == on_duty.size
  pieces = @plain.run(work.run_id)
    .parts()
    .filter(part => part.from == work.from and part.to.at <= work.to.at)
  for i, shift in on_duty {
    (row, day) = (shown.drivers[i], expected_day(@plain, shift))
    expect row.driver == day.driver and row.standing == day.standing
    refusal = row.refusal.map(code => "{code}")
    expect refusal == @plain.objection(shift, work) and refusal == @try_giving(shift, work)

    longest = pieces.last_where(piece => @try_giving(shift, piece) is none)
    expect row.longest == longest.map(piece => expected_work(@plain, shift, piece))
    if longest is some(piece) and piece != work { @plain.seen.increment("a shorter piece") }
  }
}

// Returns the refusal's code, if there is one.
fn World.try_giving(self, shift: PlainShift, work: Work) -> Text? {
  var state = copy @state
  perform(
    edit state,
    @plain.now,
    :assign(shift.driver, request_for(work)),
  ) catch error.Error(failure) {
    return code_of(failure)
  }

  none
}

// However far the clock has been set back, the cover list says what assigning would do.
fn World.check_cover_at(edit self, clock: Int) {
  now = @state.minute_at(Moment.epoch() + 1m * clock)
  run = @rng.choice(@plain.runs) else return
  request = request_for(run.whole())
  shown = cover_view(@state, now, wanted_by(request)) catch _ { panic("it was refused") }
  for driver in Set.of(@plain.shifts.map(shift => shift.driver)) {
    var state = copy @state, refusal: Text? = none
    perform(edit state, now, :assign(driver, request)) catch error.Error(failure) {
      refusal = code_of(failure)
    }

    rows = shown.drivers.filter(row => row.driver.id == driver)
    expect rows.map(row => row.refusal.map(code => "{code}"))
      == if refusal == "not_signed_in" { [] } else { [refusal] }
    if refusal is none {
      expect_rules_kept(@state, state, now, "dee", 1)
      @plain.seen.increment("given with the clock set back")
    }
  }
}

// A read may go by an earlier minute than the last change did, if the clock was set far back.
fn World.check_board_at(self, now: Int) {
  shown = board_view(@state, now, now)
  for day in shown.drivers {
    expect (day.standing is :deciding) == (day.offer is not none)
    if day.offer is some(offer) { expect @plain.runs.any(run => run.id == offer.work.run_id) }
  }
}

// A shift that has ended shows `leave_by` by the latest travel times (NOTES.md).
fn World.lasting_part(self, take day: DayView) -> DayView {
  if @changes_travel and day.until.moment() <= timestamp(@plain.now).moment() {
    for edit work in day.work { work.leave_by = work.from.at }
  }

  day
}

// Goes through the trip a minute at a time.
fn expected_unserved(run: PlainRun, listed: Trip, from: Int) -> UnservedView? {
  var gaps = List<(Int, Int)>()
  for minute in listed.from.at..listed.to.at {
    leg = run.points.count(place => place.at <= minute) - 1
    if run.holders[leg] is not none { continue }
    if gaps.last()?.1 == minute {
      gaps[gaps.size - 1].1 += 1
    } else {
      gaps.push((minute, minute + 1))
    }
  }

  if gaps.all(((_, end)) => end <= from) { return none }
  UnservedView {
    run_id: run.id,
    run_name: run.name,
    trip: expected_trip(listed),
    gaps: gaps.map(((start, end)) => GapView { from: timestamp(start), until: timestamp(end) }),
  }
}

fn expected_run(plain: PlainBoard, run: PlainRun) -> RunView {
  RunView {
    id: run.id,
    name: run.name,
    trips: run.trips.map(expected_trip),
    handovers: run.points[1..run.holders.size].map(expected_point),
    pieces: run.pieces().map(((work, holder)) => PieceView {
      from: expected_point(work.from),
      to: expected_point(work.to),
      driver: plain.shifts
        .first_where(shift => holder == shift.id)
        .map(shift => expected_person(shift.driver)),
    }),
  }
}

fn expected_person(name: Str) -> PersonView { PersonView { id: name, name } }

fn expected_entry(entry: Entry) -> AssignmentView {
  AssignmentView {
    at: timestamp(entry.at),
    by: expected_person("dee"),
    driver: expected_person(entry.driver),
    run_id: entry.work.run_id,
    run_name: entry.run_name,
    from: expected_point(entry.work.from),
    to: expected_point(entry.work.to),
    passed_over: entry.passed_over.map(name => expected_person(name)),
  }
}

fn expected_trip(listed: Trip) -> TripView {
  TripView { name: listed.name, from: expected_point(listed.from), to: expected_point(listed.to) }
}

fn expected_point(place: Point) -> PointView {
  PointView { stop: place.stop, at: timestamp(place.at) }
}

fn expected_work(plain: PlainBoard, shift: PlainShift, work: Work) -> WorkView {
  WorkView {
    run_id: work.run_id,
    run_name: plain.run(work.run_id).name,
    is_whole_run: plain.is_whole(work),
    leave_by: timestamp(plain.leave_time(shift, work)),
    from: expected_point(work.from),
    to: expected_point(work.to),
    driving_minutes: work.driving_minutes(),
  }
}

fn expected_day(plain: PlainBoard, shift: PlainShift) -> DayView {
  work = plain.held_by(shift).map(piece => expected_work(plain, shift, piece))
  offer = plain.open_offer(shift).map(open => OfferView {
    id: open.id,
    answer_by: timestamp(open.answer_by),
    work: expected_work(plain, shift, open.work),
  })

  DayView {
    driver: expected_person(shift.driver),
    standing: match (plain.is_on_duty(shift), shift.offer, offer) {
      (false, _, _) => :off_duty
      (_, none, _) => :ready
      (_, _, none) => :away
      else => :deciding
    },
    from: timestamp(shift.start),
    until: timestamp(shift.until),
    driving_minutes: work.sum(piece => piece.driving_minutes),
    work,
    offer,
  }
}

// ## Drawing steps

// Times are in steps of five minutes, so that they often land exactly on a limit.
fn World.minutes_below(edit self, limit: Int) -> Int { @rng.below(limit / 5) * 5 }

const stop_names = ["garage", "A", "B", "C"]

fn World.any_stop(edit self) -> Text { stop_names[@rng.below(stop_names.size)] }

fn open_run(id: Str, trips: [Trip], handovers: [Point]) -> PlainRun {
  points: List<Point> = [trips[0].from] + handovers + [trips[trips.size - 1].to]
  PlainRun { id, name: id, trips, points, holders: List<Text?>.filled(handovers.size + 1, none) }
}

fn World.any_run(edit self, id: Str, earliest: Int) -> PlainRun {
  var trips = List<Trip>(), handovers = List<Point>()
  var stop = @any_stop(), at = earliest + @minutes_below(240)
  last = @rng.below(5)
  for i in 0..=last {
    (to, arrives) = (@any_stop(), at + 20 + @minutes_below(60))
    if i > 0 and @rng.below(3) > 0 { handovers.push(point(stop, at)) }
    if @rng.below(3) == 0 { handovers.push(point(@any_stop(), at + 10)) }
    trips.push(trip(stop, at, to, arrives))
    stop = to
    at = arrives + @minutes_below(45)
    if i < last and arrives < at and @rng.below(4) == 0 { handovers.push(point(stop, arrives)) }
  }

  open_run(id, trips, handovers)
}

fn World.any_limits(edit self) -> Limits {
  Limits {
    max_driving_minutes: 100 + @minutes_below(200),
    max_minutes_without_break: 60 + @minutes_below(150),
    min_break_minutes: 10 + @minutes_below(30),
    max_shift_minutes: 400 + @minutes_below(200),
    min_rest_minutes: 30 + @minutes_below(90),
  }
}

fn World.new_id(edit self) -> Text {
  @made += 1
  "{@made}"
}

// A step that suits what the driver is doing.
fn World.likely_step(edit self, driver: Str) -> Step {
  (id, now, action) = (@new_id(), @plain.now, @rng.below(40))
  run_id = @rng.choice(@plain.runs.map(run => run.id)) else "none"
  if action <= 4 { return :post(@any_run(id, now)) }
  if action == 5 { return :cancel(run_id) }
  if action == 6 { return :set_limits(@any_limits()) }
  if action >= 35 and @changes_travel {
    return :move_stop(if @rng.below(2) == 0 { "A" } else { "C" }, @minutes_below(100))
  }

  at = @plain.find_on_duty(driver) else return :sign_in(driver, id, now + 100 + @minutes_below(300))
  if action == 7 { return :sign_off(driver) }
  if action <= 11 {
    held = @plain.held_by(@plain.shifts[at]).filter(work => now < work.to.at)
    return :release(
      driver,
      (if action == 8 { held.last() } else { held.first() })?.run_id else run_id,
    )
  }

  offer = @plain.open_offer(@plain.shifts[at]) else return :ask(driver, id)
  if action <= 14 { :decline(driver, offer.id) } else { :accept(driver, offer.id) }
}

// A step that pays no heed to that, and may well be refused.
fn World.careless_step(edit self, driver: Str) -> Step {
  (id, now) = (@new_id(), @plain.now)
  offer_id = @rng.choice(@plain.shifts.filter_map(shift => shift.offer?.id)) else "none"
  match @rng.below(7) {
    0 => :post(@any_run(id, now - 240))
    1 => :post(PlainRun { ..@any_run(id, now), name: @rng.choice(@plain.runs)?.name else id })
    2 => :post(open_run(id, [trip("A", now, "Zoo", now + 5)], []))
    3 => :sign_in(driver, id, now + @rng.below(2) * @plain.limits.max_shift_minutes + @rng.below(2))
    4 => :ask(driver, id)
    5 => :accept(driver, offer_id)
    else => :decline(driver, offer_id)
  }
}

// Mostly work that's yet to begin, and often on a run that the driver has turned down or lost.
fn World.any_request(edit self, driver: Str) -> Request {
  var runs = @plain.runs.filter(run => @plain.now < run.whole().to.at or @rng.below(10) == 0)
  if @plain.find_on_duty(driver) is some(at) and @rng.below(2) == 0 {
    refused = runs.filter(run => @plain.shifts[at].declined.has(run.id))
    if not refused.is_empty() { runs = refused }
  }

  run = @rng.choice(runs) else return Request { run_id: "none" }
  part = @rng.choice(run.parts()) else panic("a run has a part")
  (from, to) = (part.from.at, part.to.at)
  match @rng.below(12) {
    0 => Request { run_id: run.id, from: to, to: from }
    1 => Request { run_id: run.id, from: from + @rng.below(2), to: to + @rng.below(2) }
    2 | 3 => Request { run_id: run.id, from }
    4 | 5 => Request { run_id: run.id, to }
    6..=8 => Request { run_id: run.id }
    else => Request { run_id: run.id, from, to }
  }
}

// Work that the driver could be given, if there's any.
fn World.fair_request(edit self, driver: Str) -> Request? {
  shift = @plain.shifts[try @plain.find_on_duty(driver)]
  parts = @plain.runs.flat_map(run => run.parts()).filter(part => @plain.now <= part.from.at)
  work = try @rng.choice(parts.filter(part => @plain.objection(shift, part) is none))
  request_for(work)
}

// Takes work from a driver who is on the way to it, and then asks for them to have it back.
fn World.change_mind(edit self, driver: Str) {
  shift = copy @plain.shifts[@plain.find_on_duty(driver) else return]
  work = @plain.held_by(shift)
      .first_where(held => @plain.now <= held.from.at and shift.left_at(held) is not none)
    else return
  if @changes_travel {
    @apply(driver, :move_stop(if @rng.below(2) == 0 { "A" } else { "C" }, @minutes_below(40)))
  }

  @apply(driver, :release(driver, work.run_id))
  @compare_cover(request_for(work))
  @apply(driver, :assign(driver, request_for(work)))
}

fn World.give_by_name(edit self, driver: Str) {
  if @rng.below(3) == 0 { @change_mind(driver) }
  fair = if @rng.below(3) == 0 { @fair_request(driver) } else { none }
  request = fair else @any_request(driver)
  @compare_cover(request)
  @apply(driver, :assign(driver, request))
}

// Mostly within a minute of where the answer changes.
fn World.any_until(edit self, driver: Str) -> Int? {
  shift = copy @plain.shifts[try @plain.find_on_duty(driver)]
  near = match @rng.below(10) {
    0 => return none
    1 => @plain.now
    2 => shift.start + @plain.limits.max_shift_minutes
    3 => shift.until
    4 => shift.rests_from
    5 | 6 => @plain.soonest_back(shift)
    else => return @plain.now + @minutes_below(300)
  }

  near - 1 + @rng.below(3)
}

fn World.change_until(edit self, driver: Str) {
  before = copy @plain
  @apply(driver, :change_until(driver, @any_until(driver)))
  for was in before.shifts {
    offer = before.open_offer(was) else continue
    match @plain.shift(was.id).offer {
      none => @plain.seen.increment(
        if was.driver == driver { "own offer lost" } else { "another's offer lost" }
      )
      some(kept) => if kept != offer { @plain.seen.increment("less time to answer") }
    }
  }
}

fn World.step(edit self, driver: Str) {
  if @changes_until and @rng.below(3) == 0 { @change_until(driver) }
  if @gives_by_name and @rng.below(3) == 0 { @give_by_name(driver) }
  if @rng.below(8) == 0 { @apply(driver, @careless_step(driver)) }
  @apply(driver, @likely_step(driver))
  if @rng.below(5) == 0 { @compare_board() }
  if @sets_clock_back { @check_cover_at(@plain.now - 16 - @rng.below(200)) }
}

fn World.play_day(edit self) {
  for _ in 0..100 {
    if @rng.below(5) == 0 { @pass(@minutes_below(40)) }
    driver = "driver {@rng.below(4)}"
    @step(driver)
  }
}

// These buses are faster than any other travel, so one run is often the ride to the next, and the
// clock stops on any minute.
fn World.play_short_runs(edit self) {
  for number in 0..60 {
    @pass(@rng.below(6))
    if number % 2 == 0 {
      departs = @plain.now + @rng.below(100)
      @apply(
        "driver",
        :post(open_run(@new_id(), [trip(@any_stop(), departs, @any_stop(), departs + 5)], [])),
      )
    }

    @step("driver")
  }
}

// The driver's shift ends soon after a fast bus home from C, which they lose on the way there. The
// day goes on past the end of that shift.
fn World.play_lost_ride(edit self) {
  @changes_travel = true
  departs = @plain.now + 70 + @minutes_below(30)
  @apply("driver", :set_limits(Limits { ..@plain.limits, max_minutes_without_break: 100 }))
  @apply("driver", :sign_in("driver", "shift", departs + 5 + @minutes_below(30)))
  @apply("driver", :post(open_run("home", [trip("C", departs, "garage", departs + 5)], [])))
  @apply("driver", :ask("driver", "offer"))
  @apply("driver", :accept("driver", "offer"))
  @pass(departs - @plain.now - @rng.below(70))
  @apply("driver", if @rng.below(2) == 0 { :cancel("home") } else { :sign_off("driver") })
  for _ in 0..20 {
    @pass(@rng.below(20))
    if @rng.below(3) == 0 { @apply("driver", :move_stop("C", 40 + @minutes_below(100))) }
    @step("driver")
  }
}

// The driver waits at C, and fast buses home turn up around the minute when they have to leave.
// Another driver can only reach those at the handover.
fn World.play_last_stop(edit self) {
  (arrives, leaves) = (@plain.now + 20, @plain.now + 40)
  @apply("driver", :sign_in("driver", "shift", leaves + 70))
  @apply("driver", :post(open_run("out", [trip("garage", @plain.now, "C", arrives)], [])))
  @apply("driver", :ask("driver", "offer"))
  @apply("driver", :accept("driver", "offer"))
  @pass(25 + @rng.below(15))
  for _ in 0..30 {
    @pass(@rng.below(3))
    if @rng.below(4) == 0 {
      at = @plain.now + 10 + @rng.below(20)
      trips = [trip("C", at - 10, "A", at), trip("A", at, "garage", at + 5)]
      @apply("driver", :post(open_run(@new_id(), trips, [point("A", at)])))
    }

    @step(if @rng.below(2) == 0 { "driver" } else { "other" })
  }
}

// Plays 150 days, and returns how often each thing happened.
fn play(day: fn(edit World, Int)) -> Map<Text, Int> {
  var seen = Map<Text, Int>()
  for seed in 0..150 {
    var world = World(seed)
    day(edit world, seed)
    for name, count in world.plain.seen { seen.get_or_insert(name, 0) += count }
  }

  seen
}

fn missing(seen: Map<Text, Int>, wanted: [Str]) -> List<Str> {
  wanted.filter(name => not seen.has(name))
}

test "a random day goes as on the plain board, and gives out both whole runs and pieces" {
  set_time_limit(5m)
  seen = play((world, _) => world.play_day())
  expect seen["whole run"] > 150 and seen["piece"] > 150 and seen["journey in vain"] > 30
  expect seen["layover left out"] > 10
  expect missing(seen, ["relieved on the bus", "lost a later piece", "late back"]) == []
  expect missing(seen, ["nothing_to_release", "run_under_way", "404", "work_would_not_fit"]) == []
  expect missing(seen, ["out of turn", "offered unasked", "withdrawn", "lapsed", "partly served"])
    == []
  expect missing(seen, [
    "run_is_over", "unknown_stop", "already_posted", "already_signed_in", "bad_shift_end",
    "not_rested", "not_signed_in", "offer_gone",
  ]) == []
}

test "one driver's day of short runs goes as on the plain board" {
  set_time_limit(5m)
  seen = play((world, _) => world.play_short_runs())
  expect seen["journey in vain"] > 40
  expect missing(seen, ["lost a later piece", "late back"]) == []
}

test "days go as on the plain board when their travel times change" {
  set_time_limit(5m)
  seen = play((world, seed) => {
    world.changes_travel = true
    if seed % 2 == 0 { world.play_day() } else { world.play_short_runs() }
  })

  expect missing(seen, ["rest put off", "journey in vain", "work_would_not_fit"]) == []
}

test "a driver at their last stop counts only until they have to leave for the garage" {
  set_time_limit(5m)
  seen = play((world, seed) => {
    world.changes_travel = seed % 3 == 0
    world.play_last_stop()
  })

  expect seen["asked after leaving"] > 100 and seen["another had left"] > 100
  expect seen["answer before leaving"] > 30
  expect missing(seen, ["piece", "late back", "rest put off"]) == []
}

test "a driver who loses their ride home rests once they're back, whatever changes meanwhile" {
  set_time_limit(5m)
  seen = play((world, _) => world.play_lost_ride())
  expect seen["late back"] == 150
  expect missing(seen, ["rest put off", "not_rested"]) == []
}

test "days go as on the plain board when work is also given by name" {
  set_time_limit(5m)
  seen = play((world, seed) => {
    world.gives_by_name = true
    world.changes_travel = seed % 2 == 0
    match seed % 5 {
      0 => world.play_short_runs()
      1 => world.play_last_stop()
      else => world.play_day()
    }
  })

  expect seen["whole run by name"] > 100 and seen["piece by name"] > 100
  expect seen["given after a refusal"] > 50 and seen["given while away"] > 30
  expect seen["given again"] > 20 and seen["a shorter piece"] > 50
  expect seen["offer passed over"] > 10 and seen["turn passed over"] > 20
  expect missing(seen, [
    "404", "bad_piece", "not_signed_in", "work_taken", "cannot_reach", "over_limits",
    "can_go_whole",
  ]) == []
}

test "days go as on the plain board when drivers change when their shifts end" {
  set_time_limit(5m)
  seen = play((world, seed) => {
    world.changes_until = true
    world.changes_travel = seed % 3 == 0
    world.gives_by_name = seed % 4 == 0
    if seed % 5 == 0 { world.play_short_runs() } else { world.play_day() }
  })

  expect seen["sooner"] > 100 and seen["later"] > 100
  expect missing(seen, ["own offer lost", "another's offer lost"]) == []
  expect missing(seen, ["not_signed_in", "bad_shift_end", "work_would_not_fit"]) == []
  expect seen["offer_pending"] > 30
}

test "a driver who is far from the garage changes their shift's end as on the plain board" {
  set_time_limit(5m)
  seen = play((world, seed) => {
    world.changes_until = true
    if seed % 2 == 0 { world.play_last_stop() } else { world.play_lost_ride() }
  })

  expect seen["later when late back"] > 10
  expect missing(seen, ["less time to answer", "cannot_get_back", "already_left"]) == []
}

test "the cover list agrees with assigning when the clock has been set far back" {
  set_time_limit(5m)
  seen = play((world, seed) => {
    world.sets_clock_back = true
    world.changes_until = seed % 2 == 0
    world.changes_travel = seed % 3 == 0
    if seed % 5 == 0 { world.play_day() } else { world.play_short_runs() }
  })

  expect seen["given with the clock set back"] > 100
}
