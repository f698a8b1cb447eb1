// A slow, plain board, written from README.md and NOTES.md. It keeps its own runs, drivers and
// rotation, and never looks at the program's, so it can say what each step should do.
import ./limits { Limits }
import ./minutes { Span }
import ./timetable { Legs, Point, Trip }

pub data PlainRun {
  id: Text,
  name: Text,
  trips: List<Trip>,
  points: List<Point>,
  holders: List<Text?>,
}

pub data Work { run_id: Text, legs: Legs, trips: List<Trip>, from: Point, to: Point }

pub data PlainOffer { id: Text, work: Work, answer_by: Int }

// A driver was seen to set out for some work. If they lose it, the journey stays in vain even if
// they're given that work again.
pub data Departure { work: Work, at: Int, is_in_vain: Bool = false }

// What a dispatcher asks for.
pub data Request { run_id: Text, from: Int? = none, to: Int? = none }

pub data Entry { at: Int, driver: Text, work: Work, run_name: Text, passed_over: Text? }

pub data PlainShift {
  id: Text,
  driver: Text,
  start: Int,
  until: Int,
  rests_from: Int,
  rested_from: Int?,
  offer: PlainOffer? = none,
  declined: List<Text> = [],
  departures: List<Departure> = [],
  is_signed_off: Bool = false,
  left_for_garage: Int? = none,
}

pub data PlainBoard {
  now: Int,
  limits: Limits,
  minutes_from_garage: Map<Text, Int>,
  runs: List<PlainRun> = [],
  shifts: List<PlainShift> = [],  // in the order of the rotation
  record: List<Entry> = [],
  seen: Map<Text, Int> = Map(),  // how often each thing has happened that a test wants to reach
}

pub type Step =
  | post(PlainRun)
  | sign_in(driver: Text, shift_id: Text, until: Int)
  | change_until(driver: Text, until: Int?)
  | ask(driver: Text, offer_id: Text)
  | accept(driver: Text, offer_id: Text)
  | decline(driver: Text, offer_id: Text)
  | assign(driver: Text, request: Request)
  | release(driver: Text, run_id: Text)
  | sign_off(driver: Text)
  | cancel(run_id: Text)
  | set_limits(Limits)
  | move_stop(name: Text, minutes_from_garage: Int)

pub data Refused { code: Text }

fn refuse(code: Str) -> never { fail Refused { code } }

// ## Runs

pub fn PlainRun.work(self, from: Int, to: Int) -> Work {
  Work { run_id: @id, legs: Legs { from, to }, trips: @trips, from: @points[from], to: @points[to] }
}

pub fn PlainRun.whole(self) -> Work { @work(0, @holders.size) }

// Every part that the run could be cut into, including the whole.
pub fn PlainRun.parts(self) -> List<Work> {
  var parts = List<Work>()
  for to in 1..=@holders.size {
    for from in 0..to { parts.push(@work(from, to)) }
  }

  parts
}

pub fn PlainRun.pieces(self) -> List<(Work, Text?)> {
  var pieces = List<(Work, Text?)>(), from = 0
  for legs in @holders.chunks_by(holder => holder else "") {
    pieces.push((@work(from, from + legs.size), legs[0]))
    from += legs.size
  }

  pieces
}

pub fn PlainBoard.run(self, id: Str) -> edit PlainRun {
  @runs.first_where(run => run.id == id) else panic("no such run")
}

pub fn PlainBoard.is_whole(self, work: Work) -> Bool {
  work.legs.to - work.legs.from == @run(work.run_id).holders.size
}

fn Work.is_driving(self, minute: Int) -> Bool {
  @from.at <= minute < @to.at and @trips.any(each => each.from.at <= minute < each.to.at)
}

pub fn Work.driving_minutes(self) -> Int {
  var total = 0
  for minute in @from.at..@to.at {
    if @is_driving(minute) { total += 1 }
  }

  total
}

fn Work.starts_as(self, other: Work) -> Bool { @run_id == other.run_id and @from == other.from }

pub fn Work.overlaps(self, other: Work) -> Bool {
  @run_id == other.run_id and @from.at < other.to.at and other.from.at < @to.at
}

// ## A driver's day

pub fn PlainBoard.shift(self, id: Str) -> read PlainShift {
  @shifts.first_where(shift => shift.id == id) else panic("no such shift")
}

// Only A and B have a direct time.
fn PlainBoard.travel(self, from: Str, to: Str) -> Int {
  if from == to { return 0 }
  if (from, to) is ("A", "B") | ("B", "A") { return 20 }
  (@minutes_from_garage.get(from) else 0) + (@minutes_from_garage.get(to) else 0)
}

pub fn PlainBoard.held_by(self, shift: PlainShift) -> List<Work> {
  var held = List<Work>()
  for run in @runs {
    if not run.holders.has(shift.id) { continue }
    for (work, holder) in run.pieces() {
      if holder == shift.id { held.push(work) }
    }
  }

  held.sorted_by(work => work.from.at)
}

pub fn PlainShift.left_at(self, work: Work) -> Int? {
  is_journey = work.from == work.to
  @departures.first_where(
    seen => seen.work.starts_as(work) and (is_journey or not seen.is_in_vain)
  )?.at
}

// A driver who set out for work that they no longer hold only goes as far as its start.
pub fn PlainBoard.day_of(self, shift: PlainShift) -> List<Work> {
  held = @held_by(shift)
  in_vain = shift.departures.filter(
    seen => seen.is_in_vain or not held.any(work => work.starts_as(seen.work))
  )
  held + in_vain.map(seen => Work { ..seen.work, to: seen.work.from })
}

fn PlainBoard.last_place(self, shift: PlainShift) -> Point {
  @day_of(shift).max_by(work => work.to.at)?.to else Point { stop: "garage", at: shift.start }
}

// When the driver would be at the garage, if they left as soon as they could.
pub fn PlainBoard.soonest_back(self, shift: PlainShift) -> Int {
  place = @last_place(shift)
  max(@now, place.at) + @travel(place.stop, "garage")
}

pub fn PlainBoard.travel_to(self, work: Work, day: [Work]) -> Int {
  earlier = day.filter(other => other.to.at <= work.from.at)
  @travel(earlier.max_by(other => other.to.at)?.to.stop else "garage", work.from.stop)
}

// A new travel time never shortens a journey that has begun, and doesn't change one that's over or
// in vain.
fn PlainBoard.leaves(self, shift: PlainShift, work: Work, day: [Work]) -> Int {
  if work.from == work.to {
    return shift.left_at(work) else panic("a journey in vain has begun")
  }

  if work.from.at <= @now and shift.left_at(work) is some(left) { return left }
  last_minute = work.from.at - @travel_to(work, day)
  min(last_minute, shift.left_at(work) else last_minute)
}

pub fn PlainBoard.leave_time(self, shift: PlainShift, work: Work) -> Int {
  @leaves(shift, work, @day_of(shift))
}

fn PlainBoard.latest_end(self, shift: PlainShift) -> Int {
  min(shift.until, shift.start + @limits.max_shift_minutes)
}

type Activity = free | traveling | on_layover | driving

// Goes through the shift a minute at a time.
pub fn PlainBoard.is_legal(self, shift: PlainShift, work: [Work]) -> Bool {
  end = @latest_end(shift)
  var day = List.filled(end - shift.start, Activity.free)
  for piece in work {
    leaves = @leaves(shift, piece, work)

    // A journey in vain may leave a driver too far out. One who has signed off only goes back from
    // where they finish, and nobody goes back from a piece once they've begun a later one.
    is_excused = piece.from == piece.to
      or (shift.is_signed_off and work.any(other => piece.to.at < other.to.at))
      or work.any(other => other.from != other.to and piece.to.at <= other.from.at < @now)
    way_back = if is_excused { 0 } else { @travel(piece.to.stop, "garage") }
    if leaves < shift.start or piece.to.at + way_back > end { return false }
    if shift.rested_from is some(last) and shift.start - last < @limits.min_rest_minutes {
      return false
    }

    for minute in leaves..piece.to.at {
      if day[minute - shift.start] is not :free { return false }
      day[minute - shift.start] = if minute < piece.from.at {
        :traveling
      } else if piece.is_driving(minute) {
        :driving
      } else {
        :on_layover
      }
    }
  }

  var paused: Int = @limits.min_break_minutes, since_break = 0
  for activity in day {
    since_break += 1
    if activity is :free | :on_layover {
      paused += 1
      continue
    }

    if paused >= @limits.min_break_minutes { since_break = 1 }
    paused = 0
    if since_break > @limits.max_minutes_without_break { return false }
  }

  day.count(activity => activity is :driving) <= @limits.max_driving_minutes
}

pub fn PlainBoard.could_fit(self, shift: PlainShift, work: Work) -> Bool {
  is_open = @run(work.run_id).holders[work.legs.from..work.legs.to].all(holder => holder is none)
  if not is_open or work.from.at < @now or shift.declined.has(work.run_id) { return false }
  day = @day_of(shift)
  @now <= @leaves(shift, work, day)
    and day.all(other => other.to.at <= work.from.at or shift.left_at(other) is none)
    and @is_legal(shift, day + [work])
}

// The last minute that gets the driver from their last stop to the garage when their rest starts.
fn PlainBoard.time_to_leave(self, shift: PlainShift) -> Int {
  shift.rests_from - @travel(@last_place(shift).stop, "garage")
}

fn PlainBoard.has_left(self, shift: PlainShift) -> Bool {
  @time_to_leave(shift) < @now and @held_by(shift).all(work => work.to.at <= @now)
}

pub fn PlainBoard.could_take(self, shift: PlainShift, work: Work) -> Bool {
  @could_fit(shift, work) and not @has_left(shift)
}

// Once their work is over, a driver leaves if they have signed off, or have to so as to be in time.
pub fn PlainBoard.way_back(self, shift: PlainShift) -> Span {
  place = @last_place(shift)
  (minutes, can_leave) = (@travel(place.stop, "garage"), max(@now, place.at))
  start = shift.left_for_garage
    else (if shift.is_signed_off { can_leave } else { max(can_leave, shift.until - minutes) })
  Span { start, end: start + minutes }
}

// Drivers do as the board tells them.
pub fn PlainBoard.pass(edit self, minutes: Int) {
  later = @now + minutes
  for at, shift in copy @shifts {
    if shift.until < @now { continue }
    for work in @held_by(shift) {
      leaves = @leave_time(shift, work)
      if leaves < later and shift.left_at(work) is none {
        @shifts[at].departures.push(Departure { work, at: leaves })
      }
    }

    heads_back = @way_back(shift).start
    if heads_back < later { @shifts[at].left_for_garage = heads_back }
  }

  @now = later
}

// ## Offers

pub fn PlainBoard.is_on_duty(self, shift: PlainShift) -> Bool {
  @now < shift.until and not shift.is_signed_off
}

pub fn PlainBoard.open_offer(self, shift: PlainShift) -> PlainOffer? {
  offer = try shift.offer
  if @is_on_duty(shift) and @now <= offer.answer_by { offer } else { none }
}

pub fn PlainBoard.is_free(self, shift: PlainShift) -> Bool {
  @is_on_duty(shift) and shift.offer is none
}

pub fn PlainBoard.offered(self) -> List<Work> {
  @shifts.filter_map(shift => @open_offer(shift)?.work)
}

pub fn PlainBoard.could_go_whole(self, run: PlainRun) -> Bool {
  @shifts.any(
    shift => (@is_free(shift) or @open_offer(shift) is not none) and @could_take(shift, run.whole())
  )
}

// The work begins or ends with legs that have no driving, and are as long as a break.
pub fn PlainBoard.has_parked_end(self, work: Work) -> Bool {
  @run(work.run_id).parts().any(part => {
    ((part.from == work.from and part.to.at <= work.to.at)
        or (part.to == work.to and work.from.at <= part.from.at))
      and part.to.at - part.from.at >= @limits.min_break_minutes
      and part.driving_minutes() == 0
  })
}

fn PlainBoard.offer_work(edit self, asker: Size, id: Str) {
  runs = @runs.sorted_by(run => (run.points[0].at, run.id[..]))
  for work in runs.map(run => run.whole()) {
    if not @is_free(@shifts[asker]) { return }
    if @offered().has(work) { continue }
    is_urgent = @could_take(@shifts[asker], work) and @leave_time(@shifts[asker], work) <= @now + 10
    next = @shifts.find_where(shift => @is_free(shift) and @could_take(shift, work)) else continue
    if next != asker {
      @seen.increment(if is_urgent { "out of turn" } else { "offered unasked" })
    }

    @shifts[if is_urgent { asker } else { next }].offer = PlainOffer {
      id,
      work,
      answer_by: @now + 5,
    }
  }

  if not @is_free(@shifts[asker]) { return }
  offered = @offered()
  pieces = runs
    .filter(run => not @could_go_whole(run))
    .flat_map(run => run.parts())
    .sorted_by(work => (work.from.at, -work.to.at))
  for work in pieces {
    if offered.any(other => other.overlaps(work)) or not @could_take(@shifts[asker], work) {
      continue
    }

    if work.driving_minutes() == 0 { continue }
    if @has_parked_end(work) {
      @seen.increment("layover left out")
      continue
    }

    @shifts[asker].offer = PlainOffer { id, work, answer_by: @now + 5 }
    return
  }
}

fn PlainBoard.review_offers(edit self) {
  for at, shift in copy @shifts {
    offer = @open_offer(shift) else continue
    is_needless_cut = not @is_whole(offer.work) and @could_go_whole(@run(offer.work.run_id))
    if is_needless_cut or not @could_take(shift, offer.work) {
      @seen.increment("withdrawn")
      @shifts[at].offer = none
      continue
    }

    var answer_by = offer.answer_by
    for work in @held_by(shift) + [offer.work] {
      if offer.work.from.at <= work.from.at { answer_by = min(answer_by, @leave_time(shift, work)) }
    }

    if @time_to_leave(shift) < answer_by {
      @seen.increment("answer before leaving")
      answer_by = @time_to_leave(shift)
    }

    @shifts[at].offer = PlainOffer { ..offer, answer_by }
  }
}

fn PlainBoard.send_to_back(edit self, at: Size) {
  shift = @shifts.remove(at)
  @shifts.push(PlainShift { ..shift, offer: none })
}

// ## Steps

// A step that's refused may have been half done, so take it on a copy.
pub fn PlainBoard.apply(edit self, step: Step) {
  match step {
    :post(run) => @post(run)
    :sign_in(driver, id, until) => @sign_in(driver, id, until)
    :change_until(driver, until) => @change_until(@on_duty(driver), until)
    :ask(driver, offer_id) => @ask(driver, offer_id)
    :accept(driver, offer_id) => @answer(@on_duty(driver), offer_id, true)
    :decline(driver, offer_id) => @answer(@on_duty(driver), offer_id, false)
    :assign(driver, request) => @assign(driver, request)
    :release(driver, run_id) => @release(@on_duty(driver), run_id)
    :sign_off(driver) => @sign_off(@on_duty(driver))
    :cancel(run_id) => @cancel(run_id)
    :set_limits(limits) => {
      @limits = limits
      @refuse_unless_work_fits()
    }
    :move_stop(name, minutes) => @move_stop(name, minutes)
  }

  @review_offers()
}

pub fn PlainBoard.find_on_duty(self, driver: Str) -> Size? {
  @shifts.find_where(shift => shift.driver == driver and @is_on_duty(shift))
}

fn PlainBoard.on_duty(self, driver: Str) -> Size {
  @find_on_duty(driver) else refuse("not_signed_in")
}

fn PlainBoard.post(edit self, run: PlainRun) {
  new = run.whole()
  if new.to.at <= @now { refuse("run_is_over") }
  if run.points.any(point => point.stop != "garage" and not @minutes_from_garage.has(point.stop)) {
    refuse("unknown_stop")
  }

  for namesake in @runs.filter(other => other.name == run.name).map(other => other.whole()) {
    if namesake.from.at < new.to.at and new.from.at < namesake.to.at { refuse("already_posted") }
  }

  @runs.push(run)
}

fn PlainBoard.sign_in(edit self, driver: Str, id: Str, until: Int) {
  if @find_on_duty(driver) is not none { refuse("already_signed_in") }
  if until <= @now or until - @now > @limits.max_shift_minutes { refuse("bad_shift_end") }
  rested_from = @shifts.filter(shift => shift.driver == driver).map(shift => shift.rests_from).max()
  if rested_from is some(last) and @now - last < @limits.min_rest_minutes { refuse("not_rested") }
  @shifts.push(PlainShift { id, driver, start: @now, until, rests_from: until, rested_from })
}

fn PlainBoard.change_until(edit self, at: Size, wanted: Int?) {
  was = copy @shifts[at]
  until = wanted else (was.start + @limits.max_shift_minutes)
  if until <= @now or until - was.start > @limits.max_shift_minutes { refuse("bad_shift_end") }

  if not @is_legal(PlainShift { ..was, until }, @day_of(was)) { refuse("work_would_not_fit") }

  if @has_left(was) {
    if until < was.until { refuse("cannot_get_back") }
    if until > was.rests_from { refuse("already_left") }
  } else if until < was.until and until < @soonest_back(was) {
    refuse("cannot_get_back")
  } else {
    @shifts[at].rests_from = max(until, @soonest_back(was))

    // If they were seen to leave, a shorter travel time has since put them back at their stop.
    @shifts[at].left_for_garage = none
  }

  @shifts[at].until = until
  if until < was.until
      and @open_offer(was) is some(offer)
      and not @could_take(@shifts[at], offer.work) {
    refuse("offer_pending")
  }

  if until != was.until {
    @seen.increment(if until < was.until { "sooner" } else { "later" })
  }

  if was.until < min(until, was.rests_from) { @seen.increment("later when late back") }
}

fn PlainBoard.ask(edit self, driver: Str, offer_id: Str) {
  at = @on_duty(driver)
  if @shifts[at].offer is some(offer) and offer.answer_by < @now {
    @seen.increment("lapsed")
    @send_to_back(at)
  }

  for shift in @shifts.filter(each => @is_on_duty(each) and @has_left(each)) {
    if @runs.any(run => @could_fit(shift, run.whole())) {
      @seen.increment(
        if shift.driver == driver { "asked after leaving" } else { "another had left" }
      )
    }
  }

  @offer_work(@on_duty(driver), offer_id)
}

fn PlainBoard.answer(edit self, at: Size, offer_id: Str, accepts: Bool) {
  offer = @open_offer(@shifts[at]) else refuse("offer_gone")
  if offer.id != offer_id { refuse("offer_gone") }
  if accepts {
    @seen.increment(if @is_whole(offer.work) { "whole run" } else { "piece" })
    @take_on(at, offer.work)
  } else {
    @shifts[at].declined.push(offer.work.run_id)
  }

  @send_to_back(at)
}

fn PlainBoard.take_on(edit self, at: Size, work: Work) {
  @give(work, @shifts[at].id)
  @shifts[at].rests_from = @shifts[at].until
  @shifts[at].left_for_garage = none
}

fn PlainBoard.give(edit self, work: Work, holder: Text?) {
  for leg in work.legs.from..work.legs.to { @run(work.run_id).holders[leg] = holder }
}

// ## Giving work by name

pub fn PlainBoard.requested(self, request: Request) -> Work {
  run = @runs.first_where(each => each.id == request.run_id) else refuse("404")
  (from, to) = (request.from else run.whole().from.at, request.to else run.whole().to.at)
  work = run.parts().first_where(part => part.from.at == from and part.to.at == to)
    else refuse("bad_piece")
  if work.driving_minutes() == 0 { refuse("bad_piece") }
  work
}

// Whether the driver has to be somewhere else at any minute of their day.
fn PlainBoard.has_clash(self, shift: PlainShift, day: [Work]) -> Bool {
  var busy = Set<Int>()
  for work in day {
    for minute in @leaves(shift, work, day)..work.to.at {
      if busy.has(minute) { return true }
      busy.add(minute)
    }
  }

  false
}

// The code that giving this work to a driver who is on duty would be refused with.
pub fn PlainBoard.objection(self, shift: PlainShift, work: Work) -> Text? {
  run = @run(work.run_id)
  if run.holders[work.legs.from..work.legs.to].any(holder => holder is not none) {
    return "work_taken"
  }

  day = @day_of(shift)
  if @leaves(shift, work, day) < @now
      or day.any(other => work.from.at < other.to.at and shift.left_at(other) is not none)
      or @has_clash(shift, day + [work])
      or @has_left(shift) {
    return "cannot_reach"
  }

  if not @is_legal(shift, day + [work]) { return "over_limits" }
  if not @is_whole(work) and @could_go_whole(run) { "can_go_whole" } else { none }
}

fn PlainBoard.assign(edit self, driver: Str, request: Request) {
  work = @requested(request)
  at = @on_duty(driver)
  shift = copy @shifts[at]
  if @objection(shift, work) is some(code) { refuse(code) }

  @seen.increment(if @is_whole(work) { "whole run by name" } else { "piece by name" })
  if shift.declined.has(work.run_id) { @seen.increment("given after a refusal") }
  if shift.departures.any(seen => seen.work.starts_as(work)) { @seen.increment("given again") }
  if shift.offer is not none and @open_offer(shift) is none { @seen.increment("given while away") }
  passed_over = @passed_over(at, work)
  @record.push(Entry { at: @now, driver, work, run_name: @run(work.run_id).name, passed_over })
  @take_on(at, work)
  @send_to_back(at)
}

fn PlainBoard.passed_over(edit self, at: Size, work: Work) -> Text? {
  others = @shifts[..at] + @shifts[at + 1..]
  offered = others.filter(other => @open_offer(other) is some(offer) and offer.work.overlaps(work))
  ahead = @shifts[..at].filter(other => @is_free(other) and @could_take(other, work))
  if not offered.is_empty() { @seen.increment("offer passed over") }
  if not ahead.is_empty() { @seen.increment("turn passed over") }
  (offered + ahead).first()?.driver
}

// ## Taking work back

fn PlainBoard.release(edit self, at: Size, run_id: Str) {
  if not @take_back(at, work => work.run_id == run_id) { refuse("nothing_to_release") }
  @shifts[at].declined.push(run_id)
}

fn PlainBoard.sign_off(edit self, at: Size) {
  _ = @take_back(at, _ => true)
  back = @soonest_back(@shifts[at])
  edit shift = @shifts[at]
  shift.is_signed_off = true
  if back < shift.until { (shift.until, shift.rests_from) = (back, back) }
}

fn PlainBoard.cancel(edit self, run_id: Str) {
  if not @runs.any(run => run.id == run_id) { refuse("404") }
  if @run(run_id).pieces().any(((work, holder)) => holder is not none and work.from.at < @now) {
    refuse("run_under_way")
  }

  for at in 0..@shifts.size {
    _ = @take_back(at, work => work.run_id == run_id)
    if @open_offer(@shifts[at])?.work.run_id == run_id { @shifts[at].offer = none }
  }

  @runs.retain(run => run.id != run_id)
}

// Returns whether the driver lost anything.
fn PlainBoard.take_back(edit self, at: Size, is_chosen: fn(Work) -> Bool) -> Bool {
  shift = copy @shifts[at]
  held = @held_by(shift)
  lost = held.filter(is_chosen).filter_map(work => @part_to_hand_over(shift, work))
  first_lost = lost.first() else return false
  if shift.left_at(first_lost) is not none { @seen.increment("journey in vain") }
  if not held.has(first_lost) { @seen.increment("relieved on the bus") }

  // They start over with their later work, and get back what they can still do.
  later = held.filter(work => not is_chosen(work) and first_lost.from.at < work.from.at)
  for work in lost + later { @give(work, none) }
  for work in later {
    if @could_fit(PlainShift { ..shift, declined: [] }, work) {
      @give(work, shift.id)
    } else {
      @seen.increment("lost a later piece")
    }
  }

  for edit seen in @shifts[at].departures {
    if lost.any(work => work.starts_as(seen.work)) { seen.is_in_vain = true }
  }

  @shifts[at].rests_from = max(shift.until, @soonest_back(shift))
  if @shifts[at].rests_from > shift.until { @seen.increment("late back") }
  true
}

fn PlainBoard.part_to_hand_over(self, shift: PlainShift, work: Work) -> Work? {
  if @now <= work.from.at { return work }
  rests = @run(work.run_id).parts().filter(part => part.to == work.to and @now <= part.from.at)
  rests
    .filter(part => part.from.at + @travel(part.from.stop, "garage") <= @latest_end(shift))
    .min_by(part => part.from.at)
}

// ## New limits and travel times

fn PlainBoard.refuse_unless_work_fits(self) {
  for shift in @shifts.filter(each => @now < each.until) {
    is_late = @held_by(shift).any(work => match shift.left_at(work) {
      some(left) => @now < work.from.at and @leave_time(shift, work) < left
      none => @leave_time(shift, work) < @now
    })

    if is_late or not @is_legal(shift, @day_of(shift)) { refuse("work_would_not_fit") }
  }
}

fn PlainBoard.move_stop(edit self, name: Str, minutes: Int) {
  extra = minutes - @minutes_from_garage[name]
  for at, shift in copy @shifts {
    if shift.rests_from <= @now or @last_place(shift).stop != name or extra == 0 { continue }
    @shifts[at].rests_from = max(shift.until, min(@soonest_back(shift), shift.rests_from) + extra)
    if @shifts[at].rests_from > shift.rests_from { @seen.increment("rest put off") }
  }

  @minutes_from_garage[name] = minutes
  @refuse_unless_work_fits()
}
