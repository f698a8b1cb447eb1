// In these tests a run's id is its name, and a shift's id is its driver's name. Central is ten
// minutes from the garage.
import error
import ./limits { LimitMinutes }
import ./samples { hour, hourly_loop, point, trip }
import ./stops { TravelMinutes }
import ./timetable { Point, Timetable, Trip }

type Garage { state: State, now: Minute }

// At 05:00.
fn Garage.new() -> Garage {
  var state = State {}
  state.stops.put("Central", Stop { minutes_from_garage: 10 })
  Garage { state, now: hour(5) }
}

fn Garage.post(edit self, name: Str, first_hour: Int, hours: Int) {
  post_run(edit @state, @now, name, Run(name, hourly_loop(first_hour, hours)))
}

fn Garage.sign_in(edit self, name: Str, until_hour: Int = 18) {
  sign_in(edit @state, @now, name, name, name, hour(until_hour))
}

// Returns what the driver is offered.
fn Garage.ask(edit self, name: Str) -> Text {
  ask(edit @state, @now, name, "offer")
  @offer_to(name)
}

fn Garage.accept(edit self, name: Str) { accept(edit @state, @now, name, "offer") }
fn Garage.decline(edit self, name: Str) { decline(edit @state, @now, name, "offer") }

// Asks for work and accepts it.
fn Garage.work(edit self, name: Str) -> Text {
  offered = @ask(name)
  @accept(name)
  offered
}

// "41 6-9" is the trips of run 41 that leave from 06:00 up to 09:00.
fn Garage.offer_to(self, name: Str) -> Text {
  offer = @state.shift(name).unlapsed_offer(@now) else return "nothing"
  span = @state.run(offer.run_id).timetable.span_of(offer.legs)
  "{offer.run_id} {span.start / 60}-{span.end.ceil_div(60)}"
}

test "the earliest run goes to the first in the rotation, whoever asks" {
  var garage = Garage()
  garage.post("late", 9, 4)
  garage.post("early", 6, 4)
  for name in ["ann", "bo", "cy"] { garage.sign_in(name) }

  expect garage.ask("cy") == "nothing"
  expect garage.offer_to("ann") == "early 6-10" and garage.offer_to("bo") == "late 9-13"
  expect garage.ask("ann") == "early 6-10"
}

test "nobody behind the asker is offered anything" {
  var garage = Garage()
  for name in ["41", "42"] { garage.post(name, 6, 4) }
  for name in ["ann", "bo"] { garage.sign_in(name) }
  expect garage.ask("ann") == "41 6-10" and garage.offer_to("bo") == "nothing"
}

test "a driver who can't take a run is passed over" {
  var garage = Garage()
  garage.post("41", 6, 4)
  garage.sign_in("ann", until_hour: 9)
  garage.sign_in("bo", until_hour: 10)
  expect garage.ask("bo") == "41 6-10"
}

test "a driver who lets an offer lapse is away until they ask, and then at the back" {
  var garage = Garage()
  garage.post("41", 6, 4)
  for name in ["ann", "bo", "cy"] { garage.sign_in(name) }
  expect garage.ask("bo") == "nothing"

  garage.now += 5
  expect garage.ask("bo") == "nothing"
  garage.now += 1
  expect garage.state.shift("ann").standing(garage.now) == :away
  expect garage.ask("bo") == "41 6-10"

  garage.post("42", 6, 4)
  expect garage.ask("ann") == "nothing" and garage.offer_to("cy") == "42 6-10"
}

test "an offer lapses once it's too late to set out" {
  var garage = Garage()
  garage.post("41", 6, 1)
  garage.sign_in("ann")
  garage.now = hour(5, 50)
  expect garage.ask("ann") == "41 6-7"
  garage.now += 1
  expect garage.offer_to("ann") == "nothing" and garage.ask("ann") == "nothing"
}

const offer_gone = "offer_gone"

// The code of the refusal that a step meets, or else "".
fn refusal_of(step: fn() fails error.Error) -> Text {
  step() catch failure { return failure.code }
  ""
}

test "a driver who accepts goes to the back of the rotation" {
  var garage = Garage()
  for name in ["ann", "bo"] { garage.sign_in(name) }
  for hour in [6, 8, 10] { garage.post("run{hour}", hour, 1) }
  expect garage.work("ann") == "run6 6-7"
  expect garage.ask("ann") == "run10 10-11" and garage.offer_to("bo") == "run8 8-9"
}

test "a driver who declines goes to the back, and isn't offered that run again" {
  var garage = Garage()
  for name in ["ann", "bo"] { garage.sign_in(name) }
  garage.post("41", 6, 4)
  expect garage.ask("ann") == "41 6-10"
  garage.decline("ann")
  expect garage.ask("ann") == "nothing" and garage.offer_to("bo") == "41 6-10"

  garage.decline("bo")
  garage.post("42", 6, 4)
  expect garage.ask("bo") == "nothing" and garage.offer_to("ann") == "42 6-10"
}

test "an offer can be answered once, and only in time" {
  var garage = Garage()
  garage.sign_in("ann")
  garage.post("41", 6, 4)
  _ = garage.ask("ann")
  expect refusal_of(() => accept(edit garage.state, garage.now, "ann", "other")) == offer_gone
  garage.now += 6
  expect refusal_of(() => garage.accept("ann")) == offer_gone

  expect garage.work("ann") == "41 6-10"
  expect refusal_of(() => garage.accept("ann")) == offer_gone
  expect refusal_of(() => garage.decline("ann")) == offer_gone
}

test "tighter limits withdraw an offer that no longer fits" {
  var garage = Garage()
  garage.sign_in("ann")
  garage.post("41", 6, 1)
  expect garage.ask("ann") == "41 6-7"
  set_limits(edit garage.state, garage.now, Limits {
    ..garage.state.limits,
    max_driving_minutes: 49,
  })

  expect garage.state.shift("ann").standing(garage.now) == :ready
}

fn Garage.pieces(self, run_id: Str) -> List<Text> {
  @state.run(run_id).pieces().map(piece => {
    "{piece.from.at / 60}-{piece.to.at.ceil_div(60)} {piece.holder else "open"}"
  })
}

test "a run that's too long for anyone is cut, and its first driver comes back after a break" {
  var garage = Garage()
  garage.post("41", 6, 11)
  garage.sign_in("ann")
  expect garage.work("ann") == "41 6-11"
  expect garage.work("ann") == "41 12-17"
  expect garage.ask("ann") == "nothing"
  expect garage.pieces("41") == ["6-11 ann", "11-12 open", "12-17 ann"]
}

test "two drivers are offered different pieces, which fit their hours" {
  var garage = Garage()
  garage.post("41", 6, 8)
  garage.sign_in("ann", until_hour: 9)
  garage.sign_in("bo", until_hour: 12)
  expect garage.ask("ann") == "41 6-8" and garage.ask("bo") == "41 8-11"
  expect garage.pieces("41") == ["6-14 open"]

  for name in ["bo", "ann"] { garage.accept(name) }
  expect garage.pieces("41") == ["6-8 ann", "8-11 bo", "11-14 open"]
}

test "a run isn't cut until whoever could take it whole declines, is away or takes other work" {
  var garage = Garage()
  garage.post("41", 6, 4)
  garage.sign_in("ann", until_hour: 9)
  garage.sign_in("bo")
  expect garage.ask("ann") == "nothing" and garage.offer_to("bo") == "41 6-10"

  garage.post("42", 6, 4)
  expect garage.ask("ann") == "nothing"
  match each("declines", "is away", "accepts") {
    "declines" => {
      garage.decline("bo")
      expect garage.ask("ann") == "41 6-8"
    }
    "is away" => {
      garage.now += 6
      expect garage.ask("ann") == "41 6-8"
    }
    else => {
      garage.accept("bo")
      expect garage.ask("ann") == "42 6-8"
    }
  }
}

test "a piece is withdrawn when someone signs in who can take the whole run" {
  var garage = Garage()
  garage.post("41", 6, 4)
  garage.sign_in("ann", until_hour: 9)
  expect garage.ask("ann") == "41 6-8"
  garage.sign_in("bo")
  expect garage.offer_to("ann") == "nothing"
  expect refusal_of(() => garage.accept("ann")) == offer_gone
  expect garage.work("bo") == "41 6-10"
}

test "a piece is withdrawn when someone comes back who can take the whole run" {
  var garage = Garage()
  garage.post("41", 6, 4)
  garage.sign_in("ann", until_hour: 9)
  garage.sign_in("bo")
  _ = garage.ask("bo")
  garage.now += 6
  expect garage.ask("ann") == "41 6-8"
  expect garage.ask("bo") == "41 6-10" and garage.offer_to("ann") == "nothing"
}

test "a run that has left is picked up at the first handover that the driver can get to" {
  var garage = Garage()
  garage.post("41", 6, 4)
  garage.now = hour(6, 51)
  garage.sign_in("ann")
  expect garage.work("ann") == "41 8-10"
}

test "the piece that starts soonest is offered first, and then the longest" {
  var garage = Garage()
  garage.post("late", 8, 7)
  garage.post("short", 4, 4)
  garage.post("tall", 5, 4)
  garage.sign_in("ann")
  expect garage.ask("ann") == "tall 6-9"
}

test "a run that has no handovers is never cut" {
  var garage = Garage()
  whole = Timetable(hourly_loop(6, 7).trips, [])
  post_run(edit garage.state, garage.now, "41", Run("41", whole))
  garage.sign_in("ann")
  expect garage.ask("ann") == "nothing"
}

test "a run on any date is offered if it fits the driver's shift, and is otherwise passed over" (
  ends: Minute,
  length: LimitMinutes,
  travel: TravelMinutes,
) {
  var garage = Garage()
  garage.sign_in("ann")
  garage.move_moor(travel)
  arrives = max(ends.abs(), garage.now + 1)
  departs = max(arrives - length, 0)
  run = Run("41", Timetable([trip("Moor", departs, "Moor", arrives)], []))
  post_run(edit garage.state, garage.now, "41", run)

  leaves = departs - travel
  fits = hour(5) <= leaves and arrives - leaves <= 330 and arrives + travel <= hour(18)
  expect (garage.ask("ann") != "nothing") == fits
}

test "a run goes out of turn to a driver who would have to set out within ten minutes" {
  var garage = Garage()
  garage.post("41", 6, 4)
  for name in ["ann", "bo"] { garage.sign_in(name) }
  garage.now = hour(5, each(39, 40))
  is_urgent = garage.now == hour(5, 40)
  expect garage.ask("bo") == if is_urgent { "41 6-10" } else { "nothing" }
  expect garage.offer_to("ann") == if is_urgent { "nothing" } else { "41 6-10" }
}

test "a driver who signs off on the bus drives to the next handover, and rests from when they're back" {
  var garage = Garage()
  garage.post("41", 6, 4)
  garage.post("42", 12, 2)
  garage.sign_in("ann")
  expect garage.work("ann") == "41 6-10" and garage.work("ann") == "42 12-14"

  garage.now = hour(7, 20)
  sign_off(edit garage.state, garage.now, "ann")
  expect garage.pieces("41") == ["6-8 ann", "8-10 open"] and garage.pieces("42") == ["12-14 open"]
  expect garage.state.shift("ann").hours.end == hour(8, 10)
  expect garage.state.current_shift(garage.now, "ann") is none
}

// The bus gets to Moor in an hour, but any other way takes three.
fn Garage.post_to_moor(edit self, name: Str, trips: List<Trip>, handovers: [Point] = []) {
  put_stop(edit @state, @now, "Moor", Stop { minutes_from_garage: 180 })
  post_run(edit @state, @now, name, Run(name, Timetable(trips, handovers)))
}

test "a driver isn't relieved where they couldn't get back from in time" {
  var garage = Garage()
  trips = [
    trip("Central", hour(6), "Moor", hour(7)),
    trip("Moor", hour(7), "Central", hour(8)),
    trip("Central", hour(8), "Central", hour(8, 30)),
  ]

  garage.post_to_moor("41", trips, [point("Moor", hour(7)), point("Central", hour(8))])
  garage.sign_in("ann", until_hour: 9)
  expect garage.work("ann") == "41 6-9"
  garage.now = hour(6, 30)
  release(edit garage.state, garage.now, "ann", "41")
  expect garage.pieces("41") == ["6-8 ann", "8-9 open"]
  expect refusal_of(() => release(edit garage.state, garage.now, "ann", "41"))
    == "nothing_to_release"
}

test "a driver who loses their ride to a later piece loses that too, but keeps the rest" {
  var garage = Garage()
  garage.post_to_moor("out", [trip("Central", hour(8), "Moor", hour(9))])
  garage.post_to_moor("back", [trip("Moor", hour(9), "Central", hour(10))])
  garage.post("41", 11, 1)
  garage.sign_in("ann")
  for _ in 0..3 { _ = garage.work("ann") }

  // Without the ride, Ann has to set out at 06:00.
  garage.now = hour(6, each(0, 1))
  cancel_run(edit garage.state, garage.now, "out")
  expect garage.pieces("back") == if garage.now == hour(6) { ["9-10 ann"] } else { ["9-10 open"] }
  expect garage.pieces("41") == ["11-12 ann"]
}

test "a run can be canceled until its driver starts, which withdraws any offer of it" {
  var garage = Garage()
  for name in ["41", "42"] { garage.post(name, 6, 4) }
  for name in ["ann", "bo"] { garage.sign_in(name) }
  expect garage.work("ann") == "41 6-10" and garage.ask("bo") == "42 6-10"
  cancel_run(edit garage.state, garage.now, "42")
  expect garage.offer_to("bo") == "nothing"

  garage.now = hour(6, 1)
  expect refusal_of(() => cancel_run(edit garage.state, garage.now, "41")) == "run_under_way"
}

test "a driver who is on their way to a piece is offered nothing before it" {
  var garage = Garage()
  garage.post_to_moor("back", [trip("Moor", hour(9), "Central", hour(10))])
  garage.sign_in("ann")
  expect garage.work("ann") == "back 9-10"

  garage.post_to_moor("out", [trip("Central", hour(8), "Moor", hour(9))])
  garage.now = hour(6, each(0, 1))
  expect garage.ask("ann") == if garage.now == hour(6) { "out 8-9" } else { "nothing" }
}

test "a travel time can't grow so much that a waiting driver should have left already" {
  var garage = Garage()
  garage.post("41", 6, 1)
  garage.sign_in("ann")
  _ = garage.work("ann")
  garage.now = hour(5, 40)
  put_stop(edit garage.state, garage.now, "Central", Stop { minutes_from_garage: 20 })
  expect refusal_of(() => {
    put_stop(edit garage.state, garage.now, "Central", Stop { minutes_from_garage: 21 })
  }) == "work_would_not_fit"
}

test "a travel time can't grow so much that a driver who is on the way would miss their bus" {
  var garage = Garage()
  garage.post("41", 7, 1)
  garage.sign_in("ann")
  _ = garage.work("ann")

  // Ann leaves at 06:50, and is there at 07:00.
  (now, refusal) =
    each((hour(6, 51), "work_would_not_fit"), (hour(6, 59), "work_would_not_fit"), (hour(7), ""))

  garage.now = now
  for minutes_from_garage in [5, 10] {
    put_stop(edit garage.state, now, "Central", Stop { minutes_from_garage })
  }

  expect refusal_of(() => {
    put_stop(edit garage.state, now, "Central", Stop { minutes_from_garage: 11 })
  }) == refusal
}

// When the driver's rest starts, going by the first minute at which they can sign in again.
fn Garage.rests_from(self, name: Str) -> Int {
  rest = @state.limits.min_rest_minutes
  for minute in hour(5)..hour(24) {
    var state = copy @state
    if refusal_of(() => sign_in(edit state, minute + rest, "next", name, name, none)) == "" {
      return minute
    }
  }

  panic("the driver never rests")
}

// Ann is on duty until 13:00, and drives to Moor by 07:00. She'd have to leave it by 10:00, but
// also holds the run "back", from 12:00.
fn Garage.with_ann_at_moor() -> Garage {
  var garage = Garage()
  garage.post_to_moor("out", [trip("Central", hour(6), "Moor", hour(7))])
  garage.post_to_moor("back", [trip("Moor", hour(12), "Central", hour(12, 50))])
  garage.sign_in("ann", until_hour: 13)
  for _ in 0..2 { _ = garage.work("ann") }
  garage
}

test "a driver who waited for their ride back can't have left in time, unless they get another" {
  var garage = Garage.with_ann_at_moor()
  garage.now = hour(11)
  if each(false, true) {
    sign_off(edit garage.state, garage.now, "ann")
  } else {
    cancel_run(edit garage.state, garage.now, "back")
  }

  expect garage.state.shift("ann").hours.end == hour(13) and garage.rests_from("ann") == hour(14)
  if garage.state.shift("ann").is_signed_off { return }

  garage.post_to_moor("other", [trip("Moor", hour(12), "Central", hour(12, 50))])
  expect garage.work("ann") == "other 12-13" and garage.rests_from("ann") == hour(13)
}

test "a driver who signs off goes back from their last stop, however far out they were before" {
  var garage = Garage()
  (last_stop, way_back) = each(("Central", 10), ("garage", 0))
  garage.post_to_moor("out", [trip("Central", hour(6), "Moor", hour(7))])
  garage.post_to_moor("back", [trip("Moor", hour(7), last_stop, hour(8))])
  garage.sign_in("ann")
  for _ in 0..2 { _ = garage.work("ann") }

  garage.now = hour(each(7, 8), 30)
  sign_off(edit garage.state, garage.now, "ann")
  expect garage.rests_from("ann") == max(garage.now, hour(8)) + way_back
  expect garage.state.is_everyone_within_limits(garage.now)
}

test "an offer lapses sooner if the driver loses their ride to it" {
  var garage = Garage()
  garage.post_to_moor("out", [trip("Central", hour(8), "Moor", hour(9))])
  garage.post_to_moor("back", [trip("Moor", hour(9), "Central", hour(10))])
  garage.sign_in("ann")
  garage.now = hour(5, 58)
  expect garage.work("ann") == "out 8-9" and garage.ask("ann") == "back 9-10"

  cancel_run(edit garage.state, garage.now, "out")
  garage.now = hour(6)
  expect garage.offer_to("ann") == "back 9-10"
  garage.now += 1
  expect garage.offer_to("ann") == "nothing"
}

test "an offer lapses when the driver sets out for a later piece" {
  var garage = Garage()
  garage.post_to_moor("back", [trip("Moor", hour(9), "Central", hour(10))])
  garage.sign_in("ann")
  expect garage.work("ann") == "back 9-10"

  garage.post_to_moor("out", [trip("Central", hour(8), "Moor", hour(9))])
  garage.now = hour(6)
  expect garage.ask("ann") == "out 8-9"
  garage.now += 1
  expect garage.offer_to("ann") == "nothing"
}

test "an offer lapses sooner if a longer way back means that its driver has to leave" {
  var garage = Garage()
  garage.post_to_moor("out", [trip("Central", hour(6), "Moor", hour(7))])
  garage.sign_in("ann", until_hour: 13)
  expect garage.work("ann") == "out 6-7"

  garage.post_to_moor("back", [trip("Moor", hour(12), "Central", hour(12, 50))])
  garage.now = hour(9, 50)
  expect garage.ask("ann") == "back 12-13"
  garage.move_moor(188)
  garage.now = hour(9, 52)
  expect garage.offer_to("ann") == "back 12-13"
  garage.now += 1
  expect garage.offer_to("ann") == "nothing" and garage.ask("ann") == "nothing"

  // The board goes by the current travel times.
  garage.move_moor(180)
  expect garage.ask("ann") == "back 12-13"
}

test "a saved offer that outlasts its driver's minute to leave is neither accepted nor waited for" {
  var garage = Garage()
  garage.post_to_moor("out", [trip("Central", hour(6), "Moor", hour(7))])
  garage.sign_in("ann", until_hour: 13)
  expect garage.work("ann") == "out 6-7"

  garage.sign_in("bo")
  garage.post_to_moor(
    "back",
    [trip("Moor", hour(12), "Central", hour(12, 50))],
    [point("Central", hour(12, 30))],
  )

  offer = Offer {
    id: "offer",
    run_id: "back",
    legs: Legs { from: 0, to: 2 },
    answer_by: hour(10, 4),
  }

  garage.state.edit_shift("ann", shift => shift.offer = offer)
  garage.now = hour(10, 1)
  expect refusal_of(() => garage.accept("ann")) == offer_gone
  expect garage.ask("bo") == "back 12-13" and garage.offer_to("ann") == "nothing"
}

test "a driver who waited for two pieces keeps the second if the first is taken back" {
  var garage = Garage()
  garage.post_to_moor("out", [trip("Central", hour(6), "Moor", hour(7))])
  garage.post_to_moor("in", [trip("Moor", hour(11), "garage", hour(11, 20))])
  garage.post_to_moor("next", [trip("Central", hour(13, 50), "garage", hour(13, 55))])
  garage.sign_in("ann", until_hour: 14)
  for _ in 0..3 { _ = garage.work("ann") }

  // With no work, Ann would have left for the garage at 10:55.
  put_stop(edit garage.state, garage.now, "Moor", Stop {
    minutes_from_garage: 185,
    minutes_to: Map.of_pairs([("Central", 60)]),
  })

  garage.now = hour(11)
  cancel_run(edit garage.state, garage.now, "in")
  expect garage.pieces("next") == ["13-14 ann"] and garage.rests_from("ann") == hour(14)
}

fn Garage.move_moor(edit self, minutes_from_garage: Int) {
  put_stop(edit @state, @now, "Moor", Stop { minutes_from_garage })
}

test "a shorter travel time doesn't undo a journey that has begun" {
  var garage = Garage()
  garage.post_to_moor("back", [trip("Moor", hour(9), "Central", hour(10))])
  garage.sign_in("ann")
  expect garage.work("ann") == "back 9-10"
  garage.now = hour(6, 1)
  garage.move_moor(10)
  cancel_run(edit garage.state, garage.now, "back")

  // Ann left at 06:00 and gets to Moor at 09:00, so she needs a break by 11:30.
  (from, departs, arrives, offered) = each(
    ("garage", hour(7), hour(8), "nothing"),
    ("Moor", hour(9), hour(11, 30), "next 9-12"),
    ("Moor", hour(9), hour(11, 31), "nothing"),
  )

  next = Run("next", Timetable([trip(from, departs, "Central", arrives)], []))
  post_run(edit garage.state, garage.now, "next", next)
  expect garage.ask("ann") == offered
}

test "a longer way back puts off a driver's rest, until it's corrected" {
  var garage = Garage()
  garage.post_to_moor("out", [trip("Central", hour(6), "Moor", hour(7))])
  garage.sign_in("ann", until_hour: 13)
  expect garage.work("ann") == "out 6-7"

  // Ann has to leave at 10:00.
  (now, rests_from) = each((hour(8), hour(13)), (hour(9, 30), hour(13, 30)), (hour(11), hour(14)))
  garage.now = now
  garage.move_moor(240)
  expect garage.rests_from("ann") == rests_from
  garage.move_moor(180)
  expect garage.rests_from("ann") == hour(13)
}

test "a new travel time moves when a driver left only once their shift has ended" {
  var garage = Garage()
  garage.post_to_moor("back", [trip("Moor", hour(9), "garage", hour(10))])
  garage.sign_in("ann", until_hour: 11)
  expect garage.work("ann") == "back 9-10"

  (now, leave_by) = each((hour(10, 59), hour(6)), (hour(11), hour(8)))
  garage.now = now
  garage.move_moor(60)
  expect garage.state.day(now, "ann").departure_for_held(garage.state.garage().stops, 0) == leave_by
  expect garage.rests_from("ann") == hour(11)
}

test "a longer way back applies until the minute in which the shift ends" {
  var garage = Garage()
  garage.post_to_moor("out", [trip("Central", hour(6), "Moor", hour(7))])
  garage.move_moor(0)
  garage.sign_in("ann", until_hour: 8)
  expect garage.work("ann") == "out 6-7"

  (now, rests_from) = each((hour(7, 59), hour(8, 9)), (hour(8), hour(8)))
  garage.now = now
  garage.move_moor(10)
  expect garage.rests_from("ann") == rests_from
}

test "a longer way back puts off the rest of a driver who is still on it after their shift" {
  var garage = Garage.with_ann_at_moor()
  garage.now = hour(11)
  cancel_run(edit garage.state, garage.now, "back")

  // Ann leaves at 11:00. Her shift ends at 13:00, and she's expected at 14:00.
  (now, rests_from) = each((hour(13), hour(15)), (hour(13, 59), hour(15)), (hour(14), hour(14)))
  garage.now = now
  garage.move_moor(240)
  expect garage.rests_from("ann") == rests_from
}
