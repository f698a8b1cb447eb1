// In these tests a run's id is its name, and a shift's id is its driver's name. Central is ten
// minutes from the garage.
import error
import ./samples { hour, hourly_loop }

type Garage { state: State, now: Minute }

// At 05:00.
fn Garage.new() -> Garage {
  var state = State {}
  state.stops.put("Central", Stop { minutes_from_garage: 10 })
  Garage { state, now: hour(5) }
}

fn Garage.post(edit self, name: Str, first_hour: Int, hours: Int) {
  post_run(edit @state, @now, name, Run(name, hourly_loop(first_hour, hours)))
}

fn Garage.sign_in(edit self, name: Str, until_hour: Int = 18) {
  sign_in(edit @state, @now, name, name, name, hour(until_hour))
}

// Returns what the driver is offered.
fn Garage.ask(edit self, name: Str) -> Text {
  ask(edit @state, @now, name, "offer")
  @offer_to(name)
}

fn Garage.accept(edit self, name: Str) { accept(edit @state, @now, name, "offer") }
fn Garage.decline(edit self, name: Str) { decline(edit @state, @now, name, "offer") }

// Asks for work and accepts it.
fn Garage.work(edit self, name: Str) -> Text {
  offered = @ask(name)
  @accept(name)
  offered
}

// "41 6-9" is the trips of run 41 that leave from 06:00 up to 09:00.
fn Garage.offer_to(self, name: Str) -> Text {
  offer = @state.shift(name).live_offer(@now) else return "nothing"
  span = @state.run(offer.run_id).timetable.span_of(offer.legs)
  "{offer.run_id} {span.start / 60}-{span.end.ceil_div(60)}"
}

test "the earliest run goes to the first in the rotation, whoever asks" {
  var garage = Garage()
  garage.post("late", 9, 4)
  garage.post("early", 6, 4)
  for name in ["ann", "bo", "cy"] { garage.sign_in(name) }

  expect garage.ask("cy") == "nothing"
  expect garage.offer_to("ann") == "early 6-10" and garage.offer_to("bo") == "late 9-13"
  expect garage.ask("ann") == "early 6-10"
}

test "nobody behind the asker is offered anything" {
  var garage = Garage()
  for name in ["41", "42"] { garage.post(name, 6, 4) }
  for name in ["ann", "bo"] { garage.sign_in(name) }
  expect garage.ask("ann") == "41 6-10" and garage.offer_to("bo") == "nothing"
}

test "a driver who can't take a run is passed over" {
  var garage = Garage()
  garage.post("41", 6, 4)
  garage.sign_in("ann", until_hour: 9)
  garage.sign_in("bo", until_hour: 10)
  expect garage.ask("bo") == "41 6-10"
}

test "a driver who lets an offer lapse is away until they ask, and then at the back" {
  var garage = Garage()
  garage.post("41", 6, 4)
  for name in ["ann", "bo", "cy"] { garage.sign_in(name) }
  expect garage.ask("bo") == "nothing"

  garage.now += 5
  expect garage.ask("bo") == "nothing"
  garage.now += 1
  expect garage.state.shift("ann").standing(garage.now) == :away
  expect garage.ask("bo") == "41 6-10"

  garage.post("42", 6, 4)
  expect garage.ask("ann") == "nothing" and garage.offer_to("cy") == "42 6-10"
}

test "an offer lapses once it's too late to set out" {
  var garage = Garage()
  garage.post("41", 6, 1)
  garage.sign_in("ann")
  garage.now = hour(5, 50)
  expect garage.ask("ann") == "41 6-7"
  garage.now += 1
  expect garage.offer_to("ann") == "nothing" and garage.ask("ann") == "nothing"
}

const offer_gone = "offer_gone"

// The code of the refusal that a step meets, or else "".
fn refusal_of(step: fn() fails error.Error) -> Text {
  step() catch failure { return failure.code }
  ""
}

test "a driver who accepts goes to the back of the rotation" {
  var garage = Garage()
  for name in ["ann", "bo"] { garage.sign_in(name) }
  for hour in [6, 8, 10] { garage.post("run{hour}", hour, 1) }
  expect garage.work("ann") == "run6 6-7"
  expect garage.ask("ann") == "run10 10-11" and garage.offer_to("bo") == "run8 8-9"
}

test "a driver who declines goes to the back, and isn't offered that run again" {
  var garage = Garage()
  for name in ["ann", "bo"] { garage.sign_in(name) }
  garage.post("41", 6, 4)
  expect garage.ask("ann") == "41 6-10"
  garage.decline("ann")
  expect garage.ask("ann") == "nothing" and garage.offer_to("bo") == "41 6-10"

  garage.decline("bo")
  garage.post("42", 6, 4)
  expect garage.ask("bo") == "nothing" and garage.offer_to("ann") == "42 6-10"
}

test "an offer can be answered once, and only in time" {
  var garage = Garage()
  garage.sign_in("ann")
  garage.post("41", 6, 4)
  _ = garage.ask("ann")
  expect refusal_of(() => accept(edit garage.state, garage.now, "ann", "other")) == offer_gone
  garage.now += 6
  expect refusal_of(() => garage.accept("ann")) == offer_gone

  expect garage.work("ann") == "41 6-10"
  expect refusal_of(() => garage.accept("ann")) == offer_gone
  expect refusal_of(() => garage.decline("ann")) == offer_gone
}

test "tighter limits withdraw an offer that no longer fits" {
  var garage = Garage()
  garage.sign_in("ann")
  garage.post("41", 6, 1)
  expect garage.ask("ann") == "41 6-7"
  set_limits(edit garage.state, garage.now, Limits {
    ..garage.state.limits,
    max_driving_minutes: 49,
  })

  expect garage.state.shift("ann").standing(garage.now) == :ready
}
