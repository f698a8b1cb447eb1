// In these tests a run's id is its name, and a shift's id is its driver's name. Central is ten
// minutes from the garage.
import error
import ./samples { hour, hourly_loop }
import ./timetable { Timetable }

type Garage { state: State, now: Minute }

// At 05:00.
fn Garage.new() -> Garage {
  var state = State {}
  state.stops.put("Central", Stop { minutes_from_garage: 10 })
  Garage { state, now: hour(5) }
}

fn Garage.post(edit self, name: Str, first_hour: Int, hours: Int) {
  post_run(edit @state, @now, name, Run(name, hourly_loop(first_hour, hours)))
}

fn Garage.sign_in(edit self, name: Str, until_hour: Int = 18) {
  sign_in(edit @state, @now, name, name, name, hour(until_hour))
}

// Returns what the driver is offered.
fn Garage.ask(edit self, name: Str) -> Text {
  ask(edit @state, @now, name, "offer")
  @offer_to(name)
}

fn Garage.accept(edit self, name: Str) { accept(edit @state, @now, name, "offer") }
fn Garage.decline(edit self, name: Str) { decline(edit @state, @now, name, "offer") }

// Asks for work and accepts it.
fn Garage.work(edit self, name: Str) -> Text {
  offered = @ask(name)
  @accept(name)
  offered
}

// "41 6-9" is the trips of run 41 that leave from 06:00 up to 09:00.
fn Garage.offer_to(self, name: Str) -> Text {
  offer = @state.shift(name).live_offer(@now) else return "nothing"
  span = @state.run(offer.run_id).timetable.span_of(offer.legs)
  "{offer.run_id} {span.start / 60}-{span.end.ceil_div(60)}"
}

test "the earliest run goes to the first in the rotation, whoever asks" {
  var garage = Garage()
  garage.post("late", 9, 4)
  garage.post("early", 6, 4)
  for name in ["ann", "bo", "cy"] { garage.sign_in(name) }

  expect garage.ask("cy") == "nothing"
  expect garage.offer_to("ann") == "early 6-10" and garage.offer_to("bo") == "late 9-13"
  expect garage.ask("ann") == "early 6-10"
}

test "nobody behind the asker is offered anything" {
  var garage = Garage()
  for name in ["41", "42"] { garage.post(name, 6, 4) }
  for name in ["ann", "bo"] { garage.sign_in(name) }
  expect garage.ask("ann") == "41 6-10" and garage.offer_to("bo") == "nothing"
}

test "a driver who can't take a run is passed over" {
  var garage = Garage()
  garage.post("41", 6, 4)
  garage.sign_in("ann", until_hour: 9)
  garage.sign_in("bo", until_hour: 10)
  expect garage.ask("bo") == "41 6-10"
}

test "a driver who lets an offer lapse is away until they ask, and then at the back" {
  var garage = Garage()
  garage.post("41", 6, 4)
  for name in ["ann", "bo", "cy"] { garage.sign_in(name) }
  expect garage.ask("bo") == "nothing"

  garage.now += 5
  expect garage.ask("bo") == "nothing"
  garage.now += 1
  expect garage.state.shift("ann").standing(garage.now) == :away
  expect garage.ask("bo") == "41 6-10"

  garage.post("42", 6, 4)
  expect garage.ask("ann") == "nothing" and garage.offer_to("cy") == "42 6-10"
}

test "an offer lapses once it's too late to set out" {
  var garage = Garage()
  garage.post("41", 6, 1)
  garage.sign_in("ann")
  garage.now = hour(5, 50)
  expect garage.ask("ann") == "41 6-7"
  garage.now += 1
  expect garage.offer_to("ann") == "nothing" and garage.ask("ann") == "nothing"
}

const offer_gone = "offer_gone"

// The code of the refusal that a step meets, or else "".
fn refusal_of(step: fn() fails error.Error) -> Text {
  step() catch failure { return failure.code }
  ""
}

test "a driver who accepts goes to the back of the rotation" {
  var garage = Garage()
  for name in ["ann", "bo"] { garage.sign_in(name) }
  for hour in [6, 8, 10] { garage.post("run{hour}", hour, 1) }
  expect garage.work("ann") == "run6 6-7"
  expect garage.ask("ann") == "run10 10-11" and garage.offer_to("bo") == "run8 8-9"
}

test "a driver who declines goes to the back, and isn't offered that run again" {
  var garage = Garage()
  for name in ["ann", "bo"] { garage.sign_in(name) }
  garage.post("41", 6, 4)
  expect garage.ask("ann") == "41 6-10"
  garage.decline("ann")
  expect garage.ask("ann") == "nothing" and garage.offer_to("bo") == "41 6-10"

  garage.decline("bo")
  garage.post("42", 6, 4)
  expect garage.ask("bo") == "nothing" and garage.offer_to("ann") == "42 6-10"
}

test "an offer can be answered once, and only in time" {
  var garage = Garage()
  garage.sign_in("ann")
  garage.post("41", 6, 4)
  _ = garage.ask("ann")
  expect refusal_of(() => accept(edit garage.state, garage.now, "ann", "other")) == offer_gone
  garage.now += 6
  expect refusal_of(() => garage.accept("ann")) == offer_gone

  expect garage.work("ann") == "41 6-10"
  expect refusal_of(() => garage.accept("ann")) == offer_gone
  expect refusal_of(() => garage.decline("ann")) == offer_gone
}

test "tighter limits withdraw an offer that no longer fits" {
  var garage = Garage()
  garage.sign_in("ann")
  garage.post("41", 6, 1)
  expect garage.ask("ann") == "41 6-7"
  set_limits(edit garage.state, garage.now, Limits {
    ..garage.state.limits,
    max_driving_minutes: 49,
  })

  expect garage.state.shift("ann").standing(garage.now) == :ready
}

fn Garage.pieces(self, run_id: Str) -> List<Text> {
  @state.run(run_id).pieces().map(piece => {
    "{piece.from.at / 60}-{piece.to.at.ceil_div(60)} {piece.holder else "open"}"
  })
}

test "a run that's too long for anyone is cut, and its first driver comes back after a break" {
  var garage = Garage()
  garage.post("41", 6, 11)
  garage.sign_in("ann")
  expect garage.work("ann") == "41 6-11"
  expect garage.work("ann") == "41 12-17"
  expect garage.ask("ann") == "nothing"
  expect garage.pieces("41") == ["6-11 ann", "11-12 open", "12-17 ann"]
}

test "two drivers are offered different pieces, which fit their hours" {
  var garage = Garage()
  garage.post("41", 6, 8)
  garage.sign_in("ann", until_hour: 9)
  garage.sign_in("bo", until_hour: 12)
  expect garage.ask("ann") == "41 6-8" and garage.ask("bo") == "41 8-11"
  expect garage.pieces("41") == ["6-14 open"]

  for name in ["bo", "ann"] { garage.accept(name) }
  expect garage.pieces("41") == ["6-8 ann", "8-11 bo", "11-14 open"]
}

test "a run isn't cut until whoever could take it whole declines, is away or takes other work" {
  var garage = Garage()
  garage.post("41", 6, 4)
  garage.sign_in("ann", until_hour: 9)
  garage.sign_in("bo")
  expect garage.ask("ann") == "nothing" and garage.offer_to("bo") == "41 6-10"

  garage.post("42", 6, 4)
  expect garage.ask("ann") == "nothing"
  match each("declines", "is away", "accepts") {
    "declines" => {
      garage.decline("bo")
      expect garage.ask("ann") == "41 6-8"
    }
    "is away" => {
      garage.now += 6
      expect garage.ask("ann") == "41 6-8"
    }
    else => {
      garage.accept("bo")
      expect garage.ask("ann") == "42 6-8"
    }
  }
}

test "a piece is withdrawn when someone signs in who can take the whole run" {
  var garage = Garage()
  garage.post("41", 6, 4)
  garage.sign_in("ann", until_hour: 9)
  expect garage.ask("ann") == "41 6-8"
  garage.sign_in("bo")
  expect garage.offer_to("ann") == "nothing"
  expect refusal_of(() => garage.accept("ann")) == offer_gone
  expect garage.work("bo") == "41 6-10"
}

test "a piece is withdrawn when someone comes back who can take the whole run" {
  var garage = Garage()
  garage.post("41", 6, 4)
  garage.sign_in("ann", until_hour: 9)
  garage.sign_in("bo")
  _ = garage.ask("bo")
  garage.now += 6
  expect garage.ask("ann") == "41 6-8"
  expect garage.ask("bo") == "41 6-10" and garage.offer_to("ann") == "nothing"
}

test "a run that has left is picked up at the first handover that the driver can get to" {
  var garage = Garage()
  garage.post("41", 6, 4)
  garage.now = hour(6, 51)
  garage.sign_in("ann")
  expect garage.work("ann") == "41 8-10"
}

test "the piece that starts soonest is offered first, and then the longest" {
  var garage = Garage()
  garage.post("late", 8, 7)
  garage.post("short", 4, 4)
  garage.post("tall", 5, 4)
  garage.sign_in("ann")
  expect garage.ask("ann") == "tall 6-9"
}

test "a run that has no handovers is never cut" {
  var garage = Garage()
  whole = Timetable(hourly_loop(6, 7).trips, [])
  post_run(edit garage.state, garage.now, "41", Run("41", whole))
  garage.sign_in("ann")
  expect garage.ask("ann") == "nothing"
}

test "a run goes out of turn to a driver who would have to set out within ten minutes" {
  var garage = Garage()
  garage.post("41", 6, 4)
  for name in ["ann", "bo"] { garage.sign_in(name) }
  garage.now = hour(5, each(39, 40))
  is_urgent = garage.now == hour(5, 40)
  expect garage.ask("bo") == if is_urgent { "41 6-10" } else { "nothing" }
  expect garage.offer_to("ann") == if is_urgent { "nothing" } else { "41 6-10" }
}
