// 300 drivers have each driven 60 pieces, and ask among 300 of the largest runs, none of which
// anyone can take whole. The server's clock can't be moved from here, so this calls what its route
// does.
import /src/dispatch
import /src/limits { Hours, Limits, usual_limits }
import /src/run { Run }
import /src/shift { Offer, Shift }
import /src/state { State }
import /src/stops { Stop }
import /src/timetable { Legs, Point, Timetable, Trip }

const stop_count = 500
const driver_count = 300
const run_count = 300

// The store stops a change after about a second. A script is built to run slower than the server,
// so an ask is compared with reading the board. One that's near that limit takes 40 times as long.
const max_boards_per_ask = 30

// The drivers signed in at minute 0, and have driven from minute 10 until now.
const now = 250

fn stop_name(number: Int) -> Text { "{number % stop_count}".pad_start(60, 'S') }

fn add_stops(edit state: State) {
  for number in 0..stop_count {
    var stop = Stop { minutes_from_garage: 10 }
    for other in max(number - 50, 0)..number { stop.minutes_to[stop_name(other)] = 5 }
    state.stops.put(stop_name(number), stop)
  }
}

fn add_busy_driver(edit state: State, id: Str, turn: Int) {
  hours = Hours { start: 0, end: 780, last_end: none }
  state.shifts.put(id, Shift { driver_id: id, driver_name: id, hours, turn })
  for number in 0..60 {
    (stop, at) = (stop_name(stop_count - 1), 10 + 4 * number)
    trip = Trip { name: "loop", from: Point { stop, at }, to: Point { stop, at: at + 4 } }
    var run = Run("done", Timetable([trip], []))
    run.set_holder(run.timetable.whole(), id)
    state.runs.put("{id} {number}", run)
  }
}

// From minute 300 to 698, with 100 trips of two minutes and 48 handovers.
fn largest_run(number: Int) -> Run {
  trips = List.filled_by(100, i => Trip {
    name: stop_name(i),
    from: Point { stop: stop_name(number + i), at: now + 50 + 4 * i },
    to: Point { stop: stop_name(number + i + 1), at: now + 52 + 4 * i },
  })

  Run("{number}", Timetable(trips, List.filled_by(48, i => trips[2 * i + 2].from)))
}

fn crowded_board() -> State {
  var state = State {}
  add_stops(edit state)
  for number in 0..driver_count { add_busy_driver(edit state, "driver {number}", number) }
  for number in 0..run_count { state.runs.put("run {number}", largest_run(number)) }
  state
}

// Returns how long it took the driver to be offered a piece.
fn ask(edit state: State, id: Str) -> Duration {
  began = Clock.monotonic()
  dispatch.ask(edit state, now, id, "offer")
  took = Clock.monotonic() - began
  offer = state.shift(id).offer else panic("a piece should fit")
  if offer.legs == state.run(offer.run_id).timetable.whole() { panic("no run should fit whole") }
  took
}

fn time_board(state: State) -> Duration {
  began = Clock.monotonic()
  if state.board(now).drivers.size != driver_count { panic("everyone should be on duty") }
  Clock.monotonic() - began
}

// The first drivers ask, one at a time. The middle time counts, since other scripts run beside
// this.
fn time_asks(name: Str, take state: State, count: Size = 7) {
  var asks = List<Duration>(), boards = List<Duration>()
  for number in 0..count {
    // allow(lost-edit): only the times are wanted.
    asks.push(ask(edit state, "driver {number}"))
    boards.push(time_board(state))
  }

  (usual, board) = (asks.sorted()[count / 2], boards.sorted()[count / 2])
  Console.print("{name}: usually {usual}, and {board} for the board")
  if usual > board * max_boards_per_ask { panic("that's too near the store's limit") }
}

// Each run only just fits these. With it, a driver would work from minute 0 to 698 without a break.
const snug_limits: Limits = Limits {
  ..usual_limits,
  max_driving_minutes: 440,
  max_minutes_without_break: 698,
  min_break_minutes: 120,
}

// Swaps seven of the runs for ones at the garage, and gives each driver a minute of those.
fn with_later_pieces(take state: State, starts: Int) -> State {
  state.limits.max_driving_minutes += 1
  points = List.filled_by(50, i => Point { stop: "garage", at: starts + i })
  trips = List.filled_by(49, i => Trip { name: "later", from: points[i], to: points[i + 1] })
  for number in 0..7 {
    state.runs.put("run {number}", Run("{number}", Timetable(trips, points[1..49])))
  }

  for number in 0..driver_count {
    legs = Legs { from: number % 49, to: number % 49 + 1 }
    state.set_holder("run {number / 49}", legs, "driver {number}")
  }

  state
}

// Everyone but the first twenty is deciding about a piece, which each ask has to check again.
fn with_offers(take state: State) -> State {
  for number in 20..driver_count {
    legs = Legs { from: 0, to: 1 }
    offer = Offer { id: "earlier", run_id: "run {number}", legs, answer_by: now + 5 }
    state.edit_shift("driver {number}", shift => shift.offer = offer)
  }

  state
}

fn with_limits(take state: State, limits: Limits) -> State {
  state.limits = limits
  state
}

// There's a board for each reason that nobody can take a run whole.
fn main() {
  state = crowded_board()
  time_asks("no break in the run", copy state, count: 20)
  time_asks("many offers", with_offers(copy state))
  for (name, limits) in [
    ("too much driving", Limits { ..snug_limits, max_driving_minutes: 439 }),
    ("no break since earlier work", Limits { ..snug_limits, max_minutes_without_break: 697 }),
    ("no way back", Limits { ..snug_limits, max_shift_minutes: 707 }),
  ] {
    time_asks(name, with_limits(copy state, limits))
  }

  snug = with_limits(state, snug_limits)
  time_asks("a clash with later work", with_later_pieces(copy snug, 600))
  time_asks("no break before later work", with_later_pieces(snug, 710))
}
