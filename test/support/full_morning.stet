// Fills the built server with the largest stops and runs, and takes it through the steps that cost
// the most. Then it kills the server, to see that the board is really on the disk.
import ./sample_runs { Point, Run, calling_at, this_minute }
import ./timed_server { TimedServer }

const stop_count = 500

fn stop_name(number: Int) -> Text { "{number % stop_count}".pad_start(60, 'S') }

fn add_stops(edit server: TimedServer) {
  for number in 0..stop_count {
    var direct = Map<Text, Int>()
    for other in max(number - 50, 0)..number { direct[stop_name(other)] = 5 }
    server.add_stop(stop_name(number), 10, direct)
  }
}

// 100 trips of five minutes with no break, which nobody may drive whole, and 48 handovers.
fn largest_run(number: Int, starts: Moment) -> Run {
  points = List.filled_by(101, i => Point { stop: stop_name(number + i), at: starts + 5m * i })
  calling_at("{number}", points)
}

pub fn play(run_count: Int, driver_count: Int) {
  var server = TimedServer.start()
  add_stops(edit server)
  drivers = List.filled_by(driver_count, number => server.add_driver("driver{number}"))
  starts = this_minute() + 1h
  run_ids = List.filled_by(run_count, number => server.post_run(largest_run(number, starts)))

  // Every piece of every run has to be ruled out.
  server.set_limits(max_without_break: 5)
  server.ask_in_vain(drivers[0])

  // Every driver has to be ruled out for each whole run, and only by its last trip.
  server.set_limits(max_without_break: 509)
  days = drivers.map(driver => server.ask(driver))
  if days.any(day => day.at("standing").text() != "deciding") { panic("a piece should fit") }
  server.change_until(drivers[0], starts + 10h)

  // This cuts a run that was on offer to someone else.
  server.give_longest(run_ids[driver_count - 2])

  // The first to accept cost the most, as every other offer is checked again.
  for i in 0..10 { server.accept(drivers[i], days[i]) }

  server.set_limits(max_without_break: 508)
  _ = server.call("sign off", drivers[0], "POST", "/shift/sign-off")

  server.kill_and_restart()
  board = server.as_manager("show the board", "GET", "/board")

  // Eleven drivers each got 96 of a run's 100 trips, and one has given them back.
  unserved = board.at("unserved_trips").items().count()
  if unserved != 100 * run_count - 10 * 96 { panic("{unserved} trips are unserved") }
  server.finish()
}
