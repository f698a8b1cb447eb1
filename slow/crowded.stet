// Gives 280 of the largest runs out by name, a leg at a time, so that each of 300 drivers holds up
// to 48 pieces. It takes about ten minutes. Run it as you would slow/largest.stet.
import /test/support/sample_runs { short_loops, this_minute }
import /test/support/timed_server { TimedServer }

const driver_count = 300
const held_runs = 280
const open_runs = 20

fn main() {
  var server = TimedServer.start()
  stop = "S".repeat(60)
  server.add_stop(stop, 1)

  // Every run is a minute too long to go whole.
  server.set_limits(max_without_break: 99)
  drivers = List.filled_by(driver_count, number => server.add_driver("driver{number}"))
  ids = drivers.map(
    driver => server.call("show a day", driver, "GET", "/shift").at("driver").at("id").text()
  )

  starts = this_minute() + 2h
  run_ids = List.filled_by(held_runs + open_runs, number => {
    name = "{number}".pad_start(60, 'R')
    server.post_run(
      short_loops(name, stop, if number < held_runs { starts } else { starts + 3h }, 100)
    )
  })

  for number, run_id in run_ids[..held_runs] {
    for leg in 0..48 {
      from = starts + 2m * leg
      server.assign(ids[(number + leg) % driver_count], run_id, from, from + 2m)
    }
  }

  for driver in drivers[..2 * open_runs] { _ = server.ask(driver) }
  server.change_until(drivers[0], starts + 8h)
  server.give_longest(run_ids[held_runs])
  entries = server.as_manager("show the board", "GET", "/board").at("assignments").items().count()
  if entries != 48 * held_runs + 1 { panic("the record has {entries} entries") }
  server.finish()
}
