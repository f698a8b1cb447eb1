// Gives 280 of the largest runs out by name, a leg at a time, so that each of 300 drivers holds up
// to 48 pieces. It takes about ten minutes. Run it as you would slow/largest.stet.
import exec
import json
import settings
import /test/busy_driver { run_json }
import /test/morning { Timings, limits_json }

const driver_count = 300
const held_runs = 280
const open_runs = 20

fn main() {
  url = settings.url("URL") else panic("URL isn't set")
  var server = morning.start(), timings = Timings {}
  (meg, stop) = (timings.log_in(url, "meg"), "S".repeat(60))
  _ = timings.call("add a stop", meg, "PUT", "/stops/{stop}", `{"minutes_from_garage":1}`)

  // Every run is a minute too long to go whole.
  _ = timings.call("set the limits", meg, "PUT", "/limits", limits_json(99))
  drivers = timings.sign_in_drivers(url, meg, driver_count)
  ids = drivers.map(
    driver => timings.call("show a day", driver, "GET", "/shift").at("driver").at("id").text()
  )

  starts = Moment.from_ms(Clock.now().ms() / 60_000 * 60_000) + 2h
  var run_ids = List<Text>()
  for number in 0..held_runs + open_runs {
    name = "{number}".pad_start(60, 'R')
    run = run_json(name, stop, if number < held_runs { starts } else { starts + 3h }, 100)
    run_ids.push(timings.call("post a run", meg, "POST", "/runs", run).at("id").text())
  }

  for number, run_id in run_ids[..held_runs] {
    for leg in 0..48 {
      from = starts + 2m * leg
      wanted = json.object().put("run_id", run_id).put("from", from).put("to", from + 2m).finish()
      _ = timings.call(
        "assign",
        meg,
        "POST",
        "/drivers/{ids[(number + leg) % driver_count]}/assign",
        wanted,
      )
    }
  }

  for driver in drivers[..2 * open_runs] { _ = timings.call("ask", driver, "POST", "/shift/ask") }
  timings.change_until(drivers[0], starts + 8h)
  timings.give_longest(meg, run_ids[held_runs])
  entries = timings.call("show the board", meg, "GET", "/board").at("assignments").items().count()
  if entries != 48 * held_runs + 1 { panic("the record has {entries} entries") }

  for kind, slowest in timings.slowest { Console.print("{kind}: at most {slowest}") }
  if exec.stop(server, :term, 10s) is not :exited(0) { panic("the server didn't stop cleanly") }
}
