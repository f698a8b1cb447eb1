// A busy driver asks for more work. She could start on any leg of 199 runs, and finish on any, but
// each piece would leave her a minute too long without a break.
import exec
import ./busy_driver { open_garage, run_json, take_run }
import ./morning { Point, Timings, limits_json }

fn main() {
  var server = morning.start(), timings = Timings {}
  now = Moment.from_ms(Clock.now().ms() / 60_000 * 60_000)
  (meg, ann) = open_garage(edit timings, now + 780m)
  _ = timings.call("set the limits", meg, "PUT", "/limits", limits_json(240, min_break: 120))
  take_run(edit timings, meg, ann, run_json("late", "garage", now + 600m, 1))

  // She asks with 21 pieces, and again with 100.
  for number in 0..99 {
    take_run(
      edit timings,
      meg,
      ann,
      run_json("held {number}", "garage", now + 10m + 1m * number, 1),
    )
    if number == 19 {
      for far in 0..199 {
        _ = timings.call(
          "post a run",
          meg,
          "POST",
          "/runs",
          run_json("{far}", "Far", now + 380m, 100),
        )
      }
    }

    if number is 19 | 98 {
      idle = timings.call("ask in vain", ann, "POST", "/shift/ask")
      if idle.at("standing").text() != "ready" { panic("nothing should fit") }
    }
  }

  _ = timings.call("set the limits", meg, "PUT", "/limits", limits_json(245, min_break: 120))
  day = timings.call("ask", ann, "POST", "/shift/ask")
  ends = ["from", "to"].map(end => day.at("offer").at("work").at(end).decode<Point>().at)
  if ends[0] != now + 476m or ends[1] != now + 480m { panic("only the last leg should fit") }

  for kind, slowest in timings.slowest { Console.print("{kind}: at most {slowest}") }
  if exec.stop(server, :term, 10s) is not :exited(0) { panic("the server didn't stop cleanly") }
}
