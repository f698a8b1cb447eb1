// A busy driver asks for more work. She could start on any leg of 199 runs, and finish on any, but
// each piece would leave her a minute too long without a break.
import ./support/sample_runs { Point, short_loops, this_minute }
import ./support/timed_server { TimedServer }

fn main() {
  var server = TimedServer.start()
  now = this_minute()
  server.add_stop("Far", 120)
  ann = server.add_driver("ann", until: now + 780m)
  server.set_limits(max_without_break: 240, min_break: 120)
  server.take_run(ann, short_loops("late", "garage", now + 600m, 1))

  // She asks with 21 pieces, and again with 100.
  for number in 0..99 {
    server.take_run(ann, short_loops("held {number}", "garage", now + 10m + 1m * number, 1))
    if number == 19 {
      for far in 0..199 {
        _ = server.post_run(short_loops("{far}", "Far", now + 380m, 100))
      }
    }

    if number is 19 | 98 { server.ask_in_vain(ann) }
  }

  server.set_limits(max_without_break: 245, min_break: 120)
  day = server.ask(ann)
  ends = ["from", "to"].map(end => day.at("offer").at("work").at(end).decode<Point>().at)
  if ends[0] != now + 476m or ends[1] != now + 480m { panic("only the last leg should fit") }
  server.finish()
}
