// A driver who holds 100 pieces asks for more. They could start on any leg of 198 other runs, but
// can't finish on any. The store stops a change after about a second, so this fails if the search
// checks every piece against their whole day.
import web
import ./support/sample_runs { short_loops, this_minute }
import ./support/timed_server { TimedServer }

fn ask_among_far_runs(edit server: TimedServer, driver: web.Client, starts: Moment) {
  run_ids = List.filled_by(198, i => server.post_run(short_loops("{i}", "Far", starts, 100)))
  server.ask_in_vain(driver)
  for id in run_ids {
    _ = server.as_manager("cancel a run", "DELETE", "/runs/{id}")
  }
}

fn main() {
  var server = TimedServer.start()
  now = this_minute()
  server.add_stop("Far", 120)
  ann = server.add_driver("ann", until: now + 750m)
  for number in 0..100 {
    server.take_run(ann, short_loops("held {number}", "garage", now + 10m + 1m * number, 1))
  }

  // From these runs, she couldn't be back by the end of her shift.
  ask_among_far_runs(edit server, ann, now + 635m)

  // From these she could, but not in time for her next piece.
  server.take_run(ann, short_loops("next", "garage", now + 600m, 1))
  ask_among_far_runs(edit server, ann, now + 485m)

  // From these she'd be in time for it, but would have had no break.
  server.take_run(ann, short_loops("long", "garage", now + 601m, 100))
  server.set_limits(max_without_break: 220, min_break: 120)
  ask_among_far_runs(edit server, ann, now + 380m)
  server.finish()
}
