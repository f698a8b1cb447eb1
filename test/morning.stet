// A morning with the largest stops and runs, but few enough of them to be quick. slow/largest.stet
// has as many runs and drivers as the quotas allow.
import ./support/full_morning

fn main() { full_morning.play(run_count: 30, driver_count: 20) }
