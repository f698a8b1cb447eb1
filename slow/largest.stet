// The busiest morning that the quotas allow, which takes about a minute. Run it in an empty folder,
// with PROGRAM, PORT and URL set.
import /test/support/full_morning

fn main() { full_morning.play(run_count: 300, driver_count: 300) }
