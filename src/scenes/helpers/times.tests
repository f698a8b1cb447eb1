// The time of day in a scene. A time is written as "05:30".
import time { parse }
import server/scenarios { move_clock, wait }

// A scene begins just after 09:00 on this day.
pub fn at(time: Str) -> Text { "2027-03-01T{time}:00Z" }

fn moment(time: Str) -> Moment { parse(at(time)) else panic("not a time") }

// The extra second keeps the next request clear of the minute before.
pub fn wait_until(time: Str, early_by: Duration = 0s) {
  wait(moment(time) + 1s - early_by - Clock.now())
}

pub fn set_clock(time: Str, and_then: Duration = 1s) {
  move_clock(moment(time) + and_then - Clock.now())
}
