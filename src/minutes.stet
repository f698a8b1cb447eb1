// The board keeps time in whole minutes since 1970 UTC. So a night run, or a rest across a change
// of the clocks, needs no special case.

import time { Timestamp }

const ms_per_minute = 60_000
const last_minute = 4_223_371_679  // the end of the year 9999

pub type Minute = Int where -last_minute <= it <= last_minute

// From the minute `start` up to the minute `end`, which isn't included.
pub data Span { start: Minute, end: Minute } where start <= end

pub fn Span.length(self) -> Size { @end - @start }

pub spec fn Span.has(self, minute: Int) -> Bool { @start <= minute < @end }

// None is empty, and each is over before any later one starts.
pub spec fn are_in_order(spans: [Span]) -> Bool {
  (every span in spans { span.start < span.end }) and every j in 0..spans.size {
    every i in 0..j { spans[i].end <= spans[j].start }
  }
}

pub proof fn fit_between(spans: [Span], start: Int, end: Int) {
  require start <= end, are_in_order(spans)
  require every span in spans { start <= span.start and span.end <= end }
  claim spans.sum(span => span.end - span.start) <= end - start

  if spans.last() is some(last) { fit_between(spans[..spans.size - 1], start, last.start) }
}

pub fn Span.overlap(self, other: Span) -> Span? {
  (start, end) = (max(@start, other.start), min(@end, other.end))
  if start < end { Span { start, end } } else { none }
}

// A time that a caller sends.
pub type WholeMinute = Moment
  where it.ms() % ms_per_minute == 0 and 0 <= it.ms() / ms_per_minute <= last_minute,
    "must be a whole minute, in 1970 or later"

// Seconds are dropped.
pub fn of(moment: Moment) -> Minute { Minute(moment.ms() / ms_per_minute) }

pub fn timestamp(minute: Minute) -> Timestamp {
  Timestamp.of(Moment.from_ms(minute * ms_per_minute))
}
