// Follows a driver's work in order, to see whether it goes on for too long without a break.
import ./limits { Limits }
import ./minutes { Minute }

// The work since the last break, and whether it or any before it went on for too long.
pub data Stretch { start: Minute = 0, end: Minute = 0, is_too_long: Bool = false }

pub fn Stretch.is_empty(self) -> Bool { @start == @end }

pub fn Stretch.has_break_before(self, limits: Limits, minute: Minute) -> Bool {
  minute - @end >= limits.min_break_minutes
}

pub fn Stretch.add(edit self, limits: Limits, start: Minute, end: Minute) {
  if start == end { return }
  if @is_empty() or @has_break_before(limits, start) { @start = start }
  @end = end
  if @end - @start > limits.max_minutes_without_break { @is_too_long = true }
}
