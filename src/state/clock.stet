// Which minute a request goes by.
part of state

// A clock that's further behind the last change is taken to have been put right.
const max_minutes_behind = 15

// The minute that a request goes by, when the machine's clock shows this time.
pub fn State.minute_at(self, clock: Moment) -> Minute {
  minute = minutes.of(clock)
  if 0 < @changed_at - minute <= max_minutes_behind { @changed_at } else { minute }
}

// Returns the minute that a change to the board has to go by, and notes it for the rules. This
// reads the clock, as a read does. `tx.now` stands still when that goes back a little, so the two
// could disagree.
pub fn State.begin_change(edit self) -> Minute {
  @request_minute = @minute_at(Clock.now())
  @request_minute
}
