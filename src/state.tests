// These tests break each rule in `State.rules` on purpose. The routes never do, so nothing else
// would notice if a rule were weakened or removed.

import ./samples { hourly_loop }

const driver = 0
const dispatcher = 1

fn starting_state() -> State {
  var state = State {}
  state.stops.put("Central", Stop { minutes_from_garage: 10 })
  state.runs.put("41", Run("41", hourly_loop(6, 8)))
  state
}

// Returns the name of the rule that stops someone in this role from making the edit, or else "".
fn broken_rule(role: Int, make_edit: fn(edit State)) -> Text {
  before = starting_state()
  var after = copy before, tx = saved_state.fake_tx("someone", Moment.epoch(), role)
  make_edit(edit after)
  saved_state.run_rules(before, after, edit tx)
  tx.broken_rule.map(rule => "{rule.text()}") else ""
}

test "only a dispatcher sets up the garage" {
  zoo = Stop { minutes_from_garage: 5 }
  expect broken_rule(dispatcher, state => state.stops.put("Zoo", zoo)) == ""
  expect broken_rule(driver, state => state.stops.put("Zoo", zoo))
    == "only a dispatcher sets up the garage"
  expect broken_rule(driver, state => state.limits.max_driving_minutes = 1000)
    == "only a dispatcher sets up the garage"
}

expect broken_rule(dispatcher, state => state.stops.remove("Central")) == "a stop is never removed"

test "only a dispatcher posts or cancels a run, and its timetable never changes" {
  rule = "only a dispatcher posts or cancels a run, and its timetable never changes"
  other = Run("42", hourly_loop(7, 8))
  expect broken_rule(dispatcher, state => state.runs.put("42", other)) == ""
  expect broken_rule(driver, state => state.runs.put("42", other)) == rule
  expect broken_rule(driver, state => state.runs.remove("41")) == rule
  expect broken_rule(dispatcher, state => state.runs.put("41", other)) == rule
}
