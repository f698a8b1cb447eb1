const tight = Limits {
  max_driving_minutes: 200,
  max_minutes_without_break: 120,
  min_break_minutes: 30,
  max_shift_minutes: 400,
  min_rest_minutes: 600,
}

const all_day = Hours { start: 0, end: 1440, last_end: none }

// A stint that's driven from start to end, with this much travel before it and after it.
fn drive(start: Int, end: Int, travel: Int = 0, back: Int = 0) -> Stint {
  span = Span { start, end }
  Stint { leaves: start - travel, on_bus: span, driving: [span], back_by: end + back }
}

fn allows(stints: [Stint]) -> Bool { tight.allow(all_day, stints) }

test "driving adds up over the shift" {
  expect allows([drive(0, 100), drive(200, 300)])
  expect not allows([drive(0, 100), drive(200, 301)])
}

test "a pause that's too short isn't a break" {
  expect allows([drive(0, 120)]) and not allows([drive(0, 121)])
  expect allows([drive(0, 60), drive(90, 190)])
  expect not allows([drive(0, 60), drive(89, 121)])
}

test "travel isn't a break, and counts toward needing one" {
  expect allows([drive(0, 60), drive(100, 150, travel: 10)])
  expect not allows([drive(0, 60), drive(100, 150, travel: 11)])
  expect not allows([drive(20, 121, travel: 20)])
}

test "a long layover is a break, even if the driver takes over during it" {
  driving = [Span { start: 0, end: 100 }, Span { start: 130, end: 230 }]
  expect allows([Stint { ..drive(0, 230), driving }])
  expect allows([drive(0, 100), Stint { ..drive(115, 230), driving: [driving[1]] }])
}

test "a driver has to get there, and get back" {
  expect allows([drive(10, 50, travel: 10)]) and not allows([drive(10, 50, travel: 11)])
  expect allows([drive(0, 50), drive(60, 90, travel: 10)])
  expect not allows([drive(0, 50), drive(60, 90, travel: 11)])
  expect allows([drive(300, 390, back: 10)]) and not allows([drive(300, 390, back: 11)])
  expect not tight.allow(Hours { ..all_day, end: 99 }, [drive(0, 90, back: 10)])
}

test "a driver who hasn't rested gets no work" {
  expect tight.allow(Hours { ..all_day, last_end: -600 }, [drive(0, 10)])
  expect not tight.allow(Hours { ..all_day, last_end: -599 }, [drive(100, 110)])
}
