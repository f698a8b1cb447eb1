import ./samples { hourly_loop, point, trip }

fn out_and_back() -> List<Trip> { [trip("A", 100, "B", 150), trip("B", 160, "A", 210)] }

test "a handover is during a trip, or where the bus waits" {
  handovers = [point("M", 120), point("B", 150), point("B", 155), point("B", 160)]
  expect Timetable(out_and_back(), handovers).points.map(each => each.at)
    == [100, 120, 150, 155, 160, 210]
  expect Timetable(out_and_back(), [point("A", each(150, 155, 160))]) fails :handover_misses_bus
}

test "handovers are in order, and inside the run" {
  expect Timetable(out_and_back(), [
    point("A", each(99, 100, 210, 211)),
  ]) fails :handovers_out_of_order
  expect Timetable(out_and_back(), [
    point("M", 130),
    point("N", each(129, 130)),
  ]) fails :handovers_out_of_order
}

test "trips follow one another" {
  first = trip("A", 100, "B", 150)
  expect Timetable([], []) fails :no_trips
  expect Timetable([trip("A", 100, "B", 100)], []) fails :trip_ends_too_soon
  expect Timetable([first, trip("B", 149, "A", 200)], []) fails :trips_overlap
  expect Timetable([first, trip("C", 150, "A", 200)], []) fails :trips_not_joined
  expect Timetable([first, trip("B", 150, "A", 1541)], []) fails :run_too_long
  expect Timetable([first, trip("B", 150, "A", 1540)], []).span().length() == 1440
}

test "driving leaves out layovers, and the part of a trip that's beyond a handover" {
  timetable = Timetable(out_and_back(), [point("M", 120), point("B", 150), point("B", 160)])
  expect timetable.driving(Legs { from: 1, to: 4 })
    == [Span { start: 120, end: 150 }, Span { start: 160, end: 210 }]
  expect timetable.driving(Legs { from: 2, to: 3 }).is_empty()
  expect hourly_loop(6, 3).span() == Span { start: 360, end: 530 }
}

test "a run has at most 100 trips and 48 handovers" {
  trips = List.filled_by(101, i => trip("A", i * 10, "A", i * 10 + 10))
  handovers = trips[1..50].map(each => each.from)
  expect Timetable(trips[..100], handovers[..48]).points.size == 50
  expect Timetable(trips, []) fails :too_large
  expect Timetable(trips[..100], handovers) fails :too_large
}
