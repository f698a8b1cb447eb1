import ./samples { hourly_loop, point, trip }

fn outline(run: Run) -> List<Text> {
  run.pieces().map(piece => "{piece.from.at / 60}-{piece.to.at / 60} {piece.holder else "open"}")
}

test "legs in a row that have the same holder are one piece" {
  var run = Run("41", hourly_loop(6, 6))
  expect outline(run) == ["6-11 open"]

  run.set_holder(Legs { from: 1, to: 3 }, "ann")
  run.set_holder(Legs { from: 3, to: 4 }, "bo")
  expect outline(run) == ["6-7 open", "7-9 ann", "9-10 bo", "10-11 open"]
  expect run.is_open(Legs { from: 4, to: 6 }) and not run.is_open(Legs { from: 3, to: 6 })

  run.set_holder(Legs { from: 1, to: 3 }, none)
  expect outline(run) == ["6-9 open", "9-10 bo", "10-11 open"]
}

test "a trip with a handover on its way can be partly unserved" {
  through = trip("A", 100, "C", 160)
  var run = Run("41", Timetable([through], [point("B", 130)]))
  run.set_holder(Legs { from: 0, to: 1 }, "ann")
  expect gaps_in(through, run.pieces()) == [Span { start: 130, end: 160 }]
  run.set_holder(Legs { from: 1, to: 2 }, "bo")
  expect gaps_in(through, run.pieces()).is_empty()
}
