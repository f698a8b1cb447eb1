// Where a run is cut when nobody can take it whole.
import tasks
import server/scenarios
import ../main { with_server }
import ./helpers/mornings { at_dawn, open_garage }
import ./helpers/replies { held_work, offered_work, time_at, unserved }
import ./helpers/requests {
  answer, ask, assign, hire, on_standby, set_limits, sign_in_until, take_work,
}
import ./helpers/runs { Run, at_central, hourly_loop, one_trip, post_run }
import ./helpers/times { at, wait_until }

test "drivers who ask at the same time share a long run, and never get the same piece"
    with scenarios {
  with_server(() => {
    meg = open_garage()
    drivers = ["ann", "bo", "cy"].map(name => on_standby(meg, name))
    run_id = post_run(meg, hourly_loop("41", 10, 8))
    _ = simulate(only: [], () => tasks.map_index(3, i => take_work(drivers[i])))

    run = meg.get("/runs/{run_id}")
    expect run.int_at("pieces.size") == 2
    expect run.text_at("pieces.0.driver.name") != run.text_at("pieces.1.driver.name")
    expect drivers.map(driver => driver.get("/shift").int_at("driving_minutes")).sorted()
      == [0, 150, 250]
  })
}

test "if a piece is accepted as a driver for the whole run signs in, just one of them wins"
    with scenarios {
  with_server(() => {
    meg = open_garage()
    (ann, bo) = (on_standby(meg, "ann", "12:30"), hire(meg, "bo"))
    _ = post_run(meg, hourly_loop("41", 10, 4))
    offered = ask(ann)
    replies = simulate(only: [], () => tasks.map_index(2, i => {
      if i == 0 { answer(ann, offered, "accept") } else { sign_in_until(bo, "22:00") }
    }))

    from = ask(bo).text_at("offer.work.from.at")
    expect (replies[0].status(), from) == (200, at("12:00"))
      or (replies[0].status(), from) == (409, at("10:00"))
  })
}

test "a driver on a bus is offered a whole run unasked, and it's cut once that lapses"
    with scenarios {
  with_server(() => {
    (meg, ann) = at_dawn()
    _ = post_run(meg, one_trip("Central", "05:30", "Central", "07:30"))
    take_work(ann)
    bo = on_standby(meg, "bo", "11:00")
    _ = post_run(meg, at_central("R", [("09:00", "10:30"), ("10:30", "13:00")], ["10:30"]))

    wait_until("06:00")
    expect ask(bo).json_at("offer") == "null"
    whole = ann.get("/shift")
    expect whole.text_at("standing") == "deciding" and offered_work(whole) == "R 09:00-13:00"
    expect whole.text_at("offer.answer_by") == at("06:05")

    wait_until("06:06")
    piece = ask(bo)
    expect offered_work(piece) == "R 09:00-10:30"
    expect piece.text_at("offer.work.leave_by") == at("08:50")
    expect ann.get("/shift").text_at("standing") == "away"
  })
}

// ## Layovers at the ends of a piece

// Its bus is parked from 09:00 to 15:00.
fn split_run() -> Run {
  at_central("T", [("06:00", "09:00"), ("15:00", "18:00")], ["09:00", "15:00"])
}

test "a piece stops before a long layover, which leaves its driver free for other work"
    with scenarios {
  with_server(() => {
    (meg, ann) = at_dawn(until: "15:30")
    _ = post_run(meg, split_run())
    first = ask(ann)
    expect offered_work(first) == "T 06:00-09:00" and answer(ann, first, "accept").status() == 200

    _ = post_run(meg, at_central("M", [("10:00", "14:00")]))
    second = ask(ann)
    expect offered_work(second) == "M 10:00-14:00" and answer(ann, second, "accept").status() == 200
    expect unserved(meg.get("/board")) == ["T trip 1"]
  })
}

test "a whole run is offered with its layover" with scenarios {
  with_server(() => {
    (meg, ann) = at_dawn(signs_in: "05:30", until: "18:10")
    _ = post_run(meg, split_run())
    expect offered_work(ask(ann)) == "T 06:00-18:00"
  })
}

test "a piece starts after a long layover, unless it's given by name" with scenarios {
  with_server(() => {
    (meg, ann) = at_dawn(signs_in: "08:00", until: "19:00")
    run_id = post_run(meg, split_run())
    match each("alone", "with N", "by name") {
      "alone" => {
        day = ask(ann)
        expect offered_work(day) == "T 15:00-18:00"
        expect day.text_at("offer.work.leave_by") == at("14:50")
      }
      "with N" => {
        _ = post_run(meg, at_central("N", [("07:00", "10:00"), ("10:00", "12:00")], ["10:00"]))
        expect offered_work(ask(ann)) == "N 10:00-12:00"
      }
      else => {
        cover = meg.get("/runs/{run_id}/cover?from={at("09:00")}")
        expect time_at(cover, "drivers.0.longest.from.at") == "09:00"
        expect time_at(cover, "drivers.0.longest.to.at") == "18:00"
        day = assign(meg, cover.text_at("drivers.0.driver.id"), run_id, from: "09:00")
        expect time_at(day, "work.0.from.at") == "09:00" and time_at(day, "work.0.to.at") == "18:00"
      }
    }
  })
}

test "a piece keeps a layover that's shorter than a break, or isn't a leg of its own"
    with scenarios {
  with_server(() => {
    (meg, ann) = at_dawn(until: "10:00")
    (departs, handovers, ends) = each(
      ("09:29", "09:00 09:29", "09:29"),
      ("09:30", "09:00 09:30", "09:00"),
      ("09:30", "09:30", "09:30"),
      ("09:30", "09:00 09:15 09:30", "09:15"),
    )

    _ = post_run(
      meg,
      at_central("R", [("06:00", "09:00"), (departs, "12:00")], handovers.words().list()),
    )
    expect offered_work(ask(ann)) == "R 06:00-{ends}"
  })
}

test "whether a layover is long goes by the limits when the piece is offered" with scenarios {
  with_server(() => {
    (meg, ann) = at_dawn(until: "10:00")
    _ = post_run(meg, at_central("R", [("06:00", "09:00"), ("09:29", "12:00")], ["09:00", "09:29"]))
    if each(true, false) {
      offered = ask(ann)
      expect offered_work(offered) == "R 06:00-09:29"
      expect set_limits(meg, min_break: 20).status() == 200
      day = answer(ann, offered, "accept")
      expect held_work(day) == ["R 06:00-09:29"] and day.int_at("driving_minutes") == 180
    } else {
      expect set_limits(meg, min_break: 20).status() == 200
      expect offered_work(ask(ann)) == "R 06:00-09:00"
    }
  })
}
