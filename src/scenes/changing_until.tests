// Changing when a shift ends.
import tasks
import server/scenarios { Reply }
import ../main { with_server }
import ./helpers/mornings { Morning, at_dawn, ride_home, send_to_airport, with_ann_at_airport }
import ./helpers/replies { held_work, offered_work, refusal, unserved }
import ./helpers/requests {
  answer, ask, assign, cancel_at, change_until, expect_rested_at, log_in, offered_leave_by,
  on_standby, restart, set_limits, take_work,
}
import ./helpers/runs { at_central, one_trip, post_run }
import ./helpers/times { at, wait_until }

fn Morning.with_short_shifts() -> Morning { Morning(ann_until: "08:20", bo_until: "08:00") }

test "a driver who stays for long enough can be given a run, and keeps their place" with scenarios {
  with_server(() => {
    morning = Morning.with_short_shifts()
    neither: List<Text> = ["ann over_limits 06:10-08:10", "bo over_limits null"]
    expect morning.cover(morning.long) == neither
    expect change_until(morning.ann, "10:09").status() == 200
    expect morning.cover(morning.long) == neither

    day = change_until(morning.ann, "10:10")
    expect day.status() == 200 and day.body == morning.ann.get("/shift").body
    expect day.text_at("from") == at("05:00") and day.text_at("until") == at("10:10")
    expect day.json_at("offer") == "null" and morning.rotation() == ["ann ready", "bo ready"]
    expect morning.cover(morning.long) == ["ann null 06:10-10:00", "bo over_limits null"]
    expect morning.assign("ann", morning.long).status() == 200
  })
}

test "a driver on the bus who stays on keeps their work, and can be given more" with scenarios {
  with_server(() => {
    morning = Morning.with_short_shifts()
    take_work(morning.ann)
    wait_until("07:00")
    expect refusal(morning.assign("ann", morning.long, from: "08:10")) == "409 over_limits"

    day = change_until(morning.ann, "10:10")
    expect day.text_at("work.0.run_name") == "S" and day.text_at("work.0.leave_by") == at("05:50")
    expect morning.assign("ann", morning.long, from: "08:10").status() == 200
  })
}

test "a driver who goes home early is off duty, and rests, from then" with scenarios {
  with_server(() => {
    morning = Morning.with_short_shifts()
    expect change_until(morning.ann, "07:00").status() == 200
    expect morning.cover(morning.short) == ["ann over_limits null", "bo null 06:00-07:50"]
    wait_until("07:00")
    expect refusal(change_until(morning.ann, "09:00")) == "409 not_signed_in"
    expect_rested_at(morning.ann, "18:00")
  })
}

test "the longest shift counts from when the driver signed in" with scenarios {
  with_server(() => {
    ann = Morning.with_short_shifts().ann
    wait_until("06:00")
    expect ann.put("/shift", "\{}").text_at("until") == at("18:00")
    for time in ["18:01", "06:00"] {
      expect refusal(change_until(ann, time)) == "400 bad_shift_end"
    }

    expect ann.get("/shift").text_at("until") == at("18:00")
    expect change_until(ann, "18:00").status() == 200
  })
}

test "a later end outlasts a restart, and puts off the driver's rest" with scenarios {
  with_server(() => {
    ann = Morning.with_short_shifts().ann
    expect change_until(ann, "10:10").status() == 200
    restart()
    wait_until("10:09")
    expect ann.get("/shift").text_at("standing") == "ready"
    expect_rested_at(ann, "21:10")
  })
}

test "a driver who stays on keeps their offer, or stays away" with scenarios {
  with_server(() => {
    morning = Morning.with_short_shifts()
    offered = ask(morning.ann)
    expect offered.text_at("offer.work.run_name") == "S"
    time = each("05:02", "05:06")
    wait_until(time)
    day = change_until(morning.ann, "12:00")
    if time == "05:02" {
      expect day.json_at("offer") == offered.json_at("offer")
      expect day.text_at("offer.answer_by") == at("05:05")
      expect answer(morning.ann, offered, "accept").status() == 200
    } else {
      expect day.text_at("standing") == "away" and morning.rotation() == ["ann away", "bo ready"]
    }
  })
}

test "a driver who stays on isn't offered a run that they declined" with scenarios {
  with_server(() => {
    ann = Morning.with_short_shifts().ann
    offered = ask(ann)
    expect offered.text_at("offer.work.run_name") == "S"
    expect answer(ann, offered, "decline").status() == 200
    expect change_until(ann, "12:00").status() == 200

    day = ask(ann)
    expect day.text_at("offer.work.run_name") == "L"
    expect day.json_at("offer.work.is_whole_run") == "true"
  })
}

test "only a driver who is on duty can change when their shift ends" with scenarios {
  with_server(() => {
    morning = Morning.with_short_shifts()
    expect refusal(change_until(log_in("cy"), "04:00")) == "409 not_signed_in"
    expect morning.bo.post("/shift/sign-off", "").status() == 200
    expect refusal(change_until(morning.bo, "09:00")) == "409 not_signed_in"
    expect change_until(morning.dee, "09:00").status() == 403
  })
}

test "a new end is read as it is for signing in" with scenarios {
  with_server(() => {
    (ann, cy) = (Morning.with_short_shifts().ann, log_in("cy"))
    for body in [`{"until":"2027-03-01T10:10:30Z"}`, `{"until":"soon"}`, `{"from":null}`, ""] {
      reply = ann.put("/shift", body)
      expect reply.status() == 400 and reply.body == cy.post("/shift", body).body
    }

    expect ann.put("/shift", `{"until":"2027-03-01T11:10:00+01:00"}`).text_at("until")
      == at("10:10")
    expect ann.put("/shift", `{"until":null}`).text_at("until") == at("18:00")
  })
}

test "a shift can't end before its driver could be back from their work" with scenarios {
  with_server(() => {
    morning = Morning.with_short_shifts()
    take_work(morning.ann)
    before = morning.dee.get("/board").body
    expect refusal(change_until(morning.ann, each("05:30", "07:59"))) == "409 work_would_not_fit"
    expect morning.dee.get("/board").body == before
    expect change_until(morning.ann, "08:00").text_at("work.0.run_name") == "S"
  })
}

test "a shift can't end before a driver who is waiting at a stop could be back" with scenarios {
  with_server(() => {
    (_, ann) = with_ann_at_airport(until: "18:00")
    wait_until("08:00")
    expect refusal(change_until(ann, "08:39")) == "409 cannot_get_back"
    expect change_until(ann, "08:40").status() == 200
    expect_rested_at(ann, "19:40")
  })
}

test "a driver can stay on until they've had to leave for the garage" with scenarios {
  with_server(() => {
    (meg, ann) = with_ann_at_airport(until: "08:00")
    _ = post_run(meg, ride_home())
    if each(true, false) {
      wait_until("07:20")
      expect change_until(ann, "12:00").status() == 200
      wait_until("07:30")
      expect offered_leave_by(ann) == at("07:35")
    } else {
      wait_until("07:21")
      expect refusal(change_until(ann, "12:00")) == "409 already_left"
      expect refusal(change_until(ann, "07:59")) == "409 cannot_get_back"
      expect change_until(ann, "08:00").status() == 200
      expect offered_leave_by(ann) is none
      expect_rested_at(ann, "19:00")
    }
  })
}

test "a driver who lost their ride back rests from when they're back, or from a later end"
    with scenarios {
  with_server(() => {
    (meg, ann) = at_dawn(until: "06:20")
    cancel_at(meg, send_to_airport(meg, ann), "05:44")
    expect refusal(change_until(ann, "06:19")) == "409 cannot_get_back"
    (until, rested) = each(("06:20", "17:25"), ("06:22", "17:25"), ("07:00", "18:00"))
    expect change_until(ann, until).text_at("until") == at(until)
    expect_rested_at(ann, rested)
  })
}

test "the longest shift goes by the current limits" with scenarios {
  with_server(() => {
    (meg, ann) = at_dawn()
    expect set_limits(meg, max_shift: 120).status() == 200
    expect refusal(change_until(ann, "17:00")) == "400 bad_shift_end"
    time = each("06:59", "07:00")
    wait_until(time)
    reply = ann.put("/shift", "\{}")
    if time == "06:59" {
      expect reply.text_at("until") == at("07:00")
    } else {
      expect refusal(reply) == "400 bad_shift_end"
    }
  })
}

test "an earlier end is refused if it would cost the driver their live offer" with scenarios {
  with_server(() => {
    (meg, ann) = at_dawn()
    bo = on_standby(meg, "bo", "18:00")
    _ = post_run(meg, one_trip("Central", "05:30", "Central", "07:50"))
    offered = ask(ann)
    wait_until("05:04")
    before = meg.get("/board").body
    expect refusal(change_until(ann, "07:59")) == "409 offer_pending"
    day = ann.get("/shift")
    expect day.text_at("until") == at("18:00") and day.text_at("offer.answer_by") == at("05:05")
    expect meg.get("/board").body == before

    match each("still fits", "declines", "waits") {
      "still fits" => {
        expect change_until(ann, "08:00").json_at("offer") == offered.json_at("offer")
        expect answer(ann, offered, "accept").status() == 200
      }
      "declines" => {
        expect answer(ann, offered, "decline").status() == 200
        expect change_until(ann, "06:00").text_at("until") == at("06:00")
        expect offered_work(ask(bo)) == "Central 05:30 05:30-07:50"
      }
      else => {
        wait_until("05:06")
        shortened = change_until(ann, "06:00")
        expect shortened.text_at("until") == at("06:00") and shortened.text_at("standing") == "away"
      }
    }
  })
}

test "an offer of a piece holds back an earlier end, but not a later one" with scenarios {
  with_server(() => {
    (meg, ann) = at_dawn(until: "07:10")
    _ = post_run(meg, at_central("R", [("06:00", "07:00"), ("07:00", "10:00")], ["07:00"]))
    expect offered_work(ask(ann)) == "R 06:00-07:00"
    expect refusal(change_until(ann, "07:09")) == "409 offer_pending"
    expect change_until(ann, "18:00").json_at("offer") == "null"
    expect offered_work(ask(ann)) == "R 06:00-10:00"
  })
}

test "a driver can shed a piece by staying on and be offered it afresh, and a cut stays"
    with scenarios {
  with_server(() => {
    (meg, ann) = at_dawn(until: "07:10")
    _ = post_run(meg, at_central("R", [("06:00", "07:00"), ("07:00", "10:00")], ["07:00"]))
    expect offered_work(ask(ann)) == "R 06:00-07:00"
    wait_until("05:04")
    expect change_until(ann, "18:00").json_at("offer") == "null"
    expect change_until(ann, "07:10").status() == 200

    again = ask(ann)
    expect offered_work(again) == "R 06:00-07:00"
      and again.text_at("offer.answer_by") == at("05:09")
    expect answer(ann, again, "accept").status() == 200
    expect held_work(change_until(ann, "18:00")) == ["R 06:00-07:00"]
    expect unserved(meg.get("/board")) == ["R trip 1"]
  })
}

test "a live offer is the last reason for refusing an earlier end" with scenarios {
  with_server(() => {
    (meg, ann) = with_ann_at_airport(until: "18:00")
    _ = post_run(meg, one_trip("Airport", "09:00", "garage", "10:00"))
    wait_until("08:00")
    expect ask(ann).text_at("standing") == "deciding"
    expect refusal(change_until(ann, "08:00")) == "400 bad_shift_end"
    expect refusal(change_until(ann, "08:39")) == "409 cannot_get_back"
    expect refusal(change_until(ann, "08:40")) == "409 offer_pending"

    take_work(ann)
    _ = post_run(meg, one_trip("garage", "11:00", "garage", "12:00"))
    expect ask(ann).text_at("standing") == "deciding"
    expect refusal(change_until(ann, "09:59")) == "409 work_would_not_fit"
  })
}

test "an earlier end brings an offer's deadline forward, and a later one doesn't put it off"
    with scenarios {
  with_server(() => {
    (meg, ann) = with_ann_at_airport(until: "18:00")
    _ = post_run(meg, ride_home())
    wait_until("07:18")
    expect ask(ann).text_at("offer.answer_by") == at("07:23")
    expect change_until(ann, "08:00").text_at("offer.answer_by") == at("07:20")
    expect change_until(ann, "18:00").text_at("offer.answer_by") == at("07:20")
  })
}

// Ann is offered L up to 08:10, since nobody can take all of it.
fn Morning.offer_piece_to_ann(self) -> Reply {
  expect @dee.delete("/runs/{@short}").status() == 204
  offered = ask(@ann)
  expect offered.text_at("offer.work.to.at") == at("08:10")
  offered
}

test "a piece is withdrawn when any driver stays on for long enough to take the whole run"
    with scenarios {
  with_server(() => {
    morning = Morning.with_short_shifts()
    _ = morning.offer_piece_to_ann()
    stayer = each(morning.ann, morning.bo)
    expect change_until(stayer, "10:09").status() == 200
    expect morning.rotation() == ["ann deciding", "bo ready"]
    expect change_until(stayer, "10:10").status() == 200
    expect morning.rotation() == ["ann ready", "bo ready"]
  })
}

test "if a piece is accepted as another driver stays on for the whole run, it's cut only if first"
    with scenarios {
  with_server(() => {
    morning = Morning.with_short_shifts()
    offered = morning.offer_piece_to_ann()
    replies = simulate(only: [], () => tasks.map_index(2, i => {
      if i == 0 {
        answer(morning.ann, offered, "accept")
      } else {
        change_until(morning.bo, "10:10")
      }
    }))

    from = ask(morning.bo).text_at("offer.work.from.at")
    expect (replies[0].status(), from) == (200, at("08:10"))
      or (replies[0].status(), from) == (409, at("06:10"))
  })
}

test "if a driver is given work as they end their shift before it, just one request wins"
    with scenarios {
  with_server(() => {
    morning = Morning.with_short_shifts()
    ann_id = morning.id_of("ann")
    replies = simulate(only: [], () => tasks.map_index(2, i => {
      if i == 0 {
        assign(morning.dee, ann_id, morning.short)
      } else {
        change_until(morning.ann, "07:00")
      }
    }))

    day = morning.ann.get("/shift")
    if replies[0].status() == 200 {
      expect refusal(replies[1]) == "409 work_would_not_fit"
      expect day.int_at("work.size") == 1 and day.text_at("until") == at("08:20")
    } else {
      expect refusal(replies[0]) == "409 over_limits" and replies[1].status() == 200
      expect day.int_at("work.size") == 0 and day.text_at("until") == at("07:00")
    }
  })
}
