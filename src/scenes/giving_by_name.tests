// The cover list, giving work to a driver by name, and the record of that.
import json
import tasks
import server/scenarios
import ../main { with_server }
import ./helpers/mornings { Morning, at_dawn }
import ./helpers/replies { held_work, record, refusal, unserved }
import ./helpers/requests { answer, ask, assign, hire, log_in, move_stop, restart, take_work }
import ./helpers/runs { at_central, one_trip, post_run }
import ./helpers/times { at, wait_until }

fn Morning.record(self) -> List<Text> { record(@ann.get("/board")) }

fn Morning.person(self, name: Str) -> json.Writer {
  json.object().put("id", @id_of(name)).put("name", name)
}

test "a run isn't cut by name while an available driver can take it whole" with scenarios {
  with_server(() => {
    morning = Morning()
    expect morning.cover(morning.long) == ["ann null 06:10-10:00", "bo over_limits null"]
    expect morning.cover(morning.long, to: "08:00")
      == ["ann can_go_whole null", "bo can_go_whole null"]
    expect refusal(morning.assign("bo", morning.long)) == "409 over_limits"
    expect refusal(morning.assign("bo", morning.long, to: "08:00")) == "409 can_go_whole"
    expect refusal(morning.assign("ann", morning.long, to: "08:00")) == "409 can_go_whole"
  })
}

test "the cover list shows the work as its driver would have it, and changes nothing"
    with scenarios {
  with_server(() => {
    morning = Morning()
    _ = ask(morning.ann)
    before = morning.dee.get("/board").body
    cover = morning.get_cover(morning.long)
    expect morning.dee.get("/board").body == before
    expect cover.json_at("drivers.0.driver") == morning.person("ann").finish()
    expect [0, 1].map(i => cover.text_at("drivers.{i}.standing")) == ["deciding", "ready"]
    expect cover.text_at("drivers.0.longest.leave_by") == at("06:00")
    expect cover.json_at("drivers.0.longest")
      == morning.assign("ann", morning.long).json_at("work.0")
  })
}

test "a short run that's given by name leaves the long one for the driver who can do it"
    with scenarios {
  with_server(() => {
    morning = Morning()
    day = morning.assign("bo", morning.short)
    expect day.status() == 200 and day.body == morning.bo.get("/shift").body
    expect day.json_at("work.0.is_whole_run") == "true"
    expect day.text_at("work.0.leave_by") == at("05:50")

    entry = json.object()
      .put("at", at("05:00"))
      .object("by", morning.person("dee"))
      .object("driver", morning.person("bo"))
      .put("run_id", morning.short)
      .put("run_name", "S")
      .object("from", json.object().put("stop", "Central").put("at", at("06:00")))
      .object("to", json.object().put("stop", "Central").put("at", at("07:50")))
      .object("passed_over", morning.person("ann"))
    expect morning.bo.get("/board").json_at("assignments") == "[{entry.finish()}]"

    expect answer(morning.ann, ask(morning.ann), "accept").text_at("work.0.run_name") == "L"
    expect unserved(morning.dee.get("/board")) == []
  })
}

test "a driver whose offer is given to another keeps their place" with scenarios {
  with_server(() => {
    morning = Morning()
    offered = ask(morning.ann)
    expect offered.text_at("offer.work.run_name") == "S"
    expect morning.assign("bo", morning.short).status() == 200
    expect morning.rotation() == ["ann ready", "bo ready"]
    expect refusal(answer(morning.ann, offered, "accept")) == "409 offer_gone"
    expect morning.record() == ["05:00 bo over ann"]
  })
}

test "a driver who is given work loses their own offer, and goes to the back" with scenarios {
  with_server(() => {
    morning = Morning()
    expect ask(morning.ann).text_at("offer.work.run_name") == "S"
    expect morning.assign("ann", morning.long).json_at("offer") == "null"
    expect morning.rotation() == ["bo ready", "ann ready"]
    expect morning.record() == ["05:00 ann over nobody"]
  })
}

test "a run that nobody can take whole is given out in pieces" with scenarios {
  with_server(() => {
    morning = Morning()
    take_work(morning.ann)
    expect morning.cover(morning.long) == ["bo over_limits 06:10-08:10", "ann cannot_reach null"]
    expect morning.cover(morning.long, "08:10") == ["bo over_limits null", "ann null 08:10-10:00"]
    expect refusal(morning.assign("ann", morning.long)) == "409 cannot_reach"
    expect morning.assign("ann", morning.long, from: "08:10").status() == 200
    expect morning.cover(morning.long) == ["bo work_taken 06:10-08:10", "ann work_taken null"]
    expect refusal(morning.assign("bo", morning.long)) == "409 work_taken"
    expect morning.assign("bo", morning.long, "06:10", "08:10").status() == 200
    expect unserved(morning.dee.get("/board")) == []
    expect morning.record() == ["05:00 ann over nobody", "05:00 bo over nobody"]
  })
}

test "pieces that adjoin are one item of work, but two entries" with scenarios {
  with_server(() => {
    (meg, ann) = at_dawn()
    (dee, ann_id) = (hire(meg, "dee", "dispatcher"), ann.get("/shift").text_at("driver.id"))
    times = [("06:00", "08:00"), ("08:00", "10:00"), ("10:00", "13:00")]
    run_id = post_run(dee, at_central("R", times, ["08:00", "10:00"]))
    expect assign(dee, ann_id, run_id, "06:00", "08:00").status() == 200

    day = assign(dee, ann_id, run_id, "08:00", "10:00")
    expect held_work(day) == ["R 06:00-10:00"] and day.int_at("work.0.driving_minutes") == 240
    expect record(dee.get("/board")) == ["05:00 ann over nobody", "05:00 ann over nobody"]
    expect refusal(assign(dee, ann_id, run_id, from: "10:00")) == "409 over_limits"
  })
}

test "a driver can be given a run that they declined" with scenarios {
  with_server(() => {
    morning = Morning()
    expect answer(morning.ann, ask(morning.ann), "decline").status() == 200
    expect morning.assign("ann", morning.short).text_at("work.0.run_name") == "S"
    expect morning.record() == ["05:00 ann over bo"]
  })
}

test "a driver who is away stays so until they're given work" with scenarios {
  with_server(() => {
    morning = Morning()
    expect ask(morning.ann).text_at("offer.work.run_name") == "S"
    wait_until("05:06")
    expect morning.assign("bo", morning.short).status() == 200
    expect morning.rotation() == ["ann away", "bo ready"]
    expect morning.assign("ann", morning.long).status() == 200
    expect morning.rotation() == ["bo ready", "ann ready"]
    expect morning.record() == ["05:06 bo over nobody", "05:06 ann over nobody"]
  })
}

test "work can be given until its driver would have to set out for it" with scenarios {
  with_server(() => {
    morning = Morning()
    time = each("05:50", "05:51")
    wait_until(time)
    reply = morning.assign("ann", morning.short)
    expect if time == "05:50" {
      reply.status() == 200
    } else {
      refusal(reply) == "409 cannot_reach"
    }
  })
}

test "work can be given until its driver has to leave for the garage" with scenarios {
  with_server(() => {
    morning = Morning()
    out = post_run(morning.dee, one_trip("Central", "05:30", "Airport", "06:20"))
    expect morning.assign("bo", out).status() == 200
    home = post_run(morning.dee, one_trip("Airport", "07:55", "garage", "08:15"))
    time = each("07:40", "07:41")
    wait_until(time)
    reply = morning.assign("bo", home)
    expect if time == "07:40" {
      reply.status() == 200
    } else {
      refusal(reply) == "409 cannot_reach"
    }
  })
}

test "a driver who was released on the way can be given the run again, from where they were sent"
    with scenarios {
  with_server(() => {
    morning = Morning()
    expect morning.assign("ann", morning.short).status() == 200
    wait_until("05:52")
    if each(false, true) { expect move_stop(morning.dee, "Central", 5).status() == 200 }

    morning.release("ann", morning.short)
    day = morning.assign("ann", morning.short)
    expect day.status() == 200 and day.text_at("work.0.leave_by") == at("06:00")
  })
}

test "work that can't be given is refused for the first reason, and nothing changes"
    with scenarios {
  with_server(() => {
    morning = Morning()
    before = morning.dee.get("/board").body
    for name in ["ann", "cy"] {
      expect refusal(morning.assign(name, "unknown", "06:30")) == "404 not_found"
      expect refusal(morning.assign(name, morning.long, "06:30")) == "400 bad_piece"
      expect refusal(morning.assign(name, morning.long, "08:10", "08:00")) == "400 bad_piece"
      expect refusal(morning.assign(name, morning.long, "08:00", "08:10")) == "400 bad_piece"
      expect refusal(morning.assign(name, morning.long, "10:00")) == "400 bad_piece"
    }

    expect refusal(morning.assign("ann", "x".repeat(10_000))) == "404 not_found"
    expect refusal(morning.assign("cy", morning.short)) == "409 not_signed_in"
    expect refusal(morning.assign("dee", morning.short)) == "409 not_signed_in"

    ann_id = morning.id_of("ann")
    expect assign(morning.ann, ann_id, morning.short).status() == 403
    with_seconds = json.object().put("run_id", morning.short).put("from", "2027-03-01T06:00:30Z")
    reply = morning.dee.post("/drivers/{ann_id}/assign", with_seconds.finish())
    expect refusal(reply) == "400 bad_piece"
    expect morning.dee.get("/board").body == before and morning.record() == []
  })
}

test "the cover list is refused for an unknown run, a bad piece or a driver" with scenarios {
  with_server(() => {
    morning = Morning()
    expect refusal(morning.get_cover("unknown", "06:30")) == "404 not_found"
    expect refusal(morning.get_cover(morning.long, "06:30")) == "400 bad_piece"
    expect refusal(morning.get_cover(morning.long, "08:10", "08:00")) == "400 bad_piece"
    expect refusal(morning.get_cover(morning.long, "08:00", "08:10")) == "400 bad_piece"

    path = "/runs/{morning.long}/cover"
    expect morning.dee.get("{path}?from=2027-03-01T09:10:00%2B01:00").status() == 200
    expect morning.ann.get(path).status() == 403 and log_in("meg").get(path).status() == 200
  })
}

test "an entry outlasts a release, a canceled run and a restart" with scenarios {
  with_server(() => {
    morning = Morning()
    expect morning.assign("bo", morning.short).status() == 200
    wait_until("05:10")
    morning.release("bo", morning.short)
    expect morning.assign("ann", morning.short).status() == 200
    expect morning.dee.delete("/runs/{morning.short}").status() == 204
    restart()

    both: List<Text> = ["05:00 bo over ann", "05:10 ann over nobody"]
    wait_until("07:49")
    expect morning.record() == both
    wait_until("07:50")
    expect morning.record() == []
    expect record(morning.ann.get("/board?from={at("05:00")}")) == both
    expect record(morning.ann.get("/board?from=2027-02-28T06:01:00Z")) == both
    expect record(morning.ann.get("/board?from=2027-02-28T06:00:00Z")) == []
  })
}

test "if a run is given to two drivers as one of them accepts it, just one request wins"
    with scenarios {
  with_server(() => {
    morning = Morning()
    offered = ask(morning.ann)
    ids = ["ann", "bo"].map(name => morning.id_of(name))
    replies = simulate(only: [], () => tasks.map_index(3, i => {
      if i == 0 {
        answer(morning.ann, offered, "accept")
      } else {
        assign(morning.dee, ids[i - 1], morning.short)
      }
    }))

    expect replies.map(reply => Int(reply.status())).sorted() == [200, 409, 409]
    holder = morning.dee.get("/runs/{morning.short}").text_at("pieces.0.driver.name")
    match replies.find_where(reply => reply.status() == 200) {
      some(0) => expect holder == "ann" and morning.record() == []
      some(1) => expect holder == "ann" and morning.record() == ["05:00 ann over nobody"]
      else => expect holder == "bo" and morning.record() == ["05:00 bo over ann"]
    }
  })
}

test "whatever fails, work is given only with its entry, and a retry adds no other" with scenarios {
  with_server(() => {
    morning = Morning()
    retrying = morning.dee.with_header("idempotency-key", "k")
    bo_id = morning.id_of("bo")
    reply = simulate(() => assign(retrying, bo_id, morning.short))

    held = morning.bo.get("/shift").int_at("work.size")
    expect morning.record().size == held
    if reply.end is :status(200) { expect held == 1 }
    expect assign(retrying, bo_id, morning.short).int_at("work.size") == 1
      and morning.record().size == 1
  })
}
