// An ask may try each of 300 runs against each of 300 days, and nearly always in vain. This gives
// those answers without copying the day, or working out travel that makes no difference.
part of day

// Whether the day plainly couldn't keep to the limits with this duty too.
fn Day.rules_out_at_a_glance(self, garage: Garage, duty: Duty) -> Bool {
  require @duties.size < 1 << 48  // A list can't hold more, so `plus` couldn't return.
  claim if result { not @plus(duty).keeps_to(garage) }

  // This goes through that day's duties, without building it.
  spec day = @plus(duty)
  prove day.duties[@position_for(duty)] == duty

  // The usual reason needs nothing from the day.
  var alone = Stretch {}
  add_driving(edit alone, garage, duty, proof_only(day))
  if alone.is_too_long { return true }

  (limits, stops, position) = (garage.limits, garage.stops, @position_for(duty))
  back_by = @back_by(stops, duty, position)
  prove back_by == day.is_done_by(stops, position)
  if back_by > limits.latest_return(@hours) { return true }

  var stretch = Stretch {}, driving = 0, stop: Str = garage_stop, free_from = @hours.start
  for i in 0..@duties.size + 1 {
    invariant day.has_stretch(garage, stretch)
    invariant driving
      == day.duties[..i].sum(each => each.driving.sum(span => span.end - span.start))
    invariant stop == if i == 0 { garage_stop } else { day.duties[i - 1].to.stop }
    invariant free_from == if i == 0 { @hours.start } else { day.duties[i - 1].to.at }

    held = if i == position {
      duty
    } else {
      @duties[if i < position { i } else { i - 1 }]
    }

    prove held == day.duties[i]
    for journey in @journeys {
      invariant day.has_stretch(garage, stretch)

      if free_from <= journey.leaves < journey.to.at <= held.from.at {
        add_work(edit stretch, garage, journey.leaves, journey.to.at, proof_only(day))
      }
    }

    // Other travel has been checked for clashes, and only matters here if it cuts a break short.
    is_new_travel = i - position is 0 | 1
    if is_new_travel or stretch.is_empty() or stretch.has_break_before(limits, held.from.at) {
      leaves = @correct_by_record(held, held.from.at - @travel_to(stops, stop, free_from, held))
      proof same_journeys_same_stop(self, day, stop, free_from, held.from.at)
      prove leaves == day.sets_out(stops, i)
      if leaves < free_from or @journeys.any(journey => leaves < journey.to.at <= held.from.at) {
        return true
      }

      add_work(edit stretch, garage, leaves, held.from.at, proof_only(day))
    }

    add_driving(edit stretch, garage, held, proof_only(day))
    driving += held.driving.sum(span => span.end - span.start)
    if stretch.is_too_long { return true }
    (stop, free_from) = (held.to.stop, held.to.at)
  }

  driving > limits.max_driving_minutes
}

// Here and below, only the proof reads `day`.
fn add_driving(edit stretch: Stretch, garage: Garage, duty: Duty, day: ProofOnly<Day>) {
  spec is_sound = day.has_stretch(garage, old stretch) and day.duties.has(duty)
  claim if is_sound { day.has_stretch(garage, stretch) }

  for span in duty.driving { add_work(edit stretch, garage, span.start, span.end, day) }
}

fn add_work(
  edit stretch: Stretch,
  garage: Garage,
  start: Minute,
  end: Minute,
  day: ProofOnly<Day>,
) {
  claim if start <= end
      and day.has_stretch(garage, old stretch)
      and every minute in start..end { day.is_working(garage.stops, minute) } {
    day.has_stretch(garage, stretch)
  }

  stretch.add(garage.limits, start, end)
}
