// An ask may try each of 300 runs against each of 300 days, and nearly always in vain. This gives
// those answers without copying the day, or working out travel that makes no difference.
part of day

// Whether the day plainly couldn't keep to the limits with this duty too. The cheapest checks come
// first.
fn Day.rules_out_at_a_glance(self, garage: Garage, duty: Duty) -> Bool {
  require @duties.size < 1 << 48  // A list can't hold more, so `plus` couldn't return.
  claim if result { not @plus(duty).keeps_to(garage) }

  // The usual reason needs nothing from the day.
  if @is_too_long_by_itself(garage, duty) { return true }

  position = @position_for(duty)
  if @has_no_way_back(garage, duty, position) { return true }

  glance = Glance(self, garage, duty, position)
  glance.has_clash() or glance.drives_too_much() or glance.lacks_break()
}

fn Day.is_too_long_by_itself(self, garage: Garage, duty: Duty) -> Bool {
  require @duties.size < 1 << 48
  claim if result { not @plus(duty).keeps_to(garage) }

  // This only saves time.
  if duty.to.at - duty.from.at <= garage.limits.max_minutes_without_break { return false }

  var stretch = Stretch {}
  add_driving(edit stretch, garage, duty, proof_only(@plus(duty)))
  stretch.is_too_long
}

fn Day.has_no_way_back(self, garage: Garage, duty: Duty, position: Size) -> Bool {
  proved require position == @position_for(duty)
  claim if result { not @plus(duty).keeps_to(garage) }

  back_by = @back_by(garage.stops, duty, position)
  prove back_by == @plus(duty).is_done_by(garage.stops, position)
  back_by > garage.limits.latest_return(@hours)
}

// ## The checks that go through the day

// A day with one more duty, at this position, which the driver `leaves` for at this minute.
type Glance { day: read Day, garage: read Garage, added: read Duty, position: Size, leaves: Minute }
  claim @day.duties.size < 1 << 48 and @position == @day.position_for(@added)
  claim @leaves == @day.plus(@added).sets_out(@garage.stops, @position)

fn Glance.new(day: Day, garage: Garage, added: Duty, position: Size) -> Glance {
  require day.duties.size < 1 << 48
  proved require position == day.position_for(added)

  leaves = day.correct_by_record(added, day.latest_departure(garage.stops, position, added))
  Glance { day, garage, added, position, leaves }
}

// The day that's never built.
spec fn Glance.new_day(self) -> Day { @day.plus(@added) }

fn Glance.size(self) -> Size { @day.duties.size + 1 }

fn Glance.duty(self, i: Size) -> read Duty {
  require i < @size()
  claim result == @new_day().duties[i]

  if i == @position {
    @added
  } else {
    @day.duties[if i < @position { i } else { i - 1 }]
  }
}

// When the driver is done with the duties before this one.
fn Glance.free_from(self, i: Size) -> Minute {
  if i == 0 { @day.hours.start } else { @duty(i - 1).to.at }
}

fn Glance.departure(self, i: Size) -> Minute {
  require i < @size()
  claim result == @new_day().sets_out(@garage.stops, i)

  if i == @position { return @leaves }
  stop: Str = if i == 0 { garage_stop } else { @duty(i - 1).to.stop }
  (duty, free_from) = (@duty(i), @free_from(i))
  proof same_journeys_same_stop(@day, @new_day(), stop, free_from, duty.from.at)
  @day.correct_by_record(duty, duty.from.at - @day.travel_to(@garage.stops, stop, free_from, duty))
}

// Only the travel to the added duty and on to the next is new, so only that can clash.
fn Glance.has_clash(self) -> Bool {
  claim if result { not @new_day().keeps_to(@garage) }

  @is_busy_at_departure(@position)
    or (@position + 1 < @size() and @is_busy_at_departure(@position + 1))
}

fn Glance.is_busy_at_departure(self, i: Size) -> Bool {
  require i < @size()
  claim if result { not @new_day().keeps_to(@garage) }

  (leaves, starts) = (@departure(i), @duty(i).from.at)
  leaves < @free_from(i) or @day.journeys.any(journey => leaves < journey.to.at <= starts)
}

fn Glance.drives_too_much(self) -> Bool {
  claim if result { not @new_day().keeps_to(@garage) }

  driving = @day.duties.sum(duty => duty.driving.sum(span => span.end - span.start))
  driving + @added.driving.sum(span => span.end - span.start) > @garage.limits.max_driving_minutes
}

fn Glance.lacks_break(self) -> Bool {
  claim if result { not @new_day().keeps_to(@garage) }

  spec day = @day.plus(@added)
  var stretch = Stretch {}
  for i in 0..@size() {
    invariant day.has_stretch(@garage, stretch)

    duty = @duty(i)
    for journey in @day.journeys {
      if @free_from(i) <= journey.leaves < journey.to.at <= duty.from.at {
        add_work(edit stretch, @garage, journey.leaves, journey.to.at, proof_only(day))
      }
    }

    if travel_matters(stretch, @garage.limits, duty) {
      add_work(edit stretch, @garage, @departure(i), duty.from.at, proof_only(day))
    }

    add_driving(edit stretch, @garage, duty, proof_only(day))
    if stretch.is_too_long { return true }
  }

  false
}

// Travel is slow to work out, and only counts where it starts a stretch or cuts a break short.
fn travel_matters(stretch: Stretch, limits: Limits, duty: Duty) -> Bool {
  first_span = duty.driving.first() else return true
  stretch.is_empty() or stretch.has_break_before(limits, first_span.start)
}

// Here and below, only the proof reads `day`.
fn add_driving(edit stretch: Stretch, garage: Garage, duty: Duty, day: ProofOnly<Day>) {
  spec is_sound = day.has_stretch(garage, old stretch) and day.duties.has(duty)
  claim if is_sound { day.has_stretch(garage, stretch) }

  for span in duty.driving {
    add_work(edit stretch, garage, span.start, span.end, day)
    if stretch.is_too_long { return }
  }
}

fn add_work(
  edit stretch: Stretch,
  garage: Garage,
  start: Minute,
  end: Minute,
  day: ProofOnly<Day>,
) {
  claim if start <= end
      and day.has_stretch(garage, old stretch)
      and every minute in start..end { day.is_working(garage.stops, minute) } {
    day.has_stretch(garage, stretch)
  }

  stretch.add(garage.limits, start, end)
}
