// Why checking a day's stints is the same as checking its duties and journeys, and why a glance at
// it never turns away work that fits.
part of day

proof fn stints_stand_for_day(day: Day, garage: Garage, stints: [Stint]) {
  require day.is_counted_as(garage.stops, day.journeys, stints)
  claim every stint in stints { stint.is_well_formed() }
  claim garage.limits.has_breaks(minute => is_worked(stints, minute))
    == garage.limits.has_breaks(minute => day.is_working(garage.stops, minute))

  // The two have the same minutes of work.
  prove every minute: Int {
    is_worked(stints, minute) == day.is_working(garage.stops, minute)
  }

  same_work_same_breaks(
    garage.limits,
    minute => is_worked(stints, minute),
    minute => day.is_working(garage.stops, minute),
  )
}

pub proof fn later_work_changes_no_travel(day: Day, longer: Day, stops: Stops) {
  require longer.hours == day.hours, longer.journeys == day.journeys
  require day.duties.is_prefix_of(longer.duties)
  claim every i, duty in day.duties {
    longer.last_minute_to_leave(stops, i, duty.from)
      == day.last_minute_to_leave(stops, i, duty.from)
  }
}

proof fn same_journeys_same_stop(day: Day, other: Day, stop: Str, free_from: Int, minute: Int) {
  require other.journeys == day.journeys
  claim other.stop_since(stop, free_from, minute) == day.stop_since(stop, free_from, minute)
}

// The stretch is some of this day's work, with no break in it. If one has been too long, the day
// breaks the limits.
spec fn Day.has_stretch(self, garage: Garage, stretch: Stretch) -> Bool {
  opaque

  (stops, pause) = (garage.stops, garage.limits.min_break_minutes)
  (if stretch.is_too_long { not @keeps_to(garage) })
    and if stretch.start != stretch.end {
      @is_working(stops, stretch.start)
        and @is_working(stops, stretch.end - 1)
        and every start in stretch.start..stretch.end {
          any minute in start..start + pause { @is_working(stops, minute) }
        }
    }
}
