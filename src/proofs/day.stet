// Why checking a day's stints is the same as checking its duties and journeys.
part of day

proof fn stints_stand_for_day(day: Day, garage: Garage, stints: [Stint]) {
  require day.is_counted_as(garage.stops, day.journeys, stints)
  claim every stint in stints { stint.is_well_formed() }
  claim garage.limits.has_breaks(minute => is_worked(stints, minute))
    == garage.limits.has_breaks(minute => day.is_working(garage.stops, minute))

  // The two have the same minutes of work.
  prove every minute: Int {
    is_worked(stints, minute) == day.is_working(garage.stops, minute)
  }

  same_work_same_breaks(
    garage.limits,
    minute => is_worked(stints, minute),
    minute => day.is_working(garage.stops, minute),
  )
}

pub proof fn later_work_changes_no_travel(day: Day, longer: Day, stops: Stops) {
  require longer.hours == day.hours, longer.journeys == day.journeys
  require day.duties.is_prefix_of(longer.duties)
  claim every i, duty in day.duties {
    longer.last_minute_to_leave(stops, i, duty.from)
      == day.last_minute_to_leave(stops, i, duty.from)
  }
}
