// The garage's driving and rest limits, and whether a day's work keeps to them.
import json { Json }
import ./minutes { Minute, Span, are_in_order }

part proofs/limits

pub type LimitMinutes = Int where 1 <= it <= 24 * 60

pub data Limits is Json {
  max_driving_minutes: LimitMinutes,        // on trips, in one shift
  max_minutes_without_break: LimitMinutes,  // from the end of one break to the start of the next
  min_break_minutes: LimitMinutes,          // A shorter pause isn't a break.
  max_shift_minutes: LimitMinutes,          // from signing in to being back at the garage
  min_rest_minutes: LimitMinutes,           // between shifts
}

// These apply until a dispatcher sets the garage's own.
pub const usual_limits: Limits = Limits {
  max_driving_minutes: 9 * 60,
  max_minutes_without_break: 5 * 60 + 30,
  min_break_minutes: 30,
  max_shift_minutes: 13 * 60,
  min_rest_minutes: 11 * 60,
}

// When a driver's shift starts and ends, and when their rest began after the last one.
pub data Hours { start: Minute, end: Minute, last_end: Minute? }

// One piece of work. The driver `leaves` the garage or their last stop at the latest minute that
// they can, and could be `back_by` at the garage if they went straight there afterward. For
// a run in the last minutes of the calendar, that's later than any Minute.
pub data Stint { leaves: Minute, on_bus: Span, driving: List<Span>, back_by: Int }
  where leaves <= on_bus.start and on_bus.end <= back_by

pub fn Stint.driving_minutes(self) -> Int { @driving.sum(span => span.end - span.start) }

// Traveling to a bus isn't driving, but nor is it a break.
pub spec fn Stint.is_working(self, minute: Int) -> Bool {
  @leaves <= minute < @on_bus.start or any span in @driving { span.has(minute) }
}

pub spec fn is_worked(stints: [Stint], minute: Int) -> Bool {
  any stint in stints { stint.is_working(minute) }
}

pub spec fn Stint.is_well_formed(self) -> Bool {
  are_in_order(@driving)
    and every span in @driving { @on_bus.start <= span.start and span.end <= @on_bus.end }
}

pub spec fn Limits.is_break(self, start: Int, is_working: fn(Int) -> Bool) -> Bool {
  every minute in start..start + @min_break_minutes { not is_working(minute) }
}

// Any two minutes of work that are too far apart have a whole break between them.
pub spec fn Limits.has_breaks(self, is_working: fn(Int) -> Bool) -> Bool {
  every first: Minute {
    every last: Minute {
      if is_working(first) and is_working(last) and last - first >= @max_minutes_without_break {
        any start in first..last { @is_break(start, is_working) }
      }
    }
  }
}

// The driver is off each bus before they leave for any later one.
pub spec fn are_apart(stints: [Stint]) -> Bool {
  every j in 0..stints.size {
    every i in 0..j { stints[i].on_bus.end <= stints[j].leaves }
  }
}

// Whether a driver who works these hours may do these stints, in this order.
pub fn Limits.allow(self, hours: Hours, stints: [Stint]) -> Bool {
  spec fits = (if hours.last_end is some(last_end) { hours.start - last_end >= @min_rest_minutes })
    and (every stint in stints {
      hours.start <= stint.leaves
        and stint.back_by <= hours.end
        and stint.back_by - hours.start <= @max_shift_minutes
    })
    and (every i in 1..stints.size { stints[i - 1].on_bus.end <= stints[i].leaves })
    and stints.sum(stint => stint.driving.sum(span => span.end - span.start))
      <= @max_driving_minutes

  claim result == (stints.is_empty() or (fits and has_enough_breaks(self, spells_of_work(stints))))

  // The same, going by minutes and not by the code's spells of work.
  claim if every stint in stints { stint.is_well_formed() } {
    result == (stints.is_empty() or (fits and @has_breaks(minute => is_worked(stints, minute))))
  }

  // So nobody is ever on two buses at once.
  claim if result { are_apart(stints) }

  if stints.is_empty() { return true }
  @is_rested(hours)
    and follow_one_another(stints, hours.start)
    and stints.all(stint => stint.back_by <= @latest_return(hours))
    and stints.sum(stint => stint.driving_minutes()) <= @max_driving_minutes
    and @allow_breaks(stints)
}

fn Limits.allow_breaks(self, stints: [Stint]) -> Bool {
  spec is_orderly = are_apart(stints) and every stint in stints { stint.is_well_formed() }
  claim result == has_enough_breaks(self, spells_of_work(stints))
  claim if is_orderly { result == @has_breaks(minute => is_worked(stints, minute)) }

  spells = spells_of_work(stints)
  proof if is_orderly {
    spells_agree_with_minutes(self, spells)
    same_work_same_breaks(
      self,
      minute => covers(spells, minute),
      minute => is_worked(stints, minute),
    )
  }

  @allow_spells(spells)
}

// The latest minute to be back at the garage. The longest shift may have been lowered since the
// driver chose when theirs ends.
pub fn Limits.latest_return(self, hours: Hours) -> Int {
  min(hours.end, hours.start + @max_shift_minutes)
}

pub fn Limits.is_rested(self, hours: Hours) -> Bool {
  last_end = hours.last_end else return true
  last_end + @min_rest_minutes <= hours.start
}

pub fn follow_one_another(stints: [Stint], start: Minute) -> Bool {
  claim result == (are_apart(stints) and every stint in stints { start <= stint.leaves })

  var free_from = start
  for at, stint in stints {
    // `free_from` never goes back, so a stint that follows the last one follows them all.
    invariant free_from == if at == 0 { start } else { stints[at - 1].on_bus.end }
    invariant start <= free_from
    invariant every i in 0..at {
      start <= stints[i].leaves and stints[i].on_bus.end <= free_from
    }

    invariant every j in 0..at {
      every i in 0..j { stints[i].on_bus.end <= stints[j].leaves }
    }

    if stint.leaves < free_from { return false }
    free_from = stint.on_bus.end
  }

  true
}

pub fn spells_of_work(stints: [Stint]) -> List<Span> {
  spec is_orderly = are_apart(stints) and every stint in stints { stint.is_well_formed() }
  claim every minute: Int { covers(result, minute) == is_worked(stints, minute) }
  claim if is_orderly { are_in_order(result) }

  var spells = List<Span>()
  for at, stint in stints {
    invariant if is_orderly {
      every spell in spells { at > 0 and spell.end <= stints[at - 1].on_bus.end }
    }

    travel = Span { start: stint.leaves, end: stint.on_bus.start }
    if travel.length() > 0 { spells.push(travel) }
    spells.extend(stint.driving)
  }

  spells
}

spec fn follows_break(limits: Limits, spells: [Span], i: Int) -> Bool {
  not (0 < i < spells.size) or spells[i].start - spells[i - 1].end >= limits.min_break_minutes
}

// Work that goes on for too long after a break has another break in it.
spec fn has_enough_breaks(limits: Limits, spells: [Span]) -> Bool {
  every last in 0..spells.size {
    every first in 0..=last {
      if follows_break(limits, spells, first)
          and spells[last].end - spells[first].start > limits.max_minutes_without_break {
        any i in first + 1..=last { follows_break(limits, spells, i) }
      }
    }
  }
}

fn Limits.allow_spells(self, spells: [Span]) -> Bool {
  claim result == has_enough_breaks(self, spells)

  var first: Size = 0
  for at, spell in spells {
    invariant (first < at or first == 0) and follows_break(self, spells, first)
    invariant every i in first + 1..at { not follows_break(self, spells, i) }

    if at > 0 and spell.start - spells[at - 1].end >= @min_break_minutes { first = at }
    if spell.end - spells[first].start > @max_minutes_without_break { return false }
  }

  true
}
