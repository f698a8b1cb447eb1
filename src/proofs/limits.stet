// Why checking the breaks between spells of work is the same as going through every minute.
part of limits

spec fn covers(spells: [Span], minute: Int) -> Bool {
  any spell in spells { spell.has(minute) }
}

// The latest spell, up to this one, that follows a break.
spec fn after_last_break(limits: Limits, spells: [Span], at: Int) -> Int {
  claim if at >= 0 { 0 <= result <= at }
  claim follows_break(limits, spells, result)
  claim every i in result + 1..=at { not follows_break(limits, spells, i) }

  if at <= 0 or follows_break(limits, spells, at) {
    at
  } else {
    after_last_break(limits, spells, at - 1)
  }
}

proof fn break_between_minutes(limits: Limits, spells: [Span], first: Int, last: Int) {
  require are_in_order(spells), has_enough_breaks(limits, spells)
  require covers(spells, first),
    covers(spells, last),
    last - first >= limits.max_minutes_without_break
  claim any start in first..last { limits.is_break(start, minute => covers(spells, minute)) }

  to = spells.find_where(spell => spell.has(last)) else return
  since = after_last_break(limits, spells, to)
  prove limits.is_break(spells[since - 1].end, minute => covers(spells, minute))
}

proof fn break_between_spells(limits: Limits, spells: [Span], first: Int, last: Int, start: Int) {
  require are_in_order(spells), 0 <= first <= last < spells.size
  require spells[first].start <= start < spells[last].end
  require limits.is_break(start, minute => covers(spells, minute))
  claim any i in first + 1..=last { follows_break(limits, spells, i) }
  decreases last - first

  if spells[first + 1].start <= start {
    break_between_spells(limits, spells, first + 1, last, start)
  } else {
    prove spells[first + 1].has(spells[first + 1].start)
  }
}

proof fn spells_agree_with_minutes(limits: Limits, spells: [Span]) {
  require are_in_order(spells)
  claim has_enough_breaks(limits, spells) == limits.has_breaks(minute => covers(spells, minute))

  if has_enough_breaks(limits, spells) {
    prove every first: Minute {
      every last: Minute {
        if covers(spells, first)
            and covers(spells, last)
            and last - first >= limits.max_minutes_without_break {
          any start in first..last { limits.is_break(start, minute => covers(spells, minute)) }
        }
      }
    } by {
      break_between_minutes(limits, spells, first, last)
    }
  } else if limits.has_breaks(minute => covers(spells, minute)) {
    prove every last in 0..spells.size {
      every first in 0..=last {
        if spells[last].end - spells[first].start > limits.max_minutes_without_break {
          any i in first + 1..=last { follows_break(limits, spells, i) }
        }
      }
    } by {
      prove spells[first].has(spells[first].start) and spells[last].has(spells[last].end - 1)
      prove every start in spells[first].start..spells[last].end - 1 {
        if limits.is_break(start, minute => covers(spells, minute)) {
          any i in first + 1..=last { follows_break(limits, spells, i) }
        }
      } by {
        break_between_spells(limits, spells, first, last, start)
      }
    }
  }
}

pub proof fn same_work_same_breaks(limits: Limits, one: fn(Int) -> Bool, other: fn(Int) -> Bool) {
  require every minute: Int { one(minute) == other(minute) }
  claim limits.has_breaks(one) == limits.has_breaks(other)
}
