// The rules on who holds which legs.
part of state

fn check_work(before: State, after: State, edit tx: Tx, now: Minute, changed: ChangedDays) {
  tx.guard_rule(
    "nobody is assigned beyond the limits",
    changed.days.all(((_, day)) => day.is_within_limits(changed.garage)),
  )

  tx.guard_rule(
    "a run is cut only when no available driver can take it whole",
    after.runs.all_changes(before.runs, (id, old_run, new_run) => {
      (some(was), some(run)) = (old_run, new_run) else return true
      is_first_cut = was.pieces().size == 1 and run.pieces().size > 1
      not is_first_cut or not before.board(now).has_driver_for_whole(Posted { id, run: was })
    }),
  )

  tx.guard_rule(
    "who drove a leg that has begun never changes",
    after.runs.all_changes(before.runs, (_, old_run, new_run) => {
      was = old_run else return true
      every leg, holder in was.holders {
        now <= was.timetable.points[leg].at or holder == (new_run?.holders.get(leg) else none)
      }
    }),
  )

  tx.guard_rule(
    "work is never given to a second driver",
    after.runs.all_changes(before.runs, (_, old_run, new_run) => {
      (some(was), some(run)) = (old_run, new_run) else return true
      every leg, holder in was.holders {
        holder is none or run.holders[leg] is none or run.holders[leg] == holder
      }
    }),
  )
}
