// What must never happen on the plain board, and so in the program that agrees with it. The two
// could share a mistake in a rule, so these go by what would hurt, and not by how a step is done.
import ./plain_board { PlainBoard, PlainShift, Step }

// What has to be true between any two steps.
pub fn check(board: PlainBoard) {
  for shift in board.shifts {
    if board.now < shift.until { expect board.is_legal(shift, board.day_of(shift)) }
    for work in board.held_by(shift) {
      expect shift.left_at(work) is not none or board.now <= board.leave_time(shift, work)

      // A bus that has yet to leave will have its driver, whether or not they have set out.
      if board.now < work.from.at {
        sets_out = shift.left_at(work) else board.now
        expect sets_out + board.travel_to(work, board.day_of(shift)) <= work.from.at
      }
    }
  }

  for at, shift in board.shifts {
    offer = board.open_offer(shift) else continue
    var at_deadline = copy board
    at_deadline.pass(offer.answer_by - board.now)
    expect board.could_take(shift, offer.work)
    expect at_deadline.could_take(at_deadline.shifts[at], offer.work)
    expect board.is_whole(offer.work) or not board.could_go_whole(board.run(offer.work.run_id))
    expect board.offered().count(other => other.overlaps(offer.work)) == 1
  }
}

// A driver who was seen to leave for the garage can't answer an offer, and isn't counted on. Call
// this only if no travel time has changed, since the board goes by the current ones.
pub fn check_leavers(board: PlainBoard) {
  for at, shift in board.shifts {
    if not board.is_on_duty(shift) { continue }
    if shift.left_for_garage is not none {
      expect not board.runs.any(run => board.could_take(shift, run.whole()))
    }

    offer = board.open_offer(shift) else continue
    var at_deadline = copy board
    at_deadline.pass(offer.answer_by - board.now)
    expect at_deadline.shifts[at].left_for_garage is none
  }
}

pub fn check_step(before: PlainBoard, step: Step, after: PlainBoard) {
  match step {
    :ask(driver, _) => {
      check_turns(before, after, driver)
      check_not_idle(after, shift_of(after, driver))
    }
    :change_until(_, _) => check_same_places(before, after)
    :release(_, run_id) | :cancel(run_id) => check_losses(before, after, run_id)
    :sign_off(driver) => {
      was = shift_of(before, driver)
      shift = after.shift(was.id)
      expect shift.until == min(was.until, after.way_back(shift).end)
    }
    else => {}
  }
}

// Nothing is refused for the sake of travel that's over, or that nobody can have to make any more.
pub fn check_refusal(board: PlainBoard, step: Step, code: Str) {
  if code != "work_would_not_fit" { return }
  match step {
    :move_stop(name, _) => expect board.shifts.any(
      shift => board.now < shift.until and stops_still_needed(board, shift).has(name)
    )
    :change_until(driver, some(until)) => {
      shift = shift_of(board, driver)
      is_done = board.held_by(shift).all(work => work.to.at <= board.now)
      if is_done and board.held_by(shift) == board.day_of(shift) {
        expect until < board.soonest_back(shift)
      }
    }
    else => {}
  }
}

// Where the driver may yet have to travel to or from.
fn stops_still_needed(board: PlainBoard, shift: PlainShift) -> List<Text> {
  last_begun = board.held_by(shift).last_where(work => work.from.at < board.now)
  since = last_begun?.to.at else shift.start
  to_come = board.day_of(shift).filter(work => since <= work.from.at)
  to_come.map(work => work.from.stop)
    + to_come.map(work => work.to.stop)
    + [last_begun?.to.stop else "garage"]
}

fn shift_of(board: PlainBoard, driver: Str) -> PlainShift {
  board.shifts[board.find_on_duty(driver) else panic("the step wasn't refused")]
}

// Nobody's work, start or turn changed, nobody got an offer, and nobody came back from being away.
// Nobody got rid of an offer by ending sooner.
fn check_same_places(before: PlainBoard, after: PlainBoard) {
  expect after.runs == before.runs
  for at, was in before.shifts {
    shift = after.shifts[at]
    expect (shift.id, shift.start, shift.declined) == (was.id, was.start, was.declined)
    expect after.is_on_duty(shift) == before.is_on_duty(was)
    if before.open_offer(was) is none { expect shift.offer == was.offer }
    if shift.until < was.until {
      expect after.open_offer(shift)?.work == before.open_offer(was)?.work
    }
  }
}

// Nobody was passed over for a whole run, unless the asker had to set out soon.
fn check_turns(before: PlainBoard, after: PlainBoard, asker: Str) {
  for at, shift in after.shifts {
    offer = after.open_offer(shift) else continue
    if before.shift(shift.id).offer == offer or not after.is_whole(offer.work) { continue }
    if shift.driver == asker and after.leave_time(shift, offer.work) <= after.now + 10 { continue }
    expect not after.shifts[..at].any(
      ahead => after.is_free(ahead) and after.could_take(ahead, offer.work)
    )
  }
}

fn check_not_idle(board: PlainBoard, asker: PlainShift) {
  if board.open_offer(asker) is not none { return }
  offered = board.offered()
  for run in board.runs {
    is_kept_whole = board.could_go_whole(run)
    for work in run.parts() {
      if offered.any(other => other.overlaps(work)) { continue }
      if is_kept_whole and not board.is_whole(work) { continue }
      if board.has_parked_end(work) { continue }
      expect not (board.could_take(asker, work) and work.driving_minutes() > 0)
    }
  }
}

// After one run was taken back, nobody lost another piece that they could still have done.
fn check_losses(before: PlainBoard, after: PlainBoard, taken_back: Str) {
  for was in before.shifts {
    for work in before.held_by(was) {
      expect work.run_id == taken_back or not after.could_fit(after.shift(was.id), work)
    }
  }
}
