// Why the board turns a request down. A case's name is the `error` that the caller is sent.
import error

pub table Refusal    | status: u16 | message: error.Sentence {
  too_many_stops     | 409         | "The garage has too many stops."
  garage_is_fixed    | 400         | "The garage is always a stop, and can't be changed."
  bad_direct_time    | 400         | "minutes_to can only name other stops that have been added."
  work_would_not_fit | 409         | "A driver who is on duty has work that this wouldn't allow."
  unknown_stop       | 400         | "A run has to start, change drivers and end at stops that have been added."
  run_is_over        | 400         | "That run has already ended."
  already_posted     | 409         | "A run of that name is already posted for that time."
  too_many_runs      | 409         | "Too many runs are posted that haven't ended yet."
  already_signed_in  | 409         | "You're already signed in."
  bad_shift_end      | 400         | "A shift has to end later than now, and within the garage's longest shift."
  not_rested         | 409         | "You haven't rested for long enough since your last shift."
  too_many_drivers   | 409         | "Too many drivers are on duty."
  not_signed_in      | 409         | "That needs the driver to be signed in."
  cannot_get_back    | 409         | "You couldn't be back at the garage by then."
  already_left       | 409         | "You've already had to leave for the garage, so your shift can't go on after you're due there."
  offer_pending      | 409         | "You'd lose the offer that you're deciding about. Decline it first."
  offer_gone         | 409         | "That offer isn't open. It may have lapsed or been withdrawn, so ask again."
  nothing_to_release | 409         | "That driver has no work on that run which they can still hand over."
  run_under_way      | 409         | "A standby driver has already started on that run."
  bad_piece          | 400         | "A piece has to go from the run's start or a handover to a later one or its end, and have some driving."
  work_taken         | 409         | "Someone already holds some of that work."
  cannot_reach       | 409         | "That driver can't get to that work in time, or it clashes with their day."
  over_limits        | 409         | "That work would take the driver beyond a limit, or the end of their shift."
  can_go_whole       | 409         | "That run can't be cut, since an available driver can take it whole."
}

pub fn refuse(refusal: Refusal) -> never {
  fail error.new(refusal.status, refusal.message, code: "{refusal}")
}
