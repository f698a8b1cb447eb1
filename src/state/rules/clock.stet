// The rule on which minute a change goes by.
part of state

fn check_clock(before: State, after: State, edit tx: Tx, now: Minute) {
  // `tx.now` may be up to a minute from what the clock showed.
  tx.guard_rule(
    "a change to the board goes by the clock, unless that's just behind the last change",
    has_same_board(before, after)
      or [-1m, 0m, 1m].any(off => now == before.minute_at(tx.now + off)),
  )
}
