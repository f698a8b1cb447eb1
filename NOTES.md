# Notes

## Rules that must always hold

1. Every minute of a run is in exactly one of its pieces, covered or not.
2. A run is cut only at its handover stops.
3. A run is cut only when no available driver can take the whole of it.
4. Nobody is assigned beyond the garage's driving or rest limits.
5. Nobody is offered or keeps work that they can't reach from where the board last sent them, or
   get back from before their shift ends.
6. Whole runs are offered in rotation, unless waiting for a driver's answer could miss the start.
7. A trip that lacks a driver for any of its minutes shows on the board as unserved.
8. A journey that the board sent a driver on counts toward their break, whether or not its work was
   taken back.
9. A driver's rest never starts before they could be back at the garage.
10. Offers and rest agree on where a driver is: nobody is offered work, or holds back a cut, after
    the minute when they had to leave for the garage.
11. Only the manager adds a dispatcher.
12. Every assignment is on the record once, and no entry is ever changed or removed.
13. Work given by name keeps to the same limits, travel and rules for cuts as work that's accepted.
14. The cover list never disagrees with what assigning would do at that moment, even if the clock
    has been set back.
15. Nobody but its driver can make a shift end later, and only while on duty. Its start never moves.
16. Changing `until` never changes the order of the rotation.
17. An earlier `until` never takes away its driver's live offer. Signing off does.

## Other rules

**Limits**
- There's no weekly limit, and only shifts worked through this board are counted.
- Driving is time on a trip. Layovers and travel to a bus aren't driving.
- A break is any unbroken pause of at least the shortest break, including a layover. Travel to a
  bus is work, and comes at the last minute. The way back to the garage needs no break before it.
- A whole shift is duty, worked or not.
- New limits or travel times are refused if work in a shift that hasn't ended would break them, or
  if they'd make a driver late who is waiting or on the way. Release that driver first, or wait for
  the shift to end. A journey whose piece was taken back counts as work here, but its way back
  doesn't.
- A lower `max_shift_minutes` doesn't move the `until` of a driver who is on duty, but their work
  has to fit within it.

**The clock**
- Its seconds are dropped.
- The last change to the board is the last to its limits, stops, runs, shifts, offers or record.
  Logging in, changing an account, a refusal and an ask that changes nothing don't count.
- Data from before that minute was kept follows the clock until its first change.
- If the clock is set so far back that two of a driver's shifts haven't ended, the cover list and
  assigning go by the later one.

**Travel**
- Once a driver has set out for a piece, a new travel time can't make the journey count from any
  later than that. Once they've reached it, which is in the minute when it starts, or if it's taken
  back, the journey counts from exactly then.
- A new travel time applies to a driver's way back until their rest starts, and puts off their rest
  if they'd then be at the garage after their `until`. They're taken to have left as late as the
  last time allowed, so shortening a time and then restoring it can put off their rest too.
- A shorter travel time can move a driver's minute to leave from the past to now or later, and
  they're then offered work again.
- A travel time that changes after a shift has ended may move the `leave_by` times that it shows.
- A direct time serves both ways, unless each stop gives its own. Without one, travel goes by way of
  the stop `garage`, which always exists. Stops can't be removed.
- Every piece has to end where its driver could get back in time, until they've begun a later one.
  That's once the minute of its start has passed, so that it can't be canceled. Setting out for it
  isn't enough.

**Runs**
- Each trip starts where the last one ended, so post an empty journey as a trip.
- A run's start, handovers and end have to be at stops that have been added. A handover may be
  during a trip, and a trip is unserved if any part of it has no driver.
- A run that has begun can still be posted. Two runs of the same name can't overlap.
- A run can't be edited: cancel it and post it again. It can't be canceled once a standby driver has
  started on it, and its remainder then stays on offer.

**Offers**
- A driver is available once signed in, whether or not they have asked for work, unless they turned
  that run down or let their last offer lapse. Drivers who will sign in later aren't foreseen.
- Drivers join the back of the rotation when they sign in, and go there again when they accept,
  decline, are given work by name, or ask after letting an offer lapse.
- When a driver asks, runs are offered in order of their starts, each to the first driver in the
  rotation who has no offer and can take it, until the asker has one. So a driver may get an offer
  without asking. But the asker gets a run out of turn if they'd have to set out for it within 10
  minutes, and it isn't on offer to someone else. An offer stays its driver's until it lapses or is
  withdrawn, even if it's then too late for anyone else.
- The rotation doesn't give way to avoid a cut. A run goes to the first driver who can take it, even
  if nobody else could have taken a later run whole.
- A piece goes only to the asker, if there's no whole run for them. It's the one that starts
  soonest, made as long as fits. A piece isn't offered if it's all layover, or if it begins or ends
  with whole legs of layover that together last `min_break_minutes` or more. That goes by the limits
  when it's offered, and doesn't apply to work given by name or to `longest`.
- A driver has one offer at a time. It lasts 5 minutes, or until they'd have to set out for it, for
  a later piece or for the garage, so a change to their day can bring `answer_by` forward. It isn't
  cover, and cuts nothing, until it's accepted.
- A driver who is deciding about one run still counts as available for the others, so a cut may wait
  for their answer.
- An offer is withdrawn if it stops fitting, or if it's of a piece and a driver for the whole run
  turns up. Its driver keeps their place. A cut that has been accepted stays.
- A driver who declines any of a run, or is released from it, isn't offered it again in that shift.

**Giving work by name**
- It needn't be the driver's turn. They may be `away`, or have declined that run or been released
  from it, though they still aren't offered the rest of it. Such a driver may be given part of a
  run even if they could do all of it.
- Their own offer is dropped, even if it has lapsed. Anyone else's live offer of any of that work is
  withdrawn, and a lapsed one leaves its driver `away`.
- Who is available for the whole run goes by the board just before, as `passed_over` does.
- A driver who is released on the way to a piece can be given it again. Their journey stands, so
  its `leave_by` is then its start.
- A piece that adjoins one of the driver's own is judged, recorded and shown as `longest` by itself.
  Their `work` then lists the two as one.
- A time with seconds is a `bad_piece`. An id that isn't a driver's is `not_signed_in`. A run that
  has ended is still found, and is `work_taken` or `cannot_reach`.

**Changing `until`**
- An earlier `until` never takes work back. It's refused unless the driver could be back by then
  from the last piece that they've begun, from each later one, and from where they are now.
- Once a driver's minute to leave for the garage has passed, `until` can't move earlier, or past
  when they're due there.
- A driver whose rest was put off can move `until` later by any amount, and rests from then or from
  when they could be back, whichever is later.
- An earlier `until` may bring the driver's `answer_by` forward, to their minute to leave. A later
  one never puts it off, and withdraws any piece of a run that they can then take whole, even their
  own.
- The longest shift goes by the current limits. After a lower `max_shift_minutes`, `{}` may end a
  shift sooner, or be a `bad_shift_end`.

**Taking work back**
- A driver who is on the bus keeps it until the next handover that they can get back from in time.
  Legs that have begun stay theirs, even if they never turned up.
- Later pieces that they could only do because of the lost one are opened too.
- Disabling a driver's account signs them off.

**Accounts and sizes**
- A dispatcher can't work a shift from the same account. Dispatchers choose and reset drivers'
  passwords, so they could act as a driver.
- There can be 500 stops with 50 direct times each, and 300 runs and 300 shifts that haven't ended.
  A run has at most 100 trips, 48 handovers and 24 hours, and a name at most 60 characters.
- Past runs, shifts and assignments are kept for good.
