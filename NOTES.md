# Notes

README.md explains the words that are used here.

## Rules that must always hold

1. Every minute of a run is in exactly one of its pieces, covered or not.
2. A run is cut only at its handovers, and only when no available driver can take the whole of it.
3. Nobody has work beyond the garage's driving or rest limits, whether they accepted it or were
   given it by name. A journey that the board sent them on counts toward needing a break, even if
   its work was taken back.
4. Nobody is offered, is given or keeps work that they can't reach from where the board last sent
   them, or get back from before their shift ends. Nobody is offered or given work, or holds back a
   cut, after the minute when they had to leave for the garage.
5. A driver's rest never starts before they could be back at the garage.
6. Whole runs are offered in rotation, unless waiting for a driver's answer could miss the start.
   Changing `until` never changes the order of the rotation.
7. A trip that lacks a driver for any of its minutes shows on the board as unserved.
8. Every assignment is on the record once, and no entry is ever changed or removed.
9. The cover list never disagrees with what assigning would do at that moment, even if the clock has
   been set back.
10. Nobody but its driver can make a shift end later, and only while on duty. Its start never moves.
11. An earlier `until` never takes away its driver's live offer. Signing off does.
12. Only the manager adds a dispatcher.

## Other rules

**Limits**
- There's no weekly limit, and only shifts worked through this board are counted. A whole shift is
  duty, worked or not.
- Driving is time on a trip. Travel to a bus is work but isn't driving, and comes at the last
  minute.
- A break is any unbroken pause of at least the shortest break, including a layover. The way back to
  the garage needs no break before it.
- New limits or travel times are refused if work in a shift that hasn't ended would break them, or
  if they'd make a driver late who is waiting or on the way. A journey whose piece was taken back
  counts as work here, but its way back doesn't.
- A lower `max_shift_minutes` doesn't move the `until` of a driver who is on duty, but their work
  has to fit within it. `PUT /shift` with `{}` may then end the shift sooner, or be a
  `bad_shift_end`.

**The clock**
- Its seconds are dropped.
- The last change to the board is the last to its limits, stops, runs, shifts, offers or record.
  Logging in, changing an account, a refusal and an ask that changes nothing don't count.
- If the clock is set so far back that two of a driver's shifts haven't ended, the cover list and
  assigning go by the later one.

**Getting to work**
- The board goes by where it sent a driver, and not by where they really are. They wait at the
  garage, and then wherever their last piece or journey ended.
- A direct time serves both ways, unless each stop gives its own. Without one, travel goes by way of
  the stop `garage`, which always exists. Stops can't be removed.
- A driver has set out for a piece once the minute of its `leave_by` has passed. A new travel time
  then can't make the journey count from any later. Once they've reached the piece, in the minute
  when it starts, or if it's taken back, the journey counts from exactly when they set out.
- A travel time that changes after a shift has ended may move the `leave_by` times that it shows.

**Getting back**
- Every piece has to end where its driver could get back in time, until they've begun a later one.
  That's once the minute of its start has passed, and setting out for it isn't enough.
- Rest starts at `until`, or when the driver could be at the garage if that's later. It can be later
  if work is taken back, or if the way back gets longer before their rest starts.
- A driver waits for work that they've accepted. With none left, they leave their last stop at the
  last minute that gets them to the garage when their rest starts.
- That minute goes by the current travel times, so a shorter one can move it out of the past, and
  the driver is then offered work again. For a new time, they're taken to have left as late as the
  last one allowed, so shortening a time and then restoring it can put off their rest.
- A driver who signs off, or is signed off, leaves as soon as they're free. Their `until` becomes
  the minute when they could be at the garage, but never moves later.

**Runs**
- Each trip starts where the last one ended, so post an empty journey as a trip.
- A run's start, handovers and end have to be at stops that have been added. A handover may be
  during a trip.
- A run that has begun can still be posted. Two runs of the same name can't overlap.
- A run can't be edited, so cancel it and post it again. It can't be canceled once a standby driver
  has started on it, and its remainder then stays on offer.

**The rotation**
- A driver is available once signed in, whether or not they have asked for work or are deciding
  about another run, so a cut may wait for their answer. One who is `away` isn't, and nor is one who
  will sign in later.
- A driver who declines any of a run, or is released from it, isn't offered that run again in that
  shift, and isn't available for it.
- Drivers join the back of the rotation when they sign in, and go there again when they accept,
  decline, are given work by name, or ask after letting an offer lapse.
- When a driver asks, runs are offered in order of their starts, each to the first driver in the
  rotation who has no offer and can take it, until the asker has one. That holds even if nobody else
  could have taken a later run whole. But the asker gets a run out of turn if they'd have to set out
  for it within 10 minutes, and it isn't on offer to someone else.

**Offers**
- A piece goes only to the asker, if there's no whole run for them. It's the one that starts
  soonest, made as long as fits.
- A piece isn't offered if it's all layover, or if it begins or ends with whole legs of layover that
  together last `min_break_minutes` or more. That goes by the limits when it's offered. Work that's
  given by name, and `longest`, may have such ends.
- A driver has one offer at a time, which stays theirs even if it's then too late for anyone else.
  It isn't cover, and cuts nothing, until it's accepted.
- An offer lasts 5 minutes, or until its driver would have to set out for it, for a later piece or
  for the garage. A change to their day or their `until` can bring `answer_by` forward, but never
  puts it off.
- An offer is withdrawn if it stops fitting, or if it's of a piece and a driver for the whole run
  turns up or stays on. Its driver keeps their place.

**Giving work by name**
- It needn't be the driver's turn. They may be `away`, or have declined that run or been released
  from it. Such a driver may be given part of a run even if they could do all of it.
- Their own offer is dropped, even if it has lapsed. Anyone else's live offer of any of that work is
  withdrawn, and a lapsed one leaves its driver `away`.
- `passed_over` is the first other driver in the rotation who had any of that work on offer. Failing
  that, it's the first `ready` driver ahead of this one who could have taken that same piece, and
  hadn't declined that run or been released from it. Otherwise it's null. That, and who is available
  for the whole run, go by the board just before.
- A driver who is released on the way to a piece can be given it again. Their journey stands, so its
  `leave_by` is then its start.
- A piece that adjoins one of the driver's own is judged, recorded and shown as `longest` by itself.
  Their `work` then lists the two as one.
- A time with seconds is a `bad_piece`. An id that isn't a driver's is `not_signed_in`. A run that
  has ended is still found, and is `work_taken` or `cannot_reach`.

**Changing `until`**
- It never takes work back or brings an offer, and a driver who is `away` stays so.
- A driver whose rest was put off can move `until` later by any amount, even if they still couldn't
  be back by then.

**Taking work back**
- A driver who is on the bus keeps it until the next handover that they can get back from in time.
- A driver who has set out still makes the journey, and waits at the piece's first stop from its
  start time. That journey isn't listed in their `work`.
- Later pieces that they could only do because of the lost one are opened too.
- Disabling a driver's account signs them off.

**Accounts and sizes**
- A dispatcher can't work a shift from the same account.
- There can be 500 stops with 50 direct times each, and 300 runs and 300 shifts that haven't ended.
  A run has at most 100 trips, 48 handovers and 24 hours, and a name at most 60 characters.
- Past runs, shifts and assignments are kept for good.
