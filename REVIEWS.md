# Reviews

## 2027-01-07, of 6bcb02a

**One bug was found,** and only at the size limits.

### Bug: asking for work is refused when 300 busy drivers are on duty

**Input.** The limits are the defaults.

- There are 500 stops with names of 60 characters. Each is 10 minutes from the garage, and has a
  direct time of 5 minutes to each of the 50 before it, or as many as there are.
- 300 drivers sign in with `{}`. From ten minutes later, each is assigned 60 runs in a row, which are
  each one trip of 4 minutes from the last stop to itself. They're posted 300 at a time, as the ones
  before end.
- When those are over, 300 runs are posted that start 50 minutes later. Each has 100 trips of
  2 minutes from one stop to the next, with 2 minutes between trips, and 48 handovers, at the start
  of every second trip. Nobody can take one whole, for lack of a break.
- Drivers send `POST /shift/ask`, one at a time, on a machine that's otherwise idle.

**Right answer.** A 200 with an offer of a piece. This is within every size in NOTES.md, the cover
list shows a `longest` piece of over five hours, and assigning that works in 0.1 s. The owner called
the same refusal a fault when one driver held many pieces, and wanted no size limit lowered.

**What it did.** 18 of 20 asks took a second and got a 422 `over_cpu`, which says to "ask for less
at once". The other two took 0.98 and 0.99 s. With runs of only 10 trips, 11 of 20 were refused, and
with 40 pieces for each driver, 3 of 12. None was refused with 150 open runs (up to 0.97 s), or with
40 pieces and a single stop (up to 0.88 s). Nothing was lost, and few garages would be this busy.

### What was tried

All of it was on the committed build. Where time had to pass, that process's clock was moved from
outside. The bug was also seen with the real clock, on data that had been prepared that way.

- About 2,300 random days with tight limits, travel times of zero, one-way direct times, disabled
  accounts and kills. There was no 500, every fresh offer could be accepted, and the cover list
  agreed with assigning.
- About 2,700 more that began on an older build (4708a71, b73face, 4603c8b or bfc31e3), which was
  killed partway and replaced by this one. The board was the same afterward, and the day went on.
- Three years of history, with 44,000 runs and 33,000 shifts and assignments. The first day's board
  took 0.15 s, a restart 0.5 s, and the server used under 100 MB.
- A data file cut short, and a second server on the same folder. Both are refused with a reason.
- Disabling a driver as they sign in and accept, offsets and fractions of a second in queries, and
  stop names with slashes, dots and percent signs.
- About 2,200 random days in which the clock went back by 2 to 10 minutes. See question 4.

### For the owner to decide

The earlier review's nine questions are still open, and these are new. Each was seen. The limits are
the defaults, Central is 10 minutes from the garage and Airport is 40. Drivers sign in at 05:00,
until 18:00 unless it says otherwise.

1. **Should a piece include a long layover at either end?** A run has trips from 06:00 to 09:00 and
   from 15:00 to 18:00, all at Central, with handovers at 09:00 and 15:00. Ann is on duty until
   15:30. She's offered 06:00 to 15:00, since a piece is "made as long as fits", and accepts. A run
   from 10:00 to 14:00 then goes unserved, with `cannot_reach` for her, while she sits idle. At
   09:01 releasing her is `nothing_to_release`, and signing off gives an `until` of 15:10. Likewise,
   a piece that begins with six hours of layover "starts soonest", and is offered ahead of a trip at
   10:00 that she could have driven as well.
2. **Should a driver who is driving be sent an offer that they didn't ask for?** Ann is on a bus
   from 05:30 to 07:30. At 06:00 Bo, who is on duty until 11:00, asks. A run from 09:00 to 13:00 is
   offered whole to Ann, and lapses at 06:05. At 06:06 it's cut for Bo, though she could have taken
   it all.
3. **Should a piece be offered when nobody brings the bus to it?** A run leaves the garage at 05:00,
   has a handover at Airport at 06:00, and comes back. Nobody takes the first trip. Ann signs in at
   05:10, and is sent to Airport for a bus that never left. The second trip shows as covered.
4. **Does the board have to cope with the machine's clock being set back?** The earlier review's 500
   happens in the committed program too. Ann signs off at 05:44 on the way to Airport, so her
   `until` is 06:25. At 06:26 Airport is changed to 50 minutes, and the clock is then set back to
   06:20. Adding a stop gets a 500 until 06:25. In the random days, 4 requests got a 500, and on 26
   days the cover list disagreed with assigning, against rule 14. Not all of those were traced. In
   some, a driver with a very short rest was listed twice. A step of under a minute is enough,
   though: after a change at 05:51 and a step back to 05:50:30, the list has no refusal for a run
   from Central at 06:00, and assigning it is `cannot_reach`.

## 2027-01-07, of b716032

**No bug was found.**

### What was tried

- On the built server: odd names, times and bodies, a stranger and a driver on the dispatchers'
  routes, eight callers at once with one `Idempotency-Key`, a kill and restart, and data that was
  saved by the build of 8eb799e, which has the first stored types.
- Its speed with 300 drivers who hold about 16 pieces each, and all ask among 300 runs. The slowest
  ask took 0.44 s.
- About 4,000 random days over HTTP, on a copy that was changed to take its clock from a request.
  A separate script followed each driver minute by minute, and checked travel, breaks, rest, offers,
  the rotation and the cover list.
- 1,000 more days in which that clock often went back a minute. Two requests got a 500, a sign-off
  and a new travel time, each after it had gone back twice running, and `State.rules` refused the
  change. That wasn't tried on the program as it's committed.

### For the owner to decide

README.md or NOTES.md allows each of these, or could be read to, but each could hurt someone. All
were seen in the program as it's committed. The limits are the defaults, Central is 10 minutes from
the garage and Airport is 40. Ann signs in at 05:00, until 18:00 unless it says otherwise.

1. **Should a driver be able to shed an offer by changing `until`, and keep their place?** A run
   leaves Central at 05:30 and is back at 07:50. Ann is offered it, with Bo behind her. Every four
   minutes she changes `until` to 06:00, changes it back and asks, which gives her a new offer. Bo
   asks each time and gets nothing. At 05:20 she sheds it for good. At 05:21 it's too late for Bo,
   the trip is unserved, and Ann is `ready` and still first.
2. **Should a driver be able to get a run cut that way?** Ann is offered all of four hourly trips
   from 06:00. She changes `until` to 07:10, asks, accepts the first hour, and changes it back to
   18:00. The run stays cut, with three trips unserved, though she could have taken it whole.
3. **Should a dispatcher be able to say that a driver never turned up?** Ann accepts a run from
   06:00 to 10:00 that has no handovers, and doesn't come. At 06:01, releasing her is
   `nothing_to_release` and canceling is `run_under_way`. Signing her off leaves it hers, so the
   board shows no unserved trip.
4. **Should a driver who has had to leave be able to stay on?** This is the open question in
   NOTES.md. Ann is on duty until 08:20, and finishes at Central at 07:50. At 08:11 she agrees to
   stay until 12:00, and gets `already_left`, though she shows as `ready` to the end. She then can't
   work until 19:20, which is the trouble that `PUT /shift` was meant to end.
5. **Should a piece that's over stop an earlier `until`?** Ann drives to Airport, arriving at 06:20,
   and brings a bus from there to the garage at 06:45. At 06:46, changing `until` to 06:55 is
   `work_would_not_fit`, though she's at the garage with no work left. Signing off gives 06:46. The
   owner had the same thing mended for sign-offs.
6. **Should a piece that's over stop a travel time from being corrected?** Ann drives from Central
   at 05:10 until 06:00. At 12:00, changing Central to 25 minutes is `work_would_not_fit`, which
   doesn't say whose work. Until her shift ends, everyone else is sent there by the wrong time.
7. **Should the board show a driver who will be back late?** Ann reaches Airport at 17:00, and her
   bus from there at 17:40 is canceled at 17:39. She's back at 18:19, past the longest shift, and
   her rest rightly starts then. But her `until` stays 18:00, nothing shows the later time, and at
   18:01 she's no longer on the board.
8. **Should a run that has ended be canceled?** One that nobody covered can be, and its unserved
   trips then vanish from that day's board. NOTES.md says that past runs are kept for good.
9. **Does "nobody but its driver can make a shift end later" have to hold against dispatchers?** Dee
   reset Bo's password, logged in as him, and extended his shift to the longest. The owner accepted
   that dispatchers set passwords before this rule was made.
