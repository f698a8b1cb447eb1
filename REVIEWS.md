# Reviews

## 2027-01-07, of b716032

**No bug was found.**

### What was tried

- On the built server: odd names, times and bodies, a stranger and a driver on the dispatchers'
  routes, eight callers at once with one `Idempotency-Key`, a kill and restart, and data that was
  saved by the build of 8eb799e, which has the first stored types.
- Its speed with 300 drivers who hold about 16 pieces each, and all ask among 300 runs. The slowest
  ask took 0.44 s.
- About 4,000 random days over HTTP, on a copy that was changed to take its clock from a request.
  A separate script followed each driver minute by minute, and checked travel, breaks, rest, offers,
  the rotation and the cover list.
- 1,000 more days in which that clock often went back a minute. Two requests got a 500, a sign-off
  and a new travel time, each after it had gone back twice running, and `State.rules` refused the
  change. That wasn't tried on the program as it's committed.

### For the owner to decide

README.md or NOTES.md allows each of these, or could be read to, but each could hurt someone. All
were seen in the program as it's committed. The limits are the defaults, Central is 10 minutes from
the garage and Airport is 40. Ann signs in at 05:00, until 18:00 unless it says otherwise.

1. **Should a driver be able to shed an offer by changing `until`, and keep their place?** A run
   leaves Central at 05:30 and is back at 07:50. Ann is offered it, with Bo behind her. Every four
   minutes she changes `until` to 06:00, changes it back and asks, which gives her a new offer. Bo
   asks each time and gets nothing. At 05:20 she sheds it for good. At 05:21 it's too late for Bo,
   the trip is unserved, and Ann is `ready` and still first.
2. **Should a driver be able to get a run cut that way?** Ann is offered all of four hourly trips
   from 06:00. She changes `until` to 07:10, asks, accepts the first hour, and changes it back to
   18:00. The run stays cut, with three trips unserved, though she could have taken it whole.
3. **Should a dispatcher be able to say that a driver never turned up?** Ann accepts a run from
   06:00 to 10:00 that has no handovers, and doesn't come. At 06:01, releasing her is
   `nothing_to_release` and canceling is `run_under_way`. Signing her off leaves it hers, so the
   board shows no unserved trip.
4. **Should a driver who has had to leave be able to stay on?** This is the open question in
   NOTES.md. Ann is on duty until 08:20, and finishes at Central at 07:50. At 08:11 she agrees to
   stay until 12:00, and gets `already_left`, though she shows as `ready` to the end. She then can't
   work until 19:20, which is the trouble that `PUT /shift` was meant to end.
5. **Should a piece that's over stop an earlier `until`?** Ann drives to Airport, arriving at 06:20,
   and brings a bus from there to the garage at 06:45. At 06:46, changing `until` to 06:55 is
   `work_would_not_fit`, though she's at the garage with no work left. Signing off gives 06:46. The
   owner had the same thing mended for sign-offs.
6. **Should a piece that's over stop a travel time from being corrected?** Ann drives from Central
   at 05:10 until 06:00. At 12:00, changing Central to 25 minutes is `work_would_not_fit`, which
   doesn't say whose work. Until her shift ends, everyone else is sent there by the wrong time.
7. **Should the board show a driver who will be back late?** Ann reaches Airport at 17:00, and her
   bus from there at 17:40 is canceled at 17:39. She's back at 18:19, past the longest shift, and
   her rest rightly starts then. But her `until` stays 18:00, nothing shows the later time, and at
   18:01 she's no longer on the board.
8. **Should a run that has ended be canceled?** One that nobody covered can be, and its unserved
   trips then vanish from that day's board. NOTES.md says that past runs are kept for good.
9. **Does "nobody but its driver can make a shift end later" have to hold against dispatchers?** Dee
   reset Bo's password, logged in as him, and extended his shift to the longest. The owner accepted
   that dispatchers set passwords before this rule was made.
