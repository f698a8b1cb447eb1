# Notes

## Open questions about the spec

- **What are the garage's limits?** The spec gives no numbers, so dispatchers set five: driving in
  a shift, work without a break, the shortest break, the length of a shift, and rest between
  shifts. There's no weekly limit, and only shifts worked through this board are counted.
- **Who is "available"?** Anyone who is signed in, whether or not they have asked for work yet,
  unless they turned that run down or let their last offer lapse. Drivers who will sign in later
  aren't known, so a run may be cut in the morning that one of them could have taken whole.
- **Does the rotation give way to avoid a cut?** No. A run goes to the first driver in the rotation
  who can take it, even if that driver was the only one who could have taken a later run whole.

## Rules that must always hold

1. Every minute of a run is in exactly one of its pieces, covered or not.
2. A run is cut only at its handover stops.
3. A run is cut only when no available driver can take the whole of it.
4. Nobody is assigned beyond the garage's driving or rest limits.
5. Nobody is assigned work that they can't get to in time, or get back from before their shift ends.
6. Whole runs are offered in rotation, unless waiting for a driver's answer could miss the start.
7. A trip that lacks a driver for any of its minutes shows on the board as unserved.
