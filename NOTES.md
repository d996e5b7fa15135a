# Notes

## Open questions about the spec
- **How long is the cleaning gap?** The spec gives no length. Here it's whole empty nights, from 1 to 7, chosen for each room when it's added, and 1 by default. So a room can't be turned over in one day. Fourteen days on site is 13 nights, and two such crews pair as 13 nights on and 15 off. Two crews who each sleep 14 nights of 28 can't share.
- **What's an occupied night?** Nobody checks in, so it's a night that has passed, for which the worker was scheduled and had a room. A no-show is billed unless the employer takes the night off the schedule before midnight that night.
- **What does a night cost?** The spec gives no prices. Each employer has one nightly rate, which is set when it's added and can't be changed.
- **What if the camp is full?** The schedule is still saved, since the worker is coming either way. The night is listed as a collision with no room, isn't billed, and gets the first room that comes free.

## Rules that must always hold
1. No room holds two workers on one night.
2. A room stands empty for its cleaning nights between two different workers.
3. Nobody loses a room because someone else's schedule changed.
4. A worker who has a regular room sleeps there whenever it's free, and goes without a room only when none is free.
5. An employer is billed once for each night that one of its workers had a room, and for nothing else. Past nights never change.
6. An employer never sees or changes another's workers or bills.
