# Notes

## Open questions about the spec
None.

## Rules that must always hold
1. No room holds two workers on one night.
2. A room stands empty for its cleaning nights between two different workers.
3. Nobody loses a room because someone else's schedule changed.
4. A worker who has a regular room sleeps there whenever it's free, or would be if the guests in the way went back to theirs. They go without a room only when none is free. Rule 7 comes first.
5. An employer is billed once for each night that one of its workers had a room, and for nothing else. Past nights never change.
6. An employer never sees or changes another's workers or bills.
7. From 18:00 on its own date, a night that has a room is closed. It keeps that room and is billed once, whatever anyone changes afterwards.
8. No new room has a name that looks like another's, even when both are sent at once.
9. No worker or night is ever left with a withdrawn room.

## Other rules
- The camp's time zone is America/Edmonton. Tonight can be added until midnight. Until then, a night with no room can be dropped or get one, and after 18:00 it closes as soon as it has one.
- Nobody checks in, so a no-show is billed. A night is billed from 06:00 the next morning.
- A change that would drop or move a closed night still succeeds, and applies to the other nights. The schedule reads back as it was sent. A change that's still waiting for its turn at 18:00 counts as made after it.
- A closed night stays in the lists of nights and occupancy, with the regular room that it had. In a temporary room, it's a collision until midnight. Compatibility treats it as a past night.
- The cleaning gap is whole empty nights, from 1 to 7, chosen for each room when it's added, and 1 by default. So a room can't be turned over in one day, and two crews who each sleep 14 nights of 28 can't share.
- An employer has one nightly rate, which is set when it's added and can't be changed.
- In a full camp, a schedule is still saved. A night with no room is listed as a collision, isn't billed, and gets the first room that comes free. It reserves nothing, so a later change may take a free night beside it and keep it out.
- A rotation may begin in the past, which only sets its rhythm. An extra night can't be added once it has passed. An extra night inside a rotation counts once.
- A worker's rotations can't overlap, and a schedule reaches at most 731 nights past tonight.
- Apart from a closed night, a worker with no regular room has no room at all, isn't billed, and has no collisions. `GET /occupancy` counts them in `without_room`.
- Only the nights that collide are moved, so a worker may change rooms during a stretch.
- A guest keeps a temporary room even against that room's own regular, if the regular's schedule changes later. Renewing a rotation counts as a change.
- A displaced worker is moved back as soon as the regular room is free, even for tonight unless that's closed, and before the changed worker's new nights are booked. Workers who have been lent each other's rooms go back together.
- When several workers are waiting for a room, the night that was booked first is tried first. Changing a worker's regular room books all of their upcoming nights again, behind everyone else's, except a closed one.
- A temporary room is last night's room if that's still free, or else the one that's free the longest, or else one that's nobody's regular room, or else the one that was added first. Free the longest counts just the nights in a row that the worker needs it for. A room that's already lent stays lent.
- Workers of different employers may share a room. An employer sees its workers' rooms, but not who else uses them. It may infer from a collision that a room is taken, and so when a roommate is in camp, and from the gaps in its workers' ids how many others have been added.
- Only an employer changes its workers' schedules. The manager can't.
- Changes take turns, and a search for temporary rooms reads every room. With 20,000 workers and no spare room, that takes 2 to 12 s, and a change that has waited 30 s gets a 503.
- A change that gets no answer, or a 5xx, may still be saved, but never in part.
- A camp that already has room names that look alike, or a blank one, keeps those rooms.
- A new room is lent at once to anyone who's waiting, and is then in use. A withdrawn room's name is free again.
- Nothing is ever renamed, employers and workers are never deleted, and a room's cleaning nights can't be changed. A worker who leaves is given an empty schedule.
- An employer may have 20,000 workers. A schedule may have 100 rotations and 1,000 extra nights, and a rotation up to 365 nights on and 365 off. Names have up to 100 characters, and a nightly rate is at most $10,000.
