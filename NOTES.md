# Notes

## Open questions about the spec
None.

## Rules that must always hold
1. No room holds two workers on one night.
2. Between one worker's check-out and another's check-in, a room gets its whole cleaning time, as that stood when the later night closed.
3. Nobody loses a room because someone else's schedule or hours changed, or because a room's cleaning did.
4. A worker who has a regular room sleeps there whenever it's free, or would be if the guests in the way went back to theirs. They go without a room only when none is free. Rule 7 comes first.
5. An employer is billed once for each night that one of its workers had a room, and for nothing else. Past nights never change, and nor do their hours or what they cost.
6. An employer never sees or changes another's workers or bills.
7. From its check-in hour on its own date, or from 18:00 if that's earlier, a night that has a room is closed. It keeps that room, its hours and its rate, and is billed once, whatever anyone changes afterwards.
8. No new room has a name that looks like another's, even when both are sent at once.
9. No worker or night is ever left with a withdrawn room.
10. Changing one employer's rate changes nothing for any other employer.
11. A change of rate moves nobody, and changes no schedule.
12. Each line of a bill is just the sum of its rates times their nights, and those nights add up to the line's.
13. A change that's within the limits never fails for lack of memory.

## Other rules
- The camp's time zone is America/Edmonton. Tonight can be added until midnight. Until then, a night with no room can be dropped or get one.
- A night closes at once if it gets a room after its closing time, or a check-in hour that has come. In the second case it closes in the room that it has, if the new hours fit there, even where they'd let a guest go back.
- Nobody checks in, so a no-show is billed. A night is billed from 06:00 the next morning.
- A change that would drop or move a closed night still succeeds, and applies to the other nights. The schedule reads back as it was sent. So a later check-out doesn't reach a closed night, though the schedule reads back with it. A change that's still waiting for its turn when a night closes counts as made after that.
- A closed night stays in the lists of nights and occupancy, with the regular room that it had. In a temporary room, it's a collision until midnight. Compatibility treats it as a past night.
- A night runs from check-in on its date to check-out on the next, in whole hours on the camp's clock. A schedule that leaves an hour out gets 18 or 8, even if the one that it replaces had another. So do schedules and nights from before there were hours. Hours don't change when a night closes or is billed.
- A room's cleaning is either 1 to 7 empty nights, which ignores workers' hours, or 1 to 12 hours. With hours, one worker may follow another on the very next night just when the check-in is at least that long after the check-out, and an empty night is always enough.
- Changed hours apply to the worker's open nights, which are those neither past nor closed. One that no longer fits its room is booked again as a new night, even if that worker was there first. The rest keep their rooms and their place in line.
- A change of cleaning is refused if an open night that has the room would be too near another worker's night there, even a past one. Two nights that are each past or closed aren't judged again. A new night is judged against both, so after a longer cleaning is set, even the worker who's in the room may not be able to add the next night there.
- Where changed hours or a changed cleaning make space, displaced workers go back and waiting ones get rooms at once, in the usual order. That includes the worker whose hours changed.
- Housekeeping's list has a room on the date that its sleeper leaves it, even for another room, and only on that date, however many cleaning nights it has. Its "today" moves on at the camp's midnight.
- A night costs the rate that its employer had when it closed. So a new rate applies to every open night, however long ago it was booked. That includes tonight just for the workers whose night closes after the change.
- A mistyped rate stays on the nights that closed while it stood. The camp settles it by a credit outside this program.
- A bill shows the rate that its employer had at 18:00 on the month's last day, or the current one until then. So a final bill always reads the same.
- In a full camp, a schedule is still saved. A night with no room is listed as a collision, isn't billed, and gets the first room that comes free. It reserves nothing, so a later change may take a free night beside it and keep it out.
- A rotation may begin in the past, which only sets its rhythm. An extra night can't be added once it has passed. An extra night inside a rotation counts once.
- A worker's rotations can't overlap, and a schedule reaches at most 731 nights past tonight.
- Apart from a closed night, a worker with no regular room has no room at all, isn't billed, and has no collisions. `GET /occupancy` counts them in `without_room`.
- Only the nights that collide are moved, so a worker may change rooms during a stretch.
- A guest keeps a temporary room even against that room's own regular, if the regular's schedule changes later. Renewing a rotation counts as a change.
- A displaced worker is moved back as soon as the regular room is free, even for tonight unless that's closed, and before the changed worker's new nights are booked. Workers who have been lent each other's rooms go back together.
- When several workers are waiting for a room, the night that was booked first is tried first. Changing a worker's regular room books all of their upcoming nights again, behind everyone else's, except a closed one.
- A temporary room is last night's room if that's still free, or else the one that's free the longest, or else one that's nobody's regular room, or else the one that was added first. Free the longest counts just the nights in a row that the worker needs it for, whenever each was booked, both before and after the night that's being tried. A room that's already lent stays lent.
- A guest counts against a room's compatibility, even if the move would send them back to their own room.
- Workers of different employers may share a room. An employer sees its workers' rooms, but not who else uses them. It may infer from a collision that a room is taken, and so when a roommate is in camp, and from the gaps in its workers' ids how many others have been added.
- Only an employer changes its workers' schedules. The manager can't.
- Changes take turns, and one that has taken 30 s, waiting included, gets a 503. These times were measured with 20,000 workers booked two years ahead:
  - A change that needs no temporary room takes 0.1 to 0.2 s, or about 1 s if 2.4 million nights are waiting.
  - A search for temporary rooms reads every room. That takes 0.3 s for one night, and 6 to 11 s for two years of them, whatever the cleanings are. New hours for a worker who's waiting take 2 to 9 s.
  - If all 20,000 are regulars of one room, freeing it takes about 20 s, or up to 28 s if they want it every night.
  - An upgrade's first start takes 2 to 20 s.
- A change that gets no answer, or a 5xx, may still be saved, but never in part.
- An upgrade puts right a camp that an older version left with workers out of rooms that they fit, before the new version answers. Displaced workers go back and waiting ones get rooms, in the usual order, and past and closed nights stay.
- A camp that already has room names that look alike, or a blank one, keeps those rooms.
- A new room is lent at once to anyone who's waiting, and is then in use. A withdrawn room's name is free again.
- Nothing is ever renamed, and employers and workers are never deleted. A worker who leaves is given an empty schedule.
- An employer may have 20,000 workers. A schedule may have 100 rotations and 1,000 extra nights, and a rotation up to 365 nights on and 365 off. Names have up to 100 characters, and a nightly rate is at most $10,000.
