# Notes
README.md explains the words that are used here, such as regular, guest, waiting, open and closed.

## Open questions about the spec
None.

## Rules that must always hold
1. No room holds two workers on one night.
2. Between one worker's check-out and another's check-in, a room gets its whole cleaning time, as that stood when the later night closed.
3. Nobody loses a room because someone else's schedule or hours changed, or because a room's cleaning did.
4. A worker who has a regular room sleeps there whenever it's free, or would be if the guests in the way went back to theirs. They go without a room only when none is free. Rule 7 comes first.
5. An employer is billed once for each night that one of its workers had a room, and for nothing else. Each line of a bill is just the sum of its rates times their nights, and those nights add up to the line's.
6. An employer never sees or changes another's workers or bills.
7. A night that has a room is closed from its check-in hour on its own date, or from 18:00 if that's earlier. A closed or past night never changes, whatever anyone does afterwards. It keeps its room, its hours, and the rate that its employer had when it closed.
8. No new room has a name that looks like another's, even when both are sent at once.
9. No worker or night is ever left with a withdrawn room.
10. A change of rate moves nobody, changes no schedule, and changes nothing for any other employer.
11. A change that's within the limits never fails for lack of memory.

## Other rules
### Schedules
- Tonight can be added until midnight. Until then, a night with no room can be dropped or get one.
- A rotation may begin in the past, which only sets its rhythm. An extra night can't be added once it has passed. An extra night inside a rotation counts once.
- A worker's rotations can't overlap, and a schedule reaches at most 731 nights past tonight.
- A night runs from check-in on its date to check-out on the next, in whole hours. A schedule that leaves an hour out gets the default, even if the one that it replaces had another. So do schedules and nights from before there were hours.
- Changed hours apply to the worker's open nights. One that no longer fits its room is booked again as a new night, even if that worker was there first. The rest keep their rooms and their place in line.
- Apart from a closed night, a worker with no regular room has no room at all, isn't billed, and has no collisions. `GET /occupancy` counts them in `without_room`.

### Closed nights
- A night closes at once if it gets a room after its closing time, or a check-in hour that has come. In the second case it closes in the room that it has, if the new hours fit there, even where they'd let a guest go back.
- A change that would drop a closed night, move it or alter its hours still succeeds, and applies to the other nights. The schedule reads back as it was sent. A change that's still waiting for its turn when a night closes counts as made after that.
- A closed night stays in the lists of nights and occupancy, with the regular room that it had. In a temporary room, it's a collision until midnight. Compatibility treats it as a past night.
- A closed night is billed even for a no-show, since nobody checks in, and even at a mistyped rate. The camp settles such a mistake by a credit outside this program.

### Cleaning
- Cleaning nights are empty nights, and ignore workers' hours. With cleaning hours, one worker may follow another on the very next night just when the check-in is at least that long after the check-out, and an empty night is always enough.
- A change of cleaning is refused even if the night that an open one would be too near is past. Two nights that are each past or closed aren't judged again. A new night is judged against both, so after a longer cleaning is set, even the worker who's in the room may not be able to add the next night there.
- Housekeeping's list has a room on the date that its sleeper leaves it, even for another room, and only on that date, however many cleaning nights it has. Its "today" moves on at the camp's midnight.

### Who gets a room
- Only the nights that collide are moved, so a worker may change rooms during a stretch.
- A guest keeps a temporary room even against that room's own regular, if the regular's schedule changes later. Renewing a rotation counts as a change.
- A waiting night reserves nothing, so a later change may take a free night beside it and keep it out.
- Space is handed out at once, whether it comes from a dropped or moved night, changed hours, a changed cleaning, a new room or an upgrade. It goes to open nights, tonight's included, in this order. Within each step, the night that was booked first is tried first.
  1. Guests and waiting workers go back to their regular rooms. Those who have been lent each other's go back together.
  2. The changed worker's new nights get their regular room.
  3. Waiting nights are lent rooms. That includes those of a worker whose own hours changed.
  4. The rest of the changed worker's new nights are lent rooms.
- Changing a worker's regular room books all of their open nights again, behind everyone else's. Giving them the room that they already have changes nothing.
- A temporary room is last night's room if that's still free, or else the one that's free the longest, or else one that's nobody's regular room, or else the one that was added first. Free the longest counts just the nights in a row that the worker needs it for, whenever each was booked, both before and after the night that's being tried. A room that's already lent stays lent.
- A guest counts against a room's compatibility, even if the move would send them back to their own room.

### Employers, changes and limits
- Workers of different employers may share a room. An employer sees its workers' rooms, but not who else uses them. It may infer from a collision that a room is taken, and so when a roommate is in camp, and from the gaps in its workers' ids how many others have been added.
- Changes take turns, and one that has taken 30 s, waiting included, gets a 503. A change that gets no answer, or a 5xx, may still be saved, but never in part.
- An upgrade puts right a camp that an older version left with workers out of rooms that they fit. It keeps rooms whose names look alike or are blank.
- Nothing is ever renamed, and employers and workers are never deleted. A worker who leaves is given an empty schedule. A withdrawn room's name is free again.
- An employer may have 20,000 workers. A schedule may have 100 rotations and 1,000 extra nights, and a rotation up to 365 nights on and 365 off. Names have up to 100 characters.
