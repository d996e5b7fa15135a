# Reviews

## 7 January 2027, at c90d14c
One bug was found, and it needs a camp near the largest allowed.

### Bug: in a camp of 20,000 workers, a change that needs temporary rooms can get a 500
**Input.** T is tomorrow, and every rotation ends on T+729. The camp was filled by SQL, as in test/full_camp.py, with 9.7 million bookings that match the schedules.
- There's one employer, and 20,000 rooms with the default cleaning of one night. The last room, Spare, is unused.
- Each worker n from 1 to 19,998 has room n, and 14 nights on and 7 off, from T − (n mod 21).
- Worker 19,999 has room 19,999, and 21 on and 7 off, from T. Worker 20,000 is that room's other regular, with an empty schedule.

Then do either of these:
1. `PUT /workers/20000/schedule`, with every night from T (`nights_on` 1, `nights_off` 0).
2. `PUT /rooms/1/cleaning` with `{"cleaning_nights": 2}`, and then `PUT /workers/20000/schedule`, with 14 on and 7 off from T.

**The right answer** is 200, with the schedule saved and Spare lent for the nights that collide. SPEC.md promises temporary rooms, and all of this is within NOTES.md's limits, which say that the search takes 2 to 12 s with 20,000 workers. The schedule in 2 does get that answer, in 5 s, until room 1's cleaning is changed.

**What it did.** Each gets a 500 after about 6 s: "this needs more than a request's memory limit of 1073741824 bytes". The schedule isn't saved, so the worker has no nights. Retrying doesn't help: with 2, 3 or 7 cleaning nights in every room, the schedule in 2 failed six times out of six.

Two more requests got the same 500:
- In that camp, with 3 cleaning nights in room 1, `PUT /workers/5/room` with `{"room_id": 26, "allow_collisions": true}`, after 21 s.
- In a camp of 10,000 rooms with 4 cleaning hours, each with two regulars on 14 and 7, of whom the second has no room on 7 nights in 21: sending a waiting worker's rotation from T with `check_in_hour` 20, after 18 s. NOTES.md says that a full camp still saves a schedule.

### For the owner to decide
Each of these was tried, follows from README.md or NOTES.md, and could hurt someone. Dates are in March, and Acme's rate is $185.
1. **A mistyped rate is billed for good.** Ann books 1, 2 and 3. The manager types 1850 on the 1st, and corrects it the next morning. The final bill is $2,220 and not $555, and nothing can mend it. The ticket gives mistyped rates as a reason for changing one.
2. **A bill may not show the rates that it charged.** That bill reads rate 185.00, 3 nights, $2,220.00. If the rate goes to 200 at 19:00 on the 31st, and Ann then books that night, it reads rate 185.00, 1 night, $200.00.
3. **A night closes at 18:00, even for someone who checked in at noon.** Ann has A from 12:00, and Bo is waiting for it. At 17:30 her employer drops the night. She isn't billed, Bo gets A at 18:00 despite its 4 cleaning hours, and housekeeping's list is empty. A guest who checked in at noon is likewise moved back at 17:30, and their room is lent again uncleaned.
4. **A night without a room can be jumped.** A is the only room, with one cleaning night. Ann has the 5th, so Bo waits for the 6th. Cy then books the 7th and gets it. When Ann cancels, Bo still has no room.
5. **A room's own regular can go without while a guest has it.** Bo is lent B on the 5th. B's regular, Cy, then adds the 5th, and gets no room. Renewing a rotation counts as such a change.
6. **A longer cleaning can put out the worker who's in the room.** Ann had A on the 1st, and Bo has it on the 2nd. That evening, its cleaning becomes 3 nights. Bo adds the 3rd, and has no room, though A is empty.
7. **Leaving the hours out of a schedule resets them.** Ann checks out at 14, so Bo can't follow her at 12. Her employer adds a night, and omits the hours. She now checks out at 8, and Bo is given the room.
8. **A mistaken room is lent at once.** "A" followed by a zero-width space is accepted beside "A", and goes to a waiting worker. Withdrawing it then gets 409.
9. **A worker with no regular room is in no list of collisions,** and gets no room, even when one is free.
10. **Someone who arrives after midnight can't be booked or billed for that night.** At 00:30, an extra night gets 400. A rotation that begins on that night gets 200, and leaves the night out.
11. **One employer's batch can hold up the whole camp.** With 20,000 workers and no room free, 20 colliding schedules were sent at once. Twelve got a 503 after 30 s, and the manager's `GET /nights` waited 15 s.

### What else was tried
All of it was on the built server and Postgres, with the database's clock moved where that was needed. None of it found a bug.
- 14,700 random steps in 49 small camps, against a model that was written for this review. They changed schedules, hours, rooms, cleanings and rates, across 18:00, midnight, 06:00, month ends, a leap day and both clock changes. It checked who has each room, closed nights, bills, collisions, compatibility, occupancy and housekeeping, with lists read in small pages. It didn't check which free room is lent, or the order of those who are waiting.
- Odd rates, names, ids, dates and page markers, callers with no token or another employer's, a replaced token, and repeats with an `Idempotency-Key`.
- 2,000 racing requests through two copies, one of which was killed and restarted.
- 1,000 workers added to 400 rooms through the API, two years ahead, where every change took under 1 s. With 20,000 workers paired in 10,000 rooms, a change that collided took 3 to 13 s.

Opening a database from an older build wasn't tried.
