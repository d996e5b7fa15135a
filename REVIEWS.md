# Reviews
The three bugs below are fixed, and so are the owner's questions 2 and 3. The owner settled the other questions as they stand. NOTES.md has today's rules.

## 7 January 2027, at c90d14c
One bug was found, and it needs a camp near the largest allowed.

### Bug: in a camp of 20,000 workers, a change that needs temporary rooms can get a 500
**Input.** T is tomorrow, and every rotation ends on T+729. The camp was filled by SQL, as in test/full_camp.py, with 9.7 million bookings that match the schedules.
- There's one employer, and 20,000 rooms with the default cleaning of one night. The last room, Spare, is unused.
- Each worker n from 1 to 19,998 has room n, and 14 nights on and 7 off, from T − (n mod 21).
- Worker 19,999 has room 19,999, and 21 on and 7 off, from T. Worker 20,000 is that room's other regular, with an empty schedule.

Then do either of these:
1. `PUT /workers/20000/schedule`, with every night from T (`nights_on` 1, `nights_off` 0).
2. `PUT /rooms/1/cleaning` with `{"cleaning_nights": 2}`, and then `PUT /workers/20000/schedule`, with 14 on and 7 off from T.

**The right answer** is 200, with the schedule saved and Spare lent for the nights that collide. SPEC.md promises temporary rooms, and all of this is within NOTES.md's limits, which say that the search takes 2 to 12 s with 20,000 workers. The schedule in 2 does get that answer, in 5 s, until room 1's cleaning is changed.

**What it did.** Each gets a 500 after about 6 s: "this needs more than a request's memory limit of 1073741824 bytes". The schedule isn't saved, so the worker has no nights. Retrying doesn't help: with 2, 3 or 7 cleaning nights in every room, the schedule in 2 failed six times out of six.

Two more requests got the same 500:
- In that camp, with 3 cleaning nights in room 1, `PUT /workers/5/room` with `{"room_id": 26, "allow_collisions": true}`, after 21 s.
- In a camp of 10,000 rooms with 4 cleaning hours, each with two regulars on 14 and 7, of whom the second has no room on 7 nights in 21: sending a waiting worker's rotation from T with `check_in_hour` 20, after 18 s. NOTES.md says that a full camp still saves a schedule.

### For the owner to decide
Each of these was tried, follows from README.md or NOTES.md, and could hurt someone. Dates are in March, and Acme's rate is $185.
1. **A mistyped rate is billed for good.** Ann books 1, 2 and 3. The manager types 1850 on the 1st, and corrects it the next morning. The final bill is $2,220 and not $555, and nothing can mend it. The ticket gives mistyped rates as a reason for changing one.
2. **A bill may not show the rates that it charged.** That bill reads rate 185.00, 3 nights, $2,220.00. If the rate goes to 200 at 19:00 on the 31st, and Ann then books that night, it reads rate 185.00, 1 night, $200.00.
3. **A night closes at 18:00, even for someone who checked in at noon.** Ann has A from 12:00, and Bo is waiting for it. At 17:30 her employer drops the night. She isn't billed, Bo gets A at 18:00 despite its 4 cleaning hours, and housekeeping's list is empty. A guest who checked in at noon is likewise moved back at 17:30, and their room is lent again uncleaned.
4. **A night without a room can be jumped.** A is the only room, with one cleaning night. Ann has the 5th, so Bo waits for the 6th. Cy then books the 7th and gets it. When Ann cancels, Bo still has no room.
5. **A room's own regular can go without while a guest has it.** Bo is lent B on the 5th. B's regular, Cy, then adds the 5th, and gets no room. Renewing a rotation counts as such a change.
6. **A longer cleaning can put out the worker who's in the room.** Ann had A on the 1st, and Bo has it on the 2nd. That evening, its cleaning becomes 3 nights. Bo adds the 3rd, and has no room, though A is empty.
7. **Leaving the hours out of a schedule resets them.** Ann checks out at 14, so Bo can't follow her at 12. Her employer adds a night, and omits the hours. She now checks out at 8, and Bo is given the room.
8. **A mistaken room is lent at once.** "A" followed by a zero-width space is accepted beside "A", and goes to a waiting worker. Withdrawing it then gets 409.
9. **A worker with no regular room is in no list of collisions,** and gets no room, even when one is free.
10. **Someone who arrives after midnight can't be booked or billed for that night.** At 00:30, an extra night gets 400. A rotation that begins on that night gets 200, and leaves the night out.
11. **One employer's batch can hold up the whole camp.** With 20,000 workers and no room free, 20 colliding schedules were sent at once. Twelve got a 503 after 30 s, and the manager's `GET /nights` waited 15 s.

### What else was tried
All of it was on the built server and Postgres, with the database's clock moved where that was needed. None of it found a bug.
- 14,700 random steps in 49 small camps, against a model that was written for this review. They changed schedules, hours, rooms, cleanings and rates, across 18:00, midnight, 06:00, month ends, a leap day and both clock changes. It checked who has each room, closed nights, bills, collisions, compatibility, occupancy and housekeeping, with lists read in small pages. It didn't check which free room is lent, or the order of those who are waiting.
- Odd rates, names, ids, dates and page markers, callers with no token or another employer's, a replaced token, and repeats with an `Idempotency-Key`.
- 2,000 racing requests through two copies, one of which was killed and restarted.
- 1,000 workers added to 400 rooms through the API, two years ahead, where every change took under 1 s. With 20,000 workers paired in 10,000 rooms, a change that collided took 3 to 13 s.

Opening a database from an older build wasn't tried.

## 7 January 2027, a second review, at 27180a9
The code is the same as above, and this looked where that review didn't. Two small bugs were found. The 500 above is still open, and wasn't tried again.

Dates are in March, and changes are made on the morning of the 1st, in the order given. Rooms have one cleaning night, unless it says otherwise.

### Bug 1: after an upgrade from the first build, a worker stays without a room though everyone fits
**Input.** Do this with the build at 68751df, which is from before workers went back together. The rooms are A and B. Ann, Bo and Di are regulars of A, and Cy of B.
1. Ann books 2, Bo books 3, Cy books 4 and 5, and Di books 5.
2. Ann cancels. That build leaves Bo in B on the 3rd, Cy in A on the 4th, and Di with no room.
3. Start today's build on that database.

**The right answer** is Bo in A, Cy in B and Di in A. By NOTES.md's rule 4, a worker has their regular room whenever it would be free if the guests in the way went back to theirs. NOTES.md makes no exception for an older database, as it does for room names.

**What it did.** All three stay as they were, so Di has no room. Sending Bo's and Di's schedules again doesn't help. Sending A's unchanged cleaning does put everyone right, but nothing tells the manager to. This only matters to a camp that ran a build from before 6b02e69.

### Bug 2: a waiting worker is made to change rooms, though one is free for the whole stay
**Input.** The rooms are A, B and C. Fay is C's regular, and has no nights.
1. Ann, of A, books 5, 6, 7 and 20. Cy, of B, books 7 and 20.
2. Di, of B, books 5, 6, 7 and 20. She has B on the 5th, and is lent C for the rest.
3. Bo, of A, books 5, and has no room.
4. Ed, of A, books 20, and has no room.
5. Bo adds 6 and 7, and has no room for those either.
6. Di drops 5, 6 and 7.

**The right answer** is C for all three of Bo's nights. NOTES.md lends the room that's free the longest, counting the nights in a row that the worker needs. C is free for three, and B for one.

**What it did.** Bo gets B on the 5th, and C on the 6th and 7th, which costs a move and a cleaning. Without step 4, which is about a night two weeks later, he gets C for all three.

### For the owner to decide
These go on from the list above. Each was tried, and could be what's wanted, but could hurt someone.

12. **A move that would end a collision is refused as incompatible.** Ann and Bo are regulars of A, and both book 5 and 6, so Bo is lent B. Ann's list of compatible rooms is empty, and moving her to B gets 409, "The worker's nights collide with others in that room". With `allow_collisions`, Bo goes back to A, and there's no collision at all. A guest counts against a room even if the move would send them back, which neither README.md nor NOTES.md says.
13. **Forcing a move can cost a worker their bed, and can't be tried first.** Ann has A and Bo has B on 5 and 6, and Cy is waiting for A. The manager swaps Ann's and Bo's rooms, which takes two requests with `allow_collisions`. Cy gets A after the first, so Bo ends with no room.
14. **A late departure is accepted and ignored.** A has 4 cleaning hours. Ann has it on the 1st, and Bo from 12:00 on the 2nd. At 19:00 on the 1st, Ann's check-out is changed to 17. That gets 200 with no collision, and her schedule reads 17. Housekeeping's list still has her leaving at 8, and Bo still gets A at noon.
15. **Two people who edit one schedule overwrite each other.** One reads Ann's schedule, and another then adds the 10th. The first adds the 15th to what they read, and gets 200. The 10th is dropped, and its room goes to Bo, who was waiting. Putting the night back leaves Ann with no room.
16. **A nearly full camp houses fewer people as changes pile up.** There were 600 rooms, half of them cleaned in hours, and 900 workers with about 410,000 nights throughout. After 2,000 random changes of rotation and forced changes of regular room, the nights with no room had gone from 6,088 to 37,752. On an average night, 51 workers then had no room while 88 rooms stood empty. Nothing rearranges the rooms that are lent.
17. **An employer or a worker can be entered twice, and never removed.** "Acme " and "acme" are accepted beside "Acme". So are a second Ann, and an employer or a worker whose name is one space.

### What else was tried
All of it was on the built server and Postgres, with the database's clock moved where that was needed. None of it found another bug.
- Databases written by the builds at 68751df, 3e5d26b, 258bb19 and be77ef0, three of each, with past and closed nights. After the upgrade, the lists, schedules, bills, tokens and repeats with an `Idempotency-Key` were as before, and changes of rate, hours and cleaning worked.
- 13,500 random steps in 90 small camps, against a new model that predicts the room of every night. That covers which free room is lent, and the order of those who are waiting. It never disagreed, so bug 2 is rare: it was found by reading.
- Changes that wait for their turn across 18:00 and across midnight.
- 600 changes of schedule, four at a time, while the database's connections were being cut. A third got a 503, and each was saved whole or not at all.
- A backup by `pg_dump`, restored and then changed. The largest schedule, as indented JSON.
- 10,000 rooms and 20,000 workers, filled by SQL. With up to 3.7 million nights waiting, adding a room or freeing one took under 4 s. Where nearly every room or worker fits, a page of either compatibility list took 7 to 9 s, even with a `limit` of 10. With 23 months of that camp in the past, the reports and changes that were tried took under 1 s.
- 1,000 regulars waiting for one room, where freeing it took under 3 s.

An older build serving beside today's wasn't tried.
