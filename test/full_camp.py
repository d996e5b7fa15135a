#!/usr/bin/env python3
"""Runs two copies of the built server on a full camp, booked as far ahead as allowed.

ROOMS sets the size, and has to be at least 100. Filling the camp is slow, so the checks share one,
and run in order. Each says what it needs from those before it, and what it leaves.
"""
import os
from datetime import timedelta

from harness import MANAGER, PORTS, Camp, add_room, call, lent, listed_ids, move, race, run, sql, try_call

ROOMS = int(os.environ.get("ROOMS", 150))


def check_camp():
    camp = Camp(last_day=730)
    fill(camp)
    check_compatibility()
    check_spare_rooms(camp)
    check_move_into_paired_room()
    check_largest_schedule(camp)
    check_reports(camp)
    check_ring(camp)
    unassign_waiting_workers()
    check_names_and_withdrawing()
    clean_every_room_in_hours()
    check_same_day_turnover(camp)
    check_new_hours_in_a_crowd(camp)
    check_rates(camp)


def fill(camp):
    """Room n is shared by workers 2n - 1 and 2n, who have 13 nights on and 15 off, two weeks apart."""
    sql(f"""
        insert into room (name, cleaning_nights) select n, 1 from generate_series(1, {ROOMS}) n;
        insert into worker (employer_id, name, regular_room_id)
          select 1, 'Worker ' || n, (n + 1) / 2 from generate_series(1, {2 * ROOMS}) n""")
    for first in range(1, 2 * ROOMS, 100):
        sql(f"""
            insert into booking (employer_id, worker_id, night, regular_room_id, room_id)
            select 1, id, date '{camp.start}' + day, regular_room_id, regular_room_id
            from worker, generate_series(0, 730) day
            where id between {first} and {first + 99} and (day + (id + 1) % 2 * 14) % 28 < 13
            order by id, day""")
    sql("analyze room, worker, booking")


def check_compatibility():
    """Worker 100 gives up a room, which is then the only one that they fit.

    Needs the camp as it was filled, and leaves it so.
    """
    call(MANAGER, "DELETE", "/workers/100/room")
    assert listed_ids("/workers/100/compatible-rooms") == [50]
    assert listed_ids("/rooms/50/compatible-workers") == list(range(2, 2 * ROOMS + 1, 2))[:1000]
    assert listed_ids("/rooms/51/compatible-workers") == []
    assert call(MANAGER, "PUT", "/workers/100/room", {"room_id": 50}) == {"collisions": []}


def check_spare_rooms(camp):
    """Five workers want every night, and two spare rooms are added.

    Needs the camp as it was filled. Leaves workers 1, 3, 5, 7 and 9 booked for every night, both
    spare rooms lent, two workers waiting, and worker 2 with no nights.
    """
    def stay_every_night(worker, port=PORTS[0]):
        return camp.schedule(worker, [camp.rotation(0, 730)], [day % 731 for day in range(1000)], port)

    def temporary_rooms(worker):
        return set(lent(camp.collisions(worker)))

    # The camp is full, so every room is searched and none is found, until one is added.
    collisions = stay_every_night(1)
    assert len(collisions) == 731 - (26 * 13 + 3), len(collisions)
    assert temporary_rooms(1) == {None}
    spare = add_room("Spare 1")
    assert temporary_rooms(1) == {spare}

    # Four workers race for one more spare room.
    spare = add_room("Spare 2")
    rivals = [3, 5, 7, 9]
    race(stay_every_night, rivals)
    outcomes = [temporary_rooms(worker) for worker in rivals]
    assert outcomes.count({spare}) == 1 and outcomes.count({None}) == 3, outcomes

    # Worker 2 leaves, so worker 1 goes back to their room, and frees a spare for one of the others.
    camp.cancel(2)
    assert temporary_rooms(1) == set()
    assert [temporary_rooms(worker) for worker in rivals].count({None}) == 2


def check_move_into_paired_room():
    """Worker 3 is moved into a room that's already paired, so all of their nights collide.

    Needs worker 3 booked for every night, by check_spare_rooms. Leaves those collisions.
    """
    assert len(move(3, 50)) == 731


def check_largest_schedule(camp):
    """The database checks each night that's dropped against the new schedule, here the largest allowed.

    Needs worker 1 booked for every night, by check_spare_rooms. Leaves them the first 100.
    """
    days = list(range(100))
    camp.schedule(1, [camp.rotation(day, day) for day in days], days * 10)
    nights = call(camp.acme, "GET", "/nights?worker_id=1")["items"]
    assert [item["night"] for item in nights] == [str(camp.day(day)) for day in days]


def check_reports(camp):
    """Needs the earlier checks' collisions, so that it has some to list. Changes nothing."""
    for token in [MANAGER, camp.acme]:
        counted = call(token, "GET", f"/occupancy?from={camp.start}&through={camp.day(999)}")
        assert len(counted["nights"]) == 1000
        for path in ["/nights", "/collisions", "/workers", "/nights?worker_id=77", "/nights?room_id=77"]:
            call(token, "GET", path)
    call(MANAGER, "GET", "/rooms")

    # None of these nights is over, but the second bill has a whole month of them to look through.
    for day in [camp.start, camp.day(31)]:
        assert call(camp.acme, "GET", f"/employers/1/bills/{day:%Y-%m}")["nights"] == 0


def check_ring(camp):
    """Ten workers each have the next one's room on every night, until the first drops a night.

    Needs nothing, since it adds its own workers and rooms. Leaves one night free in them.
    """
    sql(f"""
        insert into room (id, name, cleaning_nights) select 100000 + n, 'Ring ' || n, 1 from generate_series(1, 10) n;
        insert into worker (id, employer_id, name, regular_room_id)
          select 100000 + n, 1, 'Ring ' || n, 100000 + n from generate_series(1, 10) n;
        insert into booking (employer_id, worker_id, night, regular_room_id, room_id)
          select 1, 100000 + n, date '{camp.start}' + day, 100000 + n, 100001 + n % 10
          from generate_series(1, 10) n, generate_series(0, 730) day order by n, day""")
    camp.schedule(100001, [camp.rotation(0, 729)])
    for worker in range(100001, 100011):
        assert camp.collisions(worker) == []


def unassign_waiting_workers():
    waiting = sql("select distinct worker_id from booking where room_id is null and regular_room_id is not null")
    for worker in waiting.split():
        call(MANAGER, "DELETE", f"/workers/{worker}/room")


def check_names_and_withdrawing():
    """Names that look alike race, and then so do withdrawals of the one room.

    Needs nobody to be waiting, or they'd be lent the new room. Leaves the rooms as they were.
    """
    names = ["X" * 99, "x" * 99, "X" * 99 + " ", "\u00a0" + "x" * 99]
    added = race(lambda name, port: try_call("POST", "/rooms", {"name": name}, port), names)
    assert added.count(409) == 3, added
    room_path = next(f"/rooms/{room['id']}" for room in added if room != 409)
    assert set(race(lambda path, port: try_call("DELETE", path, port=port), [room_path] * 2)) == {None, 404}
    assert try_call("DELETE", "/rooms/1") == 409


def clean_every_room_in_hours():
    """This goes around the server, so nobody may be waiting for the space that it makes."""
    sql("update room set cleaning_nights = null, cleaning_hours = 10")


def check_same_day_turnover(camp):
    """Room 11's two workers fill it, with no night between them.

    Needs 10 cleaning hours in every room, and the workers' nights as they were filled, apart from
    those of the first five rooms. Leaves room 11 full.
    """
    assert camp.rotate(21, 0, 14, 14) == [] and camp.rotate(22, 14, 14, 14) == []
    assert 11 in listed_ids("/workers/22/compatible-rooms")
    assert listed_ids("/rooms/11/compatible-workers") == []
    first = call(MANAGER, "GET", f"/cleanings?date={camp.day(14)}")["items"][0]
    assert (first["leaving_worker_id"], first["arriving_worker_id"]) == (21, 22), first
    assert len(call(MANAGER, "GET", f"/cleanings?date={camp.day(13)}")["items"]) > 90

    # A later check-out costs the last night of each stretch, until the cleaning is shorter.
    assert len(camp.rotate(21, 0, 14, 14, check_out_hour=9)) == 26
    call(MANAGER, "PUT", "/rooms/11/cleaning", {"cleaning_hours": 9})
    assert camp.collisions(21) == []
    assert try_call("PUT", "/rooms/11/cleaning", {"cleaning_nights": 7}) == 409


def check_new_hours_in_a_crowd(camp):
    """Workers with long hours fill the camp. The last one's shorter hours then have it all searched.

    Needs 10 cleaning hours in the rooms, and the pairs in rooms 16 to 30 as they were filled. It
    first uses up the space that the earlier checks left. Leaves many workers waiting.
    """
    for worker in range(31, 61, 2):
        waiting = lent(camp.rotate(worker, 0, 1, 0, check_in_hour=12, check_out_hour=17)).count(None)
        if waiting == 26 * 15:
            break
    assert waiting == 26 * 15, waiting

    # A crowd is waiting for the same nights. Nearly every room then fits that worker, and none of them.
    crowd = f"generate_series(200001, {200000 + ROOMS // 10}) n"
    sql(f"""
        insert into worker (id, employer_id, name, regular_room_id)
          select n, 1, 'Crowd ' || n, regular_room_id from {crowd}, worker where id = {worker};
        insert into booking (employer_id, worker_id, night, regular_room_id, check_in_hour, check_out_hour)
          select 1, n, night, regular_room_id, 12, 17 from {crowd}, booking
          where employer_id = 1 and worker_id = {worker} and room_id is null order by n, night;
        analyze booking""")
    assert lent(camp.rotate(worker, 0, 1, 0)).count(None) == 26 * 13
    assert lent(camp.collisions(200001)).count(None) == 26 * 15


def check_rates(camp):
    """Each room had a sleeper all through a month that's over, and the rate then changed every day.

    Needs Acme's first rate, of $150. Leaves it with another.
    """
    last = camp.day(-3).replace(day=1) - timedelta(1)
    first = last.replace(day=1)

    # The database refuses a past night, so its rules are off while these are added.
    sql(f"""
        alter table booking disable trigger user;
        insert into booking (employer_id, worker_id, night, regular_room_id, room_id)
          select 1, 2 * n, date '{first}' + day, n, n
          from generate_series(1, {ROOMS}) n, generate_series(0, {last.day - 1}) day""")
    sql(f"""
        alter table booking enable trigger user;
        insert into former_rate select 1, date '{first}' + day - 1, day from generate_series(1, {last.day - 1}) day""")
    path = f"/employers/1/bills/{first:%Y-%m}"
    bill = call(camp.acme, "GET", path)
    assert (bill["is_final"], bill["total"]) == (True, ROOMS * (sum(range(last.day)) + 150)), bill["total"]

    # New rates race, and leave that bill as it was.
    rates = [0, 199.5, 200, 10000]
    changed = race(lambda rate, port: try_call("PUT", "/employers/1/rate", {"nightly_rate": rate}, port), rates)
    assert [employer["nightly_rate"] for employer in changed] == rates
    assert call(camp.acme, "GET", "/employers")["items"][0]["nightly_rate"] in rates
    assert call(camp.acme, "GET", path) == bill


run(check_camp)
