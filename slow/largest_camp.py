#!/usr/bin/env python3
"""Changes a camp of 20,000 workers who are booked two years ahead. Filling it takes some minutes.

Name the camp, which is one of CAMPS. Set PROGRAM to the built server, PORT to the first of two free
ports, and DATABASE_URL to an empty database.
"""
import resource
import sys
from pathlib import Path

sys.path.insert(0, str(Path(__file__).resolve().parent.parent / "test"))
from harness import MANAGER, Camp, add_room, call, lent, move, run, sql


class LargestCamp(Camp):
    def __init__(self, rooms, workers, has_room):
        """`workers` gives worker n's regular room and rotation, and `has_room` the days that they have it."""
        super().__init__(last_day=729)
        plan = f"(select n, {workers} from generate_series(1, 20000) n) plan (id, room, began, nights_on, nights_off)"
        sql(f"""
            insert into room (name, cleaning_nights, cleaning_hours) {rooms};
            insert into worker (id, employer_id, name, regular_room_id, schedule)
              select id, 1, 'Worker ' || id, room, jsonb_build_object('extra_nights', '[]'::jsonb, 'rotations',
                case when nights_on = 0 then '[]' else jsonb_build_array(jsonb_build_object(
                  'first_night', date '{self.start}' + began, 'last_night', date '{self.start}' + 729,
                  'nights_on', nights_on, 'nights_off', nights_off)) end)
              from {plan}""")

        # Checking the database's rules for each of these rows would take too long.
        sql("alter table booking disable trigger user")
        for first in range(1, 20000, 1000):
            sql(f"""
                insert into booking (employer_id, worker_id, night, regular_room_id, room_id)
                select 1, id, date '{self.start}' + day, room, case when {has_room} then room end
                from {plan}, generate_series(-1, 729) day
                where id between {first} and {first + 999} and day >= began
                  and (day - began) % (nights_on + nights_off) < nights_on
                order by id, day""")
        sql("alter table booking enable trigger user; analyze room, worker, booking")

    def is_before(self, hour):
        """Whether that hour is still to come, on the day before the start."""
        return sql(f"select now() at time zone 'America/Edmonton' < date '{self.start}' - 1 + interval '{hour} hours'") == "t"


def clean(room, **cleaning):
    call(MANAGER, "PUT", f"/rooms/{room}/cleaning", cleaning)


def clean_every_room(nights="null", hours="null"):
    sql(f"""
        alter table room disable trigger user;
        update room set cleaning_nights = {nights}, cleaning_hours = {hours};
        alter table room enable trigger user""")


def check_spare():
    """Each worker but the last has a room of their own, and room 20,000 is spare."""
    camp = LargestCamp(
        rooms="select n, 1, null from generate_series(1, 20000) n",
        workers="""least(n, 19999), case when n < 19999 then -(n % 21) else 0 end,
            case n when 19999 then 21 when 20000 then 0 else 14 end, 7""",
        has_room="true",
    )
    assert lent(camp.rotate(20000, 0, 1, 0)) == [20000] * 600
    camp.cancel(20000)
    clean(1, cleaning_nights=2)
    assert lent(camp.rotate(20000, 0, 14, 7)) == [20000] * 400
    camp.cancel(20000)
    clean(1, cleaning_nights=3)
    assert lent(move(5, 26)) == [5] * (486 if camp.is_before(18) else 485)
    assert move(5, 5) == []

    for cleaning, collisions in [({"nights": 7}, 730), ({"hours": 12}, 600), ({"hours": 4}, 548)]:
        clean_every_room(**cleaning)
        assert lent(camp.rotate(20000, 0, 1, 0)) == [20000] * collisions
        camp.cancel(20000)

    # Without the spare, the stay is made up of other workers' nights off.
    call(MANAGER, "DELETE", "/rooms/20000")
    rooms = lent(camp.rotate(20000, 0, 1, 0))
    assert len(rooms) == 548 and None not in rooms

    # A later check-out also costs the last of each 7 nights that the regular room is free.
    assert len(camp.rotate(20000, 0, 1, 0, check_in_hour=12, check_out_hour=17)) == 548 + 26


def check_full():
    """Each room has two regulars and is never empty. The second has no room on 7 nights in 21."""
    camp = LargestCamp(
        rooms="select n, null, 4 from generate_series(1, 10000) n",
        workers="(n + 1) / 2, -((n + 1) / 2 % 21) - 7 * (1 - n % 2), 14, 7",
        has_room="id % 2 = 1 or (day - began) % 21 < 7",
    )
    assert lent(camp.rotate(2, -8, 14, 7, check_in_hour=20)) == [None] * (245 if camp.is_before(24) else 244)
    assert call(camp.acme, "GET", "/workers/2/schedule")["check_in_hour"] == 20

    clean(1, cleaning_hours=1)

    # Each night of a new room goes to the first of those who are waiting for it.
    new = add_room("New", cleaning_hours=4)
    assert camp.sleepers(new) == [next(2 * r for r in range(1, 22) if (day + r) % 21 < 7) for day in range(730)]
    assert len(move(19999, 2)) > 480
    assert set(camp.sleepers(10000)) > {20000}
    call(MANAGER, "DELETE", "/workers/19997/room")
    assert set(camp.sleepers(9999)) > {19998}


def check_crowded():
    """Everyone wants the only room on the same nights."""
    camp = LargestCamp(rooms="values ('A', 1, null::int)", workers="1, 0, 14, 7", has_room="id = 1")
    camp.cancel(1)
    assert camp.sleepers(1) == [2] * 490
    assert camp.sleepers(add_room("New", cleaning_hours=4)) == [3] * 490
    clean(1, cleaning_hours=4)
    assert camp.rotate(2, 0, 7, 14) == []
    assert set(camp.sleepers(1)) == {2, 3}
    assert lent(camp.rotate(20000, 0, 14, 7, check_in_hour=20)) == [None] * 490


CAMPS = {"spare": check_spare, "full": check_full, "crowded": check_crowded}

if len(sys.argv) != 2 or sys.argv[1] not in CAMPS:
    sys.exit(f"Name one of: {', '.join(CAMPS)}")
run(CAMPS[sys.argv[1]])

# A request may use 1 GiB. The servers stay far below that, so it isn't just these changes that fit.
megabytes = resource.getrusage(resource.RUSAGE_CHILDREN).ru_maxrss >> (20 if sys.platform == "darwin" else 10)
print(f"{megabytes} MB at most")
assert megabytes < 256
