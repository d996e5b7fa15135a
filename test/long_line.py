#!/usr/bin/env python3
"""More nights are waiting for one room than the server reads in a page, which is 100,000."""
from harness import Camp, add_room, run, sql


def check_line():
    camp = Camp(last_day=729)
    add_room("A")

    # Worker 1 has the room throughout. Those from 2 to 150 want the first 700 nights, and those from
    # 151 to 153, who booked last, want all 730.
    sql(f"""
        insert into worker (employer_id, name, regular_room_id) select 1, 'Worker ' || n, 1 from generate_series(1, 153) n;
        insert into booking (employer_id, worker_id, night, regular_room_id, room_id)
          select 1, id, date '{camp.start}' + day, 1, case id when 1 then 1 end
          from worker, generate_series(0, 729) day where day < 700 or id not between 2 and 150
          order by id, day""")
    sql("analyze booking")

    # Each room stands empty for one night between its two sleepers.
    add_room("B")
    assert camp.sleepers(2) == [2] * 700 + [151] * 29
    camp.cancel(1)
    assert camp.sleepers(1) == [2] * 700 + [151] * 29
    assert camp.sleepers(2) == [3] * 700 + [152] * 29


run(check_line)
