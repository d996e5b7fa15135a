#!/usr/bin/env python3
"""More nights are waiting for one room than the server reads in a page, which is 100,000."""
from datetime import date

from full_camp import MANAGER, call, main, sql


def check_line():
    # This is tomorrow, so that midnight can pass while the script runs.
    start = date.fromisoformat(sql("select (now() at time zone 'America/Edmonton')::date + 1"))
    call(MANAGER, "POST", "/employers", {"name": "Acme", "nightly_rate": 150})
    acme = call(MANAGER, "POST", "/employers/1/token", {})["token"]
    call(MANAGER, "POST", "/rooms", {"name": "A"})

    # Worker 1 has the room throughout. Those from 2 to 150 want the first 700 nights, and those from
    # 151 to 153, who booked last, want all 730.
    sql(f"""
        insert into worker (employer_id, name, regular_room_id) select 1, 'Worker ' || n, 1 from generate_series(1, 153) n;
        insert into booking (employer_id, worker_id, night, regular_room_id, room_id)
          select 1, id, date '{start}' + day, 1, case id when 1 then 1 end
          from worker, generate_series(0, 729) day where day < 700 or id not between 2 and 150
          order by id, day""")
    sql("analyze booking")

    def sleepers(room):
        return [night["worker_id"] for night in call(MANAGER, "GET", f"/nights?room_id={room}")["items"]]

    def cancel(worker):
        call(acme, "PUT", f"/workers/{worker}/schedule", {"rotations": [], "extra_nights": []})

    # Each room stands empty for one night between its two sleepers.
    call(MANAGER, "POST", "/rooms", {"name": "B"})
    assert sleepers(2) == [2] * 700 + [151] * 29
    cancel(1)
    assert sleepers(1) == [2] * 700 + [151] * 29
    assert sleepers(2) == [3] * 700 + [152] * 29


main(check_line)
