#!/usr/bin/env python3
"""Runs two copies of the built server on a full camp, booked as far ahead as allowed.

ROOMS sets the size, and has to be at least 100.
"""
import json
import os
import shutil
import subprocess
import sys
import time
import urllib.error
import urllib.request
from concurrent.futures import ThreadPoolExecutor
from datetime import date, timedelta

ROOMS = int(os.environ.get("ROOMS", 150))
MANAGER = "a-token-for-this-script"
PORTS = [int(os.environ["PORT"]), int(os.environ["PORT"]) + 1]


def sql(statements):
    command = ["psql", os.environ["DATABASE_URL"], "-qAt", "-v", "ON_ERROR_STOP=1", "-c", statements]
    return subprocess.run(command, check=True, stdout=subprocess.PIPE, text=True).stdout.strip()


def call(token, method, path, body=None, port=PORTS[0]):
    request = urllib.request.Request(
        f"http://127.0.0.1:{port}{path}",
        method=method,
        data=None if body is None else json.dumps(body).encode(),
        headers={"authorization": f"Bearer {token}", "content-type": "application/json"},
    )
    began = time.monotonic()
    with urllib.request.urlopen(request, timeout=60) as reply:
        text = reply.read()
    print(f"{time.monotonic() - began:6.2f} s  {method} {path}", flush=True)
    return json.loads(text) if text else None


def listed_ids(path):
    return [item["id"] for item in call(MANAGER, "GET", path)["items"]]


def wait_until_ready(port):
    for _ in range(300):
        try:
            return urllib.request.urlopen(f"http://127.0.0.1:{port}/healthz", timeout=5).close()
        except OSError:
            time.sleep(0.1)
    sys.exit("the server didn't start")


def fill_camp(start):
    """Room n is shared by workers 2n - 1 and 2n, who have 13 nights on and 15 off, two weeks apart."""
    sql(f"""
        insert into room (name, cleaning_nights) select n, 1 from generate_series(1, {ROOMS}) n;
        insert into worker (employer_id, name, regular_room_id)
          select 1, 'Worker ' || n, (n + 1) / 2 from generate_series(1, {2 * ROOMS}) n""")
    for first in range(1, 2 * ROOMS, 100):
        sql(f"""
            insert into booking (employer_id, worker_id, night, regular_room_id, room_id)
            select 1, id, date '{start}' + day, regular_room_id, regular_room_id
            from worker, generate_series(0, 730) day
            where id between {first} and {first + 99} and (day + (id + 1) % 2 * 14) % 28 < 13
            order by id, day""")
    sql("analyze room, worker, booking")


def check_camp():
    # This is tomorrow, so that midnight can pass while the script runs.
    start = date.fromisoformat(sql("select (now() at time zone 'America/Edmonton')::date + 1"))
    end = start + timedelta(730)
    call(MANAGER, "POST", "/employers", {"name": "Acme", "nightly_rate": 150})
    acme = call(MANAGER, "POST", "/employers/1/token", {})["token"]
    fill_camp(start)

    def stay_every_night(worker, port=PORTS[0]):
        always = {"first_night": str(start), "last_night": str(end), "nights_on": 1, "nights_off": 0}
        extra = [str(start + timedelta(day % 731)) for day in range(1000)]
        body = {"rotations": [always], "extra_nights": extra}
        return call(acme, "PUT", f"/workers/{worker}/schedule", body, port)["collisions"]

    def temporary_rooms(worker):
        listed = call(acme, "GET", f"/collisions?worker_id={worker}&through={end}")["items"]
        return {collision["temporary_room_id"] for collision in listed}

    # Worker 100 gives up a room, which is then the only one that they fit.
    call(MANAGER, "DELETE", "/workers/100/room")
    assert listed_ids("/workers/100/compatible-rooms") == [50]
    assert listed_ids("/rooms/50/compatible-workers") == list(range(2, 2 * ROOMS + 1, 2))[:1000]
    assert listed_ids("/rooms/51/compatible-workers") == []
    assert call(MANAGER, "PUT", "/workers/100/room", {"room_id": 50}) == {"collisions": []}

    # The camp is full, so every room is searched and none is found, until one is added.
    collisions = stay_every_night(1)
    assert len(collisions) == 731 - (26 * 13 + 3), len(collisions)
    assert temporary_rooms(1) == {None}
    spare = call(MANAGER, "POST", "/rooms", {"name": "Spare 1"})["id"]
    assert temporary_rooms(1) == {spare}

    # Four workers race through the two copies for one more spare room.
    spare = call(MANAGER, "POST", "/rooms", {"name": "Spare 2"})["id"]
    rivals = [3, 5, 7, 9]
    with ThreadPoolExecutor(len(rivals)) as pool:
        list(pool.map(stay_every_night, rivals, PORTS * 2))
    outcomes = [temporary_rooms(worker) for worker in rivals]
    assert outcomes.count({spare}) == 1 and outcomes.count({None}) == 3, outcomes

    # Worker 2 leaves, so worker 1 goes back to their room, and frees a spare for one of the others.
    call(acme, "PUT", "/workers/2/schedule", {"rotations": [], "extra_nights": []})
    assert temporary_rooms(1) == set()
    assert [temporary_rooms(worker) for worker in rivals].count({None}) == 2

    # Worker 3 is moved into a room that's already paired, so all of their nights collide.
    moved = call(MANAGER, "PUT", "/workers/3/room", {"room_id": 50, "allow_collisions": True})
    assert len(moved["collisions"]) == 731

    # The database checks each night that's dropped against the new schedule, here the largest allowed.
    days = [str(start + timedelta(day)) for day in range(100)]
    rotations = [{"first_night": day, "last_night": day, "nights_on": 1, "nights_off": 0} for day in days]
    call(acme, "PUT", "/workers/1/schedule", {"rotations": rotations, "extra_nights": days * 10})
    assert [item["night"] for item in call(acme, "GET", "/nights?worker_id=1")["items"]] == days

    for token in [MANAGER, acme]:
        counted = call(token, "GET", f"/occupancy?from={start}&through={start + timedelta(999)}")
        assert len(counted["nights"]) == 1000
        for path in ["/nights", "/collisions", "/workers", "/nights?worker_id=77", "/nights?room_id=77"]:
            call(token, "GET", path)
    call(MANAGER, "GET", "/rooms")

    # None of these nights is over, but the second bill has a whole month of them to look through.
    for day in [start, start + timedelta(31)]:
        assert call(acme, "GET", f"/employers/1/bills/{day:%Y-%m}")["nights"] == 0

    check_ring(acme, start)
    check_names_and_withdrawing()
    check_same_day_turnover(acme, start)
    check_rates(acme, start)


def check_rates(acme, start):
    """Each room had a sleeper all through a month that's over, and the rate then changed every day."""
    last = (start - timedelta(3)).replace(day=1) - timedelta(1)
    first = last.replace(day=1)

    # The database refuses a past night, so its rules are off while these are added.
    sql(f"""
        alter table booking disable trigger user;
        insert into booking (employer_id, worker_id, night, regular_room_id, room_id)
          select 1, 2 * n, date '{first}' + day, n, n
          from generate_series(1, {ROOMS}) n, generate_series(0, {last.day - 1}) day""")
    sql(f"""
        alter table booking enable trigger user;
        insert into former_rate select 1, date '{first}' + day - 1, day from generate_series(1, {last.day - 1}) day""")
    path = f"/employers/1/bills/{first:%Y-%m}"
    bill = call(acme, "GET", path)
    assert (bill["is_final"], bill["total"]) == (True, ROOMS * (sum(range(last.day)) + 150)), bill["total"]

    # New rates race through the two copies, and leave that bill as it was.
    rates = [0, 199.5, 200, 10000]
    with ThreadPoolExecutor(len(rates)) as pool:
        changed = pool.map(lambda rate, port: try_call("PUT", "/employers/1/rate", {"nightly_rate": rate}, port), rates, PORTS * 2)
        assert [employer["nightly_rate"] for employer in changed] == rates
    assert call(acme, "GET", "/employers")["items"][0]["nightly_rate"] in rates
    assert call(acme, "GET", path) == bill


def check_same_day_turnover(acme, start):
    def rotate(worker, first, on, off, **hours):
        rotation = {"first_night": str(start + timedelta(first)), "last_night": str(start + timedelta(730))}
        body = {"rotations": [{**rotation, "nights_on": on, "nights_off": off}], "extra_nights": [], **hours}
        return call(acme, "PUT", f"/workers/{worker}/schedule", body)["collisions"]

    def count_waiting(collisions):
        return sum(collision["temporary_room_id"] is None for collision in collisions)

    # Every room is now cleaned in hours, so room 11's two workers can fill it.
    sql("update room set cleaning_nights = null, cleaning_hours = 10")
    assert rotate(21, 0, 14, 14) == [] and rotate(22, 14, 14, 14) == []
    assert 11 in listed_ids("/workers/22/compatible-rooms")
    assert listed_ids("/rooms/11/compatible-workers") == []
    first = call(MANAGER, "GET", f"/cleanings?date={start + timedelta(14)}")["items"][0]
    assert (first["leaving_worker_id"], first["arriving_worker_id"]) == (21, 22), first
    assert len(call(MANAGER, "GET", f"/cleanings?date={start + timedelta(13)}")["items"]) > 90

    # A later check-out costs the last night of each stretch, until the cleaning is shorter.
    assert len(rotate(21, 0, 14, 14, check_out_hour=9)) == 26
    call(MANAGER, "PUT", "/rooms/11/cleaning", {"cleaning_hours": 9})
    assert call(acme, "GET", "/collisions?worker_id=21")["items"] == []
    assert try_call("PUT", "/rooms/11/cleaning", {"cleaning_nights": 7}, PORTS[0]) == 409

    # Workers with long hours fill the camp. The last one's shorter hours then have it all searched.
    for worker in range(31, 61, 2):
        waiting = count_waiting(rotate(worker, 0, 1, 0, check_in_hour=12, check_out_hour=17))
        if waiting == 26 * 15:
            break
    assert waiting == 26 * 15, waiting

    # A crowd is waiting for the same nights. Nearly every room then fits that worker, and none of them.
    crowd = f"generate_series(200001, {200000 + ROOMS // 10}) n"
    sql(f"""
        insert into worker (id, employer_id, name, regular_room_id)
          select n, 1, 'Crowd ' || n, regular_room_id from {crowd}, worker where id = {worker};
        insert into booking (employer_id, worker_id, night, regular_room_id, check_in_hour, check_out_hour)
          select 1, n, night, regular_room_id, 12, 17 from {crowd}, booking
          where employer_id = 1 and worker_id = {worker} and room_id is null order by n, night;
        analyze booking""")
    assert count_waiting(rotate(worker, 0, 1, 0)) == 26 * 13
    assert count_waiting(call(acme, "GET", "/collisions?worker_id=200001")["items"]) == 26 * 15


def try_call(method, path, body, port):
    try:
        return call(MANAGER, method, path, body, port)
    except urllib.error.HTTPError as refusal:
        return refusal.code


def check_names_and_withdrawing():
    # Nobody is left waiting, or they'd be lent the new room.
    waiting = sql("select distinct worker_id from booking where room_id is null and regular_room_id is not null")
    for worker in waiting.split():
        call(MANAGER, "DELETE", f"/workers/{worker}/room")

    # Names that look alike race through the two copies, and then so do withdrawals of the one room.
    names = ["X" * 99, "x" * 99, "X" * 99 + " ", "\u00a0" + "x" * 99]
    with ThreadPoolExecutor(len(names)) as pool:
        added = list(pool.map(lambda name, port: try_call("POST", "/rooms", {"name": name}, port), names, PORTS * 2))
        assert added.count(409) == 3, added
        path = next(f"/rooms/{room['id']}" for room in added if room != 409)
        assert set(pool.map(lambda port: try_call("DELETE", path, None, port), PORTS)) == {None, 404}
    assert try_call("DELETE", "/rooms/1", None, PORTS[0]) == 409


def check_ring(acme, start):
    """Ten workers each have the next one's room on every night, until the first drops a night."""
    sql(f"""
        insert into room (id, name, cleaning_nights) select 100000 + n, 'Ring ' || n, 1 from generate_series(1, 10) n;
        insert into worker (id, employer_id, name, regular_room_id)
          select 100000 + n, 1, 'Ring ' || n, 100000 + n from generate_series(1, 10) n;
        insert into booking (employer_id, worker_id, night, regular_room_id, room_id)
          select 1, 100000 + n, date '{start}' + day, 100000 + n, 100001 + n % 10
          from generate_series(1, 10) n, generate_series(0, 730) day order by n, day""")
    shorter = {"first_night": str(start), "last_night": str(start + timedelta(729)), "nights_on": 1, "nights_off": 0}
    call(acme, "PUT", "/workers/100001/schedule", {"rotations": [shorter], "extra_nights": []})
    for worker in range(100001, 100011):
        assert call(acme, "GET", f"/collisions?worker_id={worker}")["items"] == []


def main(check):
    if not shutil.which("psql"):
        with open(os.environ["SKIP_FILE"], "w") as reason:
            reason.write("psql isn't installed")
        return

    servers = []
    try:
        for port in PORTS:
            settings = {**os.environ, "PORT": str(port), "MANAGER_TOKEN": MANAGER}
            servers.append(subprocess.Popen([os.environ["PROGRAM"]], env=settings))
            wait_until_ready(port)
        check()
    finally:
        for server in servers:
            server.terminate()
            server.wait()


if __name__ == "__main__":
    main(check_camp)
