"""What the scripts in test/ and slow/ share. It runs two copies of the built server on one database.

This has no #! line, so `stet test --scripts` doesn't take it for a test.
"""
import json
import os
import shutil
import subprocess
import sys
import time
import urllib.error
import urllib.request
from concurrent.futures import ThreadPoolExecutor
from datetime import date, timedelta

MANAGER = "a-token-for-this-script"
PORTS = [int(os.environ["PORT"]), int(os.environ["PORT"]) + 1]


def sql(statements):
    command = ["psql", os.environ["DATABASE_URL"], "-qAt", "-v", "ON_ERROR_STOP=1", "-c", statements]
    return subprocess.run(command, check=True, stdout=subprocess.PIPE, text=True).stdout.strip()


def call(token, method, path, body=None, port=PORTS[0]):
    request = urllib.request.Request(
        f"http://127.0.0.1:{port}{path}",
        method=method,
        data=None if body is None else json.dumps(body).encode(),
        headers={"authorization": f"Bearer {token}", "content-type": "application/json"},
    )
    began = time.monotonic()
    with urllib.request.urlopen(request, timeout=60) as reply:
        text = reply.read()
    print(f"{time.monotonic() - began:6.2f} s  {method} {path}", flush=True)
    return json.loads(text) if text else None


def try_call(method, path, body=None, port=PORTS[0]):
    """Calls as the manager, and returns the status if that's refused."""
    try:
        return call(MANAGER, method, path, body, port)
    except urllib.error.HTTPError as refusal:
        return refusal.code


def race(send, items):
    """Calls `send(item, port)` for all of the items at once, through the two copies in turn."""
    with ThreadPoolExecutor(len(items)) as pool:
        return list(pool.map(send, items, PORTS * len(items)))


def listed_ids(path):
    return [item["id"] for item in call(MANAGER, "GET", path)["items"]]


def lent(collisions):
    return [collision["temporary_room_id"] for collision in collisions]


def add_room(name, **cleaning):
    return call(MANAGER, "POST", "/rooms", {"name": name, **cleaning})["id"]


def move(worker, room):
    """Gives the worker a regular room, even if they don't fit it, and returns their collisions."""
    return call(MANAGER, "PUT", f"/workers/{worker}/room", {"room_id": room, "allow_collisions": True})["collisions"]


class Camp:
    """A camp whose only employer is Acme, at $150. Its days are counted from tomorrow."""

    def __init__(self, last_day):
        # This is tomorrow, so that midnight can pass while a script runs.
        self.start = date.fromisoformat(sql("select (now() at time zone 'America/Edmonton')::date + 1"))
        self.last_day = last_day
        call(MANAGER, "POST", "/employers", {"name": "Acme", "nightly_rate": 150})
        self.acme = call(MANAGER, "POST", "/employers/1/token", {})["token"]

    def day(self, number):
        return self.start + timedelta(number)

    def rotation(self, first, last, on=1, off=0):
        return {"first_night": str(self.day(first)), "last_night": str(self.day(last)), "nights_on": on, "nights_off": off}

    def schedule(self, worker, rotations, extra_days=(), port=PORTS[0], **hours):
        """Replaces the worker's schedule, and returns their collisions."""
        body = {"rotations": rotations, "extra_nights": [str(self.day(day)) for day in extra_days], **hours}
        return call(self.acme, "PUT", f"/workers/{worker}/schedule", body, port)["collisions"]

    def rotate(self, worker, first, on, off, **hours):
        return self.schedule(worker, [self.rotation(first, self.last_day, on, off)], **hours)

    def cancel(self, worker):
        self.schedule(worker, [])

    def collisions(self, worker):
        return call(self.acme, "GET", f"/collisions?worker_id={worker}&through={self.day(self.last_day)}")["items"]

    def sleepers(self, room):
        nights = call(MANAGER, "GET", f"/nights?from={self.start}&room_id={room}")["items"]
        return [night["worker_id"] for night in nights]


def wait_until_ready(port):
    for _ in range(300):
        try:
            return urllib.request.urlopen(f"http://127.0.0.1:{port}/healthz", timeout=5).close()
        except OSError:
            time.sleep(0.1)
    sys.exit("the server didn't start")


def run(check):
    """Calls `check` while the servers are running."""
    if not shutil.which("psql"):
        with open(os.environ["SKIP_FILE"], "w") as reason:
            reason.write("psql isn't installed")
        return

    servers = []
    try:
        for port in PORTS:
            settings = {**os.environ, "PORT": str(port), "MANAGER_TOKEN": MANAGER}
            servers.append(subprocess.Popen([os.environ["PROGRAM"]], env=settings))
            wait_until_ready(port)
        check()
    finally:
        for server in servers:
            server.terminate()
            server.wait()
