#!/usr/bin/env python3
"""Times bookings and filtered pages with 20,000 possessions stored, all on one line.

It then renames a line of 2,000 more into that one, while planners keep booking it, and
tries to rename a chain of 20,000 clashes.
"""
import itertools
import json
import os
import shutil
import statistics
import subprocess
import sys
import threading
import time
import urllib.error
import urllib.request
from concurrent.futures import ThreadPoolExecutor
from datetime import date, timedelta

INSTANT = 0.25  # Seconds. Each takes about a tenth of that, or less.
PASSWORD = "a password for this script"

# One a night, apart from the last 200, which an earlier release let share a night. If they
# last for over a day, each clashes with the next too.
STORE = """
    alter table possession disable trigger user;
    alter table change disable trigger user;
    insert into possession (
      revision, is_canceled, next_stage, is_clashing, line, from_mileage, to_mileage, starts_at, ends_at)
    select 1, false, 'provisional', n > {count} - 200 or {hours} > 24, '{line}', '12m 40ch', '14m 05ch',
      night, night + interval '{hours} hours'
    from generate_series(1, {count}) n,
      lateral (select timestamptz '{eve} 01:00Z' + least(n, {count} - 199) * interval '24 hours' as night) at
    order by n;
    insert into change (
      possession_id, status, author_id, revision, is_canceled, line, from_mileage, to_mileage, starts_at, ends_at)
    select id, 'saved', (select min(id) from st_member), 1, false, line, from_mileage, to_mileage, starts_at, ends_at
    from possession where line = '{line}';
    alter table possession enable trigger user;
    alter table change enable trigger user
"""

PAGE_SIZES = {
    "line=up%20main": 100,
    "line=Down%20Main": 0,
    "week=2060-06-16": 7,
    "is_canceled=true": 0,
    "is_clashing=true": 100,
    "is_clashing=false": 100,
    "line=UP%20MAIN&week=2060-06-16&is_canceled=false&is_clashing=false": 7,
}


def run_sql(statements):
    subprocess.run(["psql", "-q", os.environ["DATABASE_URL"], "-c", statements], check=True)


def call(path, body=None, token=None):
    headers = {"authorization": f"Bearer {token}"} if token else {}
    data = None if body is None else json.dumps(body).encode()
    try:
        reply = urllib.request.urlopen(urllib.request.Request(os.environ["URL"] + path, data, headers))
    except urllib.error.HTTPError as refusal:
        reply = refusal
    return reply.status, json.load(reply)


def log_in():
    deadline = time.monotonic() + 60
    while True:
        try:
            return call("/login", {"name": "admin@example.com", "password": PASSWORD})[1]["token"]
        except OSError:
            assert time.monotonic() < deadline, "the server didn't start"
            time.sleep(0.1)


def timed(token, requests):
    """Returns the replies, and fails if the typical one was slow."""
    replies, times = [], []
    for path, body in requests:
        began = time.monotonic()
        replies.append(call(path, body, token))
        times.append(time.monotonic() - began)
    assert statistics.median(times) < INSTANT, (requests[0], times)
    return replies


def check(token, year):
    def booking(day, until):
        times = {"starts_at": f"{day}T06:00:00Z", "ends_at": f"{until}T07:00:00Z"}
        return "/possessions", {"line": "UP MAIN", "from_mileage": "13m 00ch", "to_mileage": "13m 00ch"} | times

    days = [f"{year}-06-{day}" for day in range(10, 19)]
    assert [status for status, _ in timed(token, [booking(day, day) for day in days])] == [201] * 9
    for status, body in timed(token, [booking("2039-12-31", "9998-12-31")] * 9):
        assert (status, body["clashes_with"]) == (409, list(range(1, 101))), body

    for query, size in PAGE_SIZES.items():
        for _, page in timed(token, [(f"/possessions?{query}", None)] * 9):
            assert len(page["items"]) == size, query
    first = call("/possessions?is_clashing=true&limit=1", None, token)[1]["items"][0]
    assert first["clashes_with"] == list(range(19802, 19902)), first


def check_rename(token):
    # The first ten are on the last nights that Up Main has.
    run_sql(STORE.format(line="Up Mn", count=2000, hours=5, eve=date(2039, 12, 31) + timedelta(days=19791)))
    first = call("/possessions?line=up%20mn&limit=1", None, token)[1]["items"][0]["id"]
    ids = list(range(first, first + 2000))
    nights, is_done = itertools.count(), threading.Event()

    def keep_booking():
        while not is_done.is_set():
            day = date(2200, 1, 1) + timedelta(days=next(nights))
            times = {"starts_at": f"{day}T01:00:00Z", "ends_at": f"{day}T06:00:00Z"}
            plan = {"line": "Up Main", "from_mileage": "13m 00ch", "to_mileage": "13m 00ch"} | times
            reply = call("/possessions", plan, token)
            assert reply[0] == 201, reply

    with ThreadPoolExecutor(2) as pool:
        planners = [pool.submit(keep_booking) for _ in range(2)]
        try:
            reply = call("/lines/rename", {"from": "Up Mn", "to": "Up Main"}, token)
        finally:
            is_done.set()
        for planner in planners:
            planner.result()

    assert reply == (200, {"renamed": ids[10:], "not_renamed": ids[:10], "pending_changes": []}), reply
    assert [it["id"] for it in call("/possessions?line=up%20mn", None, token)[1]["items"]] == ids[:10]
    assert call(f"/possessions/{ids[-1]}", None, token)[1]["clashes_with"] == ids[-200:-100]


def check_chain(token):
    """The first would make a new clash, so all of them stay."""
    run_sql(STORE.format(line="Up Gds", count=20000, hours=30, eve="2039-12-31"))
    first = call("/possessions?line=up%20gds&limit=1", None, token)[1]["items"][0]
    in_the_way = first["plan"] | {"line": "Up Goods", "ends_at": "2040-01-01T02:00:00Z"}
    assert call("/possessions", in_the_way, token)[0] == 201

    ids = list(range(first["id"], first["id"] + 20000))
    reply = call("/lines/rename", {"from": "Up Gds", "to": "Up Goods"}, token)
    assert reply == (200, {"renamed": [], "not_renamed": ids, "pending_changes": []}), str(reply)[:200]


if not shutil.which("psql"):
    with open(os.environ["SKIP_FILE"], "w") as reason:
        reason.write("It needs psql, to store the possessions.")
    sys.exit()

server = subprocess.Popen([os.environ["PROGRAM"]], env=os.environ | {
    "ADMIN_EMAIL": "admin@example.com",
    "ADMIN_PASSWORD": PASSWORD,
    "SMTP": "log",
    "MAIL_FROM": "planning@example.com",
    "NOTICES_TO": "operations@example.com",
})
try:
    admin = log_in()
    run_sql(STORE.format(line="Up Main", count=20000, hours=5, eve="2039-12-31"))
    check(admin, 2070)
    run_sql("analyze possession")  # Postgres may search another way once it has statistics.
    check(admin, 2071)
    check_rename(admin)
    check_chain(admin)
finally:
    server.terminate()
    server.wait()
