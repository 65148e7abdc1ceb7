#!/usr/bin/env python3
"""Runs two copies of the built server on one database, beside a mail relay of its own.

Planners book and sign off through both at once, and every notice has to reach the relay once,
even one that the relay turns down.
"""
import email
import email.policy
import json
import os
import socketserver
import subprocess
import threading
import time
import urllib.error
import urllib.request
from concurrent.futures import ThreadPoolExecutor
from datetime import date, timedelta

BOOKINGS = 200
LATE_BOOKINGS = 20
FILTERED_BOOKINGS = 50
BOOKING_RACES = 20
RENAME_RACES = 20
ADMIN_RACES = 5
ADMINS = ["admin@example.com", "cy@example.com"]
PASSWORD = "a password for this script"
PORTS = [int(os.environ["PORT"]), int(os.environ["PORT"]) + 1]
FILTERED_LINE = "Down Goods"
inbox = []
turned_down = []


class Relay(socketserver.StreamRequestHandler):
    def handle(self):
        self.wfile.write(b"220 relay\r\n")
        for command in self.rfile:
            if command.startswith(b"QUIT"):
                return
            if command.startswith(b"DATA"):
                self.wfile.write(b"354 go on\r\n")
                mail = self.read_mail()
                if FILTERED_LINE in mail["subject"] and "provisional" in mail["subject"]:
                    turned_down.append(mail)
                    self.wfile.write(b"554 5.7.1 Rejected by content filter\r\n")
                    continue
                inbox.append(mail)
            self.wfile.write(b"250 ok\r\n")

    def read_mail(self):
        lines = []
        for line in self.rfile:
            if line == b".\r\n":
                return email.message_from_bytes(b"".join(lines), policy=email.policy.default)
            lines.append(line.removeprefix(b"."))


def mails_to(address):
    return [mail for mail in inbox if mail["to"] == address]


def wait_until(condition):
    deadline = time.monotonic() + 60
    while not condition():
        assert time.monotonic() < deadline, "timed out"
        time.sleep(0.1)


def call(method, path, body=None, token=None, server=0):
    headers = {"content-type": "application/json"}
    if token:
        headers["authorization"] = f"Bearer {token}"
    data = None if body is None else json.dumps(body).encode()
    url = f"http://127.0.0.1:{PORTS[server % 2]}{path}"
    try:
        reply = urllib.request.urlopen(urllib.request.Request(url, data, headers, method=method))
    except urllib.error.HTTPError as refusal:
        reply = refusal
    text = reply.read()
    return reply.status, json.loads(text) if text.startswith(b"{") else None


def is_up(server):
    try:
        return call("GET", "/healthz", server=server)[0] == 200
    except OSError:
        return False


def log_in(name):
    return call("POST", "/login", {"name": name, "password": PASSWORD})[1]["token"]


def plan(days_ahead, line):
    day = date.today() + timedelta(days=days_ahead)
    return {
        "line": line,
        "from_mileage": "0m 00ch",
        "to_mileage": "9999m 79ch",
        "starts_at": f"{day}T01:00:00Z",
        "ends_at": f"{day}T05:00:00Z",
    }


def check():
    wait_until(lambda: is_up(0) and is_up(1))
    admin = log_in("admin@example.com")
    assert call("POST", "/planners", {"name": "ann@example.com"}, admin)[0] == 204
    wait_until(lambda: mails_to("ann@example.com"))
    code = mails_to("ann@example.com")[0].get_content().split()[0]
    assert call("POST", "/password", {"code": code, "password": PASSWORD})[0] == 204
    ann = log_in("ann@example.com")

    # Nine weeks ahead, only the provisional notice is due. Each line has the largest name allowed.
    def longest(n):
        return "\N{STEAM LOCOMOTIVE}" * 197 + f"{n:03}"

    def book(n):
        return call("POST", "/possessions", plan(63, longest(n)), ann, n)[0]

    with ThreadPoolExecutor(8) as pool:
        statuses = list(pool.map(book, range(BOOKINGS)))
        assert statuses == [201] * BOOKINGS, statuses
        for late in range(LATE_BOOKINGS):
            status, change = call("POST", "/possessions", plan(1, f"Up Main {late}"), ann)
            assert status == 202
            path = f"/changes/{change['id']}/sign-off"
            statuses = sorted(pool.map(lambda n: call("POST", path, None, admin, n)[0], range(4)))
            assert statuses == [200, 409, 409, 409], statuses

    assert call("POST", "/possessions", plan(63, longest(0) + "x"), ann)[0] == 400
    assert call("POST", "/possessions", plan(63, "x" * 70_000), ann)[0] == 413
    assert len(call("GET", "/notices", None, ann)[1]["items"]) == 100

    def has(status):
        return call("GET", f"/notices?status={status}", None, ann)[1]["items"]

    wait_until(lambda: not has("queued") and not has("sending"))
    notices = mails_to("operations@example.com")
    subjects = {mail["subject"] for mail in notices}
    assert len(notices) == len(subjects) == BOOKINGS + 3 * LATE_BOOKINGS, len(notices)
    bodies = [mail.get_content() for mail in notices]
    assert all(sum(longest(n) in body for body in bodies) == 1 for n in range(BOOKINGS))

    # Five weeks ahead, the confirmed notice is due too, and goes though the first is turned down.
    def book_filtered(n):
        return call("POST", "/possessions", plan(35, f"{FILTERED_LINE} {n}"), ann, n)[0]

    with ThreadPoolExecutor(8) as pool:
        assert set(pool.map(book_filtered, range(FILTERED_BOOKINGS))) == {201}

    wait_until(lambda: not has("queued") and not has("sending"))
    assert len(has("refused")) == len(turned_down) == FILTERED_BOOKINGS, len(turned_down)
    assert len(mails_to("operations@example.com")) == len(notices) + FILTERED_BOOKINGS


def check_double_bookings():
    """Twenty bookings for one night go to both servers at once, under two spellings of the line."""
    admin = log_in(ADMINS[0])

    def book(days_ahead, n):
        return call("POST", "/possessions", plan(days_ahead, ["Up Main", "UP MAIN"][n // 10]), admin, n)

    with ThreadPoolExecutor(20) as pool:
        for days_ahead in range(250, 250 + BOOKING_RACES):
            replies = list(pool.map(book, [days_ahead] * 20, range(20)))
            assert sorted(status for status, _ in replies) == [201] + [409] * 19, replies
            winners = [body["id"] for status, body in replies if status == 201]
            refusals = [(body["code"], body["clashes_with"]) for status, body in replies if status == 409]
            assert refusals == [("clash", winners)] * 19, replies

        # Nobody is turned away for booking the same line at the same moment, on another night.
        replies = list(pool.map(book, range(400, 600), list(range(20)) * 10))
        assert all(status == 201 for status, _ in replies), replies


def check_renames():
    """Two lines with the same nights are renamed to a third at once, while that's being booked."""
    admin = log_in(ADMINS[0])
    nights = range(250, 255)

    def book(days_ahead, line, server=0):
        return call("POST", "/possessions", plan(days_ahead, line), admin, server)

    def rename(line, to, server):
        return call("POST", "/lines/rename", {"from": line, "to": to}, admin, server)

    with ThreadPoolExecutor(7) as pool:
        for race in range(RENAME_RACES):
            lines, to = [f"A{race}", f"B{race}"], f"C{race}"
            ids = [[book(night, line)[1]["id"] for night in nights] for line in lines]
            renames = [pool.submit(rename, line, to, server) for server, line in enumerate(lines)]
            bookings = [pool.submit(book, night, to, night) for night in nights[:race % 4]]

            winners = []
            for (status, body), own in zip((it.result() for it in renames), ids):
                assert status == 200 and sorted(body["renamed"] + body["not_renamed"]) == own, body
                winners += body["renamed"]
            for status, body in (it.result() for it in bookings):
                assert status == 201 or body["code"] == "clash", body
                winners += [body["id"]] if status == 201 else []

            # Each night has gone to just one of them.
            listed = call("GET", f"/possessions?line={to}", None, admin)[1]["items"]
            assert [it["id"] for it in listed] == sorted(winners), (listed, winners)
            assert len({it["plan"]["starts_at"] for it in listed}) == len(listed) == len(nights), listed


def check_admins():
    """Each server has added an admin, and the two disable each other at once."""
    tokens = [log_in(name) for name in ADMINS]
    ids = {it["name"]: it["id"] for it in call("GET", "/planners", None, tokens[0])[1]["items"]}

    def change_other(n, action="disable"):
        return call("POST", f"/planners/{ids[ADMINS[1 - n]]}/{action}", None, tokens[n], n)[0]

    with ThreadPoolExecutor(2) as pool:
        for _ in range(ADMIN_RACES):
            statuses = list(pool.map(change_other, range(2)))
            assert sorted(statuses) == [204, 401], statuses
            winner = statuses.index(204)
            assert change_other(winner, "enable") == 204
            tokens[1 - winner] = log_in(ADMINS[1 - winner])


socketserver.ThreadingTCPServer.request_queue_size = 64
relay = socketserver.ThreadingTCPServer(("127.0.0.1", 0), Relay)
relay.daemon_threads = True
threading.Thread(target=relay.serve_forever, daemon=True).start()
settings = os.environ | {
    "ADMIN_PASSWORD": PASSWORD,
    "SMTP": f"127.0.0.1:{relay.server_address[1]}",
    "MAIL_FROM": "planning@example.com",
    "NOTICES_TO": "operations@example.com",
}
servers = [
    subprocess.Popen([os.environ["PROGRAM"]], env=settings | {"PORT": str(port), "ADMIN_EMAIL": name})
    for port, name in zip(PORTS, ADMINS)
]
try:
    check()
    check_double_bookings()
    check_renames()
    check_admins()
finally:
    for server in servers:
        server.terminate()
        server.wait()
