#!/usr/bin/env python3
"""Checks the built server, for what a simulation can't show: real sockets and files, and speed.

It runs in an empty folder, with the program's path in PROGRAM and a free port in PORT.
"""
import http.client
import json
import multiprocessing
import os
import subprocess
import time
from concurrent.futures import ThreadPoolExecutor
from contextlib import closing

ADMIN = "the-administrators-token"


def start():
    environment = {**os.environ, "ADMIN_TOKENS": f"root:{ADMIN}"}
    server = subprocess.Popen([os.environ["PROGRAM"]], env=environment, stdout=subprocess.PIPE)
    assert server.stdout.readline(), "the server didn't start"
    return server


def connect():
    return closing(http.client.HTTPConnection("127.0.0.1", int(os.environ["PORT"]), timeout=60))


def call(*request):
    with connect() as connection:
        return call_on(connection, *request)


def call_on(connection, token, method, path, body=None, idempotency_key=None):
    """Returns the reply's status and its JSON."""
    headers = {"authorization": f"Bearer {token}", "content-type": "application/json"}
    if idempotency_key:
        headers["idempotency-key"] = idempotency_key
    connection.request(method, path, None if body is None else json.dumps(body), headers)
    reply = connection.getresponse()
    text = reply.read()
    return reply.status, json.loads(text) if text else None


def must(status, *request):
    got, body = call(*request)
    assert got == status, (request[1:3], got, body)
    return body


def longest_name(prefix):
    return prefix.rjust(100, "a")


def enroll_largest(app, user, methods, loose):
    """Gives a user eight enrollments, of which `loose` have no device.

    Returns a session, and every report that it can keep at once.
    """
    laptop = longest_name("laptop")
    session = must(201, app, "POST", "/sessions", {"user": user, "device": laptop})["id"]
    reports = []
    for i, name in enumerate(methods):
        device = longest_name(f"device{i}")
        enrollment = {"method": name, "device": None if i < loose else device}
        enrolled = must(201, app, "POST", f"/users/{user}/enrollments", enrollment)["id"]
        for used in [device, laptop] if i < loose else [device]:
            reports.append({"enrollment": enrolled, "device": used})
    return session, reports


def report_twice(verifier, session, reports, elevation):
    for extra in [{"confirms": elevation}, {}]:
        time.sleep(0.01)
        for report in reports:
            must(204, verifier, "POST", f"/sessions/{session}/checks", {**report, **extra})


def grant_largest(app, verifier, methods, loose):
    """Earns an elevation for a user with eight enrollments, of which `loose` have no device.

    Each can be counted as a confirmation, counted as a later check, asked for again or left out.
    One with no device has those checks twice over, so three of them give the planner most to do.
    """
    session, reports = enroll_largest(app, str(loose) * 200, methods, loose)
    askable = 8 - max(loose - 1, 0)  # Only one of them can be asked for on the laptop.
    demand = {"strength": 100 * askable, "kinds": 3, "needs_confirmation": True}
    must(201, ADMIN, "PUT", f"/actions/pay{loose}", {**demand, "confirmation_strength": 100})
    details = {f"{i:04}": i for i in range(4500)}  # nearly 64 KiB
    question = {"action": f"pay{loose}", "details": details}
    answer = must(200, app, "POST", f"/sessions/{session}/elevations", question)
    elevation = f"/elevations/{answer['elevation']}"
    assert len(answer["checks"]) == askable
    assert must(200, verifier, "GET", elevation)["details"] == details

    report_twice(verifier, session, reports, answer["elevation"])
    began = time.monotonic()
    assert must(200, app, "POST", f"{elevation}/grant")["decision"] == "allow"
    print(f"with {loose} loose, the decision took {(time.monotonic() - began) * 1000:.0f} ms")
    return elevation, {"session": session, **question}


def block_largest(app, method, loose):
    """Locks all eight enrollments, so that only the end of the last lock would help.

    The planner then runs for now, for the end of each lock, and with everything at hand.
    """
    names = [longest_name(f"locking{loose}-{i}") for i in range(8)]
    locking = {**method, "max_failures": 100, "lock_seconds": 31622400}
    for name in names:
        must(201, ADMIN, "PUT", f"/methods/{name}", locking)
    key = {"name": "locker", "role": "verifier", "methods": names}
    verifier = must(201, ADMIN, "POST", "/keys", key)["token"]

    session, reports = enroll_largest(app, str(loose).rjust(200, "b"), names, loose)
    action = f"/actions/block{loose}"
    must(201, ADMIN, "PUT", action, {"strength": 1, "kinds": 1, "needs_confirmation": True})
    question = {"action": f"block{loose}", "details": {"memo": "x" * 65_000}}
    elevation = must(200, app, "POST", f"/sessions/{session}/elevations", question)["elevation"]
    report_twice(verifier, session, reports, elevation)

    # Sixteen connections guess at once, and just a hundred guesses are counted for each enrollment.
    with ThreadPoolExecutor(16) as pool:
        for report in {report["enrollment"]: report for report in reports}.values():
            guess = (verifier, "POST", f"/sessions/{session}/failures", report)
            replies = list(pool.map(lambda _: call(*guess), range(116)))
            assert sorted(status for status, _ in replies) == [200] * 100 + [409] * 16
            [end] = [body["locked_until"] for _, body in replies if "locked_until" in body]

    # The action now needs the full strength of all eight, and the last one fades at once.
    must(200, ADMIN, "PUT", f"/methods/{names[-1]}", {**locking, "shelf_life_seconds": 1})
    must(200, ADMIN, "PUT", action, {"strength": 800, "kinds": 1, "needs_confirmation": True})
    time.sleep(0.6)

    unknown = [str(i) * 4000 for i in range(8)]  # nearly 64 KiB in all
    retry = {"without": {"devices": unknown, "enrollments": unknown}}
    began = time.monotonic()
    answer = must(200, app, "POST", f"/elevations/{elevation}/grant", retry)
    print(f"with {loose} loose, being blocked took {(time.monotonic() - began) * 1000:.0f} ms")
    assert (answer["decision"], answer["retry_at"]) == ("blocked", end), answer


def repeat_for(seconds, request):
    """Returns every worth that the replies showed."""
    worths, deadline = set(), time.monotonic() + seconds
    with connect() as connection:
        while time.monotonic() < deadline:
            status, body = call_on(connection, *request)
            assert status == (200 if request[1] == "GET" else 204), (status, body)
            worths.update(check["worth"] for check in (body["checks"] if body else []))
    return worths


def read_while_reporting(app, verifier, method):
    """A check shows its full worth even if it's reported on another core in the middle of a read.

    A simulation doesn't switch tasks there, so this crowds the cores until the system does.
    """
    session = must(201, app, "POST", "/sessions", {"user": "ann", "device": "laptop"})["id"]
    enrolled = must(201, app, "POST", "/users/ann/enrollments", {"method": method})["id"]
    check = {"enrollment": enrolled, "device": "laptop"}
    report = (verifier, "POST", f"/sessions/{session}/checks", check)
    must(204, *report)

    requests = [report] * 4 + [(app, "GET", f"/sessions/{session}")] * 12
    with multiprocessing.get_context("fork").Pool(len(requests)) as pool:
        seen = pool.starmap(repeat_for, [(10, request) for request in requests], chunksize=1)
    assert set().union(*seen) == {100}, seen


def resident_mb(server):
    output = subprocess.check_output(["ps", "-o", "rss=", "-p", str(server.pid)])
    return int(output) // 1024


def flood_one_session(server, app, method):
    """3,000 of the largest questions come to 195 MB, and the session keeps 6.5 MB of them."""
    must(201, ADMIN, "PUT", "/actions/flood", {"strength": 1, "kinds": 1, "needs_confirmation": True})
    must(201, app, "POST", "/users/eve/enrollments", {"method": method})
    session = must(201, app, "POST", "/sessions", {"user": "eve", "device": "laptop"})["id"]
    before = resident_mb(server)
    ids = []
    with connect() as connection:
        for i in range(3000):
            question = {"action": "flood", "details": {"memo": str(i).ljust(65_000, "x")}}
            path = f"/sessions/{session}/elevations"
            ids.append(call_on(connection, app, "POST", path, question)[1]["elevation"])

    grown = resident_mb(server) - before
    print(f"3,000 large questions took {grown} MB")
    assert grown < 100, grown
    must(404, app, "POST", f"/elevations/{ids[-101]}/grant")
    must(200, app, "POST", f"/elevations/{ids[-100]}/grant")


def remove_from_longest_keys(method):
    """A removal rewrites every key that lists the method, and has to fit in one request's time."""
    must(201, ADMIN, "PUT", "/methods/dropped", method)
    others = [f"{i:04}" for i in range(8000)]  # nearly 64 KiB
    key = {"name": "long", "role": "verifier", "methods": others + ["dropped"]}
    for _ in range(10):
        must(201, ADMIN, "POST", "/keys", key)

    must(204, ADMIN, "DELETE", "/methods/dropped")
    assert must(200, ADMIN, "GET", "/keys")["keys"][-1]["methods"] == others


def rename_largest(app, verifier, methods):
    """Renames a device that's in eight enrollments, 1,000 sessions and 100 of the largest questions."""
    user, phone, pixel = "r" * 200, longest_name("phone"), longest_name("pixel")
    for _ in range(1000):
        session = must(201, app, "POST", "/sessions", {"user": user, "device": phone})["id"]
    for name in methods:
        enrollment = {"method": name, "device": phone}
        enrolled = must(201, app, "POST", f"/users/{user}/enrollments", enrollment)["id"]
        check = {"enrollment": enrolled, "device": phone}
        must(204, verifier, "POST", f"/sessions/{session}/checks", check)

    must(201, ADMIN, "PUT", "/actions/sign", {"strength": 1, "kinds": 1, "needs_confirmation": True})
    question = {"action": "sign", "details": {"memo": "x" * 65_000}}
    for _ in range(100):
        elevation = must(200, app, "POST", f"/sessions/{session}/elevations", question)["elevation"]
        ask_again = (app, "POST", f"/elevations/{elevation}/grant")
        must(200, *ask_again, {"without": {"devices": [phone, "y" * 65_000]}})

    began = time.monotonic()
    must(204, app, "POST", f"/users/{user}/devices/{phone}/rename", {"to": pixel})
    print(f"the rename took {(time.monotonic() - began) * 1000:.0f} ms")
    shown = must(200, app, "GET", f"/sessions/{session}")
    assert [row["device"] for row in [shown] + shown["checks"]] == [pixel] * 9
    assert must(200, *ask_again)["decision"] == "blocked"
    stale = {"user": user, "device": phone}
    assert must(409, app, "POST", "/sessions", stale)["error"] == "wrong_device"


def report_under_keys(request, numbers):
    with connect() as connection:
        for number in numbers:
            status, body = call_on(connection, *request, f"passed-{number}")
            assert status == 204, (number, status, body)


def fail_after_a_busy_day(server, app):
    """A verifier's failures still count, and each just once, after 100,000 idempotency keys."""
    totp = {"kind": "possession", "strength": 40, "nuisance": 30, "shelf_life_seconds": 3600}
    must(201, ADMIN, "PUT", "/methods/totp", {**totp, "max_failures": 3, "lock_seconds": 300})
    key = {"name": "busy", "role": "verifier", "methods": ["totp"]}
    verifier = must(201, ADMIN, "POST", "/keys", key)["token"]

    def report_for(user, outcome):
        session = must(201, app, "POST", "/sessions", {"user": user, "device": "laptop"})["id"]
        enrollment = {"method": "totp", "device": "phone"}
        enrolled = must(201, app, "POST", f"/users/{user}/enrollments", enrollment)["id"]
        check = {"enrollment": enrolled, "device": "phone"}
        return verifier, "POST", f"/sessions/{session}/{outcome}", check

    passed, failed = report_for("ann", "checks"), report_for("dee", "failures")
    before = resident_mb(server)
    with multiprocessing.get_context("fork").Pool(32) as pool:
        pool.starmap(report_under_keys, [(passed, range(i, 100_000, 32)) for i in range(32)])
    print(f"100,000 idempotency keys took {resident_mb(server) - before} MB")

    replies = [must(200, *failed, f"failed-{i}") for i in range(3)]
    assert [reply["failures"] for reply in replies] == [1, 2, 3], replies
    assert ["locked_until" in reply for reply in replies] == [False, False, True], replies
    assert must(200, *failed, "failed-1") == replies[1]
    assert must(200, app, "GET", "/users/dee/enrollments")["enrollments"][0]["failures"] == 3


server = start()
try:
    methods = [longest_name(f"method{i}") for i in range(8)]
    for i, name in enumerate(methods):
        kind = ["knowledge", "possession", "inherence"][i % 3]
        method = {"kind": kind, "strength": 100, "nuisance": 100, "shelf_life_seconds": 31622400}
        must(201, ADMIN, "PUT", f"/methods/{name}", method)

    app = must(201, ADMIN, "POST", "/keys", {"name": "app", "role": "app"})["token"]
    key = {"name": "verifier", "role": "verifier", "methods": methods}
    verifier = must(201, ADMIN, "POST", "/keys", key)["token"]

    remove_from_longest_keys(method)
    flood_one_session(server, app, methods[0])
    fail_after_a_busy_day(server, app)
    read_while_reporting(app, verifier, methods[0])
    rename_largest(app, verifier, methods)
    for loose in [0, 3]:
        block_largest(app, method, loose)
    grant_largest(app, verifier, methods, loose=3)
    elevation, redemption = grant_largest(app, verifier, methods, loose=0)

    # Sixteen connections race to use the elevation.
    redeem = (app, "POST", f"{elevation}/redeem", redemption)
    with ThreadPoolExecutor(16) as pool:
        statuses = sorted(pool.map(lambda _: call(*redeem)[0], range(16)))
    assert statuses == [204] + [409] * 15, statuses

    # Its use is really on the disk. It's forgotten a minute after the grant.
    server.kill()
    server.wait()
    server = start()
    assert must(409, *redeem)["error"] == "already_used"

    server.terminate()
    assert server.wait(30) == 0, "the server didn't stop cleanly"
finally:
    server.kill()
