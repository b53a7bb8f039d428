#!/usr/bin/env python3
"""Runs the built server for a year with 500 distributors, three of which ask for the most they can."""
import http.client
import json
import os
import re
import subprocess
import time
import uuid

DISTRIBUTORS, WEEKS, MOST = 500, 52, 1_000_000_000
PASSWORD = "a-long-test-password"


class Client:
    def __init__(self):
        self.cookie = ""

    def call(self, export, **arguments):
        connection = http.client.HTTPConnection("127.0.0.1", int(os.environ["PORT"]), timeout=30)
        headers = {
            "content-type": "application/json",
            "cookie": self.cookie,
            "idempotency-key": str(uuid.uuid4()),
            "origin": os.environ["URL"],
        }
        connection.request("POST", f"/_calls/{export}", json.dumps(arguments), headers)
        reply = connection.getresponse()
        body = reply.read()
        connection.close()
        assert reply.status in (200, 204), (export, reply.status, body)
        self.cookie = reply.getheader("set-cookie", self.cookie).split(";")[0]
        return json.loads(body) if body else None


def eventually(attempt):
    for _ in range(300):
        try:
            return attempt()
        except (ConnectionError, IndexError):
            time.sleep(0.1)
    raise TimeoutError(attempt)


def signed_in(email):
    client = Client()
    client.call("account/sign_in", email=email, password=PASSWORD)
    return client


def invited(planner, number, distributor_id):
    email = f"buyer{number}@example.com"
    planner.call("people/invite", name="Buyer", email=email, role="buyer", distributor_id=distributor_id)
    code = eventually(lambda: re.findall(r"/reset#([\w.~-]+)", open("server.log").read())[number])
    Client().call("reset/set_password", code=code, password=PASSWORD)
    return signed_in(email)


def ask_for_the_most(buyer):
    week = buyer.call("requests/this_week")
    carried = week["entry"]["carried"]
    was, now = ({"new_cases": new, "kept_cases": carried} for new in (0, MOST - carried))
    buyer.call(
        "requests/save",
        distributor_id=week["entry"]["distributor_id"],
        week=week["number"],
        change={"was": was, "now": now},
    )


def close_week(planner):
    week = planner.call("plans/this_week")
    assert not any("cut" in row for row in week["plan"]["minimums"])

    # Everyone's minimum is 1,000, which in every other week is cut from the most that it can be.
    figures = {"standing": MOST, "cut": 1_000} if week["number"] % 2 else {"standing": 1_000}
    minimums = [dict(row, **figures) for row in week["plan"]["minimums"]]
    plan = dict(week["plan"], supply=MOST, minimums=minimums)
    planner.call("plans/save", week=week["number"], change={"was": week["plan"], "now": plan})
    planner.call("weeks/close", seen={"week": week["number"], "supply": MOST, "minimums": minimums})


def play():
    planner = eventually(lambda: signed_in("admin@example.com"))
    ids = [planner.call("distributors/add", name=f"Distributor {n}") for n in range(DISTRIBUTORS)]
    buyers = [invited(planner, n, ids[-1 - n]) for n in range(3)]
    for _ in range(WEEKS):
        for buyer in buyers:
            ask_for_the_most(buyer)
        close_week(planner)

    # Each week has one odd case, so the three take turns at it.
    received = [sum(own["line"]["allotted"] for own in buyer.call("history/own")) for buyer in buyers]
    assert sum(received) == WEEKS * MOST and max(received) - min(received) == 1, received
    assert [week["unmet"] for week in planner.call("history/totals")] == [2 * MOST] * WEEKS


settings = dict(os.environ, ADMIN_EMAIL="admin@example.com", ADMIN_PASSWORD=PASSWORD, SMTP="log")
with open("server.log", "w") as log:
    server = subprocess.Popen([os.environ["PROGRAM"]], env=settings, stdout=log, stderr=log)
    try:
        play()
    finally:
        server.terminate()
        server.wait()
