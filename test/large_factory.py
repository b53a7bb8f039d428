#!/usr/bin/env python3
"""Runs the built server for a year with 500 distributors, three of which ask for the most they can."""
from server import invited, running

DISTRIBUTORS, WEEKS, MOST = 500, 52, 1_000_000_000


def ask_for_the_most(buyer):
    week = buyer.call("requests/this_week")
    carried = week["products"][0]["entry"]["carried"]
    was, now = (
        [{"product_id": "first", "request": {"new_cases": new, "kept_cases": carried}}] for new in (0, MOST - carried)
    )
    buyer.call(
        "requests/save",
        distributor_id=week["distributor_id"],
        week=week["number"],
        change={"was": was, "now": now},
    )


def close_week(planner):
    week = planner.call("plans/this_week", product_id="first")
    assert not any("cut" in row for row in week["plan"]["minimums"])

    # Everyone's minimum is 1,000, which in every other week is cut from the most that it can be.
    figures = {"standing": MOST, "cut": 1_000} if week["number"] % 2 else {"standing": 1_000}
    minimums = [dict(row, **figures) for row in week["plan"]["minimums"]]
    plan = dict(week["plan"], supply=MOST, minimums=minimums)
    planner.call("plans/save", week=week["number"], product_id="first", change={"was": week["plan"], "now": plan})
    planner.call("weeks/close", seen=planner.call("overview/this_week")["decision"])


def play(planner):
    ids = [planner.call("distributors/add", name=f"Distributor {n}") for n in range(DISTRIBUTORS)]
    buyers = [invited(planner, n, ids[-1 - n]) for n in range(3)]
    for _ in range(WEEKS):
        for buyer in buyers:
            ask_for_the_most(buyer)
        close_week(planner)

    # Each week has one odd case, so the three take turns at it.
    received = [sum(own["line"]["allotted"] for own in buyer.call("history/own")["weeks"]) for buyer in buyers]
    assert sum(received) == WEEKS * MOST and max(received) - min(received) == 1, received
    assert [week["unmet"] for week in planner.call("history/totals")["weeks"]] == [2 * MOST] * WEEKS


with running() as admin:
    play(admin)
