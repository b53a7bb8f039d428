#!/usr/bin/env python3
"""Runs the built server for a year with 500 distributors, and for one with 200 and 30 products.

Three of the distributors ask for the most they can of everything.
"""
from server import invited, running

WEEKS, MOST = 52, 1_000_000_000


def item(product, new_cases):
    return {"product_id": product["id"], "request": {"new_cases": new_cases, "kept_cases": product["entry"]["carried"]}}


def ask_for_the_most(buyer):
    week = buyer.call("requests/this_week")
    was = [item(product, 0) for product in week["products"]]
    now = [item(product, MOST - product["entry"]["carried"]) for product in week["products"]]
    buyer.call(
        "requests/save",
        distributor_id=week["distributor_id"],
        week=week["number"],
        change={"was": was, "now": now},
    )


def save_plan(planner, product_id):
    week = planner.call("plans/this_week", product_id=product_id)
    assert not any("cut" in row for row in week["plan"]["minimums"])

    # Everyone's minimum is 1,000, which in every other week is cut from the most that it can be.
    figures = {"standing": MOST, "cut": 1_000} if week["number"] % 2 else {"standing": 1_000}
    plan = {"supply": MOST, "minimums": [dict(row, **figures) for row in week["plan"]["minimums"]]}
    planner.call("plans/save", week=week["number"], product_id=product_id, change={"was": week["plan"], "now": plan})


def repeat_outputs(planner, products):
    """The last week had no cuts, so every one of its outputs meets the minimums."""
    assert planner.call("repeating/repeat_outputs", week=WEEKS + 1) == len(products)
    summaries = planner.call("overview/this_week")["products"]
    assert [(it["last_supply"], it["supply"]) for it in summaries] == [(MOST, MOST)] * len(products)


def play(planner, distributor_count, product_count):
    ids = [planner.call("distributors/add", name=f"Distributor {n}") for n in range(distributor_count)]
    products = ["first"]
    products += [planner.call("products/add", name=f"Mix {n}", offer={"only": ids}) for n in range(1, product_count)]
    buyers = [invited(planner, n, ids[-1 - n]) for n in range(3)]
    for _ in range(WEEKS):
        for buyer in buyers:
            ask_for_the_most(buyer)
        for product in products:
            save_plan(planner, product)
        planner.call("weeks/close", seen=planner.call("overview/this_week")["decision"])

    for product in products:
        # Each week has one odd case, so the three take turns at it.
        histories = [buyer.call("history/own", product_id=product)["weeks"] for buyer in buyers]
        received = [sum(own["line"]["allotted"] for own in history) for history in histories]
        assert sum(received) == WEEKS * MOST and max(received) - min(received) == 1, received
        totals = planner.call("history/totals", product_id=product)["weeks"]
        assert [week["unmet"] for week in totals] == [2 * MOST] * WEEKS

    spreadsheet = planner.send("GET", f"/weeks/{WEEKS}/allotments.csv")
    assert len(spreadsheet.splitlines()) == 1 + distributor_count * product_count
    repeat_outputs(planner, products)


for distributor_count, product_count in [(500, 1), (200, 30)]:
    with running(f"data-{product_count}") as admin:
        play(admin, distributor_count, product_count)
