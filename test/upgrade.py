#!/usr/bin/env python3
"""Starts the built server on one_product/, which the last version without products saved.

There, Alder, Birch and Cedar asked for 500 each, and got 70, 40 and 10. Week 2 has an output of 70,
a cut of 40 for Alder, a notice, a closing day, and 5 new cases for Birch.
"""
import os
import shutil

from server import running, signed_in


def check_as_saved(planner):
    assert [product["name"] for product in planner.call("products/list")] == ["Product 1"]
    week = planner.call("plans/this_week", product_id="first")
    assert (week["number"], week["plan"]["supply"]) == (2, 70)
    assert minimums(week) == [(60, 40), (30, None), (None, None)]
    assert [entry["carried"] for entry in week["entries"]] == [430, 460, 490]
    assert allotted(planner, 1) == [70, 40, 10]

    own = signed_in("buyer1@example.com").call("requests/this_week")
    assert (own["notice"], own["closes_on"]) == ("Line 2 is down.", "2099-03-06")
    assert own["products"][0]["entry"]["request"] == {"new_cases": 5, "kept_cases": 460}
    assert own["products"][0]["receipt"]["email"] == "buyer1@example.com"


def minimums(week):
    return [(row.get("standing"), row.get("cut")) for row in week["plan"]["minimums"]]


def allotted(planner, number):
    return [line["allotted"] for line in planner.call("weeks/closed", number=number)["split"]["lines"]]


shutil.copytree(os.path.join(os.path.dirname(__file__), "one_product"), "data")
with running() as admin:
    check_as_saved(admin)

# A second start mustn't upgrade anything again.
with running() as admin:
    check_as_saved(admin)
    admin.call("weeks/close", seen=admin.call("overview/this_week")["decision"])

with running() as admin:
    assert (allotted(admin, 1), allotted(admin, 2)) == ([70, 40, 10], [40, 30, 0])
    assert minimums(admin.call("plans/this_week", product_id="first")) == [(60, None), (30, None), (None, None)]
