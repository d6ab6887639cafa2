#!/usr/bin/env python3
"""Runs two copies of the built server on one database, with the largest work that it accepts."""
import os
import random
from concurrent.futures import ThreadPoolExecutor

from studio import ask, call, clash, material, new_mold, ok, running, take, torn_cast

RELATIVES = int(os.environ.get("RELATIVES", 2000))
MATERIALS = int(os.environ.get("MATERIALS", 60))


def two_copies_never_overbook(plaster, resin):
    mold = new_mold(300, plaster)
    plans = [ok("POST", f"/pieces/{torn_cast(mold, resin)}/plans", {"tolerance_percent": 0})["id"]
             for _ in range(24)]
    ok("PATCH", f"/pieces/{mold}", {"uses_left": 7})
    with ThreadPoolExecutor(24) as pool:
        statuses = list(pool.map(lambda id: call("POST", f"/plans/{id}/approve", copy=id % 2)[0], plans))
    assert sorted(statuses) == [200] * 7 + [409] * 17, statuses
    assert ok("GET", f"/pieces/{mold}")["reservations"] == 7


def two_copies_leave_no_leftover(plaster, resin):
    mask = torn_cast(new_mold(300, plaster), resin)
    chosen, *leftovers = [ok("POST", f"/pieces/{mask}/plans", {"tolerance_percent": 0})["id"]
                          for _ in range(101)]
    ok("POST", f"/plans/{chosen}/approve")
    with ThreadPoolExecutor(8) as pool:
        def approve(ids):
            return [pool.submit(call, "POST", f"/plans/{id}/approve", copy=id % 2) for id in ids]

        approvals = approve(leftovers[:50])
        step = pool.submit(ok, "POST", f"/plans/{chosen}/steps/1", {"name": "Mask"})
        approvals += approve(leftovers[50:])
    assert [approval.result()[0] for approval in approvals] == [409] * 100
    assert [plan["id"] for plan in ok("GET", "/plans?status=superseded")["items"]] == leftovers
    assert ok("GET", f"/pieces/{mask}")["replaced_by_id"] == step.result()["steps"][0]["made_id"]


def two_copies_approve_nothing_that_clashes(plaster, resin):
    mold = new_mold(300, plaster)
    for _ in range(10):
        plans = [ok("POST", f"/pieces/{torn_cast(mold, resin)}/plans", {"tolerance_percent": 0})["id"]
                 for _ in range(12)]
        with ThreadPoolExecutor(4) as pool:
            def approve(ids):
                return [pool.submit(call, "POST", f"/plans/{id}/approve", copy=id % 2) for id in ids]

            approvals = approve(plans[:6])
            recording = pool.submit(clash, plaster, resin, copy=1)
            approvals += approve(plans[6:])
        replies = [approval.result() for approval in approvals]
        approved = [answer["id"] for status, answer in replies if status == 200]
        assert all(status == 200 or answer.get("code") == "clash" for status, answer in replies), replies
        assert recording.result()["broken_plan_ids"] == approved
        assert ok("GET", f"/pieces/{mold}")["reservations"] == 0
        ok("POST", f"/clashes/{recording.result()['id']}/lift")


def the_longest_plan(plaster, resin):
    # Each cast loses a micrometer, so 500 of them lose half a millimeter.
    mask = torn_cast(new_mold(100, plaster), resin)
    status, plan = ask(mask, tolerance_percent=0, size_mm=99.5)
    assert status == 201 and len(plan["steps"]) == 999, status
    ok("POST", f"/plans/{plan['id']}/approve")
    ok("POST", f"/plans/{plan['id']}/steps/1", {"name": "First of many"})
    assert ask(mask, tolerance_percent=0, size_mm=99.499)[0] == 422
    recorded = clash(resin, plaster)
    assert recorded["broken_plan_ids"] == [plan["id"]]
    ok("POST", f"/clashes/{recorded['id']}/lift")

    # Here every lead is followed and kept, which takes the most memory.
    giant = torn_cast(new_mold(100_000, plaster), resin)
    assert ask(giant, tolerance_percent=0, size_mm=100)[0] == 422


def a_large_family_and_shelf(plaster, resin):
    mold = new_mold(3000, plaster)
    mask = torn_cast(mold, resin)
    for _ in range(RELATIVES):
        take(mold, "casts", resin)
    for n in range(1, 21):
        material("mold", (7 * n * n + 31 * n - 118) / 1000, 30 + 3 * n * n)
        material("cast", (41 * n * n + 113) / 1000, 20 + 5 * n * n)

    assert ask(mask, tolerance_percent=0.1)[0] == 201
    assert ask(mask, tolerance_percent=0.1, size_mm=1500)[0] == 201
    with ThreadPoolExecutor(8) as pool:
        statuses = list(pool.map(lambda _: ask(mask, tolerance_percent=0, size_mm=1500)[0], range(8)))
    assert statuses == [422] * 8, statuses
    assert len(ok("GET", "/pieces?kind=cast")["items"]) == 100


def a_shelf_full_of_clashes():
    """No two of these materials clash alike, so each is a group of its own to the search."""
    for old in ok("GET", "/materials")["items"]:
        ok("PATCH", f"/materials/{old['id']}", {"in_stock": False})
    rng = random.Random(1)
    molds, casts = [[material(makes, (37 * n - 100) / 1000, rng.randrange(20, 2000)) for n in range(MATERIALS // 2)]
                    for makes in ["mold", "cast"]]
    for parents, products in [(molds, casts), (casts, molds)]:
        for parent in parents:
            for product in rng.sample(products[1:], len(products) // 3):
                clash(parent, product)

    mask = torn_cast(new_mold(3000, molds[0]), casts[0])
    status, plan = ask(mask, tolerance_percent=0.1, size_mm=2900)
    assert status == 201, status
    ok("POST", f"/plans/{plan['id']}/approve")
    assert ask(mask, tolerance_percent=0, size_mm=1500)[0] == 422
    assert ask(mask, tolerance_percent=0, size_mm=90_000)[0] == 422


with running(copies=2):
    basics = material("mold", 0, 600), material("cast", 0.001, 240)
    two_copies_approve_nothing_that_clashes(*basics)  # First, while there are no other plans to break.
    two_copies_never_overbook(*basics)
    two_copies_leave_no_leftover(*basics)
    the_longest_plan(*basics)
    a_large_family_and_shelf(*basics)
    a_shelf_full_of_clashes()
