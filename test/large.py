#!/usr/bin/env python3
"""Runs two copies of the built server on one database, with the largest work that it accepts."""
import os
import random
from concurrent.futures import ThreadPoolExecutor

from studio import ask, clash, material, new_mold, ok, running, take, torn_cast

RELATIVES = int(os.environ.get("RELATIVES", 2000))
MATERIALS = int(os.environ.get("MATERIALS", 60))


def the_longest_plan(plaster, resin):
    # Each cast loses a micrometer, so 500 of them lose half a millimeter.
    mask = torn_cast(new_mold(100, plaster), resin)
    status, plan = ask(mask, tolerance_percent=0, size_mm=99.5)
    assert status == 201 and len(plan["steps"]) == 999, status
    ok("POST", f"/plans/{plan['id']}/approve")
    ok("POST", f"/plans/{plan['id']}/steps/1", {"name": "First of many"})
    assert ask(mask, tolerance_percent=0, size_mm=99.499)[0] == 422
    recorded = clash(resin, plaster)
    assert recorded["broken_plan_ids"] == [plan["id"]]
    ok("POST", f"/clashes/{recorded['id']}/lift")

    # Here every lead is followed and kept, which takes the most memory.
    giant = torn_cast(new_mold(100_000, plaster), resin)
    assert ask(giant, tolerance_percent=0, size_mm=100)[0] == 422


def a_large_family_and_shelf(plaster, resin):
    mold = new_mold(3000, plaster)
    mask = torn_cast(mold, resin)
    for _ in range(RELATIVES):
        take(mold, "casts", resin)
    for n in range(1, 21):
        material("mold", (7 * n * n + 31 * n - 118) / 1000, 30 + 3 * n * n)
        material("cast", (41 * n * n + 113) / 1000, 20 + 5 * n * n)

    assert ask(mask, tolerance_percent=0.1)[0] == 201
    assert ask(mask, tolerance_percent=0.1, size_mm=1500)[0] == 201
    with ThreadPoolExecutor(8) as pool:
        statuses = list(pool.map(lambda _: ask(mask, tolerance_percent=0, size_mm=1500)[0], range(8)))
    assert statuses == [422] * 8, statuses
    assert len(ok("GET", "/pieces?kind=cast")["items"]) == 100


def a_shelf_full_of_clashes():
    """No two of these materials clash alike, so each is a group of its own to the search."""
    for old in ok("GET", "/materials")["items"]:
        ok("PATCH", f"/materials/{old['id']}", {"in_stock": False})
    rng = random.Random(1)
    molds, casts = [[material(makes, (37 * n - 100) / 1000, rng.randrange(20, 2000)) for n in range(MATERIALS // 2)]
                    for makes in ["mold", "cast"]]
    for parents, products in [(molds, casts), (casts, molds)]:
        for parent in parents:
            for product in rng.sample(products[1:], len(products) // 3):
                clash(parent, product)

    mask = torn_cast(new_mold(3000, molds[0]), casts[0])
    status, plan = ask(mask, tolerance_percent=0.1, size_mm=2900)
    assert status == 201, status
    ok("POST", f"/plans/{plan['id']}/approve")
    assert ask(mask, tolerance_percent=0, size_mm=1500)[0] == 422
    assert ask(mask, tolerance_percent=0, size_mm=90_000)[0] == 422


with running(copies=2):
    basics = material("mold", 0, 600), material("cast", 0.001, 240)
    the_longest_plan(*basics)
    a_large_family_and_shelf(*basics)
    a_shelf_full_of_clashes()
