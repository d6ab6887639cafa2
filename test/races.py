#!/usr/bin/env python3
"""Sends requests that compete to two copies of the built server, which share a database."""
from concurrent.futures import ThreadPoolExecutor

from studio import call, clash, material, new_mold, ok, running, stand_in, torn_cast


def race(plans, action, rival, workers, body=None):
    """Posts the action for each plan, to the two copies by turns, and calls `rival` halfway through.

    Returns the replies in the order of the plans, and the rival's result.
    """
    with ThreadPoolExecutor(workers) as pool:
        def post(ids):
            return [pool.submit(call, "POST", f"/plans/{id}/{action}", body, copy=id % 2) for id in ids]

        half = len(plans) // 2
        requests = post(plans[:half])
        contender = pool.submit(rival)
        requests += post(plans[half:])
    return [request.result() for request in requests], contender.result()


def race_a_clash(plans, action, parent, material_id, body=None):
    """Each plan has to be refused for the clash, or else be broken by it. Returns the clash's id."""
    replies, recorded = race(plans, action, lambda: clash(parent, material_id, copy=1), workers=4, body=body)
    assert all(status == 200 or answer.get("code") == "clash" for status, answer in replies), replies
    assert recorded["broken_plan_ids"] == [answer["id"] for status, answer in replies if status == 200]
    return recorded["id"]


def propose(piece, tolerance=0):
    return ok("POST", f"/pieces/{piece}/plans", {"tolerance_percent": tolerance})["id"]


def nothing_that_clashes_is_approved(plaster, resin):
    mold = new_mold(300, plaster)
    for _ in range(10):
        plans = [propose(torn_cast(mold, resin)) for _ in range(12)]
        met = race_a_clash(plans, "approve", plaster, resin)
        assert ok("GET", f"/pieces/{mold}")["reservations"] == 0
        ok("POST", f"/clashes/{met}/lift")


def no_clash_is_left_after_a_substitute(plaster, resin):
    silicone = stand_in("mold", 0.01, 900)
    for _ in range(10):
        plans = []
        for _ in range(6):
            mold = new_mold(300, plaster)
            mask = torn_cast(mold, resin)
            ok("PATCH", f"/pieces/{mold}", {"uses_left": 0})
            plans.append(propose(mask, tolerance=1))
            ok("POST", f"/plans/{plans[-1]}/approve")
        met = race_a_clash(plans, "steps/1", silicone, resin, {"name": "Mold", "material_id": silicone})
        ok("POST", f"/clashes/{met}/lift")


def a_mold_is_never_overbooked(plaster, resin):
    mold = new_mold(300, plaster)
    plans = [propose(torn_cast(mold, resin)) for _ in range(24)]
    ok("PATCH", f"/pieces/{mold}", {"uses_left": 7})
    replies, _ = race(plans, "approve", rival=lambda: None, workers=24)
    statuses = [status for status, _ in replies]
    assert sorted(statuses) == [200] * 7 + [409] * 17, statuses
    assert ok("GET", f"/pieces/{mold}")["reservations"] == 7


def no_leftover_proposal_is_approved(plaster, resin):
    mask = torn_cast(new_mold(300, plaster), resin)
    chosen, *leftovers = [propose(mask) for _ in range(101)]
    ok("POST", f"/plans/{chosen}/approve")
    replies, done = race(leftovers, "approve", lambda: ok("POST", f"/plans/{chosen}/steps/1", {"name": "Mask"}),
                         workers=8)
    assert [status for status, _ in replies] == [409] * 100
    assert [plan["id"] for plan in ok("GET", "/plans?status=superseded")["items"]] == leftovers
    assert ok("GET", f"/pieces/{mask}")["replaced_by_id"] == done["steps"][0]["made_id"]


with running(copies=2):
    basics = material("mold", 0, 600), material("cast", 0.001, 240)
    nothing_that_clashes_is_approved(*basics)  # First, while there are no other plans to break.
    no_clash_is_left_after_a_substitute(*basics)
    a_mold_is_never_overbooked(*basics)
    no_leftover_proposal_is_approved(*basics)
