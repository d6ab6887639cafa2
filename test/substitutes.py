#!/usr/bin/env python3
"""Records substitutes on two copies of the built server, against a clash and in the longest plan."""
import time
from concurrent.futures import ThreadPoolExecutor

from studio import ask, call, clash, material, new_mold, ok, running, torn_cast


def stand_in(makes, shrinkage, minutes):
    """It's out of stock, so that no search chooses it."""
    return ok("PATCH", f"/materials/{material(makes, shrinkage, minutes)}", {"in_stock": False})["id"]


def two_copies_leave_no_clash_after_a_substitute(plaster, resin):
    silicone = stand_in("mold", 0.01, 900)
    for _ in range(10):
        plans = []
        for _ in range(6):
            mold = new_mold(300, plaster)
            mask = torn_cast(mold, resin)
            ok("PATCH", f"/pieces/{mold}", {"uses_left": 0})
            plans.append(ok("POST", f"/pieces/{mask}/plans", {"tolerance_percent": 1})["id"])
            ok("POST", f"/plans/{plans[-1]}/approve")
        with ThreadPoolExecutor(4) as pool:
            def substitute(ids):
                body = {"name": "Mold", "material_id": silicone}
                return [pool.submit(call, "POST", f"/plans/{id}/steps/1", body, id % 2) for id in ids]

            steps = substitute(plans[:3])
            recording = pool.submit(clash, silicone, resin, copy=1)
            steps += substitute(plans[3:])
        replies = [step.result() for step in steps]
        recorded = [answer["id"] for status, answer in replies if status == 200]
        assert all(status == 200 or answer.get("code") == "clash" for status, answer in replies), replies
        assert recording.result()["broken_plan_ids"] == recorded
        ok("POST", f"/clashes/{recording.result()['id']}/lift")


def substitutes_in_the_longest_plan(plaster, resin):
    # The plan ends a micrometer over, and each substitute takes one more off every later step.
    mask = torn_cast(new_mold(100, plaster), resin)
    status, plan = ask(mask, tolerance_percent=0.002, size_mm=99.499)
    assert status == 201 and len(plan["steps"]) == 999, status
    path = f"/plans/{plan['id']}"
    ok("POST", f"{path}/approve")
    other_resin, silicone = stand_in("cast", 0.002, 1_000_000), stand_in("mold", 0.001, 1_000_000)
    for number, used in [(1, other_resin), (2, silicone)]:
        began = time.monotonic()
        revised = ok("POST", f"{path}/steps/{number}", {"name": "Copy", "material_id": used})
        print(f"a substitute at step {number} of 999: {time.monotonic() - began:.2f} s")
        assert all(round((before["size_mm"] - after["size_mm"]) * 1000) == number
                   for before, after in zip(plan["steps"][number - 1:], revised["steps"][number - 1:]))
    assert (revised["size_mm"], revised["minutes"]) == (99.498, plan["minutes"] - 840 + 2_000_000)
    status, answer = call("POST", f"{path}/steps/3", {"name": "Copy", "material_id": other_resin})
    assert (status, answer["code"]) == (409, "wrong_size") and ok("GET", path) == revised
    ok("POST", f"{path}/cancel")


with running(copies=2):
    basics = material("mold", 0, 600), material("cast", 0.001, 240)
    two_copies_leave_no_clash_after_a_substitute(*basics)
    substitutes_in_the_longest_plan(*basics)
