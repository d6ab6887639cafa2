#!/usr/bin/env python3
"""Has the built server propose, break and revise a plan of 999 steps, which is about the most."""
import time

from studio import ask, call, clash, material, new_mold, ok, running, stand_in, torn_cast


def the_longest_plan(plaster, resin):
    # Each cast loses a micrometer, so 500 of them lose half a millimeter.
    mask = torn_cast(new_mold(100, plaster), resin)
    status, plan = ask(mask, tolerance_percent=0, size_mm=99.5)
    assert status == 201 and len(plan["steps"]) == 999, status
    ok("POST", f"/plans/{plan['id']}/approve")
    ok("POST", f"/plans/{plan['id']}/steps/1", {"name": "First of many"})
    assert ask(mask, tolerance_percent=0, size_mm=99.499)[0] == 422
    recorded = clash(resin, plaster)
    assert recorded["broken_plan_ids"] == [plan["id"]]
    ok("POST", f"/clashes/{recorded['id']}/lift")


def substitutes_in_the_longest_plan(plaster, resin):
    # The plan ends a micrometer over, and each substitute takes one more off every later step.
    mask = torn_cast(new_mold(100, plaster), resin)
    status, plan = ask(mask, tolerance_percent=0.002, size_mm=99.499)
    assert status == 201 and len(plan["steps"]) == 999, status
    path = f"/plans/{plan['id']}"
    ok("POST", f"{path}/approve")
    other_resin, silicone = stand_in("cast", 0.002, 1_000_000), stand_in("mold", 0.001, 1_000_000)
    for number, used in [(1, other_resin), (2, silicone)]:
        began = time.monotonic()
        revised = ok("POST", f"{path}/steps/{number}", {"name": "Copy", "material_id": used})
        print(f"a substitute at step {number} of 999: {time.monotonic() - began:.2f} s")
        assert all(round((before["size_mm"] - after["size_mm"]) * 1000) == number
                   for before, after in zip(plan["steps"][number - 1:], revised["steps"][number - 1:]))
    assert (revised["size_mm"], revised["minutes"]) == (99.498, plan["minutes"] - 840 + 2_000_000)
    status, answer = call("POST", f"{path}/steps/3", {"name": "Copy", "material_id": other_resin})
    assert (status, answer["code"]) == (409, "wrong_size") and ok("GET", path) == revised
    ok("POST", f"{path}/cancel")


with running(copies=1):
    basics = material("mold", 0, 600), material("cast", 0.001, 240)
    the_longest_plan(*basics)
    substitutes_in_the_longest_plan(*basics)
