#!/usr/bin/env python3
"""Records substitutes on the built server, in the longest plan."""
import time

from studio import ask, call, material, new_mold, ok, running, stand_in, torn_cast


def substitutes_in_the_longest_plan(plaster, resin):
    # The plan ends a micrometer over, and each substitute takes one more off every later step.
    mask = torn_cast(new_mold(100, plaster), resin)
    status, plan = ask(mask, tolerance_percent=0.002, size_mm=99.499)
    assert status == 201 and len(plan["steps"]) == 999, status
    path = f"/plans/{plan['id']}"
    ok("POST", f"{path}/approve")
    other_resin, silicone = stand_in("cast", 0.002, 1_000_000), stand_in("mold", 0.001, 1_000_000)
    for number, used in [(1, other_resin), (2, silicone)]:
        began = time.monotonic()
        revised = ok("POST", f"{path}/steps/{number}", {"name": "Copy", "material_id": used})
        print(f"a substitute at step {number} of 999: {time.monotonic() - began:.2f} s")
        assert all(round((before["size_mm"] - after["size_mm"]) * 1000) == number
                   for before, after in zip(plan["steps"][number - 1:], revised["steps"][number - 1:]))
    assert (revised["size_mm"], revised["minutes"]) == (99.498, plan["minutes"] - 840 + 2_000_000)
    status, answer = call("POST", f"{path}/steps/3", {"name": "Copy", "material_id": other_resin})
    assert (status, answer["code"]) == (409, "wrong_size") and ok("GET", path) == revised
    ok("POST", f"{path}/cancel")


with running(copies=2):
    basics = material("mold", 0, 600), material("cast", 0.001, 240)
    substitutes_in_the_longest_plan(*basics)
