#!/usr/bin/env python3
"""Stops the built server, gently and then by force, and starts it again with a plan half done."""
import http.client
import signal
import threading

from studio import call, ok, running


def refusal(method, path, body=None, **options):
    status, answer = call(method, path, body, **options)
    return answer["code"] if status == 409 else status


def everything(plan):
    return [ok("GET", path) for path in ["/materials", "/pieces", "/accounts", plan]]


def approve_a_long_plan():
    """Each mold has one use, and each cast is a tenth smaller, so this takes ten of each."""
    ok("POST", "/materials",
       {"name": "Plaster", "makes": "mold", "shrinkage_percent": 0, "minutes": 600, "uses": 1})
    ok("POST", "/materials", {"name": "Foam", "makes": "cast", "shrinkage_percent": 10, "minutes": 240})
    ok("POST", "/sculptures", {"name": "Goblin", "size_mm": 300})
    ok("POST", "/pieces/1/molds", {"name": "Mold", "material_id": 1})
    ok("POST", "/pieces/2/casts", {"name": "Mask", "material_id": 2})
    ok("PATCH", "/pieces/3", {"condition": "damaged"})
    plan = ok("POST", "/pieces/3/plans", {"tolerance_percent": 0.1, "size_mm": 104.6})
    assert len(plan["steps"]) == 20, plan
    ok("POST", f"/plans/{plan['id']}/approve")
    return f"/plans/{plan['id']}"


def a_restart_loses_nothing(server, plan, ann, number, how):
    step = f"{plan}/steps/{number}"
    done = ok("POST", step, {"name": "Copy"}, token=ann, key=f"step-{number}")
    before = everything(plan)
    server.stop(how)
    server.start()

    # The step isn't done again, and its piece is still kept for the plan.
    assert ok("POST", step, {"name": "Copy"}, token=ann, key=f"step-{number}") == done
    assert refusal("POST", step, {"name": "Copy"}, token=ann) == "out_of_order"
    products, material = ("casts", 2) if number % 2 else ("molds", 1)
    other_work = {"name": "Other work", "material_id": material}
    assert refusal("POST", f"/pieces/{done['held_id']}/{products}", other_work, token=ann) == "reserved"
    assert refusal("POST", f"{plan}/cancel", token=ann) == 403
    assert everything(plan) == before


def a_step_that_is_cut_off_is_done_once(server, plan, ann, number, delay):
    def send():
        return call("POST", f"{plan}/steps/{number}", {"name": "Copy"}, token=ann, key=f"step-{number}")

    killer = threading.Timer(delay, server.stop, [signal.SIGKILL])
    killer.start()
    try:
        first = send()
    except (OSError, http.client.HTTPException):
        first = None
    finally:
        killer.join()
    server.start()

    status, done = send()
    assert status == 200 and first in (None, (status, done)), (first, status, done)
    assert len(ok("GET", "/pieces")["items"]) == 3 + number


with running(copies=1) as [server]:
    plan = approve_a_long_plan()
    account = ok("POST", "/accounts", {"name": "Ann", "role": "technician"})["id"]
    ann = ok("POST", f"/accounts/{account}/token")["token"]

    for number, how in enumerate([signal.SIGTERM, signal.SIGKILL, signal.SIGKILL, signal.SIGTERM], 1):
        a_restart_loses_nothing(server, plan, ann, number, how)
    for number in range(5, 21):
        a_step_that_is_cut_off_is_done_once(server, plan, ann, number, delay=(number - 5) * 0.003)

    finished = ok("GET", plan)
    assert finished["status"] == "completed" and "held_id" not in finished, finished
    parent = finished["source_id"]
    for step in finished["steps"]:
        made = ok("GET", f"/pieces/{step['made_id']}")
        assert (made["parent_id"], made["size_mm"], made["reservations"]) == (parent, step["size_mm"], 0), made
        assert made.get("uses_left", 0) == 0, made
        parent = made["id"]
