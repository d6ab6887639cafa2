"""Helpers for scripts that run two copies of the built server on one database."""
import contextlib
import http.client
import json
import os
import secrets
import subprocess
import time

PORTS = [int(os.environ["PORT"]), int(os.environ["PORT"]) + 1]
TOKEN = secrets.token_hex(16)


def call(method, path, body=None, copy=0):
    connection = http.client.HTTPConnection("127.0.0.1", PORTS[copy], timeout=60)
    headers = {"Authorization": f"Bearer {TOKEN}", "Content-Type": "application/json"}
    connection.request(method, path, None if body is None else json.dumps(body), headers)
    reply = connection.getresponse()
    answer = reply.status, json.loads(reply.read())
    connection.close()
    return answer


def ok(method, path, body=None):
    status, answer = call(method, path, body)
    assert status < 300, (path, status, answer)
    return answer


def wait_until_up(copy):
    for _ in range(600):
        try:
            return call("GET", "/materials", copy=copy)
        except OSError:
            time.sleep(0.1)
    raise SystemExit("the server didn't start")


def material(makes, shrinkage, minutes):
    body = {"name": f"{shrinkage}% {minutes}".ljust(200, "\N{JAPANESE GOBLIN}"), "makes": makes,
            "shrinkage_percent": shrinkage, "minutes": minutes}
    return ok("POST", "/materials", body | ({"uses": 1_000_000} if makes == "mold" else {}))["id"]


def take(parent, products, material_id):
    return ok("POST", f"/pieces/{parent}/{products}", {"name": "Mask", "material_id": material_id})["id"]


def torn_cast(mold, material_id):
    mask = take(mold, "casts", material_id)
    ok("PATCH", f"/pieces/{mask}", {"condition": "damaged"})
    return mask


def new_mold(size, material_id):
    return take(ok("POST", "/sculptures", {"name": "Goblin", "size_mm": size})["id"], "molds", material_id)


def clash(parent, material_id, copy=0):
    body = {"parent_material_id": parent, "material_id": material_id, "reason": "\N{JAPANESE GOBLIN}" * 200}
    status, answer = call("POST", "/clashes", body, copy)
    assert status == 201, (status, answer)
    return answer


def ask(piece, **wanted):
    began = time.monotonic()
    status, answer = call("POST", f"/pieces/{piece}/plans", wanted)
    print(f"{wanted}: {status} in {time.monotonic() - began:.2f} s")
    return status, answer


@contextlib.contextmanager
def two_copies():
    log = open("servers.log", "w")
    servers = [
        subprocess.Popen([os.environ["PROGRAM"]], stderr=log, stdout=log,
                         env=os.environ | {"PORT": str(port), "ADMIN_TOKEN": TOKEN})
        for port in PORTS
    ]
    try:
        for copy in range(2):
            wait_until_up(copy)
        yield
    except BaseException:
        print("".join(open("servers.log").readlines()[-20:]))
        raise
    finally:
        for server in servers:
            server.terminate()
            server.wait()
