"""Helpers for scripts that run copies of the built server on one database."""
import contextlib
import http.client
import json
import os
import secrets
import signal
import subprocess
import time

FIRST_PORT = int(os.environ["PORT"])
TOKEN = secrets.token_hex(16)
LOG = "servers.log"


class Server:
    """Copies are numbered from 0, and each has its own port."""

    def __init__(self, copy):
        self.copy = copy
        self.process = None

    def launch(self):
        settings = {"PORT": str(FIRST_PORT + self.copy), "ADMIN_TOKEN": TOKEN}
        with open(LOG, "a") as log:
            self.process = subprocess.Popen([os.environ["PROGRAM"]], stderr=log, stdout=log,
                                            env=os.environ | settings)

    def wait_until_up(self):
        for _ in range(3000):
            try:
                return ok("GET", "/materials", copy=self.copy)
            except OSError:
                time.sleep(0.02)
        raise SystemExit("the server didn't start")

    def start(self):
        self.launch()
        self.wait_until_up()

    def stop(self, how):
        if self.process:
            self.process.send_signal(how)
            self.process.wait()


@contextlib.contextmanager
def running(copies):
    """Starts this many copies at once, and shows the end of their log if the script fails."""
    servers = [Server(copy) for copy in range(copies)]
    try:
        for server in servers:
            server.launch()
        for server in servers:
            server.wait_until_up()
        yield servers
    except BaseException:
        print("".join(open(LOG).readlines()[-20:]))
        raise
    finally:
        for server in servers:
            server.stop(signal.SIGTERM)


def call(method, path, body=None, copy=0, token=TOKEN, key=None):
    connection = http.client.HTTPConnection("127.0.0.1", FIRST_PORT + copy, timeout=60)
    headers = {"Authorization": f"Bearer {token}", "Content-Type": "application/json"}
    if key:
        headers["Idempotency-Key"] = key
    try:
        connection.request(method, path, None if body is None else json.dumps(body), headers)
        reply = connection.getresponse()
        return reply.status, json.loads(reply.read())
    finally:
        connection.close()


def ok(method, path, body=None, **options):
    status, answer = call(method, path, body, **options)
    assert status < 300, (path, status, answer)
    return answer


def material(makes, shrinkage, minutes):
    body = {"name": f"{shrinkage}% {minutes}".ljust(200, "\N{JAPANESE GOBLIN}"), "makes": makes,
            "shrinkage_percent": shrinkage, "minutes": minutes}
    return ok("POST", "/materials", body | ({"uses": 1_000_000} if makes == "mold" else {}))["id"]


def stand_in(makes, shrinkage, minutes):
    """It's out of stock, so that no search chooses it."""
    return ok("PATCH", f"/materials/{material(makes, shrinkage, minutes)}", {"in_stock": False})["id"]


def take(parent, products, material_id):
    return ok("POST", f"/pieces/{parent}/{products}", {"name": "Mask", "material_id": material_id})["id"]


def torn_cast(mold, material_id):
    mask = take(mold, "casts", material_id)
    ok("PATCH", f"/pieces/{mask}", {"condition": "damaged"})
    return mask


def new_mold(size, material_id):
    return take(ok("POST", "/sculptures", {"name": "Goblin", "size_mm": size})["id"], "molds", material_id)


def clash(parent, material_id, copy=0):
    body = {"parent_material_id": parent, "material_id": material_id, "reason": "\N{JAPANESE GOBLIN}" * 200}
    status, answer = call("POST", "/clashes", body, copy)
    assert status == 201, (status, answer)
    return answer


def ask(piece, **wanted):
    began = time.monotonic()
    status, answer = call("POST", f"/pieces/{piece}/plans", wanted)
    print(f"{wanted}: {status} in {time.monotonic() - began:.2f} s")
    return status, answer
