"""Starts and calls the built server, for the scripts in this folder."""
import http.client
import json
import os
import subprocess
import time
from collections import defaultdict
from concurrent.futures import ThreadPoolExecutor
from contextlib import contextmanager

AGENCIES = 2_000
SIZES = ["newborn", "1", "2", "3", "4", "5", "6", "7"]
MAX_PACKS = 100_000
MAX_ENTRY = 1_000_000
TOKEN = "a long token for this script"
slowest = defaultdict(float)


def call(method, path, body=None, key=None):
    started = time.monotonic()
    connection = http.client.HTTPConnection("127.0.0.1", int(os.environ["PORT"]), timeout=60)
    headers = {"Authorization": f"Bearer {TOKEN}", "Content-Type": "application/json"}
    if key:
        headers["Idempotency-Key"] = key
    connection.request(method, path, body and json.dumps(body), headers)
    reply = connection.getresponse()
    text = reply.read()
    connection.close()
    assert reply.status in (200, 201), (method, path, reply.status, text)
    route = f"{method} {path.split('?')[0].split('/')[-1]}"
    slowest[route] = max(slowest[route], time.monotonic() - started)
    return json.loads(text)


def all_pages(path):
    page = call("GET", path)
    yield from page["items"]
    while page.get("next"):
        page = call("GET", f"{path}?after={page['next']}")
        yield from page["items"]


def at_once(action, items):
    with ThreadPoolExecutor(8) as pool:
        list(pool.map(action, items))


def add_agencies(name=str, neighborhood=lambda _: "Delray"):
    """Adds as many as the service allows, each named from its number. Returns their ids."""
    return [
        call("POST", "/agencies", {"name": name(n), "neighborhood": neighborhood(n)})["id"]
        for n in range(AGENCIES)
    ]


def enter_stock(size, packs=MAX_ENTRY):
    call("POST", "/stock/entries", {"size": size, "packs": packs})


def donate_every_size():
    for size in SIZES:
        enter_stock(size)


def open_month(month):
    call("POST", "/months", {"month": month})


def ask(month, agency, packs, substitute="either", key=None):
    """Sets the agency's request to this many packs of every size."""
    lines = [{"size": size, "packs": packs, "substitute": substitute} for size in SIZES]
    call("PUT", f"/months/{month}/agencies/{agency}/request", {"lines": lines}, key)


def wait_until_up(server):
    for _ in range(600):
        assert server.poll() is None, "the server stopped"
        try:
            return call("GET", "/me")
        except ConnectionError:
            time.sleep(0.1)
    raise TimeoutError("the server didn't start")


@contextmanager
def running():
    server = subprocess.Popen([os.environ["PROGRAM"]], env={**os.environ, "ADMIN_TOKEN": TOKEN})
    try:
        wait_until_up(server)
        yield
    finally:
        server.terminate()
        server.wait()
        for route, seconds in slowest.items():
            print(f"{seconds:6.2f} s  {route}")
