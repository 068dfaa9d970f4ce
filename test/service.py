"""Starts and calls the built server, for the scripts in this folder."""
import http.client
import json
import os
import subprocess
import time
from collections import defaultdict
from concurrent.futures import ThreadPoolExecutor
from contextlib import contextmanager

AGENCIES = 2_000
SIZES = ["newborn", "1", "2", "3", "4", "5", "6", "7"]
TOKEN = "a long token for this script"
slowest = defaultdict(float)


def call(method, path, body=None, key=None):
    started = time.monotonic()
    connection = http.client.HTTPConnection("127.0.0.1", int(os.environ["PORT"]), timeout=60)
    headers = {"Authorization": f"Bearer {TOKEN}", "Content-Type": "application/json"}
    if key:
        headers["Idempotency-Key"] = key
    connection.request(method, path, body and json.dumps(body), headers)
    reply = connection.getresponse()
    text = reply.read()
    connection.close()
    assert reply.status in (200, 201), (method, path, reply.status, text)
    route = f"{method} {path.split('?')[0].split('/')[-1]}"
    slowest[route] = max(slowest[route], time.monotonic() - started)
    return json.loads(text)


def all_pages(path):
    page = call("GET", path)
    yield from page["items"]
    while page.get("next"):
        page = call("GET", f"{path}?after={page['next']}")
        yield from page["items"]


def at_once(action, items):
    with ThreadPoolExecutor(8) as pool:
        list(pool.map(action, items))


def wait_until_up(server):
    for _ in range(600):
        assert server.poll() is None, "the server stopped"
        try:
            return call("GET", "/me")
        except ConnectionError:
            time.sleep(0.1)
    raise TimeoutError("the server didn't start")


@contextmanager
def running():
    server = subprocess.Popen([os.environ["PROGRAM"]], env={**os.environ, "ADMIN_TOKEN": TOKEN})
    try:
        wait_until_up(server)
        yield
    finally:
        server.terminate()
        server.wait()
        for route, seconds in slowest.items():
            print(f"{seconds:6.2f} s  {route}")
