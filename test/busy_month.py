#!/usr/bin/env python3
"""Allocates, reopens, tops up and closes a month of the largest size, while others go on working."""
import threading
from concurrent.futures import ThreadPoolExecutor

from service import (
    add_agencies, ask, at_once, call, donate_every_size, enter_stock, open_month, running,
)

MONTH, NEXT_MONTH = "2025-01", "2025-02"


def act_during(action, chores):
    """Each chore is repeated until the director's action is done. Every call has to succeed."""
    is_done = threading.Event()

    def repeat(chore):
        while not is_done.wait(0.05):
            chore()

    with ThreadPoolExecutor(len(chores)) as pool:
        workers = [pool.submit(repeat, chore) for chore in chores]
        try:
            call("POST", f"/months/{MONTH}/{action}")
        finally:
            is_done.set()
        for worker in workers:
            worker.result()


def main():
    with running():
        agencies = add_agencies()
        donate_every_size()
        for month in MONTH, NEXT_MONTH:
            open_month(month)
        at_once(lambda agency: ask(MONTH, agency, 100), agencies)

        chores = [
            lambda: enter_stock("5", 1),
            lambda: enter_stock("6", -1),
            lambda: ask(NEXT_MONTH, agencies[0], 100),
            lambda: call("PUT", f"/agencies/{agencies[0]}", {"name": "0", "neighborhood": "Osborn"}),
            lambda: call("POST", "/accounts", {"name": "vi", "role": "volunteer"}),
            lambda: call("GET", "/stock"),
        ]
        for action in "allocate", "reopen", "allocate", "top-up", "close":
            act_during(action, chores)


main()
