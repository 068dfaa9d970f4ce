#!/usr/bin/env python3
"""Tops up every line of the largest month and changes some of its requests, before Postgres has any
statistics about that month."""
import os
import shutil
import subprocess
from pathlib import Path

from service import AGENCIES, SIZES, at_once, call, running, slowest


def run_sql(statement):
    subprocess.run(["psql", "-q", "-c", statement, os.environ["DATABASE_URL"]], check=True)


def donate():
    for size in SIZES:
        call("POST", "/stock/entries", {"size": size, "packs": 1_000_000})


def allocate(month, agencies):
    request = {"lines": [{"size": size, "packs": 100_000, "substitute": "either"} for size in SIZES]}
    call("POST", "/months", {"month": month})
    at_once(lambda agency: call("PUT", f"/months/{month}/agencies/{agency}/request", request), agencies)
    donate()
    call("POST", f"/months/{month}/allocate")


def lower_request(month, agency):
    base = f"/months/{month}/agencies/{agency}"
    before = call("GET", f"{base}/allocation")
    lines = [{"size": size, "packs": 99_999, "substitute": "either"} for size in SIZES]
    call("PUT", f"{base}/request", {"lines": lines}, key=base)
    assert call("GET", f"{base}/allocation") == {
        **before,
        "awards": [{**award, "requested": 99_999} for award in before["awards"]],
        "unmet": [{**need, "packs": need["packs"] - 1} for need in before["unmet"]],
    }


def main():
    if not shutil.which("psql"):
        Path(os.environ["SKIP_FILE"]).write_text("it needs psql")
        return

    with running():
        agencies = [
            call("POST", "/agencies", {"name": f"{n}", "neighborhood": "Delray"})["id"]
            for n in range(AGENCIES)
        ]
        allocate("2025-01", agencies[:100])
        call("POST", "/months/2025-01/close")
        run_sql("analyze award, request_line")
        for table in "award", "request_line":
            run_sql(f"alter table {table} set (autovacuum_enabled = false)")

        allocate("2025-02", agencies)
        donate()
        assert len(call("POST", "/months/2025-02/top-up")["added"]) == AGENCIES * len(SIZES)

        # The two take about as long. Comparing every award with every line took 16 times as long.
        assert slowest["POST top-up"] < 8 * slowest["POST allocate"]

        at_once(lambda agency: lower_request("2025-02", agency), agencies[96:104])


main()
