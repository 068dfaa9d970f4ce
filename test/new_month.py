#!/usr/bin/env python3
"""Tops up every line of the largest month and changes some of its requests, before Postgres has any
statistics about that month."""
import os
import shutil
import subprocess
from pathlib import Path

from service import (
    AGENCIES, MAX_PACKS, SIZES, add_agencies, ask, at_once, call, donate_every_size, open_month,
    running, slowest,
)


def run_sql(statement):
    subprocess.run(["psql", "-q", "-c", statement, os.environ["DATABASE_URL"]], check=True)


def allocate(month, agencies):
    open_month(month)
    at_once(lambda agency: ask(month, agency, MAX_PACKS), agencies)
    donate_every_size()
    call("POST", f"/months/{month}/allocate")


def lower_request(month, agency):
    base = f"/months/{month}/agencies/{agency}"
    before = call("GET", f"{base}/allocation")
    ask(month, agency, MAX_PACKS - 1, key=base)
    assert call("GET", f"{base}/allocation") == {
        **before,
        "awards": [{**award, "requested": MAX_PACKS - 1} for award in before["awards"]],
        "unmet": [{**need, "packs": need["packs"] - 1} for need in before["unmet"]],
    }


def main():
    if not shutil.which("psql"):
        Path(os.environ["SKIP_FILE"]).write_text("it needs psql")
        return

    with running():
        agencies = add_agencies()
        allocate("2025-01", agencies[:100])
        call("POST", "/months/2025-01/close")
        run_sql("analyze award, request_line")
        for table in "award", "request_line":
            run_sql(f"alter table {table} set (autovacuum_enabled = false)")

        allocate("2025-02", agencies)
        donate_every_size()
        assert len(call("POST", "/months/2025-02/top-up")["added"]) == AGENCIES * len(SIZES)

        # The two take about as long. Comparing every award with every line took 16 times as long.
        assert slowest["POST top-up"] < 8 * slowest["POST allocate"]

        at_once(lambda agency: lower_request("2025-02", agency), agencies[96:104])


main()
