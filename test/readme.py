#!/usr/bin/env python3
"""Runs README.md's examples in order, and checks the replies that their comments describe."""
import json
import os
import subprocess
from pathlib import Path

PROJECT = Path(__file__).resolve().parent.parent


def run_examples():
    """Returns the last reply to each call. Every call has to succeed."""
    Path("kit").symlink_to(PROJECT / "kit")
    Path("tmp").mkdir()
    Path("tmp/main").symlink_to(os.environ["PROGRAM"])

    lines = (PROJECT / "README.md").read_text().splitlines()
    commands = [line.strip() for line in lines if line.startswith("    ")]
    script = "\n".join(["trap 'kill $!; wait' EXIT", *commands])
    printed = subprocess.run(["bash", "-e", "-c", script], stdout=subprocess.PIPE, text=True, check=True)

    calls = [" ".join(command.split()[1:3]) for command in commands if command.startswith("api ")]
    return dict(zip(calls, printed.stdout.splitlines()[-len(calls):]))


def main():
    replies = run_examples()

    allocation = json.loads(replies["GET /months/2027-01/agencies/1/allocation"])
    assert [(award["exact"], award["larger"]) for award in allocation["awards"]] == [(12, 3)]
    assert allocation["unmet"] == [{"size": "5", "packs": 5}]
    assert replies["POST /months/2027-01/top-up"] == '{"added":[{"agency_id":1,"size":"6","packs":2}]}'
    items = json.loads(replies["GET /shopping-list"])["items"]
    assert [(item["size"], item["to_buy"]) for item in items] == [("5", 4)]
    assert replies["POST /months/2027-02/top-up"] == '{"added":[{"agency_id":2,"size":"4","packs":8}]}'


main()
