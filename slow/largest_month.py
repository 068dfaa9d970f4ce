#!/usr/bin/env python3
"""Runs two months through the built server, with as many agencies as it allows, each asking for
nearly as much as it may of every size. The rules are checked against what the API replies.

It takes over a minute, so the gate doesn't run it. After `stet build`, run it on an empty database:

    DATA=$(mktemp -d) PORT=8099 PROGRAM=tmp/main kit/bin/with-database slow/largest_month.py
"""
import sys
from collections import Counter, defaultdict
from pathlib import Path

sys.path.insert(0, str(Path(__file__).resolve().parent.parent / "test"))
from service import (
    MAX_ENTRY, MAX_PACKS, SIZES, add_agencies, all_pages, ask, at_once, call, donate_every_size,
    enter_stock, open_month, running,
)

SUBSTITUTES = ["neither", "larger", "smaller", "either"]
FITS = [("exact", 0), ("larger", 1), ("smaller", -1)]


def packs_asked(agency):
    return MAX_PACKS - agency % 3


def substitute(agency):
    return SUBSTITUTES[agency % 4]


def check_awards(awards, stock, carried):
    """Returns the packs of each size that they hand out."""
    handed_out, alike = Counter(), defaultdict(list)
    for award in awards:
        agency, at = award["agency_id"], SIZES.index(award["size"])
        assert total(award) <= award["requested"] == packs_asked(agency)
        assert award["past_shortfall"] == sum(carried[agency, size] for size in SIZES)
        for fit, step in FITS:
            if award[fit]:
                assert fit == "exact" or substitute(agency) in (fit, "either")
                handed_out[SIZES[at + step]] += award[fit]
        kind = (award["size"], award["requested"], substitute(agency))
        alike[kind].append((award["past_shortfall"], total(award)))

    for group in alike.values():
        totals = [packs for _, packs in sorted(group)]
        assert totals == sorted(totals), "an agency that was shorted more got less"

    # Every size is scarce once substitutes are counted, so all of it goes.
    assert handed_out == Counter({shelf["size"]: shelf["on_hand"] for shelf in stock})
    return handed_out


def total(award):
    return award["exact"] + award["larger"] + award["smaller"]


def lose_everything(base):
    """Voids an agency's pickups, and then loses all of its packs. Returns those, by size."""
    pickups = list(all_pages(f"{base}/pickups"))
    at_once(lambda pickup: call("POST", f"{base}/pickups/{pickup['id']}/void"), pickups)
    reservations = call("GET", f"{base}/allocation")["reservations"]
    lines = [{"size": each["size"], "packs": each["allocated"]} for each in reservations]
    reply = call("POST", f"{base}/losses", {"lines": lines, "note": "é" * 500})
    return Counter({each["size"]: each["lost"] for each in reply["reservations"]})


def give_back(base):
    """Gives back a pack of every size, twice under one key."""
    before = call("GET", f"{base}/allocation")
    request = {"lines": [{"size": size, "packs": 1} for size in SIZES]}
    for _ in range(2):
        call("POST", f"{base}/release", request, key=base)
    assert call("GET", f"{base}/allocation") == {
        **before,
        "reservations": [
            {**each, "returned": 1, "waiting": each["waiting"] - 1} for each in before["reservations"]
        ],
    }


def top_up(base, released, unmet):
    """Donates a large entry of each size, shares it out, and takes what was added off `unmet`."""
    at_once(lambda agency: call("POST", f"{base}/agencies/{agency}/release"), released)
    donate_every_size()
    available = {shelf["size"]: shelf["available"] for shelf in call("GET", "/stock")["sizes"]}
    earlier = list(all_pages(f"{base}/awards"))

    added = call("POST", f"{base}/top-up", key=base)["added"]
    assert call("POST", f"{base}/top-up", key=base)["added"] == added
    assert call("POST", f"{base}/top-up")["added"] == []

    gained = Counter()
    for before, after in zip(earlier, all_pages(f"{base}/awards")):
        agency, at = after["agency_id"], SIZES.index(after["size"])
        assert total(after) - after["lost"] <= packs_asked(agency)
        unmet[agency, after["size"]] -= total(after) - total(before)
        for fit, step in FITS:
            if after[fit] != before[fit]:
                assert after[fit] > before[fit] and agency not in released
                assert fit == "exact" or substitute(agency) in (fit, "either")
                gained[agency, at + step] += after[fit] - before[fit]

    assert added == [
        {"agency_id": agency, "size": SIZES[at], "packs": packs}
        for (agency, at), packs in sorted(gained.items())
    ]
    for size in SIZES:
        assert sum(each["packs"] for each in added if each["size"] == size) == available[size]


def run_month(month, agencies, carried):
    """Returns the need that's left, by agency and size."""
    base = f"/months/{month}"

    def collect(agency):
        lines = [{"size": size, "packs": 1} for size in SIZES]
        if agency % 2:
            lines.reverse()
        call("POST", f"{base}/agencies/{agency}/pickups", {"lines": lines})

    open_month(month)
    at_once(lambda agency: ask(month, agency, packs_asked(agency), substitute(agency)), agencies)
    stock = call("GET", "/stock")["sizes"]
    call("POST", f"{base}/allocate")
    call("POST", f"{base}/reopen")
    call("POST", f"{base}/allocate")

    awards = list(all_pages(f"{base}/awards"))
    assert len(awards) == len(list(all_pages(f"{base}/requests"))) == len(agencies) * len(SIZES)
    reserved = Counter()
    for reservation in all_pages(f"{base}/reservations"):
        reserved[reservation["size"]] += reservation["waiting"]
    assert reserved == check_awards(awards, stock, carried)

    unmet = Counter(carried)
    for award in awards:
        key = (award["agency_id"], award["size"])
        unmet[key] = max(carried[key], award["requested"]) - total(award)
    report = call("GET", f"{base}/unmet-need")
    assert sum(each["packs"] for each in report["neighborhoods"]) == sum(unmet.values())
    items = call("GET", "/shopping-list")["items"]
    assert sum(item["to_buy"] for item in items) == sum(unmet.values())

    visitors = agencies[:40]
    at_once(collect, visitors)
    lost = Counter()
    for agency in visitors[:4]:
        lost += lose_everything(f"{base}/agencies/{agency}")
        for size in SIZES:
            unmet[agency, size] = packs_asked(agency)

    at_once(lambda agency: give_back(f"{base}/agencies/{agency}"), visitors[8:])
    top_up(base, visitors[3:8], unmet)

    call("POST", f"{base}/close")
    for before, after in zip(stock, call("GET", "/stock")["sizes"]):
        gone = len(visitors[4:]) + lost[before["size"]]
        assert after["available"] == after["on_hand"] == before["on_hand"] + MAX_ENTRY - gone
    for need in call("GET", f"{base}/unmet-need")["sizes"]:
        assert need["packs"] == sum(unmet[agency, need["size"]] for agency in agencies)
    return unmet


def main():
    with running():
        agencies = add_agencies(name=lambda n: f"{n:200}", neighborhood=lambda n: f"{n:é>200}")

        # Size 3 has more than is asked for, so that its neighbors get the rest.
        for size in SIZES + ["3"] * 210:
            enter_stock(size)

        # One agency in five sits out the first month, so that equal requests differ in shortfall.
        unmet = run_month("2025-01", [agency for agency in agencies if agency % 5], Counter())
        run_month("2025-02", agencies, unmet)


main()
