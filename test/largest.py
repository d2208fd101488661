#!/usr/bin/env python3
"""Runs the largest assembly that the app allows through the built server.

It has 500 parts with the longest names and the highest costs. Their statements are then renewed many
times, and each expires on a different day, which is the most work for a report.
"""
import datetime

from support import portal
from support.timing import best_times

PART_COUNT = 500
RENEWAL_COUNT = 11  # as with a statement for each month of a year


def day(offset):
    return str(datetime.date(2999, 1, 1) + datetime.timedelta(offset))


def add_largest(ana, team_id, region_id):
    rows = [
        {
            "number": f"{i:車>40}",
            "description": "車" * 120,
            "supplier": "車" * 80,
            "quantity": 10_000,
            "unit_cost": 10_000_000,
        }
        for i in range(PART_COUNT)
    ]
    details = {"name": "Car", "ships_on": day(0)}
    car = ana.call("assemblies/add", team_id=team_id, details=details)
    ana.call("part_lists/merge", seen={"id": car, "revision": 1}, rows=rows)
    target = {"region_id": region_id, "percent": 1}
    ana.call("targets/set", id=car, change={"was": None, "now": target})
    return car, rows


def record_all(ana, rows, renewal):
    for i, row in enumerate(rows):
        last = renewal * PART_COUNT + i
        part = {"supplier": row["supplier"], "part_number": row["number"]}
        dates = {"valid_from": day(max(last - PART_COUNT + 1, 0)), "expires": day(last)}
        ana.call("statements/record", declared=part | dates | {"country": "US"})


def time_reads(ana, car):
    reads = {
        "the overview": ("reports/all", {}),
        "the report": ("reports/one", {"id": car}),
        "the worklist": ("owed/worklist", {"scope": "everything", "search": "", "page": 1}),
        "the register": ("register/list", {"query": {"sort": "supplier"}}),
    }
    return best_times(ana, reads, repeat=3)


def check(ana, team_id):
    region_id = ana.call("regions/add", region={"name": "Home", "countries": ["US"]})
    car, rows = add_largest(ana, team_id, region_id)
    assert ana.call("reports/all")[0]["fewest_count"] == 5
    worklist = ana.call("owed/worklist", scope="everything", search="", page=1)
    assert worklist["part_count"] == PART_COUNT

    record_all(ana, rows, renewal=0)
    report = ana.call("reports/one", id=car)
    assert int(report["summary"]["split"]["local"]) == PART_COUNT * 10**15
    assert report["passes_through"] == day(PART_COUNT - 5)

    before = time_reads(ana, car)
    for renewal in range(1, RENEWAL_COUNT + 1):
        record_all(ana, rows, renewal)

    # Statements pile up for good, so no read may slow down faster than they do. The factor of 3
    # allows for sorting and for a busy machine.
    for screen, seconds in time_reads(ana, car).items():
        growth = seconds / before[screen]
        assert growth < 3 * (RENEWAL_COUNT + 1), f"{screen} took {growth:.0f} times as long"
        assert seconds < 3, f"{screen} took {seconds:.1f} s"

    report = ana.call("reports/one", id=car)
    assert report["passes_through"] == day((RENEWAL_COUNT + 1) * PART_COUNT - 5)


if __name__ == "__main__":
    with portal.serving() as (admin, ana):
        check(ana, portal.add_team(admin, "Body"))
