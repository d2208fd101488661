#!/usr/bin/env python3
"""Carries a price as far as the limit allows, through the built server, and a byte further."""
from support import portal
from support.crowd import MAX_ASSEMBLIES, PART_COUNT, Crowd
from support.names import AWKWARD, WIDE
from support.timing import timed


def first_part(ana, id):
    return ana.call("reports/one", id=id)["parts"][0]["part"]


def edit_first(ana, export, id, **changes):
    part = first_part(ana, id)
    change = {"was": part["details"], "now": part["details"] | changes}
    return ana.call(export, id=id, part_id=part["id"], change=change)


def check_carried(ana, ids, unit_cost):
    count, seconds = timed(lambda: edit_first(ana, "prices/carry", ids[0], unit_cost=unit_cost))
    assert count == len(ids) - 1
    print(f"{seconds:.1f} s for {count} other assemblies", flush=True)
    totals = [int(it["split"]["total"]) for it in ana.call("reports/all")]
    assert totals == [(PART_COUNT - 1 + unit_cost) * 10_000] * len(ids)


def check_crowd(assemblies, padding):
    with portal.serving() as (admin, ana):
        Crowd(assemblies, PART_COUNT, PART_COUNT, padding).add_to(admin, ana)
        check_carried(ana, [it["id"] for it in ana.call("reports/all")], 2)


def add_half_megabyte(ana, team_id):
    """Each part has 468 bytes of names, as many again in its keys, and 64 of description."""
    part = {"supplier": WIDE * 80, "description": "x" * 64, "unit_cost": 1}
    rows = [part | {"number": f"{i:04}" + WIDE * 36} for i in range(PART_COUNT)]
    id = ana.call("assemblies/add", team_id=team_id, details={"name": "A", "ships_on": "3000-01-01"})
    ana.call("part_lists/merge", seen={"id": id, "revision": 1}, rows=rows)
    return id


def check_limit():
    with portal.serving() as (admin, ana):
        team_id = portal.add_team(admin, "Body")
        ids = [add_half_megabyte(ana, team_id) for _ in range(81)]
        check_carried(ana, ids, 2)

        edit_first(ana, "part_lists/update", ids[1], description="x" * 65)
        before = ana.call("reports/all")
        try:
            refusal = edit_first(ana, "prices/carry", ids[0], unit_cost=3)
        except AssertionError as error:
            refusal = error
        assert "too much to save at once, so nothing was saved" in str(refusal), refusal
        assert ana.call("reports/all") == before

        # One that already has the cost isn't saved, so it doesn't count toward the limit.
        edit_first(ana, "part_lists/update", ids[2], unit_cost=3)
        assert edit_first(ana, "prices/carry", ids[0], unit_cost=3) == 79


if __name__ == "__main__":
    check_crowd(MAX_ASSEMBLIES, "x")
    check_crowd(36, AWKWARD)
    check_limit()
