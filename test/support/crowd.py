"""Fills the server with teams that keep all that they may, and opens the analysts' screens."""
import collections
import dataclasses

from . import portal
from .names import padded
from .timing import measured

MAX_ASSEMBLIES = 200  # for each team
PART_COUNT = 500  # for each assembly


@dataclasses.dataclass
class Crowd:
    """The assemblies take turns through `parts` different parts, which `suppliers` share evenly."""

    assemblies: int
    parts: int
    suppliers: int
    padding: str = ""  # fills each name to its full length

    def padded(self, text, length):
        return padded(text, length, self.padding)

    def row(self, part):
        return {
            "number": self.padded(f"P{part}.", 40),
            "description": self.padded("Part", 120),
            "supplier": self.padded(f"S{part % self.suppliers}.", 80),
            "unit_cost": 1,
        }

    def by_fewest_suppliers(self, owed_parts, shortfall):
        """The parts all cost the same, so the suppliers with the most lead, until that's enough."""
        owed, picked = collections.defaultdict(list), []
        for part in owed_parts:
            owed[part % self.suppliers].append(part)
        for parts in sorted(owed.values(), key=len, reverse=True):
            if len(picked) < shortfall:
                picked += parts
        return picked

    def of_fewest_suppliers(self):
        found = set()
        for i in range(self.assemblies):
            parts = [(i * PART_COUNT + j) % self.parts for j in range(PART_COUNT)]
            found.update(self.by_fewest_suppliers(parts, 375))
        return found

    def add_to(self, admin, ana):
        region_id = ana.call("regions/add", region={"name": "Home", "countries": ["US"]})
        target = {"was": None, "now": {"region_id": region_id, "percent": 75}}
        for i in range(self.assemblies):
            if i % MAX_ASSEMBLIES == 0:
                team_id = portal.add_team(admin, f"Team {i}")
            details = {"name": self.padded(f"A{i}.", 80), "ships_on": f"{3000 + i}-01-01"}
            id = ana.call("assemblies/add", team_id=team_id, details=details)
            rows = [self.row((i * PART_COUNT + j) % self.parts) for j in range(PART_COUNT)]
            ana.call("part_lists/merge", seen={"id": id, "revision": 1}, rows=rows)
            ana.call("targets/set", id=id, change=target)


def worklist(ana, scope="everything", search="", page=1):
    return measured(ana, "owed/worklist", scope=scope, search=search, page=page)


def check_screens(crowd, ana):
    summaries = measured(ana, "reports/all")
    assert [it["fewest_count"] for it in summaries] == [375] * crowd.assemblies

    owed = worklist(ana)
    assert (owed["part_count"], owed["debtor_count"]) == (crowd.parts, crowd.suppliers)
    final_part = worklist(ana, page=owed["page_count"])["debtors"][-1]["parts"][-1]
    last = crowd.row(crowd.parts - 1)
    assert final_part["number"] == last["number"]

    # The parts all cost the same, so each assembly's fewest are the first 375 that it lists.
    deciding = {
        (i * PART_COUNT + j) % crowd.parts for i in range(len(summaries)) for j in range(375)
    }
    assert worklist(ana, "deciding")["part_count"] == len(deciding)

    assert worklist(ana, "suppliers")["part_count"] == len(crowd.of_fewest_suppliers())

    [found] = worklist(ana, search=last["number"])["debtors"]
    assert [part["number"] for part in found["parts"]] == [last["number"]]

    # The typos are in no assembly, so all of them are searched.
    typos = [crowd.padded(f"T{i}.", 40) for i in range(999)]
    numbers = [last["number"]] + typos
    assert measured(ana, "letters/unlisted", supplier=last["supplier"], numbers=numbers) == typos

    assert len(measured(ana, "part_lists/suppliers", search="")) == min(crowd.suppliers, 50)
    assert measured(ana, "part_lists/suppliers", search=last["supplier"]) == [last["supplier"]]


def check(crowd):
    print(ascii(crowd), flush=True)
    with portal.serving() as (admin, ana):
        crowd.add_to(admin, ana)
        check_screens(crowd, ana)
