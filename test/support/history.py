"""Gives each supplier a letter for every quarter, and opens the analysts' screens."""
import datetime

from .crowd import PART_COUNT, worklist
from .timing import measured

YEAR = 3027  # It stands for 2027, and is never in the past.
QUARTERS = [("01-01", "03-31"), ("04-01", "06-30"), ("07-01", "09-30"), ("10-01", "12-31")]
SCOPES = ["deciding", "everything", "suppliers"]


def is_late(crowd, part):
    """The first third of the suppliers send no letter for the second quarter of YEAR."""
    return part % crowd.suppliers < crowd.suppliers // 3


def add_letters(crowd, ana, year):
    for first, last in QUARTERS:
        for supplier in range(crowd.suppliers):
            if (year, first) == (YEAR, "04-01") and is_late(crowd, supplier):
                continue
            rows = [crowd.row(part) for part in range(supplier, crowd.parts, crowd.suppliers)]
            dates = {"valid_from": f"{year}-{first}", "expires": f"{year}-{last}"}
            lines = [
                {"number": i + 2, "part_number": row["number"], "country": "US"}
                for i, row in enumerate(rows)
            ]
            ana.call("letters/record", heading={"supplier": rows[0]["supplier"]} | dates, lines=lines)


def spread(first, last):
    """Every day between two dates, in an order that puts neighbors in different quarters."""
    start, end = datetime.date.fromisoformat(first), datetime.date.fromisoformat(last)
    days = [start + datetime.timedelta(i) for i in range((end - start).days + 1)]
    return [str(day) for day in sorted(days, key=lambda it: (it.day, it))]


def ship_on(ana, days):
    """The assemblies take turns through these days."""
    for i, summary in enumerate(ana.call("reports/all")):
        was = summary["details"]
        change = {"was": was, "now": was | {"ships_on": days[i % len(days)]}}
        ana.call("assemblies/update", id=summary["id"], change=change)


def check_screens(crowd, ana):
    """The parts all cost the same, so an assembly passes unless over a quarter of them are late."""
    summaries, owed = measured(ana, "reports/all"), {scope: set() for scope in SCOPES}
    assert len(summaries) == crowd.assemblies
    for i, summary in enumerate(summaries):
        parts = [(i * PART_COUNT + j) % crowd.parts for j in range(PART_COUNT)]
        is_in_gap = f"{YEAR}-04-01" <= summary["details"]["ships_on"] <= f"{YEAR}-06-30"
        late = [part for part in parts if is_in_gap and is_late(crowd, part)]
        shortfall = max(len(late) - PART_COUNT // 4, 0)
        assert summary["verdict"] == ("unproven" if shortfall else "passes")
        assert summary["fewest_count"] == shortfall
        assert summary == ana.call("reports/one", id=summary["id"])["summary"]
        owed["deciding"].update(late[:shortfall])
        owed["everything"].update(late)
        owed["suppliers"].update(crowd.by_fewest_suppliers(late, shortfall))

    for scope in SCOPES:
        assert worklist(ana, scope)["part_count"] == len(owed[scope]), scope
