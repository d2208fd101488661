#!/usr/bin/env python3
"""A part's history doesn't slow the analysts' screens again for each assembly that lists it.

Two full teams list the same few parts. Their letters then go from one year's to six years', both
before and after the shipping dates. slow/renewals.py tries that with ten teams.
"""
from support import history, portal
from support.crowd import MAX_ASSEMBLIES, Crowd
from support.history import SCOPES, YEAR
from support.timing import best_times


def time_screens(ana):
    tabs = {it: ("owed/worklist", {"scope": it, "search": "", "page": 1}) for it in SCOPES}
    return best_times(ana, {"overview": ("reports/all", {})} | tabs, repeat=9)


crowd = Crowd(2 * MAX_ASSEMBLIES, parts=600, suppliers=12)
with portal.serving() as (admin, ana):
    crowd.add_to(admin, ana)
    history.ship_on(ana, history.spread(f"{YEAR}-03-01", f"{YEAR}-12-31"))
    history.add_letters(crowd, ana, YEAR)
    at_first = time_screens(ana)
    for offset in [-3, -2, -1, 1, 2]:
        history.add_letters(crowd, ana, YEAR + offset)

    history.check_screens(crowd, ana)
    for screen, seconds in time_screens(ana).items():
        growth = seconds / at_first[screen]
        print(f"{screen} takes {growth:.1f} times as long with six times the statements")
        assert growth < 3, screen
