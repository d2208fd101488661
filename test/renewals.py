#!/usr/bin/env python3
"""A part's history doesn't slow the analysts' screens again for each assembly that lists it.

Two full teams list the same few parts. Their letters then go from one year's to six years', both
before and after the shipping dates. slow/renewals.py tries that with ten teams.
"""
import timeit

from support import history, portal
from support.crowd import MAX_ASSEMBLIES, Crowd
from support.history import SCOPES, YEAR


def time_screens(ana):
    reads = [("reports/all", {})]
    reads += [("owed/worklist", {"scope": scope, "search": "", "page": 1}) for scope in SCOPES]
    return [
        min(timeit.repeat(lambda: ana.call(export, **arguments), number=1, repeat=9))
        for export, arguments in reads
    ]


crowd = Crowd(2 * MAX_ASSEMBLIES, parts=600, suppliers=12)
with portal.serving() as (admin, ana):
    crowd.add_to(admin, ana)
    history.ship_on(ana, history.spread(f"{YEAR}-03-01", f"{YEAR}-12-31"))
    history.add_letters(crowd, ana, YEAR)
    at_first = time_screens(ana)
    for offset in [-3, -2, -1, 1, 2]:
        history.add_letters(crowd, ana, YEAR + offset)

    history.check_screens(crowd, ana)
    for screen, before, after in zip(["overview"] + SCOPES, at_first, time_screens(ana)):
        print(f"{screen} takes {after / before:.1f} times as long with six times the statements")
        assert after / before < 3, screen
