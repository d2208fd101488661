#!/usr/bin/env python3
"""Opens the analysts' screens for ten full teams, after six years of quarterly letters.

This takes several minutes, so the gate leaves it out. To run it, with any other number of years
as an argument:

    stet build && PROGRAM=tmp/main PORT=8095 slow/renewals.py
"""
import pathlib
import sys

sys.path.append(str(pathlib.Path(__file__).parent.parent / "test"))
from support import history, portal
from support.crowd import Crowd
from support.history import YEAR

crowd = Crowd(assemblies=2_000, parts=30_000, suppliers=30)
first_year = YEAR + 1 - (int(sys.argv[1]) if sys.argv[1:] else 6)
with portal.serving() as (admin, ana):
    crowd.add_to(admin, ana)
    for year in range(first_year, YEAR + 1):
        history.add_letters(crowd, ana, year)

    for first, last in [
        (f"{YEAR}-06-15", f"{YEAR}-06-15"),
        (f"{YEAR}-03-01", f"{YEAR}-12-31"),
        (f"{first_year}-01-01", f"{YEAR}-12-31"),
    ]:
        print(f"Shipping from {first} to {last}", flush=True)
        history.ship_on(ana, history.spread(first, last))
        history.check_screens(crowd, ana)
