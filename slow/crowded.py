#!/usr/bin/env python3
"""Opens the analysts' screens at the largest sizes that they have to work at.

This takes a few minutes, so the gate leaves it out. To run it:

    stet build && PROGRAM=tmp/main PORT=8095 slow/crowded.py
"""
import pathlib
import sys

sys.path.append(str(pathlib.Path(__file__).parent.parent / "test"))
from support.crowd import Crowd, check
from support.names import AWKWARD

check(Crowd(assemblies=2_000, parts=30_000, suppliers=400))
check(Crowd(assemblies=1_000, parts=500_000, suppliers=400))
check(Crowd(assemblies=200, parts=100_000, suppliers=100_000, padding=AWKWARD))
check(Crowd(assemblies=200, parts=100_000, suppliers=1, padding=AWKWARD))
