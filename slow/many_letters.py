#!/usr/bin/env python3
"""Uses the register and the list of letters with 200 letters of 1,000 lines on file.

This takes a few minutes, so the gate leaves it out. To run it:

    stet build && PROGRAM=tmp/main PORT=8095 slow/many_letters.py
"""
import pathlib
import sys

sys.path.append(str(pathlib.Path(__file__).parent.parent / "test"))
from support.letter_pile import Pile, check
from support.names import AWKWARD

check(Pile(letters=200, parts=200_000))
check(Pile(letters=200, parts=1_000))
check(Pile(letters=200, parts=200_000, padding=AWKWARD))
check(Pile(letters=200, parts=1_000, padding=AWKWARD))
