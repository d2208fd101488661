#!/usr/bin/env python3
"""Runs a few letters of the most lines, with the most awkward names, through the built server."""
from support.letter_pile import Pile, check
from support.names import AWKWARD

check(Pile(letters=4, parts=2_000, padding=AWKWARD))
