#!/usr/bin/env python3
"""Runs a few letters of the most lines, with the most awkward names, through the built server."""
from support.crowd import AWKWARD
from support.letter_pile import Pile, check

check(Pile(letters=4, parts=2_000, padding=AWKWARD))
