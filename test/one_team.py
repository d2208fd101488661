#!/usr/bin/env python3
"""Nothing that one team is allowed to save stops the analysts' screens from opening.

The team keeps all the assemblies and parts that it may, with names of the most bytes.
"""
import concurrent.futures
import os

from support import crowd, portal
from support.crowd import MAX_ASSEMBLIES, PART_COUNT, Crowd
from support.names import AWKWARD, WIDE
from support.timing import best_times


def check_on_port(port, shape):
    os.environ["PORT"] = str(port)
    crowd.check(shape)


def check_every_shape():
    """The assemblies share all their parts or none, and so do the parts their supplier."""
    shapes = [
        Crowd(MAX_ASSEMBLIES, parts, suppliers, WIDE)
        for parts in [PART_COUNT, PART_COUNT * MAX_ASSEMBLIES]
        for suppliers in [1, parts]
    ]
    ports = [int(os.environ["PORT"]) + i for i in range(len(shapes))]
    with concurrent.futures.ProcessPoolExecutor(len(shapes)) as pool:
        list(pool.map(check_on_port, ports, shapes))


def time_reads(padding):
    reads = {
        "the overview": ("reports/all", {}),
        "the worklist": ("owed/worklist", {"scope": "everything", "search": "", "page": 1}),
        "suggesting suppliers": ("part_lists/suppliers", {"search": ""}),
    }
    with portal.serving() as (admin, ana):
        Crowd(assemblies=20, parts=10_000, suppliers=10_000, padding=padding).add_to(admin, ana)
        return best_times(ana, reads, repeat=9)


def check_awkward_names():
    """Their keys are three times as long, but a read shouldn't pay for working those out."""
    wide, awkward = time_reads(WIDE), time_reads(AWKWARD)
    for name in wide:
        growth = awkward[name] / wide[name]
        print(f"{name} takes {growth:.1f} times as long with awkward names")
        assert growth < 5, name


if __name__ == "__main__":
    check_awkward_names()
    check_every_shape()
