#!/usr/bin/env python3
"""Data that was saved before I, i, İ and ı were one letter follows that rule, and keeps its marks.

before_one_i/ has what the last release before it saved, each archive going on from the one above:
- asked: Window lists G-1 from Şişecam, and Roof lists it from ŞİŞECAM beside five local O-1. Lamp
  lists L-1 from Işık, and Kıt-1 and E-1 from Elm. A second apart, Ana asked for G-1 from ŞİŞECAM,
  L-1 from IŞIK, L-1 from Işık and KİT-1 from Elm.
- clashing: she recorded G-1 from ŞİŞECAM as from China, and from Şişecam as from Mexico.
- mended: she withdrew the one from Mexico.
"""
import os
import pathlib
import shutil
import subprocess
import tempfile

from support import portal

SAMPLES = pathlib.Path(__file__).parent / "before_one_i"
CLASHING_IDS = ["066495b9834708b5bcf76c07dc1ebe7e", "066495b9834af0082c55709d2659f6c7"]


def verdicts(ana):
    return {it["details"]["name"]: it["verdict"] for it in ana.call("reports/all")}


def marks(ana):
    """When each part that has a mark was asked for, by its assembly and its number."""
    return {
        (summary["details"]["name"], it["part"]["details"]["number"]): it["asked_at"]
        for summary in ana.call("reports/all")
        for it in ana.call("reports/one", id=summary["id"])["parts"]
        if it.get("asked_at")
    }


def check_marks():
    with portal.serving(saved=SAMPLES / "asked.tar.gz") as (_, ana):
        assert verdicts(ana) == {"Window": "unproven", "Roof": "passes", "Lamp": "unproven"}
        kept = marks(ana)
        glass, lamp, kit = [("Window", "G-1"), ("Roof", "G-1")], ("Lamp", "L-1"), ("Lamp", "Kıt-1")
        assert list(kept) == glass + [lamp, kit], kept
        assert kept[glass[0]] == kept[glass[1]] < kept[lamp] < kept[kit]

        cards = ana.call("owed/worklist", scope="everything", search="", page=1)["debtors"]
        shown = [it.get("asked_at") for card in cards for it in card["parts"]]
        assert shown == [kept[glass[0]], kept[lamp], kept[kit], None]

        # Asking again moves the date on, and a statement clears the mark under every spelling.
        ana.call("owed/mark_asked", supplier="Şişecam", numbers=["G-1"])
        assert marks(ana)[glass[0]] == marks(ana)[glass[1]] != kept[glass[1]]
        for supplier, number in [("Şişecam", "G-1"), ("IŞIK", "L-1")]:
            dates = {"valid_from": "2026-01-01", "expires": "2026-12-31"}
            declared = {"supplier": supplier, "part_number": number, "country": "TR"} | dates
            ana.call("statements/record", declared=declared)
        assert list(marks(ana)) == [kit]


def check_clash():
    """The release before can still open the data, since the refusal leaves it as it was."""
    with tempfile.TemporaryDirectory() as folder:
        shutil.unpack_archive(SAMPLES / "clashing.tar.gz", folder)
        saved = {path: path.read_bytes() for path in pathlib.Path(folder).iterdir()}
        settings = os.environ | {"DATA": folder, "SMTP": "log"}
        run = subprocess.run(os.environ["PROGRAM"], env=settings, capture_output=True, timeout=30)
        log = run.stderr.decode()
        assert run.returncode == 2 and "contradicts another" in log, log
        assert any(id in log for id in CLASHING_IDS), log
        assert all(path.read_bytes() == was for path, was in saved.items())

    with portal.serving(saved=SAMPLES / "mended.tar.gz") as (_, ana):
        # Roof's O-1 are exactly 75%, wherever its G-1 is from.
        assert verdicts(ana) == {"Window": "out_of_reach", "Roof": "passes", "Lamp": "unproven"}
        assert [it["split"]["owed"] for it in ana.call("reports/all")[:2]] == [0, 0]


check_marks()
check_clash()
