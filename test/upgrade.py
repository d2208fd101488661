#!/usr/bin/env python3
"""Data that was saved before there were letters opens with the same verdicts and the same register.

before_letters/ has a few rows that the last release without letters saved, and its replies. Two of
its statements are from Acme, with the same dates and reference.
"""
import json
import pathlib

from support import portal

SAMPLE = pathlib.Path(__file__).parent / "before_letters"

earlier = json.loads((SAMPLE / "replies.json").read_text())
with portal.serving(saved=SAMPLE / "data.tar.gz") as (_, ana):
    assert ana.call("reports/all") == earlier["reports"]
    rows = ana.call("register/list", query={})["rows"]
    assert [{field: row[field] for field in earlier["register"][0]} for row in rows] == earlier["register"]
    assert not any(row.get("letter_id") for row in rows)
    assert ana.call("letter_list/search", query={})["total"] == 0
