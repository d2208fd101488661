#!/usr/bin/env python3
"""Runs the largest assembly that the app allows through the built server.

It has 500 parts with the longest names and the highest costs. Their statements are then renewed many
times, and each expires on a different day, which is the most work for a report.
"""
import datetime
import http.client
import json
import os
import re
import subprocess
import tempfile
import time
import timeit
import uuid

PASSWORD = "a-long-password"
PART_COUNT = 500
RENEWAL_COUNT = 11  # as with a statement for each month of a year


class Person:
    def __init__(self):
        self.cookie = ""

    def call(self, export, **arguments):
        connection = http.client.HTTPConnection("127.0.0.1", int(os.environ["PORT"]), timeout=30)
        headers = {
            "content-type": "application/json",
            "cookie": self.cookie,
            "idempotency-key": str(uuid.uuid4()),
        }
        body = json.dumps(arguments, ensure_ascii=False).encode()
        connection.request("POST", f"/_calls/{export}", body, headers)
        reply = connection.getresponse()
        text = reply.read()
        assert reply.status == 200, (export, reply.status, text)
        self.cookie = reply.getheader("set-cookie", self.cookie).split(";")[0]
        return json.loads(text)


def eventually(attempt):
    for _ in range(300):
        try:
            return attempt()
        except (ConnectionError, IndexError):
            time.sleep(0.1)
    return attempt()


def signed_in(email):
    person = Person()
    person.call("account/sign_in", email=email, password=PASSWORD)
    return person


def analyst_on_a_team(log_path):
    admin = eventually(lambda: signed_in("admin@example.com"))
    admin.call("people/invite", name="Ana", email="ana@example.com", role="analyst")
    code = eventually(lambda: re.findall(r"/reset#([\w.-]+)", open(log_path).read())[0])
    Person().call("reset/set_password", code=code, password=PASSWORD)
    team_id = admin.call("teams/add", name="Body")
    admin.call("teams/add_member", id=team_id, person_id=admin.call("people/list")[1]["id"])
    return signed_in("ana@example.com"), team_id


def day(offset):
    return str(datetime.date(2999, 1, 1) + datetime.timedelta(offset))


def add_largest(ana, team_id, region_id):
    rows = [
        {
            "number": f"{i:車>40}",
            "description": "車" * 120,
            "supplier": "車" * 80,
            "quantity": 10_000,
            "unit_cost": 10_000_000,
        }
        for i in range(PART_COUNT)
    ]
    details = {"name": "Car", "ships_on": day(0)}
    car = ana.call("assemblies/add", team_id=team_id, details=details)
    ana.call("part_lists/merge", seen={"id": car, "revision": 1}, rows=rows)
    target = {"region_id": region_id, "percent": 1}
    ana.call("targets/set", id=car, change={"was": None, "now": target})
    return car, rows


def record_all(ana, rows, renewal):
    for i, row in enumerate(rows):
        last = renewal * PART_COUNT + i
        part = {"supplier": row["supplier"], "part_number": row["number"]}
        dates = {"valid_from": day(max(last - PART_COUNT + 1, 0)), "expires": day(last)}
        ana.call("statements/record", declared=part | dates | {"country": "US"})


def time_reads(ana, car):
    reads = {
        "reports/all": {},
        "reports/one": {"id": car},
        "owed/worklist": {"scope": "everything", "search": "", "page": 1},
        "register/list": {"query": {"sort": "supplier"}},
    }
    return {
        export: min(timeit.repeat(lambda: ana.call(export, **arguments), number=1, repeat=3))
        for export, arguments in reads.items()
    }


def check(ana, team_id):
    region_id = ana.call("regions/add", region={"name": "Home", "countries": ["US"]})
    car, rows = add_largest(ana, team_id, region_id)
    assert ana.call("reports/all")[0]["fewest_count"] == 5
    worklist = ana.call("owed/worklist", scope="everything", search="", page=1)
    assert worklist["part_count"] == PART_COUNT

    record_all(ana, rows, renewal=0)
    report = ana.call("reports/one", id=car)
    assert int(report["summary"]["split"]["local"]) == PART_COUNT * 10**15
    assert report["passes_through"] == day(PART_COUNT - 5)

    before = time_reads(ana, car)
    for renewal in range(1, RENEWAL_COUNT + 1):
        record_all(ana, rows, renewal)

    # Statements pile up for good, so no read may slow down faster than they do. The factor of 3
    # allows for sorting and for a busy machine.
    for export, seconds in time_reads(ana, car).items():
        growth = seconds / before[export]
        assert growth < 3 * (RENEWAL_COUNT + 1), f"{export} took {growth:.0f} times as long"
        assert seconds < 3, f"{export} took {seconds:.1f} s"

    report = ana.call("reports/one", id=car)
    assert report["passes_through"] == day((RENEWAL_COUNT + 1) * PART_COUNT - 5)


def main():
    with tempfile.TemporaryDirectory() as folder, open(f"{folder}/log", "w") as log:
        settings = {
            "DATA": f"{folder}/data",
            "SMTP": "log",
            "ADMIN_EMAIL": "admin@example.com",
            "ADMIN_PASSWORD": PASSWORD,
        }
        program = os.environ["PROGRAM"]
        server = subprocess.Popen(program, env=os.environ | settings, stdout=log, stderr=log)
        try:
            check(*analyst_on_a_team(log.name))
        finally:
            server.terminate()
            server.wait()


if __name__ == "__main__":
    main()
