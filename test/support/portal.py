"""Starts the built server, and calls it as the page would."""
import contextlib
import http.client
import json
import os
import re
import shutil
import subprocess
import tempfile
import time
import uuid

PASSWORD = "a-long-password"


class Person:
    def __init__(self):
        self.cookie = ""

    def call(self, export, **arguments):
        connection = http.client.HTTPConnection("127.0.0.1", int(os.environ["PORT"]), timeout=30)
        headers = {
            "content-type": "application/json",
            "cookie": self.cookie,
            "idempotency-key": str(uuid.uuid4()),
        }
        body = json.dumps(arguments, ensure_ascii=False).encode()
        connection.request("POST", f"/_calls/{export}", body, headers)
        reply = connection.getresponse()
        text = reply.read()
        assert reply.status == 200, (export, reply.status, text)
        self.cookie = reply.getheader("set-cookie", self.cookie).split(";")[0]
        return json.loads(text)


def eventually(attempt):
    for _ in range(300):
        try:
            return attempt()
        except (ConnectionError, IndexError):
            time.sleep(0.1)
    return attempt()


def signed_in(email):
    person = Person()
    person.call("account/sign_in", email=email, password=PASSWORD)
    return person


def invite_ana(admin, log_path):
    admin.call("people/invite", name="Ana", email="ana@example.com", role="analyst")
    code = eventually(lambda: re.findall(r"/reset#([\w.-]+)", open(log_path).read())[0])
    Person().call("reset/set_password", code=code, password=PASSWORD)


@contextlib.contextmanager
def serving(saved=None):
    """Starts a server, and gives its admin and Ana, who is an analyst.

    It has no other data, unless `saved` is an archive of what such a server once saved.
    """
    with tempfile.TemporaryDirectory() as folder, open(f"{folder}/log", "w") as log:
        settings = {
            "DATA": f"{folder}/data",
            "SMTP": "log",
            "ADMIN_EMAIL": "admin@example.com",
            "ADMIN_PASSWORD": PASSWORD,
        }
        if saved:
            shutil.unpack_archive(saved, settings["DATA"])
        program = os.environ["PROGRAM"]
        server = subprocess.Popen(program, env=os.environ | settings, stdout=log, stderr=log)
        try:
            admin = eventually(lambda: signed_in("admin@example.com"))
            if not saved:
                invite_ana(admin, log.name)
            yield admin, signed_in("ana@example.com")
        finally:
            server.terminate()
            server.wait()


def add_team(admin, name):
    """Adds a team with Ana on it, and returns its id."""
    team_id = admin.call("teams/add", name=name)
    admin.call("teams/add_member", id=team_id, person_id=admin.call("people/list")[1]["id"])
    return team_id
