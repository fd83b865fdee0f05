#!/usr/bin/env python3
"""Fills one ticket to every limit on the built server, which starts with no data and prints its mail.

The stand-ins are worked out here by hand, and the server refuses a preview that differs from its
own. So this also checks its numbering, and that the largest ticket fits in a request's time.
"""
import http.client
import json
import os
import re
import subprocess
import time
import uuid

PORT = int(os.environ["PORT"])
NAMES = [f"secret_{i:03}" for i in range(500)]


class Client:
    cookie = ""

    def call(self, path, **arguments):
        connection = http.client.HTTPConnection("127.0.0.1", PORT, timeout=60)
        headers = {
            "content-type": "application/json",
            "origin": f"http://127.0.0.1:{PORT}",
            "idempotency-key": str(uuid.uuid4()),
            "cookie": self.cookie,
        }
        start = time.monotonic()
        connection.request("POST", f"/_calls/{path}", json.dumps(arguments), headers)
        reply = connection.getresponse()
        body = reply.read()
        slowest[path] = max(slowest.get(path, 0), time.monotonic() - start)
        assert reply.status < 300, (path, reply.status, body[:300])
        self.cookie = (reply.getheader("set-cookie") or self.cookie).split(";")[0]
        return json.loads(body) if body else None


def wait_for_log(pattern):
    for _ in range(300):
        with open("server.log") as log:
            if found := re.search(pattern, log.read()):
                return found
        time.sleep(0.1)
    raise AssertionError(f"the server never logged {pattern}")


def fill_a_ticket():
    customer, admin = Client(), Client()
    details = {"name": "Ann", "email": "ann@example.com", "password": "a-password"}
    customer.call("account/join", **details, code=None)
    customer.call("account/join", **details, code=wait_for_log(r"mail: +(\w{4}-\w{4}-\w{4})")[1])
    admin.call("account/sign_in", email="admin@example.com", password="a-password")

    # Every name in two spellings makes the 1,000 stand-ins that a ticket may have.
    filler = " a" * 4_500
    written = " ".join(f"{name} {name.upper()}" for name in NAMES) + filler
    hidden = " ".join(f"column_{n} COLUMN_{n}" for n in range(1, 501)) + filler
    assert 19_990 < len(written) <= 20_000
    question = {
        "topic": "other",
        "urgency": "low",
        "names": [{"text": name, "kind": "of_column"} for name in NAMES],
        "subject": "Large",
        "body": written,
    }
    ticket = customer.call("opening/open", question=question, previewed={"subject": "Large", "body": hidden})
    for _ in range(199):
        customer.call("follow_ups/send", id=ticket, added=[], body=written, previewed=hidden)

    seen = admin.call("desk/ticket", id=ticket)
    assert [entry["body"] for entry in seen["entries"]] == [hidden] * 200
    assert "secret_" not in json.dumps(seen).lower()
    assert len(customer.call("tickets/one", id=ticket)["glossary"]["swaps"]) == 1_000
    search = {"search": "secret_001", "filter": "", "sort": "", "page": 1, "page_size": 25}
    assert admin.call("queue/list", tray="everything", query=search)["total"] == 0
    with open("server.log") as log:
        assert "secret_" not in log.read().lower(), "a private name was logged"


slowest = {}
settings = {"ADMIN_EMAIL": "admin@example.com", "ADMIN_PASSWORD": "a-password", "SMTP": "log"}
with open("server.log", "w") as output:
    server = subprocess.Popen([os.environ["PROGRAM"]], env=os.environ | settings, stdout=output, stderr=output)
try:
    wait_for_log("listening")
    fill_a_ticket()
    print({path: f"{seconds:.3f} s" for path, seconds in slowest.items()})
finally:
    server.terminate()
    server.wait()
