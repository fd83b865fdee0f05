"""Runs the built server with no data, for the scripts here and in slow/. It prints its mail."""
import contextlib
import http.client
import json
import os
import re
import subprocess
import time
import uuid

PORT = int(os.environ["PORT"])
ORIGIN = f"http://127.0.0.1:{PORT}"

# The longest that each call has taken, in seconds.
slowest = {}


def columns(names):
    return [{"text": name, "kind": "of_column"} for name in names]


def question(names, written, hidden, subject="s"):
    """The arguments of opening/open. The names are columns, and `hidden` is the preview, which the server checks."""
    return {
        "question": {"topic": "other", "urgency": "low", "names": columns(names), "subject": subject, "body": written},
        "previewed": {"subject": subject, "body": hidden},
    }


class Client:
    cookie = ""

    def call(self, path, **arguments):
        status, result = self.post(path, **arguments)
        assert status < 300, (path, status, result)
        return result

    def post(self, path, **arguments):
        connection = http.client.HTTPConnection("127.0.0.1", PORT, timeout=60)
        headers = {
            "content-type": "application/json",
            "origin": ORIGIN,
            "idempotency-key": str(uuid.uuid4()),
            "cookie": self.cookie,
        }
        start = time.monotonic()
        connection.request("POST", f"/_calls/{path}", json.dumps(arguments, ensure_ascii=False).encode(), headers)
        reply = connection.getresponse()
        body = reply.read()
        slowest[path] = max(slowest.get(path, 0), time.monotonic() - start)
        self.cookie = (reply.getheader("set-cookie") or self.cookie).split(";")[0]
        return reply.status, json.loads(body) if body else None

    def replace_saved_names(self, names):
        """The names are columns."""
        self.call("saved_names/remove_all", seen=len(self.call("saved_names/list")))
        assert self.call("saved_names/add", added=columns(names)) == len(names)

    def open_ticket(self, names, written, hidden):
        return self.call("opening/open", **question(names, written, hidden, subject="Large"))


def wait_for_log(pattern):
    for _ in range(300):
        with open("server.log") as log:
            if found := re.search(pattern, log.read()):
                return found
        time.sleep(0.1)
    raise AssertionError(f"the server never logged {pattern}")


@contextlib.contextmanager
def running():
    """Gives a customer and an admin, who are both signed in."""
    settings = {"ADMIN_EMAIL": "admin@example.com", "ADMIN_PASSWORD": "a-password", "SMTP": "log"}
    with open("server.log", "w") as output:
        server = subprocess.Popen([os.environ["PROGRAM"]], env=os.environ | settings, stdout=output, stderr=output)
    try:
        wait_for_log("listening")
        customer, admin = Client(), Client()
        details = {"name": "Ann", "email": "ann@example.com", "password": "a-password"}
        customer.call("account/join", **details, code=None)
        customer.call("account/join", **details, code=wait_for_log(r"mail: +(\w{4}-\w{4}-\w{4})")[1])
        admin.call("account/sign_in", email="admin@example.com", password="a-password")
        yield customer, admin
    finally:
        server.terminate()
        server.wait()
