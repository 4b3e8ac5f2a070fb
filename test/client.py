"""Starts the built server, and calls it as the page does. The scripts here and in slow/ share this."""
import contextlib
import http.client
import json
import os
import re
import subprocess
import time

SHEET_ROWS, SHEET_BYTES = 1_000, 1_000_000


class RegisterFull(Exception):
    """A change was refused, with this message, since it would pass one of the register's limits."""


class Client:
    def __init__(self, longest_wait):
        self.longest_wait = longest_wait
        self.connection = http.client.HTTPConnection("127.0.0.1", os.environ["PORT"], timeout=60)
        self.headers = {"content-type": "application/json", "origin": os.environ["URL"]}

    def wait_for_server(self):
        for _ in range(300):
            try:
                return self.connection.connect()
            except ConnectionRefusedError:
                time.sleep(0.1)
        raise SystemExit("The server didn't start.")

    def call(self, export, given={}, status=200, **arguments):
        """`given` has more arguments, and is the way to send one that's named status."""
        self.connection.request("POST", f"/_calls/{export}", json.dumps(given | arguments), self.headers)
        reply = self.connection.getresponse()
        if cookies := reply.headers.get_all("set-cookie"):
            self.headers["cookie"] = "; ".join(cookie.split(";")[0] for cookie in cookies)
        body = reply.read()
        if reply.status != status and b"The register is full" in body:
            raise RegisterFull(json.loads(body)["message"])
        assert reply.status == status, (export, reply.status, body)
        return json.loads(body)

    def timed(self, export, given={}, **arguments):
        began = time.monotonic()
        answer = self.call(export, given, **arguments)
        taken = time.monotonic() - began
        print(f"{export}: {taken * 1000:.0f} ms")
        assert taken < self.longest_wait, f"{export} is too slow"
        return answer

    def invite(self, name):
        """Returns a client for a new astronomer, who has followed the link that the server printed."""
        email, password = f"{name}@example.com", "a-long-password"
        with open("server.log") as log:
            log.read()
            self.call("people/invite", name=name, email=email, role="astronomer")
            time.sleep(1)
            while not (link := re.search(r"/reset#([\w.~-]+)", log.read())):
                time.sleep(1)
        member = Client(self.longest_wait)
        member.call("reset/set_password", code=link[1], password=password)
        member.call("account/sign_in", email=email, password=password)
        return member

    def add_steps(self, names):
        for name in names:
            self.call("steps/add", wording={"name": name, "purpose": ""})

    def record(self, version, steps, inputs, title="Field", location="", description="", replacing=None):
        details = {"title": title, "kind": "catalog", "location": location, "description": description}
        entry = {"details": details, "recipe": {"version": version, "steps": steps, "inputs": list(inputs)}}
        if replacing:
            return self.call("recording/replace", number=replacing, entry=entry)
        return self.call("recording/record", entry=entry)

    def correct(self, number, status=200, reason="é" * 300, **changes):
        start = self.timed("corrections/correction_start", number=number)
        entry = {"recipe": start["recipe"] | changes, "reason": reason, "revision": start["revision"]}
        return self.timed("corrections/correct", status=status, number=number, entry=entry)

    def count_results(self):
        return self.call("search/results", query={})["total"]

    def count_retired(self):
        return self.call("search/results", query={"filter": "status:retired"})["total"]

    def ticking_the_box(self, number):
        """Returns the arguments that retire this result and all that's offered, or put them back."""
        status = self.call("results/page", number=number)["summary"]["status"]
        asked = {"number": number, "move": "put_back" if status == "retired" else "retire"}
        return asked | {"status": status, "counted": self.call("retiring/offer", **asked)["counted"]}

    def import_sheet(self, sheet):
        """Returns each row's summary."""
        self.timed("imports/preview", sheet=sheet)
        imported = self.timed("imports/confirm", sheet=sheet)
        return [row["summary"] for row in self.timed("imports/outcome", imported=imported)]

    def import_copies(self, row, count):
        """Imports this row so many times, in as many sheets as that takes."""
        for done in range(0, count, SHEET_ROWS):
            self.call("imports/confirm", sheet=sheet_of(row, min(SHEET_ROWS, count - done)))

    def post(self, step, first, fixed_in, title="Bug", description=""):
        report = {"title": title, "description": description, "fault": fault(step, first, fixed_in)}
        self.call("defects/post", report=report)


def sheet_of(row, count=SHEET_ROWS):
    return "title,version,steps,inputs\n" + f"{row}\n" * count


def fault(step, first, fixed_in):
    return {"step": step, "versions": {"first": first, "fixed_in": fixed_in}}


@contextlib.contextmanager
def running_server(folder, longest_wait=5):
    """A timed call has `longest_wait` seconds, which leaves room for a slow machine, and still catches a runaway."""
    email, password = "admin@example.com", "a-long-password"
    settings = {"ADMIN_EMAIL": email, "ADMIN_PASSWORD": password, "DATA": folder, "SMTP": "log"}
    with open("server.log", "a") as log:
        server = subprocess.Popen(os.environ["PROGRAM"], env=os.environ | settings, stdout=log, stderr=log)
    try:
        client = Client(longest_wait)
        client.wait_for_server()
        client.call("account/sign_in", email=email, password=password)
        yield server, client
    finally:
        server.terminate()
        server.wait()
