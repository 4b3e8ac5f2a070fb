#!/usr/bin/env python3
"""Fills the built server with large registers of several shapes, and checks its answers and its speed."""
import contextlib
import csv
import http.client
import io
import json
import os
import random
import re
import subprocess
import threading
import time

RESULTS, DEFECTS, STEPS = 10_000, 60, 20
SHEET_ROWS, SHEET_BYTES = 1_000, 1_000_000
LONGEST_WAIT = 5  # In seconds. It leaves room for a slow machine, and still catches a runaway.
LONG_PATH = "".join(f"/{folder}" for folder in range(100, 175))


class Client:
    def __init__(self):
        self.connection = http.client.HTTPConnection("127.0.0.1", os.environ["PORT"], timeout=60)
        self.headers = {"content-type": "application/json", "origin": os.environ["URL"]}

    def wait_for_server(self):
        for _ in range(300):
            try:
                return self.connection.connect()
            except ConnectionRefusedError:
                time.sleep(0.1)
        raise SystemExit("The server didn't start.")

    def call(self, export, given={}, status=200, **arguments):
        """`given` has more arguments, and is the way to send one that's named status."""
        found, body = self.send(export, given | arguments)
        assert found == status, (export, found, body)
        return json.loads(body)

    def send(self, export, arguments):
        """Returns the reply's status and its body."""
        self.connection.request("POST", f"/_calls/{export}", json.dumps(arguments), self.headers)
        reply = self.connection.getresponse()
        if cookies := reply.headers.get_all("set-cookie"):
            self.headers["cookie"] = "; ".join(cookie.split(";")[0] for cookie in cookies)
        return reply.status, reply.read()

    def timed(self, export, given={}, **arguments):
        began = time.monotonic()
        answer = self.call(export, given, **arguments)
        taken = time.monotonic() - began
        print(f"{export}: {taken * 1000:.0f} ms")
        assert taken < LONGEST_WAIT, f"{export} is too slow"
        return answer

    def invite(self, name):
        """Returns a client for a new astronomer, who has followed the link that the server printed."""
        email, password = f"{name}@example.com", "a-long-password"
        with open("server.log") as log:
            log.read()
            self.call("people/invite", name=name, email=email, role="astronomer")
            time.sleep(1)
            while not (link := re.search(r"/reset#([\w.~-]+)", log.read())):
                time.sleep(1)
        member = Client()
        member.call("reset/set_password", code=link[1], password=password)
        member.call("account/sign_in", email=email, password=password)
        return member

    def add_steps(self, names):
        for name in names:
            self.call("steps/add", wording={"name": name, "purpose": ""})

    def record(self, version, steps, inputs, title="Field", location="", replacing=None):
        details = {"title": title, "kind": "catalog", "location": location, "description": ""}
        entry = {"details": details, "recipe": {"version": version, "steps": steps, "inputs": inputs}}
        if replacing:
            return self.call("recording/replace", number=replacing, entry=entry)
        return self.call("recording/record", entry=entry)

    def correct(self, number, status=200, **changes):
        start = self.timed("corrections/correction_start", number=number)
        entry = {"recipe": start["recipe"] | changes, "reason": "é" * 300, "revision": start["revision"]}
        return self.timed("corrections/correct", status=status, number=number, entry=entry)

    def count_results(self):
        return self.call("search/results", query={})["total"]

    def count_retired(self):
        return self.call("search/results", query={"filter": "status:retired"})["total"]

    def ticking_the_box(self, number):
        """Returns the arguments that retire this result and all that's offered, or put them back."""
        status = self.call("results/page", number=number)["summary"]["status"]
        asked = {"number": number, "is_retired": status != "retired"}
        return asked | {"status": status, "counted": self.call("built_on/offer", **asked)["counted"]}

    def import_sheet(self, sheet):
        """Returns each row's summary."""
        self.timed("imports/preview", sheet=sheet)
        imported = self.timed("imports/confirm", sheet=sheet)
        return [row["summary"] for row in self.timed("imports/outcome", imported=imported)]

    def post(self, step, first, fixed_in):
        fault = {"step": step, "versions": {"first": first, "fixed_in": fixed_in}}
        self.call("defects/post", report={"title": "Bug", "description": "", "fault": fault})


def record_results(client, draw):
    """Every tenth result extends one long chain, and the others take a few inputs from anywhere."""
    recipes = {}
    for number in range(1, RESULTS + 1):
        if number % 10 == 1:
            inputs = [number - 10] if number > 1 else []
        else:
            inputs = draw.sample(range(1, number), min(number - 1, draw.randrange(4)))
        steps = draw.sample(range(1, STEPS + 1), 3)
        recipes[number] = {"version": f"1.{number // 100}", "steps": steps, "inputs": inputs}
        client.record(**recipes[number], title=f"Field {number}")
    return recipes


def post_defects(client, draw):
    """Returns each faulty pair of a step and a version."""
    faulty = set()
    for _ in range(DEFECTS):
        step, minor = draw.randint(1, STEPS), draw.randrange(RESULTS // 100)
        client.post(step, f"1.{minor}", f"1.{minor + 2}")
        faulty |= {(step, f"1.{minor}"), (step, f"1.{minor + 1}")}
    return faulty


def suspects_of(recipes, faulty):
    suspects = set()
    for number, recipe in recipes.items():
        is_hit = any((step, recipe["version"]) in faulty for step in recipe["steps"])
        if is_hit or suspects.intersection(recipe["inputs"]):
            suspects.add(number)
    return suspects


def years_of_a_survey(client):
    draw = random.Random(6397)
    suspects = suspects_of(record_results(client, draw), post_defects(client, draw))

    tally = client.timed("reruns/plan", page=1)["tally"]
    assert tally["ready"] + tally["waiting"] + tally["blocked"] == len(suspects), tally
    assert tally["clear"] == RESULTS - len(suspects), tally
    found = client.timed("search/results", query={"filter": "status:suspect", "sort": "title"})
    assert found["total"] == len(suspects)
    assert len(client.timed("impact/list")) == DEFECTS
    assert client.timed("lineage/around", number=5001)["left_out"] > RESULTS // 10 - 21
    assert client.timed("search/inputs", typed="r42", chosen=[])["offered"][0]["number"] == 42


def flats_replaced_nightly(client):
    """Ten years of flats, each replacing the last, and light curves that each used all of them."""
    flats = [client.record("1.0", [1], [])]
    for _ in range(3650):
        flats.append(client.record("1.0", [1], [], replacing=flats[-1]))
    for _ in range(100):
        client.record("1.0", [2], flats)
    client.post(1, "1.0", "1.1")

    tally = client.timed("reruns/plan", page=1)["tally"]
    assert tally == {"ready": 1, "waiting": 100, "blocked": 0, "clear": 0}, tally


def the_last_flat_redone(client):
    """The last flat is made from the light curves, so the one before stands in for their inputs."""
    flats = [client.record("1.0", [1], [])]
    for _ in range(3650):
        flats.append(client.record("1.0", [1], [], replacing=flats[-1]))
    curves = [client.record("1.0", [2], flats) for _ in range(100)]
    client.record("1.0", [1], curves, replacing=flats[-1])
    client.post(2, "1.0", "1.1")

    tally = client.timed("reruns/plan", page=1)["tally"]
    assert tally == {"ready": 100, "waiting": 1, "blocked": 0, "clear": 0}, tally
    assert client.timed("recording/replacement_start", number=curves[0])["inputs"] == [flats[-1]]


def time_retiring(client):
    """Retires the first result that's in use, with all that's built on it, and puts them back.
    Returns how long the retiring took."""
    in_use = client.call("search/results", query={"filter": "status:suspect,status:clear", "sort": "recorded_at"})
    first = in_use["rows"][0]["number"]
    retiring = client.ticking_the_box(first)
    began = time.monotonic()
    client.timed("recording/set_retired", retiring)
    taken = time.monotonic() - began
    assert client.count_retired() == 1 + len(retiring["counted"])
    client.timed("recording/set_retired", client.ticking_the_box(first))
    assert client.count_retired() == 0
    return taken


def time_corrections(client):
    """Gives the first result every step, and the last every input, which brings in most defects."""
    last = client.count_results()
    every_step = list(range(1, STEPS + 1))
    if len(client.call("corrections/correction_start", number=1)["recipe"]["steps"]) < STEPS:
        client.correct(1, steps=every_step)
    client.correct(last, inputs=list(range(1, last)))
    refusal = client.correct(last, status=400, version="0", inputs=[])
    assert "Only a replacement can be clear" in refusal["message"], refusal
    assert len(client.timed("results/page", number=last)["corrections"]) == 1


def time_every_read(client):
    """Calls each query that reads the whole register, with nearly all that a request can hold."""
    last = client.timed("search/results", query={"sort": "status"})["total"]
    every_result = list(range(1, last + 1))
    client.timed("reruns/plan", page=last)
    client.timed("rerun_sheet/download")
    for number in [1, last]:
        for export in ["results/page", "lineage/around", "recording/replacement_start"]:
            client.timed(export, number=number)
        client.timed("built_on/offer", number=number, is_retired=True)

    client.timed("results/reach_changes")
    client.timed("impact/list")
    client.timed("impact/page", number=1)
    client.timed("impact/affected", number=1, query={"page_size": last})
    client.timed("impact/forecast", fault={"step": 1, "versions": {"first": "0", "fixed_in": None}})

    unlisted = list(range(100, 80_000))
    client.timed("results/forecast", recipe={"version": "1", "steps": unlisted, "inputs": every_result})
    long_filter = ",".join(f"step:{step}" for step in unlisted)
    client.timed("search/results", status=400, query={"filter": long_filter})
    pieces = " ".join(LONG_PATH[at : at + size] for at in range(100, 300) for size in range(1, 100))
    for words in [pieces, pieces[:1000], " ".join(f"{word:x}" for word in range(160_000))]:
        client.timed("search/results", query={"search": words})
        client.timed("search/inputs", typed=words, chosen=every_result)


def sheet_of(row, count=SHEET_ROWS):
    return "title,version,steps,inputs\n" + f"{row}\n" * count


def chained_sheet(first_input):
    """Each row has the one before it as its input."""
    inputs = [f"R{first_input}"] + [f"row{row}" for row in range(SHEET_ROWS - 1)]
    rows = [f"row{row},Field {row},9.0.0,Step 0,{name}" for row, name in enumerate(inputs)]
    return "\n".join(["label,title,version,steps,inputs"] + rows)


def time_sheets(client):
    """Imports her reruns as they're advised, and then the largest sheets of several kinds."""
    rows = list(csv.reader(io.StringIO(client.timed("rerun_sheet/download"))))
    assert len(rows) - 1 == client.call("reruns/plan", page=1)["in_sheet"]
    if rows[1:]:
        filled = io.StringIO()
        csv.writer(filled).writerows(rows[:1] + [row[:3] + [row[4]] + row[4:] for row in rows[1:]])
        assert [made["status"] for made in client.import_sheet(filled.getvalue())] == ["clear"] * len(rows[1:])

    last = client.count_results()
    made = client.import_sheet(chained_sheet(last))
    assert [it["number"] for it in made] == list(range(last + 1, last + 1 + SHEET_ROWS))

    header = "title,version,steps,inputs\n"
    many_inputs = ";".join(f"R{number}" for number in range(last - 138, last))
    assert len(client.import_sheet(header + f"Mosaic,9.0.0,Step 0,{many_inputs}\n" * SHEET_ROWS)) == SHEET_ROWS

    row = header + "Mosaic,9.0.0,"
    for start, filler in [("", ","), (header, "\n"), (row, "; "), (row, ";"), (row, "é"), (row + "Step 0,", "R1;")]:
        sheet = start + filler * ((SHEET_BYTES - len(start)) // len(filler.encode()))
        assert "refused" in client.timed("imports/preview", sheet=sheet)
        client.timed("imports/confirm", status=400, sheet=sheet)


@contextlib.contextmanager
def running_server(folder):
    email, password = "admin@example.com", "a-long-password"
    settings = {"ADMIN_EMAIL": email, "ADMIN_PASSWORD": password, "DATA": folder, "SMTP": "log"}
    with open("server.log", "a") as log:
        server = subprocess.Popen(os.environ["PROGRAM"], env=os.environ | settings, stdout=log, stderr=log)
    try:
        client = Client()
        client.wait_for_server()
        client.call("account/sign_in", email=email, password=password)
        yield server, client
    finally:
        server.terminate()
        server.wait()


def on_a_new_server(check):
    print(check.__name__)
    with running_server(check.__name__) as (_, client):
        client.add_steps(f"Step {step}" for step in range(STEPS))
        check(client)
        time_every_read(client)
        time_retiring(client)
        time_corrections(client)
        time_sheets(client)


def kill_during_imports(folder):
    """Kills the server at moments spread over an import, which then has to be all there or not at all."""
    with running_server(folder) as (_, client):
        began = time.monotonic()
        client.call("imports/confirm", sheet=chained_sheet(1))
        taken = time.monotonic() - began
        possible = [client.count_results()]

    for eighths in range(12):
        with running_server(folder) as (server, client):
            count = client.count_results()
            assert count in possible, (count, possible)
            killer = threading.Timer(taken * eighths / 8, server.kill)
            killer.start()
            try:
                client.call("imports/confirm", sheet=chained_sheet(1))
                possible = [count + SHEET_ROWS]
            except (OSError, http.client.HTTPException):
                possible = [count, count + SHEET_ROWS]
            killer.join()

    with running_server(folder) as (_, client):
        assert client.count_results() in possible


if __name__ == "__main__":
    on_a_new_server(years_of_a_survey)
    kill_during_imports(years_of_a_survey.__name__)
    on_a_new_server(flats_replaced_nightly)
    on_a_new_server(the_last_flat_redone)
