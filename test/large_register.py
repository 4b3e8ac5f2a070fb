#!/usr/bin/env python3
"""Fills the built server with years of a survey's results, and checks its answers and its speed."""
import http.client
import json
import os
import random
import subprocess
import time

RESULTS, DEFECTS, STEPS = 10_000, 60, 20
LONGEST_WAIT = 5  # In seconds. It leaves room for a slow machine, and still catches a runaway.


class Client:
    def __init__(self):
        self.connection = http.client.HTTPConnection("127.0.0.1", os.environ["PORT"], timeout=60)
        self.headers = {"content-type": "application/json", "origin": os.environ["URL"]}

    def wait_for_server(self):
        for _ in range(300):
            try:
                return self.connection.connect()
            except ConnectionRefusedError:
                time.sleep(0.1)
        raise SystemExit("The server didn't start.")

    def call(self, export, **arguments):
        self.connection.request("POST", f"/_calls/{export}", json.dumps(arguments), self.headers)
        reply = self.connection.getresponse()
        body = reply.read()
        assert reply.status == 200, (export, reply.status, body)
        if cookies := reply.headers.get_all("set-cookie"):
            self.headers["cookie"] = "; ".join(cookie.split(";")[0] for cookie in cookies)
        return json.loads(body)

    def timed(self, export, **arguments):
        began = time.monotonic()
        answer = self.call(export, **arguments)
        taken = time.monotonic() - began
        print(f"{export}: {taken * 1000:.0f} ms")
        assert taken < LONGEST_WAIT, f"{export} is too slow"
        return answer


def record_results(client, draw):
    """Every tenth result extends one long chain, and the others take a few inputs from anywhere."""
    recipes = {}
    for number in range(1, RESULTS + 1):
        if number % 10 == 1:
            inputs = [number - 10] if number > 1 else []
        else:
            inputs = draw.sample(range(1, number), min(number - 1, draw.randrange(4)))
        steps = draw.sample(range(1, STEPS + 1), 3)
        recipes[number] = {"version": f"1.{number // 100}", "steps": steps, "inputs": inputs}
        details = {"title": f"Field {number}", "kind": "catalog", "location": "", "description": ""}
        client.call("recording/record", entry={"details": details, "recipe": recipes[number]})
    return recipes


def post_defects(client, draw):
    """Returns each faulty pair of a step and a version."""
    faulty = set()
    for _ in range(DEFECTS):
        step, minor = draw.randint(1, STEPS), draw.randrange(RESULTS // 100)
        fault = {"step": step, "versions": {"first": f"1.{minor}", "fixed_in": f"1.{minor + 2}"}}
        client.call("defects/post", report={"title": "Bug", "description": "", "fault": fault})
        faulty |= {(step, f"1.{minor}"), (step, f"1.{minor + 1}")}
    return faulty


def suspects_of(recipes, faulty):
    suspects = set()
    for number, recipe in recipes.items():
        is_hit = any((step, recipe["version"]) in faulty for step in recipe["steps"])
        if is_hit or suspects.intersection(recipe["inputs"]):
            suspects.add(number)
    return suspects


def check(client):
    client.wait_for_server()
    client.call("account/sign_in", email="admin@example.com", password="a-long-password")
    for step in range(STEPS):
        client.call("steps/add", wording={"name": f"Step {step}", "purpose": ""})
    draw = random.Random(6397)
    suspects = suspects_of(record_results(client, draw), post_defects(client, draw))

    tally = client.timed("reruns/plan", page=1)["tally"]
    assert tally["ready"] + tally["waiting"] + tally["blocked"] == len(suspects), tally
    assert tally["clear"] == RESULTS - len(suspects), tally
    found = client.timed("search/results", query={"filter": "status:suspect", "sort": "title"})
    assert found["total"] == len(suspects)
    assert len(client.timed("impact/list")) == DEFECTS
    assert client.timed("lineage/around", number=5001)["left_out"] > RESULTS // 10 - 21
    assert client.timed("search/inputs", typed="r42", chosen=[])["offered"][0]["number"] == 42


settings = {"ADMIN_EMAIL": "admin@example.com", "ADMIN_PASSWORD": "a-long-password"}
with open("server.log", "w") as log:
    server = subprocess.Popen(os.environ["PROGRAM"], env=os.environ | settings, stdout=log, stderr=log)
    try:
        check(Client())
    finally:
        server.terminate()
        server.wait()
