#!/usr/bin/env python3
"""Times the built server as test/large_register.py does, on three more shapes of register.

After `stet build`, run it from an empty folder, with PROGRAM set to the full path of tmp/main,
PORT=8090 and URL=http://127.0.0.1:8090.
"""
import pathlib
import sys

sys.dont_write_bytecode = True
sys.path.append(str(pathlib.Path(__file__).resolve().parent.parent / "test"))
from checks import LONG_PATH, RESULTS, STEPS, on_a_new_server


def one_long_loop(client):
    """A flat is redone from everything that it fed, so all of the reruns need each other."""
    client.record("1.0", [1], [])
    for previous in range(1, RESULTS):
        client.record("1.0", [2], [previous])
    client.record("1.1", [1], list(range(2, RESULTS + 1)), replacing=1)
    client.post(1, "1.0", "1.1")

    tally = client.timed("reruns/plan", page=1)["tally"]
    assert tally == {"ready": 0, "waiting": RESULTS - 1, "blocked": 1, "clear": 0}, tally


def a_defect_in_each_release(client):
    for _ in range(RESULTS):
        client.record("1.0", list(range(1, STEPS + 1)), [], location=LONG_PATH)
    for minor in range(500):
        client.post(minor % STEPS + 1, f"1.{minor}", f"1.{minor + 1}")

    plan = client.timed("reruns/plan", page=1)
    assert plan["tally"]["ready"] == RESULTS and plan["reruns"][0]["version"]["safe"] == "1.500.0"


def a_correction_that_reaches_everything(client):
    """One correction brings 200 defects to every result, which makes two million links."""
    client.record("1.0", [1], [])
    for previous in range(1, RESULTS):
        client.record("1.0", [1], [previous])
    for minor in range(200):
        client.post(2, "1.0", f"1.{minor + 1}")

    client.correct(1, steps=[1, 2])
    tally = client.timed("reruns/plan", page=1)["tally"]
    assert tally == {"ready": 1, "waiting": RESULTS - 1, "blocked": 0, "clear": 0}, tally


on_a_new_server(one_long_loop)
on_a_new_server(a_defect_in_each_release)
on_a_new_server(a_correction_that_reaches_everything)
