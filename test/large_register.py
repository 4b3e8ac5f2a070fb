#!/usr/bin/env python3
"""Fills the built server with large registers of several shapes, and checks its answers and its speed."""
import random
import sys
import time

sys.dont_write_bytecode = True
from checks import DEFECTS, RESULTS, STEPS, chained_sheet, kill_during, on_a_new_server
from client import SHEET_ROWS, Client, running_server


def record_results(client, draw):
    """Every tenth result extends one long chain, and the others take a few inputs from anywhere."""
    recipes = {}
    for number in range(1, RESULTS + 1):
        if number % 10 == 1:
            inputs = [number - 10] if number > 1 else []
        else:
            inputs = draw.sample(range(1, number), min(number - 1, draw.randrange(4)))
        steps = draw.sample(range(1, STEPS + 1), 3)
        recipes[number] = {"version": f"1.{number // 100}", "steps": steps, "inputs": inputs}
        client.record(**recipes[number], title=f"Field {number}")
    return recipes


def post_defects(client, draw):
    """Returns each faulty pair of a step and a version."""
    faulty = set()
    for _ in range(DEFECTS):
        step, minor = draw.randint(1, STEPS), draw.randrange(RESULTS // 100)
        client.post(step, f"1.{minor}", f"1.{minor + 2}")
        faulty |= {(step, f"1.{minor}"), (step, f"1.{minor + 1}")}
    return faulty


def suspects_of(recipes, faulty):
    suspects = set()
    for number, recipe in recipes.items():
        is_hit = any((step, recipe["version"]) in faulty for step in recipe["steps"])
        if is_hit or suspects.intersection(recipe["inputs"]):
            suspects.add(number)
    return suspects


def years_of_a_survey(client):
    draw = random.Random(6397)
    suspects = suspects_of(record_results(client, draw), post_defects(client, draw))

    tally = client.timed("reruns/plan", page=1)["tally"]
    assert tally["ready"] + tally["waiting"] + tally["blocked"] == len(suspects), tally
    assert tally["clear"] == RESULTS - len(suspects), tally
    found = client.timed("search/results", query={"filter": "status:suspect", "sort": "title"})
    assert found["total"] == len(suspects)
    assert len(client.timed("impact/list")) == DEFECTS
    assert client.timed("lineage/around", number=5001)["left_out"] > RESULTS // 10 - 21
    assert client.timed("search/inputs", typed="r42", chosen=[])["offered"][0]["number"] == 42


def flats_replaced_nightly(client):
    """Ten years of flats, each replacing the last, and light curves that each used all of them."""
    flats = [client.record("1.0", [1], [])]
    for _ in range(3650):
        flats.append(client.record("1.0", [1], [], replacing=flats[-1]))
    for _ in range(100):
        client.record("1.0", [2], flats)
    client.post(1, "1.0", "1.1")

    tally = client.timed("reruns/plan", page=1)["tally"]
    assert tally == {"ready": 1, "waiting": 100, "blocked": 0, "clear": 0}, tally


def the_last_flat_redone(client):
    """The last flat is made from the light curves, so the one before stands in for their inputs."""
    flats = [client.record("1.0", [1], [])]
    for _ in range(3650):
        flats.append(client.record("1.0", [1], [], replacing=flats[-1]))
    curves = [client.record("1.0", [2], flats) for _ in range(100)]
    client.record("1.0", [1], curves, replacing=flats[-1])
    client.post(2, "1.0", "1.1")

    tally = client.timed("reruns/plan", page=1)["tally"]
    assert tally == {"ready": 100, "waiting": 1, "blocked": 0, "clear": 0}, tally
    assert client.timed("recording/replacement_start", number=curves[0])["inputs"] == [flats[-1]]


def kill_during_imports(folder):
    def one_more_sheet(client):
        return "imports/confirm", {"sheet": chained_sheet(1)}, client.count_results() + SHEET_ROWS

    with running_server(folder) as (_, client):
        began = time.monotonic()
        client.call("imports/confirm", sheet=chained_sheet(1))
        taken = time.monotonic() - began
        count = client.count_results()
    kill_during(folder, taken, Client.count_results, count, one_more_sheet)


on_a_new_server(years_of_a_survey)
kill_during_imports(years_of_a_survey.__name__)
on_a_new_server(flats_replaced_nightly)
on_a_new_server(the_last_flat_redone)
