#!/usr/bin/env python3
"""Retires a chain of 10,000 results in the built server, puts it back, and kills the server meanwhile."""
import sys

sys.dont_write_bytecode = True
from checks import DEFECTS, RESULTS, kill_during, time_retiring
from client import Client, running_server


def record_chain(client):
    """Each result has the one before it as its input, and every defect reaches them all."""
    client.add_steps(["Flat", "Stack"])
    client.record("1.0", [1], [])
    for number in range(2, RESULTS + 1):
        client.record("1.0", [2], [number - 1], title=f"Field {number}")
    for minor in range(DEFECTS):
        client.post(1, "1.0", f"1.{minor + 1}")


def check_offer(client):
    offer = client.timed("retiring/offer", number=1, move="retire")
    assert offer["counted"] == list(range(2, RESULTS + 1))
    assert [(it["number"], it["title"]) for it in offer["named"]] == [(n, f"Field {n}") for n in range(2, 12)]


def retiring_them_all(client):
    if client.count_retired() > 0:
        client.call("retiring/confirm", client.ticking_the_box(1))
    assert client.count_retired() == 0
    return "retiring/confirm", client.ticking_the_box(1), RESULTS


with running_server("chain") as (_, client):
    record_chain(client)
    check_offer(client)
    taken = time_retiring(client)
kill_during("chain", taken, Client.count_retired, 0, retiring_them_all)
