#!/usr/bin/env python3
"""Grows the built server's register, with hundreds of defects that each reach every result."""
import sys

sys.dont_write_bytecode = True
from checks import time_every_read
from client import running_server

STACK = "Stack,2.0.0,Stack,R1"


def post_defects(client, first, last):
    for minor in range(first, last + 1):
        client.post(1, "1.0", f"1.{minor}")


def more_results():
    with running_server("more_results") as (_, ann):
        ann.add_steps(["Flat", "Stack", "Astrometry"])
        ann.record("1.0", [1], [])
        post_defects(ann, 1, 200)
        ann.import_copies(STACK, 20_000)
        check_answers(time_every_read(ann))

    with running_server("more_results") as (_, ann):
        check_answers(time_every_read(ann))
        ann.timed("retiring/confirm", {"status": "suspect"}, number=2, move="retire")
        ann.timed("defects/withdraw", number=1, revision=0, reason="A false alarm")


def check_answers(answers):
    assert answers["reruns/plan"][0]["tally"] == {"ready": 1, "waiting": 20_000, "blocked": 0, "clear": 0}
    assert "new-R2," in answers["rerun_sheet/download"][0]
    assert [found["total"] for found in answers["search/results"]] == [20_001, 20_001]
    assert len(answers["impact/list"][0]) == 200
    assert [len(page["chains"]) for page in answers["results/page"]] == [200, 200]
    assert answers["impact/page"][0]["impact"]["reached"] == 20_001


def more_defects():
    with running_server("more_defects") as (_, ann):
        ann.add_steps(["Flat", "Stack", "Astrometry"])
        ann.record("1.0", [1], [])
        post_defects(ann, 1, 240)  # Each traces the register, so most go in while it's small.
        ann.import_copies(STACK, 10_000)
        post_defects(ann, 241, 300)
        tally = ann.timed("reruns/plan", page=1)["tally"]
        assert tally == {"ready": 1, "waiting": 10_000, "blocked": 0, "clear": 0}, tally


more_results()
more_defects()
