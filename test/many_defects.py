#!/usr/bin/env python3
"""Grows the built server's register, with hundreds of defects that each reach every result."""
import sys

sys.dont_write_bytecode = True
from client import running_server

STACK = "Stack,2.0.0,Stack,R1"


def post_defects(client, first, last):
    for minor in range(first, last + 1):
        client.post(1, "1.0", f"1.{minor}")


def more_results():
    with running_server("more_results") as (_, ann):
        ann.add_steps(["Flat", "Stack", "Astrometry"])
        ann.record("1.0", [1], [])
        post_defects(ann, 1, 200)
        ann.import_copies(STACK, 20_000)
        check_screens(ann)

    with running_server("more_results") as (_, ann):
        check_screens(ann)
        ann.timed("recording/set_retired", {"status": "suspect"}, number=2, is_retired=True)
        ann.timed("defects/withdraw", number=1, revision=0, reason="A false alarm")


def check_screens(ann):
    assert ann.timed("reruns/plan", page=1)["tally"] == {"ready": 1, "waiting": 20_000, "blocked": 0, "clear": 0}
    assert "new-R2," in ann.timed("rerun_sheet/download")
    assert ann.timed("search/results", query={})["total"] == 20_001
    assert len(ann.timed("impact/list")) == len(ann.timed("results/page", number=2)["chains"]) == 200
    ann.timed("lineage/around", number=2)
    assert ann.timed("impact/page", number=1)["impact"]["reached"] == 20_001
    ann.timed("impact/affected", number=1, query={})


def more_defects():
    with running_server("more_defects") as (_, ann):
        ann.add_steps(["Flat", "Stack", "Astrometry"])
        ann.record("1.0", [1], [])
        post_defects(ann, 1, 240)  # Each traces the register, so most go in while it's small.
        ann.import_copies(STACK, 10_000)
        post_defects(ann, 241, 300)
        tally = ann.timed("reruns/plan", page=1)["tally"]
        assert tally == {"ready": 1, "waiting": 10_000, "blocked": 0, "clear": 0}, tally


more_results()
more_defects()
