#!/usr/bin/env python3
"""Takes the built server to some of its limits, and checks what it refuses and in which words."""
import sys

sys.dont_write_bytecode = True
from client import RegisterFull, running_server

STACK = "Stack,2.0.0,Stack,"


def refusal(change):
    try:
        change()
    except RegisterFull as full:
        return str(full)


def only_standing_defects_count_against_results():
    too_many_pairs = "The register is full. Its results times its standing defects can be up to 10,000,000."
    with running_server("pairs") as (_, ann):
        ann.add_steps(["Flat", "Stack", "Astrometry"])
        for _ in range(1000):
            ann.post(1, "1.0", "1.1")
        ann.import_copies(STACK, 10_000)
        assert refusal(lambda: ann.record("2.0", [2], [])) == too_many_pairs

        ann.call("defects/withdraw", number=1, revision=0, reason="A false alarm")
        assert refusal(lambda: ann.post(1, "1.0", "1.1")) == "The register is full. It holds up to 1,000 defects."
        assert ann.record("2.0", [2], []) == 10_001
        assert refusal(lambda: ann.call("defects/reinstate", number=1, revision=1)) == too_many_pairs
        assert ann.call("impact/page", number=1)["summary"]["is_withdrawn"]


def one_result_has_up_to_20_000_inputs():
    with running_server("inputs") as (_, ann):
        ann.add_steps(["Flat", "Stack", "Astrometry"])
        ann.import_copies(STACK, 20_001)
        too_many = "The register is full for this result. One can have up to 20,000 inputs."
        assert refusal(lambda: ann.record("2.0", [2], range(1, 20_002))) == too_many
        assert ann.record("2.0", [2], range(1, 20_001)) == 20_002


only_standing_defects_count_against_results()
one_result_has_up_to_20_000_inputs()
