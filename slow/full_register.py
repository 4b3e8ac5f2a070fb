#!/usr/bin/env python3
"""Grows registers of many shapes until the built server refuses, and then opens every screen.

It knows none of the limits. Run it as slow/other_shapes.py is run, with the names of some shapes
if you don't want them all.
"""
import itertools
import pathlib
import random
import sys

sys.dont_write_bytecode = True
sys.path.append(str(pathlib.Path(__file__).resolve().parent.parent / "test"))
from checks import time_every_read
from client import SHEET_ROWS, RegisterFull, running_server

LONGEST_WAIT = 15  # In seconds, which is half of what the server allows a request.
WIDE = "𝕨"  # The most bytes that a character can take.
FRAME = "Frame,1.0.0,Step 1,"


def fits(change):
    """The only refusal that's allowed says that the register is full."""
    try:
        change()
    except RegisterFull:
        return False
    return True


def until_refused(client, change):
    """Returns how many changes were accepted. Her plan has to open on the way, too."""
    for done in itertools.count():
        if not fits(lambda: change(done)):
            return done
        if done.bit_count() == 1:
            client.call("reruns/plan", page=1)


def record_wide(client, version, steps, inputs, **details):
    client.record(version, steps, inputs, title=WIDE * 120, **details)


def post_wide(client, minor):
    """Each is fixed in the version where the next begins, so only the first reaches 1.0."""
    client.post(1, f"1.{minor}", f"1.{minor + 1}", title=WIDE * 120, description=WIDE * 2000)


def post_shuffled(client, count):
    """Each reaches whatever used step 1 in 1.0."""
    for minor in random.Random(count).sample(range(count), count):
        client.post(1, "1.0", f"1.{minor + 1}")


def many_results(client):
    """Each has many steps and inputs and a long location, and 100 defects reach them all."""
    post_shuffled(client, 100)
    client.import_copies(FRAME, 50)
    steps = ";".join(f"Step {step}" for step in range(1, 11))
    inputs = ";".join(f"R{number}" for number in range(1, 50))
    sheet = "title,version,steps,inputs,location\n" + f"{'é' * 120},1.0.0,{steps},{inputs},{'é' * 200}\n" * SHEET_ROWS
    until_refused(client, lambda _: client.call("imports/confirm", sheet=sheet))
    until_refused(client, lambda _: record_wide(client, "1.0", [1], [1]))


def long_chains(client):
    """Each card has a long chain from each defect. A Map has most room to spare at 16,385 keys."""
    client.call("account/rename", edited={"was": "Admin", "now": WIDE * 100})
    post_shuffled(client, 610)
    record_wide(client, "1.0", [1], [])
    until_refused(client, lambda done: record_wide(client, "2.0", [2], [done + 1]))


def defects_out_of_order(client):
    """The advised version is found by stepping through all of them, and the last was posted first."""
    until_refused(client, lambda done: post_wide(client, 999 - done if done < 1000 else done))
    until_refused(client, lambda _: client.import_copies(FRAME, SHEET_ROWS))


def a_wide_survey(client):
    client.import_copies(FRAME, 3650)
    until_refused(client, lambda _: record_wide(client, "1.0", [2], range(1, 3651)))
    until_refused(client, lambda done: client.post(1, "1.0", f"1.{done + 1}"))


def stand_ins_for_everything(client):
    """Each clear frame was replaced by a suspect one, which was retired. Mosaics use all that they may."""
    post_shuffled(client, 50)
    record_wide(client, "1.0", [1], [])
    count = 30_000
    for _ in range(count):
        record_wide(client, "2.0", [2], [])
    for number in range(2, count + 2):
        record_wide(client, "2.0", [2], [1], replacing=number)
    client.call("retiring/confirm", client.ticking_the_box(1))

    def record_mosaic(width):
        record_wide(client, "1.0", [1], range(2, width + 2))

    widest = next(width for width in range(count, 0, -1000) if fits(lambda: record_mosaic(width)))
    until_refused(client, lambda _: record_mosaic(widest))


def many_steps(client):
    added = until_refused(client, lambda done: client.add_steps([f"{done:04}{WIDE * 56}"]))
    every_step = list(range(20 + added, 0, -1))
    until_refused(client, lambda done: post_wide(client, done))
    record_wide(client, "1.0", every_step, [])
    until_refused(client, lambda _: record_wide(client, "1.0", every_step, [1]))


def long_descriptions(client):
    client.post(1, "1.0", "1.1")
    record_wide(client, "1.0", [1], [])
    until_refused(client, lambda _: record_wide(client, "2.0", [2], [1], description="\x01" * 2000))


def long_histories(client):
    """Each correction swaps all of a mosaic's inputs for others."""
    client.import_copies(FRAME, 40_000)
    record_wide(client, "1.0", [2], [])

    def correct(done):
        client.correct(40_001, reason=WIDE * 300, inputs=list(range(1 + done % 2, 40_001, 2)))

    def reinstate(done):
        assert fits(lambda: client.call("defects/withdraw", number=2, revision=2 * done, reason=WIDE * 300))
        client.call("defects/reinstate", number=2, revision=2 * done + 1)

    until_refused(client, correct)
    client.post(1, "1.0", "1.1")
    client.post(3, "1.0", "1.1")
    until_refused(client, reinstate)


def check(shape):
    print(shape.__name__)
    with running_server(shape.__name__, LONGEST_WAIT) as (_, client):
        client.add_steps(f"Step {step}" for step in range(1, 21))
        shape(client)

    with running_server(shape.__name__, LONGEST_WAIT) as (server, client):
        [defect] = time_every_read(client)["impact/page"]
        fits(lambda: client.correct(client.count_results(), reason="A typo", version="1.0.1"))
        client.timed("retiring/confirm", client.ticking_the_box(1))
        client.timed("defects/withdraw", number=1, revision=defect["revision"], reason=WIDE * 300)
        status = pathlib.Path(f"/proc/{server.pid}/status").read_text()
        print(next(line for line in status.splitlines() if line.startswith("VmHWM")))


SHAPES = [
    many_results, long_chains, defects_out_of_order, a_wide_survey, stand_ins_for_everything,
    many_steps, long_descriptions, long_histories,
]
for shape in SHAPES:
    if shape.__name__ in sys.argv[1:] or not sys.argv[1:]:
        check(shape)
