#!/usr/bin/env python3
"""Posts one defect on the built server, in surveys whose light curves each use all of the frames."""
import csv
import io
import sys

sys.dont_write_bytecode = True
from client import running_server


def record_survey(ann, frames, curves):
    ann.import_copies("Frame,1.0.0,Flat,", frames)
    for _ in range(curves):
        ann.record("1.0", [2], range(1, frames + 1), title="Light curve")


def check_survey(frames, curves):
    """Returns the rows of her download."""
    with running_server(f"survey_of_{frames}") as (_, ann):
        ann.add_steps(["Flat", "Stack", "Astrometry"])
        bo = ann.invite("bo")
        record_survey(ann, frames, curves)
        his = bo.record("2.0", [2], [])
        ann.post(1, "1.0", "1.1")

        assert bo.timed("reruns/plan", page=1)["reruns"] == []
        assert bo.timed("recording/replacement_start", number=his)["steps"] == [2]
        first = ann.timed("reruns/plan", page=1)
        assert first["tally"] == {"ready": frames, "waiting": curves, "blocked": 0, "clear": 0}
        last = ann.timed("reruns/plan", page=first["page_count"])
        assert last["reruns"][-1]["summary"]["number"] == frames + curves
        assert len(ann.timed("recording/replacement_start", number=frames + 1)["inputs"]) == frames
        rows = list(csv.DictReader(io.StringIO(ann.timed("rerun_sheet/download"))))
        assert len(rows) == first["in_sheet"]
        return [(row["replaces"], row["advised"]) for row in rows]


assert check_survey(3650, 1000) == [(f"R{number}", "1.1.0") for number in range(1, 1001)]
assert check_survey(365, 10_000)[364:366] == [("R365", "1.1.0"), ("R366", "1.0.0")]
