"""What the scripts here and in slow/ check of a large register, whatever its shape."""
import csv
import http.client
import io
import pathlib
import re
import threading
import time

from client import SHEET_BYTES, SHEET_ROWS, fault, running_server, sheet_of

RESULTS, DEFECTS, STEPS = 10_000, 60, 20
LONG_PATH = "".join(f"/{folder}" for folder in range(100, 175))


def time_retiring(client):
    """Retires the first result that's in use, with all that's built on it, and puts them back.
    Returns how long the retiring took."""
    in_use = client.call("search/results", query={"filter": "status:suspect,status:clear", "sort": "recorded_at"})
    first = in_use["rows"][0]["number"]
    retiring = client.ticking_the_box(first)
    began = time.monotonic()
    client.timed("retiring/confirm", retiring)
    taken = time.monotonic() - began
    assert client.count_retired() == 1 + len(retiring["counted"])
    client.timed("retiring/confirm", client.ticking_the_box(first))
    assert client.count_retired() == 0
    return taken


def time_corrections(client):
    """Gives the first result every step, and the last every input, which brings in most defects."""
    last = client.count_results()
    every_step = list(range(1, STEPS + 1))
    if len(client.call("corrections/correction_start", number=1)["recipe"]["steps"]) < STEPS:
        client.correct(1, steps=every_step)
    client.correct(last, inputs=list(range(1, last)))
    refusal = client.correct(last, status=400, version="0", inputs=[])
    assert "Only a replacement can be clear" in refusal["message"], refusal
    assert len(client.timed("results/page", number=last)["corrections"]) == 1


def every_read(client):
    """Returns each of the server's queries, with the arguments of each call to make of it."""
    last = client.count_results()
    recipe = client.call("corrections/correction_start", number=last)["recipe"]
    step_name = client.call("steps/list")[0]["wording"]["name"]
    first_and_last = [{"number": 1}, {"number": last}]
    return {
        "account/me": [{}],
        "corrections/correction_start": [{"number": last}],
        "impact/affected": [{"number": 1, "query": {}}],
        "impact/forecast": [{"fault": fault(1, "0", None)}],
        "impact/list": [{}],
        "impact/page": [{"number": 1}],
        "imports/outcome": [{"imported": [{"row": 2, "number": last}]}],
        "imports/preview": [{"sheet": sheet_of(f"Stack,1.0.0,{step_name},R{last}")}],
        "lineage/around": first_and_last,
        "notes/mine": [{"number": last}],
        "people/list": [{}],
        "recording/replacement_start": first_and_last,
        "rerun_sheet/download": [{}],
        "reruns/plan": [{"page": 1}, {"page": last}],
        "results/forecast": [{"recipe": recipe}],
        "results/page": first_and_last,
        "results/reach_changes": [{}],
        "retiring/offer": [asked | {"move": "retire"} for asked in first_and_last],
        "search/inputs": [{"typed": "R1", "chosen": recipe["inputs"]}],
        "search/results": [{"query": {"sort": "status"}}, {"query": {"sort": "title"}}],
        "steps/list": [{}],
    }


def exported_queries():
    sources = (pathlib.Path(__file__).resolve().parent.parent / "src").glob("*.stet")
    return {f"{it.stem}/{name}" for it in sources for name in re.findall(r"(?m)^export query (\w+)", it.read_text())}


def time_every_read(client):
    """Returns each query's answers, in the order of its calls."""
    reads = every_read(client)
    assert reads.keys() == exported_queries(), f"Bring every_read up to date: {reads.keys() ^ exported_queries()}"
    return {export: [client.timed(export, given) for given in calls] for export, calls in reads.items()}


def time_largest_requests(client):
    """Sends nearly all that a request can hold to the queries that take a list or a search."""
    last = client.count_results()
    every_result = list(range(1, last + 1))
    client.timed("impact/affected", number=1, query={"page_size": last})

    unlisted = list(range(100, 80_000))
    client.timed("results/forecast", recipe={"version": "1", "steps": unlisted, "inputs": every_result})
    long_filter = ",".join(f"step:{step}" for step in unlisted)
    client.timed("search/results", status=400, query={"filter": long_filter})
    pieces = " ".join(LONG_PATH[at : at + size] for at in range(100, 300) for size in range(1, 100))
    for words in [pieces, pieces[:1000], " ".join(f"{word:x}" for word in range(160_000))]:
        client.timed("search/results", query={"search": words})
        client.timed("search/inputs", typed=words, chosen=every_result)


def chained_sheet(first_input):
    """Each row has the one before it as its input."""
    inputs = [f"R{first_input}"] + [f"row{row}" for row in range(SHEET_ROWS - 1)]
    rows = [f"row{row},Field {row},9.0.0,Step 0,{name}" for row, name in enumerate(inputs)]
    return "\n".join(["label,title,version,steps,inputs"] + rows)


def time_sheets(client):
    """Imports her reruns as they're advised, and then the largest sheets of several kinds."""
    rows = list(csv.reader(io.StringIO(client.timed("rerun_sheet/download"))))
    assert len(rows) - 1 == client.call("reruns/plan", page=1)["in_sheet"]
    if rows[1:]:
        filled = io.StringIO()
        csv.writer(filled).writerows(rows[:1] + [row[:3] + [row[4]] + row[4:] for row in rows[1:]])
        assert [made["status"] for made in client.import_sheet(filled.getvalue())] == ["clear"] * len(rows[1:])

    last = client.count_results()
    made = client.import_sheet(chained_sheet(last))
    assert [it["number"] for it in made] == list(range(last + 1, last + 1 + SHEET_ROWS))

    header = "title,version,steps,inputs\n"
    many_inputs = ";".join(f"R{number}" for number in range(last - 138, last))
    assert len(client.import_sheet(header + f"Mosaic,9.0.0,Step 0,{many_inputs}\n" * SHEET_ROWS)) == SHEET_ROWS

    row = header + "Mosaic,9.0.0,"
    for start, filler in [("", ","), (header, "\n"), (row, "; "), (row, ";"), (row, "é"), (row + "Step 0,", "R1;")]:
        sheet = start + filler * ((SHEET_BYTES - len(start)) // len(filler.encode()))
        assert "refused" in client.timed("imports/preview", sheet=sheet)
        client.timed("imports/confirm", status=400, sheet=sheet)


def on_a_new_server(check):
    print(check.__name__)
    with running_server(check.__name__) as (_, client):
        client.add_steps(f"Step {step}" for step in range(STEPS))
        check(client)
        time_every_read(client)
        time_largest_requests(client)
        time_retiring(client)
        time_corrections(client)
        time_sheets(client)


def kill_during(folder, taken, count, at_first, prepare):
    """Kills the server at moments spread over the time that a change has `taken`, and a little after.
    It has to start again with all of the change or none, which `count` tells apart. `prepare` returns
    the change's export and arguments, and the count once it's made."""
    possible = [at_first]
    for eighths in range(12):
        with running_server(folder) as (server, client):
            assert count(client) in possible, (count(client), possible)
            export, arguments, after = prepare(client)
            before = count(client)
            killer = threading.Timer(taken * eighths / 8, server.kill)
            killer.start()
            try:
                client.call(export, arguments)
                possible = [after]
            except (OSError, http.client.HTTPException):
                possible = [before, after]
            killer.join()

    with running_server(folder) as (_, client):
        assert count(client) in possible, (count(client), possible)
