#!/usr/bin/env python3
"""Has a year of issues come due for the largest campaigns while the server is down. They have to
close by themselves about as fast as a request closes them. PROGRAM is the built server, and PORT is
a free port."""
import shutil
import tempfile
import time
from concurrent.futures import ThreadPoolExecutor

from built_server import approve, call, join, log_in_writer, name, open_issue, serving, timestamp

CAMPAIGNS = 5_000
BACKLOG = 52


def set_campaigns(writer):
    competitors = [name(CAMPAIGNS + other) for other in range(50)]
    terms = {"price": 9, "budget": 100, "competitors": competitors, "total_budget": 1_000}
    with ThreadPoolExecutor(4) as pool:
        sponsors = list(pool.map(join, range(CAMPAIGNS)))
    for number, sponsor in enumerate(sponsors):
        approve(writer, number)
        call("PUT", "/campaign", terms, sponsor)
    return sponsors


# A campaign can afford ten wins, so each ten issues go to the next three in the tie.
def check_order(writer, backlog):
    for at, issue in enumerate(backlog):
        slots = call("GET", f"{issue}/lineup", None, writer)["slots"]
        winners = [name(at // 10 * 3 + slot) for slot in range(3)]
        assert [slot["sponsor"] for slot in slots] == winners, (at, slots)


with tempfile.TemporaryDirectory() as folder:
    data, same_data = f"{folder}/data", f"{folder}/copy"
    with serving(data):
        writer = log_in_writer()
        sponsors = set_campaigns(writer)
        deadline = int(time.time()) + 10
        backlog = [open_issue(writer, timestamp(deadline)) for _ in range(BACKLOG)]
    shutil.copytree(data, same_data)
    time.sleep(deadline - time.time())

    with serving(same_data):
        started = time.monotonic()
        call("POST", "/campaign/pause", None, sponsors[-1])
        prompted = time.monotonic() - started
        print(f"closed by a pause: {prompted:.1f} s")
        check_order(writer, backlog)

    with serving(data):
        started = time.monotonic()
        while call("GET", backlog[-1], None, writer)["stage"] == "open":
            assert time.monotonic() - started < prompted * 1.5, "the backlog is slow to close"
            time.sleep(0.1)
        print(f"closed by themselves: {time.monotonic() - started:.1f} s")
        check_order(writer, backlog)
