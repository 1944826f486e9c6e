#!/usr/bin/env python3
"""Fills one issue with the most bids that it takes, each as large as it can be, and closes it after
a long history, with as many campaigns again. Then a backlog of issues comes due for the campaigns.
PROGRAM is the built server, and PORT is a free port."""
import tempfile
import time
from concurrent.futures import ThreadPoolExecutor

from built_server import approve, call, join, log_in_writer, name, open_issue, serving, timestamp

MAX_BIDS = 5_000
CAMPAIGNS = 5_000  # Only the number of approved sponsors limits these.
BACKLOG = 13
EARLIER_ISSUES = 3_650  # Ten years of a daily newsletter.


def timed(label, *arguments):
    started = time.monotonic()
    reply = call(*arguments)
    print(f"{label}: {(time.monotonic() - started) * 1000:.0f} ms")
    return reply


def run(pool):
    writer = log_in_writer()
    sponsors = list(pool.map(join, range(MAX_BIDS + CAMPAIGNS)))
    list(pool.map(lambda number: approve(writer, number), range(MAX_BIDS + CAMPAIGNS)))
    timed("/approvals", "GET", "/approvals?limit=200", None, writer)

    # Everyone does as well as their slot predicts, so the estimates stay equal.
    def sell_earlier_issue(number):
        issue = open_issue(writer)
        for slot in range(3):
            terms = {"price": 3 - slot, "budget": 100, "competitors": []}
            call("PUT", f"{issue}/bid", terms, sponsors[(number * 3 + slot) % MAX_BIDS])
        call("POST", f"{issue}/close", None, writer)
        call("PUT", f"{issue}/clicks", {"clicks": [100, 60, 40]}, writer)

    list(pool.map(sell_earlier_issue, range(EARLIER_ISSUES)))
    issue = open_issue(writer)

    # All but the three lowest bidders name the highest, so the auction has to look at every bid.
    def place_bid(number, expect=200):
        competitors = [name(MAX_BIDS + CAMPAIGNS + other) for other in range(50)]
        if 3 <= number < MAX_BIDS - 1:
            competitors[-1] = name(MAX_BIDS - 1)
        terms = {"price": number + 1, "budget": 100_000_000, "competitors": competitors}
        return call("PUT", f"{issue}/bid", terms, sponsors[number], expect)

    # The campaigns all name the highest bidder too, and take none of the issue's places.
    def set_campaign(number):
        competitors = [name(other) for other in range(MAX_BIDS - 50, MAX_BIDS)]
        terms = {"price": 9, "budget": 100, "competitors": competitors, "total_budget": 100}
        call("PUT", "/campaign", terms, sponsors[number])

    for number in range(MAX_BIDS, MAX_BIDS + CAMPAIGNS):
        set_campaign(number)
    list(pool.map(place_bid, range(MAX_BIDS)))
    assert place_bid(MAX_BIDS, expect=409)["error"] == "too_many_bids"
    place_bid(MAX_BIDS - 1)  # A full issue still takes revisions.

    # The highest reserve is over every bid, and they all count again once it has come down.
    timed("reserve", "PUT", f"{issue}/reserve", {"reserve": 10_000}, writer)
    assert place_bid(MAX_BIDS - 1, expect=400)["error"] == "under_reserve"
    call("PUT", f"{issue}/reserve", {"reserve": 0.75}, writer)

    assert timed("estimate", "GET", "/estimate", None, sponsors[0])["expected_clicks"] == 100
    slots = timed("close", "POST", f"{issue}/close", None, writer)["slots"]
    assert [slot["sponsor"] for slot in slots] == [name(MAX_BIDS - 1), name(2), name(1)], slots
    assert [int(slot["price"]) for slot in slots] == [3, 2, 1], slots
    timed("upload", "PUT", f"{issue}/clicks", {"clicks": [1, 2, 3]}, writer)
    for path in ["/issues", "/sponsors", "/invoices"]:
        timed(path, "GET", f"{path}?limit=200", None, sponsors[1])
    assert call("GET", f"{issue}/result", None, sponsors[-1]) == {"outcome": "lost"}

    # A campaign can afford one win, so each issue goes to the next three in the tie.
    deadline = int(time.time()) + 3
    backlog = [open_issue(writer, timestamp(deadline)) for _ in range(BACKLOG)]
    time.sleep(deadline - time.time())
    last_winner = sponsors[MAX_BIDS + 3 * BACKLOG - 1]
    timed("pause behind a backlog", "POST", "/campaign/pause", None, last_winner)
    lineups = [call("GET", f"{due}/lineup", None, writer) for due in backlog]
    winners = [slot["sponsor"] for lineup in lineups for slot in lineup["slots"]]
    assert winners == [name(MAX_BIDS + at) for at in range(3 * BACKLOG)], winners
    timed("campaigns' upload", "PUT", f"{backlog[0]}/clicks", {"clicks": [100_000_000] * 3}, writer)
    assert timed("/campaign", "GET", "/campaign", None, sponsors[MAX_BIDS])["spent"] == 99


with tempfile.TemporaryDirectory() as data, ThreadPoolExecutor(4) as pool, serving(data):
    run(pool)
