#!/usr/bin/env python3
"""Runs the built server with a route far larger than a real one, and the longest tour allowed.

It has 150 inns with beds for two years. Eight clients then compete for the same dates until no
chain is left, and then to move all those tours a day later. After each, every inn's booked beds are
compared with what those clients were told, and at the end so is each arrival's From and Next.
"""
import collections
import datetime
import http.cookiejar
import json
import os
import subprocess
import tempfile
import time
import urllib.error
import urllib.request
from concurrent.futures import ThreadPoolExecutor

INNS, NIGHTS, BEDS, PARTY = 150, 21, 6, 3
FIRST = datetime.date.today() + datetime.timedelta(days=2)
URL = os.environ["URL"]
browser = urllib.request.build_opener(
    urllib.request.ProxyHandler({}), urllib.request.HTTPCookieProcessor(http.cookiejar.CookieJar())
)


def call(export, **arguments):
    request = urllib.request.Request(
        f"{URL}/_calls/{export}",
        json.dumps(arguments).encode(),
        {"content-type": "application/json", "origin": URL},
    )
    with browser.open(request, timeout=60) as reply:
        return json.loads(reply.read() or "null")


def wait_for_server():
    for _ in range(300):
        try:
            return browser.open(f"{URL}/healthz", timeout=5).close()
        except OSError:
            time.sleep(0.1)
    raise SystemExit("the server didn't start")


def set_up_route():
    route = {"name": "Long", "start": "A", "finish": "B", "length": 10 * (INNS + 1)}
    call("route/describe", change={"was": None, "now": route})
    last = FIRST + datetime.timedelta(days=720)
    season = {"first": str(FIRST), "last": str(last), "weekdays": list(range(1, 8)), "beds": BEDS}
    for number in range(1, INNS + 1):
        inn_id = call("inns/add", details={"name": f"Inn {number}", "town": "T", "km": 10 * number})
        call("beds/set_season", inn_id=inn_id, season=season)


def book_until_full(_):
    """Returns the id and the chain of each tour that this client booked."""
    booked = []
    while True:
        plan = call(
            "planning/plan", party_size=PARTY, start=str(FIRST), nights=NIGHTS, daily_limit=100
        )
        chain = plan["outcome"].get("fits")
        if chain is None:
            return booked
        try:
            booked.append((call("booking/book", seen=chain, party={"name": "Visser"}), chain))
        except urllib.error.HTTPError as refusal:
            reason = refusal.read().decode()
            assert "Nothing was booked" in reason, reason


def move_a_day_later(tour):
    """Returns the chain that the tour has afterwards, which is its old one if it couldn't move."""
    tour_id, booked = tour
    while True:
        shown = call("changes/plan", id=tour_id, start=str(FIRST + datetime.timedelta(days=1)))
        chain = shown["plan"]["outcome"].get("fits")
        if chain is None:
            return booked
        try:
            call("changes/confirm", seen={"tour_id": tour_id, "revision": 0, "chain": chain})
            return chain
        except urllib.error.HTTPError as refusal:
            reason = refusal.read().decode()
            assert "The tour is as it was" in reason, reason


def check_beds(chains):
    promised = collections.Counter()
    for chain in chains:
        for day in chain["days"][:NIGHTS]:
            promised[day["inn_id"], day["date"]] += PARTY

    for start in (FIRST, FIRST + datetime.timedelta(days=14)):
        for inn in call("beds/occupancy", **{"from": str(start)})["inns"]:
            for night in inn["nights"]:
                assert night["booked"] == promised[inn["id"], night["date"]] <= BEDS, night


def check_places(tours):
    promised = {}
    for tour_id, chain in tours:
        nights = chain["days"][:NIGHTS]
        inns = [{"inn": {"name": day["inn"], "town": day["to"], "phone": ""}} for day in nights]
        places = [{"start": "A"}, *inns, {"finish": "B"}]
        for day, before, after in zip(nights, places, places[2:]):
            promised[tour_id, day["inn_id"], day["date"]] = (before, after)

    for start in (FIRST, FIRST + datetime.timedelta(days=14)):
        for evening in call("arrivals/fortnight", **{"from": str(start)})["evenings"]:
            for arrival in evening["arrivals"]:
                night = (arrival["tour_id"], arrival["inn_id"], evening["date"])
                sent = (arrival.get("from"), arrival.get("next"))
                assert sent == promised.pop(night, (None, None)), arrival
    assert not promised, promised


with tempfile.TemporaryDirectory() as folder:
    organizer = {"ADMIN_EMAIL": "olga@example.com", "ADMIN_PASSWORD": "a-long-password"}
    server = subprocess.Popen([os.environ["PROGRAM"]], cwd=folder, env=os.environ | organizer)
    try:
        wait_for_server()
        call("account/sign_in", email="olga@example.com", password="a-long-password")
        set_up_route()
        began = time.monotonic()
        with ThreadPoolExecutor(8) as clients:
            tours = [tour for own in clients.map(book_until_full, range(8)) for tour in own]
        print(f"{len(tours)} tours were booked in {time.monotonic() - began:.1f} s")
        assert len(tours) >= 8
        check_beds([chain for _, chain in tours])

        began = time.monotonic()
        with ThreadPoolExecutor(8) as clients:
            chains = list(clients.map(move_a_day_later, tours))
        moved = sum(chain != booked for chain, (_, booked) in zip(chains, tours))
        print(f"{moved} tours were moved in {time.monotonic() - began:.1f} s")
        assert moved >= 8
        check_beds(chains)
        check_places([(tour_id, chain) for (tour_id, _), chain in zip(tours, chains)])
    finally:
        server.terminate()
        server.wait()
