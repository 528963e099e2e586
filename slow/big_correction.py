#!/usr/bin/env python3
"""Corrects a brand into the category of another, when the two take turns on all 20,000 sites for a
year. That's 520,000 postings.

It takes a few minutes, so the gate doesn't run it:

    stet build && PROGRAM=$PWD/tmp/main PORT=8091 slow/big_correction.py
"""
import os
import sys
import tempfile
from concurrent.futures import ThreadPoolExecutor
from datetime import timedelta

sys.path.insert(0, os.path.join(os.path.dirname(os.path.abspath(__file__)), "..", "test"))
from largest import BOARDS, FORTNIGHTS, SITES, START
from largest import call, headers, request_for, slowest, start_server


def for_each_site(send):
    with ThreadPoolExecutor(8) as pool:
        list(pool.map(send, range(SITES)))


def correct(brand, category, status=200):
    timed_as = f"{brand} to {category}"
    return call("PUT", f"/brands/{brand}", {"category": category}, status, timed_as)


def book(buyer, brand, turn, district):
    """Each turn starts the day after the last one's posters are covered."""
    request = request_for(buyer, brand, 0, 1)
    request.update(start=str(START + timedelta(days=15 * turn)), spacing_m=0, stagger_days=0)
    request["districts"][0]["district"] = f"d{district}"
    call("POST", "/campaigns", request, 201)


def open_agency():
    login = call("POST", "/login", {"name": "boss", "password": "a long password"})
    headers["authorization"] = f"Bearer {login['token']}"
    for_each_site(lambda i: call("PUT", f"/sites/s{i}", {
        "district": f"d{i // BOARDS}", "road": "ring", "position_m": i * 100,
        "daily_audience": 1_000, "daily_rate_cents": 100,
    }))
    for i in range(SITES // BOARDS):
        crew = {"foreman": login["id"], "districts": [f"d{i}"], "jobs_per_day": 1_000}
        call("PUT", f"/crews/c{i}", {**crew, "weekdays": "mon tue wed thu fri sat sun".split()})
    for brand, category in [("b0", "cola"), ("b1", "car"), ("b2", "bank")]:
        call("PUT", f"/brands/{brand}", {"category": category})
    for turn in range(FORTNIGHTS):
        for district in range(SITES // BOARDS):
            is_last = (turn, district) == (FORTNIGHTS - 1, SITES // BOARDS - 1)
            book(login["id"], 2 if is_last else turn % 2, turn, district)
    for_each_site(lambda i: [
        call("PUT", f"/sites/s{i}/sightlines/s{(i + step) % SITES}", status=204)
        for step in range(1, 3)
    ])


def check():
    campaigns = call("GET", "/campaigns?limit=500")
    assert correct("b1", "bank", 409)["error"] == "rivals_in_sight"
    correct("b1", "cola")
    correct("b1", "car")
    assert call("GET", "/campaigns?limit=500") == campaigns
    for name, seconds in slowest.items():
        print(f"{name}: {seconds:.3f} s")
    assert max(slowest.values()) < 12, "that's half of the time that a request may take"


if __name__ == "__main__":
    with tempfile.TemporaryDirectory() as folder:
        os.chdir(folder)
        server = start_server()
        try:
            open_agency()
            check()
        finally:
            server.kill()
            server.wait()
