#!/usr/bin/env python3
"""Asks for 500 boards among 20,000 sites, with 156,000 postings and 100 sightlines for each site.

It takes about a quarter of an hour, so the gate doesn't run it:

    stet build && PROGRAM=$PWD/tmp/main PORT=8091 slow/big_quote.py
"""
import os
import random
import sys
import tempfile
from concurrent.futures import ThreadPoolExecutor

sys.path.insert(0, os.path.join(os.path.dirname(os.path.abspath(__file__)), "..", "test"))
from largest import BOARDS, FORTNIGHTS, SITES
from largest import call, headers, local, request_for, slowest, start_server

CAMPAIGNS_EACH_FORTNIGHT, SIGHTLINES = 12, 100


def for_each_site(send):
    with ThreadPoolExecutor(8) as pool:
        list(pool.map(send, range(SITES)))
    local.connection = None  # The server closes one that's been idle for long.


def log_in():
    login = call("POST", "/login", {"name": "boss", "password": "a long password"})
    headers["authorization"] = f"Bearer {login['token']}"
    return login["id"]


def request_in(districts, *terms):
    wants = [{"district": each, "boards": BOARDS // len(districts)} for each in districts]
    return {**request_for(*terms), "districts": wants}


def open_agency(boss, districts):
    """Each road runs through every district. No two of the booked brands are rivals, so any
    sightline can be added, but b0 is a rival of b1."""
    def add_site(i):
        numbers = random.Random(i)
        audience = numbers.randint(1_000, 90_000)
        call("PUT", f"/sites/s{i}", {
            "district": districts[i % 100 * len(districts) // 100], "road": f"road-{i // 100}",
            "position_m": i % 100 * 120,
            "daily_audience": audience, "daily_rate_cents": audience // numbers.randint(5, 15),
        })

    for_each_site(add_site)
    for i in range(200):
        call("PUT", f"/crews/c{i}", {"foreman": boss, "districts": districts, "jobs_per_day": 100})
    for i in range(6):
        call("PUT", f"/brands/b{i}", {"category": f"category-{max(i, 1)}"})
    for fortnight in range(FORTNIGHTS):
        for n in range(CAMPAIGNS_EACH_FORTNIGHT):
            call("POST", "/campaigns", request_in(districts, boss, 2 + n % 4, fortnight, 1), 201)
    rival = request_for(boss, 1, 0, FORTNIGHTS)
    call("POST", "/campaigns", {**rival, "districts": [{"district": districts[0], "boards": 50}]}, 201)
    for_each_site(lambda i: [
        call("PUT", f"/sites/s{i}/sightlines/s{(i + step) % SITES}", status=204)
        for step in range(1, SIGHTLINES // 2 + 1)
    ])


def check(boss, districts):
    for name, fortnights in [("a fortnight", 1), ("a year", FORTNIGHTS)]:
        request = request_in(districts, boss, 0, 0, fortnights)
        call("POST", "/quotes", request, timed_as=f"quote for {name}")
        refusal = call("POST", "/quotes", {**request, "budget_cents": 1}, 409, f"refusal for {name}")
        request["budget_cents"] = int(refusal["price_cents"])
        call("POST", "/quotes", request, timed_as=f"quote for {name} at the price that was named")
    for name, seconds in slowest.items():
        print(f"{' and '.join(districts)}, {name}: {seconds:.3f} s")
    assert max(slowest.values()) < 12, "that's half of the time that a request may take"
    slowest.clear()


if __name__ == "__main__":
    for districts in [["city"], ["north", "south"]]:
        with tempfile.TemporaryDirectory() as folder:
            os.chdir(folder)
            server = start_server()
            try:
                boss = log_in()
                open_agency(boss, districts)
                check(boss, districts)
            finally:
                server.kill()
                server.wait()
