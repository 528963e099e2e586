#!/usr/bin/env python3
"""Reports losses for which each of a year of campaigns has to try all 20,000 sites.

It takes a few minutes, so the gate doesn't run it:

    stet build && PROGRAM=$PWD/tmp/main PORT=8091 slow/big_loss.py
"""
import os
import sys
import tempfile
from concurrent.futures import ThreadPoolExecutor

sys.path.insert(0, os.path.join(os.path.dirname(os.path.abspath(__file__)), "..", "test"))
from largest import BOARDS, FORTNIGHTS, SITES, START
from largest import call, headers, request_for, slowest, start_server

SITES_ON_A_ROAD = 40


def for_each_site(send):
    with ThreadPoolExecutor(8) as pool:
        list(pool.map(send, range(SITES)))


def save_site(i, audience=1_000, rate=100):
    call("PUT", f"/sites/s{i}", {
        "district": "city", "road": f"road-{i // SITES_ON_A_ROAD}",
        "position_m": i % SITES_ON_A_ROAD * 100, "daily_audience": audience,
        "daily_rate_cents": rate,
    })


def open_agency():
    login = call("POST", "/login", {"name": "boss", "password": "a long password"})
    headers["authorization"] = f"Bearer {login['token']}"
    for_each_site(save_site)
    for i in range(200):
        crew = {"foreman": login["id"], "districts": ["city"], "jobs_per_day": 1_000}
        call("PUT", f"/crews/c{i}", {**crew, "weekdays": "mon tue wed thu fri sat sun".split()})
    call("PUT", "/brands/b0", {"category": "cola"})
    return login["id"]


def book_a_year(buyer, fortnights=1, spacing=0, **terms):
    """Books 500 boards all year, with no days to spare, and returns one of them."""
    for start in range(0, FORTNIGHTS, fortnights):
        request = request_for(buyer, 0, start, min(fortnights, FORTNIGHTS - start))
        request.update(spacing_m=spacing, stagger_days=0, grace_days=0, **terms)
        site = call("POST", "/campaigns", request, 201)["postings"][0]["site"]
    return site


def lose(site, timed_as=None):
    return call("POST", f"/sites/{site}/losses", {"first_day": str(START)}, 201, timed_as)


def too_near(buyer):
    """The campaigns have a board on every road, and the rest of this one's road is lost."""
    site = book_a_year(buyer, spacing=5_000)
    first = int(site[1:]) // SITES_ON_A_ROAD * SITES_ON_A_ROAD
    for other in range(first, first + SITES_ON_A_ROAD):
        if f"s{other}" != site:
            lose(f"s{other}")
    for _ in range(7):
        book_a_year(buyer)
    return site


def sold_out(buyer):
    """Longer campaigns have every other site."""
    site = book_a_year(buyer)
    for _ in range(SITES // BOARDS - 1):
        book_a_year(buyer, fortnights=4)
    return site


def no_money_to_spare(buyer):
    """There's no first choice. Every free site overshoots, so any could be beaten by the next."""
    site = book_a_year(buyer, budget_cents=BOARDS * 14 * 100)
    for _ in range(7):
        book_a_year(buyer)
    for_each_site(lambda i: save_site(i, audience=1_500, rate=200))
    return site


def check(fill, missing):
    with tempfile.TemporaryDirectory() as folder:
        os.chdir(folder)
        server = start_server()
        try:
            site = fill(open_agency())
            for_each_site(lambda i: [
                call("PUT", f"/sites/s{i}/sightlines/s{(i + step) % SITES}", status=204)
                for step in range(1, 8)
            ])
            campaigns = lose(site, timed_as=fill.__name__)["campaigns"]
            print(f"{fill.__name__}: {slowest[fill.__name__]:.3f} s")
            assert [each["audience"]["missing"] for each in campaigns] == [missing] * FORTNIGHTS
            assert slowest[fill.__name__] < 12, "that's half of the time that a request may take"
        finally:
            server.kill()
            server.wait()


check(sold_out, missing=14_000)
check(too_near, missing=14_000)
check(no_money_to_spare, missing=0)
