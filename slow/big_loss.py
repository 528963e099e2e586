#!/usr/bin/env python3
"""Reports losses for which each of a year of campaigns has to try all 20,000 sites.

It takes a few minutes, so the gate doesn't run it:

    stet build && PROGRAM=$PWD/tmp/main PORT=8091 slow/big_loss.py
"""
import os
import sys

sys.path.insert(0, os.path.join(os.path.dirname(os.path.abspath(__file__)), "..", "test"))
from harness import BOARDS, EVERY_DAY, FORTNIGHTS, SITES, START, Server
from harness import add_sightlines, call, check_times, for_each_site, request_for, save_crew, save_site

SITES_ON_A_ROAD = 40


def save_sites(audience, rate):
    for_each_site(lambda i: save_site(
        i, "city", f"road-{i // SITES_ON_A_ROAD}", i % SITES_ON_A_ROAD * 100, audience, rate
    ))


def open_agency(boss):
    save_sites(audience=1_000, rate=100)
    for i in range(200):
        save_crew(i, boss, ["city"], 1_000, weekdays=EVERY_DAY)
    call("PUT", "/brands/b0", {"category": "cola"})


def book_a_year(buyer, fortnights=1, spacing=0, **terms):
    """Books 500 boards all year, with no days to spare, and returns one of them."""
    for start in range(0, FORTNIGHTS, fortnights):
        request = request_for(buyer, 0, start, min(fortnights, FORTNIGHTS - start))
        request.update(spacing_m=spacing, stagger_days=0, grace_days=0, **terms)
        site = call("POST", "/campaigns", request, 201)["postings"][0]["site"]
    return site


def lose(site, timed_as=None):
    return call("POST", f"/sites/{site}/losses", {"first_day": str(START)}, 201, timed_as)


def too_near(buyer):
    """The campaigns have a board on every road, and the rest of this one's road is lost."""
    site = book_a_year(buyer, spacing=5_000)
    first = int(site[1:]) // SITES_ON_A_ROAD * SITES_ON_A_ROAD
    for other in range(first, first + SITES_ON_A_ROAD):
        if f"s{other}" != site:
            lose(f"s{other}")
    for _ in range(7):
        book_a_year(buyer)
    return site


def sold_out(buyer):
    """Longer campaigns have every other site."""
    site = book_a_year(buyer)
    for _ in range(SITES // BOARDS - 1):
        book_a_year(buyer, fortnights=4)
    return site


def no_money_to_spare(buyer):
    """There's no first choice. Every free site overshoots, so any could be beaten by the next."""
    site = book_a_year(buyer, budget_cents=BOARDS * 14 * 100)
    for _ in range(7):
        book_a_year(buyer)
    save_sites(audience=1_500, rate=200)
    return site


def check(fill, missing):
    with Server() as server:
        open_agency(server.boss)
        site = fill(server.boss)
        add_sightlines(14)
        campaigns = lose(site, timed_as=fill.__name__)["campaigns"]
        assert [each["audience"]["missing"] for each in campaigns] == [missing] * FORTNIGHTS
        check_times()


check(sold_out, missing=14_000)
check(too_near, missing=14_000)
check(no_money_to_spare, missing=0)
