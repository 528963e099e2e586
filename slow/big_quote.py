#!/usr/bin/env python3
"""Asks for 500 boards among 20,000 sites, with 156,000 postings and 100 sightlines for each site.

It takes about a quarter of an hour, so the gate doesn't run it:

    stet build && PROGRAM=$PWD/tmp/main PORT=8091 slow/big_quote.py
"""
import os
import sys

sys.path.insert(0, os.path.join(os.path.dirname(os.path.abspath(__file__)), "..", "test"))
from harness import BOARDS, FORTNIGHTS, Server, add_sightlines, call, check_times, for_each_site
from harness import request_for, save_crew, save_drawn_site

CAMPAIGNS_EACH_FORTNIGHT, SIGHTLINES = 12, 100


def request_in(districts, *terms):
    wants = [{"district": each, "boards": BOARDS // len(districts)} for each in districts]
    return {**request_for(*terms), "districts": wants}


def open_agency(boss, districts):
    """Each road runs through every district. No two of the booked brands are rivals, so any
    sightline can be added, but b0 is a rival of b1."""
    for_each_site(lambda i: save_drawn_site(i, districts[i % 100 * len(districts) // 100]))
    for i in range(200):
        save_crew(i, boss, districts, 100)
    for i in range(6):
        call("PUT", f"/brands/b{i}", {"category": f"category-{max(i, 1)}"})
    for fortnight in range(FORTNIGHTS):
        for n in range(CAMPAIGNS_EACH_FORTNIGHT):
            call("POST", "/campaigns", request_in(districts, boss, 2 + n % 4, fortnight, 1), 201)
    rival = request_for(boss, 1, 0, FORTNIGHTS)
    call("POST", "/campaigns", {**rival, "districts": [{"district": districts[0], "boards": 50}]}, 201)
    add_sightlines(SIGHTLINES)


def check(boss, districts):
    for name, fortnights in [("a fortnight", 1), ("a year", FORTNIGHTS)]:
        request = request_in(districts, boss, 0, 0, fortnights)
        call("POST", "/quotes", request, timed_as=f"quote for {name}")
        refusal = call("POST", "/quotes", {**request, "budget_cents": 1}, 409, f"refusal for {name}")
        request["budget_cents"] = int(refusal["price_cents"])
        call("POST", "/quotes", request, timed_as=f"quote for {name} at the price that was named")
    check_times()


for districts in [["city"], ["north", "south"]]:
    print(f"In {' and '.join(districts)}:")
    with Server() as server:
        open_agency(server.boss, districts)
        check(server.boss, districts)
