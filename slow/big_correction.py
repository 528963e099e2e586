#!/usr/bin/env python3
"""Corrects a brand into the category of another, when the two take turns on all 20,000 sites for a
year. That's 520,000 postings.

It takes a few minutes, so the gate doesn't run it:

    stet build && PROGRAM=$PWD/tmp/main PORT=8091 slow/big_correction.py
"""
import os
import sys
from datetime import timedelta

sys.path.insert(0, os.path.join(os.path.dirname(os.path.abspath(__file__)), "..", "test"))
from harness import BOARDS, EVERY_DAY, FORTNIGHTS, SITES, START, Server
from harness import add_sightlines, call, check_times, for_each_site, request_for, save_crew, save_site


def correct(brand, category, status=200):
    timed_as = f"{brand} to {category}"
    return call("PUT", f"/brands/{brand}", {"category": category}, status, timed_as)


def book(buyer, brand, turn, district):
    """Each turn starts the day after the last one's posters are covered."""
    request = request_for(buyer, brand, 0, 1)
    request.update(start=str(START + timedelta(days=15 * turn)), spacing_m=0, stagger_days=0)
    request["districts"][0]["district"] = f"d{district}"
    call("POST", "/campaigns", request, 201)


def open_agency(boss):
    for_each_site(lambda i: save_site(i, f"d{i // BOARDS}", "ring", i * 100, 1_000, 100))
    for i in range(SITES // BOARDS):
        save_crew(i, boss, [f"d{i}"], 1_000, weekdays=EVERY_DAY)
    for brand, category in [("b0", "cola"), ("b1", "car"), ("b2", "bank")]:
        call("PUT", f"/brands/{brand}", {"category": category})
    for turn in range(FORTNIGHTS):
        for district in range(SITES // BOARDS):
            is_last = (turn, district) == (FORTNIGHTS - 1, SITES // BOARDS - 1)
            book(boss, 2 if is_last else turn % 2, turn, district)
    add_sightlines(4)


with Server() as server:
    open_agency(server.boss)
    campaigns = call("GET", "/campaigns?limit=500")
    assert correct("b1", "bank", 409)["error"] == "rivals_in_sight"
    correct("b1", "cola")
    correct("b1", "car")
    assert call("GET", "/campaigns?limit=500") == campaigns
    check_times()
