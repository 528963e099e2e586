#!/usr/bin/env python3
"""Makes up for one large board with all the other sites, which is the most ways that there can be."""
from datetime import timedelta

from harness import EVERY_DAY, FOR_YEARS, SITES, START, Server
from harness import call, for_each_site, request_for, save_crew, save_site


def add_site(i, audience, rate):
    save_site(i, "city", f"road-{i}", 0, audience, rate)


def add_small_sites(numbers):
    for_each_site(lambda i: add_site(i, 1, 1), numbers)


with Server() as server:
    for i in range(20):
        save_crew(i, server.boss, ["city"], 1_000, weekdays=EVERY_DAY)
    call("PUT", "/brands/b0", {"category": "cola"})
    add_site(0, SITES - 1, 100)
    request = request_for(server.boss, 0, 0, 1)
    request.update(stagger_days=0, grace_days=0, districts=[{"district": "city", "boards": 1}])
    path = f"/campaigns/{call('POST', '/campaigns', request, 201)['id']}"

    # The loss finds half of the sites, and a planner's make-good finds the rest.
    add_small_sites(range(1, SITES // 2))
    loss = call("POST", "/sites/s0/losses", {"first_day": str(START)}, 201, "loss")
    assert loss["campaigns"][0]["audience"]["missing"] == 14 * (SITES // 2)
    add_small_sites(range(SITES // 2, SITES))
    campaign = call("POST", f"{path}/make-good", timed_as="make-good")
    assert campaign["audience"]["missing"] == 0 and len(campaign["postings"]) == SITES

    # The same for an outage, once those are covered. Withdrawing it drops every replacement.
    add_site(SITES - 1, SITES - 2, 100)
    request.update(start=str(START + timedelta(days=15)))
    path = f"/campaigns/{call('POST', '/campaigns', request, 201)['id']}"
    outages = f"/sites/s{SITES - 1}/outages"
    dark = {**FOR_YEARS, "first_day": request["start"]}
    outage = call("POST", outages, dark, 201, "outage")
    assert outage["campaigns"][0]["audience"]["missing"] == 0
    call("DELETE", f"{outages}/{outage['outage']['id']}", None, 204, "withdrawal")
    stages = [posting["stage"] for posting in call("GET", path)["postings"]]
    assert stages == ["booked"] + ["dropped"] * (SITES - 2)
