#!/usr/bin/env python3
"""Makes up for one large board with all the other sites, which is the most ways that there can be."""
from concurrent.futures import ThreadPoolExecutor
from datetime import timedelta

from largest import FOR_YEARS, SITES, START, call, headers, request_for, slowest, start_server


def add_site(i, audience, rate):
    call("PUT", f"/sites/s{i}", {
        "district": "city", "road": f"road-{i}", "position_m": 0,
        "daily_audience": audience, "daily_rate_cents": rate,
    })


def add_small_sites(numbers):
    with ThreadPoolExecutor(8) as pool:
        list(pool.map(lambda i: add_site(i, 1, 1), numbers))


server = start_server()
try:
    login = call("POST", "/login", {"name": "boss", "password": "a long password"})
    headers["authorization"] = f"Bearer {login['token']}"
    for i in range(20):
        crew = {"foreman": login["id"], "districts": ["city"], "jobs_per_day": 1_000}
        call("PUT", f"/crews/c{i}", {**crew, "weekdays": "mon tue wed thu fri sat sun".split()})
    call("PUT", "/brands/b0", {"category": "cola"})
    add_site(0, SITES - 1, 100)
    request = request_for(login["id"], 0, 0, 1)
    request.update(stagger_days=0, grace_days=0, districts=[{"district": "city", "boards": 1}])
    path = f"/campaigns/{call('POST', '/campaigns', request, 201)['id']}"

    # The loss finds half of the sites, and a planner's make-good finds the rest.
    add_small_sites(range(1, SITES // 2))
    loss = call("POST", "/sites/s0/losses", {"first_day": str(START)}, 201, "loss")
    assert loss["campaigns"][0]["audience"]["missing"] == 14 * (SITES // 2)
    add_small_sites(range(SITES // 2, SITES))
    campaign = call("POST", f"{path}/make-good", timed_as="make-good")
    assert campaign["audience"]["missing"] == 0 and len(campaign["postings"]) == SITES

    # The same for an outage, once those are covered. Withdrawing it drops every replacement.
    add_site(SITES - 1, SITES - 2, 100)
    request.update(start=str(START + timedelta(days=15)))
    path = f"/campaigns/{call('POST', '/campaigns', request, 201)['id']}"
    outages = f"/sites/s{SITES - 1}/outages"
    dark = {**FOR_YEARS, "first_day": request["start"]}
    outage = call("POST", outages, dark, 201, "outage")
    assert outage["campaigns"][0]["audience"]["missing"] == 0
    call("DELETE", f"{outages}/{outage['outage']['id']}", None, 204, "withdrawal")
    stages = [posting["stage"] for posting in call("GET", path)["postings"]]
    assert stages == ["booked"] + ["dropped"] * (SITES - 2)
finally:
    server.kill()
    for name, seconds in slowest.items():
        print(f"{name}: {seconds:.3f} s")
