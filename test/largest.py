#!/usr/bin/env python3
"""Runs the built server at the largest sizes that it allows, and kills it to see what was kept."""
import http.client
import json
import os
import random
import subprocess
import threading
import time
from concurrent.futures import ThreadPoolExecutor
from datetime import date, timedelta

SITES, BOARDS, FORTNIGHTS = 20_000, 500, 26

# Set this to 12 to try a year with 156,000 postings, which takes about three minutes.
CAMPAIGNS_EACH_FORTNIGHT = int(os.environ.get("CAMPAIGNS_EACH_FORTNIGHT", 1))

START = date.today() + timedelta(days=3)
FOR_YEARS = {"first_day": "2000-01-01", "last_day": "2999-12-31"}
local, headers, slowest = threading.local(), {"content-type": "application/json"}, {}


def start_server():
    settings = {**os.environ, "ADMIN_NAME": "boss", "ADMIN_PASSWORD": "a long password"}
    server = subprocess.Popen(
        [os.environ["PROGRAM"]], env=settings, stdout=subprocess.PIPE, stderr=open("log", "ab")
    )
    assert server.stdout.readline(), "the server didn't start"
    local.connection = None
    return server


def call(method, path, body=None, status=200, timed_as=None):
    if not getattr(local, "connection", None):
        local.connection = http.client.HTTPConnection("127.0.0.1", int(os.environ["PORT"]))
    began = time.monotonic()
    local.connection.request(method, path, None if body is None else json.dumps(body), headers)
    response = local.connection.getresponse()
    text = response.read()
    if timed_as:
        slowest[timed_as] = max(slowest.get(timed_as, 0), time.monotonic() - began)
    assert response.status == status, (method, path, response.status, text[:300])
    return json.loads(text) if text else None


def add_inventory(foreman):
    """Every site is in one district, which is the most work for the search."""
    def add_site(i):
        numbers = random.Random(i)
        audience = numbers.randint(1_000, 90_000)
        call("PUT", f"/sites/s{i}", {
            "district": "city", "road": f"road-{i // 100}", "position_m": i % 100 * 120,
            "daily_audience": audience, "daily_rate_cents": audience // numbers.randint(5, 15),
        })

    def add_sightline(i):
        call("PUT", f"/sites/s{i}/sightlines/s{i + 1}", status=204)

    with ThreadPoolExecutor(8) as pool:
        list(pool.map(add_site, range(SITES)))
        list(pool.map(add_sightline, range(SITES - 1)))
    for i in range(200):
        call("PUT", f"/crews/c{i}", {"foreman": foreman, "districts": ["city"], "jobs_per_day": 100})
    for i in range(6):
        call("PUT", f"/brands/b{i}", {"category": f"category-{i // 2}"})


def request_for(buyer, brand, fortnight, fortnights):
    return {
        "brand": f"b{brand % 6}", "buyer": buyer, "fortnights": fortnights, "stagger_days": 13,
        "start": str(START + timedelta(days=14 * fortnight)),
        "budget_cents": BOARDS * 14 * fortnights * 5_000,
        "districts": [{"district": "city", "boards": BOARDS}],
    }


def main():
    server = start_server()
    try:
        login = call("POST", "/login", {"name": "boss", "password": "a long password"})
        headers["authorization"] = f"Bearer {login['token']}"
        person = {"name": "ann", "password": "a long password", "role": "partner"}
        ann = call("POST", "/people", person, 201)["id"]
        add_inventory(ann)

        # With room for only three boards on each road, the search can't leave any site out.
        far_apart = {**request_for(ann, 0, 0, 1), "spacing_m": 5_000, "budget_cents": 30_000_000}
        call("POST", "/quotes", far_apart, timed_as="quote with wide spacing")

        for fortnight in range(FORTNIGHTS):
            for brand in range(CAMPAIGNS_EACH_FORTNIGHT):
                call("POST", "/campaigns", request_for(ann, brand, fortnight, 1), 201, "booking")
        whole_year = request_for(ann, 0, 0, FORTNIGHTS)
        call("POST", "/quotes", whole_year, timed_as="quote for a year")
        campaign = call("POST", "/campaigns", whole_year, 201, "booking for a year")
        assert len(campaign["postings"]) == BOARDS
        assert campaign["price_cents"] <= campaign["budget_cents"]

        # This hides the year's board for all its days, and then one that many campaigns have.
        oldest = call("GET", "/campaigns?limit=500", timed_as="list")["items"][-1]
        first = call("GET", f"/campaigns/{oldest['id']}")["postings"][0]
        for site in [campaign["postings"][0]["site"], first["site"]]:
            outage = call("POST", f"/sites/{site}/outages", FOR_YEARS, 201, "outage")
            assert outage["campaigns"], site
            assert all(each["audience"]["missing"] == 0 for each in outage["campaigns"])
            call("DELETE", f"/sites/{site}/outages/{outage['outage']['id']}", None, 204, "withdrawal")
        restored = call("GET", f"/campaigns/{campaign['id']}")
        assert all(restored[field] == campaign[field] for field in ["price_cents", "audience"])

        for category in ["corrected", "category-0"]:
            call("PUT", "/brands/b0", {"category": category}, timed_as="correction")
            assert call("GET", f"/campaigns/{campaign['id']}") == restored

        # The first site is lost by a campaign in most fortnights, and the second for a whole year.
        for site in [first["site"], campaign["postings"][0]["site"]]:
            loss = call("POST", f"/sites/{site}/losses", {"first_day": str(START)}, 201, "loss")
            assert loss["campaigns"], site
            assert all(each["audience"]["missing"] == 0 for each in loss["campaigns"])

        crew, day = first["paste"]["crew"], first["paste"]["date"]
        assert call("GET", f"/crews/{crew}/jobs?date={day}", timed_as="jobs")["jobs"]
        retired = {"foreman": ann, "districts": ["city"], "jobs_per_day": 0}
        call("PUT", f"/crews/{crew}", retired, timed_as="handover")
        assert not call("GET", f"/crews/{crew}/jobs?date={day}")["jobs"]

        path = f"/campaigns/{campaign['id']}"
        canceled = call("POST", f"{path}/cancel", timed_as="cancel")
        server.kill()
        server.wait()
        server = start_server()
        assert call("GET", path) == canceled

        server.terminate()
        assert server.wait(30) == 0
    finally:
        server.kill()
        for name, seconds in slowest.items():
            print(f"{name}: {seconds:.3f} s")


if __name__ == "__main__":
    main()
