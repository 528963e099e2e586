#!/usr/bin/env python3
"""Runs the built server at the largest sizes that it allows, and kills it to see what was kept."""
import os

from harness import BOARDS, FOR_YEARS, FORTNIGHTS, PASSWORD, SITES, START, Server
from harness import add_sightline, call, for_each_site, request_for, save_crew, save_drawn_site

# Set this to 12 to try a year with 156,000 postings, which takes about three minutes.
CAMPAIGNS_EACH_FORTNIGHT = int(os.environ.get("CAMPAIGNS_EACH_FORTNIGHT", 1))


def add_inventory(foreman):
    """Every site is in one district, which is the most work for the search."""
    for_each_site(lambda i: save_drawn_site(i, "city"))
    for_each_site(lambda i: add_sightline(i, i + 1), range(SITES - 1))
    for i in range(200):
        save_crew(i, foreman, ["city"], 100)
    for i in range(6):
        call("PUT", f"/brands/b{i}", {"category": f"category-{i // 2}"})


with Server() as server:
    ann = call("POST", "/people", {"name": "ann", "password": PASSWORD, "role": "partner"}, 201)["id"]
    add_inventory(ann)

    # With room for only three boards on each road, the search can't leave any site out.
    far_apart = {**request_for(ann, 0, 0, 1), "spacing_m": 5_000, "budget_cents": 30_000_000}
    call("POST", "/quotes", far_apart, timed_as="quote with wide spacing")

    for fortnight in range(FORTNIGHTS):
        for brand in range(CAMPAIGNS_EACH_FORTNIGHT):
            call("POST", "/campaigns", request_for(ann, brand, fortnight, 1), 201, "booking")
    whole_year = request_for(ann, 0, 0, FORTNIGHTS)
    call("POST", "/quotes", whole_year, timed_as="quote for a year")
    campaign = call("POST", "/campaigns", whole_year, 201, "booking for a year")
    assert len(campaign["postings"]) == BOARDS
    assert campaign["price_cents"] <= campaign["budget_cents"]

    # This hides the year's board for all its days, and then one that many campaigns have.
    oldest = call("GET", "/campaigns?limit=500", timed_as="list")["items"][-1]
    first = call("GET", f"/campaigns/{oldest['id']}")["postings"][0]
    for site in [campaign["postings"][0]["site"], first["site"]]:
        outage = call("POST", f"/sites/{site}/outages", FOR_YEARS, 201, "outage")
        assert outage["campaigns"], site
        assert all(each["audience"]["missing"] == 0 for each in outage["campaigns"])
        call("DELETE", f"/sites/{site}/outages/{outage['outage']['id']}", None, 204, "withdrawal")
    restored = call("GET", f"/campaigns/{campaign['id']}")
    assert all(restored[field] == campaign[field] for field in ["price_cents", "audience"])

    for category in ["corrected", "category-0"]:
        call("PUT", "/brands/b0", {"category": category}, timed_as="correction")
        assert call("GET", f"/campaigns/{campaign['id']}") == restored

    # The first site is lost by a campaign in most fortnights, and the second for a whole year.
    for site in [first["site"], campaign["postings"][0]["site"]]:
        loss = call("POST", f"/sites/{site}/losses", {"first_day": str(START)}, 201, "loss")
        assert loss["campaigns"], site
        assert all(each["audience"]["missing"] == 0 for each in loss["campaigns"])

    crew, day = first["paste"]["crew"], first["paste"]["date"]
    assert call("GET", f"/crews/{crew}/jobs?date={day}", timed_as="jobs")["jobs"]
    retired = {"foreman": ann, "districts": ["city"], "jobs_per_day": 0}
    call("PUT", f"/crews/{crew}", retired, timed_as="handover")
    assert not call("GET", f"/crews/{crew}/jobs?date={day}")["jobs"]

    path = f"/campaigns/{campaign['id']}"
    canceled = call("POST", f"{path}/cancel", timed_as="cancel")
    server.kill()
    server.start()
    assert call("GET", path) == canceled
    assert server.stop() == 0
