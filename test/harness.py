"""What the scripts here and in slow/ share. It has no #! line, so the gate doesn't run it."""
import http.client
import json
import os
import random
import subprocess
import sys
import tempfile
import threading
import time
from concurrent.futures import ThreadPoolExecutor
from datetime import date, timedelta

SITES, BOARDS, FORTNIGHTS = 20_000, 500, 26
START = date.today() + timedelta(days=3)
FOR_YEARS = {"first_day": "2000-01-01", "last_day": "2999-12-31"}
EVERY_DAY = ["mon", "tue", "wed", "thu", "fri", "sat", "sun"]
PASSWORD = "a long password"

local, headers, slowest = threading.local(), {"content-type": "application/json"}, {}


class Server:
    """Runs $PROGRAM on empty data for a `with` block, and then prints the times that it took.
    Calls are made as its manager, whose id is `boss`."""

    def __enter__(self):
        self.folder = tempfile.TemporaryDirectory()
        self.log = open(os.path.join(self.folder.name, "log"), "a+")
        self.start()
        try:
            login = call("POST", "/login", {"name": "boss", "password": PASSWORD})
        except BaseException:
            self.__exit__(*sys.exc_info())
            raise
        headers["authorization"] = f"Bearer {login['token']}"
        self.boss = login["id"]
        return self

    def __exit__(self, failure, *_):
        self.kill()
        if failure:
            self.log.seek(0)
            sys.stderr.writelines(self.log.readlines()[-20:])
        self.log.close()
        self.folder.cleanup()
        for name, seconds in slowest.items():
            print(f"{name}: {seconds:.3f} s")
        slowest.clear()

    def start(self):
        self.process = subprocess.Popen(
            [os.environ["PROGRAM"]], cwd=self.folder.name, stdout=subprocess.PIPE, stderr=self.log,
            env={**os.environ, "ADMIN_NAME": "boss", "ADMIN_PASSWORD": PASSWORD},
        )
        assert self.process.stdout.readline(), "the server didn't start"
        local.connection = None

    def kill(self):
        self.process.kill()
        self.process.wait()

    def stop(self):
        """Asks it to stop, and returns its exit code."""
        self.process.terminate()
        return self.process.wait(30)


def call(method, path, body=None, status=200, timed_as=None):
    if not getattr(local, "connection", None):
        local.connection = http.client.HTTPConnection("127.0.0.1", int(os.environ["PORT"]))
    began = time.monotonic()
    local.connection.request(method, path, None if body is None else json.dumps(body), headers)
    response = local.connection.getresponse()
    text = response.read()
    if timed_as:
        slowest[timed_as] = max(slowest.get(timed_as, 0), time.monotonic() - began)
    assert response.status == status, (method, path, response.status, text[:300])
    return json.loads(text) if text else None


def check_times():
    assert max(slowest.values()) < 12, "that's half of the time that a request may take"


def for_each_site(send, numbers=range(SITES)):
    with ThreadPoolExecutor(8) as pool:
        list(pool.map(send, numbers))
    local.connection = None  # The server closes one that's been idle for long.


def save_site(i, district, road, position, audience, rate):
    call("PUT", f"/sites/s{i}", {
        "district": district, "road": road, "position_m": position,
        "daily_audience": audience, "daily_rate_cents": rate,
    })


def save_drawn_site(i, district):
    """There are 100 to a road, and a number always gets the same figures."""
    numbers = random.Random(i)
    audience = numbers.randint(1_000, 90_000)
    rate = audience // numbers.randint(5, 15)
    save_site(i, district, f"road-{i // 100}", i % 100 * 120, audience, rate)


def add_sightline(i, other):
    call("PUT", f"/sites/s{i}/sightlines/s{other}", status=204)


def add_sightlines(count):
    """Puts each site in sight of that many, half on each side of it in a ring."""
    steps = range(1, count // 2 + 1)
    for_each_site(lambda i: [add_sightline(i, (i + step) % SITES) for step in steps])


def save_crew(i, foreman, districts, jobs_per_day, **more):
    crew = {"foreman": foreman, "districts": districts, "jobs_per_day": jobs_per_day}
    call("PUT", f"/crews/c{i}", {**crew, **more})


def request_for(buyer, brand, fortnight, fortnights):
    return {
        "brand": f"b{brand % 6}", "buyer": buyer, "fortnights": fortnights, "stagger_days": 13,
        "start": str(START + timedelta(days=14 * fortnight)),
        "budget_cents": BOARDS * 14 * fortnights * 5_000,
        "districts": [{"district": "city", "boards": BOARDS}],
    }
