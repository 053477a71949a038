#!/usr/bin/env python3
# Runs two copies of the built server on one database, and signs one mixer in a thousand times.
import json
import time
from concurrent.futures import ThreadPoolExecutor

from harness import PORTS, Client, add_person, held_up, mix, start, stop_all


def sign_in(count):
    with ThreadPoolExecutor(2) as pool:
        return list(pool.map(lambda n: Client(PORTS[n % 2], "ann"), range(count)))


def check_held_up_report(first):
    """Signs in many times while the first session's report is waiting to be saved."""
    with held_up("share", lambda: first.post(history, mix(0))):
        others = sign_in(30)

    first.get("/me")
    return others


def seconds_to_read(suite):
    began = time.monotonic()
    text = suite.get(history)
    elapsed = time.monotonic() - began
    assert len(json.loads(text)["items"]) == 100
    return elapsed


try:
    for port in PORTS:
        start(port)

    admin = Client(PORTS[0], "admin")
    admin.post("/specs", {"version": "v1", "target_tenths": -230, "tolerance_tenths": 5, "ceiling_tenths": -10})
    house = admin.post("/houses", {"name": "Soho"})["id"]
    season = admin.post("/seasons", {"series": "Harbor", "number": 1})["id"]
    episode = admin.post(f"/seasons/{season}/episodes", {"number": 1, "title": "Ebb", "house_id": house})["id"]
    history = f"/episodes/{episode}/reports"
    ann = add_person(admin, {"name": "ann", "role": "mixer", "house_id": house})

    suites = sign_in(1)
    suites += check_held_up_report(suites[0])
    for n in range(1, 100):
        suites[0].post(history, mix(n))

    # Every session still reads. The other scripts share this machine, so it's the median that's timed.
    suites += sign_in(1000 - len(suites))
    times = sorted(seconds_to_read(suite) for suite in suites)
    assert times[500] < 0.1, times[500]

    admin.post(f"/people/{ann}/disable", None, 204)
    for suite in suites:
        suite.get(history, 401)
finally:
    stop_all()
