#!/usr/bin/env python3
# Removes an episode on one server, while its first report is filed on the other.
import json
import time
from concurrent.futures import ThreadPoolExecutor

from first_report import overtakes_report, report_overtakes
from harness import PORTS, Client, Portal, mix, two_servers


def removal_of(episode):
    return lambda status: portal.admin.post(f"{episode}/remove", None, status)


def check_report_first(episode):
    report_overtakes(removal_of(episode), ann, episode)


def check_removal_first(episode):
    overtakes_report(removal_of(episode), 204, ann, episode)
    portal.admins[1].get(f"{episode}/reports", 404)


def check_both_at_once(episode, head_start):
    """A removal is the quicker, and would always win if the report had no head start."""
    history = f"{episode}/reports"
    with ThreadPoolExecutor(2) as pool:
        filing = pool.submit(ann.send, "POST", history, mix(80))
        time.sleep(head_start)
        removed, refusal = portal.admin.send("POST", f"{episode}/remove", None)

    filed, report = filing.result()
    if (filed, removed) == (201, 409):
        assert json.loads(refusal)["code"] == "has_reports"
        assert json.loads(ann.get(history))["items"] == [json.loads(report)]
    else:
        assert (filed, removed) == (404, 204), (report, refusal)


with two_servers():
    portal = Portal()
    ann = Client(PORTS[1], "ann")
    check_report_first(portal.next_episode())
    check_removal_first(portal.next_episode())
    for n in range(200):
        check_both_at_once(portal.next_episode(), n % 10 / 2000)
