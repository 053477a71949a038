#!/usr/bin/env python3
# Signs one mixer in a thousand times. Their other sessions, up to the ceiling, are made by SQL.
import json
import os
import subprocess
import time
from concurrent.futures import ThreadPoolExecutor

from harness import PORTS, Client, Portal, held_up, mix, two_servers


def sign_in(count):
    with ThreadPoolExecutor(2) as pool:
        return list(pool.map(lambda n: Client(PORTS[n % 2], "ann"), range(count)))


def check_held_up_report():
    """Signs in many times while the first session's report is waiting to be saved, and returns them all."""
    [first] = sign_in(1)
    with held_up("share", lambda: first.post(history, mix(0))):
        others = sign_in(30)

    first.get("/me")
    return [first, *others]


def seconds_to_read(suite):
    began = time.monotonic()
    text = suite.get(history)
    elapsed = time.monotonic() - began
    assert len(json.loads(text)["items"]) == 100
    return elapsed


def check_speed_with_a_thousand(suites):
    """Every session still reads. The other scripts share this machine, so it's the median that's timed."""
    for n in range(1, 100):
        suites[0].post(history, mix(n))

    suites += sign_in(1000 - len(suites))
    times = sorted(seconds_to_read(suite) for suite in suites)
    assert times[500] < 0.1, times[500]


def query(statement):
    return subprocess.check_output(["psql", "-XqAtc", statement, os.environ["DATABASE_URL"]], text=True)


def check_ceiling(suites):
    """Adds idle sessions, an hour older than the first suite's, until there's room for one more."""
    theirs = f"st_session where who = '{portal.ann_id}'"
    query(f"""
        insert into st_session (sum, who, stamp, idle, born, seen, ends)
        select sha256(n::text::bytea), who, stamp, idle, born - hour, born - hour, ends - hour
        from (select *, interval '1 hour' as hour from {theirs} order by born limit 1) first,
            generate_series(1, {9_999 - len(suites)}) n""")
    for _ in range(2):
        suites += sign_in(1)
        assert int(query(f"select count(*) from {theirs}")) == 10_000

    for suite in suites:
        suite.get("/me")

    suites[-1].get(history)


def check_session_ended_by_ceiling():
    """The one session that's older than the idle ones ends, while its read is waiting."""
    [oldest] = sign_in(1)
    query("""
        update st_session set born = born - days, seen = seen - days, ends = ends - days
        from (select interval '48 hours' as days) earlier where born = (select max(born) from st_session)""")
    with held_up("access exclusive", lambda: oldest.get(history, 401)):
        query("update st_session set seen = born where born = (select min(born) from st_session)")
        sign_in(1)

    oldest.post(history, mix(0), 401)


def check_disabling_ends_all(suites):
    portal.admin.post(f"/people/{portal.ann_id}/disable", None, 204)
    for suite in suites:
        suite.get(history, 401)


with two_servers():
    portal = Portal()
    history = f"{portal.next_episode()}/reports"
    sessions = check_held_up_report()
    check_speed_with_a_thousand(sessions)
    check_ceiling(sessions)
    check_session_ended_by_ceiling()
    check_disabling_ends_all(sessions)
