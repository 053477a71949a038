#!/usr/bin/env python3
# Runs two copies of the built server on one database, ends sessions across them, and fills an
# episode to its limit from four suites at once.
import csv
import io
import json
from collections import Counter
from concurrent.futures import ThreadPoolExecutor, wait

from harness import ADMINS, PASSWORD, PORTS, Client, Portal, held_up, mix, two_servers

MAX_REPORTS = 1000
CUTS = 990  # Nearly every report has a duration of its own, which is the slowest history to check.


def report(number):
    return {
        "spec_version": "tv",
        "duration_ms": 2**63 - 1 - number % CUTS,
        "integrated_tenths": -240 + number % 21,
        "range_tenths": 10_000,
        "true_peak_tenths": -12 + number % 4,
    }


def check_sheet(text, note):
    rows = list(csv.DictReader(io.StringIO(text, newline="")))
    by_id = {row["report_id"]: row for row in rows}
    standings = [row["standing"] for row in rows]
    assert len(by_id) == MAX_REPORTS
    assert standings.count("current") == 1 and standings.count("superseded") == MAX_REPORTS - CUTS
    assert rows[-1]["note"] == note
    for row in rows:
        is_within = -23.5 <= float(row["integrated_lufs"]) <= -22.5 and float(row["true_peak_dbtp"]) <= -1.0
        assert (row["passes"] == "yes") == is_within, row
        assert row["standing"] != "set_aside" or row["flagged"] == "yes", row
        if row["supersedes"]:
            earlier = by_id[row["supersedes"]]
            assert earlier["standing"] == "superseded" and earlier["duration_ms"] == row["duration_ms"], row


def check_held_up_report(mixer, reviewer, history, sent, end_session):
    """Ends the mixer's session while their report has passed its checks, and is waiting to be saved."""
    def end_and_look():
        end_session()
        return reviewer.get(history)

    with held_up("share", lambda: mixer.post(history, sent)) as pool:
        ending = pool.submit(end_and_look)
        wait([ending], timeout=0.5)

    # The ending waits for the report, so nothing is saved after it has been answered.
    assert ending.result() == reviewer.get(history)
    mixer.post(history, sent, 401)


def check_mutual_disabling():
    """Has each copy's administrator disable the other's at once, and then enables the loser."""
    admins = [Client(port, name) for port, name in ADMINS.items()]
    ids = [json.loads(admin.get("/me"))["id"] for admin in admins]
    statuses = [None, None]

    def disable_other(i):
        statuses[i], _ = admins[i].send("POST", f"/people/{ids[1 - i]}/disable", None)

    # Neither can save until both have begun.
    with held_up("share", lambda: disable_other(0), lambda: disable_other(1), table="st_member"):
        pass

    assert sorted(statuses) == [204, 401], statuses
    winner, loser = statuses.index(204), statuses.index(401)
    people = json.loads(admins[winner].get("/people"))["items"]
    assert [person["id"] for person in people if person["status"] == "disabled"] == [ids[loser]]
    admins[winner].post(f"/people/{ids[loser]}/enable", None, 204)
    admins[loser].get("/me", 401)


def check_stuck_script(sessions, colleague, history):
    """Sends one report more often than an episode could take it, and then three that differ."""
    with ThreadPoolExecutor(8) as pool:
        replies = list(pool.map(lambda n: sessions[n % 2].send("POST", history, mix(80)), range(1200)))

    assert Counter(status for status, _ in replies) == {201: 1, 200: 1199}
    filed = json.loads(colleague.get(history))["items"]
    assert all([json.loads(text)] == filed for _, text in replies)

    for mixer, range_tenths in [(sessions[0], 81), (colleague, 81), (sessions[0], 80)]:
        filed.append(mixer.post(history, mix(range_tenths)))
        assert filed[-1]["supersedes"] == filed[-2]["id"] and not filed[-1]["is_flagged"]

    assert len(json.loads(colleague.get(history))["items"]) == 4


def check_repeat_when_full(mixer, history):
    filed = [mixer.post(history, mix(n)) for n in range(MAX_REPORTS)]
    assert mixer.post(history, mix(999), 200) == filed[-1]
    assert mixer.post(history, mix(998), 409)["code"] == "too_many_reports"


with two_servers() as restart:
    check_mutual_disabling()
    portal = Portal("🎧" * 200)
    admin, ann, season = portal.admin, portal.ann_id, portal.add_season("🎬" * 200)
    episode = portal.add_episode(season, 1, "🌊" * 200)
    suites, rae = [Client(port, "ann") for port in PORTS * 2], Client(PORTS[1], "rae")
    history = f"{episode}/reports"

    def file_share(suite):
        return [suites[suite].post(history, report(n))["id"] for n in range(suite, MAX_REPORTS, len(suites))]

    with ThreadPoolExecutor(len(suites)) as pool:
        last_id = max(max(ids) for ids in pool.map(file_share, range(len(suites))))

    # A full episode takes no more reports, but can still be reviewed.
    assert suites[0].post(history, report(0), 409)["code"] == "too_many_reports"
    note = "🔊" * 2000
    rae.post(f"/reports/{last_id}/return", {"note": note}, 200)

    # A session that one server has just served is refused there once the other has ended it.
    new_password = {"old_password": PASSWORD, "new_password": PASSWORD}
    bo_id = portal.add_person("bo", portal.house)
    for path, body, status in [("/sign-out", None, 204), ("/change-password", new_password, 200)]:
        bo = Client(PORTS[1], "bo")
        bo.get(history)
        bo.port = PORTS[0]
        bo.post(path, body, status)
        bo.port = PORTS[1]
        bo.get(history, 401)
        bo.post(history, report(0), 401)

    # These episodes are in another season, and so stay out of the sheet.
    other, stuck, full = [portal.next_episode() for _ in range(3)]

    check_stuck_script(suites[:2], Client(PORTS[0], "bo"), f"{stuck}/reports")
    check_repeat_when_full(suites[0], f"{full}/reports")

    for n, (path, body, status) in enumerate([
        ("/sign-out", None, 204),
        ("/change-password", new_password, 200),
        (f"/people/{bo_id}/disable", None, 204),
        (f"/people/{bo_id}/invite-again", None, 201),
    ]):
        admin.post(f"/people/{bo_id}/enable", None, 204)
        bo = Client(PORTS[1], "bo")
        sender = admin if path.startswith("/people") else bo
        check_held_up_report(bo, rae, f"{other}/reports", report(n), lambda: sender.post(path, body, status))

    # A read that's waiting for the database is refused if its session ends meanwhile.
    season_paths = [f"{season}/{name}" for name in ["reports.csv", "readiness", "readiness.csv"]]
    for path in [history, f"/reports/{last_id}", "/flagged-reports", *season_paths]:
        reader = Client(PORTS[1], "rae")
        with held_up("access exclusive", lambda: reader.get(path, 401)):
            reader.port = PORTS[0]
            reader.post("/sign-out", None, 204)

    # Ending the sessions on one server ends them on the other, and a kill loses nothing.
    admin.post(f"/people/{ann}/disable", None, 204)
    for suite in suites:
        suite.get(history, 401)

    restart()
    for suite in suites:
        suite.post(history, report(0), 401)

    check_sheet(rae.get(f"{season}/reports.csv"), note)
