#!/usr/bin/env python3
# Fills an episode to its limit from four suites at once, and tries to fill another with repeats.
import csv
import io
import json
from collections import Counter
from concurrent.futures import ThreadPoolExecutor

from harness import PORTS, Client, Portal, mix, two_servers

MAX_REPORTS = 1000
CUTS = 990  # Nearly every report has a duration of its own, which is the slowest history to check.
NOTE = "🔊" * 2000


def report(number):
    return {
        "spec_version": "tv",
        "duration_ms": 2**63 - 1 - number % CUTS,
        "integrated_tenths": -240 + number % 21,
        "range_tenths": 10_000,
        "true_peak_tenths": -12 + number % 4,
    }


def check_stuck_script(sessions, colleague, history):
    """Sends one report more often than an episode could take it, and then three that differ."""
    with ThreadPoolExecutor(8) as pool:
        replies = list(pool.map(lambda n: sessions[n % 2].send("POST", history, mix(80)), range(1200)))

    assert Counter(status for status, _ in replies) == {201: 1, 200: 1199}
    filed = json.loads(colleague.get(history))["items"]
    assert all([json.loads(text)] == filed for _, text in replies)

    for mixer, range_tenths in [(sessions[0], 81), (colleague, 81), (sessions[0], 80)]:
        filed.append(mixer.post(history, mix(range_tenths)))
        assert filed[-1]["supersedes"] == filed[-2]["id"] and not filed[-1]["is_flagged"]

    assert len(json.loads(colleague.get(history))["items"]) == 4


def check_repeat_when_full(mixer, history):
    filed = [mixer.post(history, mix(n)) for n in range(MAX_REPORTS)]
    assert mixer.post(history, mix(999), 200) == filed[-1]
    assert mixer.post(history, mix(998), 409)["code"] == "too_many_reports"


def check_filling(history):
    """A full episode takes no more reports, but can still be reviewed."""
    def file_share(suite):
        return [suites[suite].post(history, report(n))["id"] for n in range(suite, MAX_REPORTS, len(suites))]

    with ThreadPoolExecutor(len(suites)) as pool:
        last_id = max(max(ids) for ids in pool.map(file_share, range(len(suites))))

    assert suites[0].post(history, report(0), 409)["code"] == "too_many_reports"
    rae.post(f"/reports/{last_id}/return", {"note": NOTE}, 200)


def check_sheet_after_kill(season):
    """The season's sheet has just the reports that filled its episode, even once their mixer has left."""
    portal.admin.post(f"/people/{portal.ann_id}/disable", None, 204)
    restart()
    text = rae.get(f"{season}/reports.csv")
    rows = list(csv.DictReader(io.StringIO(text, newline="")))
    by_id = {row["report_id"]: row for row in rows}
    standings = [row["standing"] for row in rows]
    assert len(by_id) == MAX_REPORTS
    assert standings.count("current") == 1 and standings.count("superseded") == MAX_REPORTS - CUTS
    assert rows[-1]["note"] == NOTE
    for row in rows:
        is_within = -23.5 <= float(row["integrated_lufs"]) <= -22.5 and float(row["true_peak_dbtp"]) <= -1.0
        assert (row["passes"] == "yes") == is_within, row
        assert row["standing"] != "set_aside" or row["flagged"] == "yes", row
        if row["supersedes"]:
            earlier = by_id[row["supersedes"]]
            assert earlier["standing"] == "superseded" and earlier["duration_ms"] == row["duration_ms"], row


with two_servers() as restart:
    portal = Portal("🎧" * 200)
    portal.add_person("bo", portal.house)
    suites, rae = [Client(port, "ann") for port in PORTS * 2], Client(PORTS[1], "rae")
    check_stuck_script(suites[:2], Client(PORTS[0], "bo"), f"{portal.next_episode()}/reports")
    check_repeat_when_full(suites[0], f"{portal.next_episode()}/reports")

    season = portal.add_season("🎬" * 200)
    check_filling(f"{portal.add_episode(season, 1, '🌊' * 200)}/reports")
    check_sheet_after_kill(season)
