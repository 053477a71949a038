#!/usr/bin/env python3
# Changes a season on one server while the other reads or changes it, and asks for the largest page
# of readiness.
import csv
import io
import json

from harness import PORTS, Client, Portal, held_up, mix, two_servers


def required_by(client, series):
    [season] = [each for each in json.loads(client.get("/seasons"))["items"] if each["series"] == series]
    return season["required_specs"]


def check_lists_at_once(series):
    """Has each copy's administrator require another list at once, and returns the one that stays."""
    admins, season, lists = portal.admins, portal.add_season(series), [["tv", "web"], ["web"]]
    portal.publish("web")

    def require(i):
        assert admins[i].post(f"{season}/required-specs", {"versions": lists[i]}, 200)["required_specs"] == lists[i]

    with held_up("share", lambda: require(0), lambda: require(1), table="season"):
        pass

    kept = required_by(admins[0], series)
    assert kept in lists and required_by(admins[1], series) == kept
    return kept


def check_one_moment():
    """Changes a season on one copy, while the other has read its episodes but not yet their reports."""
    season = portal.add_season("Changing")
    portal.add_episode(season, 0)
    for number, (path, versions) in enumerate([(f"{season}/readiness", ["tv"]), (f"{season}/readiness.csv", [])], 1):
        before, replies = rae.get(path), []
        with held_up("access exclusive", lambda: replies.append(rae.get(path))):
            portal.admin.post(f"{season}/required-specs", {"versions": versions}, 200)
            portal.add_episode(season, number)

        assert replies == [before] and rae.get(path) != before


def check_largest_readiness():
    """Fills a page with ten reports an episode, in a season that takes the server three batches to read."""
    count, versions, note = 1001, ["📻" * 63 + str(n) for n in range(10)], "🔊" * 2000
    ready = [*range(1, 101), 500, 501, count]
    season = portal.add_season("Long")
    for version in versions:
        portal.publish(version)

    portal.admin.post(f"{season}/required-specs", {"versions": versions}, 200)
    for number in range(count, 0, -1):
        episode = portal.add_episode(season, number, "🌊" * 200)
        for version in versions if number in ready else []:
            filed = ann.post(f"{episode}/reports", {**mix(80), "spec_version": version})
            rae.post(f"/reports/{filed['id']}/accept", {"note": note}, 200)

    page = json.loads(ann.get(f"{season}/readiness"))
    assert (page["episodes"], page["ready_episodes"], page["ready"]) == (count, len(ready), False)
    assert [item["number"] for item in page["items"]] == ready[:100]
    for item in page["items"]:
        shown = [(each["report"]["episode_id"], each["report"]["spec_version"]) for each in item["required"]]
        assert item["ready"] and shown == [(item["id"], version) for version in versions]

    missing, after = [], ""
    while after is not None:
        page = json.loads(rae.get(f"{season}/readiness?reason=missing&after={after}"))
        missing, after = missing + [item["number"] for item in page["items"]], page.get("next")

    assert missing == [number for number in range(1, count + 1) if number not in ready]
    rows = csv.DictReader(io.StringIO(rae.get(f"{season}/readiness.csv"), newline=""))
    assert [(int(row["episode"]), row["spec_version"], row["ready"], row["note"]) for row in rows] == [
        (number, version, *(("yes", note) if number in ready else ("no", "")))
        for number in range(1, count + 1)
        for version in versions
    ]


with two_servers() as restart:
    portal = Portal("🎧" * 200)
    ann, rae = Client(PORTS[0], "ann"), Client(PORTS[1], "rae")
    kept_list = check_lists_at_once("Contested")
    check_one_moment()
    check_largest_readiness()

    restart()
    assert required_by(rae, "Contested") == kept_list
