#!/usr/bin/env python3
# Runs two copies of the built server on one database, changes a season on one while the other reads
# or changes it, and asks for the largest page of readiness.
import csv
import io
import json

from harness import ADMINS, PORTS, Client, add_person, held_up, mix, start, stop_all


def publish(admin, version):
    admin.post("/specs", {"version": version, "target_tenths": -230, "tolerance_tenths": 5, "ceiling_tenths": -10})


def add_season(admin, series):
    return f"/seasons/{admin.post('/seasons', {'series': series, 'number': 1})['id']}"


def required_by(client, series):
    [season] = [each for each in json.loads(client.get("/seasons"))["items"] if each["series"] == series]
    return season["required_specs"]


def check_lists_at_once(series):
    """Has each copy's administrator require another list at once, and returns the one that stays."""
    admins = [Client(port, name) for port, name in ADMINS.items()]
    season, lists = add_season(admins[0], series), [["tv", "web"], ["web"]]
    for version in lists[0]:
        publish(admins[0], version)

    def require(i):
        assert admins[i].post(f"{season}/required-specs", {"versions": lists[i]}, 200)["required_specs"] == lists[i]

    with held_up("share", lambda: require(0), lambda: require(1), table="season"):
        pass

    kept = required_by(admins[0], series)
    assert kept in lists and required_by(admins[1], series) == kept
    return kept


def check_one_moment(admin, reviewer, house):
    """Changes a season on one copy, while the other has read its episodes but not yet their reports."""
    season = add_season(admin, "Changing")
    admin.post(f"{season}/episodes", {"number": 0, "title": "Ebb", "house_id": house})
    for number, (path, versions) in enumerate([(f"{season}/readiness", ["tv"]), (f"{season}/readiness.csv", [])], 1):
        before, replies = reviewer.get(path), []
        with held_up("access exclusive", lambda: replies.append(reviewer.get(path))):
            admin.post(f"{season}/required-specs", {"versions": versions}, 200)
            admin.post(f"{season}/episodes", {"number": number, "title": "Flow", "house_id": house})

        assert replies == [before] and reviewer.get(path) != before


def check_largest_readiness(admin, mixer, reviewer, house):
    """Fills a page with ten reports an episode, in a season that takes the server three batches to read."""
    count, versions, note = 1001, ["📻" * 63 + str(n) for n in range(10)], "🔊" * 2000
    ready = [*range(1, 101), 500, 501, count]
    season = add_season(admin, "Long")
    for version in versions:
        publish(admin, version)

    admin.post(f"{season}/required-specs", {"versions": versions}, 200)
    for number in range(count, 0, -1):
        episode = admin.post(f"{season}/episodes", {"number": number, "title": "🌊" * 200, "house_id": house})["id"]
        for version in versions if number in ready else []:
            filed = mixer.post(f"/episodes/{episode}/reports", {**mix(80), "spec_version": version})
            reviewer.post(f"/reports/{filed['id']}/accept", {"note": note}, 200)

    page = json.loads(mixer.get(f"{season}/readiness"))
    assert (page["episodes"], page["ready_episodes"], page["ready"]) == (count, len(ready), False)
    assert [item["number"] for item in page["items"]] == ready[:100]
    for item in page["items"]:
        shown = [(each["report"]["episode_id"], each["report"]["spec_version"]) for each in item["required"]]
        assert item["ready"] and shown == [(item["id"], version) for version in versions]

    missing, after = [], ""
    while after is not None:
        page = json.loads(reviewer.get(f"{season}/readiness?reason=missing&after={after}"))
        missing, after = missing + [item["number"] for item in page["items"]], page.get("next")

    assert missing == [number for number in range(1, count + 1) if number not in ready]
    rows = csv.DictReader(io.StringIO(reviewer.get(f"{season}/readiness.csv"), newline=""))
    assert [(int(row["episode"]), row["spec_version"], row["ready"], row["note"]) for row in rows] == [
        (number, version, *(("yes", note) if number in ready else ("no", "")))
        for number in range(1, count + 1)
        for version in versions
    ]


try:
    for port in PORTS:
        start(port)

    admin = Client(PORTS[0], "admin")
    house = admin.post("/houses", {"name": "🎧" * 200})["id"]
    add_person(admin, {"name": "ann", "role": "mixer", "house_id": house})
    add_person(admin, {"name": "rae", "role": "reviewer"})
    ann, rae = Client(PORTS[0], "ann"), Client(PORTS[1], "rae")

    kept_list = check_lists_at_once("Contested")
    check_one_moment(admin, rae, house)
    check_largest_readiness(admin, ann, rae, house)

    stop_all()
    for port in PORTS:
        start(port)

    assert required_by(rae, "Contested") == kept_list
finally:
    stop_all()
