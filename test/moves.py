#!/usr/bin/env python3
# Runs two copies of the built server on one database, and moves an episode on one while the other
# moves it too, or files its first report. A removal races a first report in the same ways.
import json
import time
from concurrent.futures import ThreadPoolExecutor

from harness import ADMINS, PORTS, Client, add_person, held_up, mix, start, stop_all


def add_episode(number):
    return admins[0].post(f"{season}/episodes", {"number": number, "title": "Low Tide", "house_id": houses["soho"]})["id"]


def move(admin, episode, name, status=200):
    return admin.post(f"/episodes/{episode}/move", {"house_id": houses[name]}, status)


def holder_of(episode):
    """Returns the one post house that lists the episode, which has to be the same on both copies."""
    holders = []
    for port in PORTS:
        for name, mixer in mixers.items():
            mixer.port = port
            status, text = mixer.send("GET", f"{season}/episodes", None)
            assert status in (200, 404), text
            if status == 200 and episode in [item["id"] for item in json.loads(text)["items"]]:
                holders.append(name)

    assert len(holders) == 2 and holders[0] == holders[1], holders
    return holders[0]


def check_moves_at_once(episode):
    def move_to(i, name):
        assert move(admins[i], episode, name)["house_id"] == houses[name]

    # Neither can save until both have read the episode.
    with held_up("share", lambda: move_to(0, "leeds"), lambda: move_to(1, "bath"), table="episode"):
        pass

    assert holder_of(episode) in ["leeds", "bath"]


def check_many_moves(episode):
    names = list(houses)
    with ThreadPoolExecutor(8) as pool:
        list(pool.map(lambda n: move(admins[n % 2], episode, names[n % 3]), range(300)))

    holder_of(episode)


def check_report_overtakes_move(episode):
    """Files the first report after the move has found none, and before it's saved."""
    history, refusals = f"/episodes/{episode}/reports", []
    with held_up("share", lambda: refusals.append(move(admins[0], episode, "leeds", 409)), table="episode"):
        filed = soho.post(history, mix(80))

    assert refusals[0]["code"] == "has_reports" and holder_of(episode) == "soho"
    assert json.loads(soho.get(history))["items"] == [filed]


def check_move_overtakes_report(episode):
    """Moves the episode after the first report has passed its checks, and before it's saved."""
    history = f"/episodes/{episode}/reports"
    with held_up("share", lambda: soho.post(history, mix(80), 404)):
        move(admins[0], episode, "leeds")

    assert holder_of(episode) == "leeds" and json.loads(admins[0].get(history))["items"] == []


def check_report_overtakes_removal(episode):
    """Files the first report after the removal has found none, and before it's saved."""
    history, refusals = f"/episodes/{episode}/reports", []
    with held_up("share", lambda: refusals.append(admins[0].post(f"/episodes/{episode}/remove", None, 409)), table="episode"):
        filed = soho.post(history, mix(80))

    assert refusals[0]["code"] == "has_reports"
    assert json.loads(soho.get(history))["items"] == [filed]


def check_removal_overtakes_report(episode):
    """Removes the episode after the first report has passed its checks, and before it's saved."""
    history = f"/episodes/{episode}/reports"
    with held_up("share", lambda: soho.post(history, mix(80), 404)):
        admins[0].post(f"/episodes/{episode}/remove", None, 204)

    admins[1].get(history, 404)


def check_removal_and_report_at_once(episode):
    history = f"/episodes/{episode}/reports"
    with ThreadPoolExecutor(2) as pool:
        filing = pool.submit(soho.send, "POST", history, mix(80))
        time.sleep(episode % 10 / 2000)  # A removal is the quicker, and would always win.
        removed, refusal = admins[0].send("POST", f"/episodes/{episode}/remove", None)

    filed, report = filing.result()
    if (filed, removed) == (201, 409):
        assert json.loads(refusal)["code"] == "has_reports"
        assert json.loads(soho.get(history))["items"] == [json.loads(report)]
    else:
        assert (filed, removed) == (404, 204), (report, refusal)


try:
    for port in PORTS:
        start(port)

    admins = [Client(port, name) for port, name in ADMINS.items()]
    admins[0].post("/specs", {"version": "v1", "target_tenths": -230, "tolerance_tenths": 5, "ceiling_tenths": -10})
    season = f"/seasons/{admins[0].post('/seasons', {'series': 'Harbor', 'number': 1})['id']}"
    houses = {name: admins[0].post("/houses", {"name": name})["id"] for name in ["soho", "leeds", "bath"]}
    for name, house in houses.items():
        add_person(admins[0], {"name": name, "role": "mixer", "house_id": house})

    mixers, soho = {name: Client(PORTS[0], name) for name in houses}, Client(PORTS[1], "soho")
    checks = [check_moves_at_once, check_many_moves, check_report_overtakes_move, check_move_overtakes_report]
    episodes = [add_episode(number) for number in range(len(checks))]
    for check, episode in zip(checks, episodes):
        check(episode)

    kept = [holder_of(episode) for episode in episodes]
    stop_all()
    for port in PORTS:
        start(port)

    assert [holder_of(episode) for episode in episodes] == kept

    removals = [check_report_overtakes_removal, check_removal_overtakes_report] + [check_removal_and_report_at_once] * 200
    for number, check in enumerate(removals, len(checks)):
        check(add_episode(number))
finally:
    stop_all()
