#!/usr/bin/env python3
# Runs two copies of the built server on one database, and moves an episode on one while the other
# moves it too, or files its first report. A removal races a first report in the same ways.
import json
import time
from concurrent.futures import ThreadPoolExecutor

from harness import PORTS, Client, Portal, held_up, mix, two_servers


def move(admin, episode, name, status=200):
    return admin.post(f"{episode}/move", {"house_id": houses[name]}, status)


def holder_of(episode):
    """Returns the one post house that lists the episode, which has to be the same on both copies."""
    holders = []
    for port in PORTS:
        for name, mixer in mixers.items():
            status, text = mixer.on(port).send("GET", f"{portal.harbor}/episodes", None)
            assert status in (200, 404), text
            if status == 200 and episode in [f"/episodes/{item['id']}" for item in json.loads(text)["items"]]:
                holders.append(name)

    assert len(holders) == 2 and holders[0] == holders[1], holders
    return holders[0]


def check_moves_at_once(episode):
    def move_to(i, name):
        assert move(admins[i], episode, name)["house_id"] == houses[name]

    # Neither can save until both have read the episode.
    with held_up("share", lambda: move_to(0, "leeds"), lambda: move_to(1, "bath"), table="episode"):
        pass

    assert holder_of(episode) in ["leeds", "bath"]


def check_many_moves(episode):
    names = list(houses)
    with ThreadPoolExecutor(8) as pool:
        list(pool.map(lambda n: move(admins[n % 2], episode, names[n % 3]), range(300)))

    holder_of(episode)


def check_report_overtakes_move(episode):
    """Files the first report after the move has found none, and before it's saved."""
    history, refusals = f"{episode}/reports", []
    with held_up("share", lambda: refusals.append(move(admins[0], episode, "leeds", 409)), table="episode"):
        filed = soho.post(history, mix(80))

    assert refusals[0]["code"] == "has_reports" and holder_of(episode) == "soho"
    assert json.loads(soho.get(history))["items"] == [filed]


def check_move_overtakes_report(episode):
    """Moves the episode after the first report has passed its checks, and before it's saved."""
    history = f"{episode}/reports"
    with held_up("share", lambda: soho.post(history, mix(80), 404)):
        move(admins[0], episode, "leeds")

    assert holder_of(episode) == "leeds" and json.loads(admins[0].get(history))["items"] == []


def check_report_overtakes_removal(episode):
    """Files the first report after the removal has found none, and before it's saved."""
    history, refusals = f"{episode}/reports", []
    with held_up("share", lambda: refusals.append(admins[0].post(f"{episode}/remove", None, 409)), table="episode"):
        filed = soho.post(history, mix(80))

    assert refusals[0]["code"] == "has_reports"
    assert json.loads(soho.get(history))["items"] == [filed]


def check_removal_overtakes_report(episode):
    """Removes the episode after the first report has passed its checks, and before it's saved."""
    history = f"{episode}/reports"
    with held_up("share", lambda: soho.post(history, mix(80), 404)):
        admins[0].post(f"{episode}/remove", None, 204)

    admins[1].get(history, 404)


def check_removal_and_report_at_once(episode):
    history = f"{episode}/reports"
    with ThreadPoolExecutor(2) as pool:
        filing = pool.submit(soho.send, "POST", history, mix(80))
        time.sleep(int(episode.split("/")[-1]) % 10 / 2000)  # A removal is the quicker, and would always win.
        removed, refusal = admins[0].send("POST", f"{episode}/remove", None)

    filed, report = filing.result()
    if (filed, removed) == (201, 409):
        assert json.loads(refusal)["code"] == "has_reports"
        assert json.loads(soho.get(history))["items"] == [json.loads(report)]
    else:
        assert (filed, removed) == (404, 204), (report, refusal)


with two_servers() as restart:
    portal = Portal()
    admins, soho = portal.admins, Client(PORTS[1], "ann")
    houses, mixers = {"soho": portal.house}, {"soho": soho}
    for name in ["leeds", "bath"]:
        houses[name] = portal.add_house(name)
        portal.add_person(name, houses[name])
        mixers[name] = Client(PORTS[0], name)

    checks = [check_moves_at_once, check_many_moves, check_report_overtakes_move, check_move_overtakes_report]
    episodes = [portal.next_episode() for _ in checks]
    for check, episode in zip(checks, episodes):
        check(episode)

    kept = [holder_of(episode) for episode in episodes]
    restart()
    assert [holder_of(episode) for episode in episodes] == kept

    removals = [check_report_overtakes_removal, check_removal_overtakes_report] + [check_removal_and_report_at_once] * 200
    for check in removals:
        check(portal.next_episode())
