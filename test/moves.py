#!/usr/bin/env python3
# Moves an episode on one server, while the other moves it too, or files its first report.
import json
from concurrent.futures import ThreadPoolExecutor

from first_report import overtakes_report, report_overtakes
from harness import PORTS, Client, Portal, held_up, two_servers


def move(admin, episode, name, status=200):
    return admin.post(f"{episode}/move", {"house_id": houses[name]}, status)


def holder_of(episode):
    """Returns the one post house that lists the episode, which has to be the same on both copies."""
    holders = []
    for port in PORTS:
        for name, mixer in mixers.items():
            status, text = mixer.on(port).send("GET", f"{portal.harbor}/episodes", None)
            assert status in (200, 404), text
            if status == 200 and episode in [f"/episodes/{item['id']}" for item in json.loads(text)["items"]]:
                holders.append(name)

    assert len(holders) == 2 and holders[0] == holders[1], holders
    return holders[0]


def check_moves_at_once(episode):
    def move_to(i, name):
        assert move(admins[i], episode, name)["house_id"] == houses[name]

    # Neither can save until both have read the episode.
    with held_up("share", lambda: move_to(0, "leeds"), lambda: move_to(1, "bath"), table="episode"):
        pass

    assert holder_of(episode) in ["leeds", "bath"]


def check_many_moves(episode):
    names = list(houses)
    with ThreadPoolExecutor(8) as pool:
        list(pool.map(lambda n: move(admins[n % 2], episode, names[n % 3]), range(300)))

    holder_of(episode)


def check_report_first(episode):
    report_overtakes(lambda status: move(admins[0], episode, "leeds", status), soho, episode)
    assert holder_of(episode) == "soho"


def check_move_first(episode):
    overtakes_report(lambda status: move(admins[0], episode, "leeds", status), 200, soho, episode)
    assert holder_of(episode) == "leeds" and json.loads(admins[0].get(f"{episode}/reports"))["items"] == []


with two_servers() as restart:
    portal = Portal()
    admins, soho = portal.admins, Client(PORTS[1], "ann")
    houses, mixers = {"soho": portal.house}, {"soho": soho}
    for name in ["leeds", "bath"]:
        houses[name] = portal.add_house(name)
        portal.add_person(name, houses[name])
        mixers[name] = Client(PORTS[0], name)

    checks = [check_moves_at_once, check_many_moves, check_report_first, check_move_first]
    episodes = [portal.next_episode() for _ in checks]
    for check, episode in zip(checks, episodes):
        check(episode)

    kept = [holder_of(episode) for episode in episodes]
    restart()
    assert [holder_of(episode) for episode in episodes] == kept
