#!/usr/bin/env python3
# Ends sessions that the other server has just served, or whose requests are waiting for the database.
from concurrent.futures import wait

from harness import PASSWORD, PORTS, Client, Portal, held_up, mix, two_servers

NEW_PASSWORD = {"old_password": PASSWORD, "new_password": PASSWORD}


def sign_out(session):
    session.post("/sign-out", None, 204)


def change_password(session):
    session.post("/change-password", NEW_PASSWORD, 200)


def disable_ann(_session):
    portal.admin.post(f"/people/{portal.ann_id}/disable", None, 204)


def invite_ann_again(_session):
    portal.admin.post(f"/people/{portal.ann_id}/invite-again", None, 201)


def check_ended_on_other_server(end, history):
    """A session that one server has just served is refused there once the other has ended it."""
    ann = Client(PORTS[1], "ann")
    ann.get(history)
    end(ann.on(PORTS[0]))
    ann.get(history, 401)
    ann.post(history, mix(80), 401)


def check_held_up_reads(episode):
    """A read that's waiting for the database is refused if its session ends meanwhile."""
    history = f"{episode}/reports"
    report = Client(PORTS[0], "ann").post(history, mix(80))
    season_paths = [f"{portal.harbor}/{name}" for name in ["reports.csv", "readiness", "readiness.csv"]]
    for path in [history, f"/reports/{report['id']}", "/flagged-reports", *season_paths]:
        rae = Client(PORTS[1], "rae")
        with held_up("access exclusive", lambda: rae.get(path, 401)):
            sign_out(rae.on(PORTS[0]))


def check_leaver(history):
    """Disabling Ann on one server ends her sessions on both, and a kill brings none back."""
    suites = [Client(port, "ann") for port in PORTS * 2]
    for suite in suites:
        suite.get(history)

    disable_ann(None)
    for suite in suites:
        suite.get(history, 401)

    restart()
    for suite in suites:
        suite.post(history, mix(80), 401)


def check_held_up_report(end, history, sent):
    """Ends Ann's session while her report has passed its checks, and is waiting to be saved."""
    portal.admin.post(f"/people/{portal.ann_id}/enable", None, 204)
    ann, rae = Client(PORTS[1], "ann"), Client(PORTS[1], "rae")

    def end_and_look():
        end(ann)
        return rae.get(history)

    with held_up("share", lambda: ann.post(history, sent)) as pool:
        ending = pool.submit(end_and_look)
        wait([ending], timeout=0.5)

    # The ending waits for the report, so nothing is saved after it has been answered.
    assert ending.result() == rae.get(history)
    ann.post(history, sent, 401)


with two_servers() as restart:
    portal = Portal()
    for end in [sign_out, change_password]:
        check_ended_on_other_server(end, f"{portal.next_episode()}/reports")

    check_held_up_reads(portal.next_episode())
    check_leaver(f"{portal.next_episode()}/reports")

    # A new invitation comes last, since it clears her password.
    history = f"{portal.next_episode()}/reports"
    for n, end in enumerate([sign_out, change_password, disable_ann, invite_ann_again]):
        check_held_up_report(end, history, mix(n))
