#!/usr/bin/env python3
# Disables an administrator on one server, while on the other they disable someone too, or their codes
# are made or used.
import itertools
import json
import time
from concurrent.futures import ThreadPoolExecutor, wait

from harness import ADMINS, PASSWORD, PORTS, Client, held_up, two_servers

numbers = itertools.count()


def new_reviewer():
    return {"name": f"reviewer{next(numbers)}", "role": "reviewer"}


def use(invitation, status, port=PORTS[1]):
    Client(port).post("/accept-invitation", {"code": invitation["code"], "password": PASSWORD}, status)


def order(action):
    kim.post(f"/people/{lee_id}/{action}", None, 204)


def check_mutual_disabling():
    """Has each copy's administrator disable the other's at once, and then enables the loser."""
    admins = [Client(port, name) for port, name in ADMINS.items()]
    ids = [json.loads(admin.get("/me"))["id"] for admin in admins]
    statuses = [None, None]

    def disable_other(i):
        statuses[i], _ = admins[i].send("POST", f"/people/{ids[1 - i]}/disable", None)

    # Neither can save until both have begun.
    with held_up("share", lambda: disable_other(0), lambda: disable_other(1), table="st_member"):
        pass

    assert sorted(statuses) == [204, 401], statuses
    winner, loser = statuses.index(204), statuses.index(401)
    people = json.loads(admins[winner].get("/people"))["items"]
    assert [person["id"] for person in people if person["status"] == "disabled"] == [ids[loser]]
    admins[winner].post(f"/people/{ids[loser]}/enable", None, 204)
    admins[loser].get("/me", 401)


def check_both_copies(lee):
    kept, replaced = lee.post("/people", new_reviewer()), lee.post("/people", new_reviewer())
    from_kim = kim.post(f"/people/{replaced['id']}/invite-again", None)
    for action in ["disable", "enable"]:
        order(action)
        for port in PORTS:
            use(kept, 403, port)

    use(from_kim, 200)


def check_held_up_invitation(lee):
    """Disables Lee while their first invitation has passed its checks, and is waiting to be saved."""
    made = []
    with held_up("share", lambda: made.append(lee.post("/people", new_reviewer())), table="invitation") as pool:
        disabling = pool.submit(order, "disable")
        wait([disabling], timeout=0.5)

    disabling.result()
    use(made[0], 403)


def check_held_up_code(lee):
    """Disables Lee after their code has been found good, and before its password is saved."""
    invitation = lee.post("/people", new_reviewer())
    with held_up("share", lambda: use(invitation, 403), table="st_member", row=invitation["id"]):
        order("disable")

    Client(PORTS[0]).post("/sign-in", {"name": invitation["name"], "password": PASSWORD}, 401)


def check_flood(lee):
    """Disables Lee while they make codes as fast as they can."""
    made, deadline = [], time.monotonic() + 60

    def flood():
        while time.monotonic() < deadline:
            status, text = lee.send("POST", "/people", new_reviewer())
            if status == 401:
                return
            assert status == 201, text
            made.append(json.loads(text))

        raise AssertionError("Lee was never stopped")

    with ThreadPoolExecutor(4) as pool:
        floods = [pool.submit(flood) for _ in range(4)]
        while len(made) < 500 and not any(each.done() for each in floods):
            time.sleep(0.01)

        order("disable")
        for each in floods:
            each.result()

    for invitation in made:
        use(invitation, 403)


with two_servers():
    check_mutual_disabling()
    kim = Client(PORTS[0], "admin")
    lee_id = json.loads(Client(PORTS[1], "admin2").get("/me"))["id"]
    for check in [check_both_copies, check_held_up_invitation, check_held_up_code, check_flood]:
        order("enable")
        check(Client(PORTS[1], "admin2"))
