#!/usr/bin/env python3
# Starts the built server with the settings that README.md gives for deploying, and signs in through
# an imitation of its proxy while a stranger guesses at the password.
import shlex
import time
from concurrent.futures import ThreadPoolExecutor
from threading import Event

from harness import PORTS, README, Client, two_servers

STRANGER, OWNER = "203.0.113.9", "198.51.100.7"


def readme_settings():
    """Returns them all, but for the database and the port, which have to be this test's."""
    block = README.split("**To deploy it,**")[1].split("\n\n")[1]
    given = dict(word.split("=", 1) for word in shlex.split(block))
    del given["DATABASE_URL"], given["PORT"]
    return given


def sign_in(port, forwarded_for, password):
    proxy = Client(port)
    proxy.headers |= {"Host": settings["HOSTS"], "X-Forwarded-For": forwarded_for}
    return proxy.send("POST", "/sign-in", {"name": settings["ADMIN_NAME"], "password": password})[0]


def guess(port, forwarded_for):
    while not is_over.is_set():
        try:
            assert sign_in(port, forwarded_for, "a wrong guess") in (401, 429)
        except TimeoutError:
            pass  # A guesser is made to wait for their turn.
        except ConnectionError:
            assert is_over.is_set()

        time.sleep(0.05)


settings, is_over = readme_settings(), Event()

# Each copy keeps its own count. At the second, the stranger sends a header that names the owner, and
# the proxy adds their real address to it.
strangers = dict(zip(PORTS, [STRANGER, f"{OWNER}, {STRANGER}"]))
with ThreadPoolExecutor(16) as pool, two_servers(**settings):
    try:
        guessers = [pool.submit(guess, port, strangers[port]) for port in PORTS * 8]
        time.sleep(50)
        statuses = [[sign_in(port, OWNER, settings["ADMIN_PASSWORD"]) for _ in range(5)] for port in PORTS]
        assert statuses == [[200] * 5] * 2, statuses
    finally:
        is_over.set()

for guesser in guessers:
    guesser.result()
