# What the scripts here share. Each is given the program's path in PROGRAM, a free port in PORT, and
# an empty database in DATABASE_URL. They also need psql.
import copy
import http.client
import itertools
import json
import os
import socket
import subprocess
import time
from concurrent.futures import ThreadPoolExecutor
from contextlib import contextmanager
from pathlib import Path

PORTS = [int(os.environ["PORT"]), int(os.environ["PORT"]) + 1]
ADMINS = dict(zip(PORTS, ["admin", "admin2"]))  # Each copy's settings name another administrator.
PASSWORD = "a password for this test"
README = (Path(__file__).parent.parent / "README.md").read_text(encoding="utf-8")
COUNT_WAITING = """
    select count(*) from pg_locks where not granted and pid in (
        select pid from pg_locks join pg_database on pg_database.oid = database where datname = current_database());"""
servers = []


def start(port, others):
    settings = {"PORT": str(port), "ADMIN_NAME": ADMINS[port], "ADMIN_PASSWORD": PASSWORD, **others}
    server = subprocess.Popen([os.environ["PROGRAM"]], env={**os.environ, **settings})
    servers.append(server)
    while server.poll() is None:
        try:
            socket.create_connection(("127.0.0.1", port)).close()
            return
        except ConnectionRefusedError:
            time.sleep(0.05)
    raise AssertionError("the server didn't start")


def stop_all():
    for server in servers:
        server.kill()
        server.wait()


@contextmanager
def two_servers(**settings):
    """Runs a copy of the server at each of PORTS, on one database. Yields a function that kills and restarts both."""
    def restart():
        stop_all()
        for port in PORTS:
            start(port, settings)

    try:
        restart()
        yield restart
    finally:
        stop_all()


class Client:
    def __init__(self, port, name=None):
        self.port, self.headers = port, {"Content-Type": "application/json"}
        if name:
            token = self.post("/sign-in", {"name": name, "password": PASSWORD}, 200)["token"]
            self.headers["Authorization"] = f"Bearer {token}"

    def on(self, port):
        """Returns a client that has the same session, and calls the copy at that port."""
        other = copy.copy(self)
        other.port = port
        return other

    def send(self, method, path, body):
        connection = http.client.HTTPConnection("127.0.0.1", self.port, timeout=60)
        connection.request(method, path, None if body is None else json.dumps(body), self.headers)
        response = connection.getresponse()
        text = response.read().decode("utf-8-sig")
        connection.close()
        return response.status, text

    def call(self, method, path, body, status):
        actual, text = self.send(method, path, body)
        assert actual == status, (method, path, actual, text)
        return text

    def get(self, path, status=200):
        return self.call("GET", path, None, status)

    def post(self, path, body, status=201):
        return json.loads(self.call("POST", path, body, status) or "null")


class Portal:
    """Sets up the spec tv, a post house where Ann mixes, the reviewer Rae, and the season Harbor."""

    def __init__(self, house_name="Soho"):
        self.admins = [Client(port, name) for port, name in ADMINS.items()]
        self.admin = self.admins[0]
        self.publish("tv")
        self.house = self.add_house(house_name)
        self.ann_id = self.add_person("ann", self.house)
        self.add_person("rae")
        self.harbor = self.add_season("Harbor")
        self.numbers = itertools.count(1)

    def publish(self, version):
        limits = {"target_tenths": -230, "tolerance_tenths": 5, "ceiling_tenths": -10}
        self.admin.post("/specs", {"version": version, **limits})

    def add_house(self, name):
        return self.admin.post("/houses", {"name": name})["id"]

    def add_person(self, name, house=None):
        """Adds a mixer at that post house, or else a reviewer, and returns their id."""
        role = {"role": "mixer", "house_id": house} if house else {"role": "reviewer"}
        invitation = self.admin.post("/people", {"name": name, **role})
        Client(PORTS[0]).post("/accept-invitation", {"code": invitation["code"], "password": PASSWORD}, 200)
        return invitation["id"]

    def add_season(self, series):
        """Returns its path."""
        return f"/seasons/{self.admin.post('/seasons', {'series': series, 'number': 1})['id']}"

    def add_episode(self, season, number, title="Low Tide"):
        """Adds one for Ann to deliver, and returns its path."""
        episode = self.admin.post(f"{season}/episodes", {"number": number, "title": title, "house_id": self.house})
        return f"/episodes/{episode['id']}"

    def next_episode(self):
        return self.add_episode(self.harbor, next(self.numbers))


def mix(range_tenths):
    levels = {"integrated_tenths": -230, "range_tenths": range_tenths, "true_peak_tenths": -20}
    return {"spec_version": "tv", "duration_ms": 2_640_000, **levels}


@contextmanager
def held_up(lock_mode, *requests, table="report", row=None):
    """Starts the requests, which wait for a lock on the table or its row, or for each other, until the block ends."""
    command = ["psql", "-XqAt", "-v", "ON_ERROR_STOP=1", os.environ["DATABASE_URL"]]
    pipes = {"stdin": subprocess.PIPE, "stdout": subprocess.PIPE, "text": True}
    with ThreadPoolExecutor(2) as pool, subprocess.Popen(command, **pipes) as psql:
        def ask(statements):
            print(statements, file=psql.stdin, flush=True)
            return int(psql.stdout.readline())

        if row:
            ask(f"begin; select 1 from {table} where id = '{row}' for {lock_mode};")
        else:
            ask(f"begin; lock table {table} in {lock_mode} mode; select 1;")

        replies = [pool.submit(request) for request in requests]
        while ask(COUNT_WAITING) < len(requests):
            assert not any(reply.done() for reply in replies), "a request wasn't held up"
            time.sleep(0.01)

        yield pool
        ask("commit; select 1;")
        for reply in replies:
            reply.result()
