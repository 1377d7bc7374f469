"""Runs the built server that PROGRAM names, and calls it at URL as a player's page would.

With no #! line, this isn't run as a test.
"""
import json
import os
import re
import subprocess
import time
import urllib.error
import urllib.request
import uuid
from pathlib import Path

URL = os.environ["URL"]
LOG = Path("server.log")


def wait_for_log(pattern):
    for _ in range(600):
        if found := re.search(pattern, LOG.read_text(), re.DOTALL):
            return found
        time.sleep(0.1)
    raise SystemExit(f"The log never matched {pattern}:\n{LOG.read_text()}")


def with_server(scene):
    with LOG.open("w") as log:
        settings = {**os.environ, "SMTP": "log"}
        server = subprocess.Popen([os.environ["PROGRAM"]], env=settings, stdout=log, stderr=log)
    try:
        wait_for_log(r"ready \d+")
        return scene()
    finally:
        server.kill()
        server.wait()


class Player:
    def __init__(self, name):
        self.cookie = ""
        account = {"name": name, "email": f"{name}@example.com", "password": "a-password"}
        self.call("account/join", **account)
        code = wait_for_log(rf"{name}@example\.com.*?mail: +(\w+-\w+-\w+)\n")[1]
        self.call("account/join", **account, code=code)

    def call(self, export, **arguments):
        headers = {
            "content-type": "application/json",
            "cookie": self.cookie,
            "idempotency-key": uuid.uuid4().hex,
            "origin": URL,
        }
        body = json.dumps(arguments).encode()
        request = urllib.request.Request(f"{URL}/_calls/{export}", body, headers)
        with urllib.request.urlopen(request, timeout=30) as reply:
            self.cookie = reply.headers.get("set-cookie", self.cookie).split(";")[0]
            return json.load(reply)

    def refusal(self, export, **arguments):
        try:
            self.call(export, **arguments)
        except urllib.error.HTTPError as refused:
            return refused.read().decode()
        raise SystemExit(f"{export} wasn't refused.")


def start_game(players, recipe):
    host = players[0]
    game_id = host.call("lobby/create", recipe=recipe)
    for guest in players[1:]:
        guest.call("lobby/sit_down", code=host.call("games/one", id=game_id)["invitation"])
    seated = [player["id"] for player in host.call("games/one", id=game_id)["players"]]
    host.call("lobby/start", id=game_id, seen_players=seated)
    return game_id
