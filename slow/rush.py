#!/usr/bin/env python3
"""Starts as many 3-minute games as one person may, on the built server and by the real clock.

Every first turn has to run out within five seconds after its time. This takes about four minutes.
"""
import os
import sys
import tempfile
import time
from concurrent.futures import ThreadPoolExecutor
from datetime import datetime
from pathlib import Path

TOP = Path(__file__).resolve().parent.parent
os.environ.update(PROGRAM=str(TOP / "tmp/main"), PORT="8097", URL="http://127.0.0.1:8097")
sys.dont_write_bytecode = True
sys.path.insert(0, str(TOP / "test"))
from client import Player, start_game, with_server


def began(game):
    return datetime.fromisoformat(game["turn"]["since"]).timestamp()


def rush():
    host, guest = Player("host"), Player("guest")
    recipe = {"title": "Rush", "tray": "banquet", "filling": "raspberry", "clock": "three_minutes"}

    def start(_):
        game_id = start_game([host, guest], recipe)
        return began(host.call("games/one", id=game_id)) + 180, game_id

    with ThreadPoolExecutor(4) as pool:
        deadlines = sorted(pool.map(start, range(10_000)))

    delays = []
    for deadline, game_id in deadlines:
        time.sleep(max(0, deadline + 5 - time.time()))
        game = host.call("games/one", id=game_id)
        assert (game["turn"]["number"], game["turn"]["handover"]) == (1, "timeout"), game
        delays.append(began(game) - deadline)
    print(f"Turns ran out {min(delays):.3f} to {max(delays):.3f} seconds after their time.")
    assert 0 <= min(delays) and max(delays) <= 5


with tempfile.TemporaryDirectory() as folder:
    os.chdir(folder)
    os.environ["DATA"] = f"{folder}/data"
    with_server(rush)
