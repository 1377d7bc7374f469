#!/usr/bin/env python3
"""Plays the largest game on the built server: eight players fill an 11 by 11 tray.

The server is then killed and started again, and has to show the same result. The host then makes
as many games as one person may. Last, all eight agree to a rematch, and sit out of it. They
also fill a tray against a clock, with every word sent as a page sends it when time runs short.
"""
from client import Player, start_game, with_server


def start_banquet(players, **options):
    recipe = {"title": "Banquet", "tray": "banquet", "filling": "blueberry", **options}
    return start_game(players, recipe)


def move_for(turn):
    # The tenth word fills the tray, and its slice runs from corner to corner.
    diagonal = {"first": {"x": 5, "y": -5}, "last": {"x": -5, "y": 5}}
    line = diagonal if turn == 9 else None
    return {"turn_number": turn, "strip_version": turn, "word": "MARSHMALLOWS", "slice": line}


def play_banquet():
    players = [Player(f"player{seat}") for seat in range(8)]
    game_id = start_banquet(players)
    for turn in range(10):
        late = {**move_for(turn), "turn_number": turn - 8}
        assert "already over" in players[turn % 8].refusal("turns/add_word", id=game_id, move=late)
        players[turn % 8].call("turns/add_word", id=game_id, move=move_for(turn))
    return players, game_id


def autoplay_banquet(players):
    game_id = start_banquet(players, clock="one_day")
    for turn in range(10):
        request = {"id": game_id, "move": move_for(turn)}
        players[turn % 8].call("turns/autoplay", **request)
        players[turn % 8].refusal("turns/autoplay", **request)
    return players[0].call("games/one", id=game_id)


def host_to_the_limit(host, finished_id):
    recipe = {"title": "Spare", "tray": "taster", "filling": "raspberry"}
    spares = [host.call("lobby/create", recipe=recipe) for _ in range(9_999)]
    assert "10,000 games" in host.refusal("lobby/create", recipe=recipe)
    assert "10,000 games" in host.refusal("lobby/rematch", id=finished_id)

    # Giving one up makes room for one more.
    host.call("lobby/call_off", id=spares[0])
    assert host.call("lobby/rematch", id=finished_id) == host.call("lobby/rematch", id=finished_id)

    # They can still be a guest, and see all of their games.
    friend = Player("friend")
    invited_id = friend.call("lobby/create", recipe=recipe)
    host.call("lobby/sit_down", code=friend.call("games/one", id=invited_id)["invitation"])
    assert len(host.call("games/mine")) == 10_001


def start_rematch(host, guests, finished_id):
    rematch_id = host.call("lobby/rematch", id=finished_id)
    seated = [player["id"] for player in host.call("games/one", id=rematch_id)["players"]]
    for guest in guests:
        assert "accepted" in host.refusal("lobby/start", id=rematch_id, seen_players=seated)
        assert guest.call("games/mine")[0]["errand"] == "answer_rematch"
        guest.call("lobby/accept", id=rematch_id)
    host.call("lobby/start", id=rematch_id, seen_players=seated)
    assert "last a day" in host.refusal("turns/skip", id=rematch_id, turn_number=0)


def desert(players, finished_id):
    rematch_id = players[0].call("lobby/rematch", id=finished_id)
    for player in players:
        player.call("absence/sit_out", id=rematch_id)
    return rematch_id


def return_to(players, game_id):
    # The last to sit out had the last turn, so it takes another to end the pause.
    for player in (players[7], players[3]):
        assert player.call("games/one", id=game_id)["phase"] == "paused"
        player.call("absence/come_back", id=game_id)
    seats = players[0].call("games/one", id=game_id)["players"]
    assert [seat["name"] for seat in seats if seat["is_up"]] == ["player3"]


if __name__ == "__main__":
    (host, *guests), game_id = with_server(play_banquet)
    game = with_server(lambda: host.call("games/one", id=game_id))
    assert game["strip"] == "BLUEBERRY" + "MARSHMALLOWS" * 9 + "MARS", game["strip"]
    assert [player["score"] for player in game["players"]] == [0, 6, 0, 0, 0, 0, 0, 0], game
    assert [player["name"] for player in game["players"] if player["has_won"]] == ["player1"]
    with_server(lambda: host_to_the_limit(host, game_id))
    with_server(lambda: start_rematch(host, guests, game_id))
    deserted_id = with_server(lambda: desert([host, *guests], game_id))
    with_server(lambda: return_to([host, *guests], deserted_id))
    timed = with_server(lambda: autoplay_banquet([*guests, host]))
    assert timed["strip"] == game["strip"], timed["strip"]
    assert [player["score"] for player in timed["players"]] == [0, 6, 0, 0, 0, 0, 0, 0], timed
