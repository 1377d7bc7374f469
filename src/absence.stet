// Sitting out, coming back, and playing on alone.
import calls
import server/backend { Tx, User }
import ./access
import ./game { Game, only_ends_turn }
import ./game_rules { Change, is_lawful, waits_for_the_right_player }
import ./state { State }
import ./turn_checks { check_under_way, play_on_refusal }

export mutation sit_out(user: User, edit db: State, edit tx: Tx, id: Text) {
  spec saved = access.as_player(old db, user, id)
  claim succeeds == (saved is some(was) and after_sitting_out(was, user.id, tx.now) succeeds)
  claim if succeeds and saved is some(was) {
    db.holds(id, after_sitting_out(was, user.id, tx.now))
      and db.games.differs_only_at(old db.games, id)
  }

  game = access.game(db, user, id, :play)
  db.save(id, after_sitting_out(game, user.id, tx.now))
}

export mutation come_back(user: User, edit db: State, edit tx: Tx, id: Text) {
  spec saved = access.as_player(old db, user, id)
  claim succeeds == (saved is some(was) and after_coming_back(was, user.id, tx.now) succeeds)
  claim if succeeds and saved is some(was) {
    db.holds(id, after_coming_back(was, user.id, tx.now))
      and db.games.differs_only_at(old db.games, id)
  }

  game = access.game(db, user, id, :play)
  db.save(id, after_coming_back(game, user.id, tx.now))
}

export mutation play_on(user: User, edit db: State, edit tx: Tx, id: Text) {
  spec saved = access.as_player(old db, user, id)
  claim succeeds == (saved is some(was) and after_playing_on(was, user.id, tx.now) succeeds)
  claim if succeeds and saved is some(was) {
    db.holds(id, after_playing_on(was, user.id, tx.now))
      and db.games.differs_only_at(old db.games, id)
  }

  game = access.game(db, user, id, :play)
  db.save(id, after_playing_on(game, user.id, tx.now))
}

fn after_sitting_out(game: Game, player: Str, now: Moment) -> Game {
  proved require game.players.has(player)
  claim succeeds == (game.has_started() and not game.is_full())
  claim if succeeds { is_lawful(game, result, player, now) }
  claim if succeeds { result.sitting_out.has(player) }
  claim if succeeds {
    if game.player_up() == player {
      only_ends_turn(game, result, if game.is_out_of_time(now) { :timeout } else { :pass }, now)
    } else {
      result == Game { ..game, sitting_out: result.sitting_out }
    }
  }

  check_under_way(game)
  var away = game
  away.sitting_out.add(player)
  if game.player_up() != player { return away }
  passed = away.with_turn_ended(if game.is_out_of_time(now) { :timeout } else { :pass }, now)
  prove Change { was: game, game: passed, user: player, now }.keeps(:order)
  passed
}

fn after_coming_back(game: Game, player: Str, now: Moment) -> Game {
  proved require game.players.has(player)
  claim succeeds == (game.has_started() and not game.is_full())
  claim if succeeds { is_lawful(game, result, player, now) }
  claim if succeeds { not result.sitting_out.has(player) }
  claim if succeeds and not game.sitting_out.has(player) { result == game }

  // The turn stays as it is, unless this ends a pause.
  spec ends_pause = game.is_paused() and game.latest_player() != player
  claim if succeeds and not ends_pause { result.turn == game.turn }
  claim if succeeds and ends_pause and waits_for_the_right_player(game) {
    result.player_up() == player and result.turn?.remind_at == now + 1h
  }

  check_under_way(game)
  if not game.sitting_out.has(player) { return game }
  var back = game
  back.sitting_out.swap_remove(player)
  back.missed.swap_remove(player)
  if game.is_paused() and game.latest_player() != player {
    back.turn = back.next_turn(:resume, now)
  }

  back
}

fn after_playing_on(game: Game, player: Str, now: Moment) -> Game {
  require waits_for_the_right_player(game)
  claim succeeds
    == (game.is_paused()
      and game.latest_player() == player
      and not game.sitting_out.has(player)
      and game.turn is some(pause)
      and now >= pause.since + 24h)
  claim if succeeds { is_lawful(game, result, player, now) }
  claim if succeeds {
    result.player_up() == player and result.turn?.remind_at == now + 1h
  }

  claim if succeeds { result == Game { ..game, turn: result.turn } }

  if play_on_refusal(game, player, now) is some(reason) { fail calls.forbidden(reason) }
  Game { ..game, turn: game.turn?.next(:resume, now, passed_over: game.players.size - 1) }
}
