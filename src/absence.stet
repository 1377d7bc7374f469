// Sitting out, coming back, and playing on alone.
import calls
import server/backend { Tx, User }
import ./access
import ./game { Game }
import ./game_rules { is_lawful }
import ./state { State }
import ./turns { check_under_way }

export mutation sit_out(user: User, edit db: State, edit tx: Tx, id: Text) {
  spec saved = access.as_player(old db, user, id)
  claim succeeds == (saved is some(was) and after_sitting_out(was, user.id, tx.now) succeeds)
  claim if succeeds and saved is some(was) {
    db.holds(id, after_sitting_out(was, user.id, tx.now))
      and db.games.differs_only_at(old db.games, id)
  }

  game = access.game(db, user, id, :play)
  db.save(id, after_sitting_out(game, user.id, tx.now))
}

export mutation come_back(user: User, edit db: State, edit tx: Tx, id: Text) {
  spec saved = access.as_player(old db, user, id)
  claim succeeds == (saved is some(was) and after_coming_back(was, user.id, tx.now) succeeds)
  claim if succeeds and saved is some(was) {
    db.holds(id, after_coming_back(was, user.id, tx.now))
      and db.games.differs_only_at(old db.games, id)
  }

  game = access.game(db, user, id, :play)
  db.save(id, after_coming_back(game, user.id, tx.now))
}

export mutation play_on(user: User, edit db: State, edit tx: Tx, id: Text) {
  spec saved = access.as_player(old db, user, id)
  claim succeeds == (saved is some(was) and after_playing_on(was, user.id, tx.now) succeeds)
  claim if succeeds and saved is some(was) {
    db.holds(id, after_playing_on(was, user.id, tx.now))
      and db.games.differs_only_at(old db.games, id)
  }

  game = access.game(db, user, id, :play)
  db.save(id, after_playing_on(game, user.id, tx.now))
}

fn after_sitting_out(game: Game, player: Str, now: Moment) -> Game {
  proved require game.players.has(player)
  claim succeeds == (game.has_started() and not game.is_full())
  claim if succeeds { is_lawful(game, result, player, now) }

  check_under_way(game)
  var away = game
  away.sitting_out.add(player)
  if game.player_up() != player { return away }
  away.with_turn_ended(if game.is_out_of_time(now) { :timeout } else { :pass }, now)
}

fn after_coming_back(game: Game, player: Str, now: Moment) -> Game {
  proved require game.players.has(player)
  claim succeeds == (game.has_started() and not game.is_full())
  claim if succeeds { is_lawful(game, result, player, now) }

  check_under_way(game)
  if not game.sitting_out.has(player) { return game }
  var back = game
  back.sitting_out.swap_remove(player)
  back.missed.swap_remove(player)
  if game.is_paused() and game.latest_player() != player {
    back.turn = back.next_turn(:resume, now)
  }

  back
}

fn after_playing_on(game: Game, player: Str, now: Moment) -> Game {
  claim succeeds
    == (game.is_paused()
      and game.latest_player() == player
      and not game.sitting_out.has(player)
      and game.turn is some(pause)
      and now >= pause.since + 24h)
  claim if succeeds { is_lawful(game, result, player, now) }

  if access.play_on_refusal(game, player, now) is some(reason) { fail calls.forbidden(reason) }
  Game { ..game, turn: game.turn?.next(:resume, now, passed_over: game.players.size - 1) }
}
