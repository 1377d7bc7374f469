// Getting a game ready to play.
import calls
import server/backend { Tx, User }
import ../share/recipe { Recipe }
import ./access
import ./account
import ./fair_play { has_word_at_last_cell }
import ./game { Game, Turn, time_to_remind }
import ./game_rules { is_fresh, is_lawful, may_follow }
import ./state { State, max_games }

// Returns the new game's id.
export mutation create(user: User, edit db: State, edit tx: Tx, recipe: Recipe) -> Text {
  claim succeeds == ((old db).game_count(user.id) < 10_000)
  claim if succeeds {
    db.game_at(result) is some(made) and made.recipe == recipe and made.host == user.id
  }

  check_has_room(db, user)
  id = tx.new_id()
  db.add(id, Game(recipe, user.id, invitation: tx.new_id()))
  id
}

// What an invitation link offers the person who has opened it.
pub type Offer = free_seat | kept_seat | seated(game_id: Text) | refused(reason: Text)

pub data Invitation { recipe: Recipe, host: Text, players: List<Text>, offer: Offer }

fn offer_to(user: User, id: Str, game: Game) -> Offer {
  if game.awaits(user.id) { return :kept_seat }
  if game.players.has(user.id) { return :seated(id) }
  if game.players.size == game.recipe.tray.seats { return :refused("Every seat has been taken.") }
  :free_seat
}

export query invitation(user: User, db: State, code: Text) -> Invitation {
  (id, game) = access.invited_game(db, user, code)
  Invitation {
    recipe: game.recipe,
    host: account.name_of(db, game.host),
    players: game.players.map(player => account.name_of(db, player)),
    offer: offer_to(user, id, game),
  }
}

// Returns the game's id.
export mutation sit_down(user: User, edit db: State, code: Text) -> Text {
  claim if succeeds { access.as_player(db, user, result)?.invitation == code }
  claim if succeeds and db.game_at(result) is some(joined) and joined.turn is none {
    not joined.awaited.has(user.id)
  }

  claim every game_id: Text {
    if (old db).game_at(game_id) is some(was) and was.invitation == code and was.turn is none {
      succeeds == (was.players.has(user.id) or was.players.size < was.recipe.tray.seats)
    }
  }

  (id, game) = access.invited_game(db, user, code)
  match offer_to(user, id, game) {
    :free_seat => db.save(id, after_sitting(game, user.id))
    :kept_seat => db.save(id, after_accepting(game, user.id))
    :seated(_) => {}
    :refused(reason) => fail calls.invalid(reason)
  }

  id
}

fn after_sitting(game: Game, player: Str) -> Game {
  proved require game.turn is none
  claim result.players == game.players + [player]
  claim every now: Moment { is_lawful(game, result, player, now) }

  Game { ..game, players: game.players + [player] }
}

// Accepts a seat in a rematch. For a player who isn't awaited, it changes nothing.
export mutation accept(user: User, edit db: State, id: Text) {
  spec saved = access.as_player(old db, user, id)
  claim succeeds == (saved is not none)
  claim if succeeds and db.game_at(id) is some(joined) and joined.turn is none {
    not joined.awaited.has(user.id)
  }

  claim if succeeds and saved is some(was) {
    db.holds(id, if was.awaits(user.id) { after_accepting(was, user.id) } else { was })
      and db.games.differs_only_at(old db.games, id)
  }

  game = access.game(db, user, id, :play)
  if game.awaits(user.id) { db.save(id, after_accepting(game, user.id)) }
}

fn after_accepting(game: Game, player: Str) -> Game {
  proved require game.awaits(player)
  claim not result.awaited.has(player) and result == Game { ..game, awaited: result.awaited }
  claim every now: Moment { is_lawful(game, result, player, now) }

  Game { ..game, awaited: game.awaited.filter(other => other != player) }
}

export mutation leave(user: User, edit db: State, id: Text) {
  spec saved = access.as_player(old db, user, id)
  claim succeeds == (saved is some(was) and was.host != user.id and was.turn is none)
  claim if succeeds {
    db.game_at(id) is some(left) and not left.players.has(user.id)
  }

  game = access.game(db, user, id, :leave)
  db.save(id, after_leaving(game, user.id))
}

fn after_leaving(game: Game, player: Str) -> Game {
  proved require game.players.has(player) and player != game.host
  claim succeeds == (game.turn is none)
  claim if succeeds {
    result.players == game.players.filter(other => other != player)
  }

  claim if succeeds {
    every now: Moment { is_lawful(game, result, player, now) }
  }

  check_gathering(game)
  without(game, player)
}

fn without(game: Game, player: Str) -> Game {
  Game {
    ..game,
    players: game.players.filter(other => other != player),
    awaited: game.awaited.filter(other => other != player),
  }
}

// The invitation is replaced, or the removed player could sit straight down again.
export mutation remove_player(user: User, edit db: State, edit tx: Tx, id: Text, player_id: Text) {
  spec saved = access.as_host(old db, user, id)
  claim succeeds == (saved is some(was) and may_remove(was, player_id))
  claim if succeeds {
    db.game_at(id) is some(left) and not left.players.has(player_id)
  }

  game = access.game(db, user, id, :remove_player)
  db.save(id, after_removal(game, player_id, invitation: tx.new_id()))
}

fn after_removal(game: Game, player: Str, invitation: Str) -> Game {
  claim succeeds == may_remove(game, player)
  claim if succeeds {
    result.players == game.players.filter(other => other != player)
      and result.invitation == invitation
  }

  claim if succeeds {
    every now: Moment { is_lawful(game, result, game.host, now) }
  }

  check_gathering(game)
  if player == game.host { fail calls.invalid("A game can't do without its host.") }
  if not game.players.has(player) { fail calls.invalid("They have already left.") }
  Game { ..without(game, player), invitation }
}

spec fn may_remove(game: Game, player: Str) -> Bool {
  game.turn is none and game.players.has(player) and player != game.host
}

// `seen_players` are the ids that the host was shown, so that nobody slips in unnoticed.
export mutation start(
  user: User,
  edit db: State,
  edit tx: Tx,
  id: Text,
  seen_players: calls.Seen<List<Text>>,
) {
  spec saved = access.as_host(old db, user, id)
  claim succeeds == (saved is some(was) and after_start(was, seen_players, tx.now) succeeds)
  claim if succeeds and saved is some(was) {
    db.holds(id, after_start(was, seen_players, tx.now))
      and db.games.differs_only_at(old db.games, id)
  }

  game = access.game(db, user, id, :start)
  db.save(id, after_start(game, seen_players, tx.now))
}

fn after_start(game: Game, seen_players: calls.Seen<List<Text>>, now: Moment) -> Game {
  claim succeeds
    == (game.turn is none
      and seen_players.value == game.players
      and game.players.size >= 2
      and game.awaited.is_empty())
  claim if succeeds {
    result.turn is not none and is_lawful(game, result, game.host, now)
  }

  claim if succeeds { result.turn?.remind_at == now + 1h }

  check_gathering(game)
  seen_players.check_unchanged(
    game.players,
    "Someone has just come or gone. Check the players, and start again.",
  )
  if game.players.size < 2 { fail calls.invalid("Invite at least one friend first.") }
  if not game.awaited.is_empty() {
    fail calls.invalid("The game can't start until everyone has accepted.")
  }

  Game { ..game, turn: Turn { number: 0, since: now, remind_at: now + time_to_remind } }
}

export mutation call_off(user: User, edit db: State, id: Text) {
  claim succeeds
    == (access.as_host(old db, user, id) is some(was)
      and not was.is_full()
      and not has_word_at_last_cell(was))
  claim if succeeds {
    db.games.row(id) is none and db.games.differs_only_at(old db.games, id)
  }

  game = access.game(db, user, id, :call_off)
  if game.has_been_full() {
    fail calls.invalid("Once its tray has been filled, a game can't be called off.")
  }

  db.games.remove(id)
}

// Returns the rematch's id. Asking again gives the same one.
export mutation rematch(user: User, edit db: State, edit tx: Tx, id: Text) -> Text {
  spec saved = access.as_host(old db, user, id)
  claim if saved is some(was)
      and was.phase(tx.now) is :finished
      and (old db).game_count(user.id) < 10_000 {
    succeeds
  }

  claim if succeeds {
    saved is not none and access.as_player(db, user, result)?.follows == id
  }

  game = access.game(db, user, id, :rematch)
  if access.rematch_of(db, user, id) is some(existing) { return existing }

  check_has_room(db, user)
  (rematch_id, code) = (tx.new_id(), tx.new_id())
  db.add(rematch_id, new_rematch(game, id, code, tx.now))
  rematch_id
}

fn new_rematch(game: Game, id: Str, invitation: Str, now: Moment) -> Game {
  claim succeeds == (game.phase(now) is :finished)
  claim if succeeds {
    is_fresh(result, game.host) and may_follow(result, game, now)
  }

  claim if succeeds { result.follows == id and result.recipe == game.recipe }

  // It has everyone who took part, and whoever went first now goes last.
  claim if succeeds {
    result.players
      == (game.players[1..] + [game.players[0]]).filter(player => game.has_taken_part(player))
  }

  claim if succeeds {
    every play in game.plays {
      result.players.has(play.entry.player) == game.players.has(play.entry.player)
    }
  }

  if game.phase(now) is not :finished { fail calls.invalid("Finish this game first.") }
  fresh = Game(game.recipe, game.host, invitation)
  order = game.players[1..] + game.players[..1]
  players = order.filter(player => game.has_taken_part(player))
  Game { ..fresh, players, awaited: players.filter(player => player != game.host), follows: id }
}

fn check_gathering(game: Game) {
  if game.has_started() { fail calls.invalid("This game has already started.") }
}

fn check_has_room(db: State, user: User) {
  if db.game_count(user.id) >= max_games {
    fail calls.invalid(
      "You can't host another game while you have {max_games.with_commas()} games."
    )
  }
}
