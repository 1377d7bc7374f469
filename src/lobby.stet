// Getting a game ready to play.
import calls
import server/backend { Tx, User }
import ../share/recipe { Recipe }
import ./access
import ./account
import ./game { Game, Turn }
import ./state { State }

// Returns the new game's id.
export mutation create(user: User, edit db: State, edit tx: Tx, recipe: Recipe) -> Text {
  id = tx.new_id()
  db.add(id, Game(recipe, user.id, invitation: tx.new_id()))
  id
}

// What an invitation link offers the person who has opened it.
pub type Offer = free_seat | seated(game_id: Text) | refused(reason: Text)

pub data Invitation { recipe: Recipe, host: Text, players: List<Text>, offer: Offer }

fn offer_to(user: User, id: Str, game: Game) -> Offer {
  if game.players.has(user.id) { return :seated(id) }
  if game.players.size == game.recipe.tray.seats { return :refused("Every seat has been taken.") }
  :free_seat
}

export query invitation(user: User, db: State, code: Text) -> Invitation {
  (id, game) = access.invited_game(db, user, code)
  Invitation {
    recipe: game.recipe,
    host: account.name_of(db, game.host),
    players: game.players.map(player => account.name_of(db, player)),
    offer: offer_to(user, id, game),
  }
}

// Returns the game's id.
export mutation sit_down(user: User, edit db: State, code: Text) -> Text {
  (id, game) = access.invited_game(db, user, code)
  match offer_to(user, id, game) {
    :free_seat => db.save(id, Game { ..game, players: game.players + [user.id] })
    :seated(_) => {}
    :refused(reason) => fail calls.invalid(reason)
  }

  id
}

export mutation leave(user: User, edit db: State, id: Text) {
  game = access.game(db, user, id, :leave)
  check_gathering(game)
  db.save(id, Game { ..game, players: game.players.filter(player => player != user.id) })
}

// The invitation is replaced, or the removed player could sit straight down again.
export mutation remove_player(user: User, edit db: State, edit tx: Tx, id: Text, player_id: Text) {
  game = access.game(db, user, id, :remove_player)
  check_gathering(game)
  if player_id == game.host { fail calls.invalid("A game can't do without its host.") }
  if not game.players.has(player_id) { fail calls.invalid("They have already left.") }

  players = game.players.filter(player => player != player_id)
  db.save(id, Game { ..game, players, invitation: tx.new_id() })
}

// `seen_players` are the ids that the host was shown, so that nobody slips in unnoticed.
export mutation start(
  user: User,
  edit db: State,
  edit tx: Tx,
  id: Text,
  seen_players: calls.Seen<List<Text>>,
) {
  game = access.game(db, user, id, :start)
  check_gathering(game)
  seen_players.check_unchanged(
    game.players,
    "Someone has just come or gone. Check the players, and start again.",
  )
  if game.players.size < 2 { fail calls.invalid("Invite at least one friend first.") }

  db.save(id, Game { ..game, turn: Turn { number: 0, since: tx.now } })
}

export mutation call_off(user: User, edit db: State, id: Text) {
  game = access.game(db, user, id, :call_off)
  if game.is_full() {
    fail calls.invalid("The tray is full, so this game can't be called off.")
  }

  db.games.remove(id)
}

// Returns the rematch's id. Asking again gives the same one.
export mutation rematch(user: User, edit db: State, edit tx: Tx, id: Text) -> Text {
  game = access.game(db, user, id, :rematch)
  if access.rematch_of(db, user, id) is some(existing) { return existing }
  if game.phase(tx.now) is not :finished { fail calls.invalid("Finish this game first.") }

  rematch_id = tx.new_id()
  fresh = Game(game.recipe, user.id, invitation: tx.new_id())
  db.add(rematch_id, Game { ..fresh, players: game.players[1..] + game.players[..1], follows: id })
  rematch_id
}

fn check_gathering(game: Game) {
  if game.has_started() { fail calls.invalid("This game has already started.") }
}
