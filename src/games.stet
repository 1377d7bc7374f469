// What players are shown of their games.
import server/backend { Now, User }
import ../share/recipe { Recipe }
import ./access
import ./account
import ./game { Game, Phase }
import ./state { State }

pub data Summary { key id: Text, recipe: Recipe, strip: Text }

export query mine(user: User, db: State) -> List<Summary> {
  access.own_games(db, user)
    .map(((id, game)) => Summary { id, recipe: game.recipe, strip: game.strip })
}

pub data Player {
  key id: Text,
  name: Text,
  is_host: Bool,
  is_you: Bool,
  is_up: Bool,
  score: Int,
  has_won: Bool,
}

pub data GameView {
  id: Text,
  recipe: Recipe,
  phase: Phase,
  invitation: Text,
  players: List<Player>,
  strip: Text,
  strip_version: Int,
  turn_number: Int,
}

export query one(user: User, db: State, now: Now, id: Text) -> GameView {
  game = access.game(db, user, id, :play)
  GameView {
    id,
    recipe: game.recipe,
    phase: game.phase(now),
    invitation: game.invitation,
    players: players_of(db, user, game, now),
    strip: game.strip,
    strip_version: game.strip_version,
    turn_number: game.turn?.number else 0,
  }
}

fn players_of(db: State, user: User, game: Game, now: Moment) -> List<Player> {
  game.players.map(id => Player {
    id,
    name: account.name_of(db, id),
    is_host: id == game.host,
    is_you: id == user.id,
    is_up: game.player_up() == id,
    score: game.score(id),
    has_won: game.is_won_by(id, now),
  })
}
