// What players are shown of their games.
import server/backend { Now, User }
import ../share/recipe { Recipe }
import ./access
import ./account
import ./game { Game, Phase, Turn }
import ./game_rules
import ./history { PlayView }
import ./state { State }
import ./turn_checks { play_on_refusal, skip_refusal }

// What a game is waiting for this user to do.
pub type Errand = answer_rematch | take_turn | settle_dispute

pub data Summary {
  key id: Text,
  recipe: Recipe,
  strip: Text,
  phase: Phase,
  players: List<Player>,
  errand: Errand?,
}

export query mine(user: User, db: State, now: Now) -> List<Summary> {
  access.own_games(db, user).map(((id, game)) => Summary {
    id,
    recipe: game.recipe,
    strip: game.strip,
    phase: game.phase(now),
    players: players_of(db, user, game, now),
    errand: errand_for(user, game, now),
  })
}

fn errand_for(user: User, game: Game, now: Moment) -> Errand? {
  if game.awaits(user.id) { return :answer_rematch }
  if game.host == user.id and game.awaits_ruling(now) { return :settle_dispute }
  if game.player_up() == user.id { :take_turn } else { none }
}

pub data Player {
  key id: Text,
  name: Text,
  is_host: Bool,
  is_you: Bool,
  is_awaited: Bool,
  is_up: Bool,
  is_sitting_out: Bool,
  score: Int,
  has_won: Bool,
}

pub data GameView {
  id: Text,
  recipe: Recipe,
  phase: Phase,
  is_host: Bool,
  invitation: Text,
  players: List<Player>,
  strip: Text,
  strip_version: Int,
  plays: List<PlayView>,
  turn: Turn?,
  deadline: Moment?,  // It's none unless a clock is running.
  may_skip: Bool,
  may_play_on: Bool,
  may_call_off: Bool,
  rematch_id: Text?,
  final_at: Moment?,  // It's none unless the tray is full and the result may still change.
}

export query one(user: User, db: State, now: Now, id: Text) -> GameView {
  game = access.game(db, user, id, :play)
  GameView {
    id,
    recipe: game.recipe,
    phase: game.phase(now),
    is_host: game.host == user.id,
    invitation: game.invitation,
    players: players_of(db, user, game, now),
    strip: game.strip,
    strip_version: game.strip_version,
    plays: List.filled_by(game.plays.size, number => history.describe(db, user, game, number, now)),
    turn: game.turn,
    deadline: game.deadline(),
    may_skip: game.phase(now) is :rolling and skip_refusal(game, user.id, now) is none,
    may_play_on: play_on_refusal(game, user.id, now) is none,
    may_call_off: game_rules.may_delete(game, user.id),
    rematch_id: access.rematch_of(db, user, id),
    final_at: if game.is_final(now) { none } else { game.final_at() },
  }
}

// This isn't part of a GameView, or a page that follows a game would be sent all of it again and
// again.
export query server_time(_user: User, now: Now) -> Moment { now }

fn players_of(db: State, user: User, game: Game, now: Moment) -> List<Player> {
  game.players.map(id => Player {
    id,
    name: account.name_of(db, id),
    is_host: id == game.host,
    is_you: id == user.id,
    is_awaited: game.awaits(id),
    is_up: game.player_up() == id,
    is_sitting_out: game.sitting_out.has(id),
    score: game.score(id),
    has_won: game.is_won_by(id, now),
  })
}
