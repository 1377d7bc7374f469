// How a player and their friends have done, over the finished games that this player was in.
import fields
import server/backend { Now, User }
import ./access
import ./account
import ./game { Game }
import ./state { State }

pub data Standing {
  id: Text,
  name: Text,
  played: Int = 0,
  wins: Int = 0,
  points: Int = 0,
  best_slice: Text = "",
  best_points: Int = 0,
}

pub Standing is fields.Fields

// Whoever has won most comes first, and then whoever has scored most.
export query standings(user: User, db: State, now: Now) -> List<Standing> {
  var by_player = Map<Text, Standing>()
  for (_, game) in access.own_games(db, user) {
    if game.phase(now) is not :finished { continue }
    for id in game.players {
      // A game with a clock can be over before one of its players has looked at it.
      if game.recipe.clock is not :no_clock and not game.has_word_by(id) { continue }
      by_player.get_or_insert(id, Standing { id, name: account.name_of(db, id) }).count(game, now)
    }
  }

  by_player.values().sorted_by(standing => (-standing.wins, -standing.points))
}

fn Standing.count(edit self, game: Game, now: Moment) {
  @played += 1
  @points += game.score(@id)
  if game.is_won_by(@id, now) { @wins += 1 }
  for play in game.plays {
    slice = play.entry.slice else continue
    if play.entry.player == @id and play.points() > @best_points {
      @best_slice = slice.word
      @best_points = play.points()
    }
  }
}
