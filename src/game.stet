// A game as it's saved. game_rules.stet says how one may change.
import ../share/recipe { Recipe }

// Turns are numbered from 0, and go round the players in order.
pub data Turn { number: Size, since: Moment }

pub data Game {
  recipe: Recipe,
  host: Text,
  players: List<Text>,  // Their account ids, in the order that they play.
  invitation: Text,     // Whoever has this code may take a seat.
  strip: Text,
  turn: Turn? = none,  // It's none until the host starts the game.
}
  where 1 <= players.size <= recipe.tray.seats
    and Set.of(players).size == players.size
    and players.has(host)
    and strip.size <= recipe.tray.capacity()

pub fn Game.new(recipe: Recipe, host: Str, invitation: Str) -> Game {
  Game { recipe, host, players: [host], invitation, strip: recipe.filling.letters() }
}

pub fn Game.has_started(self) -> Bool { @turn is not none }
pub fn Game.is_full(self) -> Bool { @strip.size == @recipe.tray.capacity() }
