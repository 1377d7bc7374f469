// A game as it's saved.
import ../share/recipe { Recipe }

pub data Game {
  recipe: Recipe,
  host: Text,
  players: List<Text>,  // Their account ids, in the order that they play.
  strip: Text,
} where 1 <= players.size <= recipe.tray.seats and strip.size <= recipe.tray.capacity()

pub fn Game.new(recipe: Recipe, host: Str) -> Game {
  Game { recipe, host, players: [host], strip: recipe.filling.letters() }
}
