// Phrases that several screens use.
import ../../share/recipe { Recipe }
import ../../src/game { Phase }
import ../../src/games { Player }

pub fn points(count: Int) -> Text { count.with_noun("point", "points") }

pub fn listed(names: [Text]) -> Text {
  if names.size < 2 { return names.join("") }
  "{names[..names.size - 1].join(", ")} and {names[names.size - 1]}"
}

expect listed(["Ann"]) == "Ann" and listed(["Ann", "Bo", "Cy"]) == "Ann, Bo and Cy"

pub fn ingredients(recipe: Recipe) -> Text {
  tray = "{recipe.tray.label} tray, {recipe.tray.width()} × {recipe.tray.width()}"
  clock = "{recipe.clock.label}{if recipe.clock is :no_clock { "" } else { " per turn" }}"
  "{recipe.filling.label} · {tray} · {clock}"
}

// How a game stands, in a few words.
pub fn headline(phase: Phase, players: [Player]) -> Text {
  match phase {
    :gathering => "Waiting to start"
    :rolling => whose_turn(players.first_where(player => player.is_up) else panic("someone is up"))
    :paused => "The game is paused"
    :settling => "Waiting for a ruling"
    :finished => who_won(players.filter(player => player.has_won))
  }
}

fn whose_turn(up: Player) -> Text {
  if up.is_you { "Your turn" } else { "{up.name}'s turn" }
}

fn who_won(winners: [Player]) -> Text {
  [winner] = winners else return "{listed(winners.map(player => player.name))} share the win"
  if winner.is_you { "You win!" } else { "{winner.name} wins" }
}
