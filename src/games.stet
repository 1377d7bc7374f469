// What players are shown of their games.
import server/backend { User }
import ../share/recipe { Recipe }
import ./access
import ./state { State }

pub data Summary { key id: Text, recipe: Recipe, strip: Text }

export query mine(user: User, db: State) -> List<Summary> {
  access.own_games(db, user)
    .map(((id, game)) => Summary { id, recipe: game.recipe, strip: game.strip })
}
