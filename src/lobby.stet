// Getting a game ready to play.
import server/backend { Tx, User }
import ../share/recipe { Recipe }
import ./game { Game }
import ./state { State }

// Returns the new game's id.
export mutation create(user: User, edit db: State, edit tx: Tx, recipe: Recipe) -> Text {
  id = tx.new_id()
  db.save(id, Game(recipe, user.id))
  id
}
