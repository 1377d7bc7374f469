// Who may see and do what. Games are private rows, and only this file can open one for a query or a
// mutation.
import server/backend { User }
import server/private_rows
import ./game { Game }
import ./state { State }

// Returns the game if the user is one of its players.
pub fn find_game(db: State, user: User, id: Str) -> Game? {
  claim if result is some(found) { found.players.has(user.id) }

  stored = try db.games.get(id)
  game = try stored.read(private_rows.read_as(id))
  if game.players.has(user.id) { game } else { none }
}

// The user's games with their ids, newest first.
pub fn own_games(db: State, user: User) -> List<(Text, Game)> {
  ids = db.games.all_with_key(it => it.player, user.id).keys().reversed()
  ids.filter_map(id => (id, try find_game(db, user, id)))
}
