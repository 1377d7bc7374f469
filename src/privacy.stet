// Proves that an outsider learns nothing by asking for a game. Nothing calls this.
import server/backend { Now, User }
import ./access
import ./games
import ./state { State }

type Outcome<T, E> = shown(T) | refused(E)

fn outcome<T, E>(ask: fn() -> T fails E) -> Outcome<T, E> {
  :shown(ask() catch refusal { return :refused(refusal) })
}

// They get the same refusal whatever is saved, and whether or not the game exists.
pub fn outsider_learns_nothing(
  user: User,
  db: State,
  other_db: State,
  now: Now,
  id: Text,
) -> ProofOnly<Bool> fails nothing {
  claim result

  first = outcome(() => games.one(user, db, now, id))
  second = outcome(() => games.one(user, other_db, now, id))
  proof_only(
    access.is_player(db, user, id)
      or access.is_player(other_db, user, id)
      or (first is :refused(_) and identical(first, second))
  )
}
