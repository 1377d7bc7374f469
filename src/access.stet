// Who may see and do what. Games are private rows, and only this file can open one for a query, a
// mutation or a job. What a player may then do about a turn is in turn_checks.stet.
import calls
import server/backend { Tx, User }
import server/private_rows
import ./game { Game }
import ./game_rules { the_server }
import ./plays { Part, Play }
import ./state { State }

pub spec fn is_player(db: State, user: User, id: Str) -> Bool {
  db.game_at(id) is some(saved) and saved.players.has(user.id)
}

// For the mutations' claims: the saved game, if the user plays in it, or is its host.
pub spec fn as_player(db: State, user: User, id: Str) -> Game? {
  if is_player(db, user, id) { db.game_at(id) } else { none }
}

pub spec fn as_host(db: State, user: User, id: Str) -> Game? {
  if db.game_at(id)?.host == user.id { db.game_at(id) } else { none }
}

// Returns the game if the user is one of its players.
pub fn find_game(db: State, user: User, id: Str) -> Game? {
  claim if result is some(found) { found.players.has(user.id) }
  claim if result is some(found) { db.holds(id, found) } else { not is_player(db, user, id) }

  stored = try db.games.get(id)
  saved = try stored.read(private_rows.read_as(id))
  if saved.players.has(user.id) { saved } else { none }
}

// Opens a game for a job. It's no use to a signed-in caller, whose change has their id.
pub fn due_game(db: State, tx: Tx, id: Str) -> Game {
  claim tx.user_id == the_server and db.holds(id, result)

  if tx.user_id != the_server { panic("only a job opens a game without a seat at it") }
  stored = db.games.get(id) else panic("a game that's due is there")
  stored.read(private_rows.read_as(id)) else panic("a game's row is owned by its id")
}

// The game's name, which is all that a reminder tells, if this player can still take that turn.
pub fn title_to_remind_of(db: State, player: Str, id: Str, turn_number: Int, now: Moment) -> Text? {
  claim result
    == if db.game_at(id) is some(saved)
        and saved.player_up() == player
        and saved.turn?.number == turn_number
        and not saved.is_out_of_time(now) {
          saved.recipe.title
        } else {
          none
        }

  stored = try db.games.get(id)
  found = try stored.read(private_rows.read_as(id))
  is_up = found.player_up() == player and found.turn?.number == turn_number
  if is_up and not found.is_out_of_time(now) { found.recipe.title } else { none }
}

// The user's games with their ids, newest first.
pub fn own_games(db: State, user: User) -> List<(Text, Game)> {
  claim every listed in result {
    is_player(db, user, listed.0) and db.holds(listed.0, listed.1)
  }

  claim every id: Text {
    if is_player(db, user, id) {
      any listed in result { listed.0 == id }
    }
  }

  ids = db.games.all_with_key(it => it.player, user.id).keys().reversed()
  prove every id: Text {
    if is_player(db, user, id) { db.games.rows_with(it => it.player, user.id).has(id) }
  }

  prove every id: Text {
    if is_player(db, user, id) { ids.has(id) }
  }

  ids.filter_map(id => (id, try find_game(db, user, id)))
}

// The id of a game's rematch, if there is one and the user has a seat at it.
pub fn rematch_of(db: State, user: User, id: Str) -> Text? {
  claim if result is some(found) {
    is_player(db, user, found) and db.game_at(found)?.follows == id
  }

  (rematch_id, _) = try db.games.find(it => it.follows, id)
  if find_game(db, user, rematch_id) is none { none } else { rematch_id }
}

pub type Action = play | leave | start | remove_player | call_off | settle | rematch

// Why a player may not do something, or none if they may. The first row that matches wins.
table refusal(action: Action, is_host: Bool) -> Str? {
  :play          | _     => none
  :leave         | false => none
  :leave         | true  => "The host can't leave, but can call the game off."
  _              | true  => none
  :start         | false => "Only the host can start the game."
  :remove_player | false => "Only the host can remove a player."
  :call_off      | false => "Only the host can call the game off."
  :settle        | false => "Only the host can settle a dispute."
  :rematch       | false => "Only the host can offer a rematch."
}

// Returns the game if the user may do `action` in it. A stranger can't tell that it exists.
pub fn game(db: State, user: User, id: Str, action: Action) -> Game {
  claim if succeeds { result.players.has(user.id) }
  claim if succeeds and action is not :play | :leave { result.host == user.id }
  claim if succeeds { db.holds(id, result) }

  // Nobody else is refused, apart from a host who would leave.
  spec is_host = db.game_at(id)?.host == user.id
  claim succeeds
    == (is_player(db, user, id) and (action is :play or is_host == (action is not :leave)))

  found = find_game(db, user, id)
    else fail calls.not_found("That game was called off, or you have no seat at it.")
  if refusal(action, is_host: found.host == user.id) is some(reason) {
    fail calls.forbidden(reason)
  }

  found
}

// Returns the game that an invitation is to, with its id.
pub fn invited_game(db: State, user: User, code: Str) -> (Text, Game) {
  claim if succeeds { result.1.players.has(user.id) or result.1.turn is none }
  claim if succeeds { db.holds(result.0, result.1) and result.1.invitation == code }

  // An invitation works until its game starts.
  claim every game_id: Text {
    if db.game_at(game_id) is some(saved) and saved.invitation == code and saved.turn is none {
      succeeds and result.0 == game_id
    }
  }

  (id, stored) = db.games.find(it => it.invitation, code)
    else fail calls.not_found("That invitation doesn't work. Ask the host for a new link.")
  found = stored.read(private_rows.read_as(id)) else panic("a game's row is owned by its id")
  if found.has_started() and not found.players.has(user.id) {
    fail calls.forbidden("That game has started without you.")
  }

  (id, found)
}

// Why a player may not dispute this part of a play, or none if they may.
pub fn dispute_refusal(current: Game, play: Play, part: Part, player: Str, now: Moment) -> Str? {
  if current.is_final(now) {
    return "The result is final, so it's too late to dispute that."
  }

  if play.entry.player == player { return "You can't dispute your own turn." }
  if part is :slice and play.entry.slice is none { return "No slice was claimed on that turn." }
  if play.is_struck(:word) { return "That word has already been struck out." }
  if play.dispute(part) is not none { return "That has already been disputed." }
  none
}
