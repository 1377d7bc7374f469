// How a saved game may change, whichever mutation changes it. `State.rules` applies each of these.
import ./game { Game }

// A game before and after a change, with who made the change and when.
pub data Change { was: Game, now: Game, user: Text, time: Moment }

pub fn is_fresh(game: Game, user: Str) -> Bool {
  game.host == user and game.turn is none and game.strip == game.recipe.filling.letters()
}

pub fn may_delete(game: Game, user: Str) -> Bool { game.host == user and not game.is_full() }

// All that an outsider can do is sit down.
pub fn Change.is_by_player(self) -> Bool {
  if @was.players.has(@user) { return true }
  @now.players == @was.players + [@user]
    and @now.invitation == @was.invitation
    and @now.turn is none
}

pub fn Change.keeps_setup(self) -> Bool {
  @now.recipe == @was.recipe
    and @now.host == @was.host
    and (@was.turn is none or (@now.turn is not none and @now.players == @was.players))
}

pub fn Change.leaves_lobby_to_host(self) -> Bool {
  removes_nobody_else = @was.players.all(player => player == @user or @now.players.has(player))
  @user == @was.host or (removes_nobody_else and (@now.turn is none) == (@was.turn is none))
}
