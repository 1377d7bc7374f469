// A game as it's saved. game_rules.stet says how one may change.
import ../share/recipe { Recipe }
import ../share/slicing { Line }
import ../share/words { Word }

// `word` is what the line spelled when it was claimed.
pub data Slice { line: Line, word: Text }

// What a player did on their turn. `start` is where the word begins along the strip, and
// `strip_version` is the one that they wrote it against.
pub data Entry {
  player: Text,
  word: Word,
  start: Size,
  strip_version: Int,
  slice: Slice?,
  at: Moment,
}

pub data Play { entry: Entry }

pub fn Play.points(self) -> Int { @entry.slice?.line.points() else 0 }

// How a turn came to its player.
pub type Handover = start | word | pass | skip

// Turns are numbered from 0, and go round the players in order.
pub data Turn { number: Size, since: Moment, handover: Handover = :start }

pub fn Turn.next(self, handover: Handover, now: Moment) -> Turn {
  Turn { number: @number + 1, since: now, handover }
}

pub data Game {
  recipe: Recipe,
  host: Text,
  players: List<Text>,  // Their account ids, in the order that they play.
  invitation: Text,     // Whoever has this code may take a seat.
  strip: Text,
  strip_version: Int = 0,  // It goes up whenever the strip changes.
  plays: List<Play> = [],
  turn: Turn? = none,  // It's none until the host starts the game.
}
  where 1 <= players.size <= recipe.tray.seats
    and Set.of(players).size == players.size
    and players.has(host)
    and strip.size <= recipe.tray.capacity()

pub fn Game.new(recipe: Recipe, host: Str, invitation: Str) -> Game {
  Game { recipe, host, players: [host], invitation, strip: recipe.filling.letters() }
}

pub fn Game.has_started(self) -> Bool { @turn is not none }
pub fn Game.is_full(self) -> Bool { @strip.size == @recipe.tray.capacity() }

// Whose turn it is. That's nobody's before the start, or once the tray is full.
pub fn Game.player_up(self) -> Text? {
  turn = try @turn
  if @is_full() { none } else { @players[turn.number % @players.size] }
}

pub fn Game.score(self, player: Str) -> Int {
  @plays.filter(play => play.entry.player == player).sum(play => play.points())
}
