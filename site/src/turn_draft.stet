// The turn that a player is putting together, before it's sent.
import json { Json }
import ../../share/slicing { Line, is_claimable }
import ../../share/spiral { Cell }
import ../../share/words { Word, max_word_size, rolled_on }
import ../../src/games { GameView }
import ../../src/turns { Move }
import ./seats

pub data TurnDraft {
  turn_number: Int? = none,  // The turn that it's for, and the strip that it's laid on.
  strip_version: Int = 0,
  typed: Text = "",
  anchor: Cell? = none,  // A slice's first letter, while its last is being chosen.
  aim: Line? = none,     // The slice that the pointer would choose from where it is.
  slice: Line? = none,

  // The word that the strip changed under, until its player changes it or presses a letter.
  stale_word: Text? = none,
}

pub TurnDraft is Json

// The present turn's number, if it's this player's.
pub fn own_turn(game: GameView) -> Int? {
  if seats.you(game.players)?.is_up == true { game.turn?.number } else { none }
}

fn TurnDraft.spelling(self) -> Text { @typed.trim().upper_ascii() }
pub fn TurnDraft.word(self) -> Word? { Word.of(@spelling()) }

// What to play if time runs short. A slice that would be refused mustn't cost the word.
pub fn TurnDraft.as_it_stands(self, game: GameView) -> Move? {
  spec is_current =
    @turn_number is not none and @strip_version == game.strip_version and @stale_word is none
  claim result?.word == if is_current { @word() } else { none }
  claim if result is some(move) {
    letters = rolled_on(game.strip, move.word, game.recipe.tray).size
    is_fair = @slice is some(line) and is_claimable(line, letters, game.strip.size)
    move.turn_number == @turn_number
      and move.strip_version == game.strip_version
      and move.slice == if is_fair { @slice } else { none }
  }

  if @stale_word is not none or @strip_version != game.strip_version { return none }

  word = try @word()
  strip = rolled_on(game.strip, word, game.recipe.tray)
  is_flawed = @slice?.flaw(strip, new_from: game.strip.size) is not none
  Move {
    turn_number: try @turn_number,
    strip_version: @strip_version,
    word,
    slice: if is_flawed { none } else { @slice },
  }
}

// What to lay on the tray, even if it isn't a word yet.
pub fn TurnDraft.letters(self) -> Text {
  capitals = @typed.upper_ascii().bytes.filter(letter => letter is 'A'..='Z')
  capitals.utf8_lossy().first_bytes(max_word_size)
}

// The warning about a peeling lasts until its player shows that they've seen the new strip, by
// typing, pressing or dragging.
fn TurnDraft.end_warning(edit self) { @stale_word = none }

// A phone's keyboard may enter the same word again, or add a space, with nothing being typed.
pub fn TurnDraft.note_typing(edit self) {
  if @stale_word != @spelling() { @end_warning() }
}

// The first press begins a slice and the second ends it. Pressing one letter twice gives up.
pub fn TurnDraft.note_press(edit self, cell: Cell) {
  @end_warning()
  first = @anchor
  @set_slice(
    if first is some(begun) and begun != cell { Line { first: begun, last: cell } } else { none }
  )
  if first is none { @anchor = cell }
}

pub fn TurnDraft.note_drag(edit self, line: Line) {
  @end_warning()
  @set_slice(line)
}

pub fn TurnDraft.set_slice(edit self, slice: Line?) {
  self = TurnDraft { ..self, anchor: none, aim: none, slice }
}

pub fn TurnDraft.clear(edit self) {
  self = TurnDraft { turn_number: @turn_number, strip_version: @strip_version }
}

pub fn TurnDraft.line_to_draw(self) -> Line? {
  if (@aim else @slice) is some(line) and line.is_straight() { return line }
  @anchor.map(cell => Line { first: cell, last: cell })
}

// What's left of the draft in the game as it is now. After a peeling the word lands elsewhere, so
// its slice would spell something else.
pub fn TurnDraft.carried_into(self, game: GameView) -> TurnDraft {
  claim result.turn_number == own_turn(game) and result.strip_version == game.strip_version
  spec is_same_turn = @turn_number is not none and @turn_number == own_turn(game)
  claim result.typed == if is_same_turn { @typed } else { "" }
  claim result.slice
    == if is_same_turn and @strip_version == game.strip_version { @slice } else { none }

  blank = TurnDraft { turn_number: own_turn(game), strip_version: game.strip_version }
  if @turn_number is none or @turn_number != blank.turn_number { return blank }
  if @strip_version == game.strip_version { return self }
  TurnDraft {
    ..blank,
    typed: @typed,
    stale_word: if @spelling() == "" { none } else { @spelling() },
  }
}

// A word that its player has left alone is only sent for its own turn and its own strip, whatever
// games the page has been shown since.
pub proof fn an_untouched_word_stays_where_it_was_written(
  draft: TurnDraft,
  between: GameView,
  game: GameView,
) {
  claim if draft.carried_into(between).carried_into(game).as_it_stands(game) returns some(move) {
    move.turn_number == draft.turn_number and move.strip_version == draft.strip_version
  }
}

expect TurnDraft { typed: " Toast " }.word() == "TOAST"
expect TurnDraft { typed: "café" }.word() is none
expect TurnDraft { typed: "café au lait" }.letters() == "CAFAULAIT"
