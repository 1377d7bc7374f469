// Chooses the word that the tray picks out. That's the one that the player has asked to look at, or
// else their own draft, or else the latest word.
import ../../src/games { GameView }
import ../../src/history { PlayView }
import ./roll { Highlight }
import ./turn_draft { TurnDraft }

// `strip` is the game's, with the draft's letters rolled on.
pub helper word_spotlight(game: GameView, strip: Str, draft: TurnDraft) {
  var chosen: Int? = none
  live is_drafting = strip.size > game.strip.size
  live on_strip = game.plays.filter(play => not play.is_peeled)

  pub live shown =
    @on_strip.last_where(play => play.number == @chosen or (@chosen is none and not @is_drafting))

  pub live highlight = @shown.map(play => highlight_of(play, game)) else Highlight {
    start: game.strip.size,
    end: strip.size,
    slice: if @is_drafting { draft.line_to_draw() } else { none },
  }

  pub fn show(play_number: Int) { @chosen = play_number }

  task return_to_present {
    restart on game.strip_version, draft

    @chosen = none
  }
}

fn highlight_of(play: PlayView, game: GameView) -> Highlight {
  Highlight {
    start: play.start,
    end: min(play.start + play.word.size, game.strip.size),
    slice: play.slice?.line,
  }
}
