// A game that has started: the tray, and the panels beside it.
import ../../src/games { GameView }
import ../../src/history { PlayView }
import ./history_list { HistoryList }
import ./players { Scoreboard }
import ./roll { Highlight, Roll }
import ./status { Status }

pub view Playing(game: GameView) {
  // The tray shows the latest word, unless the player has chosen an earlier one to look at.
  var chosen: Int? = none
  live on_strip = game.plays.filter(play => not play.is_peeled)
  live shown = @on_strip.first_where(play => play.number == @chosen) else @on_strip.last()

  task follow_strip {
    restart on game.strip_version

    @chosen = none
  }

  <Scoreboard players={game.players}/>
  <div class="board" id="board">
    <Roll
      tray={game.recipe.tray}
      filling={game.recipe.filling}
      strip={game.strip}
      highlight={@shown.map(play => highlight_of(play, game)) else Highlight {}}
    />
    <RoomLeft count={game.recipe.tray.capacity() - game.strip.size}/>
  </div>
  <div class="panels">
    <Status game={game}/>
    <HistoryList
      game={game}
      shown={@shown?.number}
      on.show={
        @chosen = value
        Window.scroll_into_view("board")
      }
    />
  </div>
}

fn highlight_of(play: PlayView, game: GameView) -> Highlight {
  Highlight {
    start: play.start,
    end: min(play.start + play.word.size, game.strip.size),
    slice: play.slice?.line,
  }
}

view RoomLeft(count: Int) {
  <p class="muted room">
    if count == 0 {
      "The tray is full"
    } else {
      "Room for {count.with_noun("more letter", "more letters")}"
    }
  </p>
}
