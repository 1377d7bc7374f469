// A game that has started: the tray, and the panels beside it.
import ../../share/words { rolled_on }
import ../../src/games { GameView }
import ./autoplay { AutoplayNote, autoplayer }
import ./countdown { turn_timer }
import ./dispute_views { OpenDisputes }
import ./history_list { HistoryList }
import ./kept_draft
import ./players { Scoreboard }
import ./press_guard { GuardedPanels, press_guard }
import ./roll { Roll }
import ./slice_picker { SlicePicker }
import ./spotlight { word_spotlight }
import ./status { Presence, Status }
import ./turn_draft { TurnDraft, own_turn }
import ./turn_form { TurnForm }

// The open game's draft. `draft_keeper` stores it and puts it back, so Stet mustn't do that too.
// Stet restores a field's text by itself if that's in a view's var, and would then warn that it
// was never saved. It leaves a file's var alone.
var draft = TurnDraft {}

pub view Playing(game: GameView, timer: turn_timer) {
  live _keeper = draft_keeper(game)
  live is_up = own_turn(game) is not none
  live strip = rolled_on(game.strip, if @is_up { @draft.letters() } else { "" }, game.recipe.tray)
  live spotlight = word_spotlight(game, @strip, @draft)
  live autoplay = autoplayer(game, timer, @draft, on.played: @draft.clear())

  // The turn whose form is showing. The form goes while a word is being played for its player, so
  // that Play can't be pressed too.
  live form_turn = if @autoplay.sending is none { own_turn(game) } else { none }
  live guard = press_guard(@form_turn, timer)

  // They may have been reading further down, and their time has begun.
  task bring_turn_into_view {
    run while @is_up and game.recipe.clock is not :no_clock

    Window.scroll_to("game")
  }

  <Scoreboard players={game.players}/>
  <div class="board" id="board">
    <Roll
      tray={game.recipe.tray}
      filling={game.recipe.filling}
      strip={@strip}
      highlight={@spotlight.highlight}
    >
      if @strip.size > game.strip.size {
        <SlicePicker
          tray={game.recipe.tray}
          strip={@strip}
          new_from={game.strip.size}
          draft={edit @draft}
        />
      }
    </Roll>
    <RoomLeft count={game.recipe.tray.capacity() - @strip.size}/>
  </div>
  <GuardedPanels guard={@guard}>
    if @form_turn is some(turn_number) {
      <TurnForm
        game={game}
        turn_number={turn_number}
        strip={@strip}
        timer={timer}
        draft={edit @draft}
      />
    } else if @is_up and @autoplay.sending is some(word) {
      <section class="card"><h2 role="status">"Playing {word}…"</h2></section>
    } else {
      <Status game={game}/>
    }
    <AutoplayNote game={game} autoplayed={@autoplay.last_played}/>
    <Presence game={game}/>
    <OpenDisputes game={game}/>
    <HistoryList
      game={game}
      shown={@spotlight.shown?.number}
      on.show={
        @spotlight.show(value)
        Window.scroll_into_view("board")
      }
    />
  </GuardedPanels>
}

// Keeps `draft` in step with the game, and on the device. It's in this file because no other may
// change that var.
helper draft_keeper(game: GameView) {
  // A turn can also end by a skip, by its clock, or on the player's other device. A page that was
  // out of touch may go straight from one of its player's turns to the next.
  task follow_game {
    restart on own_turn(game), game.strip_version

    @draft = @draft.carried_into(game)
  }

  // After the browser's Back button, `game` is at first the one that was last on this screen, which
  // may be out of date. The draft that fits it could be blank, and storing that would lose the real
  // one. So the draft isn't stored as it's restored, but only when it next changes.
  task restore_and_store {
    @draft = kept_draft.take_into_this_tab(game.id).carried_into(game)
    loop {
      was = @draft
      await until @draft != was
      kept_draft.keep_for_this_tab(game.id, @draft)
    }
  }

  task hand_on_to_next_tab {
    loop {
      await Window.wait_for(["pagehide"])
      kept_draft.keep_for_next_tab(game.id, @draft)
    }
  }
}

view RoomLeft(count: Int) {
  <p class="muted room">
    if count == 0 {
      "The tray is full"
    } else {
      "Room for {count.with_noun("more letter", "more letters")}"
    }
  </p>
}
