// A game that has started: the tray, and the panels beside it.
import widgets/toasts
import ../../share/words { Word, rolled_on }
import ../../src/games { GameView }
import ../../src/history { PlayView }
import ../../src/turns { Move }
import ./countdown { turn_timer }
import ./history_list { HistoryList }
import ./kept_draft
import ./players { Scoreboard }
import ./press_guard { press_guard }
import ./roll { Highlight, Roll }
import ./slice_picker { SlicePicker }
import ./status { Presence, Status }
import ./turn_draft { TurnDraft, own_turn }
import ./turn_form { TurnForm }
import ./dispute_views { OpenDisputes }

// This is the open game's. In a view's var, Stet would put its text back after Back too, and later
// report that as unsaved.
var draft = TurnDraft {}

pub view Playing(game: GameView, timer: turn_timer) {
  live is_up = own_turn(game) is not none
  live strip = rolled_on(game.strip, if @is_up { @draft.letters() } else { "" }, game.recipe.tray)
  live is_drafting = @strip.size > game.strip.size

  // The word that this page is playing for its player, and the last that it did play.
  var sending: Word? = none
  var autoplayed: Autoplayed? = none
  live guard = press_guard(if @sending is none { own_turn(game) } else { none }, timer)

  // The tray picks out the word that the player has chosen to look at, or else their own draft, or
  // else the latest word.
  var chosen: Int? = none
  live on_strip = game.plays.filter(play => not play.is_peeled)
  live shown =
    @on_strip.last_where(play => play.number == @chosen or (@chosen is none and not @is_drafting))
  live highlight = @shown.map(play => highlight_of(play, game)) else Highlight {
    start: game.strip.size,
    end: @strip.size,
    slice: if @is_drafting { @draft.cut() } else { none },
  }

  // A turn can also end by a skip, by its clock, or on the player's other device. A page that was
  // out of touch may go straight from one of its player's turns to the next.
  task follow_game {
    restart on own_turn(game), game.strip_version

    @draft = @draft.carried_into(game)
  }

  // After Back, an older game is shown for a moment, so what's kept is left alone until it changes.
  task keep_draft {
    @draft = kept_draft.recall(game.id).carried_into(game)
    loop {
      was = @draft
      await until @draft != was
      kept_draft.keep_for_this_tab(game.id, @draft)
    }
  }

  task hand_draft_on {
    loop {
      await Window.wait_for(["pagehide"])
      kept_draft.keep_for_next_tab(game.id, @draft)
    }
  }

  task answer_last_call {
    run while timer.is_last_call

    // The player may just have ended the turn themselves.
    if not (Server.turns.add_word.pending.is_empty() and Server.turns.pass.pending.is_empty()) {
      return
    }

    if @draft.as_it_stands(game) is some(move) { autoplay(move) }
  }

  // This is apart from its task, which stops when the turn ends, and may do so before the reply.
  action autoplay(move: Move) {
    skip if running

    @sending = move.word
    on_exit(() => { @sending = none })
    await Server.turns.autoplay(game.id, move) catch e {
      if e.kind is :uncertain { fail e }
      apology = "Time ran short, but this page couldn't play {move.word}. {e.message}"
      toasts.show(apology, kind: :warning, duration: 20s)
      return
    }

    @draft.clear()
    @autoplayed = Autoplayed { turn_number: move.turn_number, word: move.word }
  }

  // They may have been reading further down, and their time has begun.
  task bring_turn_into_view {
    run while @is_up and game.recipe.clock is not :no_clock

    Window.scroll_to("game")
  }

  task return_to_present {
    restart on game.strip_version, @draft

    @chosen = none
  }

  <Scoreboard players={game.players}/>
  <div class="board" id="board">
    <Roll
      tray={game.recipe.tray}
      filling={game.recipe.filling}
      strip={@strip}
      highlight={@highlight}
    >
      if @is_drafting {
        <SlicePicker
          tray={game.recipe.tray}
          strip={@strip}
          new_from={game.strip.size}
          draft={edit @draft}
        />
      }
    </Roll>
    <RoomLeft count={game.recipe.tray.capacity() - @strip.size}/>
  </div>
  <fieldset class="panels" role="none" disabled={@guard.is_on}>
    // With the form gone, Play can't be pressed too.
    if @is_up and @sending is some(word) {
      <section class="card"><h2 role="status">"Playing {word}…"</h2></section>
    } else if @is_up and game.turn is some(turn) {
      <TurnForm
        game={game}
        turn_number={turn.number}
        strip={@strip}
        timer={timer}
        draft={edit @draft}
      />
    } else {
      <Status game={game}/>
    }
    <AutoplayNote game={game} autoplayed={@autoplayed} is_up={@is_up}/>
    <Presence game={game}/>
    <OpenDisputes game={game}/>
    <HistoryList
      game={game}
      shown={@shown?.number}
      on.show={
        @chosen = value
        Window.scroll_into_view("board")
      }
    />
  </fieldset>
}

fn highlight_of(play: PlayView, game: GameView) -> Highlight {
  Highlight {
    start: play.start,
    end: min(play.start + play.word.size, game.strip.size),
    slice: play.slice?.line,
  }
}

data Autoplayed { turn_number: Int, word: Word }

// This stays through the player's next turn, since that may come before they've read it.
view AutoplayNote(game: GameView, autoplayed: Autoplayed?, is_up: Bool) {
  (some(played), some(turn)) = (autoplayed, game.turn) else return
  next_turn = played.turn_number + game.players.size

  if turn.number < next_turn or (turn.number == next_turn and is_up) {
    <p class="alert autoplayed" role="alert">
      "Time was short on your last turn, so {played.word} was played for you."
    </p>
  }
}

view RoomLeft(count: Int) {
  <p class="muted room">
    if count == 0 {
      "The tray is full"
    } else {
      "Room for {count.with_noun("more letter", "more letters")}"
    }
  </p>
}
