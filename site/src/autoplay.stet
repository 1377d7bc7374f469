// Plays a typed word for its player when their time runs short, and tells them that it did.
import widgets/toasts
import ../../share/words { Word }
import ../../src/games { GameView }
import ../../src/turns { Move }
import ./countdown { turn_timer }
import ./turn_draft { TurnDraft, own_turn }

pub data Autoplayed { turn_number: Int, word: Word }

pub helper autoplayer(game: GameView, timer: turn_timer, draft: TurnDraft, on.played) {
  pub var sending: Word? = none  // The word that's on its way to the server.
  pub var last_played: Autoplayed? = none

  task answer_last_call {
    run while timer.is_last_call

    // The player may just have ended the turn themselves.
    if not (Server.turns.add_word.pending.is_empty() and Server.turns.pass.pending.is_empty()) {
      return
    }

    if draft.as_it_stands(game) is some(move) { send(move) }
  }

  // This is apart from its task, which stops when the turn ends, and may do so before the reply.
  action send(move: Move) {
    skip if running

    @sending = move.word
    on_exit(() => { @sending = none })
    await Server.turns.autoplay(game.id, move) catch e {
      if e.kind is :uncertain { fail e }
      apology = "Time ran short, but this page couldn't play {move.word}. {e.message}"
      toasts.show(apology, kind: :warning, duration: 20s)
      return
    }

    await on.played()
    @last_played = Autoplayed { turn_number: move.turn_number, word: move.word }
  }
}

// This stays through the player's next turn, since that may come before they've read it.
pub view AutoplayNote(game: GameView, autoplayed: Autoplayed?) {
  (some(played), some(turn)) = (autoplayed, game.turn) else return
  next_turn = played.turn_number + game.players.size

  if turn.number < next_turn or own_turn(game) == next_turn {
    <p class="alert autoplayed" role="alert">
      "Time was short on your last turn, so {played.word} was played for you."
    </p>
  }
}
