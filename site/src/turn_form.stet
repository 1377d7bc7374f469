// Where a player types their word, sees what their slice is worth, and plays both.
import calls
import icons { Icon }
import widgets/dialog
import ../../share/slicing { Line }
import ../../share/words { max_word_size }
import ../../src/games { GameView }
import ../../src/turns { Move }
import ./countdown { turn_timer }
import ./status { MissedTurn }
import ./turn_draft { TurnDraft }
import ./wording

// `strip` is the game's, with the draft's letters rolled on.
pub view TurnForm(
  game: GameView,
  turn_number: Int,
  strip: Str,
  timer: turn_timer,
  edit draft: TurnDraft,
) {
  live flaw = @draft.slice?.flaw(strip, new_from: game.strip.size)
  live trimmed = game.strip.size + @draft.letters().size - strip.size

  fn play_word() {
    word = @draft.word()
      else fail calls.invalid("A word is 2 to 12 letters, from A to Z.", field: "word")

    // The move is made up before asking, so that it's refused if the game moves on meanwhile.
    move = Move { turn_number, strip_version: game.strip_version, word, slice: @draft.slice }
    detail = "Only a slice scores points."
    if move.slice is not none
        or await ask(
          "Play {word} without a slice?",
          detail,
          accept: "Play it anyway",
          decline: "Keep looking",
        ) {
      await Server.turns.add_word(game.id, move)
      @draft.clear()
    }
  }

  fn pass_turn() {
    number = turn_number
    if await ask(
      "Pass your turn?",
      "You won't add a word this time round.",
      accept: "Pass my turn",
    ) {
      await Server.turns.pass(game.id, number)
      @draft.clear()
    }
  }

  <form class="card turn" key={turn_number} data-never-store="" on.submit={await play_word()}>
    <hgroup><h2 role="status">"Your turn"</h2><MissedTurn game={game}/></hgroup>
    if @draft.stale_word is not none {
      <p class="alert warning" role="alert">
        "The strip has changed, so your letters now land elsewhere. Look again before you play."
      </p>
    }
    <div>
      <label>
        "1. Add a word"
        <input
          name="word"
          value={edit @draft.typed}
          on.input={@draft.note_typing()}
          maxlength={max_word_size}
          autocomplete="off"
          autocapitalize="characters"
          spellcheck="false"
          required
        />
      </label>
      if @trimmed > 0 {
        <small class="muted">
          "That fills the tray, with {@trimmed.with_noun("letter", "letters")} trimmed off."
        </small>
      }
      if timer.is_before_last_call and @draft.as_it_stands(game) is some(move) {
        <small class="muted forecast">"If time runs short, {move.word} will be played."</small>
      }
    </div>
    <SliceStep strip={strip} new_from={game.strip.size} draft={edit @draft}/>
    <div class="row">
      <button class="primary" disabled={@flaw is not none}>
        if @draft.slice is some(line) and @flaw is none {
          "Play for {wording.points(line.points())}"
        } else {
          "Play the word"
        }
      </button>
      <button type="button" class="ghost end" on.click={await pass_turn()}>"Pass"</button>
    </div>
  </form>
}

// Asks a question about the turn, and withdraws it if time runs short and the word is sent.
fn ask(question: Str, detail: Str, accept: Str? = none, decline: Str? = none) -> Bool {
  await race(
    () => await dialog.confirm(question, detail, accept: accept, decline: decline),
    () => {
      await until not Server.turns.autoplay.pending.is_empty()
      false
    },
  )
}

view SliceStep(strip: Str, new_from: Int, edit draft: TurnDraft) {
  <div class="slice-step">
    <span>"2. Cut a slice, if you can"</span>
    <p class="verdict" role="status">
      if @draft.slice is some(line) {
        <SliceWorth line={line} strip={strip} new_from={new_from}/>
      } else if @draft.anchor is not none {
        <span class="muted">"Now press its last letter. Any that would score are circled."</span>
      } else if strip.size > new_from {
        <span class="muted">"Press the slice's first letter on the tray."</span>
      } else {
        <span class="muted">
          "Type your word, and then press the slice's first letter on the tray."
        </span>
      }
    </p>
    if @draft.slice is not none or @draft.anchor is not none {
      <button type="button" class="ghost small" on.click={@draft.set_slice(none)}>"Clear"</button>
    }
  </div>
}

view SliceWorth(line: Line, strip: Str, new_from: Int) {
  if line.flaw(strip, new_from) is some(flaw) {
    <span class="danger">{flaw.message}</span>
  } else {
    <span class="slice"><Icon name={icons.slice}/>{line.spell(strip)}</span>
    " crosses {line.points()} coils."
  }
}
