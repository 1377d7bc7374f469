// Raising a dispute, settling one, and saying how one ended.
import icons { Icon }
import widgets/dialog
import widgets/menus
import ../../src/disputes
import ../../src/games { GameView }
import ../../src/history { DisputeView, Outcome, PlayView }
import ../../src/plays { Part, Ruling }
import ./wording

// Such as "the slice OAR".
fn named(play: PlayView, part: Part) -> Text {
  if part is :slice and play.slice is some(slice) {
    "the slice {slice.word}"
  } else {
    "the word {play.word}"
  }
}

pub view DisputeMenu(game_id: Text, play: PlayView) {
  if play.may_dispute.is_empty() { return }
  <menus.Menu class="ghost icon" aria-label="Dispute {play.word}" data-tip="Dispute">
    view label() { <Icon name={icons.flag}/> }
    for part in play.may_dispute {
      <menus.MenuItem on.click={await Server.disputes.raise(game_id, play.number, part)}>
        "Dispute {named(play, part)}"
      </menus.MenuItem>
    }
  </menus.Menu>
}

pub view OpenDisputes(game: GameView) {
  for play in game.plays {
    for dispute in play.disputes if dispute.outcome is :open {
      <section class="card stack dispute">
        <h2>
          <Icon name={icons.gavel}/>"{dispute.raised_by} disputes {named(play, dispute.part)}"
        </h2>
        <p>"If it's struck out, {consequence(play, dispute.part)}."</p>
        if game.is_host {
          <Rulings game_id={game.id} play={play} part={dispute.part}/>
        } else {
          <p class="muted">"The host will decide."</p>
        }
      </section>
    }
  }
}

fn consequence(play: PlayView, part: Part) -> Text {
  loss =
    "{play.player} loses {if play.points == 0 { "no points" } else { wording.points(play.points) }}"
  if part is :slice { return loss }
  if play.is_at_end {
    "it's peeled off the strip and {loss}"
  } else {
    "its letters stay and {loss}"
  }
}

view Rulings(game_id: Text, play: PlayView, part: Part) {
  fn rule(ruling: Ruling, question: Str, accept: Str) {
    is_destructive = ruling is :struck
    if await dialog.confirm(
      question,
      "A ruling is final.",
      accept: accept,
      is_destructive: is_destructive,
    ) {
      await Server.disputes.settle(game_id, play.number, part, ruling)
    }
  }

  <div class="row">
    <button on.click={await rule(:stands, "Let {named(play, part)} stand?", "Yes, it stands")}>
      <Icon name={icons.check}/>"It stands"
    </button>
    <button on.click={await rule(:struck, "Strike out {named(play, part)}?", "Yes, strike it")}>
      <Icon name={icons.x}/>"Strike it out"
    </button>
  </div>
}

pub view DisputeNotes(play: PlayView) {
  for dispute in play.disputes {
    <small class="muted dispute-note">
      "{dispute.raised_by} disputed the {dispute.part.name}. {ending(dispute.outcome, dispute.part, play.is_peeled)}"
    </small>
  }
}

table ending(outcome: Outcome, part: Part, is_peeled: Bool) -> Str {
  :open   | _     | _    => "The host has yet to decide."
  :stands | _     | _    => "The host let it stand."
  :struck | :word | true => "The host peeled it off."
  :struck | _     | _    => "The host struck it out."
  :lapsed | _     | _    => "That lapsed with no ruling."
}
