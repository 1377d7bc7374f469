// What a started game is waiting for, or how it ended.
import icons { Icon }
import router
import widgets/dialog
import widgets/relative_time { RelativeTime }
import ../../src/absence
import ../../src/game { Turn }
import ../../src/games { GameView }
import ../../src/lobby
import ../../src/turns
import ./seats
import ./wording

pub view Status(game: GameView) {
  <section class="card stack game-status" class.result={game.phase is :finished}>
    if game.phase is :finished { <Icon name={icons.trophy}/> }
    <h2 role="status">{wording.headline(game.phase, game.players)}</h2>
    match game.phase {
      :rolling if game.turn is some(turn) => <Waiting game={game} turn={turn}/>
      :paused if game.turn is some(turn) => <Pause game={game} turn={turn}/>
      :finished => <Result game={game}/>
      else => <p>
        "The tray is full. There will be a winner once the host has settled every dispute."
      </p>
    }
    if game.final_at is some(deadline) {
      <p class="muted">
        "Disputes close " <RelativeTime at={deadline}/> ", and then the result is final."
      </p>
    }
  </section>
}

view Waiting(game: GameView, turn: Turn) {
  fn skip_turn() {
    // This is read before asking, since the turn may move on meanwhile.
    number = turn.number
    name = seats.player_of(game.players, number).name
    if await dialog.confirm(
      "Skip {name}'s turn?",
      "If they miss two turns in a row, they'll sit out until they come back.",
      accept: "Skip it",
    ) {
      await Server.turns.skip(game.id, number)
    }
  }

  <MissedTurn game={game}/>
  <div class="row">
    <p class="muted">"Started " <RelativeTime at={turn.since} is_past={true}/> "."</p>
    if game.may_skip {
      <button class="end" on.click={await skip_turn()}>"Skip their turn"</button>
    }
  </div>
}

view Pause(game: GameView, turn: Turn) {
  live last = seats.previous_player(game.players, turn)

  <MissedTurn game={game}/>
  <p>
    if @last.is_you {
      "You had the last turn, and everyone else is sitting out. Play goes on when one of them comes back, or you may play on after a day."
    } else {
      "{@last.name} had the last turn, and everyone else is sitting out. Play goes on when one of you comes back, or {@last.name} may play on after a day."
    }
  </p>
  <div class="row">
    <p class="muted">"Paused " <RelativeTime at={turn.since} is_past={true}/> "."</p>
    if game.may_play_on {
      <button class="primary end" on.click={await Server.absence.play_on(game.id)}>
        "Play on"
      </button>
    }
  </div>
}

// Where a player sits out or comes back.
pub view Presence(game: GameView) {
  if game.phase is not :rolling | :paused { return }

  you = seats.you(game.players) else return

  <section class="presence" class.card={you.is_sitting_out}>
    if you.is_sitting_out {
      <p>"You're sitting out. You keep your seat and your points."</p>
      <button class="primary" on.click={await Server.absence.come_back(game.id)}>"I'm back"</button>
    } else {
      <p class="muted">
        if you.is_up {
          "Need a break? This passes your turn."
        } else {
          "Need a break? Turns will go round without you."
        }
      </p>
      <button on.click={await Server.absence.sit_out(game.id)}>"Sit out"</button>
    }
  </section>
}

// A pass or a missed turn leaves no word behind, so this explains why the turn has moved on.
pub view MissedTurn(game: GameView) {
  turn = game.turn else return
  previous = seats.previous_player(game.players, turn)

  match turn.handover {
    :pass => <p>"{previous.name} passed."</p>
    :skip => <p>"{previous.name}'s turn was skipped."</p>
    :timeout => <p>"{previous.name}'s time ran out."</p>
    :start | :word | :resume => {}
  }
}

view Result(game: GameView) {
  live best = game.players.map(player => player.score).max() else 0

  fn offer_rematch() {
    id = await Server.lobby.rematch(game.id)
    router.push("/games/{id}")
  }

  <p>"The winning score is {wording.points(@best)}."</p>
  if game.rematch_id is some(id) {
    <a class="button primary" href="/games/{id}">"Go to the rematch"</a>
  } else if game.is_host {
    <button class="primary" on.click={await offer_rematch()}>"Offer a rematch"</button>
  }
}
