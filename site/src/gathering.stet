// A game that hasn't started: who has sat down, and the link that brings more.
import browser
import calls { Seen }
import icons { Icon }
import router
import widgets/dialog
import widgets/toasts
import ../../src/games { GameView, Player }
import ../../src/lobby
import ./players { PlayerName, Token }
import ./roll { Roll }
import ./seats
import ./wording

pub view Gathering(game: GameView) {
  live awaited = game.players.filter(player => player.is_awaited).map(player => player.name)

  <div class="board is-waiting">
    <Roll tray={game.recipe.tray} filling={game.recipe.filling} strip={game.strip}/>
  </div>
  <div class="panels">
    if seats.you(game.players)?.is_awaited == true {
      <RematchOffer game={game}/>
    }
    if game.players.size < game.recipe.tray.seats { <InvitationLink code={game.invitation}/> }
    <section class="card stack">
      <h2>"{game.players.size} of {game.recipe.tray.seats} seats taken"</h2>
      <ul class="list seats">
        for seat, player in game.players key player.id {
          <Seat game={game} seat={seat} player={player}/>
        }
      </ul>
      if not @awaited.is_empty() {
        <p class="muted">"Waiting for {wording.listed(@awaited)} to accept."</p>
      }
      if game.is_host { <StartButton game={game}/> } else { <LeaveButton game={game}/> }
    </section>
  </div>
}

view RematchOffer(game: GameView) {
  <section class="card stack">
    <h2>"Will you play again?"</h2>
    <p class="muted">"Your seat is being kept. To decline, leave the game."</p>
    <button class="primary" on.click={await Server.lobby.accept(game.id)}>"I'm in"</button>
  </section>
}

view InvitationLink(code: Str) {
  var origin = ""
  live link = "{@origin}/join/{code}"

  // The server draws this screen first, and has no window to ask.
  task find_origin { @origin = window.origin }

  fn copy_link() {
    if await Clipboard.write(@link) {
      toasts.show("The link has been copied.", kind: :success)
    } else {
      toasts.show(
        "Your browser wouldn't copy it. Select the link, and copy it yourself.",
        kind: :warning,
      )
    }
  }

  <section class="card stack">
    <h2>"Invite your friends"</h2>
    <p class="muted">"Anyone with this link can take a seat, until the game starts."</p>
    <code class="invitation">{@link}</code>
    <button on.click={await copy_link()}><Icon name={icons.link}/>"Copy the link"</button>
  </section>
}

view Seat(game: GameView, seat: Int, player: Player) {
  fn remove() {
    detail = "The invitation link will change, so that they can't come back by it."
    if await dialog.confirm(
      "Remove {player.name}?",
      detail,
      accept: "Remove them",
      is_destructive: true,
    ) {
      await Server.lobby.remove_player(game.id, player.id)
    }
  }

  <li>
    <Token seat={seat} name={player.name}/>
    <div><PlayerName player={player}/></div>
    if player.is_awaited { <span class="badge">"Awaited"</span> }
    if game.is_host and not player.is_host {
      <button class="ghost small" aria-label="Remove {player.name}" on.click={await remove()}>
        "Remove"
      </button>
    }
  </li>
}

view StartButton(game: GameView) {
  live is_alone = game.players.size < 2
  live is_ready = not @is_alone and not game.players.any(player => player.is_awaited)

  fn start() {
    // allow(unchecked-edit): The host is watching for friends to sit down.
    await Server.lobby.start(game.id, Seen.of(game.players.map(player => player.id)))
  }

  if @is_alone {
    <p class="muted">"You can start as soon as a friend sits down."</p>
  }
  <button class="primary" disabled={not @is_ready} on.click={await start()}>"Start rolling"</button>
}

view LeaveButton(game: GameView) {
  <p class="muted">"The host will start the game when everyone's here."</p>
  <button
    on.click={
      await Server.lobby.leave(game.id)
      router.replace("/")
    }
  >
    "Leave the game"
  </button>
}
