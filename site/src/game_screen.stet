// One game, from gathering its players to naming its winner.
import icons { Icon }
import router
import tab
import widgets/dialog
import widgets/menus
import ../../src/games { GameView }
import ../../src/lobby
import ./countdown { Countdown, turn_timer }
import ./gathering { Gathering }
import ./layout { Shell }
import ./playing { Playing }
import ./wording

view GameScreen(id: Text) at "/games/{id}" in Shell {
  live game = await Server.games.one(id)
  live timer = turn_timer(@game.deadline)

  // Live changes rest while the tab is hidden, but its title should still say "Your turn".
  task refresh_while_hidden {
    run while not tab.visible

    loop {
      await sleep(30s)
      Server.refresh()
    }
  }

  <title>"{wording.headline(@game.phase, @game.players)} · {@game.recipe.title}"</title>
  <main class="game" id="game" class.is-timed={@game.deadline is not none}>
    <header>
      <hgroup><h1>{@game.recipe.title}</h1><p>{wording.ingredients(@game.recipe)}</p></hgroup>
      <Countdown timer={@timer}/>
      if @game.may_call_off { <HostMenu game={@game}/> }
    </header>
    if @game.phase is :gathering {
      <Gathering game={@game}/>
    } else {
      <Playing game={@game} timer={@timer}/>
    }
  </main>
}

view HostMenu(game: GameView) {
  action call_off() {
    skip if running

    question = "Call off {game.recipe.title}?"
    detail = "It will be deleted for all of its players."
    if await dialog.confirm(question, detail, accept: "Call it off", is_destructive: true) {
      await Server.lobby.call_off(game.id)
      router.replace("/")
    }
  }

  <menus.Menu class="ghost icon" aria-label="Host's options">
    view label() { <Icon name={icons.ellipsis}/> }
    <menus.MenuItem on.click={call_off()}>"Call the game off"</menus.MenuItem>
  </menus.Menu>
}
