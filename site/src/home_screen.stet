// The first screen, which lists a player's games. Those that are waiting for them come first.
import icons { Icon }
import ../../src/games { Summary }
import ./layout { Shell }
import ./roll { Roll }
import ./rules_screen { Example }
import ./seats
import ./wording

view HomeScreen() at "/" in Shell {
  live mine = await Server.games.mine()
  live waiting = @mine.filter(game => game.errand is not none)
  live under_way = @mine.filter(game => game.errand is none and game.phase is not :finished)

  <main class="flow">
    <header>
      <h1>"Your games"</h1>
      <a class="button primary" href="/games/new"><Icon name={icons.plus}/>"New game"</a>
    </header>
    if @mine.is_empty() { <NoGames/> }
    <GameGroup title="Waiting for you" games={@waiting}/>
    <GameGroup title="In the oven" games={@under_way}/>
    <GameGroup title="Finished" games={@mine.filter(game => game.phase is :finished)}/>
  </main>
}

view NoGames() {
  <div class="halves">
    <div class="card stack">
      <h2>"Nothing's in the oven yet"</h2>
      <p>
        "Make a new game and send its link to your friends. If one of them has sent you a link, open it to take your seat."
      </p>
      <a href="/rules">"Read how to play"</a>
    </div>
    <Example/>
  </div>
}

const cards_at_a_time = 12

view GameGroup(title: Str, games: List<Summary>) {
  var limit = cards_at_a_time

  if games.is_empty() { return }
  <section aria-label={title}>
    <h2>{title}</h2>
    <ul class="game-cards">
      for game in games[..min(@limit, games.size)] { <li><GameCard game={game}/></li> }
    </ul>
    if games.size > @limit {
      <div><button on.click={@limit += cards_at_a_time}>"Show more"</button></div>
    }
  </section>
}

view GameCard(game: Summary) {
  live players = game.players.map(player => if game.phase is :gathering {
    player.name
  } else {
    "{player.name} {player.score}"
  })

  <a class="card game-card" href="/games/{game.id}">
    <Roll tray={game.recipe.tray} filling={game.recipe.filling} strip={game.strip}/>
    <div>
      <h3>{game.recipe.title}</h3>
      <p class="muted">
        for seat, player in @players key seat {
          if seat > 0 { " · " }
          <span>{player}</span>
        }
      </p>
      <span class="badge" class.primary={game.errand is not none}>
        if game.errand == :settle_dispute {
          "A dispute to settle"
        } else if game.errand == :answer_rematch {
          "Rematch awaits your answer"
        } else {
          {wording.headline(game.phase, game.players)}
        }
      </span>
      if game.phase is not :finished and seats.you(game.players)?.is_sitting_out == true {
        <span class="badge warning">"You're sitting out"</span>
      }
    </div>
  </a>
}
