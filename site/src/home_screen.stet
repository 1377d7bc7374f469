// The first screen, which lists a player's games.
import ../../src/games
import ./layout { Shell }

view HomeScreen() at "/" in Shell {
  live mine = await Server.games.mine()

  <main class="flow">
    <h1>"Your games"</h1>
    <ul class="list">
      for game in @mine { <li>{game.recipe.title}</li> }
    </ul>
  </main>
}
