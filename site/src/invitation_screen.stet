// What an invitation link opens.
import router
import ../../src/lobby
import ./layout { Shell }
import ./roll { Roll }
import ./wording

view InvitationScreen(code: Text) at "/join/{code}" in Shell {
  live invitation = await Server.lobby.invitation(code)
  live recipe = @invitation.recipe

  fn sit_down() {
    id = await Server.lobby.sit_down(code)
    router.replace("/games/{id}")
  }

  <title>"Join {@recipe.title}"</title>
  <main class="flow">
    <hgroup><h1>{@recipe.title}</h1><p>{wording.ingredients(@recipe)}</p></hgroup>
    <div class="halves">
      <div class="card stack">
        <h2>"{@invitation.host} is hosting a game"</h2>
        <p>"At the table: {wording.listed(@invitation.players)}."</p>
        if @invitation.offer is :kept_seat {
          <p>"Your seat is being kept. Take it to accept the rematch."</p>
        }
        match @invitation.offer {
          :free_seat | :kept_seat => <button class="primary" on.click={await sit_down()}>
            "Take a seat"
          </button>
          :seated(id) => <a class="button primary" href="/games/{id}">"Go to your seat"</a>
          :refused(reason) => <p class="alert warning">{reason}</p>
        }
      </div>
      <div class="example">
        <Roll tray={@recipe.tray} filling={@recipe.filling} strip={@recipe.filling.letters()}/>
      </div>
    </div>
  </main>
}
