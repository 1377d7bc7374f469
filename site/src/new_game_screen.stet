// Where a host chooses a recipe, beside a picture of the tray that they'll start with.
import router
import ../../share/recipe { Filling, Recipe, Title, Tray, TurnClock }
import ../../src/lobby
import ./layout { Field, Shell }
import ./roll { Roll }

view NewGameScreen() at "/games/new" in Shell {
  var tray = Tray.teatime
  var filling = Filling.raspberry
  var clock = TurnClock.no_clock

  fn create(title: Title) {
    id = await Server.lobby.create(Recipe { title, tray: @tray, filling: @filling, clock: @clock })
    router.push("/games/{id}")
  }

  <title>"New game"</title>
  <main class="flow">
    <h1>"New game"</h1>
    <div class="halves">
      <form class="card" on.submit={await create(form)}>
        <Field
          label="Name of the game"
          name="title"
          placeholder="Sunday tea"
          maxlength="40"
          required
          autofocus
        />
        <TrayChoices tray={edit @tray}/>
        <FillingChoices filling={edit @filling}/>
        <ClockChoices clock={edit @clock}/>
        <button class="primary">"Create the game"</button>
      </form>
      <div class="example"><Roll tray={@tray} filling={@filling} strip={@filling.letters()}/></div>
    </div>
  </main>
}

view TrayChoices(edit tray: Tray) {
  <fieldset>
    <legend>"Tray"</legend>
    <div class="choices trays">
      for choice in Tray.all {
        <button type="button" aria-pressed={choice == @tray} on.click={@tray = choice}>
          <strong>{choice.label}</strong>
          <small>"{choice.width()} × {choice.width()}, seats {choice.seats}"</small>
        </button>
      }
    </div>
  </fieldset>
}

view FillingChoices(edit filling: Filling) {
  <fieldset>
    <legend>"Filling, which is the strip's first word"</legend>
    <div class="choices">
      for choice in Filling.all {
        <button type="button" aria-pressed={choice == @filling} on.click={@filling = choice}>
          <span class="dollop filling-{choice.name}"></span>
          {choice.label}
        </button>
      }
    </div>
  </fieldset>
}

view ClockChoices(edit clock: TurnClock) {
  <fieldset>
    <legend>"Time for a turn"</legend>
    <div class="choices">
      for choice in TurnClock.all {
        <button type="button" aria-pressed={choice == @clock} on.click={@clock = choice}>
          {choice.label}
        </button>
      }
    </div>
  </fieldset>
}
