// The form in which a host makes a game.
import test_tabs { css }
import server/scenarios
import ../share/recipe { Recipe }
import ./account { joined }
import ./games
import ./main { play }
import ./scenes { Friend }
import ./screens { drawn_rows, says }

with scenarios, test_tabs

test "a newcomer is told what to do, and makes the game that they previewed" {
  play(() => {
    ann = joined("Ann")
    tab = ann.open_tab("/")
    expect says(tab, "Nothing's in the oven yet")
    tab.click("New game")
    tab.type("Name of the game", " ")
    tab.click("Create the game")
    expect says(tab, "Name the game, in up to 40 characters.")

    tab.type("Name of the game", "Elevenses")
    tab.click(css("button", showing: "Taster"))
    tab.click("Pistachio")
    expect drawn_rows(tab, 2) == [".....", ".HIO.", ".CPI.", ".ATS.", "....."]
    tab.click("Create the game")
    expect ann.send(Server.games.mine()).map(game => game.recipe)
      == [Recipe { title: "Elevenses", tray: :taster, filling: :pistachio }]
  })
}

test "the host chooses a clock, which the game and its invitation show" {
  play(() => {
    (choice, shown) =
      each(("", "No clock"), ("3 minutes", "3 minutes per turn"), ("A day", "A day per turn"))
    client = joined("Ann")
    tab = client.open_tab("/games/new")
    tab.type("Name of the game", "Elevenses")
    if choice != "" { tab.click(choice) }
    tab.click("Create the game")
    ann = Friend { game_id: client.send(Server.games.mine())[0].id, client }
    expect tab.count(css(".countdown")) == 0
    for page in [tab, joined("Bo").open_tab("/join/{ann.look().invitation}")] {
      expect page.texts(css("hgroup p")) == ["Raspberry · Teatime tray, 7 × 7 · {shown}"]
    }
  })
}
