import test_tabs { css }
import server/scenarios
import ./account { joined }
import ./main { play }
import ./games

with scenarios

test "a new game is listed for its host, and for nobody else" with test_tabs {
  play(() => {
    ann = joined("ann")
    _ = ann.send(Server.lobby.create(Recipe {
      title: "Elevenses",
      tray: :taster,
      filling: :raspberry,
    }))

    expect ann.open_tab("/").texts(css("main li")) == ["Elevenses"]
    expect joined("bo").send(Server.games.mine()).is_empty()
  })
}
