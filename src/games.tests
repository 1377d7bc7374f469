// What the first screen says about a player's games.
import test_tabs { BrowserTab, css }
import server/scenarios
import ./account { joined }
import ./main { play }
import ./scenes { errs, he, hosted_by, nearly_full, offered_rematch, three_friends }
import ./screens { catch_up }

with scenarios

fn cards(tab: BrowserTab, group: Str) -> List<Text> {
  tab.texts(css("section[aria-label='{group}'] .game-card > div:last-child > *"))
}

test "a game is listed by whom it's waiting for, with its scores" with test_tabs {
  play(() => {
    (ann, bo) = nearly_full(he)
    _ = hosted_by(bo.client, "Bo")
    (anns, bos) = (ann.client.open_tab("/"), bo.client.open_tab("/"))
    expect cards(anns, "Waiting for you") == ["Ann's roll", "Ann 0 · Bo 2", "Your turn"]
    expect cards(bos, "In the oven")
      == ["Bo's roll", "Bo", "Waiting to start", "Ann's roll", "Ann 0 · Bo 2", "Ann's turn"]

    ann.add("TEACUPS", errs)
    bo.dispute(2, :slice)
    catch_up()
    expect cards(anns, "Waiting for you") == ["Ann's roll", "Ann 3 · Bo 2", "A dispute to settle"]
    expect cards(bos, "In the oven")[5] == "Waiting for a ruling"

    ann.settle(2, :slice, :stands)
    catch_up()
    expect cards(anns, "Finished")[2] == "You win!" and cards(bos, "Finished")[2] == "Ann wins"
    expect anns.count(css(".game-card")) == 1
  })
}

test "a rematch is listed as awaiting a guest's answer, until they give it" with test_tabs {
  play(() => {
    (ann, bo, _) = offered_rematch()
    (anns, bos) = (ann.client.open_tab("/"), bo.client.open_tab("/"))
    expect cards(bos, "Waiting for you")
      == ["Ann's roll", "Bo · Cy · Ann", "Rematch awaits your answer"]
    expect cards(anns, "In the oven") == ["Ann's roll", "Bo · Cy · Ann", "Waiting to start"]

    bo.accept()
    catch_up()
    expect cards(bos, "Waiting for you").is_empty()
    expect cards(bos, "In the oven") == cards(anns, "In the oven")
  })
}

test "a player's own list says that they're sitting out" with test_tabs {
  play(() => {
    (ann, bo, cy) = three_friends()
    bo.sit_out()
    (bos, cys) = (bo.client.open_tab("/"), cy.client.open_tab("/"))
    expect cards(bos, "In the oven")[2..] == ["Ann's turn", "You're sitting out"]
    expect cards(cys, "In the oven")[2..] == ["Ann's turn"]

    cy.sit_out()
    ann.pass()
    catch_up()
    expect cards(cys, "In the oven")[2..] == ["The game is paused", "You're sitting out"]
  })
}

test "a long list shows the newest games first, and the rest when asked" with test_tabs {
  play(() => {
    ann = joined("Ann")
    for number in 1..=13 { _ = hosted_by(ann, "{number}") }
    tab = ann.open_tab("/")
    expect tab.count(css(".game-card")) == 12 and cards(tab, "In the oven")[0] == "13's roll"
    tab.click("Show more")
    expect tab.count(css(".game-card")) == 13
  })
}
