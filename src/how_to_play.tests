// How to play, which needs no game.
import test_tabs { css, open_tab }
import server/scenarios
import ./account { joined }
import ./main { play }
import ./screens { drawn_rows, marked, says }

with scenarios, test_tabs

test "a visitor and a member both see an example that matches its caption" {
  play(() => {
    for tab in [open_tab("/"), joined("Ann").open_tab("/rules")] {
      expect drawn_rows(tab, 2) == [".....", ".RRYT", "HERAO", "GBPSA", "UODTS"]
      expect marked(tab, "fresh") == "DOUGH" and marked(tab, "sliced") == "REH"

      // The three coils end at R, Y and H, and the middle one has the paler shade.
      expect tab.count(css(".sponge")) == 3
      expect tab.count(css(".sponge.golden[d*='L0 0M']")) == 1
      expect tab.count(css(".sponge:not(.golden)[d*='L100 -100M']")) == 1
      expect tab.count(css(".sponge.golden[d*='L-200 0M']")) == 1
    }
  })
}

test "a visitor and a member are both told about judging, the clock and sitting out" {
  play(() => {
    visitors = open_tab("/")
    visitors.click("How to play")
    for tab in [visitors, joined("Ann").open_tab("/rules")] {
      expect says(tab, "may raise a dispute and settle it, and may rule on their own words.")
      expect says(tab, "Everyone sees each ruling.")
      expect says(tab, "the turn runs out by itself")
        and says(tab, "if you miss two turns in a row")
      expect says(tab, "when your countdown reaches 0:03, it's played for you")
        and says(tab, "while the game's page is open, in view and connected")
    }
  })
}
