// Helpers that read the page, and the scenes that need no game.
import test_tabs { BrowserTab, css, open_tab }
import server/scenarios
import ../site/src/device_clock { DeviceClock }
import ./account { joined }
import ./main { play }
import ./scenes { Friend }

pub fn at_table(friend: Friend) -> BrowserTab { friend.client.open_tab("/games/{friend.game_id}") }

// Gives every page time to show what the others have done, and to take clicks again.
pub fn catch_up() { scenarios.wait(3s) }

// A device's clock that's ahead of the server's. One that drifts loses a second in every hundred.
// At `reset_at`, someone sets it forward by `reset_by`, and its uptime loses `slept`.
pub data WrongClock {
  ahead: Duration = 0s,
  drifts: Bool = false,
  reset_at: Moment = Moment.epoch(),
  reset_by: Duration = 0s,
  slept: Duration = 0s,
}

fn WrongClock.counted(self) -> Duration {
  passed = Clock.now() - Moment.epoch()
  if @drifts { passed - passed / 100 } else { passed }
}

pub WrongClock is DeviceClock {
  fn now(self) -> Moment {
    Moment.epoch() + @counted() + @ahead + if Clock.now() >= @reset_at { @reset_by } else { 0s }
  }

  fn uptime(self) -> Duration {
    @counted() - if Clock.now() >= @reset_at { @slept } else { 0s }
  }
}

// The drawn tray, row by row, with a dot for each empty cell.
pub fn drawn_rows(tab: BrowserTab, radius: Int) -> List<Text> {
  offsets = List.filled_by(2 * radius + 1, i => (i - radius) * 100)
  offsets.map(y => offsets.map(x => drawn_at(tab, x, y)).join(""))
}

fn drawn_at(tab: BrowserTab, x: Int, y: Int) -> Text {
  dots = tab.count(css(".spot[cx='{x}'][cy='{y}']"))
  tab.texts(css(".letter[x='{x}'][y='{y}']")).join("") + ".".repeat(dots)
}

// The letters that are drawn with a class, in the strip's order.
pub fn marked(tab: BrowserTab, class: Str) -> Text { tab.texts(css(".letter.{class}")).join("") }

pub fn says(tab: BrowserTab, text: Str) -> Bool { tab.has_text(css("body"), text) }

test "a visitor and a member both see an example that matches its caption"
    with scenarios, test_tabs {
  play(() => {
    for tab in [open_tab("/"), joined("Ann").open_tab("/rules")] {
      expect drawn_rows(tab, 2) == [".....", ".RRYT", "HERAO", "GBPSA", "UODTS"]
      expect marked(tab, "fresh") == "DOUGH" and marked(tab, "sliced") == "REH"

      // The three coils end at R, Y and H, and the middle one has the paler shade.
      expect tab.count(css(".sponge")) == 3
      expect tab.count(css(".sponge.golden[d*='L0 0M']")) == 1
      expect tab.count(css(".sponge:not(.golden)[d*='L100 -100M']")) == 1
      expect tab.count(css(".sponge.golden[d*='L-200 0M']")) == 1
    }
  })
}

test "a visitor and a member are both told about judging, the clock and sitting out"
    with scenarios, test_tabs {
  play(() => {
    visitors = open_tab("/")
    visitors.click("How to play")
    for tab in [visitors, joined("Ann").open_tab("/rules")] {
      expect says(tab, "may raise a dispute and settle it, and may rule on their own words.")
      expect says(tab, "Everyone sees each ruling.")
      expect says(tab, "the turn runs out by itself")
        and says(tab, "if you miss two turns in a row")
      expect says(tab, "when your countdown reaches 0:03, it's played for you")
        and says(tab, "while the game's page is open, in view and connected")
    }
  })
}
