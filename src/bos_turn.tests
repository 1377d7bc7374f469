// The turn that the scenes about a typed word begin with, and helpers that read its page.
import test_tabs { BrowserTab, css }
import server/scenarios { wait }
import ../share/recipe { TurnClock }
import ./scenes { Friend, three_friends }
import ./screens { at_table, says }

pub const word_field = "1. Add a word"

// Ann has just added TOAST, so Bo is up, and `tab` is his page.
pub data BosTurn { ann: Friend, bo: Friend, cy: Friend, tab: BrowserTab }

// Waiting with an open tab takes real time, so a scene may have his page open later.
pub fn after_toast(clock: TurnClock = :three_minutes, opens_at: Duration = 0s) -> BosTurn {
  (ann, bo, cy) = three_friends(clock)
  ann.add("TOAST")
  wait(opens_at)
  BosTurn { tab: at_table(bo), ann, bo, cy }
}

// Waits until the present turn has lasted this long, by the server's clock.
pub fn BosTurn.wait_until(self, time: Duration) { @ann.wait_until(@ann.turn_began() + time) }

pub fn BosTurn.strip(self) -> Text { @ann.look().strip }

pub fn BosTurn.pick_her(self) { slice_her(@tab) }

pub fn BosTurn.draft_dough(self) {
  @tab.type(word_field, "DOUGH")
  @pick_her()
}

pub fn slice_her(tab: BrowserTab) {
  tab.click("H, row 4, column 2")
  tab.click("R, row 4, column 4")
}

pub fn forecast(tab: BrowserTab) -> List<Text> { tab.texts(css(".forecast")) }

pub fn reports(tab: BrowserTab, word: Str) -> Bool { says(tab, "{word} was played for you.") }

// The messages at the foot of the window.
pub fn complaints(tab: BrowserTab) -> List<Text> {
  tab.texts(css("#notices > *, [data-kind=warning]"))
}
