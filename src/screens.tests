// Helpers that open a page, work it and read it.
import test_tabs { BrowserTab, css }
import server/scenarios
import ./scenes { Friend }

pub fn at_table(friend: Friend) -> BrowserTab { friend.client.open_tab("/games/{friend.game_id}") }

// Gives every page time to show what the others have done, and to take clicks again.
pub fn catch_up() { scenarios.wait(3s) }

pub const word_field = "1. Add a word"

// On the 7 by 7 tray, this is OAR if the first word's second letter is O.
pub fn slice_oar(tab: BrowserTab) {
  tab.click("O, row 4, column 6")
  tab.click("R, row 4, column 4")
}

// On the 7 by 7 tray, this is HER if DOUGH follows TOAST.
pub fn slice_her(tab: BrowserTab) {
  tab.click("H, row 4, column 2")
  tab.click("R, row 4, column 4")
}

pub fn draft_toast(tab: BrowserTab) {
  tab.type(word_field, "toast")
  slice_oar(tab)
}

// The drawn tray, row by row, with a dot for each empty cell.
pub fn drawn_rows(tab: BrowserTab, radius: Int) -> List<Text> {
  offsets = List.filled_by(2 * radius + 1, i => (i - radius) * 100)
  offsets.map(y => offsets.map(x => drawn_at(tab, x, y)).join(""))
}

fn drawn_at(tab: BrowserTab, x: Int, y: Int) -> Text {
  dots = tab.count(css(".spot[cx='{x}'][cy='{y}']"))
  tab.texts(css(".letter[x='{x}'][y='{y}']")).join("") + ".".repeat(dots)
}

// The letters that are drawn with a class, in the strip's order.
pub fn marked(tab: BrowserTab, class: Str) -> Text { tab.texts(css(".letter.{class}")).join("") }

pub fn says(tab: BrowserTab, text: Str) -> Bool { tab.has_text(css("body"), text) }

pub fn forecast(tab: BrowserTab) -> List<Text> { tab.texts(css(".forecast")) }

pub fn reports(tab: BrowserTab, word: Str) -> Bool { says(tab, "{word} was played for you.") }

// The messages at the foot of the window.
pub fn complaints(tab: BrowserTab) -> List<Text> {
  tab.texts(css("#notices > *, [data-kind=warning]"))
}
