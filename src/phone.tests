// Taking a turn on a phone.
import test_tabs { BrowserTab, css }
import server/scenarios
import ./main { play }
import ./scenes { hosting, three_friends }
import ./screens { at_table, catch_up, marked, says, word_field }

with scenarios, test_tabs

test "a typed word outlasts a reload, and can be sliced with a finger on a phone" {
  play(() => {
    (ann, _, _) = three_friends()
    tab = at_table(ann)
    tab.resize(390, 800)
    tab.type(word_field, "toast")
    tab.reload()
    expect marked(tab, "fresh") == "TOAST" and not says(tab, "land elsewhere")
    for target in ["O, row 4, column 6", "R, row 4, column 4", "Play for 3 points"] {
      tab.tap(target)
    }

    expect ann.scores() == [3, 0, 0]
  })
}

// All that a turn needs has to lie between the bars at the top and the bottom of a phone.
fn expect_turn_in_view(tab: BrowserTab) {
  (top, bottom) = (tab.bounding_box(css(".shell > header")), tab.bounding_box(css(".shell nav")))
  for part in [".countdown", ".tray", ".turn input", ".turn button.primary"] {
    box = tab.bounding_box(css(part))
    expect box.y >= top.height and box.y + box.height <= bottom.y
  }

  expect not tab.overflows_horizontally(css("html"))
}

test "with a clock, a whole turn fits on a phone, whatever its names and messages" {
  set_time_limit(2m)
  play(() => {
    host = hosting("W".repeat(33), each(:taster, :banquet), :one_day)
    bo = host.invite("Bo")
    host.start()
    host.add("MARSHMALLOWS")
    bo.add("OX")
    host.dispute(1, :word)
    tab = at_table(bo)
    tab.resize(390, 800)
    tab.scroll_by(css(".tray"), 0.0, 400.0)
    host.pass()
    catch_up()
    expect_turn_in_view(tab)

    tab.type(word_field, "gingerbreads")
    tab.click(css("#letter-24"))
    tab.click(css("#letter-0"))
    expect_turn_in_view(tab)

    tab.type(word_field, "café au lait")
    host.settle(1, :word, :struck)
    catch_up()
    tab.press_in(word_field, "enter")
    expect says(tab, "land elsewhere") and says(tab, "A word is 2 to 12 letters")
    expect_turn_in_view(tab)

    tab.type(word_field, "w".repeat(12))
    expect not says(tab, "land elsewhere") and says(tab, "WWWWWWWWWWWW will be played.")
    expect_turn_in_view(tab)
  })
}
