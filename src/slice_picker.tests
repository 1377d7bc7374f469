// Picking a slice on the tray, by presses, a drag or the keys.
import test_tabs { BrowserTab, css }
import server/scenarios
import ./main { play }
import ./scenes { three_friends }
import ./screens { at_table, draft_toast, marked, says, word_field }

with scenarios, test_tabs

test "a slice can be dragged, or picked with the keys" {
  play(() => {
    tab = at_table(three_friends().0)
    tab.type(word_field, "toast")
    tab.drag("T, row 3, column 6", "P, row 5, column 4")
    expect tab.texts(css(".verdict")) == ["TAP crosses 2 coils."]
      and tab.is_enabled("Play for 2 points")

    tab.press_in("A, row 5, column 6", "enter")
    for key in ["left", "up", "left", "down", "enter"] { tab.press(key) }
    expect tab.texts(css(".verdict")) == ["ASP crosses 2 coils."]
  })
}

test "a drag that ends on an empty cell leaves the chosen slice on the tray" {
  play(() => {
    tab = at_table(three_friends().0)
    draft_toast(tab)
    tab.hover("T, row 3, column 6")
    tab.pointer_down()
    tab.point_at(css(".picker"), 5.0, 5.0)
    tab.pointer_up()
    tab.hover("P, row 5, column 4")
    expect says(tab, "OAR crosses 3 coils.") and marked(tab, "sliced") == "RAO"
  })
}

// Places for the pointer, in cells from the tray's top left corner.
table Spot        | x: F64 | y: F64 {
  letter_t        | 5.5    | 2.5
  letter_a        | 4.5    | 3.5
  letter_p        | 3.5    | 4.5
  between_letters | 4.0    | 4.0
  empty_cell      | 0.5    | 0.5
  off_the_tray    | -0.3   | 3.5
}

fn point_to(tab: BrowserTab, spot: Spot) {
  cell = tab.bounding_box(css(".picker")).width / 7.0
  tab.point_at(css(".picker"), spot.x * cell, spot.y * cell)
}

test "however a drag ends, the tray shows the slice that would be played" {
  set_time_limit(2m)
  play(() => {
    tab = at_table(three_friends().0)
    for end in [Spot.letter_a, :between_letters, :empty_cell, :off_the_tray] {
      for is_interrupted in [false, true] {
        draft_toast(tab)
        point_to(tab, :letter_t)
        tab.pointer_down()
        point_to(tab, :letter_a)
        point_to(tab, end)

        // The browser's own menu keeps the page from hearing that the button was let go.
        if is_interrupted {
          tab.fire_event(css(".picker"), "contextmenu")
        } else {
          tab.pointer_up()
        }

        expected = if end is :letter_a and not is_interrupted { "TA" } else { "OAR" }
        for _ in 0..2 {
          expect tab.texts(css(".verdict .slice")) == [expected]
          expect marked(tab, "sliced").bytes.reversed() == expected.bytes
          point_to(tab, :letter_p)
        }

        if is_interrupted { tab.pointer_up() }
      }
    }
  })
}

test "the page circles the ends that would score, and explains a mistake" {
  play(() => {
    (ann, _, _) = three_friends()
    tab = at_table(ann)
    tab.type(word_field, "toast")
    tab.click("R, row 4, column 4")
    expect tab.count(css(".could-end")) == 2
    expect tab.count(css("#letter-10.could-end, #letter-12.could-end")) == 2
    tab.click("A, row 4, column 5")
    expect says(tab, "has to include a letter of your new word")
      and tab.is_disabled("Play the word")

    tab.click("Clear")
    tab.type(word_field, "café")
    tab.click("Play the word")
    expect says(tab, "A word is 2 to 12 letters") and ann.look().strip == "RASPBERRY"
  })
}

test "shortening the word under a slice breaks the slice, until it's long enough again" {
  play(() => {
    tab = at_table(three_friends().0)
    draft_toast(tab)
    tab.type(word_field, "t")
    expect says(tab, "A slice can't pass over an empty space.")
    tab.type(word_field, "tea")
    expect tab.texts(css(".verdict")) == ["EAR crosses 3 coils."]
  })
}
