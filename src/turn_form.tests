// The form in which a player types a word, sees what its slice is worth, and plays or passes.
import test_tabs { css }
import server/scenarios
import ./main { play }
import ./scenes { he, nearly_full, three_friends }
import ./screens { at_table, draft_toast, drawn_rows, says, word_field }

with scenarios, test_tabs

test "a player sees where their word lands and what their slice scores, and plays both" {
  play(() => {
    (ann, _, _) = three_friends()
    tab = at_table(ann)
    draft_toast(tab)
    expect drawn_rows(tab, 3)[2..6] == ["..RRYT.", "..ERAO.", "..BPSA.", "....TS."]
    expect tab.texts(css(".verdict")) == ["OAR crosses 3 coils."] and says(tab, "Room for 35 more")
    tab.click("Play for 3 points")
    expect tab.texts(css(".score")) == ["3", "0", "0"] and not tab.is_visible(word_field)
  })
}

test "the hint asks for a word only until one is typed" {
  play(() => {
    tab = at_table(three_friends().0)
    expect says(tab, "Type your word")
    tab.type(word_field, "toast")
    expect tab.texts(css(".verdict")) == ["Press the slice's first letter on the tray."]
  })
}

test "the page asks before a pass, or a word with no slice" {
  play(() => {
    (ann, bo) = nearly_full(he)
    anns = at_table(ann)
    anns.click("Pass")
    anns.click("Pass my turn")

    bos = at_table(bo)
    bos.type(word_field, "teacups")
    expect says(bos, "That fills the tray, with 1 letter trimmed off.")
    bos.click("Play the word")
    bos.click("Keep looking")
    expect bo.who_is_up() == "Bo"
    bos.click("Play the word")
    bos.click("Play it anyway")
    expect says(bos, "You win!") and bos.texts(css(".has-won .player-name")) == ["Bo"]
    expect bos.texts(css(".scoreboard small")) == ["host", "you"]
  })
}
