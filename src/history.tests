// What the page shows of a game that has started.
import test_tabs { css }
import server/scenarios { wait }
import ../share/slicing
import ./main { play }
import ./scenes { errs, he, her, nearly_full, oar, three_friends }
import ./screens { at_table, catch_up, drawn_rows, marked, says, word_field }

with scenarios

test "the tray, the scores and the list of words follow the other players" with test_tabs {
  play(() => {
    (ann, bo, cy) = three_friends()
    tab = at_table(cy)
    expect says(tab, "There's only the filling so far.") and says(tab, "Room for 40 more letters")
    ann.add("TOAST", oar)
    bo.add("DOUGH", he)
    cy.add("TEACUPS")
    ann.add("JAM", slicing.line((3, 1), (1, 1)))
    catch_up()

    expect drawn_rows(tab, 3)
      == [".......", ".EACUPS", ".TRRYTJ", ".HERAOA", ".GBPSAM", ".UODTS.", "......."]
    expect tab.texts(css(".score")) == ["6", "2", "0"] and says(tab, "Room for 20 more letters")
    expect tab.texts(css(".scoreboard [aria-current] .player-name")) == ["Bo"]
      and says(tab, "Bo's turn")
    expect tab.texts(css(".words > *"))
      == ["JAM", "MAS", "Ann", "TEACUPS", "Cy", "DOUGH", "HE", "Bo", "TOAST", "OAR", "Ann"]
    expect tab.texts(css(".points")) == ["+3", "0", "+2", "+3"]

    expect marked(tab, "fresh") == "JAM" and marked(tab, "sliced") == "SAM"
    tab.click(css(".play", showing: "DOUGH"))
    expect marked(tab, "fresh") == "DOUGH" and marked(tab, "sliced") == "EH"
    expect tab.count(css(".cut[x1='-200'][y1='0'][x2='-100'][y2='0']")) == 1
  })
}

test "a word that's being looked at gives way to the player's typing, and to a new word"
    with test_tabs {
  play(() => {
    (ann, bo, cy) = three_friends()
    ann.add("TOAST")
    bo.add("DOUGH")
    tab = at_table(cy)
    tab.click(css(".play", showing: "TOAST"))
    expect marked(tab, "fresh") == "TOAST"
    tab.type(word_field, "TEA")
    expect marked(tab, "fresh") == "TEA"

    cy.pass()
    catch_up()
    tab.click(css(".play", showing: "TOAST"))
    expect marked(tab, "fresh") == "TOAST"
    ann.add("JAM")
    catch_up()
    expect marked(tab, "fresh") == "JAM"
  })
}

test "a full tray shows who has won, and how long disputes stay open" with test_tabs {
  play(() => {
    (ann, bo) = nearly_full(her)
    ann.add("TEACUPS", errs)
    tab = at_table(bo)
    expect says(tab, "Ann and Bo share the win") and says(tab, "The winning score is 3 points.")
    expect marked(tab, "fresh") == "TEACUP" and says(tab, "Disputes close")
    tab.close()
    wait(25h)
    expect not says(at_table(bo), "Disputes close")
  })
}

test "a hidden tab's title says when it's your turn" with test_tabs {
  play(() => {
    (ann, bo, _) = three_friends()
    tab = at_table(bo)
    tab.hide()
    ann.add("TOAST")
    wait(31s)
    expect tab.title() == "Your turn · Ann's roll"
  })
}
