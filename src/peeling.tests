// A page only plays a word by itself on the strip that it was written against.
import test_tabs
import server/scenarios
import ./bos_turn { BosTurn, after_toast }
import ./main { play }
import ./screens { catch_up, forecast, says, slice_oar, word_field }

with scenarios, test_tabs

fn BosTurn.is_warned(self) -> Bool { says(@tab, "The strip has changed") }

type Whereabouts = watching | offline | reading | reloads_before | reloads_after

test "after a peeling, a word stays in its field with a warning, and isn't played" {
  set_time_limit(2m)
  play(() => {
    game = after_toast()
    (began, whereabouts) = (game.ann.turn_began(), each(Whereabouts.all))
    game.draft_dough()
    game.cy.dispute(0, :word)
    game.ann.wait_until(began + 20s)
    match whereabouts {
      :offline => game.tab.set_network(:offline)
      :reading => game.tab.click("How to play")
      :reloads_before => game.tab.reload()
      :watching | :reloads_after => {}
    }

    game.ann.wait_until(began + 30s)
    game.ann.settle(0, :word, :struck)
    game.ann.wait_until(began + 40s)
    match whereabouts {
      :offline => game.tab.set_network(:ok)
      :reading => game.tab.back()
      :reloads_after => game.tab.reload()
      :watching | :reloads_before => {}
    }

    game.ann.wait_until(began + 45s)
    expect game.tab.value(word_field) == "DOUGH" and game.is_warned() and forecast(game.tab) == []
    game.ann.wait_until(began + 3m + 35s)
    expect game.strip() == "RASPBERRY" and game.ann.who_is_up() == "Cy"
    expect says(game.tab, "Bo's time ran out.")
  })
}

type Sequel = new_word | new_slice | toast_stands

test "a word is played once it's changed or sliced on the new tray, or if nothing was peeled" {
  set_time_limit(2m)
  play(() => {
    game = after_toast()
    sequel = each(Sequel.all)
    game.draft_dough()
    game.cy.dispute(0, :word)
    game.wait_until(30s)
    game.ann.settle(0, :word, if sequel is :toast_stands { :stands } else { :struck })
    catch_up()
    (word, strip, points) = match sequel {
      :new_word => ("DATES", "RASPBERRYDATES", 0)
      :new_slice => ("DOUGH", "RASPBERRYDOUGH", 3)
      :toast_stands => ("DOUGH", "RASPBERRYTOASTDOUGH", 3)
    }

    if sequel is :new_word { game.tab.type(word_field, word) }
    if sequel is :new_slice { slice_oar(game.tab) }

    expect forecast(game.tab) == ["If time runs short, {word} will be played."]
    game.wait_until(2m + 59s)
    expect game.strip() == strip and game.ann.scores() == [0, points, 0]
  })
}

test "Play still plays a word that was written before a peeling" {
  play(() => {
    game = after_toast()
    game.draft_dough()
    game.peel_toast()
    catch_up()
    game.tab.click("Play the word")
    game.tab.click("Play it anyway")
    expect game.strip() == "RASPBERRYDOUGH"
  })
}

test "a word only counts as written again once its letters change" {
  play(() => {
    game = after_toast()
    game.draft_dough()
    game.peel_toast()
    catch_up()
    game.tab.hover("O, row 4, column 6")
    game.tab.press_in(word_field, "space")
    game.tab.click("Play the word")
    game.tab.click("Keep looking")
    game.tab.reload()
    expect game.is_warned() and forecast(game.tab) == []

    game.tab.type(word_field, "DOUGH")
    game.tab.reload()
    expect not game.is_warned()
    expect forecast(game.tab) == ["If time runs short, DOUGH will be played."]
  })
}

test "dragging a slice on the new tray ends the warning too" {
  play(() => {
    game = after_toast()
    game.draft_dough()
    game.peel_toast()
    catch_up()
    expect game.is_warned()
    game.tab.drag("O, row 4, column 6", "R, row 4, column 4")
    expect not game.is_warned() and game.tab.is_enabled("Play for 3 points")
  })
}
